// Wires five signals together through sections, conditions, `hold` and blocks. What each equation
// needs is noted as it's written, and the compiler's verdict and its path are judged by that.
import random { Rng }
import scan
import /src/compiler { compile }
import /src/problems { Problem }

const heading = """
  block pass(x: bool) -> (y: bool) \{ y = not x }
  block nest(x: bool) -> (y: bool) \{ y = pass(x) }
  block steer(x: bool) -> (y: bool) \{ when x \{ y = false } else \{ y = true } }
  block fork(x: bool) -> (now: bool, late: bool) \{ now = not x; late = prev(now, false) }
  block main(a: bool, b: bool, slow: bool when a) -> (v0: bool) \{
  """

// The ways for one signal to lead to another. Only the last three have a delay.
type Route =
  | direct
  | chosen
  | choosing
  | first_previous
  | first_held
  | held
  | sampled
  | sampling
  | passed
  | nested
  | steering
  | forked_now
  | no_ticks_back
  | forked_late
  | previous
  | two_ticks_back

// The ticks on which a signal has this truth.
data Side { signal: Text, truth: Bool }

// It runs on the ticks of `side`, and there it needs this tick's value of each signal in `reads`.
data Equation { name: Text, line: Int, side: Side?, reads: List<Text> }

type Wiring {
  rng: Rng,
  has_restarts: Bool,
  lines: List<Text>,
  equations: List<Equation> = [],
  use_counts: Map<Text, Int> = Map(),
}

fn Wiring.new(seed: Int, has_restarts: Bool) -> Wiring {
  var wiring = Wiring {
    rng: random.new(seed),
    has_restarts,
    lines: heading.lines().map(line => Text(line)),
  }

  for node in 0..5 {
    if wiring.rng.chance(0.3) { wiring.define(node, none) } else { wiring.define_in_sections(node) }
  }

  wiring.lines.push("}")
  wiring
}

// A signal that needs itself would hide the longer loops, so that's rare.
fn Wiring.source_for(edit self, node: Int) -> Text {
  "v{if @rng.chance(0.02) { node } else { (node + 1 + @rng.below(4)) % 5 }}"
}

fn Wiring.define_in_sections(edit self, node: Int) {
  source = @source_for(node)
  (signal, condition): (Text, Text) = match @rng.below(8) {
    0 => (source, source)
    1 => ("condition@{@lines.size + 1}", "{source} and b")
    2 => ("b", "b")
    else => ("a", "a")
  }

  afresh = if @has_restarts { "afresh " } else { "" }
  @lines.push("when {condition} {afresh}\{")
  if signal != condition { @note(signal, @lines.size, none, [source]) }
  @define(node, Side { signal, truth: true })
  @lines.push("} else {afresh}\{")
  @define(node, Side { signal, truth: false })
  @lines.push("}")
}

// A restart's condition may stand in for a wire, and is needed by every equation inside it.
fn Wiring.define(edit self, node: Int, side: Side?) {
  wires = [0, 0, 1, 1, 1, 2][@rng.below(6)]
  if not (@has_restarts and wires > 0 and @rng.chance(0.3)) {
    return @add_equation(node, side, wires)
  }

  (condition, start) = (@source_for(node), @equations.size)
  @lines.push("restart on {condition} \{")
  @add_equation(node, side, wires - 1)
  @lines.push("}")
  for edit inside in @equations[start..] { inside.reads.push(condition) }
}

fn Wiring.add_equation(edit self, node: Int, side: Side?, wires: Int) {
  var value = "(not a)", reads = List<Text>()
  for _ in 0..wires {
    source = @source_for(node)
    route = Route.all[@rng.below(Route.all.size)]
    (term, needed) = @wire(route, source, side)
    value += " or {term}"
    reads.extend(needed)
  }

  @lines.push("v{node} = {value}")
  @note("v{node}", @lines.size, side, reads)
}

// Returns a term, and the signals that it reads. Each use and each sample gets a line of its own,
// above the term's.
fn Wiring.wire(edit self, route: Route, source: Str, side: Side?) -> (Text, List<Text>) {
  (line, link) = (@lines.size + 1, "link{@lines.size + 1}")
  match route {
    :direct => (source, [source])
    :chosen => ("(if true then b else {source})", [source])
    :choosing => ("(if {source} then a else b)", [source])
    :first_previous => ("prev(a, {source})", [source])
    :first_held => ("hold(slow, {source})", [source])
    :held => ("hold({source}, false)", [source])
    :previous => ("prev({source}, false)", [])
    :no_ticks_back => ("prev({source}, false, 0)", [source])
    :two_ticks_back => ("prev({source}, false, 2)", [])
    :sampled => {
      @lines.push("{link}_on = not prev({link}_on, false); {link} = {source} when {link}_on")
      @note("{link}_on", line, side, [])
      @note(link, line, side, [source, "{link}_on"])
      ("hold({link}, false)", [link])
    }
    :sampling => {
      @lines.push("{link}_on = not {source}; {link} = b when {link}_on")
      @note("{link}_on", line, side, [source])
      @note(link, line, side, ["{link}_on"])
      ("hold({link}, false)", [link])
    }
    :passed => {
      inner = @use_block("pass", link, source, side)
      @note("{inner}.y", 1, side, ["{inner}.x"])
      @note(link, line, side, ["{inner}.y"])
      (link, [link])
    }
    :nested => {
      inner = @use_block("nest", link, source, side)
      @note("{inner}.pass#1.x", 2, side, ["{inner}.x"])
      @note("{inner}.pass#1.y", 1, side, ["{inner}.pass#1.x"])
      @note("{inner}.y", 2, side, ["{inner}.pass#1.y"])
      @note(link, line, side, ["{inner}.y"])
      (link, [link])
    }
    :steering => {
      inner = @use_block("steer", link, source, side)
      @note("{inner}.y", 3, side, ["{inner}.x"])
      @note(link, line, side, ["{inner}.y"])
      (link, [link])
    }
    :forked_now | :forked_late => {
      inner = @use_block("fork", "{link}, {link}_late", source, side)
      @note("{inner}.now", 4, side, ["{inner}.x"])
      @note(link, line, side, ["{inner}.now"])
      @note("{inner}.late", 4, side, [])
      @note("{link}_late", line, side, ["{inner}.late"])
      if route is :forked_now { (link, [link]) } else { ("{link}_late", ["{link}_late"]) }
    }
  }
}

// Returns the use's name.
fn Wiring.use_block(edit self, block: Str, targets: Str, source: Str, side: Side?) -> Text {
  @use_counts.increment(block)
  inner = "{block}#{@use_counts.get(block) else panic("just added")}"
  @lines.push("{targets} = {block}({source})")
  @note("{inner}.x", @lines.size, side, [source])
  inner
}

fn Wiring.note(edit self, name: Str, line: Int, take side: Side?, take reads: List<Text>) {
  @equations.push(Equation { name, line, side, reads })
}

// A section's condition is needed on both of its sides.
fn Equation.needs(self, other: Equation) -> Bool {
  side = @side else return @reads.has(other.name)
  side.signal == other.name
    or (@reads.has(other.name) and other.side != Side { ..side, truth: not side.truth })
}

// There's a loop if some equations are left after running all those that can be run.
fn has_loop(take waiting: List<Equation>) -> Bool {
  while waiting.find_where(one => not waiting.any(other => one.needs(other))) is some(ready) {
    _ = waiting.remove(ready)
  }

  not waiting.is_empty()
}

// Returns the names on the path, after checking that it's a loop, and that each note has its line.
fn checked_path(problem: Problem, source: Str, equations: [Equation]) -> List<Text> {
  shown = problem.message.strip_prefix("feedback loop without a delay: ")
    else panic("{problem.message} in {source}")
  names = shown.split_text(" -> ").map(name => Text(name))
  index = scan.LineIndex.new(source)
  lines = ([problem.at] + problem.notes.map(note => note.at)).map(at => index.line_at(at))
  expect names.size >= 2 and lines.size == names.size

  path = List.filled_by(names.size, step => {
    copy equations.first_where(it => it.name == names[step] and it.line == lines[step])
      else panic("{shown} has a stray step in {source}")
  })

  expect path.first() == path.last() and Set.of(path).size == path.size - 1
  for step in 1..path.size {
    expect (source, path[step].needs(path[step - 1])) == (source, true)
  }

  names
}

test "a wiring is refused just if it has a loop, and the path is one" {
  set_time_limit(120s)
  has_restarts = each(false, true)
  var paths = List<List<Text>>(), saved_by_sections = 0
  for seed in 0..2000 {
    wiring = Wiring(seed, has_restarts)
    source = wiring.lines.join("\n")
    _ = compile(source) catch Problem(problem) {
      paths.push(checked_path(problem, source, wiring.equations))
      continue
    }

    expect (source, has_loop(wiring.equations)) == (source, false)
    if has_loop(wiring.equations.map(it => Equation { ..it, side: none })) {
      saved_by_sections += 1
    }
  }

  // Both verdicts are common, and so is each kind of step.
  expect 500 <= paths.size <= 1500 and saved_by_sections >= 50
  for mark in ["condition@", "_on", "pass#2.", ".pass#1.", "steer#", "fork#"] {
    expect paths.count(path => path.any(name => name.contains(mark))) >= 10
  }
}

// Wires four signals that copy, delay and test each other. The compiler takes a copy of a
// condition for its original when it infers rates, and none of that may show in a loop's report.
import random { Rng }
import /src/compiler { compile }
import /src/problems { Problem }

const heading = """
  modes M = off | on
  block same(x: bool) -> (y: bool) \{ y = x }
  block gate(x: bool, c: bool) -> (y: bool?) \{ when c \{ y = x } }
  block main(a: bool, b: bool) -> (v0: bool?) \{
  """

const names: List<Text> = ["v0", "v1", "v2", "v3"]

// An equation, the signals that it reads or tests on the same tick, and those whose past it reads.
data Equation {
  text: Text,
  reads: List<Text> = [],
  tests: List<Text> = [],
  delays: List<Text> = [],
}

fn Equation.named(self) -> List<Text> { @reads + @tests + @delays }

fn draw_name(edit rng: Rng) -> Text {
  if rng.chance(0.35) { names[rng.below(names.size)] } else { ["a", "b"][rng.below(2)] }
}

fn draw_equation(v: Str, edit rng: Rng) -> Equation {
  (x, c) = (draw_name(edit rng), draw_name(edit rng))
  rng.choice([
    Equation { text: "{v} = {x}", reads: [x] },
    Equation { text: "{v} = prev({x}, true)", delays: [x] },
    Equation { text: "{v} = prev({x}, true) when {c}", tests: [c], delays: [x] },
    Equation { text: "{v} = same({x})", reads: [x] },
    Equation { text: "{v} = {x} and {c}", reads: [x, c] },
    Equation { text: "{v} = {x} when {c}", reads: [x], tests: [c] },
    Equation { text: "when {c} \{ {v} = {x} }", reads: [x], tests: [c] },
    Equation { text: "when {c} \{ {v} = same({x}) }", reads: [x], tests: [c] },
    Equation { text: "{v} = same({x} when {c})", reads: [x], tests: [c] },
    Equation { text: "{v} = gate({x}, {c})", reads: [x], tests: [c] },
    Equation {
      text: "{v}_m = if {c} then on else off; when {v}_m is off | on \{ {v} = true }",
      reads: [c],
    },
  ]) else panic("there are some")
}

// What has to be known before the signal's value can be. It only exists when all that it names
// does, so that includes whatever is tested on the way to it, even behind a delay.
fn needs(name: Str, equations: Map<Text, Equation>) -> List<Text> {
  var needed = copy (equations.get(name) else return []).reads, upstream: List<Text> = [name]
  for _ in names {
    for other, equation in equations {
      if not upstream.has(other) { continue }

      for signal in equation.named() { upstream.push_unique(signal) }
      needed.extend(equation.tests)
    }
  }

  needed
}

fn has_loop(equations: Map<Text, Equation>) -> Bool {
  var waiting = copy names
  while waiting.find_where(name => not needs(name, equations).any(it => waiting.has(it)))
      is some(ready) {
    _ = waiting.remove(ready)
  }

  not waiting.is_empty()
}

// Each of the four signals on the path has to be named in the equation of the next.
fn is_a_loop(shown: Str, equations: Map<Text, Equation>) -> Bool {
  whole = shown.split_text(" -> ").map(name => Text(name))
  path = whole[1..].filter(name => names.has(name))
  whole.first() == whole.last() and not path.is_empty() and every step, name in path {
    equations.get(path[(step + 1) % path.size]) is some(next) and next.named().has(name)
  }
}

test "copies and samples are refused as a loop just if they make one, with every step shown" {
  set_time_limit(120s)
  var loops = 0, accepted = 0
  for seed in 0..2000 {
    var rng = random.new(seed)
    equations = Map.of(names, name => (copy name, draw_equation(name, edit rng)))
    body = equations.map((_, equation) => copy equation.text).join("; ")
    var message = ""
    _ = compile("{heading} {body} }") catch Problem(problem) { message = problem.message }

    // A loop that needs a delayed signal's rate is only looked for once the rates agree.
    undelayed =
      Map.of_pairs(equations.map((name, it) => (copy name, Equation { ..it, delays: [] })))
    is_clash = message.starts_with("this mixes") or message.contains("needs a value")
    if is_clash and not has_loop(undelayed) { continue }

    path = message.strip_prefix("feedback loop without a delay: ")
    if (path is not none) != has_loop(equations) { panic("{body} gives `{message}`") }
    if path is some(shown) {
      if not is_a_loop(shown, equations) { panic("{shown} isn't a loop in {body}") }
      loops += 1
    } else if message.is_empty() {
      accepted += 1
    }
  }

  expect loops >= 400 and accepted >= 200
}

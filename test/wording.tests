// Reads rates back from their words, and compares them with a run. The controllers are made up from
// blocks that hand out copies of their conditions, on the same ticks or on fewer.
import random { Rng }
import /src/compiler { compile }
import /src/machine { initial_memory, run_tick }
import /src/problems { Problem }
import /src/step { Function }
import /src/summary { summary }
import /src/values { Value }
import ./picking { pick }

const library = """
  modes M = off | low | high
  block same(x: bool) -> (y: bool) \{ y = x }
  block plain(x: bool, c: bool) -> (flag: bool, y: bool?) \{ k = x != c; flag = k; y = c when k }
  block sampled(x: bool, c: bool) -> (flag: bool?, y: bool?) \{
    k = not x; flag = k when c; y = prev(c, c) when not k
  }
  block paused(x: bool, c: bool) -> (flag: bool?, y: bool?) \{
    k = not x; when c \{ flag = same(k) }; when k \{ y = c }
  }
  block only_true(x: bool, c: bool) -> (flag: bool?, y: bool?) \{
    k = not x; flag = k when k; y = c when not k
  }
  block nested(x: bool, c: bool) -> (flag: bool?, y: bool?) \{
    inner, y = plain(x, c); flag = inner when not c
  }
  block geared(x: bool, c: bool) -> (gear: M?, y: bool?) \{
    k = if x then off else if c then low else high; gear = k when c; y = c when k is low | high
  }
  """

// Each line defines the bools f and v, with its own number, from the `known` ones.
fn draw_line(number: Int, known: [Text], edit rng: Rng) -> Text {
  (f, v) = ("f{number}", "v{number}")
  (x, c) = (pick(["a", "b"], edit rng), pick(["c", "d"], edit rng))
  condition = "{pick(["", "not "], edit rng)}{pick(known, edit rng)}"
  call = "{pick(["plain", "sampled", "paused", "only_true", "nested"], edit rng)}({x}, {c})"
  match rng.below(6) {
    0 => "when {condition} \{ {f}, {v} = {call} }"
    1 => "{f} = {pick(known, edit rng)} when {condition}; {v} = same({pick(known, edit rng)})"
    2 => "g{number}, {v} = geared({x}, {c}); {f} = {x} when g{number} is off | low"
    else => "{f}, {v} = {call}"
  }
}

fn compile_body(body: Str) -> Function {
  compile("{library}\nblock main(a: bool, b: bool, c: bool, d: bool) -> (v0: bool?) \{\n{body}}")
}

// The signals that are present, by their names, as a table would show them.
type Tick = Map<Text, Text>

fn every_tick(function: Function) -> List<Tick> {
  var memory = initial_memory(function)
  List.filled_by(16, bits => {
    readings = List.filled_by(4, input => some(Value.bool(((bits >> input) & 1) == 1)))
    var tick = Tick()
    for index, value in run_tick(function, edit memory, readings) {
      if value is some(it) {
        tick[function.signals[index].name] = it.spelling(function.modes)
      }
    }

    tick
  })
}

// As in the equations, an absent signal passes no test.
fn picks(words: Str, tick: Tick) -> Bool {
  conditions = words.strip_prefix("when ") else return words == "on every tick"
  conditions.split_text(" and ").all(condition => {
    if condition.strip_prefix("not ") is some(name) { return tick.get(name) == "false" }

    (name, some(cases)) = condition.cut_text(" is ") else return tick.get(condition) == "true"
    cases.split_text(" | ").any(case => tick.get(name) is some(value) and value == case)
  })
}

fn expect_exists(signal: Str, words: Str, ticks: [Tick], body: Str) {
  if ticks.any(tick => picks(words, tick) != tick.has(signal)) {
    panic("`{signal}` doesn't exist just {words}, in {body}")
  }
}

test "a rate that check or a message shows picks just the ticks when its value exists" {
  set_time_limit(120s)
  var accepted = 0, messages = 0
  for seed in 0..300 {
    var rng = random.new(seed), known: List<Text> = ["c", "d"], body = ""
    for number in 0..4 {
      body += "{draw_line(number, known, edit rng)}; "
      known.append(["f{number}", "v{number}"])
    }

    function = compile_body(body) catch Problem(_) { continue }
    ticks = every_tick(function)
    accepted += 1
    for row in summary(function).lines()[1..] {
      cells = row.split_text("  ").map(cell => Text(cell.trim())).filter(cell => cell != "")
      expect_exists(cells[0], cells[2], ticks, body)
    }

    (left, right) = (pick(known, edit rng), pick(known, edit rng))
    _ = compile_body("{body}mixed = {left} != {right}") catch Problem(problem) {
      (first, some(second)) = problem.message.trim_prefix("this mixes a value that exists ")
          .cut_text(" with one that exists ")
        else panic("{body} gives `{problem.message}`")
      expect_exists(left, first, ticks, body)
      expect_exists(right, second, ticks, body)
      messages += 1
    }
  }

  expect accepted >= 200 and messages >= 100
}

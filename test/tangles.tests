// Throws small programs at the compiler that are wired with no thought at all, so that rates and
// conditions feed back into themselves. Each has to be refused, or else pass its audit and run
// without reading an absent signal. Either failure would be a panic.
import random { Rng }
import /src/c_file { c_file }
import /src/compiler { compile }
import /src/fixtures { verdict_on }
import /src/machine { initial_memory, run_tick }
import /src/problems { Problem }
import /src/step { Function }
import /src/values { Value }
import ./picking { pick }

const library = """
  modes M = off | low | high
  block keep(c: bool, x: bool when c) -> (y: bool) \{ y = hold(x, false) }
  block halve(x: bool) -> (y: bool?) \{ odd = not prev(odd, false); y = x when odd }
  block both(c: bool, d: bool) -> (y: bool?) \{ when c \{ when d \{ y = prev(y, c) } else \{ y = false } } }
  """

fn name(edit rng: Rng) -> Text { pick(["a", "a", "b", "b", "slow", "u", "v", "y"], edit rng) }

fn condition(edit rng: Rng) -> Text {
  on_bools: List<Text> = ["a", "not a", "b", "not b", "slow", "u", "not u", "v", "not v", "y"]
  on_modes: List<Text> = ["m is off", "m is low | high", "m is off | low"]
  pick(on_bools + on_modes, edit rng)
}

// An @ marks where a `prev` may get a third argument.
fn expression(depth: Int, edit rng: Rng) -> Text {
  if depth == 0 {
    return if rng.chance(0.4) { "true" } else { name(edit rng) }
  }

  (x, first, second) =
    (name(edit rng), expression(depth - 1, edit rng), expression(rng.below(depth), edit rng))
  match rng.below(10) {
    0 | 1 => "prev({x}, {first}@)"
    2 => "hold({x}, {first})"
    3 => "({first} != {second})"
    4 | 5 => "({first} when {condition(edit rng)})"
    6 => "keep({x}, {first} when {x})"
    7 => "halve({first})"
    8 => "both({x}, {first})"
    else => first
  }
}

fn definition(target: Str, depth: Int, edit rng: Rng) -> Text {
  if depth == 0 or rng.chance(0.5) { return "{target} = {expression(rng.below(3), edit rng)}" }

  section = "when {condition(edit rng)} \{ {definition(target, depth - 1, edit rng)} }"
  if rng.chance(0.3) {
    section
  } else {
    "{section} else \{ {definition(target, depth - 1, edit rng)} }"
  }
}

fn definitions(edit rng: Rng) -> List<Text> {
  ["u", "v", "y"].map(target => definition(target, 2, edit rng))
}

fn source_of(lines: [Text], ticks: Int?) -> Text {
  body = lines.join("\n").replace("@", ticks.map(it => ", {it}") else "")
  "{library}\nblock main(a: bool, b: bool, slow: bool when a, m: M) -> (y: bool?) \{\n{body}\n}"
}

fn compile_body(lines: [Text], ticks: Int? = none) -> Function { compile(source_of(lines, ticks)) }

// Returns whether the program was accepted.
fn try_tangle(seed: Int) -> Bool {
  var rng = random.new(seed)
  function = compile_body(definitions(edit rng)) catch _ { return false }
  run(function, edit rng)
  true
}

fn run(function: Function, edit rng: Rng) {
  var memory = initial_memory(function)
  for _ in 0..40 {
    (a, b) = (rng.chance(0.5), rng.chance(0.5))
    slow: Value? = if a { :bool(rng.chance(0.5)) } else { none }
    _ = run_tick(function, edit memory, [:bool(a), :bool(b), slow, :mode(0, rng.below(3))])
  }
}

test "a tangled program is refused or runs safely" {
  set_time_limit(120s)
  expect List.filled_by(2000, seed => try_tangle(seed)).count(it => it) >= 100
}

fn rates(function: Function) -> List<Text> {
  function.signals.filter(it => not it.name.has('@')).map(it => "{it.name} {it.rate_in_words}")
}

test "restarts change no rate of a tangled program, and can only add a loop through their conditions" {
  set_time_limit(120s)
  var accepted = 0, loops = 0
  for seed in 0..6000 {
    var rng = random.new(seed)
    lines = definitions(edit rng)
    plain = compile_body(lines) catch _ { continue }
    conditions = lines.map(_ => condition(edit rng))
    restarted = compile_body(List.filled_by(lines.size, index => {
      "restart on {conditions[index]} \{ {lines[index].replace("\{", "afresh \{")} }"
    })) catch Problem(problem) {
      path = problem.message.strip_prefix("feedback loop without a delay: ")
        else panic("seed {seed} gives `{problem.message}`")
      expect not path.has('@') and conditions.any(it => path.words().has(it.trim_prefix("not ")))
      loops += 1
      continue
    }

    expect rates(restarted) == rates(plain)
    run(restarted, edit rng)
    accepted += 1
  }

  expect accepted >= 150 and loops >= 100
}

test "a number of ticks changes no rate, only 0 can add a loop, and 1 changes nothing at all" {
  set_time_limit(120s)
  var accepted = 0, loops = 0
  for seed in 0..4000 {
    var rng = random.new(seed)
    lines = definitions(edit rng).map(line => {
      if rng.chance(0.5) { return copy line }

      "restart on {condition(edit rng)} \{ {line.replace("\{", "afresh \{")} }"
    })

    plain = compile_body(lines) catch Problem(problem) {
      expect verdict_on(source_of(lines, 1 + seed % 2)) == problem.message
      expect verdict_on(source_of(lines, 0)) != "accepted"
      continue
    }

    expect c_file(compile_body(lines, 1)) == c_file(plain)
    for ticks in [3, 0] {
      tuned = compile_body(lines, ticks) catch Problem(problem) {
        expect ticks == 0 and problem.message.starts_with("feedback loop without a delay: ")
        loops += 1
        continue
      }

      expect rates(tuned) == rates(plain)
      run(tuned, edit rng)
      accepted += 1
    }
  }

  expect accepted >= 200 and loops >= 20
}

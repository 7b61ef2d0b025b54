// Where no block is used, `y = e when c` has to mean just what `when c { y = e }` does.
import random { Rng }
import /src/compiler { compile }
import /src/machine { initial_memory, run_tick }
import /src/values { Value }
import ./picking { pick }

fn number(depth: Int, edit rng: Rng) -> Text {
  if depth == 0 { return pick(["n", "n", "m", "m", "slow", "2"], edit rng) }

  (first, second) = (number(depth - 1, edit rng), number(rng.below(depth), edit rng))
  match rng.below(6) {
    0 => "({first} div {second})"
    1 => "{pick(["prev(n", "hold(slow"], edit rng)}, {first})"
    2 => "(if {condition(depth - 1, edit rng)} then {first} else {second})"
    else => "({first} when {condition(depth - 1, edit rng)})"
  }
}

fn condition(depth: Int, edit rng: Rng) -> Text {
  value = number(depth, edit rng)
  pick(["a", "n != 0", "{value} > m", "{value} div n == 1"], edit rng)
}

// What y is on each of some ticks, or none if the body is refused.
fn behavior(body: Str, seed: Int) -> List<Text>? {
  source = "block f(a: bool, n: int, m: int, slow: int when a) -> (y: int?) \{ {body} }"
  function = compile(source) catch _ { return none }
  var rng = random.new(seed), memory = initial_memory(function), shown = List<Text>()
  for _ in 0..30 {
    readings: List<Value?> = [
      :bool(rng.chance(0.6)),
      :int(rng.below(3)),
      :int(rng.below(3)),
      :int(rng.below(3)),
    ]
    signals = run_tick(function, edit memory, readings) catch _ {
      shown.push("fault")
      continue
    }

    shown.push(signals[function.outputs[0]]?.spelling([]) else "absent")
  }

  shown
}

test "a sample is accepted, computes and faults just as a section does" {
  set_time_limit(120s)
  var accepted = 0
  for seed in 0..1000 {
    var rng = random.new(seed)
    (value, outer) = (number(1 + seed % 3, edit rng), condition(seed % 2, edit rng))
    sampled = behavior("y = {value} when {outer}", seed)
    if sampled != behavior("when {outer} \{ y = {value} }", seed) {
      panic("{value} when {outer} differs from its section")
    }

    if sampled is not none { accepted += 1 }
  }

  expect 300 <= accepted <= 900
}

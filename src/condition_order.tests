import random { Rng }

fn rate_testing(signals: [Size]) -> Rate {
  var rate = Rate.every_tick()
  for signal in signals { rate.push(Condition(signal, [false, true])) }

  rate
}

// A plain search, which skips nothing.
fn visit(signal: Size, tests: [List<Size>], edit waiting: List<Size>, edit placed: List<Size>) {
  _ = waiting.remove(waiting.find(signal) else return)
  for earlier in tests[signal] { visit(earlier, tests, edit waiting, edit placed) }

  placed.push(signal)
}

test "conditions come in the order that a plain search finds them" (seed: Int) {
  // Most signals continue an earlier one's chain, and some test a stray signal as well.
  var rng = random.new(seed), tests: List<List<Size>> = [[]]
  for signal in 1..9 {
    parent = Size(rng.below(signal))
    var tested = copy tests[parent]
    if rng.chance(0.4) { tested.push_unique(rng.below(9)) }
    tested.push_unique(parent)
    if rng.chance(0.2) { rng.shuffle(edit tested) }
    tests.push(tested)
  }

  var given = List.filled_by(9, signal => Size(signal)).filter(_ => rng.chance(0.8))
  rng.shuffle(edit given)
  var waiting = copy given, placed = List<Size>()
  for signal in given { visit(signal, tests, edit waiting, edit placed) }

  expect order_conditions([rate_testing(given)], tests.map(it => rate_testing(it)))
    == [rate_testing(placed)]
}

// Compares the compiler with the model.
import random
import /src/compiler { compile }
import /src/machine { initial_memory, run_tick }
import /src/step { Function }
import /src/values { Value }
import ./programs { make_program }

// Runs both for some ticks, and compares every signal of every use. Returns false if the compiler
// refuses the program.
fn agrees(seed: Int, is_careless: Bool) -> Bool {
  program = make_program(seed, is_careless)
  listing = Listing.of(program, seed)
  function = compile(listing.source) catch _ { return false }

  // The model has a use's input c just when it runs the use, so this checks when each is paused.
  for signal in function.signals {
    if signal.name.ends_with("c") {
      expect function.uses[signal.owner].rate.is_same_as(signal.rate)
    }
  }

  var model = Model(program, listing), memory = initial_memory(function), rng = random.new(seed)
  for _ in 0..30 {
    (c, x, z) = (rng.chance(0.6), rng.between(-9, 99), rng.below(97))
    signals = run_tick(function, edit memory, [:bool(c), :int(x), if c { :int(z) } else { none }])
    expect (seed, present_signals(function, signals)) == (seed, model.tick(c, x, z))
  }

  true
}

// Leaves out those that the listing adds, whose names end in `_`.
fn present_signals(function: Function, values: [Value?]) -> Map<Text, Int> {
  var present = Map<Text, Int>()
  for index, signal in function.signals {
    if values[index] is some(value) and not signal.name.ends_with("_") {
      present[signal.name] = as_number(value)
    }
  }

  present
}

fn as_number(value: Value) -> Int {
  if value is :int(number) { number } else { value.case() }
}

test "a careful program is accepted, and runs as the model does" (seed: Int) {
  expect agrees(seed, is_careless: false)
}

test "a careless program is refused, or runs as the model does" {
  accepted = List.filled_by(300, seed => agrees(seed, is_careless: true)).count(it => it)
  expect 30 <= accepted <= 270
}

// Compares the compiler with the model.
import /src/compiler { compile }
import /src/machine { initial_memory, run_tick }
import /src/step { Function }
import /src/values { Value }
import ./edges { draw_ticks }
import ./listing { is_in_model }
import ./programs { make_program }

// Runs both for some ticks, and compares every signal of every use. Returns each tick's fault, or
// none if the compiler refuses the program.
fn compare(seed: Int, is_careless: Bool) -> List<Fault?>? {
  program = make_program(seed, is_careless)
  listing = Listing.of(program, seed)
  function = compile(listing.source) catch _ { return none }

  // The model has a use's input c just when it runs the use, so this checks when each is paused.
  for signal in function.signals {
    if signal.name.ends_with("c") {
      expect function.uses[signal.owner].rate.is_same_as(signal.rate)
    }
  }

  var model = Model(program, listing), memory = initial_memory(function), faults = List<Fault?>()
  for readings in draw_ticks(seed) {
    wanted = model.tick(readings.map(reading => reading.map(Answer.of)))
    signals = run_tick(function, edit memory, readings) catch :arithmetic(fault, signal, _) {
      expect (seed, wanted.faults.get(function.signals[signal].name.trim_suffix("_")))
        == (seed, fault)
      faults.push(fault)
      continue
    }

    expect (seed, Outcome { signals: present_signals(function, signals) }) == (seed, wanted)
    faults.push(none)
  }

  faults
}

fn present_signals(function: Function, values: [Value?]) -> Map<Text, Answer> {
  var present = Map<Text, Answer>()
  for index, signal in function.signals {
    if values[index] is some(value) and is_in_model(signal.name) {
      present[signal.name] = Answer.of(value)
    }
  }

  present
}

test "a careful program is accepted, and runs as the model does" (seed: Int) {
  expect compare(seed, is_careless: false) is not none
}

test "a careless program is refused, or runs as the model does" {
  set_time_limit(120s)
  accepted =
    List.filled_by(300, seed => compare(seed, is_careless: true)).count(it => it is not none)
  expect 30 <= accepted <= 270
}

test "the made-up programs meet every kind of fault, but most of their ticks have none" {
  set_time_limit(120s)
  ticks = List
    .filled_by(300, seed => compare(seed, is_careless: false) else panic("it's careful"))
    .flat_map(it => copy it)
  expect ticks.count(it => it is none) > ticks.size * 2 / 3
  for fault in Fault.all { expect ticks.count(it => it == fault) >= 50 }
}

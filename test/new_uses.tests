// Uses a made-up block where it can be paused and restarted, beside the same block run by itself.
import random
import /src/compiler { compile }
import /src/machine { Kept, initial_memory, run_tick }
import /src/step { Function }
import /src/values { Value }
import ./edges { draw_ticks }
import ./listing { Listing }
import ./programs { make_program }

// Each puts the use in place of the @. It's paused unless `on`, and starts afresh after `clear`.
table Wrapper | text: Str                                        | runs_while_clear: Bool {
  restart     | "restart on clear \{ when on \{ @ } }"           | true
  nested      | "restart on clear \{ when on \{ restart on false \{ @ } } }" | true
  afresh      | "when clear \{} else afresh \{ when on \{ @ } }" | false
}

// The written signals whose names have the prefix, by the rest of their names.
fn signals_of(prefix: Str, function: Function, values: [Value?]) -> Map<Text, Value> {
  var found = Map<Text, Value>()
  for index, signal in function.signals {
    name = signal.name.strip_prefix(prefix) else continue
    if values[index] is some(value) and not name.has('@') { found[name] = value }
  }

  found
}

// Returns none if the tick is refused.
fn tick(
  prefix: Str,
  function: Function,
  edit memory: List<Kept>,
  readings: [Value?],
) -> Map<Text, Value>? {
  values = run_tick(function, edit memory, readings) catch _ { return none }
  signals_of(prefix, function, values)
}

test "a restarted block is as good as a new one, and keeps its memory while it's paused" {
  set_time_limit(120s)
  for seed in 0..90 {
    wrapper = Wrapper.all[seed % Wrapper.all.size]
    blocks = Listing.of(make_program(seed, is_careless: false), seed).source
    alone = compile(blocks)
    whole = compile("""
      {blocks}
      block main(c: bool, x: int, r: real, z: int when c, clear: bool, on: bool) -> (y: int?) \{
        {wrapper.text.replace("@", "y, ok, w = b3(c, x, r, z)")}
      }
      """)
    var rng = random.new(-seed)
    var memory = initial_memory(whole)
    var memory_alone = initial_memory(alone)
    for readings in draw_ticks(seed) {
      (clear, on, before) = (rng.chance(0.2), rng.chance(0.7), copy memory)
      switches: List<Value?> = [:bool(clear), :bool(on)]
      found = tick("b3#1.", whole, edit memory, readings + switches)

      var next_alone = if clear { initial_memory(alone) } else { copy memory_alone }
      if on and (wrapper.runs_while_clear or not clear) {
        expect (seed, found) == (seed, tick("", alone, edit next_alone, readings))
      } else {
        expect found?.size == 0
        for index, cell in whole.cells {
          if whole.signals[cell.signal].owner != 0 { expect memory[index] == before[index] }
        }
      }

      if found is not none { memory_alone = next_alone }
    }
  }
}

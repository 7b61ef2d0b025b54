// The numbers on which arithmetic is likeliest to go wrong, and readings that include them.
import random
import /src/values { Type, Value }

const edge_ints: List<Int> = [
  0,
  1,
  -1,
  2,
  -2,
  7,
  -7,
  3037000500,
  -3037000500,
  9007199254740993,
  1 << 62,
  -(1 << 62),
  Int.max_value(),
  Int.min_value(),
]

const edge_reals: List<F64> = [
  0.0,
  -0.0,
  1.0,
  -1.0,
  0.1,
  -2.5,
  5e-324,
  1e21,
  1e200,
  -1e200,
  9223372036854775808.0,
  -9223372036854775808.0,
  F64.max_value(),
  F64.min_value(),
]

pub fn edge_values(kind: Type) -> List<Value> {
  if kind is :int {
    edge_ints.map(it => Value.int(it))
  } else {
    edge_reals.map(it => Value.real(it))
  }
}

// Readings of c, x, r and z, for a made-up program. An edge value in its memory may make every
// later tick fault, so those only come near the end.
pub fn draw_ticks(seed: Int) -> List<List<Value?>> {
  var rng = random.new(seed), ticks = List<List<Value?>>()
  for tick in 0..40 {
    (c, z) = (rng.chance(0.6), rng.below(97))
    var x = rng.between(-9, 99), r = rng.float() * 50.0 - 5.0
    if tick >= 30 and rng.chance(0.3) { x = edge_ints[rng.below(edge_ints.size)] }
    if tick >= 30 and rng.chance(0.3) { r = edge_reals[rng.below(edge_reals.size)] }

    ticks.push([:bool(c), :int(x), :real(r), if c { :int(z) } else { none }])
  }

  ticks
}

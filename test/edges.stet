// The numbers on which arithmetic is likeliest to go wrong.
import /src/values { Type, Value }

const edge_ints: List<Int> = [
  0,
  1,
  -1,
  2,
  -2,
  7,
  -7,
  3037000500,
  -3037000500,
  9007199254740993,
  1 << 62,
  -(1 << 62),
  Int.max_value(),
  Int.min_value(),
]

const edge_reals: List<F64> = [
  0.0,
  -0.0,
  1.0,
  -1.0,
  0.1,
  -2.5,
  5e-324,
  1e21,
  1e200,
  -1e200,
  9223372036854775808.0,
  -9223372036854775808.0,
  F64.max_value(),
  F64.min_value(),
]

pub fn edge_values(kind: Type) -> List<Value> {
  if kind is :int {
    edge_ints.map(it => Value.int(it))
  } else {
    edge_reals.map(it => Value.real(it))
  }
}

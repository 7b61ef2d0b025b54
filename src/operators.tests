const largest = Int.max_value()
const smallest = Int.min_value()

fn on_ints(operator: Operator, a: Int, b: Int) -> Value { operator.apply_to_two(:int(a), :int(b)) }

fn on_reals(operator: Operator, a: F64, b: F64) -> Value {
  operator.apply_to_two(:real(a), :real(b))
}

test "ints are widened to meet reals, and `/` always gives a real" {
  expect Operator.add.signature([:int, :int]) == Signature { operand: :int, result: :int }
  expect Operator.add.signature([:int, :real]) == Signature { operand: :real, result: :real }
  expect Operator.divide.signature([:int, :int]) == Signature { operand: :real, result: :real }
  expect Operator.less.signature([:real, :int]) == Signature { operand: :real, result: :bool }
}

test "operands of the wrong type have no signature" {
  expect Operator.add.signature([:bool, :bool]) is none
  expect Operator.remainder.signature([:real, :int]) is none
  expect Operator.invert.signature([:int]) is none
  expect Operator.equal.signature([:mode(0), :mode(1)]) is none
}

test "`div`, `mod` and `floor` round down" {
  expect on_ints(:quotient, -7, 2) == :int(-4) and on_ints(:remainder, -7, 2) == :int(1)
  expect on_ints(:quotient, 7, -2) == :int(-4) and on_ints(:remainder, 7, -2) == :int(-1)
  expect on_ints(:remainder, smallest, -1) == :int(0)
  expect Operator.floor.apply_to_one(:real(-0.5)) == :int(-1)
}

test "answers at the very ends of an int's range are given" {
  expect Operator.negate.apply_to_one(:int(largest)) == :int(smallest + 1)
  expect Operator.absolute.apply_to_one(:int(each(largest, smallest + 1))) == :int(largest)
  expect Operator.floor.apply_to_one(:real(-9223372036854775808.0)) == :int(smallest)
  expect Operator.floor.apply_to_one(:real(9223372036854774784.0)) == :int(largest - 1023)
}

test "comparisons tell a tie from an order" {
  operators: List<Operator> = [:less, :less_or_equal, :greater, :greater_or_equal, :equal, :unequal]
  expect operators.map(it => on_ints(it, 1, 1).case()) == [0, 1, 0, 1, 1, 0]
  expect operators.map(it => on_reals(it, 1.0, 2.0).case()) == [1, 1, 0, 0, 0, 1]
  expect on_reals(:equal, 0.0, -0.0) == :bool(true)
}

test "arithmetic with no answer is a fault" {
  expect on_ints(:add, largest, 1) fails :overflow
  expect on_ints(:multiply, smallest, -1) fails :overflow
  expect on_ints(:quotient, smallest, -1) fails :overflow
  expect on_ints(:remainder, 1, 0) fails :division_by_zero
  expect Operator.absolute.apply_to_one(:int(smallest)) fails :overflow
  expect on_reals(:multiply, 1e300, 1e300) fails :overflow
  expect on_reals(:divide, 0.0, 0.0) fails :division_by_zero
  expect Operator.square_root.apply_to_one(:real(-1.0)) fails :negative_root
  expect Operator.floor.apply_to_one(:real(9223372036854775808.0)) fails :overflow
}

// The operators and built-in functions: which types each takes, and what it computes.
import ./values { Modes, Type, Value }

// The types that an operator takes and gives.
table Typing | needs: Str {
  logic      | "bools"
  arithmetic | "numbers"
  real       | "numbers"
  whole      | "ints"
  rounding   | "a number"
  ordering   | "numbers"
  equality   | "two values of one type"
}

pub table Operator | spelling: Str | arity: Int | typing: Typing {
  invert           | "not"         | 1          | :logic
  both             | "and"         | 2          | :logic
  either           | "or"          | 2          | :logic
  negate           | "-"           | 1          | :arithmetic
  add              | "+"           | 2          | :arithmetic
  subtract         | "-"           | 2          | :arithmetic
  multiply         | "*"           | 2          | :arithmetic
  divide           | "/"           | 2          | :real
  quotient         | "div"         | 2          | :whole
  remainder        | "mod"         | 2          | :whole
  less             | "<"           | 2          | :ordering
  less_or_equal    | "<="          | 2          | :ordering
  greater          | ">"           | 2          | :ordering
  greater_or_equal | ">="          | 2          | :ordering
  equal            | "=="          | 2          | :equality
  unequal          | "!="          | 2          | :equality
  minimum          | "min"         | 2          | :arithmetic
  maximum          | "max"         | 2          | :arithmetic
  absolute         | "abs"         | 1          | :arithmetic
  square_root      | "sqrt"        | 1          | :real
  floor            | "floor"       | 1          | :rounding
}

// The reasons why arithmetic can have no answer.
pub table Fault    | message: Str {
  overflow         | "overflows"
  division_by_zero | "divides by zero"
  negative_root    | "takes the square root of a negative number"
}

// Every operand is widened to the type `operand` before the operator is applied.
pub data Signature { operand: Type, result: Type }

// Returns none if the operator doesn't take operands of these types.
pub fn Operator.signature(self, operands: [Type]) -> Signature? {
  var operand = try operands.first()
  for other in operands { operand = try operand.shared_with(other) }

  match @typing {
    :logic if operand is :bool => Signature { operand, result: :bool }
    :arithmetic if operand.is_number() => Signature { operand, result: operand }
    :real if operand.is_number() => Signature { operand: :real, result: :real }
    :whole if operand is :int => Signature { operand, result: :int }
    :rounding if operand.is_number() => Signature { operand, result: :int }
    :ordering if operand.is_number() => Signature { operand, result: :bool }
    :equality => Signature { operand, result: :bool }
    else => none
  }
}

// Says why operands of these types have no signature.
pub fn Operator.complaint(self, operands: [Type], modes: [Modes]) -> Text {
  given = operands.map(operand => operand.spelling(modes)).join(" and ")
  "`{@spelling}` needs {@typing.needs}, but is given {given}"
}

// Whether this first operand is the answer, so that the second isn't needed.
pub fn Operator.is_settled_by(self, first: Value) -> Bool {
  (self, first) is (:both, :bool(false)) | (:either, :bool(true))
}

pub fn Operator.apply(self, operands: [Value]) -> Value {
  if operands is [only] { @apply_to_one(only) } else { @apply_to_two(operands[0], operands[1]) }
}

// Every int is under this, and none is under its negative.
const two_to_the_63 = 9223372036854775808.0

// Applies an operator to one operand, which has the type that its signature asks for.
pub fn Operator.apply_to_one(self, operand: Value) -> Value {
  claim if succeeds and result is :real(answer) { answer.is_finite() }

  // Negation and `abs` are exact. Only the smallest int has an answer that doesn't fit.
  claim if self is :negate | :absolute and operand is :int(a) {
    if a == Int.min_value() {
      fails :overflow
    } else {
      succeeds
        and result is :int(answer)
        and answer == if self is :negate { -a } else { max(a, -a) }
    }
  }

  // `floor` rounds down to a whole number, and faults just when that doesn't fit.
  claim if self is :floor and operand is :int(_) { succeeds and result == operand }
  claim if self is :floor and operand is :real(a) {
    if -two_to_the_63 <= a < two_to_the_63 {
      succeeds and result is :int(answer) and F64(answer) == a.floor() and F64(answer) <= a
    } else {
      fails :overflow
    }
  }

  match (self, operand) {
    (:invert, :bool(truth)) => :bool(not truth)
    (:negate, :int(number)) => :int(whole_arithmetic(:subtract, 0, number))
    (:negate, :real(number)) => finite(-number)
    (:absolute, :int(number)) => :int(max(number, whole_arithmetic(:subtract, 0, number)))
    (:absolute, :real(number)) => finite(number.abs())
    (:square_root, :real(number)) => {
      if number < 0.0 { fail Fault.negative_root }
      finite(number.sqrt())
    }
    (:floor, :int(_)) => operand
    (:floor, :real(number)) => :int(number.floor().to_int() else fail Fault.overflow)
    else => panic("operands are type-checked")
  }
}

pub spec fn exact_answer(operator: Operator, a: Int, b: Int) -> Int? {
  match operator {
    :add => a + b
    :subtract => a - b
    :multiply => a * b
    :quotient if b != 0 => a.floor_div(b)
    :remainder if b != 0 => a.floor_mod(b)
    :minimum => min(a, b)
    :maximum => max(a, b)
    else => none
  }
}

// Applies an operator to two operands, which have the type that its signature asks for.
pub fn Operator.apply_to_two(self, left: Value, right: Value) -> Value {
  claim if succeeds and result is :real(answer) { answer.is_finite() }
  claim if left is :int(a) and right is :int(b) and exact_answer(self, a, b) is some(exact) {
    if Int.min_value() <= exact <= Int.max_value() {
      succeeds and result is :int(answer) and answer == exact
    } else {
      fails :overflow
    }
  }

  claim if self is :quotient | :remainder and left is :int(_) and right is :int(0) {
    fails :division_by_zero
  }

  match (self, left, right) {
    (:equal, _, _) => :bool(left == right)
    (:unequal, _, _) => :bool(left != right)
    (:both, :bool(a), :bool(b)) => :bool(a and b)
    (:either, :bool(a), :bool(b)) => :bool(a or b)
    (_, :int(a), :int(b)) if @typing is :ordering => :bool(is_ordered(self, a < b, a > b))
    (_, :real(a), :real(b)) if @typing is :ordering => :bool(is_ordered(self, a < b, a > b))
    (_, :int(a), :int(b)) => :int(whole_arithmetic(self, a, b))
    (_, :real(a), :real(b)) => real_arithmetic(self, a, b)
    else => panic("operands are type-checked")
  }
}

// Whole division loses nothing, and leaves less than one divisor over, on the divisor's side of
// zero.
pub proof fn division_adds_up(a: Int, b: Int) {
  claim if Operator.quotient.apply_to_two(:int(a), :int(b)) returns :int(times) {
    Operator.remainder.apply_to_two(:int(a), :int(b)) is :int(rest)
      and times * b + rest == a
      and (0 <= rest < b or b < rest <= 0)
  }
}

fn is_ordered(operator: Operator, is_less: Bool, is_greater: Bool) -> Bool {
  match operator {
    :less => is_less
    :less_or_equal => not is_greater
    :greater => is_greater
    :greater_or_equal => not is_less
    else => panic("only comparisons come here")
  }
}

// `div` rounds down, so `mod` has the sign of the divisor.
fn whole_arithmetic(operator: Operator, a: Int, b: Int) -> Int {
  match operator {
    :add => a.checked_add(b) else fail Fault.overflow
    :subtract => a.checked_sub(b) else fail Fault.overflow
    :multiply => a.checked_mul(b) else fail Fault.overflow
    :quotient | :remainder if b == 0 => fail Fault.division_by_zero
    :quotient if a == Int.min_value() and b == -1 => fail Fault.overflow
    :quotient => a.floor_div(b)
    :remainder => if b == -1 { 0 } else { a.floor_mod(b) }
    :minimum => min(a, b)
    :maximum => max(a, b)
    else => panic("operands are type-checked")
  }
}

fn real_arithmetic(operator: Operator, a: F64, b: F64) -> Value {
  finite(match operator {
    :add => a + b
    :subtract => a - b
    :multiply => a * b
    :divide if b == 0.0 => fail Fault.division_by_zero
    :divide => a / b
    :minimum => if a < b { a } else { b }
    :maximum => if a > b { a } else { b }
    else => panic("operands are type-checked")
  })
}

fn finite(number: F64) -> Value { Value.of_float(number) else fail Fault.overflow }

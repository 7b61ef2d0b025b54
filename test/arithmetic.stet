// The model's arithmetic, written from README.md. Of the compiler it only borrows two plain types,
// so it shares none of its typing, widening or folding.
import /src/operators { Fault }
import /src/values { Value }

// A fault is carried as a value, so that it's simply dropped with the side that isn't needed.
pub type Answer = truth(Bool) | whole(Int) | real(F64) | mode(Int) | fault(Fault)

pub table Op | spelling: Str | arity: Int | is_function: Bool {
  plus       | "+"           | 2          | false
  minus      | "-"           | 2          | false
  times      | "*"           | 2          | false
  over       | "/"           | 2          | false
  div        | "div"         | 2          | false
  mod        | "mod"         | 2          | false
  least      | "min"         | 2          | true
  most       | "max"         | 2          | true
  negative   | "-"           | 1          | true
  abs        | "abs"         | 1          | true
  root       | "sqrt"        | 1          | true
  floor      | "floor"       | 1          | true
  below      | "<"           | 2          | false
  up_to      | "<="          | 2          | false
  above      | ">"           | 2          | false
  down_to    | ">="          | 2          | false
  equal      | "=="          | 2          | false
  unequal    | "!="          | 2          | false
  both       | "and"         | 2          | false
  either     | "or"          | 2          | false
}

pub fn Op.written(self, operands: [Text]) -> Text {
  if @is_function {
    "{@spelling}({operands.join(", ")})"
  } else {
    "({operands.join(" {@spelling} ")})"
  }
}

// With one operand, `a` and `b` are both that one.
pub fn Op.answer(self, a: Answer, b: Answer) -> Answer {
  if a is :fault(_) { return a }
  if self is :both {
    return if a == :truth(true) { b } else { a }
  }

  if self is :either {
    return if a == :truth(true) { a } else { b }
  }

  if b is :fault(_) { return b }
  if (a, b) is (:whole(m), :whole(n)) and self is not :over | :root { return on_wholes(self, m, n) }

  (:real(x), :real(y)) = (a.as_real(), b.as_real()) else panic("the operands are numbers")
  on_reals(self, x, y)
}

fn on_wholes(op: Op, m: i128, n: i128) -> Answer {
  if op is :div | :mod and n == 0 { return :fault(:division_by_zero) }

  exact = match op {
    :plus => m + n
    :minus => m - n
    :times => m * n
    :div => (m - (m % n + n) % n) / n
    :mod => (m % n + n) % n
    :least => min(m, n)
    :most => max(m, n)
    :negative => -m
    :abs => max(m, -m)
    :floor => m
    else => return compared(op, m < n, m == n)
  }

  :whole(Int.of(exact) else return :fault(:overflow))
}

fn on_reals(op: Op, x: F64, y: F64) -> Answer {
  if op is :over and y == 0.0 { return :fault(:division_by_zero) }
  if op is :root and x < 0.0 { return :fault(:negative_root) }

  rounded = match op {
    :plus => x + y
    :minus => x - y
    :times => x * y
    :over => x / y
    :least => if y < x { y } else { x }
    :most => if y > x { y } else { x }
    :negative => -x
    :abs => x.abs()
    :root => x.sqrt()
    :floor => return :whole(x.floor().to_int() else return :fault(:overflow))
    else => return compared(op, x < y, x == y)
  }

  if rounded.is_finite() { :real(rounded) } else { :fault(:overflow) }
}

fn compared(op: Op, is_below: Bool, is_equal: Bool) -> Answer {
  :truth(match op {
    :below => is_below
    :up_to => is_below or is_equal
    :above => not (is_below or is_equal)
    :down_to => not is_below
    :equal => is_equal
    :unequal => not is_equal
    else => panic("the operands suit the operator")
  })
}

pub fn Answer.as_real(self) -> Answer {
  if self is :whole(number) { :real(F64(number)) } else { self }
}

pub fn Answer.of(value: Value) -> Answer {
  match value {
    :bool(truth) => :truth(truth)
    :int(number) => :whole(number)
    :real(number) => :real(number)
    :mode(_, case) => :mode(case)
  }
}

// A literal has no sign, so the smallest int has to be worked out.
pub fn Answer.written(self) -> Text {
  match self {
    :whole(number) if number == Int.min_value() => "({number + 1} - 1)"
    :whole(number) => "{number}"
    :real(number) => if "{number}".has('e') { "{number}" } else { "{number}e0" }
    :truth(_) | :mode(_) | :fault(_) => panic("only numbers are written")
  }
}

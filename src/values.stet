// The values that a signal can carry, and their types.

// A declaration such as `modes State = parked | running`, with each case's offset in the source.
pub data Modes { name: Text, cases: List<Text>, offsets: List<Size> }
  where cases.size > 0 and offsets.size == cases.size

// A mode's `family` is the position of its declaration among the file's Modes.
pub type Type = bool | int | real | mode(family: Int)

// Readings, literals, signals and memory are all Values, so none can be infinite or undefined.
pub type Real = F64 where it.is_finite()

pub type Value = bool(Bool) | int(Int) | real(Real) | mode(family: Int, case: Int)

pub fn Type.is_number(self) -> Bool { self is :int | :real }

// Whether a value of this type can stand where `wanted` is expected. An int can stand for a real.
pub fn Type.fits(self, wanted: Type) -> Bool {
  self == wanted or (self is :int and wanted is :real)
}

// The type that both fit, if there is one.
pub fn Type.shared_with(self, other: Type) -> Type? {
  if @fits(other) { other } else if other.fits(self) { self } else { none }
}

pub fn Type.spelling(self, modes: [Modes]) -> Text {
  match self {
    :bool => "bool"
    :int => "int"
    :real => "real"
    :mode(family) => modes[family].name
  }
}

// Returns none for an infinity or a NaN.
pub fn Value.of_float(number: F64) -> Value? {
  claim never panics
  claim (result is not none) == number.is_finite()
  claim if result is some(value) { value is :real(same) and identical(F64(same), number) }

  if number.is_finite() { :real(number) } else { none }
}

// Reads a literal or a reading. Returns none for text such as `inf` or `1e999`.
pub fn Value.parse_real(text: Str) -> Value? {
  claim never panics
  claim if result is some(value) { value is :real(number) and number.is_finite() }

  Value.of_float(try text.to_float())
}

pub fn Value.kind(self) -> Type {
  match self {
    :bool(_) => :bool
    :int(_) => :int
    :real(_) => :real
    :mode(family, _) => :mode(family)
  }
}

// Converts an int to a real if that's what is wanted.
pub fn Value.widened(self, wanted: Type) -> Value {
  claim never panics

  (:int(number), :real) = (self, wanted) else return self

  prove F64(number).is_finite() by { cases Int.min_value() < number < Int.max_value() }
  :real(F64(number))
}

// The position of a mode among its family's cases. False is case 0, and true is case 1.
pub fn Value.case(self) -> Int {
  match self {
    :bool(truth) => if truth { 1 } else { 0 }
    :mode(_, case) => case
    :int(_) | :real(_) => panic("only a bool or a mode is tested for its case")
  }
}

// A real has the fewest digits that read back as the same number.
pub fn Value.spelling(self, modes: [Modes]) -> Text {
  match self {
    :bool(truth) => "{truth}"
    :int(number) => "{number}"
    :real(number) => if number == 0.0 { "0" } else { "{number}" }  // Not "-0".
    :mode(family, case) => modes[family].cases[case]
  }
}

test "an int fits a real, and nothing else fits another type" {
  expect Type.int.shared_with(:real) == :real and Type.real.shared_with(:int) == :real
  expect not Type.real.fits(:int)
  expect Type.bool.shared_with(:int) is none and Type.mode(0).shared_with(:mode(1)) is none
}

test "values are spelled as a table shows them" {
  modes = [Modes { name: "State", cases: ["parked", "running"], offsets: [14, 23] }]
  expect Value.mode(0, 1).spelling(modes) == "running"
  expect Value.real(0.1).spelling(modes) == "0.1" and Value.real(-0.0).spelling(modes) == "0"
}

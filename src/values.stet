// The values that a signal can carry, and their types.

// A declaration such as `modes State = parked | running`.
pub data Modes { name: Text, cases: List<Text> }

// A mode's `family` is the position of its declaration among the file's Modes.
pub type Type = bool | int | real | mode(family: Int)

// A real is always finite, since the parsers and the operators refuse anything else.
pub type Value = bool(Bool) | int(Int) | real(F64) | mode(family: Int, case: Int)

pub fn Type.is_number(self) -> Bool { self is :int | :real }

// Whether a value of this type can stand where `wanted` is expected. An int can stand for a real.
pub fn Type.fits(self, wanted: Type) -> Bool {
  self == wanted or (self is :int and wanted is :real)
}

// The type that both fit, if there is one.
pub fn Type.shared_with(self, other: Type) -> Type? {
  if @fits(other) { other } else if other.fits(self) { self } else { none }
}

pub fn Type.spelling(self, modes: [Modes]) -> Text {
  match self {
    :bool => "bool"
    :int => "int"
    :real => "real"
    :mode(family) => modes[family].name
  }
}

pub fn Value.kind(self) -> Type {
  match self {
    :bool(_) => :bool
    :int(_) => :int
    :real(_) => :real
    :mode(family, _) => :mode(family)
  }
}

// Converts an int to a real if that's what is wanted.
pub fn Value.widened(self, wanted: Type) -> Value {
  if self is :int(number) and wanted is :real { :real(F64(number)) } else { self }
}

// The position of a mode among its family's cases. False is case 0, and true is case 1.
pub fn Value.case(self) -> Int {
  match self {
    :bool(truth) => if truth { 1 } else { 0 }
    :mode(_, case) => case
    :int(_) | :real(_) => panic("only a bool or a mode is tested for its case")
  }
}

// A real has the fewest digits that read back as the same number.
pub fn Value.spelling(self, modes: [Modes]) -> Text {
  match self {
    :bool(truth) => "{truth}"
    :int(number) => "{number}"
    :real(number) => if number == 0.0 { "0" } else { "{number}" }  // Not "-0".
    :mode(family, case) => modes[family].cases[case]
  }
}

test "an int fits a real, and nothing else fits another type" {
  expect Type.int.shared_with(:real) == :real and Type.real.shared_with(:int) == :real
  expect not Type.real.fits(:int)
  expect Type.bool.shared_with(:int) is none and Type.mode(0).shared_with(:mode(1)) is none
}

test "values are spelled as a table shows them" {
  modes = [Modes { name: "State", cases: ["parked", "running"] }]
  expect Value.mode(0, 1).spelling(modes) == "running"
  expect Value.real(0.1).spelling(modes) == "0.1" and Value.real(-0.0).spelling(modes) == "0"
}

import ./fixtures { refusal_of }
import ./parser { parse }

fn refusal(source: Str) -> Text {
  refusal_of(() => { _ = Globals.of(parse(source)) })
}

test "constants are worked out from the ones above them" {
  globals =
    Globals.of(parse("const a = 3  const b = -max(a, 1) / 2  const c = on  modes S = off | on"))
  expect globals.values.get("b") == :real(-1.5)
  expect globals.values.get("c") == :mode(0, 1)
}

test "`and` guards a division in a constant" {
  globals = Globals.of(parse("const k = 0  const is_fast = k != 0 and 10 / k > 1"))
  expect globals.values.get("is_fast") == :bool(false)
}

test "a constant has to have a value" {
  expect refusal("const a = b  const b = 1") == "there's no constant `b` above this one"
  expect refusal("const a = 1 / 0") == "this constant divides by zero"
  expect refusal("const a = 1 + true") == "`+` needs numbers, but is given int and bool"
  expect refusal("const a = false and 1 / 0") == "`and` needs bools, but is given bool and real"
  expect refusal("const a = min(1)") == "`min` takes 2 values, not 1"
  expect refusal("const a = prev(a, 1)")
    == "a constant can only use values, operators and other constants"
}

test "a name is declared once" {
  expect refusal("modes A = off | on  modes B = off") == "the name `off` is already taken"
  expect refusal("modes A = off  const off = 1") == "the name `off` is already taken"
  expect refusal("modes int = off") == "the name `int` is already taken"
  expect refusal("block hold() -> (y: int) \{}") == "the name `hold` is already taken"
  expect refusal("block b() -> (y: int) \{}\n".repeat(2)) == "the name `b` is already taken"
}

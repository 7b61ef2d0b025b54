import ./fixtures { network_of, refusal_of, with_body }

fn refusal(source: Str) -> Text {
  refusal_of(() => { _ = network_of(source) })
}

fn names(source: Str) -> Text {
  network_of(source).signals.map(signal => copy signal.name).join(" ")
}

test "each use of a block gets its own signals, at every depth" {
  source = """
    block one(x: int) -> (y: int) \{ y = x }
    block two() -> (y: int) \{ y = one(1) }
    block main() -> (y: int) \{ y = two() + two() }
    """
  expect names(source)
    == "y two#1.y two#1.one#1.x two#1.one#1.y two#2.y two#2.one#1.x two#2.one#1.y"
}

test "a condition only gets a signal if it isn't a test of one" {
  direct = each("a", "not a", "s is low | high", "not s is off", "s == off", "s != off")
  expect names(with_body("when {direct} \{ y = 1 }")) == "a b n x s slow y"
  expect names(with_body("when x > 1 \{ y = 1 }")) == "a b n x s slow y condition@5"
}

const conditional: List<Text> = [
  "y = 1 when x > 1",
  "y = (1 when x > 1) when (n when x > 2) > 0",
  "y = sum(sum(1 when x > 1))",
  "when x > 1 \{ y = 1 } else when sum(n) > 2 \{ y = 2 }",
]

test "no two signals have the same name, however the lines are broken" {
  body = "{each(conditional)}{each("; ", "\n")}{each(conditional)}"
  all = network_of(with_body(body)).signals.map(signal => copy signal.name)
  expect Set.of(all).keys() == all
}

test "names have to be defined, and used as what they are" {
  expect refusal(with_body("y = z")) == "`z` isn't defined"
  expect refusal(with_body("y = f(1)")) == "there's no block `f`"
  expect refusal(with_body("z = 1")) == "the output `y` has no equation"
  expect refusal(with_body("y = 1; n = 2")) == "`n` is an input, so it can't have an equation"
  expect refusal(with_body("y = 1; low = 2")) == "the name `low` is already taken"
  expect refusal(with_body("y = 1; z = s is a")) == "`a` isn't a mode"
  expect refusal(with_body("y = prev(x + 1, 0)"))
    == "`prev` takes a signal's name and a first value, as in `prev(x, 0)`"
  expect refusal("block b(x: float) -> (y: int) \{}") == "there's no type `float`"
  expect refusal("block b(x: int when y) -> (y: bool) \{}")
    == "an input's `when` can only test another input"
}

test "a block gets as many values as it takes, and gives as many as are named" {
  expect refusal(with_body("y = sum(1, 2)")) == "`sum` takes 1 value, not 2"
  expect refusal(with_body("y, z = sum(1)")) == "this gives 1 value, where 2 should be"
}

test "a block can't use itself, even through another" {
  expect refusal("block f() -> (y: int) \{ y = g() }  block g() -> (y: int) \{ y = f() }")
    == "the block `g` uses itself: g -> f -> g"
}

fn refusal_of_ticks(ticks: Str) -> Text {
  constants = "const most = 10 * 100  const over = most + 1  const under = -1  const half = 4 / 2"
  refusal("{with_body("y = prev(x, 0, {ticks})")}\n{constants}")
}

test "a number of ticks is an int from 0 to 1000, written as a number or a constant's name" {
  expect refusal_of_ticks(each("0", "1", "1000", "most")) == "accepted"

  wrong = each("1001", "-1", "over", "under", "half", "2.0", "1 + 1", "true", "low", "n", "sum(1)")
  expect refusal_of_ticks(wrong)
    == "the number of ticks has to be an int from 0 to 1000, written as a number or a constant's name"
}

test "only the `prev` of a signal takes a number of ticks" {
  expect refusal(with_body("y = prev({each("x + 1, 0, 0", "1, 0, 2", "x, 0, 2, 2")})"))
    == "`prev` takes a signal's name, a first value and perhaps a number of ticks, as in `prev(x, 0, 5)`"
  expect refusal(with_body("y = hold(x, 0, 2)"))
    == "`hold` takes a signal's name and a first value, as in `hold(x, 0)`"
}

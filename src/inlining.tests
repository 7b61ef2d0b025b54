import ./fixtures { network_of, refusal_of, with_body }

fn refusal(source: Str) -> Text {
  refusal_of(() => { _ = network_of(source) })
}

fn names(source: Str) -> Text {
  network_of(source).signals.map(signal => copy signal.name).join(" ")
}

test "each use of a block gets its own signals, at every depth" {
  source = """
    block one(x: int) -> (y: int) \{ y = x }
    block two() -> (y: int) \{ y = one(1) }
    block main() -> (y: int) \{ y = two() + two() }
    """
  expect names(source)
    == "y two#1.y two#1.one#1.x two#1.one#1.y two#2.y two#2.one#1.x two#2.one#1.y"
}

test "a condition only gets a signal if it isn't a test of one" {
  direct = each("a", "not a", "s is low | high", "not s is off", "s == off", "s != off")
  expect names(with_body("when {direct} \{ y = 1 }")) == "a b n x s slow y"
  expect names(with_body("when x > 1 \{ y = 1 }")) == "a b n x s slow y condition@5"
}

const conditional: List<Text> = [
  "y = 1 when x > 1",
  "y = (1 when x > 1) when (n when x > 2) > 0",
  "y = sum(sum(1 when x > 1))",
  "when x > 1 \{ y = 1 } else when sum(n) > 2 \{ y = 2 }",
]

test "no two signals have the same name, however the lines are broken" {
  body = "{each(conditional)}{each("; ", "\n")}{each(conditional)}"
  all = network_of(with_body(body)).signals.map(signal => copy signal.name)
  expect Set.of(all).keys() == all
}

test "names have to be defined, and used as what they are" {
  expect refusal(with_body("y = z")) == "`z` isn't defined"
  expect refusal(with_body("y = f(1)")) == "there's no block `f`"
  expect refusal(with_body("z = 1")) == "the output `y` has no equation"
  expect refusal(with_body("y = 1; n = 2")) == "`n` is an input, so it can't have an equation"
  expect refusal(with_body("y = 1; low = 2")) == "the name `low` is already taken"
  expect refusal(with_body("y = 1; z = s is a")) == "`a` isn't a mode"
  expect refusal(with_body("y = prev(x + 1, 0)"))
    == "`prev` takes a signal's name and a first value, as in `prev(x, 0)`"
  expect refusal("block b(x: float) -> (y: int) \{}") == "there's no type `float`"
  expect refusal("block b(x: int when y) -> (y: bool) \{}")
    == "an input's `when` can only test another input"
}

test "a block gets as many values as it takes, and gives as many as are named" {
  expect refusal(with_body("y = sum(1, 2)")) == "`sum` takes 1 value, not 2"
  expect refusal(with_body("y, z = sum(1)")) == "this gives 1 value, where 2 should be"
}

test "a block can't use itself, even through another" {
  expect refusal("block f() -> (y: int) \{ y = g() }  block g() -> (y: int) \{ y = f() }")
    == "the block `g` uses itself: g -> f -> g"
}

import ./fixtures { network_of, refusal_of, signal_named, with_body }

fn type_of_z(body: Str) -> Type? {
  network = network_of(with_body("y = 0; {body}"))
  infer_types(network)[signal_named(network, "z")]
}

fn refusal(body: Str) -> Text {
  refusal_of(() => { _ = type_of_z(body) })
}

test "a signal is an int unless something makes it a real" {
  expect type_of_z("z = prev(z, 0) + 1") == :int
  expect type_of_z("z = prev(z, 0) + x") == :real
  expect type_of_z("z = prev(u, 0); u = prev(v, 0); v = z / 2") == :real
  expect type_of_z("when a \{ z = 1 } else \{ z = x }") == :real
  expect type_of_z("z = if a then low else prev(z, off)") == :mode(0)
}

test "only a loop leaves a type unknown" { expect type_of_z("z = u; u = -z") is none }

test "a value of the wrong type is refused" {
  expect refusal("z = a + 1") == "`+` needs numbers, but is given bool and int"
  expect refusal("z = sum(x)") == "`sum#1.x` needs int, but is given real"
  expect refusal("z = prev(u, 0) mod 2; u = z + x") == "`mod` needs ints, but is given real and int"
  expect refusal("when a \{ z = 1 } else \{ z = low }") == "`z` needs int, but is given State"
  expect refusal("z = prev(a, 0)") == "this is int, but it stands in for a value that's bool"
}

test "a test needs a bool or the right modes" {
  body =
    each("z = if n then 1 else 2", "z = 1 when n", "when n \{ z = 1 }", "when n + 1 \{ z = 1 }")
  expect refusal(body) == "this test needs bool, but is given int"
  expect refusal(each("z = a is low", "when a is low \{ z = 1 }"))
    == "this test needs State, but is given bool"
}

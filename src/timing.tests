import ./fixtures { network_of, signal_named, with_body }
import ./typing { infer_types }
import ./wording { Wording }

fn when_y_exists(body: Str) -> Text {
  network = network_of(with_body(body))
  (types, timing) = (infer_types(network), Timing.of(network))
  Wording.of(network, types, timing).rate(timing.signals[signal_named(network, "y")])
}

test "a signal exists when what it reads does" {
  expect when_y_exists("y = prev(y, 0) + 1") == "on every tick"
  expect when_y_exists("y = prev(y, 0) + slow") == "when a"
  expect when_y_exists("y = prev(u, 0); u = prev(v, 0); v = y + slow") == "when a"
  expect when_y_exists("y = x when not b when s is low | high") == "when s is low | high and not b"
  expect when_y_exists("y = hold(slow, 0)") == "on every tick"
}

test "a slow reader doesn't slow down what it reads" {
  expect when_y_exists("y = prev(y, 0) + 1; z = y + slow") == "on every tick"
}

test "a signal exists in the sections that define it" {
  expect when_y_exists("when b \{ y = slow }") == "when b and a"
  expect when_y_exists("when b \{ y = 1 } else \{ y = 2 }") == "on every tick"
  expect when_y_exists("when s is off \{ y = 1 } else when s is low \{ y = 2 }")
    == "when s is off | low"
  expect when_y_exists("when s is off | low | high \{ y = 1 }") == "on every tick"
}

test "a block runs at the rate of its arguments" {
  expect when_y_exists("y = sum(slow)") == "when a"
  expect when_y_exists("y = gate(a, slow)") == "on every tick"
  expect when_y_exists("y = gate(a when b, slow when b)") == "when b"
}

test "a condition comes after the ones that say whether its signal exists" {
  expect when_y_exists("y = prev(y, 0) when c; c = prev(d, false); d = y > 1 when b")
    == "when b and c"
  expect when_y_exists("c = slow > 1; when c \{ y = 1 }") == "when a and c"
}

test "a copy of a condition is the same condition" {
  expect when_y_exists("c = a; y = slow when c") == "when a"
}

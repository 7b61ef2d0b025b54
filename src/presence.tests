import ./fixtures { network_of, refusal_of, with_body }
import ./typing { infer_types }

fn file_refusal(source: Str) -> Text {
  refusal_of(() => {
    network = network_of(source)
    (types, timing) = (infer_types(network), Timing.of(network))
    check_presence(network, timing, Wording.of(network, types, timing))
  })
}

fn refusal(body: Str) -> Text { file_refusal(with_body(body)) }

test "values at different rates can't be mixed" {
  body = each(
    "y = slow + n",
    "y = prev(slow, n)",
    "y = if slow > 0 then 1 else n",
    "z = y + n; y = slow + n",
  )
  expect refusal(body) == "this mixes a value that exists when a with one that exists on every tick"
  expect refusal("y = slow + (n when b)")
    == "this mixes a value that exists when a with one that exists when b"
}

test "two conditions on one line are told apart" {
  expect refusal("y = (n when x > 1) + (n when x > 2)")
    == "this mixes a value that exists when condition@5 with one that exists when condition@5.2"
}

test "sampling, holding and sections bring rates together" {
  body = each(
    "y = slow + (n when a) + 1",
    "y = (slow + n) when a",
    "y = hold(slow, 0) + n",
    "y = slow + hold(z, 0); z = n when b",
    "when a \{ y = slow + n } else \{ y = n }",
    "when a \{ when b \{ z = 1 } }; when b \{ when a \{ y = z + n } }",
    "y = slow when a; y = n when not a",
  )
  expect refusal(body) == "accepted"
}

test "a signal can't be read in a section where it's absent" {
  expect refusal("when a \{ y = 1 } else \{ y = slow }")
    == "`slow` only exists when a, but is read when not a"
  expect refusal("when s is off \{ z = 1 } else \{ y = prev(z, 0) }")
    == "`z` only exists when s is off, but is read when s is low | high"
}

test "an argument has to exist just when its input does" {
  expect refusal("y = gate(b, slow)") == "`gate#1.x` needs a value when b, but this exists when a"
  expect refusal("y = gate(a, n)")
    == "`gate#1.x` needs a value when a, but this exists on every tick"
}

test "a signal has exactly one equation on each of its ticks" {
  expect refusal("y = 1; y = 2") == "`y` has two equations on every tick"
  expect refusal("when a \{ y = 1 }; when b \{ y = 2 }") == "`y` has two equations when b and a"
  expect refusal("when a \{ y = 1 } else when b \{ y = 2 }")
    == "`y` has no equation when not a and not b"
  expect refusal("when b \{ y = slow } else \{ y = 2 }") == "`y` has no equation when b and not a"
}

test "what can never run is refused" {
  expect refusal("when a \{ when not a \{ y = 1 } }") == "this equation for `y` can never run"
  expect refusal("y = 1 when b when not b") == "this equation for `y` can never run"
}

test "an output may only be absent if it says so" {
  expect file_refusal("block b(c: bool) -> (y: int) \{ when c \{ y = 1 } }")
    == "the output `y` only exists when c"
}

test "a block's result can say when another of its results exists" {
  source = """
    block halve(x: int) -> (is_even: bool, half: int?) \{
      even = x mod 2 == 0; is_even = even; half = x div 2 when even
    }
    block main(n: int) -> (y: int) \{
      ok, half = halve(n)
      when ok \{ y = half } else \{ y = {each("n", "half")} }
    }
    """
  expect file_refusal(source)
    == if source.contains("y = n") {
      "accepted"
    } else {
      "`half` only exists when ok, but is read when not ok"
    }
}

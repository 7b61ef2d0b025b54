import ./compiler { compile }
import ./fixtures { outputs, verdict_on, with_body }

const count = "y = prev(y, 0) + 1"

test "a section forgets its own signals, already on the tick of the restart" {
  expect outputs("restart on a \{ {each(count, "y = sum(1)")} }", "FFTFTT") == "1 2 1 2 1 1"
  expect outputs("restart on a \{ y = prev(y, 10 * n) + 1 }", "FFTF") == "11 12 31 32"
  expect outputs("restart on a \{ y = prev(sum(1), -1) }", "FFFTF") == "-1 1 2 -1 1"
  expect outputs("restart on a \{ k = n; y = sum(prev(k, 0)) }", "FFTF") == "0 1 0 3"
}

test "a signal from outside keeps its past, and so does one with an equation outside" {
  expect outputs("restart on a \{ y = prev(n, 0) }", "FTT") == "0 1 2"
  expect outputs("restart on a \{ y = sum(prev(n, 0)) }", "FFT") == "0 1 2"
  expect outputs("when n > 1 \{ restart on a \{ {count} } } else \{ y = 7 }", "FTT") == "7 8 9"
}

test "a delay outside the section sees the whole past, and the condition is outside" {
  expect outputs("restart on a \{ k = sum(1) }; y = prev(k, 0)", "FFTF") == "0 1 2 1"
  expect outputs("restart on a \{ k = sum(1) }; restart on a \{ y = prev(k, 0) }", "FT") == "0 1"
  condition = each("prev(y, 0) >= 2", "sum(1) mod 2 == 1")
  expect outputs("restart on {condition} \{ {count} }", "FFFFF") == "1 2 1 2 1"
}

test "a signal of the outer of two sections is only forgotten when that one restarts" {
  expect outputs("restart on n == 4 \{ k = n; restart on a \{ y = prev(k, 0) } }", "FTFFF")
    == "0 1 2 0 4"
  expect outputs("restart on n == 4 \{ restart on a \{ {count} } }", "FTFFF") == "1 1 2 1 2"
}

test "a restart waits for what's paused or absent inside its section" {
  inside =
    each("when a \{ {count} }", "y = sum(1 when a)", "when a \{ restart on false \{ y = sum(1) } }")
  expect outputs("restart on n == 3 \{ {inside} }", "TTFFTT") == "1 2 - - 1 2"

  holding = each("y = gate(a, slow)", "k = slow; y = hold(k, 0)")
  expect outputs("restart on n == 3 \{ {holding} }", "TFFFTF") == "10 10 0 0 50 50"
}

test "a condition restarts nothing while it's absent, or while the section around it is paused" {
  expect outputs("restart on {each("slow > 0", "b when a")} \{ {count} }", "TFFTF") == "1 2 3 1 2"
  expect outputs("when a \{ restart on n == 2 \{ {count} } }", "TFT") == "1 - 2"
  expect outputs("c = slow > 0; when not a \{ restart on c \{ {count} } }", "FTF") == "1 - 2"
}

test "a condition is any bool" {
  expect outputs("restart on not a \{ {count} }", "TTFT") == "1 2 1 2"
  always = each("true", "s is off", "s != low", "s is off | low | high")
  expect outputs("restart on {always} \{ {count} }", "TT") == "1 1"
  expect outputs("restart on not {always} \{ {count} }", "TT") == "1 2"
  expect verdict_on(with_body("restart on {each("n", "n + 1")} \{ y = 1 }"))
    == "this test needs bool, but is given int"
}

fn memory_of(body: Str) -> Text {
  function = compile(with_body(body))
  function.cells.map(cell => copy function.signals[cell.signal].name).sorted().join(" ")
}

test "a restart only takes memory to wait for a slower rate, and none of a paused block's" {
  expect memory_of("restart on a \{ when b \{ y = prev(n, 0) } }") == "n"
  expect memory_of("restart on a \{ y = sum(1) }") == "sum#1.total"
  expect memory_of("restart on a \{ when b \{ y = sum(1) + prev(y, 0) } }")
    == "restart_waiting@5 sum#1.total y"
  expect memory_of("restart on b \{ y = gate(a, slow) }") == "gate#1.restart_waiting@5 gate#1.x"
}

test "after a restart, each delay waits for as many ticks as it looks back" {
  body = "restart on a \{ k = n; y = 100 * prev(k, 0, 3) + 10 * prev(k, 0, 2) + prev(k, 0) }"
  expect outputs(body, "FFFFTFFF") == "0 1 12 123 0 5 56 567"
  expect memory_of(body) == "k ticks_since_restart@5"
  expect outputs("restart on a \{ k = n; y = prev(k, 0, 0) }", "FTF") == "1 2 3"
  expect outputs("when a afresh \{ k = n; y = prev(k, 0, 2) }", "TTTFTTT") == "0 0 1 - 0 0 5"
}

test "after a restart, a delay only counts the ticks of its signal" {
  inside = each("k = slow; y = prev(k, 0, 2)", "when a \{ k = slow; y = prev(k, 0, 2) }")
  expect outputs("restart on n == 4 \{ {inside} }", "TTTFFTFTT") == "0 0 10 - - 0 - 0 60"
}

test "a long delay forgets nothing unless both it and its signal are inside the section" {
  body = each("restart on a \{ y = prev(n, 0, 2) }", "restart on a \{ k = n }; y = prev(k, 0, 2)")
  expect outputs(body, "FFTF") == "0 0 1 2"
}

test "an `afresh` section restarts once its chain has picked another, or none" {
  expect outputs("when a afresh \{ {each(count, "y = sum(1)")} }", "TTFTT") == "1 2 - 1 2"
  expect outputs("when not a \{} else {each("", "when b")} afresh \{ {count} }", "TTFT")
    == "1 2 - 1"
  expect outputs("when a afresh \{ y = sum(1) } else \{ y = sum(10) }", "TTFTF") == "1 2 10 1 20"
  expect outputs("when a afresh \{ {count} } else \{ y = 7 }", "TFT") == "1 7 8"
}

test "a section isn't left when its chain stops at its own absent condition, or an earlier one" {
  chain = each(
    "when slow > 0 afresh \{ {count} }",
    "when slow < 0 \{} else when b afresh \{ {count} }",
    "when slow < 0 \{} else when a afresh \{ {count} }",
    "when slow < 0 \{} else afresh \{ {count} }",
    "when not b \{} else when slow > 0 afresh \{ {count} }",
    "when not b \{} else when slow < 0 \{} else afresh \{ {count} }",
  )
  expect outputs(chain, "TFT") == "1 - 2"
}

test "a section is left when its own condition is false, even if a later one is absent" {
  chain = each(
    "when n != 2 afresh \{ {count} } else when slow > 0 \{}",
    "c = slow > 0; when a afresh \{ {count} } else when c \{} else \{}",
    "when not b \{} else when n != 2 afresh \{ {count} } else when n < 0 \{} else when slow > 0 \{}",
  )
  expect outputs(chain, "TFTT") == "1 - 1 2"
}

test "a chain inside another section is paused with it, even inside an `else`" {
  around = each("when a", "when not a \{} else")
  expect outputs("{around} \{ when b afresh \{ {count} } }", "TFT") == "1 - 2"
  expect outputs("{around} afresh \{ when b \{ {count} } }", "TFT") == "1 - 1"
  expect outputs("when n != 2 afresh \{ {count} } else \{ when slow > 0 \{} }", "TFT") == "1 - 1"
}

test "a chain takes one cell for all its `afresh` sections, if they have a past to forget" {
  expect memory_of("when a afresh \{ y = n }") == ""
  expect memory_of("when a afresh \{ y = sum(1) } else afresh \{ y = sum(2) }")
    == "picked_section@5 sum#1.total sum#2.total"
}

test "sections that exclude each other can restart each other" {
  up = "restart on {each("v > 1", "c")} \{ when a \{ u = sum(1) } }"
  down = "restart on u > 1 \{ when not a \{ v = prev(v, 0) + 1 } }"
  merge = "when a \{ y = u; c = false } else \{ y = -v; c = v > 1 }"
  expect outputs("{up}; {down}; {merge}", "TFTFFT") == "1 -1 2 -1 -2 1"
}

test "a section's condition can be fed from inside it in another mode, with `afresh` as without" {
  inner = "when c {each("", "afresh")} \{ when s is off \{ k = prev(k, 0) + 1 } }"
  feedback = "y = hold(k, 0); when s is off \{ c = a } else \{ c = y > 1 }"
  expect outputs("when s is off | low \{ {inner} }; {feedback}", "TT") == "1 2"
}

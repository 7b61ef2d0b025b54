import ./fixtures { network_of, outputs, refusal_of, verdict_on, with_body }
import ./machine { initial_memory, run_tick }

fn cell_count(body: Str) -> Int { compile(with_body(body)).cells.size }

test "equations run in the order that they need" {
  expect outputs("y = u * 2; u = v + x; v = n", "TT") == "3 5"
  expect outputs("when a \{ y = z; z = 1 } else \{ z = y; y = 2 }", "TF") == "1 2"
}

test "`prev` gives the value from the signal's last tick, or the first value" {
  expect outputs("y = prev(n, -1)", "TTT") == "-1 1 2"
  expect outputs("y = prev(slow, 0)", "FTFFT") == "- 0 - - 20"
  expect outputs("y = prev(slow, slow + 1)", "FTFT") == "- 21 - 20"
  expect outputs("y = prev(n, 0.5)", "TT") == "0.5 1"
  expect outputs("u = prev(v, 1); v = prev(u, 2); y = u", "TTT") == "1 2 1"
}

test "`prev` looks back by its signal's own ticks, and until then gives this tick's first value" {
  expect outputs("y = prev(n, -n, 3)", "TTTTTTTT") == "-1 -2 -3 1 2 3 4 5"
  expect outputs("y = prev(slow, 0.5, 2)", "TFTTFT") == "0.5 - 0.5 10 - 30"
  expect outputs("y = prev(y, 0, 2) + prev(y, 1)", "TTTTTT") == "1 1 2 3 5 8"
  expect outputs("y = hold(slow, -1); z = prev(slow, 0, 2)", "FTFTF") == "-1 20 20 40 40"
  expect outputs("y = prev(n, 4 / (3 - n), 2)", "TTT") == "2 4 1"
}

test "looking back by 0 gives the signal itself, with the type and the rate of any `prev`" {
  expect outputs("y = prev(n, 1 / 0, 0)", "TT") == "1 2"
  expect outputs("y = prev(n, 0.5, 0) * 9223372036854775807 * 0", "TT") == "0 0"

  body = each(
    "y = prev(n, true@)",
    "y = prev(n, 0.5@) mod 2",
    "y = prev(n, slow@)",
    "y = prev(x, y@)",
    "when not a \{ y = prev(slow, 0@) }",
    "c = prev(a, false@); y = slow + (n when c)",
  )
  mistake = verdict_on(with_body(body.replace("@", "")))
  expect mistake != "accepted"
  expect verdict_on(with_body(body.replace("@", ", {each(0, 1, 2)}"))) == mistake
}

test "looking back by 0 is no delay, so it doesn't break a loop" {
  (body, path) = each(
    ("y = prev(y, 0, @) + 1", "y -> y"),
    ("y = sum(k); k = floor(prev(y, 0, @))", "y -> k -> sum#1.x -> sum#1.total -> y"),
    ("restart on prev(y, 0, @) > 1 \{ y = 1 }", "y -> condition@5 -> y"),
  )
  expect verdict_on(with_body(body.replace("@", "0"))) == "feedback loop without a delay: {path}"
  expect verdict_on(with_body(body.replace("@", each("1", "2")))) == "accepted"
}

test "all the delays of a signal share one history, which is just long enough" {
  body = "y = prev(x, 1) + prev(x, 2, 3) + prev(x, x, 7) + hold(x, 3) + prev(n, 0, 0)"
  expect compile(with_body(body)).cells.map(cell => cell.holds) == [:history(7)]
}

test "`hold` gives the latest value, at any rate" {
  expect outputs("y = hold(slow, -n)", "FFTFT") == "-1 -2 30 30 50"
  expect outputs("when not a \{ y = hold(slow, 0) }", "FTF") == "0 - 20"
  expect outputs("y = hold(n, 0)", "TF") == "1 2"
}

test "a paused block or section resumes where it stopped" {
  expect outputs(
    each("when a \{ y = sum(1) }", "y = sum(1 when a)", "when a \{ y = prev(y, 0) + 1 }"),
    "TTFFT",
  ) == "1 2 - - 3"
}

test "each use is listed with its caller and the ticks that it runs on" {
  function = compile("""
    block inner(x: int) -> (y: int) \{ y = x }
    block outer(c: bool) -> (y: int?) \{ y = inner(1 when c) }
    block main(a: bool, b: bool) -> (y: int?) \{ when a \{ y = outer(b) } }
    """)
  expect function.uses.map(it => it.caller) == [none, 0, 1]
  expect function.uses.map(
    it => it.rate.conditions.map(test => copy function.signals[test.signal].name).join(" ")
  ) == ["", "a", "a b"]
  expect function.signals.map(signal => signal.owner) == [0, 0, 0, 1, 1, 2, 2]
}

test "a signal from outside a section goes on while the section is paused" {
  expect outputs("when a \{ y = prev(n, 0) }", "TFFT") == "0 - - 3"
  expect outputs("when a \{ y = 100 } else \{ y = prev(y, 0) + 1 }", "FTFF") == "1 100 101 102"
  expect outputs("y = sum(1) when a", "TFFT") == "1 - - 4"
  expect outputs("y = sum(1 when n > 1) when a", "TFFT") == "- - - 3"
}

test "each use of a block has its own memory" {
  expect outputs("y = sum(1) * 100 + sum(n)", "TTT") == "101 203 306"
  expect outputs("when a \{ y = sum(1) } else \{ y = sum(1) }", "TTFTF") == "1 2 1 3 2"
}

test "a caller can delay a block's result, and pass on its own past" {
  expect outputs("y = prev(sum(n), {each("0", "n - 1")})", "TTT") == "0 1 3"
  expect outputs("y = sum(prev(sum(1), 0) + prev(n, 0))", "TTT") == "0 2 6"
}

test "memory is only allocated for delays, and shared within a signal" {
  expect cell_count("y = n") == 0
  expect cell_count("y = prev(y, 0) * prev(y, 0.0)") == 1
  expect cell_count("y = prev(y, 0) * prev(y, -1)") == 2
  expect cell_count("y = prev(y, x) * prev(y, n)") == 2
}

test "only the branch that's taken can fault" {
  expect outputs("y = if n == 1 or 1 / (n - 1) > 0 and not a then 7 else 1 / 0", "TF") == "7 7"
  expect outputs("y = 1 / 0", "T") fails machine.Stop.arithmetic(:division_by_zero, _, 5)
}

test "a `when` also samples the conditions inside it" {
  expect outputs("y = (n when 4 / (n - 1) > 2) when n != 1", "TTT") == "- 2 -"
  expect outputs("y = (n when slow > n + 10) when a", "TFT") == "- - 3"
}

test "a literal that no number can hold is refused, wherever it's written" {
  literal = each("1e999", "9223372036854775808")
  source = each(
    with_body("y = {literal}"),
    with_body("y = prev(y, {literal})"),
    "const big = {literal}\n{with_body("y = big")}",
  )
  expect refusal_of(() => { _ = network_of(source) })
    == "`{literal}` isn't a number that an int or a real can hold"
}

test "constants that overflow aren't folded into an output or a cell's first value" {
  sum = each("1e308 * 10", "9223372036854775807 + 1", "floor(1e19)")
  expect outputs(each("y = {sum}", "y = prev(y, {sum})"), "T") fails machine.Stop.arithmetic(
    :overflow,
    _,
    5,
  )
}

test "`floor` leaves an int alone, even one that no real can hold" {
  number = each("9007199254740993", "9223372036854775807")
  expect outputs("y = floor({number} * n) - {number}", "T") == "0"
}

test "any block can be the controller, and unused blocks are checked" {
  expect compile(with_body("y = 1"), "sum").name == "sum"
  expect compile(with_body("y = 1"), "other") fails UnknownBlock { name: "other" }
  expect compile(with_body("y = y"), "sum") fails Problem {
    message: "feedback loop without a delay: y -> y",
    ..,
  }

  expect compile("# Nothing.") fails Problem { message: "the file has no block", .. }
}

test "a sound block can be used where some of its sections never run" {
  source = """
    block pick(c: bool, x: int when c) -> (y: int) \{
      when c \{ y = x } else \{ y = prev(y, 0) + waited; waited = prev(waited, 0) + 1 }
    }
    block main(c: bool) -> (y: int) \{ when c \{ y = pick(c, 7) } else \{ y = pick(c, 7) } }
    """
  function = compile(source)
  var memory = initial_memory(function)
  expect [true, false, false].map(
    c => run_tick(function, edit memory, [:bool(c)])[function.outputs[0]]
  ) == [:int(7), :int(1), :int(3)]
}

test "a mistake in a block is reported in its own words, wherever it's used" {
  source = """
    block main(c: bool) -> (y: int) \{ y = mix(c, 1) }
    block mix(c: bool, x: int when c) -> (y: int) \{ y = x }
    """
  expect compile(source) fails Problem { message: "the output `y` only exists when c", .. }
}

const turbine: [u8] = embed "../examples/turbine.sig"

table Damage | text: Str {
  nothing    | ""
  minus      | "-"
  negate     | "not "
  sample     | " when fresh "
  state      | " state "
  pitch      | " pitch "
  bracket    | "("
  line       | "\n"
}

test "a damaged file is compiled or reported, and never crashes" (
  place: u16,
  cut: u8,
  damage: Damage,
) {
  start = Int(place) % turbine.size
  end = min(start + Int(cut) % 12, turbine.size)
  source = concat([turbine[..start], damage.text, turbine[end..]]).utf8_lossy()
  _ = compile(source) catch Problem(problem) {
    expect problem.report("f", source).starts_with("f:")
    return
  }
}

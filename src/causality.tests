import ./fixtures { verdict_on, with_body }

// The path of the loop in this body, or "accepted".
fn loop_in(body: Str) -> Text {
  verdict_on(with_body(body)).trim_prefix("feedback loop without a delay: ")
}

test "a loop is shown in the order that values flow" {
  expect loop_in("y = y + 1") == "y -> y"
  expect loop_in("u = v; y = u; v = y; w = y") == "y -> v -> u -> y"
  expect loop_in("z = sum(z); y = z") == "z -> sum#1.x -> sum#1.total -> z"
}

test "a loop may go through a condition" {
  expect loop_in("when y > 0 \{ y = 1 } else \{ y = 2 }") == "y -> condition@5 -> y"
  expect loop_in("c = true when c; y = 1") == "c -> c"
  expect loop_in("z = n when c; y = hold(z, 0); c = y > 0") == "y -> c -> z -> y"
}

test "a copy of a condition is a step in a loop like any other" {
  expect loop_in(each("when d \{ d = a; y = n }", "d = a when d; y = 1")) == "d -> d"
  expect loop_in("d = a when e; e = b when d; y = 1") == "d -> e -> d"
  expect loop_in("c = y > 0; d = c; when d \{ y = 1 } else \{ y = 2 }") == "y -> c -> d -> y"
}

test "a test that every mode passes doesn't break a loop" {
  expect loop_in("when m is off | low | high \{ y = 1 }; m = if y > 0 then low else off")
    == "y -> m -> y"
}

test "a loop is reported, and not the clash of rates that it causes" {
  expect loop_in("when y > n \{ y = 1 }") == "y -> condition@5 -> y"
}

test "a loop through the rate of a delayed signal shows that signal" {
  expect loop_in("y = n when c; c = prev(y, 0) < 5") == "y -> c -> y"
  expect loop_in("when d \{ y = n }; z = y; c = prev(z, 0) < 5; d = c") == "y -> z -> c -> d -> y"
  expect loop_in("y = n when c; z = hold(y, 0); c = prev(z, 0) < 5") == "accepted"
}

test "a loop through the pausing of a block shows the argument that pauses it" {
  source = """
    block count(on: bool) -> (n: int) \{ n = prev(n, 0) + 1 }
    block main() -> (c: bool) \{ c = hold(count(true when c), 0) < 5 }
    """
  expect verdict_on(source) == "feedback loop without a delay: c -> count#1.on -> count#1.n -> c"
}

test "a missing `hold` is reported, and not the loop that it causes" {
  expect loop_in("z = 1 when c; y = z + n; c = prev(y, 0) < 5").starts_with("this mixes")
}

test "only `prev` delays, and not its first value" {
  expect loop_in("y = prev(y, 0) + 1") == "accepted"
  expect loop_in("z = sum(prev(z, 0)); y = z") == "accepted"
  expect loop_in("y = prev(y, y)") == "y -> y"
  expect loop_in("y = hold(y, 0)") == "y -> y"
}

test "feedback through a block is allowed if the block doesn't close the loop" {
  source = """
    block delay(x: int) -> (y: int) \{ y = prev(x, 0) }
    block main() -> (y: int) \{ y = delay(y) + 1 }
    """
  expect verdict_on(source) == "accepted"
}

test "signals may feed each other in opposite directions in different modes" {
  expect loop_in("when a \{ y = z; z = 1 } else \{ z = y; y = 2 }") == "accepted"
  expect loop_in("when a \{ y = z; z = y } else \{ z = y; y = 2 }") == "y -> z -> y"
}

test "a restart's condition can't need anything that's computed in its section" {
  expect loop_in("full = y >= 10; restart on full \{ y = {each("prev(y, 0) + n", "n")} }")
    == "y -> full -> y"
  expect loop_in("restart on d \{ d = a; y = 1 }") == "d -> d"
  expect loop_in("restart on hold(y, 0) > 9 \{ when a \{ y = 1 } }") == "y -> condition@5 -> y"
  expect loop_in("restart on prev(y, 0) > 9 \{ y = sum(n) }") == "accepted"
}

test "a section may decide whether its restart's condition exists, but not by what it forgets" {
  start = "c = prev(y, 0) > 9; restart on c \{ when d \{ y = sum(n) }"
  expect loop_in("{start}; d = {each("n > 0", "prev(a, true)")} }") == "accepted"
  expect loop_in("{start}; d = not prev(d, false) }") == "y -> c -> d -> y"
  expect loop_in("{start}; d = sum(n) > 0 }") == "y -> c -> sum#2.total -> d -> y"
}

fn loop_with_count(body: Str) -> Text {
  count = "block count(x: int) -> (k: int) \{ k = prev(k, 0) + 1 }"
  verdict_on("{count} {with_body(body)}").trim_prefix("feedback loop without a delay: ")
}

test "a section can't pause a block in its restart's condition, except through a `prev`" {
  section = "restart on c \{ d = n > 0; when d \{ z = sum(n) } }; y = 1"
  expect loop_with_count("c = count(n when d) > 2; {section}")
    == "c -> d -> count#1.x -> count#1.k -> c"
  expect loop_with_count("c = count(u) > 2; u = n when d; {section}")
    == "c -> d -> u -> count#1.x -> count#1.k -> c"
  expect loop_with_count("c = count({each("prev(z, 0)", "u")}) > 2; u = prev(z, 0); {section}")
    == "accepted"
}

type Node = Int where 0 <= it <= 4
data Wire { from: Node, to: Node, is_delayed: Bool }

test "any wiring is refused just if it has a loop, and the path is one" (wires: List<Wire>) {
  var body = "y = 0", reaches = Set<(Int, Int)>()
  for node in 0..5 {
    terms = wires.filter(wire => wire.to == node).map(wire => {
      if wire.is_delayed { " + prev(v{wire.from}, 0)" } else { " + v{wire.from}" }
    })

    body += "; v{node} = 1{terms.join("")}"
  }

  for wire in wires {
    if not wire.is_delayed { reaches.add((wire.from, wire.to)) }
  }

  for via in 0..5 {
    for from in 0..5 {
      for to in 0..5 {
        if reaches.has((from, via)) and reaches.has((via, to)) { reaches.add((from, to)) }
      }
    }
  }

  found = loop_in(body)
  expect (found != "accepted") == reaches.any(((from, to)) => from == to)
  if found == "accepted" { return }

  path = found.split_text(" -> ").list()
  expect path.size >= 2 and path.first() == path.last()
  for step in 1..path.size {
    expect wires.any(wire => {
      not wire.is_delayed and "v{wire.from}" == path[step - 1] and "v{wire.to}" == path[step]
    })
  }
}

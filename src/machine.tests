import ./step { Cell, Form, Signal }

fn int(take form: Form) -> Expr { Expr { kind: :int, form } }

// When `on` is true, this adds the input x to a total, and then divides 10 by that.
fn sample() -> Function {
  Function {
    name: "sample",
    signals: [
      Signal { name: "on", kind: :bool },
      Signal { name: "total", kind: :int },
      Signal { name: "share", kind: :int },
    ],
    inputs: [],
    outputs: [],
    cells: [Cell { signal: 1, holds: :last_value, initial: :int(0) }],
    body: [
      :assign(0, Expr { kind: :bool, form: :input(0) }, 1),
      :branch(
        Condition(0, [false, true]),
        [
          :assign(1, int(:apply(:add, [int(:recall(0)), int(:input(1))])), 2),
          :save(0),
          :assign(2, int(:apply(:quotient, [int(:literal(:int(10))), int(:read(1))])), 3),
        ],
        [],
      ),
    ],
  }
}

test "memory carries a value to the next tick that runs" {
  var memory = initial_memory(sample())
  expect run_tick(sample(), edit memory, [:bool(true), :int(2)]) == [:bool(true), :int(2), :int(5)]
  expect run_tick(sample(), edit memory, [:bool(false), none]) == [:bool(false), none, none]
  expect run_tick(sample(), edit memory, [:bool(true), :int(3)]) == [:bool(true), :int(5), :int(2)]
}

test "a refused tick leaves the memory as it was, even after a save" {
  var memory: List<Kept> = [Deque.of([Value.int(4)])]
  expect run_tick(sample(), edit memory, [:bool(true), :int(-4)]) fails :arithmetic(
    :division_by_zero,
    2,
    3,
  )
  expect run_tick(sample(), edit memory, [:bool(true), none]) fails :no_reading(1)
  expect memory == [Deque.of([Value.int(4)])]
}

test "a history keeps its signal's latest values, and skips the ticks that are absent or refused" {
  var function = sample()
  function.cells.push(Cell { signal: 1, holds: :history(3), initial: :int(0) })
  if edit function.body[1] is :branch(_, body, _) { body.insert(1, :save(1)) }

  var memory = initial_memory(function), histories = List<Text>()
  for (on, x) in [(false, 9), (true, 1), (true, -1), (true, 1), (false, 9), (true, 1), (true, 1)] {
    _ = run_tick(function, edit memory, [:bool(on), :int(x)]) catch _ { [] }
    histories.push(memory[1].map(value => value.spelling([])).join(" "))
  }

  expect histories == ["", "1", "1", "2 1", "2 1", "3 2 1", "4 3 2"]
}

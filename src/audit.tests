import ./rates { Condition }
import ./step { BlockUse, Cell, Form, Role, Signal }

fn c_holds() -> Condition { Condition(0, [false, true]) }

fn set(signal: Size, take form: Form = :literal(:bool(true))) -> Statement {
  :assign(signal, Expr { kind: :bool, form }, 1)
}

fn passes(take body: List<Statement>) -> Bool { passes_audit(function_of(body)) }

// A function with the signals c, x and y. Only x is slow, and it has the one cell.
fn function_of(take body: List<Statement>) -> Function {
  Function {
    name: "f",
    signals: [
      Signal { name: "c", kind: :bool },
      Signal { name: "x", kind: :bool, rate: Rate.when(c_holds()) },
      Signal { name: "y", kind: :bool },
    ],
    inputs: [],
    outputs: [1, 2],
    cells: [Cell { signal: 1, holds: :last_value, initial: :bool(false) }],
    body,
  }
}

fn under_c(take body: List<Statement>, take otherwise: List<Statement> = []) -> Statement {
  :branch(c_holds(), body, otherwise)
}

fn by_c(take if_in: Form, take if_out: Form) -> Form {
  (a, b) = (Expr { kind: :bool, form: if_in }, Expr { kind: :bool, form: if_out })
  :choose_by_rate(Rate.when(c_holds()), a, b)
}

test "a sound function passes" {
  expect passes([set(0), under_c([set(1), :save(0), set(2, :read(1))], [set(2)])])
  expect passes([set(0), under_c([set(1), :save(0)]), set(2, by_c(:read(1), :recall(0)))])
}

test "a read of an absent signal, or one that's too early, is caught" {
  expect not passes([set(0), under_c([set(1), :save(0)]), set(2, :read(1))])
  expect not passes([set(0), under_c([set(1), :save(0)]), set(2, by_c(:recall(0), :read(1)))])
  expect not passes([under_c([set(1), :save(0)]), set(0), set(2)])
  expect not passes([set(0), under_c([:save(0), set(1)]), set(2)])

  test_of_x = Statement.branch(Condition { ..c_holds(), signal: 1 }, [], [])
  expect not passes([set(0), under_c([set(1), :save(0)]), test_of_x, set(2)])
}

test "work on the wrong ticks is caught" {
  expect not passes([set(0), set(1), under_c([:save(0)]), set(2)])
  expect not passes([set(0), under_c([set(1)]), :save(0), set(2)])
  expect not passes([set(0), under_c([set(1)]), set(2)])
  expect not passes([set(0), under_c([set(1), :save(0), set(2)])])
  expect not passes([set(0), under_c([set(1), :save(0), set(2)]), set(2)])
}

test "a condition needs a flag for each case of its signal" {
  too_many = Condition(0, [false, true, true])
  expect not passes([set(0), under_c([set(1), :save(0)]), :branch(too_many, [], []), set(2)])
}

// Audits a sound body in which x belongs to the last of these uses.
fn passes_with(inner_uses: [BlockUse]) -> Bool {
  var function = function_of([set(0), under_c([set(1), :save(0)]), set(2)])
  function.uses.extend(inner_uses)
  function.signals[1].owner = inner_uses.size
  passes_audit(function)
}

test "a signal or a use that goes on while the block around it is paused is caught" {
  when_c = BlockUse { caller: 0, rate: Rate.when(c_holds()) }
  when_not_c = BlockUse { caller: 0, rate: Rate.when(c_holds().negated()) }
  expect passes_with([when_c]) and not passes_with([when_not_c])

  nested = BlockUse { ..when_c, caller: 1 }
  expect passes_with([when_c, nested]) and not passes_with([when_not_c, nested])
  expect not passes_with([nested])
}

// The controller is use 0. It makes the uses 1 and 2, and use 1 makes use 3. Here y takes the value
// of x or its past, and each is given its use and its role.
fn can_take(y: (Size, Role), x: (Size, Role), form: Form) -> Bool {
  var function = function_of([set(0), under_c([set(1), :save(0), set(2, form)], [set(2)])])
  function.uses.extend([BlockUse { caller: 0 }, BlockUse { caller: 0 }, BlockUse { caller: 1 }])
  (function.signals[1].owner, function.signals[1].role) = x
  (function.signals[2].owner, function.signals[2].role) = y
  passes_audit(function)
}

test "a use sees its own signals and the outputs of its calls, and can pass either on" {
  form = each(Form.recall(0), Form.history_size(0), Form.look_back(0, 1), Form.read(1))
  expect can_take((1, :output), (1, :local), form) and can_take((1, :local), (1, :input), form)
  expect can_take((0, :local), (1, :output), form)
  expect can_take((1, :input), (0, :local), form) and can_take((2, :input), (1, :output), form)
}

test "a use that reaches into another's memory or signals is caught" {
  form = each(Form.recall(0), Form.history_size(0), Form.look_back(0, 1), Form.read(1))
  expect not can_take((2, :local), (1, :local), form)
  expect not can_take((2, :output), (1, :output), form)
  expect not can_take((1, :local), (0, :output), form)
  expect not can_take((0, :local), (1, :local), form)
    and not can_take((0, :local), (1, :input), form)
  expect not can_take((0, :local), (3, :output), form)
  expect not can_take((1, :input), (1, :local), form)
    and not can_take((0, :input), (0, :output), form)
}

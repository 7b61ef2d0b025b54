// Turns each equation into statements, and allocates the memory that its delays need.
import ./network { Equation, Network }
import ./operators { Operator }
import ./rates { Rate }
import ./step { Cell, Content, Expr, Statement }
import ./timing { Timing }
import ./values { Type, Value }

// `statements` has a list for each equation: its assignment, and the saves of its signal. The
// list is empty if the equation never runs.
pub data Lowered { cells: List<Cell>, statements: List<List<Statement>> }

type Lowerer {
  network: read Network,
  types: [Type],
  timing: read Timing,
  cells: List<Cell> = [],
  cells_of: List<List<Size>>,  // Each signal's cells.
}

pub fn lower(network: Network, types: [Type], timing: Timing) -> Lowered {
  var lowerer = Lowerer { network, types, timing, cells_of: List.filled(types.size, []) }
  var statements = List.filled(network.equations.size, List<Statement>())
  for index, equation in network.equations {
    if timing.equations[index].is_empty() { continue }

    formula = lowerer.expr(equation.value, equation, timing.equations[index])
    value = widened(formula, types[equation.target])
    statements[index].push(:assign(equation.target, value, equation.line))
  }

  // A cell is saved along with its signal and at no other time, so it's untouched during a pause.
  for index, equation in network.equations {
    if statements[index].is_empty() { continue }

    for cell in lowerer.cells_of[equation.target] { statements[index].push(:save(cell)) }
  }

  Lowered { cells: lowerer.cells, statements }
}

// The expression is a part of the equation, and is evaluated on the ticks of `rate`.
fn Lowerer.expr(edit self, expr: network.Expr, equation: Equation, rate: Rate) -> Expr {
  match expr.form {
    :literal(value) => literal(value)
    :input(index) => Expr { kind: @types[@network.inputs[index]], form: :input(index) }
    :read(signal) => @read(signal)
    :previous(signal, first) => @previous(signal, @expr(first, equation, rate), equation, rate)
    :held(signal, first) => {
      earlier = @previous(signal, @expr(first, equation, rate), equation, rate)
      @by_presence(signal, widened(@read(signal), earlier.kind), earlier, rate)
    }
    :apply(operator, operands) =>
      applied(operator, operands.map(operand => @expr(operand, equation, rate)))
    :is_one_of(value, _, allowed) => Expr {
      kind: :bool,
      form: :is_one_of(@expr(value, equation, rate), allowed),
    }
    :choose(condition, if_true, if_false) => chosen(
      @expr(condition, equation, rate),
      @expr(if_true, equation, rate),
      @expr(if_false, equation, rate),
    )
    :sample(value, _) => @expr(value, equation, rate)
    :if_present(signal, if_so, if_not) => {
      present = @expr(if_so, equation, rate.intersection(@timing.signals[signal]))
      @by_presence(signal, present, @expr(if_not, equation, rate), rate)
    }
  }
}

// Only tests what isn't already known on the ticks of `rate`.
fn Lowerer.by_presence(
  self,
  signal: Size,
  take if_so: Expr,
  take if_not: Expr,
  rate: Rate,
) -> Expr {
  existing = @timing.signals[signal]
  if existing.excludes(rate) { return if_not }

  untested = Rate { conditions: existing.conditions.filter(it => not rate.ensures(it)) }
  if untested.conditions.is_empty() { return if_so }

  Expr { kind: if_not.kind, form: :choose_by_rate(untested, if_so, if_not) }
}

fn Lowerer.read(self, signal: Size) -> Expr { Expr { kind: @types[signal], form: :read(signal) } }

// A constant first value is just what the cell starts with. Any other takes a flag as well.
fn Lowerer.previous(
  edit self,
  signal: Size,
  take first: Expr,
  equation: Equation,
  rate: Rate,
) -> Expr {
  kind = @types[signal]
  forgetting: Expr? = if equation.forgets.get(signal) is some(it) {
    @expr(it, equation, rate)
  } else {
    none
  }

  if first.form is :literal(value) and value.kind().fits(kind) {
    last = @recall(signal, :last_value, value.widened(kind))
    return if forgetting is some(is_forgotten) { chosen(is_forgotten, first, last) } else { last }
  }

  var has_past = @recall(signal, :has_existed, :bool(false))
  if forgetting is some(is_forgotten) {
    has_past = applied(:both, [has_past, applied(:invert, [is_forgotten])])
  }

  chosen(has_past, @recall(signal, :last_value, zero(kind)), first)
}

// Delays of one signal that start alike share a cell.
fn Lowerer.recall(edit self, signal: Size, holds: Content, initial: Value) -> Expr {
  cell = Cell { signal, holds, initial }
  if @cells_of[signal].first_where(index => @cells[index] == cell) is some(index) {
    return Expr { kind: initial.kind(), form: :recall(index) }
  }

  @cells_of[signal].push(@cells.size)
  @cells.push(cell)
  Expr { kind: initial.kind(), form: :recall(@cells.size - 1) }
}

table zero(kind: Type) -> Value {
  :bool         => :bool(false)
  :int          => :int(0)
  :real         => :real(0.0)
  :mode(family) => :mode(family, 0)
}

fn literal(value: Value) -> Expr { Expr { kind: value.kind(), form: :literal(value) } }

fn widened(take expr: Expr, wanted: Type) -> Expr {
  if expr.kind == wanted { return expr }
  if expr.form is :literal(value) { return literal(value.widened(wanted)) }

  Expr { kind: wanted, form: :widen(expr) }
}

fn chosen(take condition: Expr, take if_true: Expr, take if_false: Expr) -> Expr {
  kind = if_true.kind.shared_with(if_false.kind) else panic("types are checked")
  Expr { kind, form: :choose(condition, widened(if_true, kind), widened(if_false, kind)) }
}

// Arithmetic on constants, such as `-1`, is done now. If it faults, that's left for the tick that
// reaches it, since there may be none.
fn applied(operator: Operator, take given: List<Expr>) -> Expr {
  signature = operator.signature(given.map(operand => operand.kind)) else panic("types are checked")
  var operands = List<Expr>(), constants = List<Value>()
  for operand in take given {
    operands.push(widened(operand, signature.operand))
    if operands[operands.size - 1].form is :literal(value) { constants.push(value) }
  }

  if constants.size == operands.size {
    folded: Value? = operator.apply(constants) catch _ { none }
    if folded is some(value) { return literal(value) }
  }

  Expr { kind: signature.result, form: :apply(operator, operands) }
}

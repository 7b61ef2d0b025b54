// Turns each equation into statements, and allocates the memory that its delays need.
import ./network { Equation, Mention, Network, Past }
import ./operators { Operator }
import ./rates { Rate }
import ./step { Cell, Content, Expr, Statement }
import ./timing { Timing }
import ./values { Type, Value }

// `statements` has a list for each equation: its assignment, and the saves of its signal. The
// list is empty if the equation never runs.
pub data Lowered { cells: List<Cell>, statements: List<List<Statement>> }

type Lowerer {
  network: read Network,
  types: [Type],
  timing: read Timing,
  depths: List<Size>,  // How many ticks each signal is looked back at, at most.
  cells: List<Cell> = [],
  cells_of: List<List<Size>>,  // Each signal's cells.
}

// A past value as it's read from memory, and the test of whether it's there, unless it always is.
data Stored { value: Expr, is_there: Expr? }

pub fn lower(network: Network, types: [Type], timing: Timing) -> Lowered {
  depths = find_depths(network, timing)
  var lowerer = Lowerer { network, types, timing, depths, cells_of: List.filled(types.size, []) }
  var statements = List.filled(network.equations.size, List<Statement>())
  for index, equation in network.equations {
    if timing.equations[index].is_empty() { continue }

    formula = lowerer.expr(equation.value, equation, timing.equations[index])
    value = widened(formula, types[equation.target])
    statements[index].push(:assign(equation.target, value, equation.line))
  }

  // A cell is saved along with its signal and at no other time, so it's untouched during a pause.
  for index, equation in network.equations {
    if statements[index].is_empty() { continue }

    for cell in lowerer.cells_of[equation.target] { statements[index].push(:save(cell)) }
  }

  Lowered { cells: lowerer.cells, statements }
}

fn find_depths(network: Network, timing: Timing) -> List<Size> {
  var depths = List.filled(network.signals.size, Size(0))
  for index, equation in network.equations {
    if timing.equations[index].is_empty() { continue }

    for Mention { signal, manner } in equation.value.mentions() {
      if manner is :previous(ticks) { depths[signal] = max(depths[signal], ticks) }
    }
  }

  depths
}

// The expression is a part of the equation, and is evaluated on the ticks of `rate`.
fn Lowerer.expr(edit self, expr: network.Expr, equation: Equation, rate: Rate) -> Expr {
  match expr.form {
    :literal(value) => literal(value)
    :input(index) => Expr { kind: @types[@network.inputs[index]], form: :input(index) }
    :read(signal) => @read(signal)
    :previous(signal, first, 0) => {
      unused = @expr(first, equation, rate)
      widened(@read(signal), shared_type(@types[signal], unused.kind))
    }
    :previous(signal, first, ticks) =>
      @previous(Past { signal, ticks }, @expr(first, equation, rate), equation, rate)
    :held(signal, first) => {
      earlier = @previous(Past { signal, ticks: 1 }, @expr(first, equation, rate), equation, rate)
      @by_presence(signal, widened(@read(signal), earlier.kind), earlier, rate)
    }
    :apply(operator, operands) =>
      applied(operator, operands.map(operand => @expr(operand, equation, rate)))
    :is_one_of(value, _, allowed) => Expr {
      kind: :bool,
      form: :is_one_of(@expr(value, equation, rate), allowed),
    }
    :choose(condition, if_true, if_false) => chosen(
      @expr(condition, equation, rate),
      @expr(if_true, equation, rate),
      @expr(if_false, equation, rate),
    )
    :sample(value, _) => @expr(value, equation, rate)
    :if_present(signal, if_so, if_not) => {
      present = @expr(if_so, equation, rate.intersection(@timing.signals[signal]))
      @by_presence(signal, present, @expr(if_not, equation, rate), rate)
    }
  }
}

// Only tests what isn't already known on the ticks of `rate`.
fn Lowerer.by_presence(
  self,
  signal: Size,
  take if_so: Expr,
  take if_not: Expr,
  rate: Rate,
) -> Expr {
  existing = @timing.signals[signal]
  if existing.excludes(rate) { return if_not }

  untested = existing.keeping(it => not rate.ensures(it))
  if untested.conditions.is_empty() { return if_so }

  Expr { kind: if_not.kind, form: :choose_by_rate(untested, if_so, if_not) }
}

fn Lowerer.read(self, signal: Size) -> Expr { Expr { kind: @types[signal], form: :read(signal) } }

// A delay gives its first value if the past isn't there yet, or has been forgotten in a restart.
fn Lowerer.previous(
  edit self,
  past: Past,
  take first: Expr,
  equation: Equation,
  rate: Rate,
) -> Expr {
  is_forgotten: Expr? = if equation.forgets.get(past) is some(it) {
    @expr(it, equation, rate)
  } else {
    none
  }

  Stored { value, is_there } = @stored(past, first)
  match (is_there, is_forgotten) {
    (none, none) => value
    (none, some(forgotten)) => chosen(forgotten, first, value)
    (some(there), none) => chosen(there, value, first)
    (some(there), some(forgotten)) =>
      chosen(applied(:both, [there, applied(:invert, [forgotten])]), value, first)
  }
}

// Picks how the past is kept. If the signal needs a history, all its delays read that. Otherwise a
// constant first value is just what the cell starts with, and any other takes a flag as well.
fn Lowerer.stored(edit self, past: Past, first: Expr) -> Stored {
  (signal, kind) = (past.signal, @types[past.signal])
  if @depths[signal] > 1 { return @in_history(past) }
  if first.form is :literal(value) and value.kind().fits(kind) {
    return Stored { value: @recall(signal, :last_value, value.widened(kind)), is_there: none }
  }

  has_existed = @recall(signal, :has_existed, :bool(false))
  Stored { value: @recall(signal, :last_value, zero(kind)), is_there: has_existed }
}

fn Lowerer.in_history(edit self, past: Past) -> Stored {
  (signal, kind) = (past.signal, @types[past.signal])
  history = @allocate(Cell { signal, holds: :history(@depths[signal]), initial: zero(kind) })
  size = Expr { kind: :int, form: :history_size(history) }
  Stored {
    value: Expr { kind, form: :look_back(history, past.ticks) },
    is_there: applied(:greater_or_equal, [size, literal(:int(past.ticks))]),
  }
}

fn Lowerer.recall(edit self, signal: Size, holds: Content, initial: Value) -> Expr {
  Expr { kind: initial.kind(), form: :recall(@allocate(Cell { signal, holds, initial })) }
}

// Delays of one signal that start alike share a cell.
fn Lowerer.allocate(edit self, cell: Cell) -> Size {
  if @cells_of[cell.signal].first_where(index => @cells[index] == cell) is some(index) {
    return index
  }

  @cells_of[cell.signal].push(@cells.size)
  @cells.push(cell)
  @cells.size - 1
}

table zero(kind: Type) -> Value {
  :bool         => :bool(false)
  :int          => :int(0)
  :real         => :real(0.0)
  :mode(family) => :mode(family, 0)
}

fn literal(value: Value) -> Expr { Expr { kind: value.kind(), form: :literal(value) } }

fn widened(take expr: Expr, wanted: Type) -> Expr {
  if expr.kind == wanted { return expr }
  if expr.form is :literal(value) { return literal(value.widened(wanted)) }

  Expr { kind: wanted, form: :widen(expr) }
}

fn shared_type(a: Type, b: Type) -> Type { a.shared_with(b) else panic("types are checked") }

fn chosen(take condition: Expr, take if_true: Expr, take if_false: Expr) -> Expr {
  kind = shared_type(if_true.kind, if_false.kind)
  Expr { kind, form: :choose(condition, widened(if_true, kind), widened(if_false, kind)) }
}

// Arithmetic on constants, such as `-1`, is done now. If it faults, that's left for the tick that
// reaches it, since there may be none.
fn applied(operator: Operator, take given: List<Expr>) -> Expr {
  signature = operator.signature(given.map(operand => operand.kind)) else panic("types are checked")
  var operands = List<Expr>(), constants = List<Value>()
  for operand in take given {
    operands.push(widened(operand, signature.operand))
    if operands[operands.size - 1].form is :literal(value) { constants.push(value) }
  }

  if constants.size == operands.size {
    folded: Value? = operator.apply(constants) catch _ { none }
    if folded is some(value) { return literal(value) }
  }

  Expr { kind: signature.result, form: :apply(operator, operands) }
}

// Runs a step function, one tick at a time.
import ./operators { Fault }
import ./rates { Condition }
import ./step { Expr, Function, Statement }
import ./values { Value }

// Why a tick was refused.
pub type Stop = no_reading(input: Size) | arithmetic(Fault, signal: Size, line: Int)

// The tick in progress. An absent signal is none.
type Tick { signals: List<Value?>, next_memory: List<Value> }

// What a tick reads and doesn't change.
type Given { function: read Function, memory: [Value], readings: [Value?] }

pub spec fn keeps_absent_memory(
  function: Function,
  signals: [Value?],
  before: [Value],
  after: [Value],
) -> Bool {
  before.size == function.cells.size
    and after.size == before.size
    and every index, cell in function.cells {
      (cell.signal < signals.size and signals[cell.signal] is not none)
        or identical(after[index], before[index])
    }
}

pub spec fn is_finite(value: Value) -> Bool {
  if value is :real(number) { number.is_finite() } else { true }
}

pub fn initial_memory(function: Function) -> List<Value> {
  function.cells.map(cell => cell.initial)
}

// Takes a reading for each input, and returns the value of every signal, or none if it's absent.
// The reading for an input that's absent on this tick isn't looked at.
pub fn run_tick(function: Function, edit memory: List<Value>, readings: [Value?]) -> List<Value?> {
  require memory.size == function.cells.size

  // A refused tick changes nothing, and nor does a signal that's absent, as a paused block's are.
  claim if fails { identical(memory, old memory) }
  claim if succeeds { keeps_absent_memory(function, result, old memory, memory) }

  // No signal or cell is ever infinite or undefined, wherever its number came from. That follows
  // from the type Real, and is claimed here so that the type can't be loosened.
  claim every value in memory { is_finite(value) }
  claim if succeeds {
    every signal in result {
      if signal is some(value) { is_finite(value) }
    }
  }

  var tick = Tick { signals: List.filled(function.signals.size, none), next_memory: memory }
  tick.execute(function.body, Given { function, memory, readings })
  memory = take tick.next_memory
  tick.signals
}

fn Tick.execute(edit self, statements: [Statement], given: Given) {
  proved require keeps_absent_memory(given.function, @signals, given.memory, @next_memory)

  claim keeps_absent_memory(given.function, @signals, given.memory, @next_memory)

  for statement in statements {
    match statement {
      :assign(signal, value, line) => {
        @signals[signal] = @evaluate(value, given) catch Fault(fault) {
          fail Stop.arithmetic(fault, signal, line)
        }
      }
      :save(index) => {
        cell = given.function.cells[index]
        value = @read(cell.signal)
        @next_memory[index] = match cell.holds {
          :last_value => value
          :has_existed => :bool(true)
        }
      }
      :branch(condition, body, otherwise) => {
        if @meets(condition) { @execute(body, given) } else { @execute(otherwise, given) }
      }
    }
  }
}

fn Tick.evaluate(self, expr: Expr, given: Given) -> Value {
  match expr.form {
    :literal(value) => value
    :input(index) => given.readings[index] else fail Stop.no_reading(index)
    :read(signal) => @read(signal)
    :recall(cell) => given.memory[cell]
    :widen(value) => @evaluate(value, given).widened(:real)
    :apply(operator, operands) => {
      first = @evaluate(operands[0], given)
      if operands.size == 1 { return operator.apply_to_one(first) }
      if (operator, first) is (:both, :bool(false)) | (:either, :bool(true)) { return first }

      operator.apply_to_two(first, @evaluate(operands[1], given))
    }
    :is_one_of(value, allowed) => :bool(allowed[@evaluate(value, given).case()])
    :choose(condition, if_true, if_false) => {
      is_true = @evaluate(condition, given) is :bool(true)
      if is_true { @evaluate(if_true, given) } else { @evaluate(if_false, given) }
    }
    :choose_by_rate(rate, if_in, if_out) => {
      is_in = rate.conditions.all(condition => @meets(condition))
      if is_in { @evaluate(if_in, given) } else { @evaluate(if_out, given) }
    }
  }
}

fn Tick.meets(self, condition: Condition) -> Bool {
  condition.allows(@read(condition.signal).case())
}

fn Tick.read(self, signal: Size) -> Value {
  @signals[signal] else panic("the compiler let a signal be read while it's absent")
}

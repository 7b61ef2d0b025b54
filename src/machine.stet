// Runs a step function, one tick at a time.
import ./operators { Fault }
import ./rates { Condition, Rate, includes, is_met }
import ./soundness {
  can_evaluate, can_test, dry_run, dry_step, is_in_reach, is_paused, is_possible, is_present,
  is_sound,
}
import ./step { Expr, Function, Statement }
import ./values { Value }

// Why a tick was refused.
pub type Stop = no_reading(input: Size) | arithmetic(Fault, signal: Size, line: Int)

// What's in a cell, newest first. Any cell but a history has just one value.
pub type Kept = Deque<Value>

// The tick in progress. An absent signal is none. `saves` marks the cells to save when it ends.
type Tick { signals: List<Value?>, saves: List<Bool> }

// What a tick reads and doesn't change.
type Given { function: read Function, memory: [Kept], readings: [Value?] }

pub spec fn keeps_absent_memory(
  function: Function,
  signals: [Value?],
  before: [Kept],
  after: [Kept],
) -> Bool {
  before.size == function.cells.size
    and after.size == before.size
    and every index, cell in function.cells {
      (cell.signal < signals.size and signals[cell.signal] is not none)
        or identical(after[index], before[index])
    }
}

// A cell is only ever changed to what its own signal puts there.
pub spec fn saves_own_signals(
  function: Function,
  signals: [Value?],
  before: [Kept],
  after: [Kept],
) -> Bool {
  before.size == function.cells.size
    and after.size == before.size
    and every index, cell in function.cells {
      identical(after[index], before[index])
        or (signals.get(cell.signal) is some(some(value)) and match cell.holds {
          :last_value => is_shifted_in(value, 1, before[index], after[index])
          :has_existed => is_shifted_in(:bool(true), 1, before[index], after[index])
          :history(length) => is_shifted_in(value, length, before[index], after[index])
        })
    }
}

// The value comes first, and then as many of the earlier ones as there's room for, in their order.
pub spec fn is_shifted_in(value: Value, room: Int, before: Kept, after: Kept) -> Bool {
  after.size == min(before.size + 1, room) and every age in 0..after.size {
    identical(after[age], if age == 0 { value } else { before[age - 1] })
  }
}

pub spec fn is_finite(value: Value) -> Bool {
  if value is :real(number) { number.is_finite() } else { true }
}

// Whether this could be the tick that gave the signals. It may give an absent one any case.
pub spec fn describes(tick: [Int], function: Function, signals: [Value?]) -> Bool {
  signals.size == function.signals.size
    and is_possible(tick, function)
    and every index, signal in signals {
      signal is none or tick[index] == case_of(signal, function.case_count(index))
    }
}

// Anything that has no case under `count` counts as case 0.
pub spec fn case_of(signal: Value?, count: Int) -> Int {
  case = match signal {
    some(:bool(true)) => 1
    some(:mode(_, position)) => position
    else => 0
  }

  if 0 <= case < count { case } else { 0 }
}

// One of the ticks that could have given the signals. So there always is one.
spec fn tick_of(function: Function, signals: [Value?]) -> [Int] {
  claim if signals.size == function.signals.size { describes(result, function, signals) }

  range_list(0, function.signals.size)
    .map(index => case_of(signals.get(index) else none, function.case_count(index)))
}

spec fn presence(signals: [Value?]) -> [Bool] { signals.map(signal => signal is not none) }

pub fn initial_memory(function: Function) -> List<Kept> {
  function.cells.map(cell => Deque.of(if cell.holds is :history(_) { [] } else { [cell.initial] }))
}

// Takes a reading for each input, and returns the value of every signal, or none if it's absent.
// The reading for an input that's absent on this tick isn't looked at.
pub fn run_tick(function: Function, edit memory: List<Kept>, readings: [Value?]) -> List<Value?> {
  require memory.size == function.cells.size
  proved require is_sound(function)

  // A signal is present on just the ticks of its rate.
  claim every tick: List<Int> {
    if succeeds and describes(tick, function, result) {
      every index, signal in function.signals {
        (result[index] is not none) == includes(signal.rate, tick)
      }
    }
  }

  // A refused tick changes nothing, and nor does a signal that's absent.
  claim if fails { identical(memory, old memory) }
  claim if succeeds { keeps_absent_memory(function, result, old memory, memory) }

  // A paused block keeps its memory unchanged, and so do the blocks inside it.
  claim every tick: List<Int> {
    if succeeds and describes(tick, function, result) {
      every index, cell in function.cells {
        if function.signals.get(cell.signal) is some(signal)
            and is_paused(function, signal.owner, tick) {
          identical(memory[index], (old memory)[index])
        }
      }
    }
  }

  // No use writes to another's memory.
  claim if succeeds { saves_own_signals(function, result, old memory, memory) }

  // No signal or cell is ever infinite or undefined, wherever its number came from. That follows
  // from the type Real, and is claimed here so that the type can't be loosened.
  claim every kept in memory {
    every age in 0..kept.size { is_finite(kept[age]) }
  }

  claim if succeeds {
    every signal in result {
      if signal is some(value) { is_finite(value) }
    }
  }

  var running = Tick {
    signals: List.filled(function.signals.size, none),
    saves: List.filled(function.cells.size, false),
  }

  running.execute_all(function.body, Given { function, memory, readings })
  running.save_cells(function, edit memory)
  running.signals
}

fn Tick.save_cells(self, function: Function, edit memory: List<Kept>) {
  proved require @is_consistent(function) and memory.size == function.cells.size

  claim keeps_absent_memory(function, @signals, old memory, memory)
  claim saves_own_signals(function, @signals, old memory, memory)

  for index, cell in function.cells {
    if not @saves[index] { continue }

    match cell.holds {
      :last_value => shift_in(@read(cell.signal), 1, edit memory[index])
      :has_existed => shift_in(:bool(true), 1, edit memory[index])
      :history(length) => shift_in(@read(cell.signal), length, edit memory[index])
    }
  }
}

fn shift_in(value: Value, room: Size, edit kept: Kept) {
  claim is_shifted_in(value, room, old kept, kept)

  // Most cells have one value, and it's quicker to overwrite that.
  if room == 1 and kept.size == 1 { return kept.set(0, value) }

  kept.push_front(value)
  while kept.size > room { kept.pop_back() }
}

spec fn Tick.is_consistent(self, function: Function) -> Bool {
  @signals.size == function.signals.size
    and @saves.size == function.cells.size
    and every index, cell in function.cells {
      if @saves[index] {
        cell.signal < @signals.size and @signals[cell.signal] is not none
      }
    }
}

// The tick isn't fully known until it ends. So the claims are about each one that's still possible.
fn Tick.execute_all(edit self, statements: [Statement], given: Given) {
  proved require @is_consistent(given.function)
  proved require every tick: List<Int> {
    if describes(tick, given.function, @signals) {
      dry_run(given.function, statements, 0, tick, presence(@signals)) is not none
    }
  }

  claim @is_consistent(given.function)
  claim every tick: List<Int> {
    if succeeds and describes(tick, given.function, @signals) {
      describes(tick, given.function, old @signals)
        and dry_run(given.function, statements, 0, tick, presence(old @signals))
          == presence(@signals)
    }
  }

  for at, statement in statements {
    invariant every tick: List<Int> {
      if describes(tick, given.function, @signals) {
        describes(tick, given.function, old @signals)
          and dry_run(given.function, statements, 0, tick, presence(old @signals))
            == dry_run(given.function, statements, at, tick, presence(@signals))
      }
    }

    @execute(statement, given)
  }
}

fn Tick.execute(edit self, statement: Statement, given: Given) {
  proved require @is_consistent(given.function)
  proved require every tick: List<Int> {
    if describes(tick, given.function, @signals) {
      dry_step(given.function, statement, tick, presence(@signals)) is not none
    }
  }

  claim @is_consistent(given.function)
  claim every tick: List<Int> {
    if succeeds and describes(tick, given.function, @signals) {
      describes(tick, given.function, old @signals)
        and dry_step(given.function, statement, tick, presence(old @signals)) == presence(@signals)
    }
  }

  prove dry_step(given.function, statement, tick_of(given.function, @signals), presence(@signals))
    is not none
  match statement {
    :assign(signal, value, line) => {
      @signals[signal] = @evaluate(value, proof_only(signal), given) catch Fault(fault) {
        fail Stop.arithmetic(fault, signal, line)
      }
    }
    :save(cell) => @saves[cell] = true
    :branch(condition, body, otherwise) => {
      if @meets(condition, given.function) {
        @execute_all(body, given)
      } else {
        @execute_all(otherwise, given)
      }
    }
  }
}

// The expression is part of an equation for `target`.
fn Tick.evaluate(self, expr: Expr, target: ProofOnly<Size>, given: Given) -> Value {
  proved require @signals.size == given.function.signals.size
  proved require can_evaluate(
    given.function,
    target,
    expr,
    tick_of(given.function, @signals),
    presence(@signals),
  )

  match expr.form {
    :literal(value) => value
    :input(index) => given.readings[index] else fail Stop.no_reading(index)
    :read(signal) => @read(signal)
    :recall(cell) => given.recall(cell, target)[0]
    :history_size(cell) => :int(given.recall(cell, target).size)
    :look_back(cell, ticks) => given.recall(cell, target)[ticks - 1]
    :widen(value) => @evaluate(value, target, given).widened(:real)
    :apply(operator, operands) => {
      first = @evaluate(operands[0], target, given)
      if operands.size == 1 { return operator.apply_to_one(first) }
      if operator.is_settled_by(first) { return first }

      operator.apply_to_two(first, @evaluate(operands[1], target, given))
    }
    :is_one_of(value, allowed) => :bool(allowed[@evaluate(value, target, given).case()])
    :choose(condition, if_true, if_false) => {
      is_true = @evaluate(condition, target, given) is :bool(true)
      if is_true { @evaluate(if_true, target, given) } else { @evaluate(if_false, target, given) }
    }
    :choose_by_rate(rate, if_in, if_out) => {
      is_in = @is_in(rate, given.function)
      if is_in { @evaluate(if_in, target, given) } else { @evaluate(if_out, target, given) }
    }
  }
}

fn Tick.is_in(self, rate: Rate, function: Function) -> Bool {
  proved require @signals.size == function.signals.size
  proved require can_test(rate, tick_of(function, @signals), presence(@signals))

  claim result == includes(rate, tick_of(function, @signals))

  for condition in rate.conditions {
    if not @meets(condition, function) { return false }
  }

  true
}

fn Tick.meets(self, condition: Condition, function: Function) -> Bool {
  proved require @signals.size == function.signals.size
  proved require is_present(condition.signal, presence(@signals))

  claim result == is_met(condition, tick_of(function, @signals))

  case = @read(condition.signal).case()
  if not 0 <= case < function.case_count(condition.signal) {
    panic("a signal's value has the signal's type")
  }

  condition.allows(case)
}

fn Tick.read(self, signal: Size) -> Value {
  // A signal is never read on a tick when it's absent.
  proved require signal < @signals.size and @signals[signal] is not none

  claim never panics
  claim @signals[signal] is some(value) and identical(result, value)

  @signals[signal] else panic("the compiler let a signal be read while it's absent")
}

fn Given.recall(self, index: Size, target: ProofOnly<Size>) -> read Kept {
  // No equation sees inside the memory of another use.
  proved require @function.cells.get(index) is some(cell)
    and is_in_reach(@function, target, cell.signal)

  claim index < @memory.size and identical(result, @memory[index])

  @memory[index]
}

// Checks the finished step function, without trusting the passes that made it. The C has no way to
// notice that it's reading an absent signal, so a bug in the compiler has to be caught here.
import ./rates { Condition, Rate, has_known_cases, includes, is_met }
import ./soundness {
  can_evaluate, can_test, dry_run, dry_step, is_in_reach, is_possible, is_present, is_sound,
  is_paused, pauses_whole_uses,
}
import ./step { Expr, Function, Statement }

// Lists the places so far where each signal is assigned and each cell is saved. A place is known by
// the ticks that reach it, which the methods call `under`.
type Auditor { writes: List<List<Rate>>, saves: List<List<Rate>> }

// Whether every signal is assigned on just its own ticks and before it's read, and every cell is
// saved on just its signal's ticks, none of which is in a pause of its block. No equation may
// touch the signals or the memory of another use, apart from the outputs of those that it calls.
pub fn passes_audit(function: Function) -> Bool {
  claim if result { is_sound(function) }

  var auditor = Auditor {
    writes: List.filled(function.signals.size, []),
    saves: List.filled(function.cells.size, []),
  }

  are_rates_nested(function)
    and auditor.visit_all(function, function.body, Rate.every_tick())
    and auditor.is_finished(function)
}

// Whether each signal only exists while its use runs, and each use only runs while its caller does.
fn are_rates_nested(function: Function) -> Bool {
  claim every tick: List<Int> {
    if result { pauses_whole_uses(tick, function) }
  }

  for index, block_use in function.uses {
    invariant every tick: List<Int> {
      every earlier in 0..index {
        is_paused(function, earlier, tick) != includes(function.uses[earlier].rate, tick)
      }
    }

    caller = block_use.caller else continue
    if not (caller < index and block_use.rate.is_within(function.uses[caller].rate)) {
      return false
    }
  }

  function.signals.all(signal => signal.rate.is_within(function.uses[signal.owner].rate))
}

fn Auditor.is_finished(self, function: Function) -> Bool {
  claim every tick: List<Int> {
    if result and is_possible(tick, function) {
      every index, signal in function.signals {
        is_present(index, written(@writes, tick)) == includes(signal.rate, tick)
      }
    }
  }

  claim every tick: List<Int> {
    if result and is_possible(tick, function) {
      every output in function.outputs {
        function.signals.get(output) is some(signal)
          and can_test(signal.rate, tick, written(@writes, tick))
      }
    }
  }

  for output in function.outputs {
    if @after_tests(function, function.signals[output].rate, Rate.every_tick()) is none {
      return false
    }
  }

  for index, signal in function.signals {
    if not (are_well_typed(@writes[index], function)
        and is_once_a_tick(@writes[index], signal.rate)) {
      return false
    }
  }

  every index, cell in function.cells {
    is_once_a_tick(@saves[index], function.signals[cell.signal].rate)
  }
}

// For each signal, whether the tick reaches one of its writes.
spec fn written(writes: [List<Rate>], tick: [Int]) -> [Bool] {
  writes.map(places => is_reached(places, tick))
}

spec fn is_reached(places: [Rate], tick: [Int]) -> Bool {
  any place in places { includes(place, tick) }
}

// Whether one of the places is reached on each tick of `rate`, and none on any other tick.
fn is_once_a_tick(places: [Rate], rate: Rate) -> Bool {
  claim every tick: List<Int> {
    if result and has_known_cases(tick, places) {
      includes(rate, tick) == any place in places { includes(place, tick) }
    }
  }

  claim every tick: List<Int> {
    every later in 0..places.size {
      every earlier in 0..later {
        not (result and includes(places[earlier], tick) and includes(places[later], tick))
      }
    }
  }

  places.all(place => place.is_within(rate))
    and rate.find_gap(places) is none
    and every later in 0..places.size {
      places[..later].all(place => place.excludes(places[later]))
    }
}

// On a tick that reaches the statements, the writes keep step with a dry run.
fn Auditor.visit_all(edit self, function: Function, statements: [Statement], under: Rate) -> Bool {
  claim every tick: List<Int> {
    if result and is_possible(tick, function) {
      if includes(under, tick) {
        dry_run(function, statements, 0, tick, written(old @writes, tick)) == written(@writes, tick)
      } else {
        written(old @writes, tick) == written(@writes, tick)
      }
    }
  }

  for at, statement in statements {
    invariant every tick: List<Int> {
      if is_possible(tick, function) {
        if includes(under, tick) {
          dry_run(function, statements, 0, tick, written(old @writes, tick))
            == dry_run(function, statements, at, tick, written(@writes, tick))
        } else {
          written(old @writes, tick) == written(@writes, tick)
        }
      }
    }

    if not @visit(function, statement, under) { return false }
  }

  true
}

fn Auditor.visit(edit self, function: Function, statement: Statement, under: Rate) -> Bool {
  claim every tick: List<Int> {
    if result and is_possible(tick, function) {
      if includes(under, tick) {
        dry_step(function, statement, tick, written(old @writes, tick)) == written(@writes, tick)
      } else {
        written(old @writes, tick) == written(@writes, tick)
      }
    }
  }

  match statement {
    :assign(signal, value, _) =>
      @allows_expr(function, signal, value, under) and @add_write(signal, under)
    :save(cell) => {
      @saves[cell].push(copy under)
      @allows_read(function, function.cells[cell].signal, under)
    }
    :branch(condition, body, otherwise) => is_well_typed(condition, function)
      and @allows_read(function, condition.signal, under)
      and @visit_all(function, body, under.narrowed(condition))
      and @visit_all(function, otherwise, under.narrowed(condition.negated()))
  }
}

// Returns false if some tick would assign the signal twice.
fn Auditor.add_write(edit self, signal: Size, under: Rate) -> Bool {
  claim signal < (old @writes).size
  claim every tick: List<Int> {
    if result and includes(under, tick) { not written(old @writes, tick)[signal] }
  }

  claim every tick: List<Int> {
    written(@writes, tick)
      == if includes(under, tick) {
        written(old @writes, tick).with_item_at(signal, true)
      } else {
        written(old @writes, tick)
      }
  }

  is_first = @writes[signal].all(earlier => earlier.excludes(under))
  @writes[signal].push(copy under)
  is_first
}

fn Auditor.allows_expr(self, function: Function, target: Size, expr: Expr, under: Rate) -> Bool {
  claim every tick: List<Int> {
    if result and is_possible(tick, function) and includes(under, tick) {
      can_evaluate(function, target, expr, tick, written(@writes, tick))
    }
  }

  match expr.form {
    :literal(_) | :input(_) => true
    :read(signal) => @allows_read(function, signal, under) and may_name(function, target, signal)
    :recall(cell) | :history_size(cell) | :look_back(cell, _) =>
      may_name(function, target, function.cells[cell].signal)
    :widen(value) | :is_one_of(value, _) => @allows_expr(function, target, value, under)
    :apply(_, operands) => operands.all(operand => @allows_expr(function, target, operand, under))
    :choose(condition, if_true, if_false) => @allows_expr(function, target, condition, under)
      and @allows_expr(function, target, if_true, under)
      and @allows_expr(function, target, if_false, under)
    :choose_by_rate(rate, if_in, if_out) => @after_tests(function, rate, under) is some(passing)
      and @allows_expr(function, target, if_in, passing)
      and @allows_expr(function, target, if_out, under)
  }
}

// Returns the ticks of `under` that pass all of the rate's conditions, or none if testing them
// could read an absent signal.
fn Auditor.after_tests(self, function: Function, rate: Rate, under: Rate) -> Rate? {
  claim every tick: List<Int> {
    if result is some(passing) and is_possible(tick, function) and includes(under, tick) {
      can_test(rate, tick, written(@writes, tick))
        and includes(passing, tick) == includes(rate, tick)
    }
  }

  var passing = copy under
  for condition in rate.conditions {
    if not @allows_read(function, condition.signal, passing) { return none }
    passing.narrow(condition)
  }

  passing
}

fn Auditor.allows_read(self, function: Function, signal: Size, under: Rate) -> Bool {
  // On any tick that reaches the read, an earlier write was reached too.
  claim every tick: List<Int> {
    if result and is_possible(tick, function) and includes(under, tick) {
      is_present(signal, written(@writes, tick))
    }
  }

  // The latest write is usually enough, and a signal in a long chain has many.
  if @writes[signal].last() is some(latest) and under.is_within(latest) { return true }

  are_well_typed(@writes[signal], function) and under.find_gap(@writes[signal]) is none
}

fn may_name(function: Function, target: Size, signal: Size) -> Bool {
  claim result == is_in_reach(function, target, signal)

  defined = function.signals[target]
  named = function.signals[signal]
  var author = defined.owner
  if defined.role is :input { author = function.uses[author].caller else return false }

  named.owner == author or (named.role is :output and function.uses[named.owner].caller == author)
}

fn are_well_typed(places: [Rate], function: Function) -> Bool {
  claim every tick: List<Int> {
    if result and is_possible(tick, function) { has_known_cases(tick, places) }
  }

  places.all(place => place.conditions.all(condition => is_well_typed(condition, function)))
}

// With too few flags, a case would be left out of both the condition and its negation.
fn is_well_typed(condition: Condition, function: Function) -> Bool {
  condition.signal < function.signals.size
    and condition.allowed.size == function.case_count(condition.signal)
}

// Says what a sound step function is. The audit is proved to pass no other.
//
// A tick gives a case for every signal, which settles the path through the function. A dry run
// follows that path with no values, and keeps just a flag for each signal: whether it's present
// yet.
import ./rates { Rate, includes, is_met }
import ./step { Expr, Function, Statement }

pub spec fn is_sound(function: Function) -> Bool {
  opaque
  every tick: List<Int> {
    if is_possible(tick, function) {
      is_sound_on(tick, function) and pauses_whole_uses(tick, function)
    }
  }
}

// Whether the tick gives each signal one of the cases of its type.
pub spec fn is_possible(tick: [Int], function: Function) -> Bool {
  tick.size == function.signals.size
    and every signal, case in tick { 0 <= case < function.case_count(signal) }
}

// The dry run gets to the end, and then just the signals whose rates include the tick are present.
pub spec fn is_sound_on(tick: [Int], function: Function) -> Bool {
  dry_run(function, function.body, 0, tick, function.signals.map(_ => false)) is some(present)
    and (every index, signal in function.signals {
      is_present(index, present) == includes(signal.rate, tick)
    })
    // The C ends by finding out which outputs exist.
    and every output in function.outputs {
      function.signals.get(output) is some(signal) and can_test(signal.rate, tick, present)
    }
}

// No signal of a paused use exists.
pub spec fn pauses_whole_uses(tick: [Int], function: Function) -> Bool {
  every signal in function.signals {
    if is_paused(function, signal.owner, tick) { not includes(signal.rate, tick) }
  }
}

// A use is paused outside its rate, and whenever its caller is.
pub spec fn is_paused(function: Function, index: Size, tick: [Int]) -> Bool {
  decreases index

  block_use = function.uses.get(index) else return true
  not includes(block_use.rate, tick)
    or (block_use.caller is some(caller) and (caller >= index or is_paused(function, caller, tick)))
}

// Runs the statements that start at `from`. Returns none if one of them reads an absent signal,
// assigns one that's present already, or reaches into another use of a block.
pub spec fn dry_run(
  function: Function,
  statements: [Statement],
  from: Int,
  tick: [Int],
  present: [Bool],
) -> [Bool]? {
  if not 0 <= from < statements.size { return present }

  dry_run(
    function,
    statements,
    from + 1,
    tick,
    try dry_step(function, statements[from], tick, present),
  )
}

pub spec fn dry_step(
  function: Function,
  statement: Statement,
  tick: [Int],
  present: [Bool],
) -> [Bool]? {
  match statement {
    :assign(signal, value, _) => {
      if present.get(signal) != false or not can_evaluate(function, signal, value, tick, present) {
        return none
      }

      present.with_item_at(signal, true)
    }
    :save(index) => if is_present((try function.cells.get(index)).signal, present) {
      present
    } else {
      none
    }
    :branch(condition, body, otherwise) => {
      if not is_present(condition.signal, present) { return none }
      if is_met(condition, tick) {
        dry_run(function, body, 0, tick, present)
      } else {
        dry_run(function, otherwise, 0, tick, present)
      }
    }
  }
}

// The expression is part of an equation for `target`. With no values to go by, both sides of an
// `if`, an `and` or an `or` count as read.
pub spec fn can_evaluate(
  function: Function,
  target: Size,
  expr: Expr,
  tick: [Int],
  present: [Bool],
) -> Bool {
  match expr.form {
    :literal(_) | :input(_) => true
    :read(signal) => is_present(signal, present) and is_in_reach(function, target, signal)
    :recall(index) | :history_size(index) | :look_back(index, _) =>
      function.cells.get(index) is some(cell) and is_in_reach(function, target, cell.signal)
    :widen(value) | :is_one_of(value, _) => can_evaluate(function, target, value, tick, present)
    :apply(_, operands) => every operand in operands {
      can_evaluate(function, target, operand, tick, present)
    }
    :choose(condition, if_true, if_false) => can_evaluate(
      function, target, condition, tick, present,
    )
      and can_evaluate(function, target, if_true, tick, present)
      and can_evaluate(function, target, if_false, tick, present)
    :choose_by_rate(rate, if_in, if_out) => can_test(rate, tick, present)
      and if includes(rate, tick) {
        can_evaluate(function, target, if_in, tick, present)
      } else {
        can_evaluate(function, target, if_out, tick, present)
      }
  }
}

// An equation can reach the signals of the use that it's written in, and the outputs of the uses
// that are written there too. An input's equation is its argument, which the caller writes.
pub spec fn is_in_reach(function: Function, target: Size, signal: Size) -> Bool {
  defined = function.signals.get(target) else return false
  named = function.signals.get(signal) else return false
  author = (if defined.role is :input {
    caller_of(function, defined.owner)
  } else {
    some(defined.owner)
  }) else return false

  named.owner == author or (named.role is :output and caller_of(function, named.owner) == author)
}

pub spec fn caller_of(function: Function, index: Size) -> Size? {
  (try function.uses.get(index)).caller
}

// A rate's conditions are tested in order, until one isn't met.
pub spec fn can_test(rate: Rate, tick: [Int], present: [Bool]) -> Bool {
  every at, condition in rate.conditions {
    is_present(condition.signal, present)
      or any earlier in 0..at { not is_met(rate.conditions[earlier], tick) }
  }
}

pub spec fn is_present(signal: Int, present: [Bool]) -> Bool {
  0 <= signal < present.size and present[signal]
}

// Checks the finished step function, without trusting the passes that made it. The C has no way to
// notice that it's reading an absent signal, so a bug in the compiler has to be caught here.
import ./rates { Rate, has_known_cases, includes }
import ./step { Expr, Function, Statement }

// What the function does with one signal, in order. Each rate is the ticks that reach that place.
type History { writes: List<Rate> = [], reads: List<Read> = [] }

data Read { under: Rate, earlier_writes: Size }

type Auditor { function: read Function, histories: List<History>, saves: List<List<Rate>> }

// Whether every signal is assigned on just its own ticks and before it's read, and every cell is
// saved on just its signal's ticks.
pub fn passes_audit(function: Function) -> Bool {
  var auditor = Auditor {
    function,
    histories: List.filled(function.signals.size, History {}),
    saves: List.filled(function.cells.size, []),
  }

  auditor.visit(function.body, Rate {})

  // The C ends by finding out which outputs exist.
  for output in function.outputs {
    _ = auditor.visit_tests(function.signals[output].rate, Rate {})
  }

  for index, history in auditor.histories {
    if not history.is_written_before_read() { return false }
    if not is_once_a_tick(history.writes, function.signals[index].rate) { return false }
  }

  every index, cell in function.cells {
    is_once_a_tick(auditor.saves[index], function.signals[cell.signal].rate)
  }
}

fn History.is_written_before_read(self) -> Bool {
  // On any tick that reaches a read, an earlier write was reached too.
  claim every tick: List<Int> {
    if result and has_known_cases(tick, @writes) {
      every one in @reads {
        if includes(one.under, tick) {
          any write in @writes.first_items(one.earlier_writes) { includes(write, tick) }
        }
      }
    }
  }

  @reads.all(one => one.under.find_gap(@writes.first_items(one.earlier_writes)) is none)
}

// Whether one of the places is reached on each tick of `rate`, and none on any other tick.
fn is_once_a_tick(places: [Rate], rate: Rate) -> Bool {
  claim every tick: List<Int> {
    if result and has_known_cases(tick, places) {
      includes(rate, tick) == any place in places { includes(place, tick) }
    }
  }

  claim every tick: List<Int> {
    every later in 0..places.size {
      every earlier in 0..later {
        not (result and includes(places[earlier], tick) and includes(places[later], tick))
      }
    }
  }

  places.all(place => place.is_within(rate))
    and rate.find_gap(places) is none
    and every later in 0..places.size {
      places[..later].all(place => place.excludes(places[later]))
    }
}

fn Auditor.visit(edit self, statements: [Statement], under: Rate) {
  for statement in statements {
    match statement {
      :assign(signal, value, _) => {
        @visit_expr(value, under)
        @histories[signal].writes.push(copy under)
      }
      :save(cell) => {
        @note_read(@function.cells[cell].signal, under)
        @saves[cell].push(copy under)
      }
      :branch(condition, body, otherwise) => {
        @note_read(condition.signal, under)
        @visit(body, under.narrowed(condition))
        @visit(otherwise, under.narrowed(condition.negated()))
      }
    }
  }
}

fn Auditor.visit_expr(edit self, expr: Expr, under: Rate) {
  match expr.form {
    :literal(_) | :input(_) | :recall(_) => {}
    :read(signal) => @note_read(signal, under)
    :widen(value) | :is_one_of(value, _) => @visit_expr(value, under)
    :apply(_, operands) => for operand in operands { @visit_expr(operand, under) }
    :choose(condition, if_true, if_false) => {
      @visit_expr(condition, under)
      @visit_expr(if_true, under)
      @visit_expr(if_false, under)
    }
    :choose_by_rate(rate, if_in, if_out) => {
      @visit_expr(if_in, @visit_tests(rate, copy under))
      @visit_expr(if_out, under)
    }
  }
}

// Returns the ticks of `under` that pass all of the rate's conditions.
fn Auditor.visit_tests(edit self, rate: Rate, take under: Rate) -> Rate {
  for condition in rate.conditions {
    @note_read(condition.signal, under)
    under.narrow(condition)
  }

  under
}

fn Auditor.note_read(edit self, signal: Size, under: Rate) {
  edit history = @histories[signal]
  history.reads.push(Read { under, earlier_writes: history.writes.size })
}

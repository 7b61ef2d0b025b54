// Refuses equations that could read a signal when it's absent, or that give a signal two values or
// none on one of its ticks.
import ./network { Equation, Expr, Network }
import ./problems { Note, Problem }
import ./rates { Rate }
import ./step { outermost_use }
import ./timing { Timing }
import ./wording { Wording }

type Checker { network: read Network, timing: read Timing, wording: read Wording }

const rate_advice = "sample the faster one with `when`, or keep the slower one with `hold`"

// Checks what's written in the outermost block. The blocks that it uses have been checked alone,
// and here some of their sections may never run, because of what they're given.
//
// Signals are checked before their readers, so that a mistake is reported and not its effects.
pub fn check_presence(network: Network, timing: Timing, wording: Wording) {
  checker = Checker { network, timing, wording }
  for signal in timing.order {
    for equation in network.signals[signal].equations {
      if network.author(equation) == outermost_use { checker.check_equation(equation) }
    }

    if network.signals[signal].owner == outermost_use {
      checker.check_one_value(signal)
      checker.check_promise(signal)
    }
  }
}

fn Checker.check_equation(self, index: Size) {
  equation = @network.equations[index]
  name = @network.signals[equation.target].name
  wanted = @timing.equations[index]
  if @rate_of(equation.value, @timing.scopes[equation.scope]) is some(found)
      and not found.is_same_as(wanted) {
    fail Problem {
      at: equation.value.at,
      message: "`{name}` needs a value {@wording.rate(wanted)}, but this exists {@wording.rate(found)}",
      notes: [Note { at: equation.value.at, message: rate_advice }],
    }
  }
}

// Returns the ticks of `around` on which the expression exists, or none if it suits any rate, as a
// constant does.
fn Checker.rate_of(self, expr: Expr, around: Rate) -> Rate? {
  match expr.form {
    :literal(_) | :input(_) => none
    :read(signal) => @rate_of_read(expr.at, signal, around)
    :previous(signal, first, _) =>
      @common_rate(expr.at, @rate_of_read(expr.at, signal, around), @rate_of(first, around))
    :held(_, value) | :is_one_of(value, _, _) => @rate_of(value, around)
    :apply(_, operands) => {
      var rate: Rate? = none
      for operand in operands {
        rate = @common_rate(expr.at, rate, @rate_of(operand, around))
      }

      rate
    }
    :choose(condition, if_true, if_false) => {
      so_far = @common_rate(if_true.at, @rate_of(condition, around), @rate_of(if_true, around))
      @common_rate(if_false.at, so_far, @rate_of(if_false, around))
    }
    :sample(value, tested) => {
      sampled = @timing.passing(tested, around)
      @rate_of(value, sampled) else sampled
    }
    :if_present(_, _, _) => panic("restarts are wired after this pass")
  }
}

fn Checker.rate_of_read(self, at: Size, signal: Size, around: Rate) -> Rate {
  (name, rate) = (@network.signals[signal].name, @timing.signals[signal])
  if rate.excludes(around) and not (rate.is_empty() or around.is_empty()) {
    fail Problem {
      at,
      message: "`{name}` only exists {@wording.rate(rate)}, but is read {@wording.rate(around)}",
      notes: [Note { at, message: "`hold` gives a signal's latest value while it's absent" }],
    }
  }

  around.intersection(rate)
}

fn Checker.common_rate(self, at: Size, take first: Rate?, take second: Rate?) -> Rate? {
  if first is some(a) and second is some(b) and not a.is_same_as(b) {
    fail Problem {
      at,
      message: "this mixes a value that exists {@wording.rate(a)} with one that exists {@wording.rate(b)}",
      notes: [Note { at, message: rate_advice }],
    }
  }

  first else second
}

// On each of a signal's ticks, exactly one of its equations has to run.
fn Checker.check_one_value(self, signal: Int) {
  name = @network.signals[signal].name
  equations = @network.signals[signal].equations.map(index => @network.equations[index].at)
  rates = @network.signals[signal].equations.map(index => copy @timing.equations[index])
  for later, rate in rates {
    if rate.is_empty() {
      fail Problem { at: equations[later], message: "this equation for `{name}` can never run" }
    }

    earlier = rates[..later].find_where(other => not other.excludes(rate)) else continue
    fail Problem {
      at: equations[later],
      message: "`{name}` has two equations {@wording.rate(rate.intersection(rates[earlier]))}",
      notes: [Note { at: equations[earlier], message: "this is the other one" }],
    }
  }

  if @timing.signals[signal].find_gap(rates) is some(gap) {
    fail Problem { at: equations[0], message: "`{name}` has no equation {@wording.rate(gap)}" }
  }
}

// A forgotten `else` mustn't quietly leave an actuator with no command.
fn Checker.check_promise(self, index: Int) {
  (signal, rate) = (@network.signals[index], @timing.signals[index])
  scope = signal.promised_scope else return
  if not @timing.scopes[scope].is_within(rate) {
    fail Problem {
      at: signal.at,
      message: "the output `{signal.name}` only exists {@wording.rate(rate)}",
      notes: [Note { at: signal.at, message: "if that's what you mean, write `?` after its type" }],
    }
  }
}

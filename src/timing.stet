// Infers when each signal exists.
//
// A rate flows forward, from a signal's equations to those that read it, and never back. So using a
// signal somewhere can't change how often it's computed.
import ./fixpoint { settle }
import ./network { Equation, Expr, Network, Test }
import ./rates { Condition, Rate }
import ./condition_order { order_conditions }

pub type Timing {
  pub readonly signals: List<Rate>,
  pub readonly scopes: List<Rate>,
  pub readonly equations: List<Rate>,
  pub readonly order: List<Int>,  // Each written signal, after those that it's made from.
  pub readonly originals: List<Size>,
}

// Every rate starts as "every tick", and is narrowed until nothing changes.
pub fn Timing.of(network: Network) -> Timing {
  var timing = Timing {
    signals: List.filled(network.signals.size, Rate.every_tick()),
    scopes: List.filled(network.scopes.size, Rate.every_tick()),
    equations: [],
    order: [],
    originals: find_originals(network),
  }

  // The nodes are the signals, and then the scopes.
  count = network.signals.size
  order = settle(needs(network), node => {
    found = if node < count {
      timing.signal_rate(network, node)
    } else {
      timing.scope_rate(network, node - count)
    }

    edit rate = if node < count { timing.signals[node] } else { timing.scopes[node - count] }
    is_changed = not rate.is_same_as(found)
    rate = found
    is_changed
  })

  timing.order = order.filter(node => node < count)
  timing.signals = order_conditions(copy timing.signals, timing.signals)
  timing.equations =
    order_conditions(network.equations.map(it => timing.equation_rate(it)), timing.signals)
  timing
}

// Takes the rates of signals that have been added to the network, with one equation each.
pub fn Timing.add_signals(edit self, rates: [Rate]) {
  ordered = order_conditions(rates, @signals)
  @originals.append(List.filled_by(rates.size, index => Size(@signals.size + index)))
  @equations.extend(ordered)
  @signals.append(ordered)
}

fn needs(network: Network) -> List<List<Int>> {
  count = network.signals.size
  of_signals = network.signals.map(signal => {
    signal.equations.flat_map(index => {
      equation = network.equations[index]
      if equation.pace is some(pace) {
        [count + pace]
      } else {
        [count + equation.scope] + equation.value.signals()
      }
    })
  })

  of_scopes: List<List<Int>> = network.scopes.map(scope => match scope {
    :top => []
    :section(parent, condition) => [count + parent, condition.condition.signal]
    :block_use(parent, arguments) =>
      [count + parent] + arguments.flat_map(argument => network.equations[argument].value.signals())
    :restart(parent, _, _) => [count + parent]
  })

  of_signals + of_scopes
}

fn Timing.signal_rate(self, network: Network, signal: Int) -> Rate {
  equations = network.signals[signal].equations
  var rate = @equation_rate(network.equations[equations[0]])
  for other in equations[1..] { rate = rate.hull(@equation_rate(network.equations[other])) }

  rate
}

fn Timing.scope_rate(self, network: Network, scope: Int) -> Rate {
  match network.scopes[scope] {
    :top => Rate.every_tick()
    :section(parent, condition) => @passing(condition, @scopes[parent])
    :block_use(parent, arguments) => {
      var rate = @scopes[parent]
      for argument in arguments { rate = @slowed_by(network.equations[argument].value, rate) }

      rate
    }
    :restart(parent, _, _) => @scopes[parent]
  }
}

fn Timing.equation_rate(self, equation: Equation) -> Rate {
  if equation.pace is some(pace) { return @scopes[pace] }

  @slowed_by(equation.value, @scopes[equation.scope])
}

// The ticks of `rate` on which everything that the expression reads exists.
fn Timing.slowed_by(self, expr: Expr, take rate: Rate) -> Rate {
  match expr.form {
    :literal(_) | :input(_) => rate
    :read(signal) => rate.intersection(@signals[signal])
    :previous(signal, first, _) => @slowed_by(first, rate.intersection(@signals[signal]))
    :held(_, value) | :is_one_of(value, _, _) => @slowed_by(value, rate)
    :apply(_, operands) => {
      for operand in operands { rate = @slowed_by(operand, rate) }

      rate
    }
    :choose(condition, if_true, if_false) =>
      @slowed_by(if_false, @slowed_by(if_true, @slowed_by(condition, rate)))
    :sample(value, condition) => @slowed_by(value, @passing(condition, rate))
    :if_present(_, _, _) => panic("restarts are wired after this pass")
  }
}

// The ticks of `rate` on which the tested signal exists and passes the test.
pub fn Timing.passing(self, tested: Test, rate: Rate) -> Rate {
  signal = tested.condition.signal
  existing = rate.intersection(@signals[signal])
  if tested.condition.allows_all() { return existing }

  existing.narrowed(Condition { ..tested.condition, signal: @originals[signal] })
}

// For a signal that's only a copy of another, as a block's input or result often is, gives that
// other one. Conditions name the original, so that a caller and a block agree on their rates.
fn find_originals(network: Network) -> List<Size> {
  sources = network.signals.map(signal => {
    [only] = signal.equations else return none
    network.equations[only].value.copied_signal()
  })

  var originals = List.filled_by(sources.size, signal => Size(signal))
  _ = settle(
    sources.map(source => if source is some(signal) { [Int(signal)] } else { [] }),
    signal => {
      if sources[signal] is some(source) { originals[signal] = originals[source] }
      false  // One pass is enough, since a circle of copies is a loop without a delay.
    },
  )
  originals
}

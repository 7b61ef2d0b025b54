// Finds which equations have to run before which within a tick, and refuses feedback loops that
// have no delay.
import graph
import ./fixpoint { settle }
import ./loop_paths { loop_problem }
import ./network { Mention, Network }
import ./rates { Rate }
import ./timing { Timing }

// Collects the equations whose results one equation needs. It runs on the ticks of `running`.
type Needs {
  network: read Network,
  timing: read Timing,
  running: read Rate,
  ever_runs: Bool,
  equations: Set<Int> = Set(),
}

// Refuses a loop among the signals that the equations read and test. Their rates can't show all of
// these, since a rate skips the copies of a condition, and any test that always passes.
//
// A restart's condition counts for everything in its section, whether that has a past or not.
pub fn check_written_loops(network: Network, timing: Timing) {
  needs = List.filled_by(network.equations.size, equation => {
    Needs.of(equation, network.mentions(equation), network, timing).equations.keys()
  })

  refuse_loop(needs, network, timing)
}

// A restart's condition also needs whatever pauses a block that it comes from. The written loops
// don't show that if the block ignores its arguments' values, as a counter may.
pub fn check_restart_loops(network: Network, timing: Timing) {
  if not network.scopes.any(scope => scope is :restart(_, _, :condition(_))) { return }

  tests = undelayed_tests(network, timing)
  needs = List.filled_by(network.equations.size, equation => {
    var mentions = network.mentions(equation)
    for argument in network.arguments_around(equation) {
      for signal in tests[network.equations[argument].target] {
        mentions.push(Mention { signal, manner: :enclosing })
      }
    }

    Needs.of(equation, mentions, network, timing).equations.keys()
  })

  refuse_loop(needs, network, timing)
}

// For each signal, those that its rate tests, apart from any that it only gets through a `prev`.
fn undelayed_tests(network: Network, timing: Timing) -> List<Set<Size>> {
  var written = List.filled(network.signals.size, Set<Size>())
  var givers = List.filled(network.signals.size, Set<Int>())
  for index, equation in network.equations {
    for Mention { signal, manner } in network.mentions(index) {
      if manner is :tested | :enclosing { written[equation.target].add(timing.originals[signal]) }
      if manner is :tested | :enclosing | :read { givers[equation.target].add(signal) }
    }

    for argument in network.arguments_around(index) {
      givers[equation.target].add(network.equations[argument].target)
    }
  }

  var tests = List.filled(network.signals.size, Set<Size>())
  _ = settle(givers.map(it => it.keys()), signal => {
    found = timing.signals[signal].conditions.map(it => it.signal).filter(tested => {
      written[signal].has(tested) or givers[signal].any(giver => tests[giver].has(tested))
    })

    before = tests[signal].size
    tests[signal] = Set.of(found)
    tests[signal].size > before
  })

  tests
}

// For each equation, lists the equations whose results it needs on the same tick. That includes the
// conditions of the inferred rates, which can close more loops. Here only the equations that
// forget wait for a restart, so the others may decide whether its condition exists.
pub fn find_needs(network: Network, timing: Timing) -> List<List<Int>> {
  needs = List.filled_by(network.equations.size, equation => {
    mentions = network.mentions(equation).filter(mention => mention.manner is not :restarting)
    var found = Needs.of(equation, mentions, network, timing)
    found.add_own_tests()
    for Mention { signal, manner } in network.equations[equation].value.mentions() {
      if manner is :held { found.add_presence_tests(signal) }
    }

    found.equations.keys()
  })

  refuse_loop(needs, network, timing)
  needs
}

fn refuse_loop(needs: [List<Int>], network: Network, timing: Timing) {
  _ = graph.Graph.of_lists(needs).reverse_toposort() catch cycle {
    fail loop_problem(cycle.nodes.map(node => Int(node)), network, timing)
  }
}

fn Needs.of(equation: Size, mentions: [Mention], network: Network, timing: Timing) -> Needs {
  running = timing.equations[equation]
  var needs = Needs { network, timing, running, ever_runs: not running.is_empty() }
  for Mention { signal, manner } in mentions {
    match manner {
      :previous(_) => {}
      :enclosing => needs.add_test(signal, running)
      :read | :held | :tested | :restarting => needs.add_read(signal, running)
    }
  }

  needs
}

// A read doesn't need an equation that never runs on the same tick. So `a` may feed `b` in one
// mode, and `b` may feed `a` in another.
fn Needs.add_read(edit self, signal: Size, under: Rate) {
  for source in @network.signals[signal].equations {
    if not @timing.equations[source].excludes(under) { @equations.add(source) }
  }
}

// A read of a signal that's known to exist on some of the equation's ticks, if it has any. So a
// signal's only equation is needed, with no comparing of rates, which are long in a long chain.
fn Needs.add_test(edit self, signal: Size, under: Rate) {
  if @ever_runs and @network.signals[signal].equations is [only] {
    @equations.add(only)
  } else {
    @add_read(signal, under)
  }
}

// Adds what's read to find out whether the equation runs.
fn Needs.add_own_tests(edit self) {
  var under = Rate {}
  for condition in @running.conditions {
    @add_test(condition.signal, under)
    under.conditions.push(condition)
  }
}

// Adds what the equation reads to find out whether a signal that it holds exists.
fn Needs.add_presence_tests(edit self, signal: Size) {
  rate = @timing.signals[signal]
  if rate.excludes(@running) { return }

  var under = copy @running
  for condition in rate.conditions {
    if not @running.ensures(condition) { @add_test(condition.signal, under) }
    under.narrow(condition)
  }
}

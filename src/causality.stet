// Finds which equations have to run before which within a tick, and refuses feedback loops that
// have no delay.
import graph
import ./fixpoint { settle }
import ./loop_paths { loop_problem }
import ./network { Control, Mention, Network }
import ./rates { Rate }
import ./timing { Timing }

// An equation always needs what its formula reads, and what the sections around it test. Each view
// adds some other needs. No view has them all, since together they make loops of sound equations.
pub table View | has_restarts: Bool | has_pauses: Bool | has_rates: Bool {
  // A restart's condition counts for everything in its section, whether that has a past or not.
  written      | true               | false            | false
  // A restart's condition also needs whatever pauses a block that it comes from. What's written
  // doesn't show that if the block ignores its arguments' values, as a counter may.
  restarting   | true               | true             | false
  // This is what the step function needs, once its restarts are wired. Only the equations that
  // forget wait for a restart, so the others may decide whether its condition exists.
  running      | false              | false            | true
}

// Collects the equations whose results one equation needs. It runs on the ticks of `running`.
type Needs {
  network: read Network,
  timing: read Timing,
  running: read Rate,
  ever_runs: Bool,
  equations: Set<Int> = Set(),
}

// For each equation, lists the equations whose results it needs on the same tick. The order of each
// list decides which of several loops is reported.
pub fn find_needs(view: View, network: Network, timing: Timing) -> List<List<Int>> {
  pausing: List<Set<Size>> = if view.has_pauses { undelayed_tests(network, timing) } else { [] }
  List.filled_by(network.equations.size, index => {
    (equation, running) = (network.equations[index], timing.equations[index])
    var needs = Needs { network, timing, running, ever_runs: not running.is_empty() }
    for Mention { signal, manner } in equation.mentions() {
      if manner is not :previous(_) { needs.add(signal, running) }
    }

    for Control { signal, effect } in network.controls(index) {
      match effect {
        :pauses => needs.add(signal, running, must_exist: true)
        :restarts => if view.has_restarts { needs.add(signal, running) }
      }
    }

    if view.has_pauses { needs.add_pauses(index, pausing) }
    if view.has_rates { needs.add_rate_tests(index) }

    needs.equations.keys()
  })
}

pub fn refuse_loop(needs: [List<Int>], network: Network, timing: Timing) {
  _ = graph.Graph.of_lists(needs).reverse_toposort() catch cycle {
    fail loop_problem(cycle.nodes.map(node => Int(node)), network, timing)
  }
}

// Adds the equations that can give the signal on the ticks of `under`. So `a` may feed `b` in one
// mode, and `b` may feed `a` in another.
//
// If the signal must exist on some of those ticks, its only equation is bound to be needed. That
// saves comparing the rates, which are long in a long chain.
fn Needs.add(edit self, signal: Size, under: Rate, must_exist: Bool = false) {
  sources = @network.signals[signal].equations
  is_certain = must_exist and @ever_runs and sources.size == 1
  for source in sources {
    if is_certain or not @timing.equations[source].excludes(under) { @equations.add(source) }
  }
}

// Adds what pauses the blocks around the equation. `pausing` has that for each of their inputs.
fn Needs.add_pauses(edit self, equation: Size, pausing: [Set<Size>]) {
  for argument in @network.arguments_around(equation) {
    for signal in pausing[@network.equations[argument].target] {
      @add(signal, @running, must_exist: true)
    }
  }
}

// Adds what's read to find out whether the equation runs, and whether the signals it holds exist.
fn Needs.add_rate_tests(edit self, equation: Size) {
  var under = Rate.every_tick()
  for condition in @running.conditions {
    @add(condition.signal, under, must_exist: true)
    under.push(condition)
  }

  for Mention { signal, manner } in @network.equations[equation].value.mentions() {
    if manner is :held { @add_presence_tests(signal) }
  }
}

fn Needs.add_presence_tests(edit self, signal: Size) {
  rate = @timing.signals[signal]
  if rate.excludes(@running) { return }

  var under = copy @running
  for condition in rate.conditions {
    if not @running.ensures(condition) { @add(condition.signal, under, must_exist: true) }
    under.narrow(condition)
  }
}

// For each signal, those that its rate tests, apart from any that it only gets through a `prev`.
fn undelayed_tests(network: Network, timing: Timing) -> List<Set<Size>> {
  var written = List.filled(network.signals.size, Set<Size>())
  var givers = List.filled(network.signals.size, Set<Int>())
  for index, equation in network.equations {
    for Mention { signal, manner } in equation.mentions() {
      if manner is :read { givers[equation.target].add(signal) }
    }

    for signal in network.tested_signals(index) {
      written[equation.target].add(timing.originals[signal])
      givers[equation.target].add(signal)
    }

    for argument in network.arguments_around(index) {
      givers[equation.target].add(network.equations[argument].target)
    }
  }

  var tests = List.filled(network.signals.size, Set<Size>())
  _ = settle(givers.map(it => it.keys()), signal => {
    found = timing.signals[signal].conditions.map(it => it.signal).filter(tested => {
      written[signal].has(tested) or givers[signal].any(giver => tests[giver].has(tested))
    })

    before = tests[signal].size
    tests[signal] = Set.of(found)
    tests[signal].size > before
  })

  tests
}

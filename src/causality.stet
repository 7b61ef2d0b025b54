// Finds which equations have to run before which within a tick, and refuses feedback loops that
// have no delay.
import graph
import ./fixpoint { settle }
import ./loop_paths { loop_problem }
import ./network { Mention, Network }
import ./rates { Rate }
import ./timing { Timing }

// A signal whose value on this tick is needed, on the ticks of `under`.
data Read { signal: Size, under: Rate }

// Refuses a loop among the signals that the equations read and test. Their rates can't show all of
// these, since a rate skips the copies of a condition, and any test that always passes.
//
// A restart's condition counts for everything in its section, whether that has a past or not.
pub fn check_written_loops(network: Network, timing: Timing) {
  needs = List.filled_by(network.equations.size, equation => {
    sources(written_reads(equation, network.mentions(equation), timing), network, timing)
  })

  refuse_loop(needs, network, timing)
}

// A restart's condition also needs whatever pauses a block that it comes from. The written loops
// don't show that if the block ignores its arguments' values, as a counter may.
pub fn check_restart_loops(network: Network, timing: Timing) {
  if not network.scopes.any(scope => scope is :restart(_, _, :condition(_))) { return }

  tests = undelayed_tests(network, timing)
  needs = List.filled_by(network.equations.size, equation => {
    var mentions = network.mentions(equation)
    for argument in network.arguments_around(equation) {
      for signal in tests[network.equations[argument].target] {
        mentions.push(Mention { signal, manner: :tested })
      }
    }

    sources(written_reads(equation, mentions, timing), network, timing)
  })

  refuse_loop(needs, network, timing)
}

// For each signal, those that its rate tests, apart from any that it only gets through a `prev`.
fn undelayed_tests(network: Network, timing: Timing) -> List<List<Size>> {
  var written = List.filled(network.signals.size, Set<Size>())
  var givers = List.filled(network.signals.size, Set<Int>())
  for index, equation in network.equations {
    for Mention { signal, manner } in network.mentions(index) {
      if manner is :tested { written[equation.target].add(timing.originals[signal]) }
      if manner is :tested | :read { givers[equation.target].add(signal) }
    }

    for argument in network.arguments_around(index) {
      givers[equation.target].add(network.equations[argument].target)
    }
  }

  var tests = List.filled(network.signals.size, List<Size>())
  _ = settle(givers.map(it => it.keys()), signal => {
    var found = copy written[signal]
    for giver in givers[signal] { found.extend(tests[giver]) }

    before = tests[signal].size
    tests[signal] =
      timing.signals[signal].conditions.map(it => it.signal).filter(it => found.has(it))
    tests[signal].size > before
  })

  tests
}

// For each equation, lists the equations whose results it needs on the same tick. That includes the
// conditions of the inferred rates, which can close more loops. Here only the equations that
// forget wait for a restart, so the others may decide whether its condition exists.
pub fn find_needs(network: Network, timing: Timing) -> List<List<Int>> {
  needs = List.filled_by(network.equations.size, equation => {
    mentions = network.mentions(equation).filter(mention => mention.manner is not :restarting)
    reads = written_reads(equation, mentions, timing) + rate_reads(equation, network, timing)
    sources(reads, network, timing)
  })

  refuse_loop(needs, network, timing)
  needs
}

fn refuse_loop(needs: [List<Int>], network: Network, timing: Timing) {
  _ = graph.Graph.of_lists(needs).reverse_toposort() catch cycle {
    fail loop_problem(cycle.nodes.map(node => Int(node)), network, timing)
  }
}

// A read doesn't need an equation that never runs on the same tick. So `a` may feed `b` in one
// mode, and `b` may feed `a` in another.
fn sources(reads: [Read], network: Network, timing: Timing) -> List<Int> {
  var needed = Set<Int>()
  for one in reads {
    for source in network.signals[one.signal].equations {
      if not timing.equations[source].excludes(one.under) { needed.add(source) }
    }
  }

  needed.keys()
}

fn written_reads(equation: Size, mentions: [Mention], timing: Timing) -> List<Read> {
  mentions
    .filter(mention => mention.manner is not :previous(_))
    .map(mention => Read { signal: mention.signal, under: timing.equations[equation] })
}

// What's read to find out whether the equation runs, and whether the signals that it holds exist.
fn rate_reads(equation: Size, network: Network, timing: Timing) -> List<Read> {
  running = timing.equations[equation]
  var reads = List<Read>()
  add_tests(edit reads, running, Rate {})
  for mention in network.equations[equation].value.mentions() {
    rate = timing.signals[mention.signal]
    if mention.manner is :held and not rate.excludes(running) {
      add_tests(edit reads, rate, copy running)
    }
  }

  reads
}

// Adds what has to be read to find out whether a tick of `under` is a tick of `rate`.
fn add_tests(edit reads: List<Read>, rate: Rate, take under: Rate) {
  for condition in rate.conditions {
    if not under.ensures(condition) { reads.push(Read { signal: condition.signal, under }) }
    under.narrow(condition)
  }
}

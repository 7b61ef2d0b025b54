// Finds which equations have to run before which within a tick, and refuses feedback loops that
// have no delay.
import graph
import ./network { Expr, Network }
import ./problems { Note, Problem }
import ./rates { Rate }
import ./timing { Timing }

// A signal whose value on this tick is needed, on the ticks of `under`.
data Read { signal: Size, under: Rate }

// For each equation, lists the equations whose results it needs on the same tick.
pub fn find_needs(network: Network, timing: Timing) -> List<List<Int>> {
  needs = List.filled_by(network.equations.size, equation => needs_of(equation, network, timing))
  _ = graph.Graph.of_lists(needs).reverse_toposort() catch cycle {
    fail loop_problem(cycle.nodes.map(node => Int(node)), network)
  }

  needs
}

// An equation doesn't need one that never runs on the same tick. So `a` may feed `b` in one mode,
// and `b` may feed `a` in another.
fn needs_of(equation: Size, network: Network, timing: Timing) -> List<Int> {
  var reads = List<Read>(), needed = Set<Int>()
  add_tests(edit reads, timing.equations[equation], Rate {})
  add_reads(edit reads, network.equations[equation].value, timing.equations[equation], timing)
  for one in reads {
    for source in network.signals[one.signal].equations {
      if not timing.equations[source].excludes(one.under) { needed.add(source) }
    }
  }

  needed.keys()
}

// Adds what has to be read to find out whether a tick of `under` is a tick of `rate`.
fn add_tests(edit reads: List<Read>, rate: Rate, take under: Rate) {
  for condition in rate.conditions {
    if not under.ensures(condition) { reads.push(Read { signal: condition.signal, under }) }
    under.narrow(condition)
  }
}

fn add_reads(edit reads: List<Read>, expr: Expr, under: Rate, timing: Timing) {
  match expr.form {
    :literal(_) | :input(_) => {}
    :read(signal) => reads.push(Read { signal, under: copy under })
    :held(signal, first) => {
      rate = timing.signals[signal]
      if not rate.excludes(under) {
        add_tests(edit reads, rate, copy under)
        reads.push(Read { signal, under: under.intersection(rate) })
      }

      add_reads(edit reads, first, under, timing)
    }
    // The delayed signal itself isn't read, and a sample's test is part of the equation's rate.
    :previous(_, value) | :is_one_of(value, _, _) | :sample(value, _) =>
      add_reads(edit reads, value, under, timing)
    :apply(_, operands) => for operand in operands { add_reads(edit reads, operand, under, timing) }
    :choose(condition, if_true, if_false) => {
      add_reads(edit reads, condition, under, timing)
      add_reads(edit reads, if_true, under, timing)
      add_reads(edit reads, if_false, under, timing)
    }
  }
}

// In `cycle`, each equation needs the next. The path is shown the way that values flow, from the
// signal that was declared first, which is one of the outermost block's.
fn loop_problem(cycle: [Int], network: Network) -> Problem {
  flow = cycle.reversed().map(index => copy network.equations[index])
  start = flow.find_min_by(equation => equation.target) else panic("a cycle isn't empty")
  path = List.filled_by(flow.size + 1, step => copy flow[(start + step) % flow.size])
  names = path.map(equation => copy network.signals[equation.target].name)

  var notes = List<Note>()
  for step in 1..path.size {
    notes.push(Note {
      at: path[step].at,
      message: "`{names[step]}` needs `{names[step - 1]}` on the same tick",
    })
  }

  Problem { at: path[0].at, message: "feedback loop without a delay: {names.join(" -> ")}", notes }
}

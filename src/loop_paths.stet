// Reports a feedback loop, with a path whose every step can be seen in the equations.
import graph
import ./network { Network }
import ./problems { Note, Problem }
import ./timing { Timing }

// An equation on the path, and what's needed of it there.
data Step { equation: Size, needed: Needed = :value }
type Needed = value | presence

// In `cycle`, each equation needs the next. The path is shown the way that values flow, from the
// signal that was declared first, which is one of the outermost block's.
pub fn loop_problem(cycle: [Int], network: Network, timing: Timing) -> Problem {
  written = cycle.filter(equation => not network.equations[equation].carries_restart)
  var flow = List<Step>()
  for index, equation in written {
    needed = network.equations[written[(index + 1) % written.size]].target
    flow.push(Step { equation })
    flow.append(steps_between(equation, needed, network, timing))
  }

  flow.reverse()
  start = flow.find_min_by(step => network.equations[step.equation].target)
    else panic("a cycle isn't empty")
  path = flow[start..] + flow[..start + 1]
  equations = path.map(step => copy network.equations[step.equation])
  names = equations.map(equation => copy network.signals[equation.target].name)

  var notes = List<Note>()
  for step in 1..path.size {
    needed = match path[step - 1].needed {
      :value => "`{names[step - 1]}`"
      :presence => "to know whether `{names[step - 1]}` exists"
    }

    notes.push(Note {
      at: equations[step].at,
      message: "`{names[step]}` needs {needed} on the same tick",
    })
  }

  Problem {
    at: equations[0].at,
    message: "feedback loop without a delay: {names.join(" -> ")}",
    notes,
  }
}

// An equation can need a signal that it doesn't name, since an inferred rate tests it. This follows
// the rate back to where that test is written, and then the tested copy back to its original.
fn steps_between(equation: Size, needed: Size, network: Network, timing: Timing) -> List<Step> {
  is_read = network.equations[equation].mentions()
    .any(it => it.signal == needed and it.manner is not :previous(_))
  if is_read or network.controls(equation).any(it => it.signal == needed) { return [] }

  var steps = List<Step>(), tester = equation
  if tested_copy(equation, needed, network, timing) is none {
    givers = graph.Graph.of_lists(
      List.filled_by(network.equations.size, it => rate_givers(it, needed, network, timing))
    )
    route = givers.shortest_path(
      equation,
      it => tested_copy(it, needed, network, timing) is not none,
    ) else panic("each condition of a rate is written somewhere")
    steps = route[1..].map(it => Step { equation: it, needed: :presence })
    tester = route[route.size - 1]
  }

  var signal = tested_copy(tester, needed, network, timing) else panic("the route ends at a test")
  while signal != needed {
    copying = network.signals[signal].equations[0]
    steps.push(Step { equation: copying })
    signal =
      network.equations[copying].value.copied_signal() else panic("copies lead to their original")
  }

  steps
}

// The original or a copy of it, if the equation or a section around it tests one.
fn tested_copy(equation: Size, original: Size, network: Network, timing: Timing) -> Size? {
  network.tested_signals(equation).first_where(signal => timing.originals[signal] == original)
}

// The equations from which this one may have taken a test of `tested`. They belong to the signals
// that are named in it or around it, and to the inputs of the blocks around it.
fn rate_givers(equation: Size, tested: Size, network: Network, timing: Timing) -> List<Int> {
  named = network.equations[equation].mentions().map(it => it.signal)
    + network.controls(equation).map(it => it.signal)
  var givers = named.flat_map(signal => copy network.signals[signal].equations)
  givers.append(network.arguments_around(equation))
  givers.retain(giver => {
    rate = timing.signals[network.equations[giver].target]
    rate.conditions.any(condition => condition.signal == tested)
  })

  givers.map(giver => Int(giver))
}

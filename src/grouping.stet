// Orders the equations within a tick, and puts each under the conditions of its rate.
import graph
import ./rates { Rate }
import ./step { Statement }

// Each list has an item for each equation. `needs` has no loops.
pub fn arrange(
  statements: [List<Statement>],
  rates: [Rate],
  needs: [List<Int>],
) -> List<Statement> {
  order = graph.Graph.of_lists(needs).reverse_toposort() catch _ {
    panic("loops are refused earlier")
  }

  var body = List<Statement>()
  for equation in order {
    var guarded = copy statements[equation]
    for _, condition in reverse rates[equation].conditions {
      guarded = [:branch(condition, guarded, [])]
    }

    body.append(guarded)
  }

  body
}

// Works out facts about signals that may depend on each other in a circle, through a delay.
import graph

// `needs` lists the nodes that each node's fact is worked out from. This calls `update` on every
// node, and again whenever something that it needs has changed, which `update` reports by
// returning true. The result lists each node after those it needs, as far as circles allow.
pub fn settle(needs: [List<Int>], update: fn(Int) -> Bool) -> List<Int> {
  needed = graph.Graph.of_lists(needs)
  order = needed.postorder(List.filled_by(needs.size, node => node))
  needed.reversed().iterate_to_fixed_point(order, List.filled(needs.size, true), update)
  order.map(node => Int(node))
}

test "a fact goes all the way around a circle" {
  needs: List<List<Int>> = [[1], [2], [0], []]
  var is_marked = [true, false, false, false]
  order = settle(needs, node => {
    is_new = not is_marked[node] and needs[node].any(other => is_marked[other])
    if is_new { is_marked[node] = true }
    is_new
  })

  expect is_marked == [true, true, true, false] and order == [2, 1, 0, 3]
}

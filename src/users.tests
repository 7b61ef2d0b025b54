import random

// A plain search along the waits.
fn comes_after(later: Int, earlier: Int, users: [Users]) -> Bool {
  users[earlier].waiting.any(user => user == later or comes_after(later, user, users))
}

test "an equation is a user of just what it needs, and waits for that or for a user of it" (
  seed: Int,
) {
  var rng = random.new(seed), order = List.filled_by(8, equation => equation)
  rng.shuffle(edit order)
  var needs = List.filled(order.size, List<Int>())
  for place, equation in order {
    needs[equation] = order[..place].filter(_ => rng.chance(0.5))
  }

  users = find_users(needs)
  for user in order {
    for other in order {
      expect users[other].has(user) == needs[user].has(other)
      if needs[user].has(other) { expect comes_after(user, other, users) }
    }
  }
}

test "each condition of a chain only waits for the one before it" {
  chain = List.filled_by(4, condition => List.filled_by(condition, earlier => earlier))
  expect find_users(chain).map(users => copy users.waiting) == [[1], [2], [3], []]
}

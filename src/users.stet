// Lists who needs each equation's result, so that the equations can be put in order.

// The equations that need one's result. Each is in just one of the lists, which are both sorted.
pub type Users {
  pub readonly waiting: List<Int> = [],
  // These needn't wait for it, since they come after another of its users.
  implied: List<Int> = [],
}

// Turns around what each equation needs, which mustn't have a loop.
//
// A section needs every earlier condition of its chain, and waiting for them all at each level of
// the chain would take cubic time. But the last of those conditions needs all the rest, so it's
// enough to wait for that. Finding every such implied wait would be as slow again. So each equation
// only looks through its busiest need, which is the one that has the most needs of its own.
pub fn find_users(take needs: List<List<Int>>) -> List<Users> {
  var found = List.filled(needs.size, Users {})
  for user, own in needs {
    for needed in own { found[needed].waiting.push(user) }
  }

  busiest = needs.map(own => own.max_by(needed => needs[needed].size))
  for edit users in found {
    all = replace(edit users, Users {})
    for user in all.waiting {
      is_implied = busiest[user] is some(other) and all.has(other)
      if is_implied { users.implied.push(user) } else { users.waiting.push(user) }
    }
  }

  found
}

pub fn Users.has(self, equation: Int) -> Bool {
  has_by_binary_search(@waiting, equation) or has_by_binary_search(@implied, equation)
}

// Drops those whose place after the equation is already settled.
pub fn Users.drop_settled(edit self, is_settled: fn(Int) -> Bool) {
  @waiting.retain(user => not is_settled(user))
}

fn has_by_binary_search(sorted: [Int], wanted: Int) -> Bool {
  sorted.get(sorted.partition_point(it => it < wanted)) == wanted
}

// Orders the equations within a tick, and groups them under the conditions that they share.
//
// It works from the outside in. At each level, the equations whose next condition tests the same
// signal are a group. A group is held back until all that it needs from outside has run, so that
// its signal is tested once. Only groups that wait for each other are split.
//
// The order decides the text of the C, and which of two faults is reported. An equation is ready
// once all that it needs has run, and a level always goes on with the first of these that it has:
// 1. The earliest written of its ready equations that have no more conditions.
// 2. A whole group, which needs nothing more from outside. Those that are whole from the start go
//    by their first members. The rest follow as they become whole, and if one equation makes
//    several whole, each goes by the last of its members that needs that equation.
// 3. The part of a group that can run. A group joins the queue for this each time that one of its
//    members becomes ready.
// Within a group, the condition that has the earliest ready member goes first. All that can run
// under that condition is a batch, which is the next level.
import ./rates { Condition, Rate }
import ./step { Statement }
import ./users { Users, find_users }

// Each list has an item for each equation.
type Arranger { statements: [List<Statement>], rates: [Rate], users: List<Users> }

// Some equations whose first `depth` conditions are the same, as they are being ordered.
type Level {
  rates: [Rate],
  depth: Size,
  waits: Map<Int, Int>,  // How many equations of this level each is still waiting for.
  finished_count: Int = 0,
  groups: Map<Int, Group> = Map(),       // By the signal that they test.
  ready: Heap<Int> = Heap(),             // This is the queue for rule 1,
  whole_groups: Heap<Turn> = Heap(),     // this for rule 2,
  started_groups: Deque<Int> = Deque(),  // and this for rule 3.
}

// A group that became whole when `since` equations had finished, and the member that it goes by.
data Turn { signal: Int, since: Int, member: Int }

fn goes_before(a: Turn, b: Turn) -> Bool { (a.since, a.member) < (b.since, b.member) }

fn is_earlier(a: Int, b: Int) -> Bool { a < b }

type Group {
  members: List<Int> = [],
  outside_waits: Int = 0,
  ready: Map<Condition, List<Int>> = Map(),
}

data Arm { condition: Condition, body: List<Statement> }

// `needs` has no loops.
pub fn arrange(
  statements: [List<Statement>],
  rates: [Rate],
  take needs: List<List<Int>>,
) -> List<Statement> {
  running = List.filled_by(rates.size, index => index).filter(index => not rates[index].is_empty())
  var arranger = Arranger { statements, rates, users: find_users(needs) }
  arranger.arrange_level(running, 0)
}

fn Arranger.arrange_level(edit self, equations: [Int], depth: Size) -> List<Statement> {
  var level = Level.of(equations, @rates, depth, edit @users), body = List<Statement>()
  loop {
    while level.ready.pop(is_earlier) is some(equation) {
      body.extend(@statements[equation])
      level.finish(equation, @users[equation])
    }

    signal = level.next_group() else return body
    var arms = List<Arm>()
    while level.take_batch(signal, @users) is some((condition, batch)) {
      arms.push(Arm { condition, body: @arrange_level(batch.sorted(), depth + 1) })
    }

    body.append(branches(arms))
  }
}

// The level around this one has finished these equations, and so settled their users outside it.
fn Level.of(equations: [Int], rates: [Rate], depth: Size, edit users: [Users]) -> Level {
  var level = Level { rates, depth, waits: Map.of(equations, equation => (equation, 0)) }
  for equation in equations {
    users[equation].drop_settled(user => not level.waits.has(user))
    if level.tested_by(equation) is some(signal) {
      level.groups.get_or_insert(signal, Group {}).members.push(equation)
    }
  }

  for equation in equations {
    for user in users[equation].waiting {
      level.waits.increment(user)
      if level.other_group(user, equation) is some(signal) {
        level.group(signal).outside_waits += 1
      }
    }
  }

  for equation in equations {
    if level.waits.get(equation) == 0 { level.make_ready(equation) }
  }

  for signal, group in level.groups {
    if group.outside_waits == 0 {
      level.whole_groups.push(Turn { signal, since: 0, member: group.members[0] }, goes_before)
    }
  }

  level
}

fn Level.next_group(edit self) -> Int? {
  @whole_groups.pop(goes_before)?.signal else @started_groups.pop_front()
}

// Takes all that can run now under one condition on the signal, including what that makes ready.
fn Level.take_batch(edit self, signal: Int, users: [Users]) -> (Condition, List<Int>)? {
  waiting = @group(signal).ready.entry_list()
  condition =
    (try waiting.min_by(entry => entry.value.min() else panic("a list isn't left empty"))).key
  var batch = List<Int>()
  while @group(signal).ready.swap_remove(condition) is some(ready) {
    for equation in ready { @finish(equation, users[equation]) }

    batch.extend(ready)
  }

  (condition, batch)
}

fn Level.finish(edit self, equation: Int, users: Users) {
  @finished_count += 1
  for user in users.waiting {
    edit waits = @waits.get(user) else panic("a user is in this level")
    waits -= 1
    if waits == 0 { @make_ready(user) }

    signal = @other_group(user, equation) else continue
    edit group = @group(signal)
    group.outside_waits -= 1
    if group.outside_waits == 0 {
      member = group.members.last_where(it => users.has(it)) else panic("`user` is one")
      @whole_groups.push(Turn { signal, since: @finished_count, member }, goes_before)
    }
  }
}

fn Level.make_ready(edit self, equation: Int) {
  condition = @rates[equation].conditions.get(@depth) else return @ready.push(equation, is_earlier)
  @group(condition.signal).ready.get_or_insert(condition, []).push(equation)
  @started_groups.push_back(condition.signal)
}

fn Level.tested_by(self, equation: Int) -> Int? { @rates[equation].conditions.get(@depth)?.signal }

// The user's group, unless it has none, or the needed equation is in there too.
fn Level.other_group(self, user: Int, needed: Int) -> Int? {
  signal = try @tested_by(user)
  if @tested_by(needed) == signal { none } else { signal }
}

fn Level.group(self, signal: Int) -> edit Group {
  @groups.get(signal) else panic("`of` makes every group")
}

// Joins arms that exclude each other with `else`. They all test one signal.
fn branches(take arms: List<Arm>) -> List<Statement> {
  var statements = List<Statement>(), chain = List<Arm>()
  for arm in take arms {
    if not chain.all(earlier => earlier.condition.excludes(arm.condition)) {
      statements.append(else_chain(replace(edit chain, [])))
    }

    chain.push(arm)
  }

  statements + else_chain(chain)
}

// The last arm isn't tested if the others leave no other case.
fn else_chain(take arms: List<Arm>) -> List<Statement> {
  var untaken = Rate.every_tick(), otherwise = List<Statement>()
  for arm in arms { untaken.narrow(arm.condition.negated()) }

  if untaken.is_empty() and arms.pop() is some(last) { otherwise = last.body }
  while arms.pop() is some(arm) { otherwise = [:branch(arm.condition, arm.body, otherwise)] }

  otherwise
}

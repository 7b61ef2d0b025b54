// Orders the equations within a tick, and groups them under the conditions that they share.
//
// It works from the outside in. At each level, the equations whose next condition tests the same
// signal are a group. A group is held back until all that it needs from outside has run, so that
// its signal is tested once. Only groups that wait for each other are split.
//
// The order decides the text of the C, and which of two faults is reported. An equation is ready
// once all that it needs has run, and a level always goes on with the first of these that it has:
// 1. The earliest written of its ready equations that have no more conditions.
// 2. A whole group, which needs nothing more from outside. Those that are whole from the start go
//    by their first members. The rest follow as they become whole, and if one equation makes
//    several whole, each goes by the last of its members that needs that equation.
// 3. The part of a group that can run. A group joins the queue for this each time that one of its
//    members becomes ready.
// Within a group, the condition that has the earliest ready member goes first. All that can run
// under that condition is a batch, which is the next level.
import ./rates { Condition, Rate }
import ./step { Statement }

// Each list has an item for each equation.
data Work { statements: [List<Statement>], rates: [Rate], needs: [List<Int>] }

// Some equations whose first `depth` conditions are the same, as they are being ordered.
type Level {
  work: read Work,
  depth: Size,
  waits: Map<Int, Int> = Map(),  // How many equations of this level each is still waiting for.
  users: Map<Int, List<Int>> = Map(),
  ready: Heap<Int> = Heap(),             // These wait for nothing, and have no more conditions.
  groups: Map<Int, Group> = Map(),       // By the signal that they test.
  whole_groups: Deque<Int> = Deque(),    // These wait for nothing outside themselves.
  started_groups: Deque<Int> = Deque(),  // These have had an equation become ready.
}

type Group {
  members: List<Int> = [],
  outside_waits: Int = 0,
  ready: Map<Condition, List<Int>> = Map(),
}

data Arm { condition: Condition, body: List<Statement> }

// `needs` has no loops.
pub fn arrange(
  statements: [List<Statement>],
  rates: [Rate],
  needs: [List<Int>],
) -> List<Statement> {
  running = List.filled_by(rates.size, index => index).filter(index => not rates[index].is_empty())
  var awaited = without_implied(needs.map(it => it.sorted()))
  arrange_level(Work { statements, rates, needs }, running, 0, edit awaited)
}

// An equation that waits for another needn't also wait for what that one needs. So a section waits
// for its chain's last condition, and not for them all at every level. Each list has to be sorted.
fn without_implied(needs: [List<Int>]) -> List<List<Int>> {
  needs.map(own => {
    implied = needs[own.max_by(needed => needs[needed].size) else return []]
    own.filter(needed => implied.get(implied.partition_point(it => it < needed)) != needed)
  })
}

// `awaited` lists what each equation waits for. A level drops those that aren't in it.
fn arrange_level(
  work: Work,
  equations: [Int],
  depth: Size,
  edit awaited: [List<Int>],
) -> List<Statement> {
  var level = Level.of(work, equations, depth, edit awaited), body = List<Statement>()
  loop {
    while level.ready.pop(is_earlier) is some(equation) {
      body.extend(work.statements[equation])
      level.finish(equation)
    }

    signal = level.whole_groups.pop_front() else level.started_groups.pop_front() else return body
    var arms = List<Arm>()
    while level.take_batch(signal) is some((condition, batch)) {
      inner = arrange_level(work, batch.sorted(), depth + 1, edit awaited)
      arms.push(Arm { condition, body: inner })
    }

    body.append(branches(arms))
  }
}

// Where there's a choice, equations stay in the order that they were written.
fn is_earlier(a: Int, b: Int) -> Bool { a < b }

fn Level.of(work: Work, equations: [Int], depth: Size, edit awaited: [List<Int>]) -> Level {
  var level = Level { work, depth, waits: Map.of(equations, equation => (equation, 0)) }
  for equation in equations {
    signal = level.tested_by(equation)
    if signal is some(tested) {
      level.groups.get_or_insert(tested, Group {}).members.push(equation)
    }

    awaited[equation].retain(needed => level.waits.has(needed))
    for needed in awaited[equation] {
      level.waits.increment(equation)
      level.users.get_or_insert(needed, []).push(equation)
      if signal is some(tested) and level.tested_by(needed) != signal {
        level.group(tested).outside_waits += 1
      }
    }

    if level.waits.get(equation) == 0 { level.make_ready(equation) }
  }

  for signal, group in level.groups {
    if group.outside_waits == 0 { level.whole_groups.push_back(signal) }
  }

  level
}

// Takes all that can run now under one condition on the signal, including what that makes ready.
fn Level.take_batch(edit self, signal: Int) -> (Condition, List<Int>)? {
  waiting = @group(signal).ready.entry_list()
  condition =
    (try waiting.min_by(entry => entry.value.min() else panic("a list isn't left empty"))).key
  var batch = List<Int>()
  while @group(signal).ready.swap_remove(condition) is some(ready) {
    for equation in ready { @finish(equation) }

    batch.extend(ready)
  }

  (condition, batch)
}

fn Level.finish(edit self, equation: Int) {
  var freed = List<Int>()
  for user in @users.swap_remove(equation) else [] {
    if @tested_by(user) is some(signal) and @tested_by(equation) != signal {
      @group(signal).outside_waits -= 1
      if @group(signal).outside_waits == 0 { freed.push(signal) }
    }

    edit waits = @waits.get(user) else panic("a user is in this level")
    waits -= 1
    if waits == 0 { @make_ready(user) }
  }

  // Ties go by all that the members need, so that leaving out implied waits changes no order.
  if freed.size > 1 {
    freed.sort_by(signal => {
      @group(signal).members.last_where(member => @work.needs[member].has(equation))
        else panic("one of them was waiting")
    })
  }

  for signal in freed { @whole_groups.push_back(signal) }
}

fn Level.make_ready(edit self, equation: Int) {
  condition =
    @work.rates[equation].conditions.get(@depth) else return @ready.push(equation, is_earlier)
  @group(condition.signal).ready.get_or_insert(condition, []).push(equation)
  @started_groups.push_back(condition.signal)
}

fn Level.tested_by(self, equation: Int) -> Int? {
  @work.rates[equation].conditions.get(@depth)?.signal
}

fn Level.group(self, signal: Int) -> edit Group {
  @groups.get(signal) else panic("`of` makes every group")
}

// Joins arms that exclude each other with `else`. They all test one signal.
fn branches(take arms: List<Arm>) -> List<Statement> {
  var statements = List<Statement>(), chain = List<Arm>()
  for arm in take arms {
    if not chain.all(earlier => earlier.condition.excludes(arm.condition)) {
      statements.append(else_chain(replace(edit chain, [])))
    }

    chain.push(arm)
  }

  statements + else_chain(chain)
}

// The last arm isn't tested if the others leave no other case.
fn else_chain(take arms: List<Arm>) -> List<Statement> {
  var untaken = Rate {}, otherwise = List<Statement>()
  for arm in arms { untaken.narrow(arm.condition.negated()) }

  if untaken.is_empty() and arms.pop() is some(last) { otherwise = last.body }
  while arms.pop() is some(arm) { otherwise = [:branch(arm.condition, arm.body, otherwise)] }

  otherwise
}

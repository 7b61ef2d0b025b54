// A rate is a set of ticks: those on which every one of some conditions holds.

// Holds when a bool or a mode signal has one of the allowed cases. There's a flag for each case of
// the signal's type. They're shared, since a condition is in the rate of all that's inside it.
pub data Condition { signal: Size, allowed: Frozen<List<Bool>> }

pub fn Condition.new(signal: Size, take allowed: List<Bool>) -> Condition {
  Condition { signal, allowed: Frozen.of(allowed) }
}

pub type Rate { pub readonly conditions: List<Condition> }
  // A rate has one condition at most on each signal, so rates can be compared a signal at a time.
  claim every later, condition in @conditions {
    every earlier in 0..later { @conditions[earlier].signal != condition.signal }
  }

pub fn Rate.every_tick() -> Rate { Rate { conditions: [] } }

pub fn Rate.when(take condition: Condition) -> Rate { Rate { conditions: [condition] } }

// In the claims, a tick gives a case for every signal.
pub spec fn is_met(condition: Condition, tick: [Int]) -> Bool {
  tick.get(condition.signal) is some(case)
    and 0 <= case < condition.allowed.size
    and condition.allowed[case]
}

pub spec fn includes(rate: Rate, tick: [Int]) -> Bool {
  every condition in rate.conditions { is_met(condition, tick) }
}

// Whether the tick gives each signal that the rates test one of the cases of its type.
pub spec fn has_known_cases(tick: [Int], rates: [Rate]) -> Bool {
  every rate in rates {
    every condition in rate.conditions {
      tick.get(condition.signal) is some(case) and 0 <= case < condition.allowed.size
    }
  }
}

pub fn Condition.allows(self, case: Int) -> Bool { 0 <= case < @allowed.size and @allowed[case] }

pub fn Condition.negated(self) -> Condition {
  claim every tick: List<Int> {
    if tick.get(@signal) is some(case) and 0 <= case < @allowed.size {
      is_met(result, tick) != is_met(self, tick)
    }
  }

  Condition(@signal, @allowed.map(is_allowed => not is_allowed))
}

pub fn Condition.allows_all(self) -> Bool { @allowed.all(is_allowed => is_allowed) }

pub fn Condition.implies(self, other: Condition) -> Bool {
  @signal == other.signal
    and every case in 0..@allowed.size { not @allows(case) or other.allows(case) }
}

pub fn Condition.excludes(self, other: Condition) -> Bool {
  claim every tick: List<Int> {
    if result { not (is_met(self, tick) and is_met(other, tick)) }
  }

  @signal == other.signal
    and every case in 0..@allowed.size { not (@allows(case) and other.allows(case)) }
}

// Finds one rate's conditions on the signals of another, as those are gone through in order. Two
// rates usually share their conditions in the same order, so it first looks just after its last
// find. That makes one pass enough for the long rates of a chain.
type Cursor { next: Size = 0 }

fn Cursor.find(edit self, rate: Rate, signal: Size) -> Size? {
  claim if result is some(at) {
    at < rate.conditions.size and rate.conditions[at].signal == signal
  }

  claim (result is none) == every condition in rate.conditions { condition.signal != signal }

  var at = @next
  if at >= rate.conditions.size or rate.conditions[at].signal != signal {
    at = try rate.conditions.find_where(it => it.signal == signal)
  }

  @next = at + 1
  at
}

// Whether the condition holds on every tick of this rate.
pub fn Rate.ensures(self, wanted: Condition) -> Bool {
  claim every tick: List<Int> {
    if result and includes(self, tick) { is_met(wanted, tick) }
  }

  @conditions.any(condition => condition.implies(wanted))
}

// The first of the other rate's conditions that this one doesn't ensure.
fn Rate.first_unensured(self, other: Rate) -> Condition? {
  claim every tick: List<Int> {
    if result is none and includes(self, tick) { includes(other, tick) }
  }

  claim if result is some(condition) { other.conditions.has(condition) }

  var cursor = Cursor {}
  for wanted in other.conditions {
    at = cursor.find(self, wanted.signal) else return wanted
    if not @conditions[at].implies(wanted) { return wanted }
  }

  none
}

// Whether every tick of this rate is a tick of the other.
pub fn Rate.is_within(self, other: Rate) -> Bool {
  claim every tick: List<Int> {
    if result and includes(self, tick) { includes(other, tick) }
  }

  @first_unensured(other) is none or @is_empty()
}

pub fn Rate.is_same_as(self, other: Rate) -> Bool {
  claim every tick: List<Int> {
    if result { includes(self, tick) == includes(other, tick) }
  }

  @is_within(other) and other.is_within(self)
}

// Whether the two rates have no tick in common, since one is empty or they disagree on a signal.
pub fn Rate.excludes(self, other: Rate) -> Bool {
  claim every tick: List<Int> {
    if result { not (includes(self, tick) and includes(other, tick)) }
  }

  if @conditions.size > other.conditions.size { return other.excludes(self) }

  // This is only a shortcut. Every two sections of a chain get compared, and their rates disagree
  // at the same position, near the end of the shorter one.
  for at, mine in reverse @conditions {
    if mine.excludes(other.conditions[at]) { return true }
  }

  if @is_empty() or other.is_empty() { return true }

  var cursor = Cursor {}
  for mine in @conditions {
    at = cursor.find(other, mine.signal) else continue
    if mine.excludes(other.conditions[at]) { return true }
  }

  false
}

pub fn Rate.is_empty(self) -> Bool {
  claim every tick: List<Int> {
    if result { not includes(self, tick) }
  }

  @conditions.any(condition => not condition.allowed.has(true))
}

// Keeps only the ticks on which the condition holds. Two conditions on one signal become one.
pub fn Rate.narrow(edit self, condition: Condition) {
  claim every tick: List<Int> {
    includes(self, tick) == (includes(old self, tick) and is_met(condition, tick))
  }

  at = @conditions.find_where(mine => mine.signal == condition.signal)
    else return @conditions.push(condition)
  @narrow_at(at, condition)
}

fn Rate.narrow_at(edit self, at: Size, condition: Condition) {
  require at < @conditions.size and @conditions[at].signal == condition.signal

  claim every tick: List<Int> {
    includes(self, tick) == (includes(old self, tick) and is_met(condition, tick))
  }

  mine = @conditions[at]
  if mine.implies(condition) { return }

  @conditions[at].allowed = Frozen.of(
    List.filled_by(mine.allowed.size, case => mine.allows(case) and condition.allows(case))
  )
}

pub fn Rate.narrowed(self, condition: Condition) -> Rate {
  claim every tick: List<Int> {
    includes(result, tick) == (includes(self, tick) and is_met(condition, tick))
  }

  var rate = copy self
  rate.narrow(condition)
  rate
}

// Does what `narrow` does, with no search, for a signal that the rate doesn't test yet.
pub fn Rate.push(edit self, take condition: Condition) {
  proved require every mine in @conditions { mine.signal != condition.signal }

  @conditions.push(condition)
}

pub fn Rate.pop(edit self) -> Condition? { @conditions.pop() }

// A faster rate, which has only some of this one's conditions.
pub fn Rate.keeping(self, is_kept: fn(Condition) -> Bool) -> Rate {
  Rate { conditions: @conditions.filter(is_kept) }
}

// The ticks that are in both rates.
pub fn Rate.intersection(self, other: Rate) -> Rate {
  claim every tick: List<Int> {
    includes(result, tick) == (includes(self, tick) and includes(other, tick))
  }

  var rate = copy self, cursor = Cursor {}
  for index, condition in other.conditions {
    // What's been added comes from the conditions so far, so it can't test a later one's signal.
    invariant every added in @conditions.size..rate.conditions.size {
      every later in index..other.conditions.size {
        rate.conditions[added].signal != other.conditions[later].signal
      }
    }

    if cursor.find(self, condition.signal) is some(at) {
      rate.narrow_at(at, condition)
    } else {
      rate.conditions.push(condition)
    }
  }

  rate
}

// The smallest rate that has the ticks of both. It may have others too, which `find_gap` shows.
pub fn Rate.hull(self, other: Rate) -> Rate {
  if @is_empty() { return other }
  if other.is_empty() { return self }

  var rate = Rate.every_tick(), cursor = Cursor {}
  for mine in @conditions {
    theirs = other.conditions[cursor.find(other, mine.signal) else continue]
    allowed = List.filled_by(mine.allowed.size, case => mine.allows(case) or theirs.allows(case))
    either = Condition(mine.signal, allowed)
    if not either.allows_all() { rate.conditions.push(either) }
  }

  rate
}

// Returns some ticks of this rate that are in none of the parts, or none if the parts cover it.
pub fn Rate.find_gap(self, parts: [Rate]) -> Rate? {
  claim every tick: List<Int> {
    if result is none and includes(self, tick) and has_known_cases(tick, parts) {
      any part in parts { includes(part, tick) }
    }
  }

  if @is_empty() { return none }

  touching = parts.find_where(it => not it.excludes(self)) else return self
  split = try @first_unensured(parts[touching])
  rest = parts[touching..]
  @narrowed(split).find_gap(rest) else @narrowed(split.negated()).find_gap(rest)
}

// These tests list the ticks of a small world, which has three signals with three cases each.
import random

// The cases that each signal may have, as a bit for each. With all three, there's no condition.
type Mask = Int where 0 <= it <= 7
data Drawn { first: Mask, second: Mask, third: Mask, order: Int? = none }

fn Drawn.rate(self) -> Rate {
  var rate = Rate.every_tick()
  for signal, mask in [@first, @second, @third] {
    allowed = List.filled_by(3, case => ((mask >> case) & 1) == 1)
    if mask != 7 { rate.narrow(Condition(signal, allowed)) }
  }

  if @order is some(seed) {
    var rng = random.new(seed)
    rng.shuffle(edit rate.conditions)
  }

  rate
}

fn ticks_of(rate: Rate) -> Set<Int> {
  var ticks = Set<Int>()
  for tick in 0..27 {
    cases = [tick % 3, tick / 3 % 3, tick / 9]
    if rate.conditions.all(it => it.allowed[cases[it.signal]]) { ticks.add(tick) }
  }

  ticks
}

test "rates compare and combine as their sets of ticks do" (first: Drawn, second: Drawn) {
  (a, b) = (first.rate(), second.rate())
  common = ticks_of(a).intersection(ticks_of(b))
  expect a.is_within(b) == ticks_of(b).has_all(ticks_of(a))
  expect a.is_same_as(b) == (ticks_of(a) == ticks_of(b))
  expect a.excludes(b) == common.is_empty() and a.intersection(b).is_empty() == common.is_empty()
  expect ticks_of(a.intersection(b)) == common
  expect ticks_of(a.hull(b)).has_all(ticks_of(a).union(ticks_of(b)))
}

test "a gap is found just when the parts leave one" (whole: Drawn, drawn: List<Drawn>) {
  parts = drawn.map(part => part.rate())
  var uncovered = ticks_of(whole.rate())
  for part in parts { uncovered = uncovered.difference(ticks_of(part)) }

  match whole.rate().find_gap(parts) {
    some(gap) => expect not ticks_of(gap).is_empty() and uncovered.has_all(ticks_of(gap))
    none => expect uncovered.is_empty()
  }
}

test "the hull of a section and its `else` is the rate around them" {
  inside = Drawn { first: 1, second: 3, third: 7 }.rate()
  otherwise = Drawn { first: 1, second: 4, third: 7 }.rate()
  expect inside.hull(otherwise) == Drawn { first: 1, second: 7, third: 7 }.rate()
}

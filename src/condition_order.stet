// Puts each condition of a rate after those that say whether its signal exists, so that testing
// them from first to last never reads an absent signal. Otherwise it keeps the order of the
// sections.
import ./rates { Condition, Rate }

// `inherited` counts how many of each signal's conditions, from the first, are also those of the
// last signal that it tests. In a chain that's all but one, and they needn't be visited again.
type Sorter { signals: [Rate], inherited: List<Size>, waiting: List<Condition?> }

// `signals` has each signal's own rate.
pub fn order_conditions(take rates: List<Rate>, signals: [Rate]) -> List<Rate> {
  inherited = signals.map(rate => count_inherited(rate.conditions, signals))
  var sorter = Sorter { signals, inherited, waiting: List.filled(signals.size, none) }
  for edit rate in rates {
    tested = rate.conditions.map(it => it.signal)
    while rate.pop() is some(condition) { sorter.waiting[condition.signal] = condition }
    for signal in tested { sorter.place(signal, edit rate) }
  }

  rates
}

fn count_inherited(conditions: [Condition], signals: [Rate]) -> Size {
  last = conditions.last() else return 0
  conditions.common_prefix(signals[last.signal].conditions).size
}

spec fn has_condition_on(rate: Rate, signal: Int) -> Bool {
  any condition in rate.conditions { condition.signal == signal }
}

// Each waiting condition is kept under its own signal, which the rate doesn't test yet.
spec fn Sorter.can_add_to(self, placed: Rate) -> Bool {
  every signal, slot in @waiting {
    if slot is some(condition) {
      condition.signal == signal and not has_condition_on(placed, signal)
    }
  }
}

fn Sorter.place(edit self, signal: Size, edit placed: Rate) {
  proved require @can_add_to(placed)

  claim @can_add_to(placed)
  claim every other, condition in old @waiting {
    if condition is none {
      @waiting.get(other) is some(none)
        and has_condition_on(placed, other) == has_condition_on(old placed, other)
    }
  }

  condition = @waiting[signal].take() else return
  needed = @signals[signal].conditions
  is_last_placed = needed.last() is some(last)
    and placed.conditions.find_last_where(it => it.signal == last.signal) is not none
  for earlier in needed[if is_last_placed { @inherited[signal] } else { 0 }..] {
    @place(earlier.signal, edit placed)
  }

  placed.push(condition)
}

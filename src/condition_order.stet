// Puts each condition of a rate after those that say whether its signal exists, so that testing
// them from first to last never reads an absent signal. Otherwise it keeps the order of the
// sections.
import ./rates { Condition, Rate }

// `inherited` counts how many of each signal's conditions, from the first, are also those of the
// last signal that it tests. In a chain that's all but one, and they needn't be visited again.
type Sorter { signals: [Rate], inherited: List<Size>, waiting: List<Condition?> }

// `signals` has each signal's own rate.
pub fn order_conditions(take rates: List<Rate>, signals: [Rate]) -> List<Rate> {
  inherited = signals.map(rate => count_inherited(rate.conditions, signals))
  var sorter = Sorter { signals, inherited, waiting: List.filled(signals.size, none) }
  for edit rate in rates {
    tested = rate.conditions.map(it => it.signal)
    while rate.conditions.pop() is some(condition) { sorter.waiting[condition.signal] = condition }
    for signal in tested { sorter.place(signal, edit rate.conditions) }
  }

  rates
}

fn count_inherited(conditions: [Condition], signals: [Rate]) -> Size {
  last = conditions.last() else return 0
  conditions.common_prefix(signals[last.signal].conditions).size
}

fn Sorter.place(edit self, signal: Size, edit placed: List<Condition>) {
  condition = @waiting[signal].take() else return
  needed = @signals[signal].conditions
  is_last_placed = needed.last() is some(last)
    and placed.find_last_where(it => it.signal == last.signal) is not none
  for earlier in needed[if is_last_placed { @inherited[signal] } else { 0 }..] {
    @place(earlier.signal, edit placed)
  }

  placed.push(condition)
}

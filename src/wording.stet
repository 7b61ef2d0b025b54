// Puts rates into words, as in "on every tick" or "when fresh and state is low | high".
import ./network { Network }
import ./rates { Condition, Rate }
import ./timing { Timing }
import ./values { Type }

pub type Wording { network: read Network, types: [Type?], aliases: List<List<Alias>> }

// A copy of a signal, further out than the original, and what it takes for the copy to exist too.
data Alias { signal: Size, conditions: List<Condition> }

pub fn Wording.of(network: Network, types: [Type?], timing: Timing) -> Wording {
  depths = signal_depths(network)
  var aliases = List.filled(network.signals.size, List<Alias>())
  for signal, original in timing.originals {
    if depths[signal] < depths[original] {
      conditions =
        timing.signals[signal].conditions.filter(it => not timing.signals[original].ensures(it))
      aliases[original].push(Alias { signal, conditions })
    }
  }

  for edit copies in aliases { copies.sort_by(alias => depths[alias.signal]) }

  Wording { network, types, aliases }
}

// How many uses of blocks are around each signal.
fn signal_depths(network: Network) -> List<Int> {
  var of_uses = List<Int>()
  for block_use in network.uses {
    depth = if block_use.caller is some(caller) { of_uses[caller] + 1 } else { 0 }
    of_uses.push(depth)
  }

  network.signals.map(signal => of_uses[signal.owner])
}

pub fn Wording.rate(self, rate: Rate) -> Text {
  if rate.conditions.is_empty() { return "on every tick" }
  if rate.is_empty() { return "on no tick" }

  conditions = rate.conditions
  words = List.filled_by(conditions.size, at => @condition(conditions[at], conditions[..at]))
  "when {words.join(" and ")}"
}

// A signal deep inside a block goes by the name of its outermost copy that's sure to exist, given
// the earlier conditions. A copy that might be absent would leave out some of the rate's ticks.
fn Wording.shown_as(self, signal: Size, earlier: [Condition]) -> Size {
  @aliases[signal].first_where(alias => {
    alias.conditions.all(needed => earlier.any(it => it.implies(needed)))
  })?.signal else signal
}

fn Wording.condition(self, condition: Condition, earlier: [Condition]) -> Text {
  name = @network.signals[@shown_as(condition.signal, earlier)].name
  some(:mode(family)) = @types[condition.signal] else {
    return if condition.allows(1) { name } else { "not {name}" }
  }

  var cases = List<Text>()
  for case, case_name in @network.modes[family].cases {
    if condition.allows(case) { cases.push(case_name) }
  }

  "{name} is {cases.join(" | ")}"
}

// Puts rates into words, as in "on every tick" or "when fresh and state is low | high".
import ./network { Network }
import ./rates { Condition, Rate }
import ./timing { Timing }
import ./values { Type }

pub type Wording { network: read Network, types: [Type?], shown_as: List<Int> }

// A signal deep inside a block goes by the name of its outermost copy.
pub fn Wording.of(network: Network, types: [Type?], timing: Timing) -> Wording {
  var shown_as = List.filled_by(network.signals.size, signal => signal)
  for signal, original in timing.originals {
    if network.signals[signal].depth < network.signals[shown_as[original]].depth {
      shown_as[original] = signal
    }
  }

  Wording { network, types, shown_as }
}

pub fn Wording.rate(self, rate: Rate) -> Text {
  if rate.conditions.is_empty() { return "on every tick" }
  if rate.is_empty() { return "on no tick" }

  "when {rate.conditions.map(condition => @condition(condition)).join(" and ")}"
}

fn Wording.condition(self, condition: Condition) -> Text {
  name = @network.signals[@shown_as[condition.signal]].name
  some(:mode(family)) = @types[condition.signal] else {
    return if condition.allows(1) { name } else { "not {name}" }
  }

  var cases = List<Text>()
  for case, case_name in @network.modes[family].cases {
    if condition.allows(case) { cases.push(case_name) }
  }

  "{name} is {cases.join(" | ")}"
}

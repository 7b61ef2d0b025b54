// Adds the signals that carry each restart to the delays that it reaches.
//
// A restart erases nothing, since a signal's past may also be read from outside the section, and a
// paused block's memory mustn't change. Instead a delay ignores that past until the signal has
// existed again, as often as it looks back. A restart is handed inward one scope at a time, and
// into a block as an extra input. Wherever the next scope or the signal is slower, it waits in a
// flag on the outer side.
import scan
import ./network {
  Cause, Chain, Equation, Expr, Form, Mention, Network, Past, Place, Test, max_look_back,
}
import ./rates { Rate }
import ./timing { Timing }
import ./values { Type }

type Wirer {
  network: Network,
  timing: read Timing,
  lines: read scan.LineIndex,
  uses: Map<Size, Size>,  // By their scopes.
  added_rates: List<Rate> = [],
  restart_signals: Map<(Size, Rate), Size> = Map(),  // By the scope, and their own rate.
  waiting_flags: Map<(Size, Rate), Size> = Map(),  // By the scope, and the rate that's waited for.
  tick_counts: Map<(Size, Rate), Size> = Map(),  // By the scope, and the rate that's counted.
  picked_sections: Map<Size, Size> = Map(),  // By their chains.
}

// Only adds what some delay needs, after the signals and equations that are there.
pub fn wire_restarts(take network: Network, edit timing: Timing, lines: scan.LineIndex) -> Network {
  // No signal's rate changes.
  claim every index, rate in old timing.signals { timing.signals.get(index) == rate }

  var uses = Map<Size, Size>()
  for index, block_use in network.uses { uses[block_use.scope] = index }

  var wirer = Wirer { network, timing, lines, uses }
  for equation, rate in timing.equations {
    if not rate.is_empty() { wirer.wire_delays(equation, rate) }
  }

  Wirer { network: wired, added_rates, .. } = take wirer
  timing.add_signals(added_rates)
  wired
}

fn Wirer.wire_delays(edit self, equation: Size, rate: Rate) {
  written_in = @network.equations[equation].scope
  if @nearest_restartable(written_in) is none { return }

  for Mention { signal, manner } in @network.equations[equation].value.mentions() {
    if manner is :read | :tested { continue }

    scope = @nearest_restartable(@nearest_owner(signal, written_in)) else continue
    past = Past { signal, ticks: if manner is :previous(ticks) { ticks } else { 1 } }
    is_forgotten = @restarted_after(scope, past, rate)
    @network.equations[equation].forgets[past] = is_forgotten
  }
}

// The innermost scope around `inner` that has all of the signal's equations inside it. An input
// counts as inside its block, although its argument is written outside.
fn Wirer.nearest_owner(self, signal: Size, inner: Size) -> Size {
  // These are in the source's order, so a scope around the first and the last is around them all.
  equations = @network.signals[signal].equations
  var scope = inner
  for index in [equations[0], equations[equations.size - 1]] {
    var other = @network.equations[index].pace else @network.equations[index].scope
    while other != scope {
      // A scope comes after its parent.
      if other > scope { other = @parent(other) } else { scope = @parent(scope) }
    }
  }

  scope
}

// The innermost scope around this one that has a restart, or is a use of a block inside one.
fn Wirer.nearest_restartable(self, scope: Size) -> Size? {
  match @network.scopes[scope] {
    :top => none
    :section(parent, _) => @nearest_restartable(parent)
    :block_use(parent, _) => @nearest_restartable(parent).map(_ => scope)
    :restart(_, _, _) => scope
  }
}

// A signal that's true if the scope restarts now, or one around it has since the scope last ran. It
// exists on the ticks of `reading`, at least.
fn Wirer.restart_signal(edit self, scope: Size, reading: Rate) -> Size {
  rate = @shared_rate(scope, reading)
  if @restart_signals.get((scope, rate)) is some(signal) { return signal }

  signal = @add_signal(scope, "restart", @place_of(scope), :bool, rate)
  @restart_signals[(scope, rate)] = signal
  var causes = List<Expr>()
  if @network.scopes[scope] is :restart(_, _, cause) {
    causes.push(@trigger(cause))
  } else {
    @network.signals[signal].role = :input
  }

  if @nearest_restartable(@parent(scope)) is some(outer) {
    running = @timing.scopes[scope]
    causes.push(@restarted_since(outer, @restart_signal(scope, running), running, rate))
  }

  @define(signal, if causes is [only] { only } else { expr(:apply(:either, causes)) })
  signal
}

// The delays in a scope usually share one restart signal. But a signal that ran in two modes could
// close a loop that the equations don't have. So this keeps the tests that decide whether the scope
// runs, or which equations give the conditions of the restarts around it.
fn Wirer.shared_rate(self, scope: Size, reading: Rate) -> Rate {
  var kept = Set.of(@timing.scopes[scope].conditions.map(it => it.signal)), around = scope
  while @network.scopes[around].parent() is some(parent) {
    if @network.scopes[around] is :restart(_, _, :condition(tested)) {
      for equation in @network.signals[tested.condition.signal].equations {
        for condition in @timing.equations[equation].conditions { kept.add(condition.signal) }
      }
    }

    around = parent
  }

  reading.keeping(it => kept.has(it.signal))
}

fn Wirer.trigger(edit self, cause: Cause) -> Expr {
  match cause {
    :condition(tested) => if_present(tested.condition.signal, formula_of(tested), truth(false))
    :entry(chain, section) =>
      expr(:apply(:unequal, [last_pick(@picked_section(chain)), number(section)]))
  }
}

// A signal for the section that the chain has picked most recently, until that section is left. A
// missing `else` counts as one.
fn Wirer.picked_section(edit self, chain: Size) -> Size {
  if @picked_sections.get(chain) is some(signal) { return signal }

  Chain { scope, conditions } = copy @network.chains[chain]
  signal = @add_signal(scope, "picked_section", conditions[0].at, :int, @timing.scopes[scope])
  @picked_sections[chain] = signal
  var picked = number(conditions.size)
  for section, tested in reverse conditions {
    decided = expr(:choose(formula_of(tested), number(section), picked))
    picked = if_present(tested.condition.signal, decided, pick_after_stop(signal, section))
  }

  @define(signal, picked)
  signal
}

// Whether the scope has restarted since the last tick of a signal inside it, which has this rate.
// The answer is only good on the ticks of `reading`.
fn Wirer.restarted_since(edit self, scope: Size, signal: Size, rate: Rate, reading: Rate) -> Expr {
  (now, running) = (@restart_signal(scope, reading), @timing.scopes[scope])
  if running.is_within(rate) { return expr(:read(now)) }
  if @waiting_flags.get((scope, rate)) is some(flag) { return or_waiting(now, flag) }

  flag = @add_signal(scope, "restart_waiting", @place_of(scope), :bool, running)
  @waiting_flags[(scope, rate)] = flag
  is_due = or_waiting(@restart_signal(scope, running), flag)
  @define(flag, if_present(signal, truth(false), is_due))
  or_waiting(now, flag)
}

// Whether the scope has restarted after a signal inside it had this value. The answer is only good
// on the ticks of `reading`.
fn Wirer.restarted_after(edit self, scope: Size, past: Past, reading: Rate) -> Expr {
  rate = @timing.signals[past.signal]
  if past.ticks == 1 { return @restarted_since(scope, past.signal, rate, reading) }

  now = @restart_signal(scope, reading)
  count = last_count(@tick_count(scope, past.signal, rate))
  expr(:apply(:either, [expr(:read(now)), expr(:apply(:less, [count, number(past.ticks)]))]))
}

// A signal for how often one inside the scope, which has this rate, has existed since the scope
// restarted. It stops counting where no delay could tell the difference.
fn Wirer.tick_count(edit self, scope: Size, signal: Size, rate: Rate) -> Size {
  if @tick_counts.get((scope, rate)) is some(count) { return count }

  running = @timing.scopes[scope]
  count = @add_signal(scope, "ticks_since_restart", @place_of(scope), :int, running)
  @tick_counts[(scope, rate)] = count
  before = expr(:choose(expr(:read(@restart_signal(scope, running))), number(0), last_count(count)))
  total = expr(:apply(:add, [before, if_present(signal, number(1), number(0))]))
  @define(count, expr(:apply(:minimum, [total, number(max_look_back)])))
  count
}

// Where the innermost restart around the scope is written.
fn Wirer.place_of(self, scope: Size) -> Size {
  if @network.scopes[scope] is :restart(_, at, _) { return at }

  @place_of(@parent(scope))
}

fn Wirer.use_of(self, scope: Size) -> Size { @uses.get(scope) else @use_of(@parent(scope)) }

fn Wirer.parent(self, scope: Size) -> Size {
  @network.scopes[scope].parent() else panic("every search ends below the top")
}

// Its formula may name the signal itself, so it has a stand-in until `define` is called.
fn Wirer.add_signal(
  edit self,
  scope: Size,
  word: Str,
  at: Size,
  kind: Type,
  take rate: Rate,
) -> Size {
  place = Place { owner: @use_of(scope), scope, at, line: @lines.line_at(at) }
  signal = @network.add_unnamed(word, place, truth(false))
  @network.signals[signal].declared = kind
  @network.only_equation(signal).carries_restart = true
  @added_rates.push(rate)
  signal
}

fn Wirer.define(edit self, signal: Size, take value: Expr) {
  @network.only_equation(signal).value = value
}

const no_section = -1

fn last_pick(signal: Size) -> Expr { expr(:previous(signal, number(no_section), 1)) }

// A chain that stops at this section's absent condition has left just the sections before it.
fn pick_after_stop(signal: Size, section: Size) -> Expr {
  if section == 0 { return last_pick(signal) }

  is_left = expr(:apply(:less, [last_pick(signal), number(section)]))
  expr(:choose(is_left, number(no_section), last_pick(signal)))
}

fn last_count(signal: Size) -> Expr { expr(:previous(signal, number(0), 1)) }

fn or_waiting(now: Size, flag: Size) -> Expr {
  expr(:apply(:either, [expr(:read(now)), expr(:previous(flag, truth(false), 1))]))
}

fn formula_of(tested: Test) -> Expr {
  if not tested.condition.allowed.has(true) { return truth(false) }

  value = expr(:read(tested.condition.signal))
  if tested.kind is :mode(family) {
    return expr(:is_one_of(value, family, tested.condition.allowed))
  }

  if tested.condition.allows(1) { value } else { expr(:apply(:invert, [value])) }
}

fn if_present(signal: Size, take if_so: Expr, take if_not: Expr) -> Expr {
  expr(:if_present(signal, if_so, if_not))
}

fn truth(value: Bool) -> Expr { expr(:literal(:bool(value))) }

fn number(value: Int) -> Expr { expr(:literal(:int(value))) }

// These are made after the checks that would report their places.
fn expr(take form: Form) -> Expr { Expr { at: 0, form } }

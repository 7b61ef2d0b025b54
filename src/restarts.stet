// Adds the signals that carry each restart to the delays that it reaches.
//
// A restart erases nothing, since a signal's past may also be read from outside the section, and a
// paused block's memory mustn't change. Instead a delay ignores that past until the signal has
// existed again. A restart is handed inward one scope at a time, and into a block as an extra
// input. Wherever the next scope or the signal is slower, it waits in a flag on the outer side.
import scan
import ./network { Cause, Chain, Equation, Expr, Form, Mention, Network, Signal, Test }
import ./rates { Rate }
import ./timing { Timing }
import ./values { Type }

type Wirer {
  network: Network,
  timing: read Timing,
  lines: read scan.LineIndex,
  uses: Map<Size, Size>,                           // By their scopes.
  restart_signals: Map<Size, Size> = Map(),        // By their scopes.
  waiting_flags: Map<(Size, Rate), Size> = Map(),  // By the scope, and the rate that's waited for.
  picked_sections: Map<Size, Size> = Map(),        // By their chains.
  name_counts: Map<Text, Int> = Map(),
}

// Only adds what some delay needs, after the signals and equations that are there.
pub fn wire_restarts(take network: Network, timing: Timing, lines: scan.LineIndex) -> Network {
  var uses = Map<Size, Size>()
  for index, block_use in network.uses { uses[block_use.scope] = index }

  var wirer = Wirer { network, timing, lines, uses }
  for equation, rate in timing.equations {
    if not rate.is_empty() { wirer.wire_delays(equation) }
  }

  wirer.network
}

fn Wirer.wire_delays(edit self, equation: Size) {
  written_in = @network.equations[equation].scope
  if @nearest_restartable(written_in) is none { return }

  for Mention { signal, manner } in @network.equations[equation].value.mentions() {
    if manner is :read | :tested { continue }

    scope = @nearest_restartable(@nearest_owner(signal, written_in)) else continue
    is_forgotten = @restarted_since(scope, signal, @timing.signals[signal])
    @network.equations[equation].forgets[signal] = is_forgotten
  }
}

// The innermost scope around `inner` that has all of the signal's equations inside it. An input
// counts as inside its block, although its argument is written outside.
fn Wirer.nearest_owner(self, signal: Size, inner: Size) -> Size {
  var scope = inner
  for index in @network.signals[signal].equations {
    var other = @network.equations[index].pace else @network.equations[index].scope
    while other != scope {
      // A scope comes after its parent.
      if other > scope { other = @parent(other) } else { scope = @parent(scope) }
    }
  }

  scope
}

// The innermost scope around this one that has a restart, or is a use of a block inside one.
fn Wirer.nearest_restartable(self, scope: Size) -> Size? {
  match @network.scopes[scope] {
    :top => none
    :section(parent, _) => @nearest_restartable(parent)
    :block_use(parent, _) => @nearest_restartable(parent).map(_ => scope)
    :restart(_, _, _) => scope
  }
}

// A signal that exists when the scope runs. It's true if the scope restarts now, or one around it
// has since the scope last ran.
fn Wirer.restart_signal(edit self, scope: Size) -> Size {
  if @restart_signals.get(scope) is some(signal) { return signal }

  signal = @add_signal(scope, "restart", @place_of(scope), :bool)
  @restart_signals[scope] = signal
  var causes = List<Expr>()
  if @network.scopes[scope] is :restart(_, _, cause) {
    causes.push(@trigger(cause))
  } else {
    @network.signals[signal].role = :input
  }

  if @nearest_restartable(@parent(scope)) is some(outer) {
    causes.push(@restarted_since(outer, signal, @timing.scopes[scope]))
  }

  @define(signal, scope, if causes is [only] { only } else { expr(:apply(:either, causes)) })
  signal
}

fn Wirer.trigger(edit self, cause: Cause) -> Expr {
  match cause {
    :condition(tested) => if_present(tested.condition.signal, formula_of(tested), truth(false))
    :entry(chain, section) =>
      expr(:apply(:unequal, [last_pick(@picked_section(chain)), number(section)]))
  }
}

// A signal for the section that the chain has picked most recently. A missing `else` counts as one,
// and a chain that stops at an absent condition picks nothing.
fn Wirer.picked_section(edit self, chain: Size) -> Size {
  if @picked_sections.get(chain) is some(signal) { return signal }

  Chain { scope, conditions } = copy @network.chains[chain]
  signal = @add_signal(scope, "picked_section", conditions[0].at, :int)
  @picked_sections[chain] = signal
  var picked = number(conditions.size)
  for section, tested in reverse conditions {
    decided = expr(:choose(formula_of(tested), number(section), picked))
    picked = if_present(tested.condition.signal, decided, last_pick(signal))
  }

  @define(signal, scope, picked)
  signal
}

// Whether the scope has restarted since the last tick of a signal inside it, which has this rate.
fn Wirer.restarted_since(edit self, scope: Size, signal: Size, rate: Rate) -> Expr {
  now = expr(:read(@restart_signal(scope)))
  if @timing.scopes[scope].is_within(rate) { return now }
  if @waiting_flags.get((scope, rate)) is some(flag) { return or_waiting(now, flag) }

  flag = @add_signal(scope, "restart_waiting", @place_of(scope), :bool)
  @waiting_flags[(scope, rate)] = flag
  is_due = or_waiting(now, flag)
  @define(flag, scope, if_present(signal, truth(false), is_due))
  is_due
}

// Where the innermost restart around the scope is written.
fn Wirer.place_of(self, scope: Size) -> Size {
  if @network.scopes[scope] is :restart(_, at, _) { return at }

  @place_of(@parent(scope))
}

fn Wirer.use_of(self, scope: Size) -> Size { @uses.get(scope) else @use_of(@parent(scope)) }

fn Wirer.parent(self, scope: Size) -> Size {
  @network.scopes[scope].parent() else panic("every search ends below the top")
}

// It goes by its line, as a condition does.
fn Wirer.add_signal(edit self, scope: Size, word: Str, at: Size, kind: Type) -> Size {
  owner = @use_of(scope)
  var name = "{@network.uses[owner].prefix}{word}@{@lines.line_at(at)}"
  edit count = @name_counts.get_or_insert(name, 0)
  count += 1
  if count > 1 { name += ".{count}" }

  depth = @network.uses[owner].depth
  @network.signals.push(Signal { name, at, owner, role: :local, depth, declared: kind })
  @network.signals.size - 1
}

fn Wirer.define(edit self, target: Size, scope: Size, take value: Expr) {
  at = @network.signals[target].at
  @network.signals[target].equations.push(@network.equations.size)
  @network.equations.push(Equation {
    at,
    line: @lines.line_at(at),
    target,
    value,
    scope,
    is_inlined: @network.signals[target].depth > 0,
    pace: scope,
    carries_restart: true,
  })
}

fn last_pick(signal: Size) -> Expr { expr(:previous(signal, number(-1))) }

fn or_waiting(take now: Expr, flag: Size) -> Expr {
  expr(:apply(:either, [now, expr(:previous(flag, truth(false)))]))
}

fn formula_of(tested: Test) -> Expr {
  if not tested.condition.allowed.has(true) { return truth(false) }

  value = expr(:read(tested.condition.signal))
  if tested.kind is :mode(family) {
    return expr(:is_one_of(value, family, tested.condition.allowed))
  }

  if tested.condition.allows(1) { value } else { expr(:apply(:invert, [value])) }
}

fn if_present(signal: Size, take if_so: Expr, take if_not: Expr) -> Expr {
  expr(:if_present(signal, if_so, if_not))
}

fn truth(value: Bool) -> Expr { expr(:literal(:bool(value))) }

fn number(value: Int) -> Expr { expr(:literal(:int(value))) }

// These are made after the checks that would report their places.
fn expr(take form: Form) -> Expr { Expr { at: 0, form } }

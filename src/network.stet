// One block, with every block that it uses inlined: a flat list of equations over numbered signals.
// Each `at` is a byte offset in the source.
import ./operators { Operator }
import ./rates { Condition }
import ./step { Role }
import ./values { Modes, Type, Value }

pub data Network {
  name: Text,
  modes: List<Modes>,
  inputs: List<Size> = [],
  outputs: List<Size> = [],
  signals: List<Signal> = [],
  scopes: List<Scope> = [],
  uses: List<BlockUse> = [],
  chains: List<Chain> = [],
  equations: List<Equation> = [],
  name_counts: Map<Text, Int> = Map(),  // How often `add_unnamed` has made each name.
}

// The outermost block is the first use, and has no caller. Every other comes after its caller.
// The names of its signals begin with `prefix`.
pub data BlockUse { caller: Size?, scope: Size, prefix: Text }

// An inlined signal's name says which use it belongs to, as in `low_pass#2.y`.
pub data Signal {
  name: Text,
  at: Size,
  owner: Size,  // The use that it belongs to.
  role: Role,
  declared: Type? = none,
  promised_scope: Size? = none,  // An output without a `?` has to exist whenever this scope runs.
  equations: List<Size> = [],    // There are several if it's defined in several sections.
}

// Whether it's an output that's declared with `?`.
pub fn Signal.may_be_absent(self) -> Bool { @role is :output and @promised_scope is none }

// A place where equations are written, which runs on some of its parent's ticks.
pub type Scope =
  | top
  | section(parent: Size, test: Test)
  | block_use(parent: Size, arguments: List<Size>)  // It runs when these equations' values exist.
  | restart(parent: Size, at: Size, cause: Cause)   // It runs whenever its parent does.

// An `afresh` section restarts on entry. Its chain's sections are counted from 0.
pub type Cause = condition(Test) | entry(chain: Size, section: Size)

// The conditions of a `when` and of each `else when` after it, and the scope around them all.
pub data Chain { scope: Size, conditions: List<Test> = [] }

pub fn Scope.parent(self) -> Size? {
  match self {
    :top => none
    :section(parent, _) | :block_use(parent, _) | :restart(parent, _, _) => parent
  }
}

// The condition of a section or a sample, and the type that its signal has to have.
pub data Test { at: Size, kind: Type, condition: Condition }

pub fn Test.negated(self) -> Test { Test { ..self, condition: @condition.negated() } }

pub data Equation {
  at: Size,
  line: Int,
  target: Size,
  value: Expr,
  scope: Size,
  pace: Size? = none,                // An input's equation runs just when this scope does.
  forgets: Map<Past, Expr> = Map(),  // When its delays have to ignore each of these values.
  carries_restart: Bool = false,     // It isn't in the source, and was added by `wire_restarts`.
}

// Where an unnamed signal belongs: its use and its scope, and its place in the source.
pub data Place { owner: Size, scope: Size, at: Size, line: Int }

// A signal's value from this many of its own ticks ago.
pub data Past { signal: Size, ticks: Size }

pub const max_look_back = 1000

pub data Expr { at: Size, form: Form }

pub type Form =
  | literal(Value)
  | input(index: Size)
  | read(signal: Size)
  | previous(signal: Size, first: Expr, ticks: Size)  // With 0 ticks, it's no delay.
  | held(signal: Size, first: Expr)
  | apply(Operator, operands: List<Expr>)
  | is_one_of(Expr, family: Int, allowed: List<Bool>)
  | choose(test: Expr, if_true: Expr, if_false: Expr)
  | sample(Expr, Test)
  | if_present(signal: Size, if_so: Expr, if_not: Expr)  // Only `wire_restarts` makes this.

// A signal that a formula names, and what the formula does with it.
pub data Mention { signal: Size, manner: Manner }
pub type Manner = read | previous(ticks: Size) | held | tested

// A signal that's tested around an equation, and what that test can do to the equation.
pub data Control { signal: Size, effect: Effect }
pub type Effect = pauses | restarts

pub fn Expr.mentions(self) -> List<Mention> {
  var mentions = List<Mention>()
  @add_mentions(edit mentions)
  mentions
}

// Every signal that the expression names, whether it's delayed or not.
pub fn Expr.signals(self) -> List<Int> { @mentions().map(mention => Int(mention.signal)) }

fn Expr.add_mentions(self, edit mentions: List<Mention>) {
  match @form {
    :literal(_) | :input(_) => {}
    :read(signal) => mentions.push(Mention { signal, manner: :read })
    :previous(signal, first, ticks) => {
      mentions.push(Mention { signal, manner: if ticks == 0 { :read } else { :previous(ticks) } })
      first.add_mentions(edit mentions)
    }
    :held(signal, first) => {
      mentions.push(Mention { signal, manner: :held })
      first.add_mentions(edit mentions)
    }
    :apply(_, operands) => for operand in operands { operand.add_mentions(edit mentions) }
    :is_one_of(value, _, _) => value.add_mentions(edit mentions)
    :choose(condition, if_true, if_false) => {
      condition.add_mentions(edit mentions)
      if_true.add_mentions(edit mentions)
      if_false.add_mentions(edit mentions)
    }
    :sample(value, sampling) => {
      mentions.push(Mention { signal: sampling.condition.signal, manner: :tested })
      value.add_mentions(edit mentions)
    }
    :if_present(signal, if_so, if_not) => {
      mentions.push(Mention { signal, manner: :held })
      if_so.add_mentions(edit mentions)
      if_not.add_mentions(edit mentions)
    }
  }
}

// The signal that the expression is a plain copy of, perhaps on fewer ticks.
pub fn Expr.copied_signal(self) -> Size? {
  match @form {
    :read(signal) => signal
    :sample(value, _) => value.copied_signal()
    else => none
  }
}

// What the formula names, and then what makes it forget.
pub fn Equation.mentions(self) -> List<Mention> {
  var mentions = @value.mentions()
  for _, is_forgotten in @forgets { is_forgotten.add_mentions(edit mentions) }

  mentions.dedup()
  mentions
}

pub fn Network.add_signal(edit self, owner: Size, name: Str, role: Role, at: Size) -> Size {
  @signals.push(Signal { name: "{@uses[owner].prefix}{name}", at, owner, role })
  @signals.size - 1
}

pub fn Network.add_equation(edit self, take equation: Equation) {
  @signals[equation.target].equations.push(@equations.size)
  @equations.push(equation)
}

// Adds a signal that has no name in the source, with its one equation. It goes by a word and its
// line, as `condition@7`, and the next such one in the same use is `condition@7.2`.
pub fn Network.add_unnamed(edit self, word: Str, place: Place, take value: Expr) -> Size {
  Place { owner, scope, at, line } = place
  target = @add_signal(owner, "{word}@{line}", :local, at)
  edit count = @name_counts.get_or_insert(@signals[target].name, 0)
  count += 1
  if count > 1 { @signals[target].name += ".{count}" }

  @add_equation(Equation { at, line, target, value, scope })
  target
}

// The equation of a signal that `add_unnamed` made.
pub fn Network.only_equation(self, signal: Size) -> edit Equation {
  @equations[@signals[signal].equations[0]]
}

// The use that the equation is written in. An input's equation is its argument, which is written in
// the caller if there is one.
pub fn Network.author(self, equation: Size) -> Size {
  Signal { owner, role, .. } = @signals[@equations[equation].target]
  if role is :input { @uses[owner].caller else owner } else { owner }
}

// What the sections and the restarts around the equation test, from the inside out.
pub fn Network.controls(self, equation: Size) -> List<Control> {
  var controls = List<Control>()
  for scope in @scopes_around(equation) {
    if @scopes[scope] is :section(_, tested) {
      controls.push(Control { signal: tested.condition.signal, effect: :pauses })
    } else if @scopes[scope] is :restart(_, _, :condition(tested)) {
      controls.push(Control { signal: tested.condition.signal, effect: :restarts })
    }
  }

  controls.dedup()  // Each section of a chain may test the same mode signal.
  controls
}

// The signals that a `when` tests, first in the equation's formula and then around it.
pub fn Network.tested_signals(self, equation: Size) -> List<Size> {
  inside = @equations[equation].mentions().filter(it => it.manner is :tested)
  around = @controls(equation).filter(it => it.effect is :pauses)
  inside.map(it => it.signal) + around.map(it => it.signal)
}

// The equations for the inputs that decide when the blocks around this one run.
pub fn Network.arguments_around(self, equation: Size) -> List<Size> {
  var found = List<Size>()
  for scope in @scopes_around(equation) {
    if @scopes[scope] is :block_use(_, arguments) { found.extend(arguments) }
  }

  found
}

// The scopes that have to run for the equation to, from the inside out.
pub fn Network.scopes_around(self, equation: Size) -> List<Size> {
  var around = List<Size>(), scope = @equations[equation].pace else @equations[equation].scope
  while @scopes[scope].parent() is some(parent) {
    around.push(scope)
    scope = parent
  }

  around
}

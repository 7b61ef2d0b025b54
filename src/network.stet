// One block, with every block that it uses inlined: a flat list of equations over numbered signals.
// Each `at` is a byte offset in the source.
import ./operators { Operator }
import ./rates { Condition }
import ./step { Role }
import ./values { Modes, Type, Value }

pub data Network {
  name: Text,
  modes: List<Modes>,
  inputs: List<Size> = [],
  outputs: List<Size> = [],
  signals: List<Signal> = [],
  scopes: List<Scope> = [],
  uses: List<BlockUse> = [],
  equations: List<Equation> = [],
}

// The outermost block is the first use, and has no caller. Every other comes after its caller.
pub data BlockUse { caller: Size?, scope: Size }

// An inlined signal's name says which use it belongs to, as in `low_pass#2.y`.
pub data Signal {
  name: Text,
  at: Size,
  owner: Size,  // The use that it belongs to.
  role: Role,
  depth: Size,  // How many uses of blocks are around it.
  declared: Type? = none,
  promised_scope: Size? = none,  // An output without a `?` has to exist whenever this scope runs.
  equations: List<Size> = [],    // There are several if it's defined in several sections.
}

// A place where equations are written, which runs on some of its parent's ticks.
pub type Scope =
  | top
  | section(parent: Size, test: Test)
  | block_use(parent: Size, arguments: List<Size>)  // It runs when these equations' values exist.

// The condition of a section or a sample, and the type that its signal has to have.
pub data Test { at: Size, kind: Type, condition: Condition }

pub fn Test.negated(self) -> Test { Test { ..self, condition: @condition.negated() } }

pub data Equation {
  at: Size,
  line: Int,
  target: Size,
  value: Expr,
  scope: Size,
  is_inlined: Bool,    // It's written inside a block that the outermost one uses.
  pace: Size? = none,  // An input's equation runs just when this scope does.
}

pub data Expr { at: Size, form: Form }

pub type Form =
  | literal(Value)
  | input(index: Size)
  | read(signal: Size)
  | previous(signal: Size, first: Expr)
  | held(signal: Size, first: Expr)
  | apply(Operator, operands: List<Expr>)
  | is_one_of(Expr, family: Int, allowed: List<Bool>)
  | choose(test: Expr, if_true: Expr, if_false: Expr)
  | sample(Expr, Test)

// Every signal that the expression names, whether it's delayed or not.
pub fn Expr.signals(self) -> List<Int> {
  var signals = List<Int>()
  @add_signals(edit signals)
  signals
}

fn Expr.add_signals(self, edit signals: List<Int>) {
  match @form {
    :literal(_) | :input(_) => {}
    :read(signal) => signals.push(signal)
    :previous(signal, first) | :held(signal, first) => {
      signals.push(signal)
      first.add_signals(edit signals)
    }
    :apply(_, operands) => for operand in operands { operand.add_signals(edit signals) }
    :is_one_of(value, _, _) => value.add_signals(edit signals)
    :choose(condition, if_true, if_false) => {
      condition.add_signals(edit signals)
      if_true.add_signals(edit signals)
      if_false.add_signals(edit signals)
    }
    :sample(value, sampling) => {
      signals.push(sampling.condition.signal)
      value.add_signals(edit signals)
    }
  }
}

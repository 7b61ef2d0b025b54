// What the compiler makes: one step function, with its memory.
import ./operators { Operator }
import ./rates { Condition, Rate }
import ./values { Modes, Type, Value }

pub data Function {
  name: Text,
  modes: List<Modes> = [],
  uses: List<BlockUse> = [BlockUse {}],
  signals: List<Signal>,
  inputs: List<Size>,
  outputs: List<Size>,
  cells: List<Cell>,
  body: List<Statement>,
}

// How many cases a test of the signal tells apart. A number can't be tested, and counts as one.
pub fn Function.case_count(self, signal: Int) -> Size {
  match @signals.get(signal)?.kind {
    some(:bool) => 2
    some(:mode(family)) if @modes.get(family) is some(modes) => modes.cases.size
    else => 1
  }
}

// One use of a block, which is paused except on the ticks of its rate. The controller is the first,
// and every other comes after the use that it's written in.
pub data BlockUse { caller: Size? = none, rate: Rate = Rate.every_tick() }

pub const outermost_use = 0

pub data Signal {
  name: Text,
  at: Size = 0,  // The byte offset of its declaration in the source.
  kind: Type,
  owner: Size = 0,  // The use that it belongs to.
  role: Role = :local,
  may_be_absent: Bool = false,  // It's an output that's declared with `?`, whatever its rate.
  rate: Rate = Rate.every_tick(),
  rate_in_words: Text = "on every tick",
}

// What a signal is to its own block.
pub type Role = input | output | local

// A piece of memory, which belongs to one signal.
pub data Cell { signal: Size, holds: Content, initial: Value }

// `has_existed` is false until the signal's first tick has ended. A history has the signal's latest
// values, up to `length` of them. It starts empty, so its `initial` only fills the unused room.
pub type Content = last_value | has_existed | history(length: Size)

// What's saved is only seen on later ticks, so a save needn't wait for those who recall the cell.
pub type Statement =
  | assign(signal: Size, value: Expr, line: Int)
  | save(cell: Size)
  | branch(Condition, body: List<Statement>, otherwise: List<Statement>)

pub data Expr { kind: Type, form: Form }

// Operands have just the types that their operator's signature asks for. `and`, `or` and the two
// choices only evaluate the parts that they need.
pub type Form =
  | literal(Value)
  | input(index: Size)
  | read(signal: Size)
  | recall(cell: Size)
  | history_size(cell: Size)
  | look_back(cell: Size, ticks: Size)  // The history has to have that many values.
  | widen(Expr)
  | apply(Operator, operands: List<Expr>)
  | is_one_of(Expr, allowed: List<Bool>)
  | choose(test: Expr, if_true: Expr, if_false: Expr)
  | choose_by_rate(Rate, if_in: Expr, if_out: Expr)  // Its conditions are tested in order.

// The equations as they are written. Each `at` is a byte offset in the source.
import ./operators { Operator }
import ./values { Value }

pub data Name { text: Text, at: Size }

pub data File { modes: List<Modes> = [], constants: List<Constant> = [], blocks: List<Block> = [] }

pub data Modes { name: Name, cases: List<Name> }
pub data Constant { name: Name, value: Expr }

pub data Block { name: Name, inputs: List<Input>, outputs: List<Output>, body: List<Statement> }
pub data Input { name: Name, type_name: Name, condition: Expr? }
pub data Output { name: Name, type_name: Name, may_be_absent: Bool }

// An `else when` is a section by itself in `otherwise`.
pub type Statement =
  | equation(targets: List<Name>, value: Expr)
  | section(condition: Expr, body: List<Statement>, otherwise: List<Statement>)

pub data Expr { at: Size, form: Form }

pub type Form =
  | literal(Value)
  | name(Text)
  | apply(Operator, operands: List<Expr>)
  | call(name: Text, arguments: List<Expr>)  // This is a block or a built-in function.
  | is_one_of(Expr, cases: List<Name>)
  | choose(test: Expr, if_true: Expr, if_false: Expr)
  | sample(Expr, condition: Expr)

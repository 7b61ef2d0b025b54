// The equations as they are written. Each `at` is a byte offset in the source.
import ./operators { Operator }
import ./values { Value }

pub data Name { text: Text, at: Size }

pub data File { modes: List<Modes> = [], constants: List<Constant> = [], blocks: List<Block> = [] }

pub data Modes { name: Name, cases: List<Name> }
pub data Constant { name: Name, value: Expr }

pub data Block { name: Name, inputs: List<Input>, outputs: List<Output>, body: List<Statement> }
pub data Input { name: Name, type_name: Name, condition: Expr? }
pub data Output { name: Name, type_name: Name, may_be_absent: Bool }

// A chain has an arm for its `when` and for each `else when`. With no `else`, `otherwise` is empty.
pub type Statement =
  | equation(targets: List<Name>, value: Expr)
  | chain(arms: List<Arm>, otherwise: Section)
  | restart(condition: Expr, body: List<Statement>)

pub data Arm { condition: Expr, section: Section }

// `afresh` is the place of that word, if the section has it.
pub data Section { afresh: Size? = none, body: List<Statement> = [] }

pub data Expr { at: Size, form: Form }

pub type Form =
  | literal(Value)
  | name(Text)
  | apply(Operator, operands: List<Expr>)
  | call(name: Text, arguments: List<Expr>)  // This is a block or a built-in function.
  | is_one_of(Expr, cases: List<Name>)
  | choose(test: Expr, if_true: Expr, if_false: Expr)
  | sample(Expr, condition: Expr)

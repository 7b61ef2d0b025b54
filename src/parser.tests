import ./fixtures { refusal_of }

// Shows an expression with every operator in parentheses.
fn shape(expr: Expr) -> Text {
  match expr.form {
    :literal(value) => value.spelling([])
    :name(name) => name
    :apply(operator, operands) => "({operator.spelling} {operands.map(shape).join(" ")})"
    :call(name, arguments) => "{name}[{arguments.map(shape).join(" ")}]"
    :is_one_of(value, cases) => "(is {shape(value)} {cases.map(case => copy case.text).join(" ")})"
    :choose(condition, a, b) => "(if {shape(condition)} {shape(a)} {shape(b)})"
    :sample(value, condition) => "(when {shape(value)} {shape(condition)})"
  }
}

fn parsed(text: Str) -> Text { shape(parse("const c = {text}").constants[0].value) }

fn refusal(source: Str) -> Text {
  refusal_of(() => { _ = parse(source) })
}

fn statements(text: Str) -> List<Statement> {
  parse("block b() -> (y: int) \{ {text} }").blocks[0].body
}

test "operators bind as they do on paper" {
  expect parsed("a - b - c * -d") == "(- (- a b) (* c (- d)))"
  expect parsed("-a mod 3") == "(mod (- a) 3)"
  expect parsed("not a < b and c or d") == "(or (and (not (< a b)) c) d)"
  expect parsed("not m is x | y and f(a, (b),)") == "(and (not (is m x y)) f[a b])"
  expect parsed("if a then 1 else 2 + 3 when b when not c")
    == "(when (when (if a 1 (+ 2 3)) b) (not c))"
}

test "a `when` at the start of a line begins a section" {
  file = parse("""
    modes State = off | on
    block b(s: State, x: real when s is on) -> (y: real, z: int?) \{
      y, z = f(x)
      when s is on \{ a = 1; b = 2 } else when x > 1 \{ a = 2 } else \{}
    }
    """)
  block = file.blocks[0]
  expect file.modes[0].cases.size == 2
  expect block.inputs[1].condition is some(condition) and shape(condition) == "(is s on)"
  expect block.outputs.map(output => output.may_be_absent) == [false, true]
  expect block.body is [:equation([_, _], _), :chain(arms, Section { body: [], .. })]
    and arms.map(arm => arm.section.body.size) == [2, 1]
}

test "a `when` inside the braces of an `else` begins another chain" {
  expect statements("when a \{} else \{ when b \{} }")
    is [:chain([_], Section { body: [:chain([_], _)], .. })]
}

test "a syntax error says what was expected" {
  expect refusal("x = 1") == "expected `block`, `const` or `modes`, but found `x`"
  expect refusal("block b() -> () \{}") == "`b` has no outputs"
  expect refusal("block b(x: int y: int)") == "expected `,` or `)`, but found `y`"
  expect refusal("block b() -> (y: int) \{ y = 2 x }")
    == "expected the end of the line, but found `x`"
  expect refusal("block b() -> (y: int) \{ y = ")
    == "expected a value, but found the end of the file"
}

test "`restart` and `on` are names, except together at the start of a statement" {
  expect statements("restart = on\non = restart\non, restart = f(on)")
    is [:equation([_], _), :equation([_], _), :equation([_, _], _)]
  expect statements("restart on on \{ restart = 1 }") is [:restart(condition, [_])]
    and shape(condition) == "on"
}

test "`afresh` marks just the section that it comes before, and is a name elsewhere" {
  chain = "when afresh \{} else when afresh afresh \{ afresh = 1 } else when m is afresh \{}"
  expect statements("{chain} else afresh \{}") is [:chain(arms, otherwise)]
    and arms.map(arm => arm.section.afresh is not none) == [false, true, false]
    and otherwise.afresh is not none
}

test "a restart has no `else`" {
  expect refusal("block b() -> (y: int) \{ restart on c \{} else \{} }")
    == "expected the end of the line, but found `else`"
}

// Arguments, and whether each has a written number at its end, or at its start.
const argument_ends: List<(Text, Bool)> = [
  ("0", true),
  ("-12", true),
  ("1.5", true),
  ("2.", true),
  ("1e3", true),
  ("x * 3", true),
  ("if c then 1 else 2", true),
  ("w0", false),
  ("true", false),
  ("(1)", false),
  ("min(7,8)", false),
]

const argument_starts: List<(Text, Bool)> = [
  ("5", true),
  ("025", true),
  ("5e3", true),
  ("5 * x", true),
  ("n5", false),
  ("false", false),
  ("(5)", false),
  ("-5", false),
]

test "a comma is refused just if it joins two numbers before the third argument of `prev`" {
  ((left, ends_in_number), (right, starts_with_number)) =
    (each(argument_ends), each(argument_starts))
  for start in ["prev(x, ", "f(1,2,prev(g(3,4),", "prev(", "prev(x, a, ", "hold(x, ", "f(x, "] {
    for comma in [",", ", ", " ,", ",\n", ",#\n"] {
      before = "const c = {start}{left}"
      closing = ")".repeat(start.count("(") - start.count(")"))
      var refused_at: Int? = none
      _ = parse("{before}{comma}{right}{closing}") catch problem { refused_at = problem.at }

      is_third = start is "prev(x, " | "f(1,2,prev(g(3,4),"
      is_unclear = is_third and comma == "," and ends_in_number and starts_with_number
      expect refused_at == if is_unclear { some(before.size) } else { none }
    }
  }
}

// Reads the source into a syntax tree, by recursive descent.
import ./operators { Operator }
import ./problems { Problem }
import ./syntax { Arm, Block, Constant, Expr, File, Input, Modes, Name, Output, Section, Statement }
import ./tokens { Token, tokenize }

type Parser { tokens: List<Token>, next: Size = 0 }

pub fn parse(source: Str) -> File {
  var parser = Parser { tokens: tokenize(source) }, file = File {}
  while parser.peek().kind is not :end {
    if parser.eat("modes") {
      name = parser.name()
      parser.require_next("=")
      file.modes.push(Modes { name, cases: parser.names("|") })
    } else if parser.eat("const") {
      name = parser.name()
      parser.require_next("=")
      file.constants.push(Constant { name, value: parser.expression() })
    } else if parser.eat("block") {
      file.blocks.push(parser.block())
    } else {
      fail parser.expected("`block`, `const` or `modes`")
    }
  }

  file
}

fn Parser.block(edit self) -> Block {
  name = @name()
  var inputs = List<Input>(), outputs = List<Output>()
  @require_next("(")
  while @has_item(is_first: inputs.is_empty()) { inputs.push(@input()) }

  @require_next("->")
  @require_next("(")
  while @has_item(is_first: outputs.is_empty()) { outputs.push(@output()) }

  if outputs.is_empty() {
    fail Problem { at: name.at, message: "`{name.text}` has no outputs" }
  }

  Block { name, inputs, outputs, body: @body() }
}

fn Parser.input(edit self) -> Input {
  name = @name()
  @require_next(":")
  type_name = @name()
  Input { name, type_name, condition: if @eat("when") { @binary(0) } else { none } }
}

fn Parser.output(edit self) -> Output {
  name = @name()
  @require_next(":")
  type_name = @name()
  Output { name, type_name, may_be_absent: @eat("?") }
}

fn Parser.body(edit self) -> List<Statement> {
  @require_next("\{")
  var statements = List<Statement>()
  while not @eat("}") {
    statements.push(@statement())
    if not (@eat(";") or @peek().starts_line or @is_next("}")) {
      fail @expected("the end of the line")
    }
  }

  statements
}

fn Parser.statement(edit self) -> Statement {
  if @eat("when") { return @chain() }
  if not @eat_words("restart on") { return @equation() }

  condition = @expression()
  :restart(condition, @body())
}

fn Parser.chain(edit self) -> Statement {
  var arms = List<Arm>()
  loop {
    condition = @binary(0)
    arms.push(Arm { condition, section: @section() })
    if not @eat("else") { return :chain(arms, Section {}) }
    if not @eat("when") { return :chain(arms, @section()) }
  }
}

fn Parser.section(edit self) -> Section {
  at = @peek().at
  afresh: Size? = if @eat_words("afresh") { at } else { none }
  Section { afresh, body: @body() }
}

fn Parser.equation(edit self) -> Statement {
  if @peek().kind is not :name { fail @expected("an equation, a `when` section or `}`") }

  targets = @names(",")
  @require_next("=")
  :equation(targets, @expression())
}

// A `when` that starts a line begins a section, and doesn't sample the line above.
fn Parser.expression(edit self) -> Expr {
  var value = @binary(0)
  while not @peek().starts_line and @eat("when") {
    value = Expr { at: value.at, form: :sample(value, @binary(0)) }
  }

  value
}

// An operator of a higher level binds more tightly.
table binding_level(operator: Operator) -> Int? {
  :either           => 0
  :both             => 1
  :less or :less_or_equal or :greater or :greater_or_equal or :equal or :unequal => comparison_level
  :add or :subtract => 3
  :multiply or :divide or :quotient or :remainder => 4
  _                 => none
}

const comparison_level = 2
const negation_level = 5

// Reads an expression whose operators are all of level `lowest` or higher.
fn Parser.binary(edit self, lowest: Int) -> Expr {
  var left = @operand()
  loop {
    at = @peek().at
    if lowest <= comparison_level and @eat("is") {
      left = Expr { at, form: :is_one_of(left, @names("|")) }
      continue
    }

    operator =
      Operator.all.first_where(it => it.arity == 2 and @is_next(it.spelling)) else return left
    level = binding_level(operator) else panic("the functions aren't keywords")
    if level < lowest { return left }

    @next += 1
    left = Expr { at, form: :apply(operator, [left, @binary(level + 1)]) }
  }
}

fn Parser.operand(edit self) -> Expr {
  at = @peek().at
  if @eat("not") {
    return Expr { at, form: :apply(:invert, [@binary(comparison_level)]) }
  }

  if @eat("-") {
    return Expr { at, form: :apply(:negate, [@binary(negation_level)]) }
  }

  if @eat("if") {
    condition = @expression()
    @require_next("then")
    if_true = @expression()
    @require_next("else")
    return Expr { at, form: :choose(condition, if_true, @binary(0)) }
  }

  if @eat("(") {
    inner = @expression()
    @require_next(")")
    return inner
  }

  if @peek().kind is :literal(value) {
    @next += 1
    return Expr { at, form: :literal(value) }
  }

  if @peek().kind is not :name { fail @expected("a value") }

  name = @name()
  if not @eat("(") { return Expr { at, form: :name(name.text) } }

  var arguments = List<Expr>()
  while @has_item(is_first: arguments.is_empty()) {
    if name.text == "prev" and arguments.size == 2 { @refuse_decimal_comma() }
    arguments.push(@expression())
  }

  Expr { at, form: :call(name.text, arguments) }
}

// Looks at the comma that was just read. The third argument of `prev` is optional, so counting the
// arguments can't show whether `0,5` is one number or two.
fn Parser.refuse_decimal_comma(self) {
  [before, comma, after] = @tokens[@next - 2..@next + 1] else panic("that's three tokens")
  is_unspaced = before.at + before.text.size == comma.at and after.at == comma.at + 1
  if is_unspaced and before.is_number() and after.is_number() {
    fail Problem {
      at: comma.at,
      message: "this could be a decimal comma, so write `0.5` for a real or `0, 5` for a delay",
    }
  }
}

// Steps to the next item of a list in parentheses, or past the `)`. The last may have a comma too.
fn Parser.has_item(edit self, is_first: Bool) -> Bool {
  if not (is_first or @is_next(")") or @eat(",")) { fail @expected("`,` or `)`") }

  not @eat(")")
}

fn Parser.names(edit self, separator: Str) -> List<Name> {
  var names: List<Name> = [@name()]
  while @eat(separator) { names.push(@name()) }

  names
}

fn Parser.name(edit self) -> Name {
  if @peek().kind is not :name { fail @expected("a name") }

  name = Name { text: @peek().text, at: @peek().at }
  @next += 1
  name
}

fn Parser.peek(self) -> read Token { @tokens[@next] }

fn Parser.is_next(self, text: Str) -> Bool { @peek().kind is :fixed and @peek().text == text }

fn Parser.eat(edit self, text: Str) -> Bool {
  if not @is_next(text) { return false }

  @next += 1
  true
}

// These words aren't keywords, and are names anywhere else.
fn Parser.eat_words(edit self, words: Str) -> Bool {
  var next = @next
  for word in words.words() {
    if @tokens[next].text != word { return false }
    next += 1
  }

  @next = next
  true
}

fn Parser.require_next(edit self, text: Str) {
  if not @eat(text) { fail @expected("`{text}`") }
}

fn Parser.expected(self, wanted: Str) -> Problem {
  found = if @peek().kind is :end { "the end of the file" } else { "`{@peek().text}`" }
  Problem { at: @peek().at, message: "expected {wanted}, but found {found}" }
}

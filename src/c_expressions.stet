// Writes the step function's expressions in C, so that they compute just what the machine does.
import ./c_history { Ring }
import ./c_names { Names }
import ./operators { Operator }
import ./rates { Condition, Rate }
import ./step { Expr, Function }
import ./values { Type, Value }

// Some C, and whether it needs parentheses to be an operand.
data Code { text: Text, is_compound: Bool = false }

pub type ExprWriter {
  function: read Function,
  names: read Names,
  line: Int = 0,  // The line of the equation that's being written, which a fault reports.
  pub readonly read_signals: Set<Int> = Set(),
}

pub fn ExprWriter.new(function: Function, names: Names) -> ExprWriter {
  ExprWriter { function, names }
}

pub fn ExprWriter.value(edit self, expr: Expr, line: Int) -> Text {
  @line = line
  @checked(expr).text
}

pub fn ExprWriter.condition(edit self, condition: Condition) -> Text { @rate(Rate.when(condition)) }

pub fn ExprWriter.rate(edit self, rate: Rate) -> Text { @rate_test(rate).text }

pub fn ExprWriter.signal(edit self, signal: Size) -> Text {
  @read_signals.add(signal)
  @names.signals[signal]
}

pub fn ExprWriter.literal(self, value: Value) -> Text {
  match value {
    :bool(truth) => "{truth}"
    :int(number) => if number == Int.min_value() { "INT64_MIN" } else { "{number}" }
    :real(number) => if "{number}".has('.') or "{number}".has('e') {
      "{number}"
    } else {
      "{number}.0"
    }
    :mode(family, case) => @names.mode_cases[family][case]
  }
}

// An infinity or a NaN survives every sum, difference and product, and being divided. So a whole
// formula needs only one check, and another for each divisor.
fn ExprWriter.checked(edit self, expr: Expr) -> Code {
  code = @unchecked(expr)
  may_not_be_finite =
    expr.form is :input(_) | :apply(:add | :subtract | :multiply | :divide | :square_root, _)
  if expr.kind is :real and may_not_be_finite { @checking_call("finite", code.text) } else { code }
}

fn ExprWriter.unchecked(edit self, expr: Expr) -> Code {
  match expr.form {
    :literal(value) => Code { text: @literal(value), is_compound: @literal(value).starts_with("-") }
    :input(index) => {
      text = "in->{@names.signals[@function.inputs[index]]}"
      :mode(family) = expr.kind else return Code { text }
      @checking_call("known_mode", "{text}, {@function.modes[family].cases.size}")
    }
    :read(signal) => Code { text: @signal(signal) }
    :recall(cell) => Code { text: "memory->{@names.cells[cell]}" }
    :history_size(cell) => Code { text: @ring(cell).size() }
    :look_back(cell, ticks) => Code { text: @ring(cell).look_back(ticks) }
    :widen(value) => Code { text: "(double){@checked(value).operand()}" }
    :apply(operator, operands) => @operation(operator, operands)
    :is_one_of(value, allowed) => @case_test(@checked(value), value.kind, allowed)
    :choose(condition, if_true, if_false) =>
      choice(@checked(condition), @checked(if_true), @checked(if_false))
    :choose_by_rate(rate, if_in, if_out) =>
      choice(@rate_test(rate), @checked(if_in), @checked(if_out))
  }
}

fn ExprWriter.ring(self, cell: Size) -> Ring {
  :history(length) = @function.cells[cell].holds else panic("only a history is looked back in")
  Ring { name: @names.cells[cell], length }
}

fn ExprWriter.operation(edit self, operator: Operator, operands: [Expr]) -> Code {
  is_real = operands[0].kind is :real
  parts = List.filled_by(operands.size, index => {
    passes_faults_on =
      operator is :add | :subtract | :multiply or (operator is :divide and index == 0)
    if passes_faults_on { @unchecked(operands[index]) } else { @checked(operands[index]) }
  })

  arguments = parts.map(part => copy part.text).join(", ")

  match operator {
    :invert => Code { text: "!{parts[0].operand()}", is_compound: true }
    :both => joined(parts, "&&")
    :either => joined(parts, "||")
    :less | :less_or_equal | :greater | :greater_or_equal | :equal | :unequal | :divide =>
      joined(parts, operator.spelling)
    :add | :subtract | :multiply if is_real => joined(parts, operator.spelling)
    :negate if is_real => Code { text: "-{parts[0].operand()}", is_compound: true }
    :absolute if is_real => Code { text: "fabs({arguments})" }
    :minimum if is_real => Code { text: "fmin({arguments})" }
    :maximum if is_real => Code { text: "fmax({arguments})" }
    :floor if not is_real => parts[0]
    :square_root => Code { text: "sqrt({arguments})" }
    :minimum | :maximum => Code { text: "{@names.prefix}_{operator.name}({arguments})" }
    :add | :subtract | :multiply | :quotient | :remainder | :negate | :absolute | :floor =>
      @checking_call(operator.name, arguments)
  }
}

// Calls one of the functions in helpers.c.
fn ExprWriter.checking_call(self, helper: Str, arguments: Str) -> Code {
  Code { text: "{@names.prefix}_{helper}({arguments}, {@line}, &fault)" }
}

fn ExprWriter.rate_test(edit self, rate: Rate) -> Code {
  if rate.conditions.is_empty() { return Code { text: "true" } }

  tests = rate.conditions.map(condition => {
    tested = Code { text: @signal(condition.signal) }
    @case_test(tested, @function.signals[condition.signal].kind, condition.allowed)
  })

  joined(tests, "&&")
}

fn ExprWriter.case_test(self, take value: Code, kind: Type, allowed: [Bool]) -> Code {
  :mode(family) = kind
    else return if allowed[1] { value } else { Code { text: "!{value.operand()}" } }

  // Repeating a formula for each mode would multiply the C at every level of nesting.
  if value.is_compound {
    flags = allowed.map(flag => "{flag}").join(", ")
    return Code { text: "(const bool[])\{{flags}}[{value.text}]", is_compound: true }
  }

  var tests = List<Code>()
  for case, name in @names.mode_cases[family] {
    if allowed[case] {
      tests.push(Code { text: "{value.operand()} == {name}", is_compound: true })
    }
  }

  joined(tests, "||")
}

fn choice(condition: Code, if_true: Code, if_false: Code) -> Code {
  Code {
    text: "{condition.operand()} ? {if_true.operand()} : {if_false.operand()}",
    is_compound: true,
  }
}

fn joined(parts: [Code], symbol: Str) -> Code {
  if parts is [only] { return only }

  Code { text: parts.map(part => part.operand()).join(" {symbol} "), is_compound: true }
}

fn Code.operand(self) -> Text {
  if @is_compound { "({@text})" } else { @text }
}

// Splits the source into tokens.
import scan
import unicode
import ./problems { Problem }
import ./values { Value }

// `fixed` is a keyword or a piece of punctuation.
pub type Kind = name | fixed | literal(Value) | end

pub data Token { kind: Kind, text: Text, at: Size, starts_line: Bool }

pub fn Token.is_number(self) -> Bool { @kind is :literal(:int(_) | :real(_)) }

const keywords: List<Text> = [
  "and", "block", "const", "div", "else", "if", "is", "mod", "modes", "not", "or", "then", "when",
]

// Longer marks come first, so that `<=` isn't read as `<`.
const marks: List<Text> = [
  "->",
  "==",
  "!=",
  "<=",
  ">=",
  "<",
  ">",
  "=",
  "+",
  "-",
  "*",
  "/",
  "(",
  ")",
  "\{",
  "}",
  ",",
  ":",
  ";",
  "|",
  "?",
]

const digits = ascii_set("0123456789")

// The last token is always `end`.
pub fn tokenize(source: Str) -> List<Token> {
  var input = scan.new(source, scan.Comments { line: "#" }), tokens = List<Token>()
  _ = input.eat("\u{feff}")
  loop {
    gap_start = input.offset()
    _ = input.skip_to_token()
    at = input.offset()
    starts_line = input.text_since(gap_start).has('\n')
    kind = read_token(edit input)
    tokens.push(Token { kind, text: input.text_since(at), at, starts_line })
    if kind is :end { return tokens }
  }
}

fn read_token(edit input: scan.Scanner) -> Kind {
  first = input.peek() else return :end
  if first.is_digit() { return :literal(read_number(edit input)) }

  if unicode.is_letter(first) {
    return match input.eat_chars_while(is_in_name) {
      "true" => :literal(:bool(true))
      "false" => :literal(:bool(false))
      word => if keywords.any(keyword => keyword == word) { :fixed } else { :name }
    }
  }

  for mark in marks {
    if input.eat(mark) { return :fixed }
  }

  fail Problem { at: input.offset(), message: "unexpected character `{first}`" }
}

fn is_in_name(c: Char) -> Bool { unicode.is_letter(c) or c.is_digit() or c == '_' }

fn read_number(edit input: scan.Scanner) -> Value {
  at = input.offset()
  input.skip_while(digits)
  has_fraction = input.eat(".")
  input.skip_while(digits)
  has_exponent = input.eat("e") or input.eat("E")
  if has_exponent { _ = input.eat("-") or input.eat("+") }
  _ = input.eat_chars_while(is_in_name)  // So that `10ms` is one bad number.

  text = input.text_since(at)
  number: Value? = if has_fraction or has_exponent {
    Value.parse_real(text)
  } else {
    text.to_int().map(int => Value.int(int))
  }

  number else fail Problem { at, message: "`{text}` isn't a number that an int or a real can hold" }
}

test "names, numbers, marks and comments" {
  tokens = tokenize("presión<=1.5e3 # bar\nwhen 7")
  expect tokens.map(token => copy token.text) == ["presión", "<=", "1.5e3", "when", "7", ""]
  expect tokens.map(token => token.kind)
    == [:name, :fixed, :literal(:real(1500.0)), :fixed, :literal(:int(7)), :end]
  expect tokens.map(token => token.starts_line) == [false, false, false, true, false, false]
}

test "bad numbers and stray characters are refused" {
  expect tokenize(each("10ms", "1e999", "1e", "9223372036854775808", "$")) fails Problem {
    at: 0,
    ..,
  }
}

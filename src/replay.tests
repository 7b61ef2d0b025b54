import ./compiler { compile }

const source = """
  modes State = off | on
  block b(fresh: bool, x: real when fresh, n: int, s: State) -> (y: real?, t: State) \{
    y = x / n when fresh
    t = prev(s, off)
  }
  """

// What's printed, and then the problem if there is one.
fn replayed(equations: Str, rows: Str, decimal_comma: Bool = false, kept: List<Text> = []) -> Text {
  function = compile(equations)
  layout = Layout { kept_columns: kept, shown_signals: function.outputs, decimal_comma }
  var replay = Replay.new(function, layout), printed = ""
  {
    for line in rows.lines() { printed += replay.add_line(line) }
    replay.finish()
  } catch problem {
    printed += "{problem.line}: {problem.message}"
  }

  printed
}

fn after_header(rows: Str) -> Text { replayed(source, "fresh,x,n,s\n{rows}").trim_prefix("y,t\n") }

test "columns are found by name, and others can be kept" {
  rows = "s, n ,time,x,fresh\non,2,\"1,\n2\", 3 ,TRUE\n\noff,1,3,,0\n"
  expect replayed(source, rows, kept: ["time"]) == "time,y,t\n\"1,\n2\",1.5,off\n3,,on\n"
}

test "the cell of an absent input isn't looked at" {
  expect after_header("false,ERR,0,on") == ",off\n"
}

test "a present input needs a reading of its type" {
  expect after_header("1,1,1,on\n1,,1,on")
    == "1,off\n3: `x` is present on this tick, but its cell is empty"
  expect after_header("1,NaN,1,on") == "2: `x` needs real, but its cell has `NaN`"
  expect after_header("1,1,1.5,on") == "2: `n` needs int, but its cell has `1.5`"
  expect after_header("yes,1,1,on") == "2: `fresh` needs bool, but its cell has `yes`"
  expect after_header("1,1,1,idle") == "2: `s` needs State, but its cell has `idle`"
}

test "a reading that no number can hold reaches neither an output nor the memory" {
  value = each("x", "prev(x, 0)")
  (kind, cell) = each(
    ("real", "inf"),
    ("real", "-Infinity"),
    ("real", "nan"),
    ("real", "1e999"),
    ("real", "-18e307"),
    ("int", "9223372036854775808"),
    ("int", "-9223372036854775809"),
  )
  equations = "block b(x: {kind}) -> (y: {kind}) \{ y = {value} }"
  expect replayed(equations, "x\n{cell}\n1", decimal_comma: each(false, true))
    == "y\n2: `x` needs {kind}, but its cell has `{cell}`"
}

test "the largest readings go through the memory unchanged" {
  (kind, cell) = each(
    ("real", "-1.7976931348623157e+308"),
    ("int", "9223372036854775807"),
    ("int", "-9223372036854775808"),
  )
  equations = "block b(x: {kind}) -> (y: {kind}) \{ y = prev(x, 0) }"
  expect replayed(equations, "x\n{cell}\n1") == "y\n0\n{cell}\n"
}

test "a fault names the row and the equation" {
  expect after_header("1,1,0,on") == "2: the equation for `y` on line 3 divides by zero"
}

test "a damaged table is refused" {
  expect replayed(source, "") == "1: the table has no header"
  expect replayed(source, "fresh,x,n") == "1: there's no column `s`"
  expect replayed(source, "fresh,x,n,s,x") == "1: several columns are named `x`"
  expect after_header("1,1,5,1,on") == "2: the row has 5 cells, but the header has 4"
  expect after_header("1,1,1,\"on") == "2: a quote isn't closed"
}

test "a blank line in a table of one column is a lost reading, unless it's at the end" {
  echo = "block b(x: int) -> (y: int) \{ y = x }"
  expect replayed(echo, "x\n1\n\n2\n") == "y\n1\n3: the row is empty"
  expect replayed(echo, "x\n1\n\n\n") == "y\n1\n"
}

test "with decimal commas, a point is refused" {
  expect replayed(source, "fresh;x;n;s\n1;2,5;2;on\n1;1.500;2;on", decimal_comma: true)
    == "y;t\n1,25;off\n3: `x` needs real, but its cell has `1.500`"
}

// Each bit of `capitals` says whether a letter is in upper case.
fn in_mixed_case(word: Str, capitals: Int) -> Text {
  List
    .filled_by(word.size, at => {
      letter = word[at..at + 1]
      if ((capitals >> at) & 1) == 1 { letter.upper_ascii() } else { Text(letter) }
    })
    .join("")
}

test "a bool is read in either language, in any letter case and in either layout" (capitals: u16) {
  (word, value) = each(("true", true), ("false", false), ("verdadero", true), ("falso", false))
  (cell, decimal_comma) = (in_mixed_case(word, capitals), each(false, true))
  echo = "block b(x: bool) -> (y: bool) \{ y = x }"
  expect replayed(echo, "x\n{cell}", decimal_comma, kept: ["x"])
    == if decimal_comma { "x;y\n{cell};{value}\n" } else { "x,y\n{cell},{value}\n" }
  for wrong in [Text(cell[1..]), Text(cell[..cell.size - 1]), "{cell}s"] {
    expect replayed(echo, "x\n{wrong}", decimal_comma)
      == "y\n2: `x` needs bool, but its cell has `{wrong}`"
  }
}

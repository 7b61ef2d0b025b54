// Runs a step function against a CSV table of readings, which has a row for each tick.
import csv
import system
import ./machine { Kept, Stop, initial_memory, run_tick }
import ./soundness { is_sound }
import ./step { Function }
import ./values { Type, Value }

pub data Layout {
  kept_columns: List<Text> = [],  // These are copied from the readings, before the signals.
  shown_signals: List<Size>,
  decimal_comma: Bool = false,  // Cells are then separated by semicolons.
}

pub data TableProblem { line: Int, message: Text }

// Where the header has the columns that are needed.
data Columns { count: Size, inputs: List<Size>, kept: List<Size> }

pub unique type Replay {
  function: read Function,
  layout: Layout,
  reader: csv.LineReader,
  writer: csv.Writer,
  memory: List<Kept>,
  columns: Columns? = none,
  first_blank_line: Int? = none,
}
  claim is_sound(@function)

pub fn Replay.new(function: Function, take layout: Layout) -> Replay {
  proved require is_sound(function)

  separator: csv.Separator = if layout.decimal_comma { ';' } else { ',' }
  var reader = csv.line_reader(separator)
  reader.max_row_bytes = system.no_limit
  writer = csv.Writer.for_programs(separator, line_ending: :lf)
  Replay { function, layout, reader, writer, memory: initial_memory(function) }
}

// Takes the table's next line, and returns the text to print for it.
pub fn Replay.add_line(edit self, line: [u8]) -> Text {
  match @reader.add_line(line) {
    :invalid(reason) => fail @problem(explain_damage(reason))
    :need_input => if @columns is not none and not @reader.is_mid_row() {
      @first_blank_line = @first_blank_line else @reader.line
    }
    :row => if @columns is none { @read_header() } else { @run_row() }
  }

  @writer.take_text()
}

pub fn Replay.finish(edit self) {
  if @reader.end() is :invalid(reason) { fail @problem(explain_damage(reason)) }
  if @columns is none {
    fail TableProblem { line: 1, message: "the table has no header" }
  }
}

fn Replay.read_header(edit self) {
  @columns = Columns {
    count: @reader.row.size,
    inputs: @function.inputs.map(signal => @column_named(@function.signals[signal].name)),
    kept: @layout.kept_columns.map(name => @column_named(name)),
  }

  for name in @layout.kept_columns { @writer.write_cell(name) }
  for signal in @layout.shown_signals { @writer.write_cell(@function.signals[signal].name) }
}

fn Replay.column_named(self, name: Str) -> Size {
  if @reader.row.count(heading => heading.trim() == name) > 1 {
    fail @problem("several columns are named `{name}`")
  }

  @reader.row.find_where(heading => heading.trim() == name)
    else fail @problem("there's no column `{name}`")
}

fn Replay.run_row(edit self) {
  columns = @columns else panic("the header comes first")

  // With one column, a blank line is a lost reading, and skipping it would shift all later ticks.
  if columns.count == 1 and @first_blank_line is some(line) {
    fail TableProblem { line, message: "the row is empty" }
  }

  if @reader.row.size != columns.count {
    cells = @reader.row.size.with_noun("cell", "cells")
    fail @problem("the row has {cells}, but the header has {columns.count}")
  }

  readings = List.filled_by(columns.inputs.size, input => {
    @reading(
      @reader.row[columns.inputs[input]].trim(),
      @function.signals[@function.inputs[input]].kind,
    )
  })

  signals = run_tick(@function, edit @memory, readings) catch stop {
    fail @problem(@explain(stop, columns))
  }

  for column in columns.kept { @writer.write_cell(@reader.row[column]) }
  for signal in @layout.shown_signals { @writer.write_cell(@cell(signals[signal])) }
}

const true_cells: List<Text> = ["1", "true", "verdadero"]
const false_cells: List<Text> = ["0", "false", "falso"]

// Returns none for a cell that's empty or can't be read, which only matters if the input is
// present.
fn Replay.reading(self, cell: Str, kind: Type) -> Value? {
  match kind {
    :bool if true_cells.any(it => cell.equals_no_case_ascii(it)) => :bool(true)
    :bool if false_cells.any(it => cell.equals_no_case_ascii(it)) => :bool(false)
    :bool => none
    :int => :int(try cell.to_int())
    :real if not @layout.decimal_comma => Value.parse_real(cell)
    :real if cell.has('.') => none  // Beside decimal commas, 1.500 could be one and a half or 1500.
    :real => Value.parse_real(cell.replace(",", "."))
    :mode(family) =>
      :mode(family, try @function.modes[family].cases.find_where(case => case == cell))
  }
}

fn Replay.cell(self, signal: Value?) -> Text {
  value = signal else return ""
  text = value.spelling(@function.modes)
  if @layout.decimal_comma { text.replace(".", ",") } else { text }
}

fn Replay.explain(self, stop: Stop, columns: Columns) -> Text {
  match stop {
    :arithmetic(fault, signal, line) =>
      "the equation for `{@function.signals[signal].name}` on line {line} {fault.message}"
    :no_reading(input) => {
      signal = @function.signals[@function.inputs[input]]
      cell = @reader.row[columns.inputs[input]].trim()
      if cell.is_empty() {
        return "`{signal.name}` is present on this tick, but its cell is empty"
      }

      "`{signal.name}` needs {signal.kind.spelling(@function.modes)}, but its cell has `{cell}`"
    }
  }
}

// A Spanish spreadsheet saves CSV in Windows-1252 unless it's told not to.
fn explain_damage(reason: csv.ErrorKind) -> Text {
  advice = if reason is :invalid_utf8 { ", so save the table as \"CSV UTF-8\"" } else { "" }
  "{reason.message()}{advice}"
}

fn Replay.problem(self, take message: Text) -> TableProblem {
  TableProblem { line: @reader.line, message }
}

// Writes the lines of C that declare, reset and update the memory.
//
// A tick saves into `next`, which is usually a copy of the memory. But a history is too large to
// copy on every tick, or to put on a controller's stack. In its place `next` has a flag, which says
// that the signal's value is to be added.
import ./c_expressions { ExprWriter }
import ./c_names { Names }
import ./step { Function }

pub fn fields(function: Function, names: Names) -> List<Text> {
  List.filled_by(function.cells.size, index => {
    (kind, name) = (names.of_type(function.cells[index].initial.kind()), names.cells[index])
    :history(length) = function.cells[index].holds else return "{kind} {name};"
    "struct \{ {kind} values[{length}]; int end, size; } {name};"
  })
}

pub fn reset(function: Function, names: Names, writer: ExprWriter) -> List<Text> {
  var lines = List<Text>()
  for index, cell in function.cells {
    (field, initial) = ("memory->{names.cells[index]}", writer.literal(cell.initial))
    if cell.holds is :history(length) {
      lines.push("for (int i = 0; i < {length}; i++) {field}.values[i] = {initial};")
      lines.push("{field}.end = {field}.size = 0;")
    } else {
      lines.push("{field} = {initial};")
    }
  }

  lines
}

pub fn declare_next(function: Function, names: Names) -> List<Text> {
  if not has_history(function) { return ["{names.prefix}_memory next = *memory;"] }

  var members = List<Text>(), starts = List<Text>()
  for index, cell in function.cells {
    name = names.cells[index]
    if cell.holds is :history(_) {
      members.push("  bool {name};")
      starts.push("next.{name} = false;")
    } else {
      members.push("  {names.of_type(cell.initial.kind())} {name};")
      starts.push("next.{name} = memory->{name};")
    }
  }

  ["struct \{"] + members + ["} next;"] + starts
}

pub fn store_next(function: Function, names: Names) -> List<Text> {
  if not has_history(function) { return ["*memory = next;"] }

  var lines = List<Text>()
  for index, cell in function.cells {
    (field, saved) = ("memory->{names.cells[index]}", "next.{names.cells[index]}")
    if cell.holds is :history(length) {
      lines.append([
        "if ({saved}) \{",
        "  {field}.values[{field}.end] = {names.signals[cell.signal]};",
        "  {field}.end = ({field}.end + 1) % {length};",
        "  if ({field}.size < {length}) {field}.size++;",
        "}",
      ])
    } else {
      lines.push("{field} = {saved};")
    }
  }

  lines
}

fn has_history(function: Function) -> Bool { function.cells.any(cell => cell.holds is :history(_)) }

// Writes the lines of C that declare, reset and update the memory.
//
// A tick saves into `next`, which is only stored if there's been no fault. A single value has a
// copy there. A history is too large to copy on every tick, or to put on a controller's stack. So
// it only has a flag, which says that the signal's value is to be added.
import ./c_expressions { ExprWriter }
import ./c_history { Ring }
import ./c_names { Names }
import ./step { Function }

pub data MemoryCode { fields: List<Text>, reset: List<Text>, next: NextCode }

// The lines for `next` at the start of a tick, and at its end.
pub data NextCode { declare: List<Text>, store: List<Text> }

// One cell's share of the MemoryCode.
data CellCode {
  field: Text,
  reset: List<Text>,
  next_field: Text,
  start_next: Text,
  store_next: List<Text>,
}

pub fn MemoryCode.of(function: Function, names: Names, writer: ExprWriter) -> MemoryCode {
  cells = List.filled_by(function.cells.size, index => {
    (cell, name) = (function.cells[index], names.cells[index])
    (c_type, initial) = (names.of_type(cell.initial.kind()), writer.literal(cell.initial))
    match cell.holds {
      :last_value | :has_existed => single_value(name, c_type, initial)
      :history(length) =>
        history(Ring { name, length }, c_type, initial, names.signals[cell.signal])
    }
  })

  has_history = function.cells.any(cell => cell.holds is :history(_))
  MemoryCode {
    fields: cells.map(cell => copy cell.field),
    reset: cells.flat_map(cell => copy cell.reset),
    next: if has_history { cell_by_cell(cells) } else { whole_copy(names.prefix) },
  }
}

// The line that saves a cell into `next`, once its signal has been computed.
pub fn save_line(index: Size, function: Function, names: Names, edit writer: ExprWriter) -> Text {
  (cell, name) = (function.cells[index], names.cells[index])
  match cell.holds {
    :last_value => set_value(name, writer.signal(cell.signal))
    :has_existed => set_value(name, writer.literal(:bool(true)))
    :history(_) => set_flag(name, is_to_be_added: true)
  }
}

fn whole_copy(prefix: Str) -> NextCode {
  NextCode { declare: ["{prefix}_memory next = *memory;"], store: ["*memory = next;"] }
}

fn cell_by_cell(cells: [CellCode]) -> NextCode {
  fields = cells.map(cell => "  {cell.next_field}")
  NextCode {
    declare: ["struct \{"] + fields + ["} next;"] + cells.map(cell => copy cell.start_next),
    store: cells.flat_map(cell => copy cell.store_next),
  }
}

fn single_value(name: Str, c_type: Str, initial: Str) -> CellCode {
  CellCode {
    field: "{c_type} {name};",
    reset: ["memory->{name} = {initial};"],
    next_field: "{c_type} {name};",
    start_next: set_value(name, "memory->{name}"),
    store_next: ["memory->{name} = next.{name};"],
  }
}

fn set_value(name: Str, value: Str) -> Text { "next.{name} = {value};" }

fn history(ring: Ring, c_type: Str, initial: Str, signal: Str) -> CellCode {
  CellCode {
    field: ring.field(c_type),
    reset: ring.reset(initial),
    next_field: "bool {ring.name};",
    start_next: set_flag(ring.name, is_to_be_added: false),
    store_next: ["if (next.{ring.name}) \{"] + ring.add(signal).map(line => "  {line}") + ["}"],
  }
}

fn set_flag(name: Str, is_to_be_added: Bool) -> Text { "next.{name} = {is_to_be_added};" }

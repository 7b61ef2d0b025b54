// Shows what the compiler inferred.
import unicode
import ./step { Function, outermost_use }

// Lists the controller's own signals, and those inside its blocks that have memory.
pub fn summary(function: Function) -> Text {
  var memory = Map<Int, List<Text>>()
  for cell in function.cells {
    memory.get_or_insert(cell.signal, []).push(match cell.holds {
      :last_value => "last value"
      :has_existed => "first-tick flag"
      :history(length) => "last {length} values"
    })
  }

  var rows: List<List<Text>> = [["signal", "type", "exists", "memory"]]
  for index, signal in function.signals {
    if signal.owner != outermost_use and not memory.has(index) { continue }

    cells = memory.get(index)?.join(", ") else ""
    rows.push([signal.name, signal.kind.spelling(function.modes), signal.rate_in_words, cells])
  }

  unicode.format_table(rows, [])
}

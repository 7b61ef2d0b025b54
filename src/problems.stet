// A mistake in the equations, and how it's shown.
import scan

// Each `at` is a byte offset in the source.
pub data Problem { at: Size, message: Text, notes: List<Note> = [] }
pub data Note { at: Size, message: Text }

// Shows the message, the line that it's about, and then the notes.
pub fn Problem.report(self, file: Str, source: Str) -> Text {
  index = scan.LineIndex.new(source)
  place = index.position(@at)
  line = source.lines().get(place.line - 1) else ""  // The end of the file may be past the last.
  var lines: List<Text> = [
    "{file}:{place.line}:{place.column}: {@message}",
    "  {line.replace("\t", " ")}",
    "  {" ".repeat(place.column - 1)}^",
  ]
  for note in @notes {
    lines.push("{file}:{index.line_at(note.at)}: note: {note.message}")
  }

  lines.join("\n")
}

test "a report points at the column, counted in characters" {
  problem = Problem { at: 13, message: "no", notes: [Note { at: 0, message: "see here" }] }
  expect problem.report("f", "first\naño = x\n")
    == "f:2:7: no\n  año = x\n        ^\nf:1: note: see here"
}

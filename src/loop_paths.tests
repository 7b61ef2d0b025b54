import ./compiler { compile }
import ./fixtures { with_body }

fn notes_on(body: Str) -> List<Text> {
  _ = compile(with_body(body)) catch Problem(problem) {
    return problem.notes.map(note => copy note.message)
  }

  []
}

test "a note says when only a signal's presence is needed, and not its value" {
  expect notes_on("y = n when c; c = prev(y, 0) < 5")
    == ["`c` needs to know whether `y` exists on the same tick", "`y` needs `c` on the same tick"]
}

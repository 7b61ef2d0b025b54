// How `run` reads a table, and what makes it refuse a row.
import server/scenarios { CommandResult }
import ./tool { ratio, sigstep }

test "a table that a spreadsheet saved as CSV UTF-8 is read" with scenarios {
  expect sigstep("run a.sig - --keep año", ratio, input: "\u{feff}x,año\r\n2,2027\r\n")
    == CommandResult { stdout: "año,y\n2027,0.5\n" }
}

test "a table that isn't UTF-8 is refused, with how to save it" with scenarios {
  // These have an ñ from Windows-1252, except the last, which is UTF-16.
  (input, line, stdout) = each(
    (concat(["x,a", [0xf1], "o\n2,1\n"]), 1, ""),
    (concat(["x,note\n2,\n4,a", [0xf1], "o"]), 3, "y\n0.5\n"),
    (concat(["x,note\n2,\"one\na", [0xf1], "o\"\n"]), 2, "y\n"),
    (concat([[0xff, 0xfe], "x\0\r\0\n\0"]), 1, ""),
  )
  stderr = "standard input:{line}: the data isn't valid UTF-8, so save the table as \"CSV UTF-8\"\n"
  expect sigstep("run a.sig -", ratio, input) == CommandResult { exit_code: 3, stdout, stderr }
}

test "a Spanish spreadsheet's bools are read, and are kept as they're written" with scenarios {
  equations = """
    block b(on: bool, x: real) -> (off: bool, y: real) \{
      off = not on
      y = if on then x else 0
    }
    """
  input = "on;x\nVERDADERO;1,5\nFALSO;2,5\nVerdadero;3,5\ntrue;4,5\n"
  stdout = "on;off;y\nVERDADERO;false;1,5\nFALSO;true;0\nVerdadero;false;3,5\ntrue;false;4,5\n"
  expect sigstep("run a.sig - --decimal-comma --keep on", equations, input)
    == CommandResult { stdout }
}

test "a mode may be named `falso`, and a part of `verdadero` is no bool" with scenarios {
  equations = """
    modes Aviso = cierto | falso
    block b(on: bool, aviso: Aviso) -> (off: bool, visto: Aviso) \{
      off = not on
      visto = aviso
    }
    """
  input = "on,aviso\nfalso,falso\nverdadero,cierto\nVERDAD,falso\n"
  expect sigstep("run a.sig -", equations, input) == CommandResult {
    exit_code: 3,
    stdout: "off,visto\ntrue,falso\nfalse,cierto\n",
    stderr: "standard input:4: `on` needs bool, but its cell has `VERDAD`\n",
  }
}

test "a refused row ends the run, after the rows before it" with scenarios {
  expect sigstep("run a.sig -", ratio, input: "x\n2\n0\n4\n") == CommandResult {
    exit_code: 3,
    stdout: "y\n0.5\n",
    stderr: "standard input:3: the equation for `y` on line 2 divides by zero\n",
  }
}

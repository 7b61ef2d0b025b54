// How `run` reads a table, and what makes it refuse a row.
import server/scenarios { CommandResult }
import ./tool { ratio, sigstep }

test "a table that a spreadsheet saved as CSV UTF-8 is read" with scenarios {
  expect sigstep("run a.sig - --keep año", ratio, input: "\u{feff}x,año\r\n2,2027\r\n")
    == CommandResult { stdout: "año,y\n2027,0.5\n" }
}

test "a table that isn't UTF-8 is refused, with how to save it" with scenarios {
  // These have an ñ from Windows-1252, except the last, which is UTF-16.
  (input, line, stdout) = each(
    (concat(["x,a", [0xf1], "o\n2,1\n"]), 1, ""),
    (concat(["x,note\n2,\n4,a", [0xf1], "o"]), 3, "y\n0.5\n"),
    (concat(["x,note\n2,\"one\na", [0xf1], "o\"\n"]), 2, "y\n"),
    (concat([[0xff, 0xfe], "x\0\r\0\n\0"]), 1, ""),
  )
  stderr = "standard input:{line}: the data isn't valid UTF-8, so save the table as \"CSV UTF-8\"\n"
  expect sigstep("run a.sig -", ratio, input) == CommandResult { exit_code: 3, stdout, stderr }
}

test "a Spanish spreadsheet's bools are read, and are kept as they're written" with scenarios {
  equations = """
    block b(on: bool, x: real) -> (off: bool, y: real) \{
      off = not on
      y = if on then x else 0
    }
    """
  input = "on;x\nVERDADERO;1,5\nFALSO;2,5\nVerdadero;3,5\ntrue;4,5\n"
  stdout = "on;off;y\nVERDADERO;false;1,5\nFALSO;true;0\nVerdadero;false;3,5\ntrue;false;4,5\n"
  expect sigstep("run a.sig - --decimal-comma --keep on", equations, input)
    == CommandResult { stdout }
}

test "a mode may be named `falso`, and a part of `verdadero` is no bool" with scenarios {
  equations = """
    modes Aviso = cierto | falso
    block b(on: bool, aviso: Aviso) -> (off: bool, visto: Aviso) \{
      off = not on
      visto = aviso
    }
    """
  input = "on,aviso\nfalso,falso\nverdadero,cierto\nVERDAD,falso\n"
  expect sigstep("run a.sig -", equations, input) == CommandResult {
    exit_code: 3,
    stdout: "off,visto\ntrue,falso\nfalse,cierto\n",
    stderr: "standard input:4: `on` needs bool, but its cell has `VERDAD`\n",
  }
}

test "two ditto marks make one cell, and a kept column may have an output's name" with scenarios {
  equations = """
    block total(x: int) -> (sum: int) \{ sum = prev(sum, 0) + x }

    block b(power: int) -> (energy: int) \{
      energy = 10 * total(power)
    }
    """
  input = "power,energy,note\n1,11,gusty\n2,29,\"\n4,70,\n8,150,\"\n16,311,\n"
  expect sigstep("run a.sig - --keep energy --show total#1.sum", equations, input)
    == CommandResult { stdout: "energy,energy,total#1.sum\n11,10,1\n29,30,3\n311,190,19\n" }
}

test "a refused row ends the run, after the rows before it" with scenarios {
  expect sigstep("run a.sig -", ratio, input: "x\n2\n0\n4\n") == CommandResult {
    exit_code: 3,
    stdout: "y\n0.5\n",
    stderr: "standard input:3: the equation for `y` on line 2 divides by zero\n",
  }
}

test "a `when` guards a formula, but not a block's arguments" with scenarios {
  equations = """
    block clamp(x: real, low: real, high: real) -> (y: real) \{ y = min(max(x, low), high) }

    block b(x: real, n: int, k: int) -> (plain: real?, by_block: real?) \{
      plain = min(max(x / n, 0), 9) when n != 0
      by_block = clamp(x / k, 0, 9) when k != 0
    }
    """
  input = "x,n,k\n8,2,4\n80,0,2\n8,2,0\n8,2,2\n"
  expect sigstep("run a.sig -", equations, input) == CommandResult {
    exit_code: 3,
    stdout: "plain,by_block\n4,2\n,9\n",
    stderr: "standard input:4: the equation for `clamp#1.x` on line 5 divides by zero\n",
  }
}

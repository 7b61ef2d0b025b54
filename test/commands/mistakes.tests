// How a mistake in the equations is reported.
import server/scenarios { CommandResult }
import ./tool { expect_run, mistake_from, sigstep }

const circle = """
  block gain(x: real) -> (y: real) \{ y = 2 * x }
  block main(wanted: real) -> (command: real) \{
    command = gain(error)
    error = wanted - command
  }
  """

test "a loop is rejected with its path" with scenarios {
  stderr = """
    a.sig:3:3: feedback loop without a delay: command -> error -> gain#1.x -> gain#1.y -> command
        command = gain(error)
        ^
    a.sig:4: note: `error` needs `command` on the same tick
    a.sig:3: note: `gain#1.x` needs `error` on the same tick
    a.sig:1: note: `gain#1.y` needs `gain#1.x` on the same tick
    a.sig:3: note: `command` needs `gain#1.y` on the same tick

    """
  expect sigstep("run a.sig -", circle) == CommandResult { exit_code: 1, stderr }
}

test "it's a loop if a signal's past decides whether it exists" with scenarios {
  equations = """
    block b(x: int) -> (y: int?) \{
      y = x when low
      low = prev(y, 0) < 5
    }
    """
  expect mistake_from("check a.sig", equations)
    == "a.sig:2:3: feedback loop without a delay: y -> low -> y"
}

test "a loop through a restart's condition is rejected with its path" with scenarios {
  equations = """
    block b(x: int) -> (n: int) \{
      full = n >= 10
      restart on full \{ n = prev(n, 0) + x }
    }
    """
  stderr = """
    a.sig:3:21: feedback loop without a delay: n -> full -> n
        restart on full \{ n = prev(n, 0) + x }
                          ^
    a.sig:2: note: `full` needs `n` on the same tick
    a.sig:3: note: `n` needs `full` on the same tick

    """
  expect sigstep("check a.sig", equations) == CommandResult { exit_code: 1, stderr }
}

test "it's a loop if a section pauses the block that restarts it" with scenarios {
  equations = """
    block count(x: int) -> (k: int) \{ k = prev(k, 0) + 1 }

    block b(x: int) -> (full: bool?) \{
      full = count(x when on) > 2
      restart on full \{ on = x > 0 }
    }
    """
  expect mistake_from("check a.sig", equations)
    == "a.sig:4:3: feedback loop without a delay: full -> on -> count#1.x -> count#1.k -> full"
}

test "it's no loop if two signals feed each other in opposite sections" with scenarios {
  equations = """
    block b(on: bool, x: int) -> (y: int, z: int) \{
      when on \{ y = z + 1; z = x } else \{ z = y + 2; y = 10 * x }
    }
    """
  expect_run(equations, "on,x 1,1 0,2 1,3", "y,z 2,1 20,22 4,3")
}

test "a wrong number of ticks is reported with its place" with scenarios {
  (inputs, good, bad) = each(("x: real", "1000", "1001"), ("x: real, n: int", "2", "n"))
  equations = """
    block b({inputs}) -> (y: real, z: real) \{
      y = prev(x, 0, {good})
      z = prev(x, 0, {bad})
    }
    """
  stderr = """
    a.sig:3:18: the number of ticks has to be an int from 0 to 1000, written as a number or a constant's name
        z = prev(x, 0, {bad})
                       ^

    """
  expect sigstep("check a.sig", equations) == CommandResult { exit_code: 1, stderr }
}

test "a decimal comma in `prev` is refused, and isn't taken for a delay" with scenarios {
  stderr = """
    a.sig:2:19: this could be a decimal comma, so write `0.5` for a real or `0, 5` for a delay
        y = prev(wind, 0,5)
                        ^

    """
  equations = "block b(wind: real) -> (y: real) \{\n  y = prev(wind, 0,5)\n}\n"
  expect sigstep("run a.sig -", equations, input: "wind\n1\n2\n3\n4\n5\n6\n7\n")
    == CommandResult { exit_code: 1, stderr }
}

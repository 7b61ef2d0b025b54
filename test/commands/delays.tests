// Controllers that look back with `prev`, run against short tables.
import server/scenarios
import ./tool { expect_run }

test "a moving mean drops the reading that leaves its window" with scenarios {
  equations = """
    const window = 4

    block b(wind: real) -> (mean: real) \{
      sum = prev(sum, 0) + wind - prev(wind, 0, window)
      mean = sum / window
    }
    """
  expect_run(equations, "wind 4 8 12 16 2 6", "mean 1 3 6 10 9.5 9")
}

test "a moving sum in a section is only right if it's in a block" with scenarios {
  equations = """
    block window(x: int) -> (sum: int) \{ sum = prev(sum, 0) + x - prev(x, 0, 2) }

    block b(on: bool, wind: int) -> (straight: int?, in_block: int?) \{
      when on \{
        straight = prev(straight, 0) + wind - prev(wind, 0, 2)
        in_block = window(wind)
      }
    }
    """
  expect_run(equations, "on,wind 0,10 0,10 1,10 1,10 1,10", "straight,in_block , , 0,10 0,20 0,20")
}

test "a dead time can be tuned down to nothing" with scenarios {
  equations = """
    const dead_time = 0

    block b(x: int) -> (now: int, one: int, three: int, echo: int) \{
      now = prev(x, -1, dead_time)
      one = prev(x, -1, 1)
      three = prev(x, 10 * x, 3)
      echo = prev(echo, 0, 2) + x
    }
    """
  expect_run(
    equations,
    "x 1 2 3 4 5",
    "now,one,three,echo 1,-1,10,1 2,1,20,2 3,2,30,4 4,3,1,6 5,4,2,9",
  )
}

test "looking back skips the ticks when a signal is absent or its block is paused" with scenarios {
  equations = """
    block late(x: int) -> (y: int) \{
      y = prev(x, 0, 2)
    }

    block b(x: int, fresh: bool, t: int when fresh) -> (slow: int?, outer: int?, paused: int?) \{
      slow = prev(t, 0, 2)
      when fresh \{
        outer = prev(x, 0, 2)
        paused = late(x)
      }
    }
    """
  expect_run(
    equations,
    "x,fresh,t 1,1,70 2,0, 3,1,71 4,0, 5,0, 6,1,72 7,1,73",
    "slow,outer,paused 0,0,0 ,, 0,1,0 ,, ,, 70,4,1 71,5,3",
  )
}

test "no other comma in `prev` needs a space" with scenarios {
  equations = """
    const two = 2
    const w0 = 9
    block b(wind: real) -> (half: real, late: real, by_name: real, from_name: real, least: real) \{
      half = prev(wind,0.5)
      late = prev(wind,0, 2)
      by_name = prev(wind,0,two)
      from_name = prev(wind,w0,2)
      least = prev(wind, min(7,8), 3)
    }
    """
  expect_run(
    equations,
    "wind 1 2 3 4",
    "half,late,by_name,from_name,least 0.5,0,0,9,7 1,0,0,9,7 2,1,1,1,7 3,2,2,2,1",
  )
}

// Controllers with `restart on`, and then with `afresh`, run against short tables.
import server/scenarios
import ./tool { expect_run }

test "yesterday's energy can be reported on the tick of its restart" with scenarios {
  equations = """
    block change(x: int) -> (d: int) \{ d = x - prev(x, 0) }
    block b(restart: bool, power: int) -> (energy: int, step: int, afresh: int, yesterday: int?) \{
      restart on restart \{
        energy = prev(energy, 0) + power
        step = power - prev(power, 0)
        afresh = change(power)
      }
      yesterday = prev(energy, 0) when restart
    }
    """
  expect_run(
    equations,
    "restart,power 0,5 0,7 1,10 0,1 1,2 1,3",
    "energy,step,afresh,yesterday 5,5,5, 12,2,2, 10,3,10,12 11,-9,-9, 2,1,2,11 3,1,3,2",
  )
}

test "a paused block doesn't miss a restart, but a paused `restart` does" with scenarios {
  equations = """
    block total(x: int) -> (sum: int) \{ sum = prev(sum, 0) + x }
    block b(clear: bool, on: bool, x: int) -> (a: int?, inside: int, outside: int, z: int?) \{
      restart on clear \{
        when on \{ a = total(x) }
        inside = hold(a, -1)
      }
      outside = hold(a, -1)
      when on \{
        restart on clear \{ z = total(x) }
      }
    }
    """
  expect_run(
    equations,
    "clear,on,x 0,1,1 0,1,2 0,0,4 1,0,8 0,0,16 0,1,32 0,1,64 1,1,128",
    "a,inside,outside,z 1,1,1,1 3,3,3,3 ,3,3, ,-1,3, ,-1,3, 32,32,32,35 96,96,96,99 128,128,128,128",
  )
}

test "a block that restarts itself can be restarted from outside" with scenarios {
  equations = """
    block total(x: int) -> (sum: int) \{ sum = prev(sum, 0) + x }
    block batch(x: int) -> (n: int) \{
      restart on prev(n, 0) >= 10 \{ n = total(x) }
    }
    block b(clear: bool, x: int) -> (p: int, q: int) \{
      restart on clear \{ p = batch(x) }
      q = batch(x)
    }
    """
  expect_run(
    equations,
    "clear,x 0,4 0,4 0,4 0,4 1,4 0,4 0,4 0,4",
    "p,q 4,4 8,8 12,12 4,4 4,8 8,12 12,4 4,8",
  )
}

test "a restart hides a history from inside its section, but not from outside" with scenarios {
  equations = """
    block b(x: int, clear: bool) -> (inside: int, outside: int) \{
      restart on clear \{
        own = 10 * x
        inside = prev(own, -1, 2)
      }
      outside = prev(own, -1, 2)
    }
    """
  expect_run(
    equations,
    "x,clear 1,0 2,0 3,0 4,1 5,0 6,0",
    "inside,outside -1,-1 -1,-1 10,10 -1,20 -1,30 40,40",
  )
}

test "a timer doesn't add up separate gusts" with scenarios {
  equations = """
    block count(x: real) -> (n: int) \{ n = prev(n, 0) + 1 }
    block b(wind: real) -> (trip: bool, calm: int?) \{
      when wind > 25 afresh \{
        trip = count(wind) >= 3
      } else \{
        trip = false
        calm = count(wind)
      }
    }
    """
  expect_run(
    equations,
    "wind 26 27 10 26 11 26 27 28",
    "trip,calm false, false, false,1 false, false,2 false, false, true,",
  )
}

test "a pitch that several modes share doesn't jump" with scenarios {
  equations = """
    block b(storm: bool, go: bool) -> (pitch: int, running: int?, idle: int?) \{
      when storm \{
        pitch = 80
      } else when go afresh \{
        running = prev(running, 0) + 1
        pitch = prev(pitch, 90) - 10
      } else afresh \{
        idle = prev(idle, 0) + 1
        pitch = prev(pitch, 90) + 1
      }
    }
    """
  expect_run(
    equations,
    "storm,go 0,1 0,1 1,1 0,1 0,0 0,0 1,0 0,0 0,1",
    "pitch,running,idle 80,1, 70,2, 80,, 70,1, 71,,1 72,,2 80,, 81,,1 71,1,",
  )
}

test "a slow thermometer's gaps restart nothing" with scenarios {
  equations = """
    block count(x: real) -> (n: int) \{ n = prev(n, 0) + 1 }
    block b(fresh: bool, temp: real when fresh) -> (hot: int?, since_cool: int) \{
      when temp > 80 afresh \{ hot = count(temp) }
      restart on temp <= 80 \{ since_cool = prev(since_cool, -1) + 1 }
    }
    """
  expect_run(
    equations,
    "fresh,temp 1,85 0, 1,90 1,70 0, 0, 1,81 0, 1,82",
    "hot,since_cool 1,0 ,1 2,2 ,0 ,1 ,2 1,3 ,4 2,5",
  )
}

test "calm ticks between a thermometer's readings restart the gust timer" with scenarios {
  equations = """
    block b(wind: real, fresh: bool, gearbox: real when fresh) -> (gust: int?, hot: int?) \{
      when wind > 25 afresh \{
        gust = prev(gust, 0) + 1
      } else when gearbox > 80 afresh \{
        hot = prev(hot, 0) + 1
      }
    }
    """
  expect_run(
    equations,
    "wind,fresh,gearbox 30,0, 30,0, 10,0, 30,0, 10,1,90 10,0, 10,1,90",
    "gust,hot 1, 2, , 1, ,1 , ,2",
  )
}

test "a block with an `afresh` section can be paused, and restarted" with scenarios {
  equations = """
    block streak(c: bool) -> (n: int) \{
      when c afresh \{ k = prev(k, 0) + 1; n = k } else \{ n = 0 }
    }
    block b(on: bool, high: bool) -> (always: int, resumed: int?, renewed: int?) \{
      always = streak(high)
      when on \{ resumed = streak(high) }
      when on afresh \{ renewed = streak(high) }
    }
    """
  expect_run(
    equations,
    "on,high 1,1 1,1 0,0 0,1 1,1 1,0 0,1 1,1",
    "always,resumed,renewed 1,1,1 2,2,2 0,, 1,, 2,3,1 0,0,0 1,, 2,1,1",
  )
}

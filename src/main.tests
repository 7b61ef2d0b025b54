// These tests run the real main on a simulated machine.
import system { FakeDisk, FakeEnv, FakeStdin, FakeStdout }
import server/scenarios { CommandResult, start_command }
import /test/commands/tool { expect_run, mistake_from, sigstep, with_samples }

const ratio = "block ratio(x: int) -> (y: real) \{\n  y = 1 / x\n}\n"

const circle = """
  block gain(x: real) -> (y: real) \{ y = 2 * x }
  block main(wanted: real) -> (command: real) \{
    command = gain(error)
    error = wanted - command
  }
  """

// The pitch at 10:08 would be 3 if the PI had kept its integral through the storm.
test "the turbine rides out a gust" with scenarios {
  stdout = """
    time,state,pitch,hot,report,too_warm
    10:00,parked,90,false,2,false
    10:01,producing,5,false,,
    10:02,producing,11,false,,
    10:03,storm,90,false,,false
    10:04,storm,90,false,21,
    10:05,parked,90,false,,
    10:06,producing,90,true,,true
    10:07,producing,90,true,,
    10:08,producing,0,false,12.4375,false

    """
  expect sigstep("run turbine.sig gust.csv --keep time --show too_warm") == CommandResult { stdout }
}

test "any block can be run, on standard input and with decimal commas" with scenarios {
  expect sigstep(
    "run turbine.sig - --block low_pass --decimal-comma",
    input: "x;gain\n1;0,5\n2;0,5",
  ) == CommandResult { stdout: "y\n1\n1,5\n" }
}

test "a loop is rejected with its path" with scenarios {
  stderr = """
    a.sig:3:3: feedback loop without a delay: command -> error -> gain#1.x -> gain#1.y -> command
        command = gain(error)
        ^
    a.sig:4: note: `error` needs `command` on the same tick
    a.sig:3: note: `gain#1.x` needs `error` on the same tick
    a.sig:1: note: `gain#1.y` needs `gain#1.x` on the same tick
    a.sig:3: note: `command` needs `gain#1.y` on the same tick

    """
  expect sigstep("run a.sig -", circle) == CommandResult { exit_code: 1, stderr }
}

test "a refused row ends the run, after the rows before it" with scenarios {
  expect sigstep("run a.sig -", ratio, input: "x\n2\n0\n4\n") == CommandResult {
    exit_code: 3,
    stdout: "y\n0.5\n",
    stderr: "standard input:3: the equation for `y` on line 2 divides by zero\n",
  }
}

test "a table that isn't UTF-8 is refused, with how to save it" with scenarios {
  // These have an ñ from Windows-1252, except the last, which is UTF-16.
  (input, line, stdout) = each(
    (concat(["x,a", [0xf1], "o\n2,1\n"]), 1, ""),
    (concat(["x,note\n2,\n4,a", [0xf1], "o"]), 3, "y\n0.5\n"),
    (concat(["x,note\n2,\"one\na", [0xf1], "o\"\n"]), 2, "y\n"),
    (concat([[0xff, 0xfe], "x\0\r\0\n\0"]), 1, ""),
  )
  stderr = "standard input:{line}: the data isn't valid UTF-8, so save the table as \"CSV UTF-8\"\n"
  expect sigstep("run a.sig -", ratio, input) == CommandResult { exit_code: 3, stdout, stderr }
}

test "a table that a spreadsheet saved as CSV UTF-8 is read" with scenarios {
  expect sigstep("run a.sig - --keep año", ratio, input: "\u{feff}x,año\r\n2,2027\r\n")
    == CommandResult { stdout: "año,y\n2027,0.5\n" }
}

test "something that isn't there exits with 2" with scenarios {
  expect sigstep("run a.sig none.csv", ratio)
    == CommandResult { exit_code: 2, stderr: "sigstep: \"none.csv\": no such file or folder\n" }
  expect sigstep("run a.sig - --block b", ratio)
    == CommandResult { exit_code: 2, stderr: "sigstep: there's no block `b`\n" }
  expect sigstep("run a.sig - --show z", ratio)
    == CommandResult { exit_code: 2, stderr: "sigstep: there's no signal `z`\n" }
}

test "a reader that goes away ends the tool with 141" with scenarios {
  with_samples(() => {
    process = start_command("run turbine.sig gust.csv")
    process.close_output()
    expect process.wait_for_exit(1m) == 141
  })
}

test "the step function is printed in C" with scenarios {
  result = sigstep("compile turbine.sig")
  expect result.exit_code == 0 and result.stdout.contains("int turbine_step(turbine_memory *memory")
  expect result.stdout.count("if (fresh)") == 1
  expect result.stdout.contains("} else if (was == turbine_storm) \{")
  expect not result.stdout.contains("turbine_multiply")
}

test "check shows what was inferred" with scenarios {
  stdout = """
    signal             type   exists                   memory
    wind               real   on every tick
    rotor              real   on every tick
    fresh              bool   on every tick
    gearbox            real   when fresh
    state              State  on every tick            last value
    pitch              real   on every tick
    hot                bool   on every tick
    report             real   when every#1.tick
    mean_wind          real   on every tick
    too_warm           bool   when fresh               last value
    wanted_pitch       real   on every tick
    was                State  on every tick
    low_pass#1.y       real   on every tick            first-tick flag, last value
    low_pass#2.y       real   when fresh               first-tick flag, last value
    pi#1.integral      real   when state is producing  last value
    condition@46       bool   on every tick
    every#1.count      int    on every tick            last value
    restart@39         bool   when state is producing
    picked_section@39  int    on every tick            last value

    """
  expect sigstep("check turbine.sig") == CommandResult { stdout }
}

test "inputs that C would spell alike are refused, but only by `compile`" with scenarios {
  equations = "block ctl(ω: real, v: real) -> (ratio: real) \{ ratio = 40 * ω / v }"
  stderr = """
    a.sig:1:20: the input `ω` and the input `v` would both be `v` in the C
      {equations}
                         ^
    a.sig:1: note: this is the other one

    """
  expect sigstep("compile a.sig", equations) == CommandResult { exit_code: 1, stderr }
  expect sigstep("run a.sig -", equations, input: "v,ω\n16,1.5\n8,0.5\n")
    == CommandResult { stdout: "ratio\n3.75\n2.5\n" }
  expect sigstep("check a.sig", equations).exit_code == 0
}

test "a clash in the C is reported at the later declaration" with scenarios {
  (equations, message) = each(
    (
      "block b(x: real) -> (power: real,\n  Power: real) \{ power = x; Power = 1000 * x }",
      "2:3: the output `power` and the output `Power` would both be `power`",
    ),
    (
      """
        modes Estado = Parado | marcha
        modes Freno = parado | suelto
        block b(e: Estado) -> (f: Freno) \{ f = if e is Parado then parado else suelto }
        """,
      "2:15: the mode `Parado` and the mode `parado` would both be `b_parado`",
    ),
    (
      "block b(x: real) -> (report: real?, has_report: bool) \{ report = x; has_report = x > 0 }",
      "1:37: the flag of the output `report` and the output `has_report` would both be `has_report`",
    ),
    (
      "block b(x: real) -> (has_y: bool, y: real?) \{ y = x; has_y = x > 0 }",
      "1:35: the output `has_y` and the flag of the output `y` would both be `has_y`",
    ),
    (
      "block b(long: int, long_2: int) -> (y: int) \{ y = long - long_2 }",
      "1:20: the input `long` and the input `long_2` would both be `long_2`",
    ),
    (
      "block b(long_2: int, long: int) -> (y: int) \{ y = long - long_2 }",
      "1:22: the input `long_2` and the input `long` would both be `long_2`",
    ),
  )
  expect mistake_from("compile a.sig", equations) == "a.sig:{message} in the C"
}

test "a name that only meets a reserved word or another group gets a number" with scenarios {
  equations = """
    block b(has_y: bool, long: bool, Año: bool) -> (y: bool?) \{
      ano = long and Año
      y = ano when has_y
    }
    """
  stdout = """
    // Made by sigstep from the block b. Change the equations, and not this file.
    // To get the numbers that `sigstep run` does, build it with -ffp-contract=off and no -ffast-math.
    #include <math.h>
    #include <stdbool.h>
    #include <stdint.h>

    typedef struct \{
      bool has_y;
      bool long_2;  // This is long.
      bool ano;  // This is Año.
    } b_inputs;

    typedef struct \{
      bool has_y_2;
      bool y;  // Only set if has_y_2.
    } b_outputs;

    typedef struct \{
      char unused;  // C has no empty structs.
    } b_memory;

    // Call this before the first tick.
    void b_reset(b_memory *memory) \{
      memory->unused = 0;
    }

    // Runs one tick, and returns 0. If a reading is invalid, or some arithmetic has no answer, it
    // changes nothing and returns the line of that input or equation.
    int b_step(b_memory *memory, const b_inputs *in, b_outputs *out) \{
      b_memory next = *memory;
      int fault = 0;
      bool has_y = 0;
      bool long_2 = 0;
      bool ano = 0;
      bool y = 0;
      bool ano_2 = 0;

      has_y = in->has_y;
      long_2 = in->long_2;
      ano = in->ano;
      ano_2 = long_2 && ano;
      if (has_y) \{
        y = ano_2;
      }

      if (fault) return fault;
      *memory = next;
      out->has_y_2 = has_y;
      if (out->has_y_2) out->y = y;
      return 0;
    }

    """
  expect sigstep("compile a.sig", equations) == CommandResult { stdout }
}

test "only the controller's own header has to suit the C" with scenarios {
  equations = """
    block inner(T: int, t: int) -> (Y: int, y: int) \{ Y = T; y = t }
    block outer(x: int) -> (z: int) \{ Z, X = inner(x, 1); z = Z + X }
    """
  expect sigstep("compile a.sig", equations).exit_code == 0
  expect sigstep("compile a.sig --block inner", equations).exit_code == 1
}

shared type FakeStderr { text: Text = "" }

FakeStderr is Stderr {
  fn write(edit self, bytes: [u8]) -> Stderr.write {
    @text.add(bytes.utf8_lossy())
    :done
  }
}

test "lost output is reported once and exits with 2, whatever else stops the run"
    with Env = FakeEnv.new(),
      Fs, Disk, FileInfo, FileControl = FakeDisk.new(),
      Stdin = FakeStdin.new([]),
      Stdout, Console = FakeStdout.new(),
      Stderr = FakeStderr {} {
  (ending, complaint) = each(
    ("", ""),
    ("0\n4\n", "divides by zero"),
    ("many\n", "its cell has `many`"),
    ("1,2\n", "the row has 2 cells"),
    ("\n4\n", "the row is empty"),
    ("\"4\n", "a quote isn't closed"),
  )
  (row_count, is_lost) = (each(0, 1, 3), each(false, true))
  Fs.files["ratio.sig"] = copy ratio.bytes
  Env.arguments = ["run", "ratio.sig", "-"]
  Stdin.input = concat(["x\n", "2\n".repeat(row_count), ending])
  Stdout.lost = is_lost

  expect main() == if is_lost { 2 } else if ending == "" { 0 } else { 3 }
  expect Stderr.text.count("standard output") == if is_lost { 1 } else { 0 }
  expect Stderr.text.contains(complaint)
  if not is_lost { expect Stdout.out == "y\n{"0.5\n".repeat(row_count)}".bytes }
}

test "a table that can't be read doesn't hide lost output"
    with Env = FakeEnv.new(),
      Fs, Disk, FileInfo, FileControl = FakeDisk.new(),
      Stdin = FakeStdin.new("x\n2\n"),
      Stdout, Console = FakeStdout { lost: true },
      Stderr = FakeStderr {} {
  Fs.files["ratio.sig"] = copy ratio.bytes
  Env.arguments = ["run", "ratio.sig", "-"]
  Stdin.read_into.answer_next(:failed(:denied))
  expect main() == 2
  expect Stderr.text.lines().map(line => Text(line.split('"').get(1) else ""))
    == ["standard input", "standard output"]
}

test "a timer doesn't add up separate gusts" with scenarios {
  equations = """
    block count(x: real) -> (n: int) \{ n = prev(n, 0) + 1 }
    block b(wind: real) -> (trip: bool, calm: int?) \{
      when wind > 25 afresh \{
        trip = count(wind) >= 3
      } else \{
        trip = false
        calm = count(wind)
      }
    }
    """
  expect_run(
    equations,
    "wind 26 27 10 26 11 26 27 28",
    "trip,calm false, false, false,1 false, false,2 false, false, true,",
  )
}

test "yesterday's energy can be reported on the tick of its restart" with scenarios {
  equations = """
    block change(x: int) -> (d: int) \{ d = x - prev(x, 0) }
    block b(restart: bool, power: int) -> (energy: int, step: int, afresh: int, yesterday: int?) \{
      restart on restart \{
        energy = prev(energy, 0) + power
        step = power - prev(power, 0)
        afresh = change(power)
      }
      yesterday = prev(energy, 0) when restart
    }
    """
  expect_run(
    equations,
    "restart,power 0,5 0,7 1,10 0,1 1,2 1,3",
    "energy,step,afresh,yesterday 5,5,5, 12,2,2, 10,3,10,12 11,-9,-9, 2,1,2,11 3,1,3,2",
  )
}

test "a paused block doesn't miss a restart, but a paused `restart` does" with scenarios {
  equations = """
    block total(x: int) -> (sum: int) \{ sum = prev(sum, 0) + x }
    block b(clear: bool, on: bool, x: int) -> (a: int?, inside: int, outside: int, z: int?) \{
      restart on clear \{
        when on \{ a = total(x) }
        inside = hold(a, -1)
      }
      outside = hold(a, -1)
      when on \{
        restart on clear \{ z = total(x) }
      }
    }
    """
  expect_run(
    equations,
    "clear,on,x 0,1,1 0,1,2 0,0,4 1,0,8 0,0,16 0,1,32 0,1,64 1,1,128",
    "a,inside,outside,z 1,1,1,1 3,3,3,3 ,3,3, ,-1,3, ,-1,3, 32,32,32,35 96,96,96,99 128,128,128,128",
  )
}

test "a block that restarts itself can be restarted from outside" with scenarios {
  equations = """
    block total(x: int) -> (sum: int) \{ sum = prev(sum, 0) + x }
    block batch(x: int) -> (n: int) \{
      restart on prev(n, 0) >= 10 \{ n = total(x) }
    }
    block b(clear: bool, x: int) -> (p: int, q: int) \{
      restart on clear \{ p = batch(x) }
      q = batch(x)
    }
    """
  expect_run(
    equations,
    "clear,x 0,4 0,4 0,4 0,4 1,4 0,4 0,4 0,4",
    "p,q 4,4 8,8 12,12 4,4 4,8 8,12 12,4 4,8",
  )
}

test "a pitch that several modes share doesn't jump" with scenarios {
  equations = """
    block b(storm: bool, go: bool) -> (pitch: int, running: int?, idle: int?) \{
      when storm \{
        pitch = 80
      } else when go afresh \{
        running = prev(running, 0) + 1
        pitch = prev(pitch, 90) - 10
      } else afresh \{
        idle = prev(idle, 0) + 1
        pitch = prev(pitch, 90) + 1
      }
    }
    """
  expect_run(
    equations,
    "storm,go 0,1 0,1 1,1 0,1 0,0 0,0 1,0 0,0 0,1",
    "pitch,running,idle 80,1, 70,2, 80,, 70,1, 71,,1 72,,2 80,, 81,,1 71,1,",
  )
}

test "a slow thermometer's gaps restart nothing" with scenarios {
  equations = """
    block count(x: real) -> (n: int) \{ n = prev(n, 0) + 1 }
    block b(fresh: bool, temp: real when fresh) -> (hot: int?, since_cool: int) \{
      when temp > 80 afresh \{ hot = count(temp) }
      restart on temp <= 80 \{ since_cool = prev(since_cool, -1) + 1 }
    }
    """
  expect_run(
    equations,
    "fresh,temp 1,85 0, 1,90 1,70 0, 0, 1,81 0, 1,82",
    "hot,since_cool 1,0 ,1 2,2 ,0 ,1 ,2 1,3 ,4 2,5",
  )
}

test "a block with an `afresh` section can be paused, and restarted" with scenarios {
  equations = """
    block streak(c: bool) -> (n: int) \{
      when c afresh \{ k = prev(k, 0) + 1; n = k } else \{ n = 0 }
    }
    block b(on: bool, high: bool) -> (always: int, resumed: int?, renewed: int?) \{
      always = streak(high)
      when on \{ resumed = streak(high) }
      when on afresh \{ renewed = streak(high) }
    }
    """
  expect_run(
    equations,
    "on,high 1,1 1,1 0,0 0,1 1,1 1,0 0,1 1,1",
    "always,resumed,renewed 1,1,1 2,2,2 0,, 1,, 2,3,1 0,0,0 1,, 2,1,1",
  )
}

test "a loop through a restart's condition is rejected with its path" with scenarios {
  equations = """
    block b(x: int) -> (n: int) \{
      full = n >= 10
      restart on full \{ n = prev(n, 0) + x }
    }
    """
  stderr = """
    a.sig:3:21: feedback loop without a delay: n -> full -> n
        restart on full \{ n = prev(n, 0) + x }
                          ^
    a.sig:2: note: `full` needs `n` on the same tick
    a.sig:3: note: `n` needs `full` on the same tick

    """
  expect sigstep("check a.sig", equations) == CommandResult { exit_code: 1, stderr }
}

test "calm ticks between a thermometer's readings restart the gust timer" with scenarios {
  equations = """
    block b(wind: real, fresh: bool, gearbox: real when fresh) -> (gust: int?, hot: int?) \{
      when wind > 25 afresh \{
        gust = prev(gust, 0) + 1
      } else when gearbox > 80 afresh \{
        hot = prev(hot, 0) + 1
      }
    }
    """
  expect_run(
    equations,
    "wind,fresh,gearbox 30,0, 30,0, 10,0, 30,0, 10,1,90 10,0, 10,1,90",
    "gust,hot 1, 2, , 1, ,1 , ,2",
  )
}

test "a moving mean drops the reading that leaves its window" with scenarios {
  equations = """
    const window = 4

    block b(wind: real) -> (mean: real) \{
      sum = prev(sum, 0) + wind - prev(wind, 0, window)
      mean = sum / window
    }
    """
  expect_run(equations, "wind 4 8 12 16 2 6", "mean 1 3 6 10 9.5 9")
}

test "a dead time can be tuned down to nothing" with scenarios {
  equations = """
    const dead_time = 0

    block b(x: int) -> (now: int, one: int, three: int, echo: int) \{
      now = prev(x, -1, dead_time)
      one = prev(x, -1, 1)
      three = prev(x, 10 * x, 3)
      echo = prev(echo, 0, 2) + x
    }
    """
  expect_run(
    equations,
    "x 1 2 3 4 5",
    "now,one,three,echo 1,-1,10,1 2,1,20,2 3,2,30,4 4,3,1,6 5,4,2,9",
  )
}

test "looking back skips the ticks when a signal is absent or its block is paused" with scenarios {
  equations = """
    block late(x: int) -> (y: int) \{
      y = prev(x, 0, 2)
    }

    block b(x: int, fresh: bool, t: int when fresh) -> (slow: int?, outer: int?, paused: int?) \{
      slow = prev(t, 0, 2)
      when fresh \{
        outer = prev(x, 0, 2)
        paused = late(x)
      }
    }
    """
  expect_run(
    equations,
    "x,fresh,t 1,1,70 2,0, 3,1,71 4,0, 5,0, 6,1,72 7,1,73",
    "slow,outer,paused 0,0,0 ,, 0,1,0 ,, ,, 70,4,1 71,5,3",
  )
}

test "a restart hides a history from inside its section, but not from outside" with scenarios {
  equations = """
    block b(x: int, clear: bool) -> (inside: int, outside: int) \{
      restart on clear \{
        own = 10 * x
        inside = prev(own, -1, 2)
      }
      outside = prev(own, -1, 2)
    }
    """
  expect_run(
    equations,
    "x,clear 1,0 2,0 3,0 4,1 5,0 6,0",
    "inside,outside -1,-1 -1,-1 10,10 -1,20 -1,30 40,40",
  )
}

test "a wrong number of ticks is reported with its place" with scenarios {
  (inputs, good, bad) = each(("x: real", "1000", "1001"), ("x: real, n: int", "2", "n"))
  equations = """
    block b({inputs}) -> (y: real, z: real) \{
      y = prev(x, 0, {good})
      z = prev(x, 0, {bad})
    }
    """
  stderr = """
    a.sig:3:18: the number of ticks has to be an int from 0 to 1000, written as a number or a constant's name
        z = prev(x, 0, {bad})
                       ^

    """
  expect sigstep("check a.sig", equations) == CommandResult { exit_code: 1, stderr }
}

test "check shows how many values a signal keeps, if that's more than one" with scenarios {
  equations = """
    block b(wind: real, one: int, now: int) -> (y: real) \{
      y = prev(wind, 0) + prev(wind, wind, 600) + prev(one, 0, 1) + prev(now, 0, 0)
    }
    """
  stdout = """
    signal  type  exists         memory
    wind    real  on every tick  last 600 values
    one     int   on every tick  last value
    now     int   on every tick
    y       real  on every tick

    """
  expect sigstep("check a.sig", equations) == CommandResult { stdout }
}

test "a decimal comma in `prev` is refused, and isn't taken for a delay" with scenarios {
  stderr = """
    a.sig:2:19: this could be a decimal comma, so write `0.5` for a real or `0, 5` for a delay
        y = prev(wind, 0,5)
                        ^

    """
  equations = "block b(wind: real) -> (y: real) \{\n  y = prev(wind, 0,5)\n}\n"
  expect sigstep("run a.sig -", equations, input: "wind\n1\n2\n3\n4\n5\n6\n7\n")
    == CommandResult { exit_code: 1, stderr }
}

test "no other comma in `prev` needs a space" with scenarios {
  equations = """
    const two = 2
    const w0 = 9
    block b(wind: real) -> (half: real, late: real, by_name: real, from_name: real, least: real) \{
      half = prev(wind,0.5)
      late = prev(wind,0, 2)
      by_name = prev(wind,0,two)
      from_name = prev(wind,w0,2)
      least = prev(wind, min(7,8), 3)
    }
    """
  expect_run(
    equations,
    "wind 1 2 3 4",
    "half,late,by_name,from_name,least 0.5,0,0,9,7 1,0,0,9,7 2,1,1,1,7 3,2,2,2,1",
  )
}

fn with_gusts(more: Str) -> Text {
  """
    block gusts(wind: real, fresh: bool) -> (alarm: bool?, peak: real?) \{
      high = wind > 25
      alarm = high when fresh
      peak = wind when high
    }
    block b(wind: real, fresh: bool) -> (alarm: bool?, peak: real?) \{
      alarm, peak = gusts(wind, fresh)
      {more}
    }
    """
}

test "check doesn't name a rate by a copy that may be absent" with scenarios {
  stdout = """
    signal  type  exists             memory
    wind    real  on every tick
    fresh   bool  on every tick
    alarm   bool  when fresh
    peak    real  when gusts#1.high

    """
  expect sigstep("check a.sig", with_gusts("")) == CommandResult { stdout }
}

test "a message doesn't name a rate by a copy that may be absent" with scenarios {
  expect mistake_from("check a.sig", with_gusts("excess = peak - (25 when alarm)"))
    == "a.sig:8:17: this mixes a value that exists when gusts#1.high with one that exists when fresh and alarm"
}

test "a Spanish spreadsheet's bools are read, and are kept as they're written" with scenarios {
  equations = """
    block b(on: bool, x: real) -> (off: bool, y: real) \{
      off = not on
      y = if on then x else 0
    }
    """
  input = "on;x\nVERDADERO;1,5\nFALSO;2,5\nVerdadero;3,5\ntrue;4,5\n"
  stdout = "on;off;y\nVERDADERO;false;1,5\nFALSO;true;0\nVerdadero;false;3,5\ntrue;false;4,5\n"
  expect sigstep("run a.sig - --decimal-comma --keep on", equations, input)
    == CommandResult { stdout }
}

test "a mode may be named `falso`, and a part of `verdadero` is no bool" with scenarios {
  equations = """
    modes Aviso = cierto | falso
    block b(on: bool, aviso: Aviso) -> (off: bool, visto: Aviso) \{
      off = not on
      visto = aviso
    }
    """
  input = "on,aviso\nfalso,falso\nverdadero,cierto\nVERDAD,falso\n"
  expect sigstep("run a.sig -", equations, input) == CommandResult {
    exit_code: 3,
    stdout: "off,visto\ntrue,falso\nfalse,cierto\n",
    stderr: "standard input:4: `on` needs bool, but its cell has `VERDAD`\n",
  }
}

fn double_with(modes: Str) -> Text {
  "modes {modes}\n\nblock double(x: real) -> (y: real) \{\n  y = 2 * x\n}\n"
}

test "a mode or a kind of mode that meets a name in C's headers gets a number" with scenarios {
  (modes, declaration) = each(
    ("Fase = R | S | T", "typedef enum \{ double_r, double_s, double_t_2 } double_fase;"),
    ("T = cold | hot", "typedef enum \{ double_cold, double_hot } double_t_2;"),
  )
  c = sigstep("compile a.sig", double_with(modes))
  expect c.exit_code == 0 and c.stdout.lines()[6] == declaration
}

test "a mode that's numbered past a name in C's headers can clash with another" with scenarios {
  expect mistake_from("compile a.sig", double_with("Fase = T | T_2"))
    == "a.sig:1:18: the mode `T` and the mode `T_2` would both be `double_t_2` in the C"
}

// Each command, on the files in examples/.
import server/scenarios { CommandResult }
import ./tool { sigstep }

const meter: Str = embed "../../examples/meter.sig"
const meter_readings: Str = embed "../../examples/meter.csv"
const readme: Str = embed "../../README.md"

fn is_in_readme(text: Str) -> Bool {
  readme.contains("\n\n{text.lines().map(line => "    {line}\n").join("")}\n")
}

test "the README's first example runs as it's shown" with scenarios {
  stdout = "energy\n10\n35\n\"\"\n50\n"
  expect sigstep("run a.sig -", meter, meter_readings) == CommandResult { stdout }
  expect is_in_readme(meter) and is_in_readme(meter_readings) and is_in_readme(stdout)
}

// The pitch at 10:08 would be 3 if the PI had kept its integral through the storm.
test "the turbine rides out a gust" with scenarios {
  stdout = """
    time,state,pitch,hot,report,too_warm
    10:00,parked,90,false,2,false
    10:01,producing,5,false,,
    10:02,producing,11,false,,
    10:03,storm,90,false,,false
    10:04,storm,90,false,21,
    10:05,parked,90,false,,
    10:06,producing,90,true,,true
    10:07,producing,90,true,,
    10:08,producing,0,false,12.4375,false

    """
  expect sigstep("run turbine.sig gust.csv --keep time --show too_warm") == CommandResult { stdout }
}

test "any block can be run, on standard input and with decimal commas" with scenarios {
  expect sigstep(
    "run turbine.sig - --block low_pass --decimal-comma",
    input: "x;gain\n1;0,5\n2;0,5",
  ) == CommandResult { stdout: "y\n1\n1,5\n" }
}

test "check shows what was inferred" with scenarios {
  stdout = """
    signal             type   exists                   memory
    wind               real   on every tick
    rotor              real   on every tick
    fresh              bool   on every tick
    gearbox            real   when fresh
    state              State  on every tick            last value
    pitch              real   on every tick
    hot                bool   on every tick
    report             real   when every#1.tick
    mean_wind          real   on every tick
    too_warm           bool   when fresh               last value
    wanted_pitch       real   on every tick
    was                State  on every tick
    low_pass#1.y       real   on every tick            first-tick flag, last value
    low_pass#2.y       real   when fresh               first-tick flag, last value
    pi#1.integral      real   when state is producing  last value
    condition@46       bool   on every tick
    every#1.count      int    on every tick            last value
    restart@39         bool   when state is producing
    picked_section@39  int    on every tick            last value

    """
  expect sigstep("check turbine.sig") == CommandResult { stdout }
}

test "the step function is printed in C" with scenarios {
  result = sigstep("compile turbine.sig")
  expect result.exit_code == 0 and result.stdout.contains("int turbine_step(turbine_memory *memory")
  expect result.stdout.count("if (fresh)") == 1
  expect result.stdout.contains("} else if (was == turbine_storm) \{")
  expect not result.stdout.contains("turbine_multiply")
}

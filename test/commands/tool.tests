// Helpers that run the real main on a simulated machine.
import server/scenarios { CommandResult, run_command }
import /src/main

const turbine: [u8] = embed "../../examples/turbine.sig"
const gust: [u8] = embed "../../examples/gust.csv"

// This faults when x is 0.
pub const ratio = "block ratio(x: int) -> (y: real) \{\n  y = 1 / x\n}\n"

pub fn with_samples(scene: fn()) {
  scenarios.run(main.main, autostart: false, () => {
    scenarios.write_file("turbine.sig", turbine)
    scenarios.write_file("gust.csv", gust)
    scene()
  })
}

// Runs one command on a new machine, which has the samples, and the equations in a.sig.
pub fn sigstep(command: Str, equations: Str = "", input: [u8] = []) -> CommandResult {
  var outcome: CommandResult? = none
  with_samples(() => {
    scenarios.write_file("a.sig", equations)
    outcome = run_command(command, input)
  })

  outcome else panic("the scene has run")
}

// The rows of both tables are written with spaces between them.
pub fn expect_run(equations: Str, readings: Str, results: Str) {
  expect sigstep("run a.sig -", equations, "{readings.replace(" ", "\n")}\n")
    == CommandResult { stdout: "{results.replace(" ", "\n")}\n" }
}

// Expects the command to refuse the equations, and returns the first line of its report.
pub fn mistake_from(command: Str, equations: Str) -> Text {
  refusal = sigstep(command, equations)
  expect refusal.exit_code == 1 and refusal.stdout == ""
  refusal.stderr.lines()[0]
}

// The command line. Only this module reads files and prints.
import cli
import io
import ./c_file { c_file }
import ./compiler { UnknownBlock, compile }
import ./problems { Problem }
import ./replay { Layout, Replay, TableProblem }
import ./soundness { is_sound }
import ./step { Function }
import ./summary { summary }

// Compiles equations over signals into one step function.
data Options {
  block: Text?,  // the block to compile (by default, the file's last)
  command: Action,
}

type Action =
  | check(equations: cli.File)  // show each signal's type, rate and memory
  | compile(equations: cli.File)  // print the step function in C
  | run(equations: cli.File, readings: cli.FileOrDash, RunOptions)  // run against a CSV table

data RunOptions {
  show: List<Text>,     // also print this signal
  keep: List<Text>,     // copy this column of the table, such as a time
  decimal_comma: Bool,  // read and write 1,5;2,5 in place of 1.5,2.5
}

Options is cli.Cli { block as "--block NAME", command as "COMMAND" }
RunOptions is cli.Cli { show as "--show SIGNAL", keep as "--keep COLUMN" }

// The ways that a command can fail. Each holds the message for the user.
type Failure = bad_equations(Text) | bad_request(Text) | bad_row(Text)

fn main() -> u8 {
  // These codes say that all that was printed got written, which `with_stdout` only confirms by
  // returning.
  claim if result == 0 or result == 3 { io.with_stdout never failed }
  claim never uses Stdout except [io.with_stdout, cli.read, cli.report]

  options = cli.read<Options>("sigstep") catch e { return cli.report(e) }
  perform(options) catch failure {
    return match failure {
      io.Error(e) => report(2, "sigstep: {e}")
      Failure(it) => it.report()
    }
  }

  0
}

fn Failure.report(self) -> u8 {
  match self {
    :bad_equations(message) => report(1, message)
    :bad_request(message) => report(2, "sigstep: {message}")
    :bad_row(message) => report(3, message)
  }
}

fn report(exit_code: u8, message: Str) -> u8 {
  io.print_error(message)
  exit_code
}

fn perform(options: Options) {
  file = options.command.equations()
  source = io.read_text(file.path())
  {
    function = compile(source, options.block)
    match options.command {
      :check(_) => print(summary(function))
      :compile(_) => print(c_file(function))
      :run(_, readings, run_options) => run(function, readings, run_options)
    }
  } catch e {
    match e {
      Problem(problem) => fail Failure.bad_equations(problem.report("{file.path()}", source))
      UnknownBlock(unknown) => fail Failure.bad_request("there's no block `{unknown.name}`")
      else => fail e
    }
  }
}

fn Action.equations(self) -> read cli.File {
  match self {
    :check(file) | :compile(file) | :run(file, _, _) => file
  }
}

fn print(text: Str) { io.with_stdout(add => add(text)) }

// Rows are printed as they're read, so a table can be any length.
fn run(function: Function, readings: cli.FileOrDash, options: RunOptions) {
  proved require is_sound(function)

  shown = options.show.map(name => {
    Size(
      function.signals.find_where(signal => signal.name == name)
        else fail Failure.bad_request("there's no signal `{name}`")
    )
  })

  layout = Layout {
    kept_columns: options.keep,
    shown_signals: function.outputs + shown,
    decimal_comma: options.decimal_comma,
  }

  // `with_stdout` doesn't look for lost output if its closure fails, so a failure waits in `stop`.
  var replay = Replay.new(function, layout), stop: Failure? = none
  io.with_stdout(add => {
    {
      io.reader_or_stdin(readings.path()).each_line(line => {
        add(replay.add_line(line)) catch io.Error(_) { fail OutputLost {} }
      })

      replay.finish()
    } catch e {
      name = if readings.path() is some(path) { "{path}" } else { "standard input" }
      stop = match e {
        TableProblem(problem) => :bad_row("{name}:{problem.line}: {problem.message}")
        io.Error(unreadable) => :bad_request("{unreadable}")
        OutputLost(_) => none
      }
    }
  }) catch lost {
    if stop is some(failure) { _ = failure.report() }
    fail lost
  }

  if stop is some(failure) { fail failure }
}

// Ends the reading of a table. `with_stdout` then fails with the reason.
data OutputLost {}

// Builds the C for many controllers with a real C compiler, and checks on every tick that it gives
// just what the machine does: the same values, the same absences and the same faults. For made-up
// programs the values come from the model, since the machine and the C share the compiler's passes.
import exec
import io
import random { Rng }
import tasks
import /src/audit { passes_audit }
import /src/c_file { c_file, names_of }
import /src/compiler { compile }
import /src/machine { initial_memory, run_tick }
import /src/soundness { is_sound }
import /src/step { Function }
import /src/values { Type, Value }
import ./arithmetic { Answer }
import ./edges { draw_ticks, edge_values }
import ./listing { Listing, is_in_model }
import ./model { Model }
import ./programs { make_program }

const turbine: Str = embed "../examples/turbine.sig"

// Names that mean something to C, a block with no inputs or memory, and formulas tested for modes.
const awkward: List<Text> = [
  """
    modes inputs = step | fail | NAN
    block int(double: real, in: bool, I: int when in, has_out: int, año: inputs) -> (out: real?, i: bool, fault: inputs) \{
      sqrt = sqrt(abs(double)); memory = prev(memory, I) + (has_out when in)
      out = sqrt + memory when in; i = año != NAN; fault = prev(año, fail)
    }
    """,
  "block none() -> (y: int) \{ y = -9223372036854775807 - 1; unused = 1 }",
  """
    modes M = off | low | high
    block f(a: bool, m: M) -> (y: bool, z: bool) \{
      y = not (if prev(m, m) is off | high then m else low) is low | high
      slow = m when a; z = hold(slow, low) is low == a
    }
    """,
  """
    modes M = off | on
    block f(restart_3: bool, m: M) -> (y: int, z: int) \{
      restart on m is off | on \{ y = prev(y, 0) + 1 }
      restart on not m is off | on \{ z = prev(z, 0) + 1 }
    }
    """,
]

// The longest delays, of every type, with a restart that comes after the rings have gone around.
const long_delays = """
  modes M = off | low | high
  block f(a: bool, i: int, x: real when a, m: M) -> (b: bool, j: int, y: real?, end: M) \{
    b = prev(a, true, 1000); y = prev(x, -x, 1000) - prev(x, 0, 2); end = prev(m, high, 999)
    past_i = prev(past_i, 0) + 1
    restart on past_i == 1234 \{ own = i; j = prev(own, i, 1000) + prev(own, 7) + prev(i, 0, 3) }
  }
  """

// Each is tried on ints, on reals and on one of each.
const formulas = """
  a + b; a - b; a * b; a / b; -a; abs(a); min(a, b); max(a, b); sqrt(a); floor(a); a < b; a <= b
  a > b; a >= b; a == b; a != b; 1 / (a * b); min(a * b, 1); sqrt(a * b) * 0; (a + b) * (a - b) / 3
  b != 0 and a / b > 1; b == 0 or a / b > 1; if b == 0 then 0 else a / b; prev(a, b) * b
  """

data Trial { function: Function, rows: List<Row> }

// What one tick should do. If it faults on some line, it has no signals.
data Row { readings: List<Answer?>, fault_line: Int = 0, signals: Map<Text, Answer> = Map() }

fn machine_trial(function: Function, ticks: [List<Value?>]) -> Trial {
  proved require is_sound(function)

  var memory = initial_memory(function), rows = List<Row>()
  for readings in ticks {
    var row = Row { readings: readings.map(reading => reading.map(Answer.of)) }
    values = run_tick(function, edit memory, readings) catch stop {
      :arithmetic(_, _, line) = stop else panic("every input has a reading")
      row.fault_line = line
      List<Value?>()
    }

    for index, value in values {
      if value is some(present) {
        row.signals[function.signals[index].name] = Answer.of(present)
      }
    }

    rows.push(row)
  }

  Trial { function: copy function, rows }
}

// Only the line of a fault is the machine's. All of the controller's own signals are made outputs,
// so that a slip needn't reach y to be seen.
fn model_trial(seed: Int) -> Trial {
  program = make_program(seed, is_careless: false)
  listing = Listing.of(program, seed)
  var trial = machine_trial(compile(listing.source), draw_ticks(seed))
  var model = Model(program, listing)
  for edit row in trial.rows {
    wanted = model.tick(row.readings) catch _ { panic("seed {seed} mixes rates") }
    if wanted.faults.is_empty() != (row.fault_line == 0) {
      panic("the model and the machine differ on a fault, with seed {seed}")
    }

    if wanted.faults.is_empty() { row.signals = wanted.signals }
  }

  for index, signal in copy trial.function.signals {
    if signal.owner == 0 and signal.role is :local and is_in_model(signal.name) {
      trial.function.outputs.push(index)
      trial.function.signals[index].may_be_absent = true
    }
  }

  trial
}

fn edge_trial(formula: Str, a: Type, b: Type) -> Trial {
  inputs = "a: {a.spelling([])}, b: {b.spelling([])}"
  header = "block f({inputs}) -> (y: "
  body = ", count: int) \{\ncount = prev(count, 0) + 1\ny = {formula}\n}"
  function = compile("{header}bool{body}") catch _ {
    compile("{header}int{body}") catch _ { compile("{header}real{body}") }
  }

  machine_trial(
    function,
    edge_values(a).flat_map(first => edge_values(b).map(second => pair(first, second))),
  )
}

fn pair(first: Value, second: Value) -> List<Value?> { [first, second] }

fn random_trial(source: Str, count: Size, edit rng: Rng) -> Trial {
  function = compile(source)
  ticks = List.filled_by(
    count,
    _ => function.inputs.map(input => match function.signals[input].kind {
      :bool => Value.bool(rng.chance(0.6))
      :int => :int(rng.between(-9, 99))
      :real =>
        :real(rng.float() * if function.signals[input].name == "wind" { 40.0 } else { 120.0 })
      :mode(family) => :mode(family, rng.below(function.modes[family].cases.size))
    }),
  )
  machine_trial(function, ticks.map(readings => readings.map(it => some(it))))
}

// The controller's C, and a function that checks it against a table of the rows.
fn Trial.in_c(self, name: Str) -> Text {
  function = Function { ..@function, name }
  if not passes_audit(function) { panic("more outputs and a new name leave it sound") }

  names = names_of(function)
  prefix = names.prefix
  var rows = List<Text>(), comparisons: List<Text> = []
  for row in @rows {
    var outputs = List<Text>()
    for output in function.outputs {
      value = row.signals.get(function.signals[output].name)
      if names.presence_flags.has(output) { outputs.push("{value is not none}") }
      outputs.push(c_value(value))
    }

    inputs = if row.readings.is_empty() { "0" } else { row.readings.map(c_value).join(", ") }
    rows.push("\{\{{inputs}}, \{{outputs.join(", ")}}, {row.fault_line}}")
  }

  for output in function.outputs {
    if names.presence_flags.get(output) is some(flag) { comparisons.push(flag) }
    comparisons.push(names.signals[output])
  }

  """
    {c_file(function)}
    static void check_{prefix}(void) \{
      static const struct \{ {prefix}_inputs in; {prefix}_outputs out; int fault; } rows[] = \{
        {rows.join(",\n")}
      };
      {prefix}_memory memory;
      {prefix}_reset(&memory);
      for (int tick = 0; tick < {rows.size}; tick++) \{
        {prefix}_outputs out = \{0};
        assert({prefix}_step(&memory, &rows[tick].in, &out) == rows[tick].fault);
        {comparisons.map(field => "assert(out.{field} == rows[tick].out.{field});").join("\n")}
      }
    }
    """
}

fn c_value(value: Answer?) -> Text {
  match value {
    none => "0"
    some(:truth(truth)) => "{truth}"
    some(:mode(case)) => "{case}"
    some(number) => number.written()
  }
}

fn trials() -> List<Trial> {
  var rng = random.new(1), all = List<Trial>()
  all.push(random_trial(turbine, 2000, edit rng))
  for source in awkward { all.push(random_trial(source, 50, edit rng)) }
  all.push(random_trial(long_delays, 2500, edit rng))
  for seed in 0..100 { all.push(model_trial(seed)) }

  for formula in formulas.replace("\n", ";").split(';') {
    for (a, b) in [(Type.int, Type.int), (:real, :real), (:int, :real)] {
      all.push(edge_trial(formula, a, b))
    }
  }

  for formula in ["a div b", "a mod b"] { all.push(edge_trial(formula, :int, :int)) }

  all
}

// The trials are dealt out among a few files, which are built at the same time.
const file_count = 4

fn main() {
  var texts = List.filled<Text>(file_count, "#include <assert.h>\n")
  var calls = List.filled<Text>(file_count, "")
  for index, trial in trials() {
    texts[index % file_count] += "{trial.in_c("trial{index}")}\n"
    calls[index % file_count] += "check_trial{index}();\n"
  }

  _ = tasks.map(List.filled_by(file_count, it => it), file => {
    folder: Path = "./part{file}"
    io.make_folders(folder)
    io.save("{folder}/trials.c", "{texts[file]}int main(void) \{\n{calls[file]}}\n")
    _ = exec.output(
      "cc -std=c99 -pedantic -Wall -Wextra -Werror -O0 -ffp-contract=off -fsanitize=undefined,float-cast-overflow -fno-sanitize-recover=all trials.c -o trials -lm",
      exec.Start { folder: folder.any_links() },
      timeout: 10m,
    )
    built: Path = "{folder}/trials"
    exec.output("{built.any_links()}", timeout: 1m)
  })
}

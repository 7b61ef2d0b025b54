// Builds the C for many controllers with a real C compiler, and checks on every tick that it gives
// just what the machine does: the same values, the same absences and the same faults.
import exec
import io
import random { Rng }
import /src/c_expressions { ExprWriter }
import /src/c_file { c_file, names_of }
import /src/compiler { compile }
import /src/machine { initial_memory, run_tick }
import /src/soundness { is_sound }
import /src/step { Function }
import /src/values { Type, Value }
import ./edges { edge_values }
import ./listing { Listing }
import ./programs { make_program }

const turbine: Str = embed "../examples/turbine.sig"

// Names that mean something to C, and a block with no inputs or memory.
const awkward: List<Text> = [
  """
    modes inputs = step | fail | NAN
    block int(double: real, in: bool, I: int when in, i: int, año: inputs) -> (out: real?, has_out: bool, fault: inputs) \{
      sqrt = sqrt(abs(double)); memory = prev(memory, I) + (i when in)
      out = sqrt + memory when in; has_out = año != NAN; fault = prev(año, fail)
    }
    """,
  "block none() -> (y: int) \{ y = -9223372036854775807 - 1; unused = 1 }",
]

// Each is tried on ints, on reals and on one of each.
const formulas = """
  a + b; a - b; a * b; a / b; -a; abs(a); min(a, b); max(a, b); sqrt(a); floor(a); a < b; a <= b
  a > b; a >= b; a == b; a != b; 1 / (a * b); min(a * b, 1); sqrt(a * b) * 0; (a + b) * (a - b) / 3
  b != 0 and a / b > 1; b == 0 or a / b > 1; if b == 0 then 0 else a / b; prev(a, b) * b
  """

type Trial { function: Function, ticks: List<List<Value>> }
  claim is_sound(@function)

fn edge_trial(formula: Str, a: Type, b: Type) -> Trial {
  inputs = "a: {a.spelling([])}, b: {b.spelling([])}"
  header = "block f({inputs}) -> (y: "
  body = ", count: int) \{\ncount = prev(count, 0) + 1\ny = {formula}\n}"
  function = compile("{header}bool{body}") catch _ {
    compile("{header}int{body}") catch _ { compile("{header}real{body}") }
  }

  Trial {
    function,
    ticks: edge_values(a).flat_map(first => edge_values(b).map(second => pair(first, second))),
  }
}

fn pair(first: Value, second: Value) -> List<Value> { [first, second] }

fn random_trial(source: Str, count: Size, edit rng: Rng) -> Trial {
  function = compile(source)
  ticks = List.filled_by(
    count,
    _ => function.inputs.map(input => match function.signals[input].kind {
      :bool => Value.bool(rng.chance(0.6))
      :int => :int(rng.between(-9, 99))
      :real =>
        :real(rng.float() * if function.signals[input].name == "wind" { 40.0 } else { 120.0 })
      :mode(family) => :mode(family, rng.below(function.modes[family].cases.size))
    }),
  )
  Trial { function, ticks }
}

// The controller's C, and a function that checks it against tables of what the machine did.
fn Trial.in_c(self, name: Str) -> Text {
  function = Function { ..@function, name }
  names = names_of(function)
  (writer, prefix) = (ExprWriter.new(function, names), names.prefix)
  var memory = initial_memory(function), rows = List<Text>(), comparisons: List<Text> = []
  for readings in @ticks {
    var fault = 0, outputs = List<Text>()
    signals = run_tick(@function, edit memory, readings.map(it => some(it))) catch stop {
      :arithmetic(_, _, line) = stop else panic("every input has a reading")
      fault = line
      List.filled<Value?>(function.signals.size, none)
    }

    for output in function.outputs {
      if names.presence_flags.has(output) { outputs.push("{signals[output] is not none}") }
      outputs.push(if signals[output] is some(value) { writer.literal(value) } else { "0" })
    }

    inputs = if readings.is_empty() {
      "0"
    } else {
      readings.map(it => writer.literal(it)).join(", ")
    }

    rows.push("\{\{{inputs}}, \{{outputs.join(", ")}}, {fault}}")
  }

  for output in function.outputs {
    if names.presence_flags.get(output) is some(flag) { comparisons.push(flag) }
    comparisons.push(names.signals[output])
  }

  """
    {c_file(function)}
    static void check_{prefix}(void) \{
      static const struct \{ {prefix}_inputs in; {prefix}_outputs out; int fault; } rows[] = \{
        {rows.join(",\n")}
      };
      {prefix}_memory memory;
      {prefix}_reset(&memory);
      for (int tick = 0; tick < {rows.size}; tick++) \{
        {prefix}_outputs out = \{0};
        assert({prefix}_step(&memory, &rows[tick].in, &out) == rows[tick].fault);
        {comparisons.map(field => "assert(out.{field} == rows[tick].out.{field});").join("\n")}
      }
    }
    """
}

fn trials() -> List<Trial> {
  var rng = random.new(1), all = List<Trial>()
  all.push(random_trial(turbine, 2000, edit rng))
  for source in awkward { all.push(random_trial(source, 50, edit rng)) }
  for seed in 0..100 {
    all.push(random_trial(Listing.of(make_program(seed, false), seed).source, 40, edit rng))
  }

  for formula in formulas.replace("\n", ";").split(';') {
    for (a, b) in [(Type.int, Type.int), (:real, :real), (:int, :real)] {
      all.push(edge_trial(formula, a, b))
    }
  }

  for formula in ["a div b", "a mod b"] { all.push(edge_trial(formula, :int, :int)) }

  all
}

fn main() {
  var text = "#include <assert.h>\n", calls = ""
  for index, trial in trials() {
    text += "{trial.in_c("trial{index}")}\n"
    calls += "check_trial{index}();\n"
  }

  io.save("trials.c", "{text}int main(void) \{\n{calls}}\n")
  _ = exec.output(
    "cc -std=c99 -pedantic -Wall -Wextra -Werror -O0 -ffp-contract=off -fsanitize=undefined,float-cast-overflow -fno-sanitize-recover=all trials.c -o trials -lm",
    timeout: 10m,
  )
  _ = exec.output("./trials", timeout: 1m)
}

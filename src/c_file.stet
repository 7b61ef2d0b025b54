// Writes a step function as one file of C99, which allocates nothing and has no global state.
import ./c_expressions { ExprWriter }
import ./c_memory { MemoryCode, NextCode, save_line }
import ./c_names { Names }
import ./soundness { is_sound }
import ./step { Function, Statement }

// Each paragraph is one function, which may call those above it.
const helpers_source: Str = embed "helpers.c"

data Helper { name: Str, code: Str }

fn helpers() -> List<Helper> {
  helpers_source.trim().split_text("\n\n").map(code => {
    (_, some(rest)) = code.cut_text("PREFIX_") else panic("a helper's name has the prefix")
    Helper { name: rest.cut('(').0, code }
  })
}

pub fn names_of(function: Function) -> Names {
  own: List<Text> = ["inputs", "outputs", "memory", "reset", "step"]
  Names.of(function, own + helpers().map(helper => Text(helper.name)))
}

pub fn c_file(function: Function) -> Text {
  proved require is_sound(function)

  names = names_of(function)
  var writer = ExprWriter.new(function, names)
  memory = MemoryCode.of(function, names, writer)
  step = step_function(function, names, memory.next, edit writer)
  heading = """
    // Made by sigstep from the block {function.name}. Change the equations, and not this file.
    // To get the numbers that `sigstep run` does, build it with -ffp-contract=off and no -ffast-math.
    #include <math.h>
    #include <stdbool.h>
    #include <stdint.h>
    """
  functions = used_helpers(names.prefix, step) + [reset_function(names, memory.reset), step]
  paragraphs = [heading] + types(function, names, memory.fields) + functions
  "{paragraphs.join("\n\n")}\n"
}

fn used_helpers(prefix: Str, step: Str) -> List<Text> {
  var used = List<Text>()
  for _, helper in reverse helpers() {
    call = "{prefix}_{helper.name}("
    if step.contains(call) or used.any(code => code.contains(call)) {
      used.insert(0, helper.code.replace("PREFIX", prefix))
    }
  }

  used
}

fn types(function: Function, names: Names, take memory_fields: List<Text>) -> List<Text> {
  enums = List.filled_by(function.modes.size, family => {
    "typedef enum \{ {names.mode_cases[family].join(", ")} } {names.mode_types[family]};"
  })

  inputs = function.inputs.map(input => field(input, function, names))

  var outputs = List<Text>()
  for output in function.outputs {
    if names.presence_flags.get(output) is some(flag) { outputs.push("bool {flag};") }
    outputs.push(field(output, function, names))
  }

  prefix = names.prefix
  enums + [
    record("{prefix}_inputs", inputs),
    record("{prefix}_outputs", outputs),
    record("{prefix}_memory", memory_fields),
  ]
}

// Declares an input or an output, with a comment if it's been renamed or can be absent.
fn field(index: Size, function: Function, names: Names) -> Text {
  signal = function.signals[index]
  var remarks = List<Text>(), writer = ExprWriter.new(function, names)
  if signal.name != names.signals[index] { remarks.push("This is {signal.name}.") }
  if names.presence_flags.get(index) is some(flag) {
    remarks.push("Only set if {flag}.")
  } else if not signal.rate.conditions.is_empty() {
    remarks.push("Only read if {writer.rate(signal.rate)}.")
  }

  declaration = "{names.of_type(signal.kind)} {names.signals[index]};"
  if remarks.is_empty() { declaration } else { "{declaration}  // {remarks.join(" ")}" }
}

fn record(name: Str, take fields: List<Text>) -> Text {
  if fields.is_empty() { fields.push("char unused;  // C has no empty structs.") }

  "typedef struct \{\n{indented(fields).join("\n")}\n} {name};"
}

fn reset_function(names: Names, take lines: List<Text>) -> Text {
  if lines.is_empty() { lines.push("memory->unused = 0;") }

  """
    // Call this before the first tick.
    void {names.prefix}_reset({names.prefix}_memory *memory) \{
    {indented(lines).join("\n")}
    }
    """
}

// New memory is collected in `next`, so that a fault anywhere can still leave the old untouched.
fn step_function(
  function: Function,
  names: Names,
  take next: NextCode,
  edit writer: ExprWriter,
) -> Text {
  prefix = names.prefix
  work = statements(function.body, "", function, names, edit writer)

  var ending: List<Text> = ["if (fault) return fault;"]
  ending.append(next.store)
  for output in function.outputs {
    store = "out->{names.signals[output]} = {writer.signal(output)};"
    if names.presence_flags.get(output) is some(flag) {
      ending.push("out->{flag} = {writer.rate(function.signals[output].rate)};")
      ending.push("if (out->{flag}) {store}")
    } else {
      ending.push(store)
    }
  }

  var locals = next.declare + ["int fault = 0;"]
  if function.inputs.is_empty() { locals.push("(void)in;") }
  for index, signal in function.signals {
    if signal.rate.is_empty() { continue }

    locals.push("{names.of_type(signal.kind)} {names.signals[index]} = 0;")
    if not writer.read_signals.has(index) { locals.push("(void){names.signals[index]};") }
  }

  """
    // Runs one tick, and returns 0. If a reading is invalid, or some arithmetic has no answer, it
    // changes nothing and returns the line of that input or equation.
    int {prefix}_step({prefix}_memory *memory, const {prefix}_inputs *in, {prefix}_outputs *out) \{
    {[locals, work, ending + ["return 0;"]].map(lines => indented(lines).join("\n")).join("\n\n")}
    }
    """
}

fn statements(
  body: [Statement],
  indent: Str,
  function: Function,
  names: Names,
  edit writer: ExprWriter,
) -> List<Text> {
  var lines = List<Text>()
  for at, statement in body {
    match statement {
      :assign(signal, value, line) =>
        lines.push("{indent}{names.signals[signal]} = {writer.value(value, line)};")
      :save(cell) => lines.push("{indent}{save_line(cell, function, names, edit writer)}")
      :branch(_, _, _) =>
        lines.append(if_chain(body[at..at + 1], indent, function, names, edit writer))
    }
  }

  lines
}

// Writes a lone branch. An `else` that holds only another branch becomes an `else if`.
fn if_chain(
  branch: [Statement],
  indent: Str,
  function: Function,
  names: Names,
  edit writer: ExprWriter,
) -> List<Text> {
  var lines = List<Text>(), rest = branch
  while rest is [:branch(condition, taken, otherwise)] {
    opening = if lines.is_empty() { "if" } else { "} else if" }
    lines.push("{indent}{opening} ({writer.condition(condition)}) \{")
    lines.append(statements(taken, "{indent}  ", function, names, edit writer))
    rest = otherwise
  }

  if not rest.is_empty() {
    lines.push("{indent}} else \{")
    lines.append(statements(rest, "{indent}  ", function, names, edit writer))
  }

  lines.push("{indent}}")
  lines
}

fn indented(lines: [Text]) -> List<Text> { lines.map(line => "  {line}") }

// The names that are declared outside any block: modes, constants and the blocks themselves.
import ./operators { Operator }
import ./problems { Note, Problem }
import ./syntax { Block, Expr, File, Name }
import ./values { Modes, Type, Value }

pub type Globals {
  pub readonly modes: List<Modes> = [],
  pub readonly blocks: Map<Text, Block> = Map(),
  pub readonly values: Map<Text, Value> = Map(),  // These are the constants and the modes' cases.
  types: Map<Text, Type>,
}

// A constant can use any mode, and the constants above it.
pub fn Globals.of(take file: File) -> Globals {
  var globals = Globals { types: Map.of_pairs([("bool", :bool), ("int", :int), ("real", :real)]) }
  for family, modes in file.modes {
    if globals.types.has(modes.name.text) { fail already_taken(modes.name) }

    globals.types[modes.name.text] = :mode(family)
    globals.modes.push(Modes {
      name: modes.name.text,
      cases: modes.cases.map(it => copy it.text),
      offsets: modes.cases.map(it => it.at),
    })

    for case, name in modes.cases { globals.add_value(name, :mode(family, case)) }
  }

  for constant in file.constants {
    value = match globals.evaluate(constant.value) {
      :known(known) => known
      :faulty(_, problem) => fail problem
    }

    globals.add_value(constant.name, value)
  }

  for block in take file.blocks {
    name = block.name.text
    if globals.blocks.has(name) or name is "prev" | "hold" or function_named(name) is not none {
      fail already_taken(block.name)
    }

    globals.blocks[copy name] = block
  }

  globals
}

pub fn already_taken(name: Name) -> Problem {
  Problem { at: name.at, message: "the name `{name.text}` is already taken" }
}

pub fn function_named(name: Str) -> Operator? {
  Operator.all.first_where(operator => operator.spelling == name)
}

pub fn check_count(at: Size, name: Str, wanted: Int, given: Int) {
  if given != wanted {
    fail Problem {
      at,
      message: "`{name}` takes {wanted.with_noun("value", "values")}, not {given}",
    }
  }
}

pub fn Globals.type_named(self, name: Name) -> Type {
  @types.get(name.text) else fail Problem { at: name.at, message: "there's no type `{name.text}`" }
}

// Reads the cases after an `is`. Returns their family, and a flag for each case of that family.
pub fn Globals.case_flags(self, names: [Name]) -> (Int, List<Bool>) {
  (family, _) = @mode_named(names[0])
  var flags = List.filled(@modes[family].cases.size, false)
  for name in names {
    (its_family, case) = @mode_named(name)
    if its_family != family {
      fail Problem { at: name.at, message: "`{name.text}` isn't a mode of {@modes[family].name}" }
    }

    flags[case] = true
  }

  (family, flags)
}

fn Globals.mode_named(self, name: Name) -> (Int, Int) {
  some(:mode(family, case)) = @values.get(name.text)
    else fail Problem { at: name.at, message: "`{name.text}` isn't a mode" }
  (family, case)
}

fn Globals.add_value(edit self, name: Name, value: Value) {
  if @values.has(name.text) { fail already_taken(name) }

  @values[name.text] = value
}

// A part of a constant. One that faults still needs the right type, but may turn out not to be
// used.
type Outcome = known(Value) | faulty(Type, Problem)

fn Outcome.kind(self) -> Type {
  match self {
    :known(value) => value.kind()
    :faulty(kind, _) => kind
  }
}

fn Globals.evaluate(self, expr: Expr) -> Outcome {
  match expr.form {
    :literal(value) => :known(value)
    :name(name) => :known(@values.get(name)
      else fail Problem { at: expr.at, message: "there's no constant `{name}` above this one" })
    :apply(operator, operands) => @calculate(expr.at, operator, operands)
    :call(name, operands) if function_named(name) is some(operator) =>
      @calculate(expr.at, operator, operands)
    else => fail Problem {
      at: expr.at,
      message: "a constant can only use values, operators and other constants",
    }
  }
}

fn Globals.calculate(self, at: Size, operator: Operator, operands: [Expr]) -> Outcome {
  check_count(at, operator.spelling, operator.arity, operands.size)
  outcomes = operands.map(operand => @evaluate(operand))
  types = outcomes.map(outcome => outcome.kind())
  signature = operator.signature(types)
    else fail Problem { at, message: operator.complaint(types, @modes) }
  if outcomes[0] is :known(first) and operator.is_settled_by(first) { return :known(first) }

  var values = List<Value>()
  for outcome in outcomes {
    match outcome {
      :known(value) => values.push(value.widened(signature.operand))
      :faulty(_, problem) => return :faulty(signature.result, problem)
    }
  }

  Outcome.known(operator.apply(values)) catch fault {
    :faulty(signature.result, Problem { at, message: "this constant {fault.message}" })
  }
}

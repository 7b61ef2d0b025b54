// Resolves names, and replaces each use of a block with a fresh copy of its signals and equations.
// That is why no two uses can share memory.
import scan
import ./globals { Globals, already_taken, check_count, function_named }
import ./network {
  BlockUse, Cause, Chain, Equation, Expr, Form, Mention, Network, Place, Scope, Test, max_look_back,
}
import ./problems { Problem }
import ./rates { Condition }
import ./step { Role }
import ./syntax { Arm, Block, Name, Section, Statement }

type Inliner {
  globals: read Globals,
  lines: read scan.LineIndex,
  network: Network,
  open_blocks: List<Text> = [],  // The blocks that are being inlined, outermost first.
  used_blocks: Set<Text> = Set(),
}

// One use of a block, and its index among the network's uses.
type Instance {
  index: Size,
  signals: Map<Text, Size> = Map(),
  use_counts: Map<Text, Int> = Map(),
  unnamed_conditions: Set<Size> = Set(),  // The signals that `test_of` has added.
}

// Counts from 1 for each block that's used here.
fn Instance.next_number(edit self, name: Str) -> Int {
  edit count = @use_counts.get_or_insert(name, 0)
  count += 1
  count
}

pub data Inlined { network: Network, used_blocks: Set<Text> }

const top_scope = 0

pub fn inline_block(block: Block, globals: Globals, lines: scan.LineIndex) -> Inlined {
  network = Network { name: block.name.text, modes: globals.modes, scopes: [:top] }
  var inliner = Inliner { globals, lines, network }
  readings = List.filled_by(block.inputs.size, index => Expr {
    at: block.inputs[index].name.at,
    form: :input(index),
  })

  outputs = inliner.instantiate(block, "", readings, top_scope, none)

  // Inputs are declared first.
  inputs = List.filled_by(block.inputs.size, index => Size(index))
  Inlined {
    network: Network { ..inliner.network, inputs, outputs },
    used_blocks: inliner.used_blocks,
  }
}

// Adds a copy of the block, whose arguments are written in the scope `caller`, which is a part of
// `calling_use`. Returns its outputs.
fn Inliner.instantiate(
  edit self,
  block: Block,
  prefix: Str,
  arguments: [Expr],
  caller: Size,
  calling_use: Size?,
) -> List<Size> {
  @open_blocks.push(block.name.text)
  @used_blocks.add(block.name.text)
  var instance = Instance { index: @network.uses.size }
  scope = @add_scope(:block_use(caller, []))
  @network.uses.push(BlockUse { caller: calling_use, scope, prefix })
  inputs = block.inputs.map(input => @declare(edit instance, input.name, :input, input.type_name))
  outputs =
    block.outputs.map(output => @declare(edit instance, output.name, :output, output.type_name))

  var pacing = List<Size>()
  for index, input in block.inputs {
    var pace = scope
    if input.condition is some(condition) {
      pace = @add_scope(:section(scope, @input_test(edit instance, condition, scope, inputs)))
    } else {
      pacing.push(@network.equations.size)
    }

    @add_equation(arguments[index].at, inputs[index], arguments[index], caller, pace)
  }

  @network.scopes[scope] = :block_use(caller, pacing)
  @declare_targets(edit instance, block, block.body)
  @add_statements(edit instance, block.body, scope)
  for index, output in block.outputs {
    edit signal = @network.signals[outputs[index]]
    if not output.may_be_absent { signal.promised_scope = scope }
    if signal.equations.is_empty() {
      fail Problem { at: signal.at, message: "the output `{output.name.text}` has no equation" }
    }
  }

  _ = @open_blocks.pop()
  outputs
}

fn Inliner.declare(
  edit self,
  edit instance: Instance,
  name: Name,
  role: Role,
  type_name: Name?,
) -> Size {
  if instance.signals.has(name.text) or @globals.values.has(name.text) { fail already_taken(name) }

  signal = @network.add_signal(instance.index, name.text, role, name.at)
  @network.signals[signal].declared = type_name.map(it => @globals.type_named(it))
  instance.signals[name.text] = signal
  signal
}

// Equations can come in any order, so every signal is declared before any is read.
fn Inliner.declare_targets(
  edit self,
  edit instance: Instance,
  block: Block,
  statements: [Statement],
) {
  for statement in statements {
    match statement {
      :equation(targets, _) => for target in targets {
        if block.inputs.any(input => input.name.text == target.text) {
          fail Problem {
            at: target.at,
            message: "`{target.text}` is an input, so it can't have an equation",
          }
        }

        if not instance.signals.has(target.text) {
          _ = @declare(edit instance, target, :local, none)
        }
      }
      :chain(arms, otherwise) => {
        for arm in arms { @declare_targets(edit instance, block, arm.section.body) }
        @declare_targets(edit instance, block, otherwise.body)
      }
      :restart(_, body) => @declare_targets(edit instance, block, body)
    }
  }
}

fn Inliner.add_statements(
  edit self,
  edit instance: Instance,
  statements: [Statement],
  scope: Size,
) {
  for statement in statements {
    match statement {
      :equation(targets, value) => {
        values = @values(edit instance, value, scope, targets.size)
        for index, target in targets {
          signal = instance.signals.get(target.text) else panic("targets are declared first")
          @add_equation(target.at, signal, values[index], scope)
        }
      }
      :chain(arms, otherwise) => @add_chain(edit instance, arms, otherwise, scope)
      :restart(condition, body) => {
        tested = @test_of(edit instance, condition, scope)
        inner = @add_scope(:restart(scope, tested.at, :condition(tested)))
        @add_statements(edit instance, body, inner)
      }
    }
  }
}

fn Inliner.add_chain(
  edit self,
  edit instance: Instance,
  arms: [Arm],
  otherwise: Section,
  scope: Size,
) {
  chain = @network.chains.size
  @network.chains.push(Chain { scope })
  var rest = scope  // This runs when all the conditions so far are false.
  for index, arm in arms {
    taken = @test_of(edit instance, arm.condition, rest)
    @network.chains[chain].conditions.push(taken)
    inner = @add_scope(:section(rest, taken))
    @add_section(edit instance, arm.section, inner, :entry(chain, index))
    rest = @add_scope(:section(rest, taken.negated()))
  }

  @add_section(edit instance, otherwise, rest, :entry(chain, arms.size))
}

fn Inliner.add_section(
  edit self,
  edit instance: Instance,
  section: Section,
  scope: Size,
  take entry: Cause,
) {
  inner = if section.afresh is some(at) { @add_scope(:restart(scope, at, entry)) } else { scope }
  @add_statements(edit instance, section.body, inner)
}

// Translates an expression that has to give `count` values. Only a block can give several.
fn Inliner.values(
  edit self,
  edit instance: Instance,
  expr: syntax.Expr,
  scope: Size,
  count: Size,
) -> List<Expr> {
  values: List<Expr> = match expr.form {
    :call(name, arguments) if @globals.blocks.get(name) is some(block) => {
      check_count(expr.at, name, block.inputs.size, arguments.size)
      if @open_blocks.find(name) is some(start) {
        path = "{@open_blocks[start..].join(" -> ")} -> {name}"
        fail Problem { at: expr.at, message: "the block `{name}` uses itself: {path}" }
      }

      number = instance.next_number(name)
      prefix = "{@network.uses[instance.index].prefix}{name}#{number}."
      given = arguments.map(argument => @value(edit instance, argument, scope))
      @instantiate(block, prefix, given, scope, instance.index)
        .map(output => Expr { at: expr.at, form: :read(output) })
    }
    else => [Expr { at: expr.at, form: @form(edit instance, expr, scope) }]
  }

  if values.size != count {
    given = values.size.with_noun("value", "values")
    fail Problem { at: expr.at, message: "this gives {given}, where {count} should be" }
  }

  values
}

fn Inliner.value(edit self, edit instance: Instance, expr: syntax.Expr, scope: Size) -> Expr {
  @values(edit instance, expr, scope, 1).pop() else panic("there's one value")
}

fn Inliner.form(edit self, edit instance: Instance, expr: syntax.Expr, scope: Size) -> Form {
  match expr.form {
    :literal(value) => :literal(value)
    :name(name) if instance.signals.get(name) is some(signal) => :read(signal)
    :name(name) => :literal(@globals.values.get(name)
      else fail Problem { at: expr.at, message: "`{name}` isn't defined" })
    :apply(operator, operands) =>
      :apply(operator, operands.map(it => @value(edit instance, it, scope)))
    :call(name, arguments) =>
      built_in(expr.at, name, arguments.map(it => @value(edit instance, it, scope)))
    :is_one_of(value, cases) => {
      (family, allowed) = @globals.case_flags(cases)
      :is_one_of(@value(edit instance, value, scope), family, allowed)
    }
    :choose(condition, if_true, if_false) => :choose(
      @value(edit instance, condition, scope),
      @value(edit instance, if_true, scope),
      @value(edit instance, if_false, scope),
    )
    :sample(written, condition) => {
      value = @value(edit instance, written, scope)
      sampling = @test_of(edit instance, condition, scope)
      @sample_conditions(instance, value, sampling)
      :sample(value, sampling)
    }
  }
}

// A condition that has been given an equation of its own is still inside each `when` around it.
fn Inliner.sample_conditions(edit self, instance: Instance, value: Expr, sampling: Test) {
  var waiting = value.mentions(), done = Set<Size>()
  while waiting.pop() is some(Mention { signal, .. }) {
    if done.has(signal) or not instance.unnamed_conditions.has(signal) { continue }

    done.add(signal)
    edit formula = @network.only_equation(signal).value
    waiting.append(formula.mentions())
    formula = Expr { at: formula.at, form: :sample(copy formula, sampling) }
  }
}

fn built_in(at: Size, name: Str, take arguments: List<Expr>) -> Form {
  if name == "prev" and arguments.size > 2 { return look_back(at, arguments) }
  if name is "prev" | "hold" {
    [Expr { form: :read(signal), .. }, first] = arguments else fail Problem {
      at,
      message: "`{name}` takes a signal's name and a first value, as in `{name}(x, 0)`",
    }

    return if name == "prev" { :previous(signal, first, 1) } else { :held(signal, first) }
  }

  operator = function_named(name) else fail Problem { at, message: "there's no block `{name}`" }
  check_count(at, name, operator.arity, arguments.size)
  :apply(operator, arguments)
}

// A constant's name has become a literal by now, and no formula has.
fn look_back(at: Size, arguments: [Expr]) -> Form {
  [Expr { form: :read(signal), .. }, first, count] = arguments else fail Problem {
    at,
    message: "`prev` takes a signal's name, a first value and perhaps a number of ticks, as in `prev(x, 0, 5)`",
  }

  if count.form is :literal(:int(ticks)) and 0 <= ticks <= max_look_back {
    return :previous(signal, first, ticks)
  }

  fail Problem {
    at: count.at,
    message: "the number of ticks has to be an int from 0 to {max_look_back}, written as a number or a constant's name",
  }
}

// Rates are made of tests on signals, so any other condition is first given a signal of its own.
fn Inliner.test_of(edit self, edit instance: Instance, written: syntax.Expr, scope: Size) -> Test {
  condition = @value(edit instance, written, scope)
  if @direct_test(condition) is some(direct) { return direct }

  at = condition.at
  place = Place { owner: instance.index, scope, at, line: @lines.line_at(at) }
  signal = @network.add_unnamed("condition", place, condition)
  instance.unnamed_conditions.add(signal)
  truth_test(at, signal)
}

fn Inliner.input_test(
  edit self,
  edit instance: Instance,
  condition: syntax.Expr,
  scope: Size,
  inputs: [Size],
) -> Test {
  value = @value(edit instance, condition, scope)
  if @direct_test(value) is some(direct) and inputs.has(direct.condition.signal) { return direct }

  fail Problem { at: condition.at, message: "an input's `when` can only test another input" }
}

fn Inliner.direct_test(self, condition: Expr) -> Test? {
  at = condition.at
  match condition.form {
    :read(signal) => truth_test(at, signal)
    :apply(:invert, [inner]) => @direct_test(inner)?.negated()
    :is_one_of(Expr { form: :read(signal), .. }, family, allowed) => Test {
      at,
      kind: :mode(family),
      condition: Condition(signal, allowed),
    }
    :apply(operator, [
      Expr { form: :read(signal), .. },
      Expr { form: :literal(:mode(family, case)), .. },
    ]) if operator is :equal | :unequal => {
      count = @network.modes[family].cases.size
      allowed = List.filled_by(count, other => (other == case) == (operator is :equal))
      Test { at, kind: :mode(family), condition: Condition(signal, allowed) }
    }
    else => none
  }
}

fn truth_test(at: Size, signal: Size) -> Test {
  Test { at, kind: :bool, condition: Condition(signal, [false, true]) }
}

fn Inliner.add_scope(edit self, take scope: Scope) -> Size {
  @network.scopes.push(scope)
  @network.scopes.size - 1
}

fn Inliner.add_equation(
  edit self,
  at: Size,
  target: Size,
  take value: Expr,
  scope: Size,
  pace: Size? = none,
) {
  @network.add_equation(Equation { at, line: @lines.line_at(at), target, value, scope, pace })
}

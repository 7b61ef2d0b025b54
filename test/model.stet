// A plain model of the language, for made-up programs. It has no rates, inlining or ordering. It
// runs statements from top to bottom, and finds out as it goes which values are there.
import /src/operators { Fault }
import ./arithmetic { Answer }
import ./listing { Listing }
import ./programs { Call, Gate, Program, Section, Statement, Term, all_outputs }

// A constant, a held value or a past that's fed back has no rate of its own, and is `loose`.
type Sample = absent | present(Answer) | loose(Answer)

// The model met a value and an absence that would have to be combined.
pub type Mismatch {}

// The signals that are present on a tick. If any of them has a fault, the tick is refused.
pub data Outcome { signals: Map<Text, Answer> = Map(), faults: Map<Text, Fault> = Map() }

// Sections are named by their paths and ids.
data History {
  ticks: Int = 0,
  past: Map<Text, List<Dated>> = Map(),  // Every value that each signal has had.
  restarts: Map<Text, Int> = Map(),      // The tick of each section's latest restart.
  left: Set<Text> = Set(),               // The sections that have been left since they last ran.
}

data Dated { value: Answer, tick: Int }

// A section that's being run, and has restarted at some time. `own` has the names whose equations
// are all inside it.
data Restarted { path: Text, own: Set<Text>, tick: Int }

// Signals are named by the path of uses that leads to them, as in "b1#2.b0#1.x".
pub type Model {
  program: read Program,
  labels: Map<Int, Text>,
  reals: Set<Text>,  // These names have no paths, since a name has one type in every block.
  history: History = History {},
  now: Outcome = Outcome {},
  around: List<Restarted> = [],
  equation_counts: List<Map<Text, Int>>,  // For each block.
}

pub fn Model.new(program: Program, listing: Listing) -> Model {
  var reals = Set<Text>.of(["r", "w"]), count = 0
  while count < reals.size {
    count = reals.size
    for body in program.blocks { add_reals(edit reals, body) }
  }

  equation_counts = program.blocks.map(body => count_equations(body))
  Model { program, labels: copy listing.labels, reals, equation_counts }
}

fn count_equations(statements: [Statement]) -> Map<Text, Int> {
  var counts = Map<Text, Int>()
  for name in targets(statements) { counts.increment(name) }

  counts
}

fn targets(statements: [Statement]) -> List<Text> {
  statements.flat_map(statement => match statement {
    :define(name, _, _) => [name]
    :unpack(names, _) => copy names
    :chain(_, sections) => sections.flat_map(it => targets(it.body))
    :restart(_, _, body) => targets(body)
  })
}

fn add_reals(edit reals: Set<Text>, statements: [Statement]) {
  for statement in statements {
    match statement {
      :define(name, _, term) => if is_real(term, reals) { reals.add(name) }
      :unpack(names, _) => for index, name in names {
        if reals.has(all_outputs[index]) { reals.add(name) }
      }
      :chain(_, sections) => for section in sections { add_reals(edit reals, section.body) }
      :restart(_, _, body) => add_reals(edit reals, body)
    }
  }
}

fn is_real(term: Term, reals: Set<Text>) -> Bool {
  match term {
    :constant(number) => number is :real(_)
    :signal(name) => reals.has(name)
    :previous(name, first, _) | :feedback(name, first, _) | :held(name, first) =>
      reals.has(name) or is_real(first, reals)
    :apply(:over | :root, _) => true
    :apply(:plus | :minus | :times | :least | :most | :negative | :abs, operands) =>
      operands.any(it => is_real(it, reals))
    :choose(_, a, b) => is_real(a, reals) or is_real(b, reals)
    :sampled(value, _) => is_real(value, reals)
    :apply(_, _) | :block_use(_) | :passes(_) => false
  }
}

pub fn Model.tick(edit self, readings: [Answer?]) -> Outcome {
  (restarts, left) = (copy @history.restarts, copy @history.left)
  @run_block(@program.blocks.size - 1, "", readings)
  if @now.faults.is_empty() {
    for name, value in @now.signals {
      @history.past.get_or_insert(name, []).push(Dated { value, tick: @history.ticks })
    }

    @history.ticks += 1
  } else {
    (@history.restarts, @history.left) = (restarts, left)
  }

  replace(edit @now, Outcome {})
}

fn Model.run_block(edit self, block: Int, path: Str, inputs: [Answer?]) {
  for index, name in ["c", "x", "r", "z"] { @assign(path, name, inputs[index]) }

  program = @program
  @run(program.blocks[block], block, path)
}

// The compiler may meet the faults in another order. So the model goes on after one, with any value
// of the right type, to find them all.
fn Model.assign(edit self, path: Str, name: Str, given: Answer?) {
  var value = given else return
  if value is :fault(fault) {
    @now.faults["{path}{name}"] = fault
    value = :whole(1)
  }

  @now.signals["{path}{name}"] = if @reals.has(name) { value.as_real() } else { value }
}

fn Model.run(edit self, statements: [Statement], block: Int, path: Str) {
  for statement in statements {
    match statement {
      :define(name, sort, term) => {
        value = @sample(term, path).value()
        @assign(path, name, value)
        some(:whole(number)) = @value("{path}{name}") else continue
        if sort is :truth { @assign(path, name, :truth(number.floor_mod(2) == 1)) }
        if sort is :mode { @assign(path, name, :mode(number.floor_mod(3))) }
      }
      :unpack(names, call) => {
        inner = @call(call, path)
        for index, name in names { @assign(path, name, @value("{inner}{all_outputs[index]}")) }
      }
      :chain(id, sections) => {
        picked = @pick(id, sections, path) else continue
        for index, section in sections {
          name = "{path}{id}/{index}"
          if index != picked {
            @history.left.add(name)
            continue
          }

          restarts = section.is_afresh and @history.left.has(name)
          _ = @history.left.swap_remove(name)
          @run_section(name, restarts, section.body, block, path)
        }
      }
      :restart(id, condition, body) => {
        restarts = @sample(condition, path).value() == :truth(true)
        @run_section("{path}{id}", restarts, body, block, path)
      }
    }
  }
}

// Returns none if the chain stops at an absent condition, and its size if all of them are false.
// Each section whose condition it finds false is left.
fn Model.pick(edit self, id: Int, sections: [Section], path: Str) -> Int? {
  for index, section in sections {
    gate = section.gate else return index
    if @value("{path}{gate.name}") is none { return none }
    if @passes(gate, path) { return index }
    @history.left.add("{path}{id}/{index}")
  }

  sections.size
}

fn Model.run_section(
  edit self,
  name: Str,
  restarts: Bool,
  body: [Statement],
  block: Int,
  path: Str,
) {
  if restarts { @history.restarts[name] = @history.ticks }

  tick = @history.restarts.get(name) else return @run(body, block, path)
  var own = count_equations(body)
  own.retain((signal, count) => @equation_counts[block].get(signal) == count)
  @around.push(Restarted { path, own: Set.of(own.keys()), tick })
  @run(body, block, path)
  _ = @around.pop()
}

// A section with another path is around the whole of this use, so all of its signals are that
// section's own.
fn Model.past(self, path: Str, name: Str, ticks: Int) -> Answer? {
  if ticks == 0 { return @value("{path}{name}") }

  values = try @history.past.get("{path}{name}")
  wanted = try values.get(values.size - ticks)
  is_forgotten = @around.any(it => wanted.tick < it.tick and (it.path != path or it.own.has(name)))
  if is_forgotten { none } else { wanted.value }
}

// A term that's a real on some ticks is one on all of them.
fn Model.sample(edit self, term: Term, path: Str) -> Sample {
  match @unwidened(term, path) {
    :present(value) if is_real(term, @reals) => :present(value.as_real())
    :loose(value) if is_real(term, @reals) => :loose(value.as_real())
    other => other
  }
}

fn Model.unwidened(edit self, term: Term, path: Str) -> Sample {
  match term {
    :constant(number) => :loose(number)
    :signal(name) => if @value("{path}{name}") is some(value) { :present(value) } else { :absent }
    :previous(name, first, ticks) => together(
      [@sample(first, path), @sample(:signal(name), path)],
      given => @past(path, name, ticks else 1) else given[0],
    )
    :feedback(name, first, ticks) =>
      together([@sample(first, path)], given => @past(path, name, ticks else 1) else given[0])
    :held(name, first) => together(
      [@sample(first, path)],
      given => @value("{path}{name}") else @past(path, name, 1) else given[0],
    )
    :apply(op, operands) => together(
      operands.map(it => @sample(it, path)),
      given => op.answer(given[0], given[op.arity - 1]),
    )
    :choose(condition, a, b) => together(
      [@sample(condition, path), @sample(a, path), @sample(b, path)],
      given => match given[0] {
        :truth(true) => given[1]
        :truth(false) => given[2]
        fault => fault
      },
    )
    :sampled(value, gate) => {
      // Blocks inside a sample run whether it's taken or not, but nothing else is looked at.
      is_taken = @passes(gate, path)
      inner = @sample(value, path) catch Mismatch(e) {
        if is_taken { fail e }
        :absent
      }

      if is_taken and inner.value() is some(taken) { :present(taken) } else { :absent }
    }
    :block_use(call) => {
      inner = @call(call, path)
      @sample(:signal("y"), inner)
    }
    :passes(gate) => together([@sample(:signal(gate.name), path)], _ => :truth(@passes(gate, path)))
  }
}

// Runs the block if its arguments are there, and returns the path of its signals.
fn Model.call(edit self, call: Call, path: Str) -> Text {
  inner = "{path}{@labels.get(call.id) else panic("every use is written")}."
  arguments = call.arguments.map(argument => @sample(argument, path))
  [c, x, r, z] = arguments else panic("a block has four inputs")
  if together([c, x, r], given => given[0]) is :absent { return inner }
  if (c.value() == :truth(true)) != (z is not :absent) { fail Mismatch {} }

  @run_block(call.block, inner, arguments.map(argument => argument.value()))
  inner
}

fn Model.value(self, name: Str) -> Answer? { @now.signals.get(name) }

fn Model.passes(self, gate: Gate, path: Str) -> Bool {
  match @value("{path}{gate.name}") {
    some(:truth(truth)) => gate.cases.has(if truth { 1 } else { 0 })
    some(:mode(case)) => gate.cases.has(case)
    else => false
  }
}

fn Sample.value(self) -> Answer? {
  if self is :present(value) | :loose(value) { value } else { none }
}

fn together(samples: [Sample], combine: fn([Answer]) -> Answer) -> Sample {
  values = samples.filter_map(sample => sample.value())
  is_present = samples.any(sample => sample is :present(_))
  if values.size < samples.size {
    if is_present { fail Mismatch {} }
    return :absent
  }

  if is_present { :present(combine(values)) } else { :loose(combine(values)) }
}

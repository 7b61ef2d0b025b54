// Writes out a made-up program, with its statements shuffled.
import random { Rng }
import ./programs { Call, Gate, Program, Section, Statement, Term, has_all_outputs }

// Uses are numbered in the order that they're written. `labels` has each id's, such as "b0#2".
pub data Listing { source: Text, labels: Map<Int, Text> }

type Writer { rng: Rng, labels: Map<Int, Text> = Map(), use_counts: Map<Int, Int> = Map() }

pub fn Listing.of(program: Program, seed: Int) -> Listing {
  var writer = Writer { rng: random.new(seed) }, source = "modes M = off | low | high\n"
  for index, body in program.blocks {
    writer.use_counts = Map()
    outputs = if has_all_outputs(index) { "y: int?, ok: bool, w: real?" } else { "y: int?" }
    source += "block b{index}(c: bool, x: int, r: real, z: int when c) -> ({outputs}) {writer.body(body)}\n"
  }

  Listing { source, labels: writer.labels }
}

// The model lacks the signals that the listing adds, whose names end in `_`, and the compiler's.
pub fn is_in_model(signal: Str) -> Bool { not (signal.ends_with("_") or signal.has('@')) }

fn Writer.body(edit self, statements: [Statement]) -> Text {
  var shuffled = copy statements
  @rng.shuffle(edit shuffled)
  "\{\n{shuffled.map(statement => @statement(statement)).join("\n")}\n}"
}

fn Writer.statement(edit self, statement: Statement) -> Text {
  match statement {
    :define(name, :number | :amount, term) => "{name} = {@term(term)}"
    :define(name, :truth, term) => "{name} = {@term(term)} mod 2 == 1"
    :define(name, :mode, term) => "{name}_ = {@term(term)} mod 3\n{name} = if {name}_ == 0 then off else if {name}_ == 1 then low else high"
    :unpack(names, call) => "{names.join(", ")} = {@call(call)}"
    :chain(_, sections) => sections.map(it => @section(it)).join(" else ")
    :restart(_, cause, body) => "restart on {@term(cause)} {@body(body)}"
  }
}

fn Writer.section(edit self, section: Section) -> Text {
  start = if section.gate is some(gate) { "when {condition(gate)} " } else { "" }
  "{start}{if section.is_afresh { "afresh " } else { "" }}{@body(section.body)}"
}

fn Writer.term(edit self, term: Term) -> Text {
  match term {
    :constant(number) => number.written()
    :signal(name) => name
    :previous(name, first, ticks) | :feedback(name, first, ticks) =>
      "prev({name}, {@term(first)}{ticks.map(it => ", {it}") else ""})"
    :held(name, first) => "hold({name}, {@term(first)})"
    :apply(op, operands) => op.written(operands.map(it => @term(it)))
    :choose(condition, a, b) => "(if {@term(condition)} then {@term(a)} else {@term(b)})"
    :sampled(value, gate) => "({@term(value)} when {condition(gate)})"
    :block_use(call) => @call(call)
    :passes(gate) => condition(gate)
  }
}

fn Writer.call(edit self, call: Call) -> Text {
  @use_counts.increment(call.block)
  @labels[call.id] = "b{call.block}#{@use_counts.get(call.block) else panic("just added")}"
  "b{call.block}({call.arguments.map(it => @term(it)).join(", ")})"
}

fn condition(gate: Gate) -> Text {
  if gate.sort is :truth {
    return if gate.cases == [1] { gate.name } else { "not {gate.name}" }
  }

  "{gate.name} is {gate.cases.map(case => Text(["off", "low", "high"][case])).join(" | ")}"
}

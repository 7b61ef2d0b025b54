// A plain model of the language, for made-up programs. It has no rates, inlining or ordering. It
// runs statements from top to bottom, and finds out as it goes which values are there.
import ./listing { Listing }
import ./programs { Call, Gate, Program, Statement, Term, all_outputs }

// A constant, a held value or a past that's fed back has no rate of its own, and is `loose`.
type Sample = absent | present(Int) | loose(Int)

// The model met a value and an absence that would have to be combined.
pub type Mismatch {}

// Signals are named by the path of uses that leads to them, as in "b1#2.b0#1.x".
pub type Model {
  program: read Program,
  labels: Map<Int, Text>,
  past: Map<Text, Int> = Map(),
  now: Map<Text, Int?> = Map(),
}

pub fn Model.new(program: Program, listing: Listing) -> Model {
  Model { program, labels: copy listing.labels }
}

// Returns the signals that are present.
pub fn Model.tick(edit self, c: Bool, x: Int, z: Int) -> Map<Text, Int> {
  @now = Map()
  @run_block(@program.blocks.size - 1, "", [if c { 1 } else { 0 }, x, if c { z } else { none }])
  var present = Map<Text, Int>()
  for name, value in @now {
    if value is some(number) { (@past[name], present[name]) = (number, number) }
  }

  present
}

fn Model.run_block(edit self, block: Int, path: Str, inputs: [Int?]) {
  for index, name in ["c", "x", "z"] { @now["{path}{name}"] = inputs[index] }

  program = @program
  @run(program.blocks[block], path)
}

fn Model.run(edit self, statements: [Statement], path: Str) {
  for statement in statements {
    match statement {
      :define(name, sort, term) => {
        number = @sample(term, path).number()
        @now["{path}{name}"] = match sort {
          :number => number
          :truth => number?.floor_mod(2)
          :mode => number?.floor_mod(3)
        }
      }
      :unpack(names, call) => {
        inner = @call(call, path)
        for index, name in names { @now["{path}{name}"] = @value("{inner}{all_outputs[index]}") }
      }
      :section(gate, body, otherwise) => {
        if @passes(gate, path) { @run(body, path) }
        if @passes(gate.opposite(), path) { @run(otherwise, path) }
      }
    }
  }
}

fn Model.sample(edit self, term: Term, path: Str) -> Sample {
  match term {
    :constant(number) => :loose(number)
    :signal(name) => if @value("{path}{name}") is some(number) { :present(number) } else { :absent }
    :previous(name, first) | :feedback(name, first) => {
      full_name = "{path}{name}"
      start = @sample(first, path)
      now = if term is :feedback(_, _) { :loose(0) } else { @sample(:signal(name), path) }
      together(now, start, (_, number) => @past.get(full_name) else number)
    }
    :held(name, first) => {
      full_name = "{path}{name}"
      start = @sample(first, path)
      together(
        :loose(0),
        start,
        (_, number) => @value(full_name) else @past.get(full_name) else number,
      )
    }
    :mix(a, b) => together(@sample(a, path), @sample(b, path), (m, n) => (3 * m + n).floor_mod(97))
    :pick(a, b) =>
      together(@sample(a, path), @sample(b, path), (m, n) => if m < 40 { 7 } else { n })
    :sampled(value, gate) => {
      // Blocks inside a sample run whether it's taken or not, but nothing else is looked at.
      is_taken = @passes(gate, path)
      inner = @sample(value, path) catch Mismatch(e) {
        if is_taken { fail e }
        :absent
      }

      if is_taken and inner.number() is some(number) { :present(number) } else { :absent }
    }
    :block_use(call) => {
      inner = @call(call, path)
      @sample(:signal("y"), inner)
    }
  }
}

// Runs the block if its arguments are there, and returns the path of its signals.
fn Model.call(edit self, call: Call, path: Str) -> Text {
  inner = "{path}{@labels.get(call.id) else panic("every use is written")}."
  [c, x, z] = call.arguments.map(argument => @sample(argument, path)) else panic("three inputs")
  if together(c, x, (_, _) => 0) is :absent { return inner }
  if (c.number() == 1) != (z is not :absent) { fail Mismatch {} }

  @run_block(call.block, inner, [c.number(), x.number(), z.number()])
  inner
}

fn Model.value(self, name: Str) -> Int? { try @now.get(name) }

fn Model.passes(self, gate: Gate, path: Str) -> Bool {
  @value("{path}{gate.name}") is some(case) and gate.cases.has(case)
}

fn Sample.number(self) -> Int? {
  if self is :present(number) | :loose(number) { number } else { none }
}

fn together(a: Sample, b: Sample, combine: fn(Int, Int) -> Int) -> Sample {
  match (a, b) {
    (:absent, :present(_)) | (:present(_), :absent) => fail Mismatch {}
    (:absent, _) | (_, :absent) => :absent
    (:loose(m), :loose(n)) => :loose(combine(m, n))
    (:present(m) | :loose(m), :present(n) | :loose(n)) => :present(combine(m, n))
  }
}

// Makes up programs for the tests, in a form of their own that owes nothing to the compiler.
//
// Every block has the inputs `c: bool, x: int, z: int when c` and the output `y: int?`. Some also
// have the outputs `ok: bool` and `w: int?`, which only exists when ok. Statements are in an order
// that can be run from top to bottom, and are shuffled when they're written out.
import random { Rng }

pub type Sort = number | truth | mode

// Passes if the signal is one of these cases: false and true, or off, low and high, counted from 0.
pub data Gate { name: Text, sort: Sort, cases: List<Int> }

pub type Term =
  | constant(Int)
  | signal(Text)
  | previous(Text, first: Term)
  | feedback(Text, first: Term)  // The past of a signal at this rate that isn't defined yet.
  | held(Text, first: Term)
  | mix(Term, Term)   // (3 * a + b) mod 97
  | pick(Term, Term)  // if a < 40 then 7 else b
  | sampled(Term, Gate)
  | block_use(Call)

pub data Call { block: Int, id: Int, arguments: List<Term> }

// A truth or a mode is made from what's left when its term is divided by 2 or 3.
pub type Statement =
  | define(name: Text, Sort, Term)
  | unpack(names: List<Text>, Call)  // There's a name for each of `all_outputs`.
  | section(Gate, body: List<Statement>, otherwise: List<Statement>)

// The last block is the controller.
pub data Program { blocks: List<List<Statement>> }

pub const all_outputs: List<Text> = ["y", "ok", "w"]

pub fn has_all_outputs(block: Int) -> Bool { block % 2 == 1 }

// A signal that's already been defined. It exists all through the current section, or only when
// `pace` passes. If it belongs to some other section, it can only be held.
data Known { name: Text, sort: Sort, pace: Gate? = none, is_elsewhere: Bool = false }

type Maker { rng: Rng, is_careless: Bool, block: Int = 0, names_made: Int = 0 }

// A careless program sometimes reads a signal with no thought for when it exists.
pub fn make_program(seed: Int, is_careless: Bool) -> Program {
  var maker = Maker { rng: random.new(seed), is_careless }, blocks = List<List<Statement>>()
  for block in 0..4 {
    maker.block = block
    var known: List<Known> = [
      Known { name: "c", sort: :truth },
      Known { name: "x", sort: :number },
      Known { name: "z", sort: :number, pace: is_true("c") },
    ]
    var body = maker.statements(edit known, [], 3 + maker.rng.below(5))
    body.push(:define("y", :number, maker.term(known, none, 2)))
    if has_all_outputs(block) {
      body.push(:define("ok", :truth, maker.term(known, none, 1)))
      body.push(:define("w", :number, maker.definition(known, "w", :number, is_true("ok"))))
    }

    blocks.push(body)
  }

  Program { blocks }
}

// `tested` has the signals that the sections around these statements test.
fn Maker.statements(
  edit self,
  edit known: List<Known>,
  tested: [Text],
  count: Int,
) -> List<Statement> {
  var statements = List<Statement>()
  for _ in 0..count {
    gate = @gate(known, tested)
    if gate is some(chosen) and @rng.chance(0.3) {
      statements.push(@section(edit known, tested, chosen))
      continue
    }

    if @block > 1 and @rng.chance(0.15) {
      statements.push(@unpack(edit known))
      continue
    }

    pace = if @rng.chance(0.3) { gate } else { none }
    if @rng.chance(0.15) {
      statements.append(@circle(edit known, pace))
      continue
    }

    (name, sort) = (@new_name(), @rng.choice([Sort.number, :number, :truth, :mode]) else :number)
    statements.push(:define(name, sort, @definition(known, name, sort, pace)))
    known.push(Known { name, sort, pace })
  }

  statements
}

fn Maker.unpack(edit self, edit known: List<Known>) -> Statement {
  call = @call(known, none, 1, with_all_outputs: true)
  (y, ok, w) = (@new_name(), @new_name(), @new_name())
  known.push(Known { name: y, sort: :number })
  known.push(Known { name: ok, sort: :truth })
  known.push(Known { name: w, sort: :number, pace: is_true(ok) })
  :unpack([y, ok, w], call)
}

// Two or three signals, of which each feeds the next, and the last one's past feeds the first.
fn Maker.circle(edit self, edit known: List<Known>, pace: Gate?) -> List<Statement> {
  names = List.filled_by(2 + @rng.below(2), _ => @new_name())
  var statements = List<Statement>(), link = Term.feedback(names[names.size - 1], @constant())
  for name in names {
    statements.push(:define(name, :number, :mix(@term(known, pace, 1), link)))
    known.push(Known { name, sort: :number, pace })
    link = if @rng.chance(0.7) { :signal(name) } else { :previous(name, @constant()) }
  }

  statements
}

// Both branches define one shared signal, and may define others of their own.
fn Maker.section(edit self, edit known: List<Known>, tested: [Text], gate: Gate) -> Statement {
  merged = @new_name()
  var branches = List<List<Statement>>(), added = List<Known>()
  for side in [gate, gate.opposite()] {
    var inside = known.map(it => it.seen_from(side))
    body = @statements(edit inside, tested + [gate.name], @rng.below(3))
    branches.push(body + [:define(merged, :number, @definition(inside, merged, :number, none))])
    for local in inside[known.size..] {
      added.push(Known {
        ..local,
        pace: side,
        is_elsewhere: local.is_elsewhere or local.pace is not none,
      })
    }
  }

  known.append(added + [Known { name: merged, sort: :number }])
  :section(gate, branches[0], branches[1])
}

fn Known.seen_from(self, section: Gate) -> Known {
  pace = @pace else return self
  if pace == section { return Known { ..self, pace: none } }

  Known { ..self, is_elsewhere: @is_elsewhere or pace.name == section.name }
}

fn is_true(name: Str) -> Gate { Gate { name, sort: :truth, cases: [1] } }

pub fn Gate.opposite(self) -> Gate {
  all: List<Int> = if @sort is :mode { [0, 1, 2] } else { [0, 1] }
  Gate { ..self, cases: all.filter(case => not @cases.has(case)) }
}

fn Maker.gate(edit self, known: [Known], tested: [Text]) -> Gate? {
  chosen = try @rng.choice(
    known.filter(it => it.sort is not :number and it.is_at(none) and not tested.has(it.name))
  )
  gate = Gate { name: chosen.name, sort: chosen.sort, cases: [@rng.below(2)] }
  if @rng.chance(0.5) { gate } else { gate.opposite() }
}

fn Known.is_at(self, pace: Gate?) -> Bool { not @is_elsewhere and @pace == pace }

// A number often feeds back into itself.
fn Maker.definition(edit self, known: [Known], name: Str, sort: Sort, pace: Gate?) -> Term {
  value = @term(known, pace, 2)
  if sort is :number and @rng.chance(0.5) {
    :mix(value, :feedback(name, @constant()))
  } else {
    value
  }
}

// A number that exists when `pace` passes.
fn Maker.term(edit self, known: [Known], pace: Gate?, depth: Int) -> Term {
  numbers = known.filter(it => it.sort is :number)
  any_number = (@rng.choice(numbers) else panic("x is known")).name
  if @is_careless and @rng.chance(0.03) { return :signal(any_number) }

  suitable = @rng.choice(numbers.filter(it => it.is_at(pace)))
  if pace is some(gate) and (suitable is none or @rng.chance(0.2)) {
    return :sampled(@term(known, none, depth), copy gate)
  }

  name = (suitable else panic("x exists in every section")).name
  match if depth == 0 { 0 } else { @rng.below(8) } {
    0 => :signal(name)
    1 => :previous(name, @constant())
    2 => :previous(name, @term(known, pace, depth - 1))
    3 => :mix(:signal(name), :held(any_number, @constant()))
    4 => :held(any_number, @term(known, pace, depth - 1))
    5 => :pick(@term(known, pace, depth - 1), @term(known, pace, depth - 1))
    6 if @block > 0 => :block_use(@call(known, pace, depth - 1, with_all_outputs: false))
    else => :mix(@term(known, pace, depth - 1), @term(known, pace, depth - 1))
  }
}

// The condition may be one that a section around it tests, so that part of the block never runs.
fn Maker.call(edit self, known: [Known], pace: Gate?, depth: Int, with_all_outputs: Bool) -> Call {
  truth = (@rng.choice(known.filter(it => it.sort is :truth and it.is_at(none)))
    else panic("c is known")).name
  c: Term = if pace is some(gate) { :sampled(:signal(truth), gate) } else { :signal(truth) }
  fast: Term = if pace is some(gate) { :sampled(:signal("x"), gate) } else { :signal("x") }
  z = Term.sampled(fast, is_true(truth))
  @names_made += 1
  id = @names_made
  blocks = List.filled_by(@block, it => it).filter(it => has_all_outputs(it) == with_all_outputs)
  block = @rng.choice(blocks) else panic("there's such a block above this one")
  Call { block, id, arguments: [c, @term(known, pace, depth), z] }
}

fn Maker.constant(edit self) -> Term { :constant(@rng.between(-5, 20)) }

fn Maker.new_name(edit self) -> Text {
  @names_made += 1
  "v{@names_made}"
}

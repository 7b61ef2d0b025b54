// Makes up programs for the tests, in a form of their own that owes nothing to the compiler.
//
// Every block has the inputs `c: bool, x: int, r: real, z: int when c` and the output `y: int?`.
// Some also have the outputs `ok: bool` and `w: real?`, which only exists when ok. Statements are
// in an order that can be run from top to bottom, and are shuffled when they're written out.
import random { Rng }
import ./arithmetic { Answer, Op }

// A number is always an int. An amount is a real if something makes it one, and otherwise an int.
pub type Sort = number | amount | truth | mode

// Passes if the signal is one of these cases: false and true, or off, low and high, counted from 0.
pub data Gate { name: Text, sort: Sort, cases: List<Int> }

// A `prev` has no third argument if its `ticks` is none.
pub type Term =
  | constant(Answer)
  | signal(Text)
  | previous(Text, first: Term, ticks: Int?)
  | feedback(Text, first: Term, ticks: Int?)  // Its signal has this rate, but isn't defined yet.
  | held(Text, first: Term)
  | apply(Op, operands: List<Term>)
  | choose(test: Term, if_true: Term, if_false: Term)
  | sampled(Term, Gate)
  | block_use(Call)
  | passes(Gate)

pub data Call { block: Int, id: Int, arguments: List<Term> }

// A truth or a mode is made from what's left when its term is divided by 2 or 3.
pub type Statement =
  | define(name: Text, Sort, Term)
  | unpack(names: List<Text>, Call)  // There's a name for each of `all_outputs`.
  | chain(id: Int, sections: List<Section>)
  | restart(id: Int, condition: Term, body: List<Statement>)

// Only an `else` has no gate.
pub data Section { gate: Gate?, is_afresh: Bool, body: List<Statement> }

// The last block is the controller.
pub data Program { blocks: List<List<Statement>> }

pub const all_outputs: List<Text> = ["y", "ok", "w"]

pub fn has_all_outputs(block: Int) -> Bool { block % 2 == 1 }

// A signal that's already been defined. It exists all through the current section, or only when
// `pace` passes. If it belongs to some other section, it can only be held.
data Known { name: Text, sort: Sort, pace: Gate? = none, is_elsewhere: Bool = false }

type Maker { rng: Rng, is_careless: Bool, block: Int = 0, names_made: Int = 0 }

// A careless program sometimes reads a signal with no thought for when it exists.
pub fn make_program(seed: Int, is_careless: Bool) -> Program {
  var maker = Maker { rng: random.new(seed), is_careless }, blocks = List<List<Statement>>()
  for block in 0..4 {
    maker.block = block
    var known: List<Known> = [
      Known { name: "c", sort: :truth },
      Known { name: "x", sort: :number },
      Known { name: "r", sort: :amount },
      Known { name: "z", sort: :number, pace: is_true("c") },
    ]
    var body = maker.statements(edit known, [], 3 + maker.rng.below(5))
    body.push(:define("y", :number, maker.term(known, :number, none, 2)))
    if has_all_outputs(block) {
      body.push(:define("ok", :truth, maker.term(known, :number, none, 1)))
      body.push(:define("w", :amount, maker.definition(known, "w", :amount, is_true("ok"))))
    }

    blocks.push(body)
  }

  Program { blocks }
}

// `tested` has the signals that the sections around these statements test.
fn Maker.statements(
  edit self,
  edit known: List<Known>,
  tested: [Text],
  count: Int,
) -> List<Statement> {
  var statements = List<Statement>(), remaining = count
  while remaining > 0 {
    if @rng.chance(0.15) {
      (outside, size) = (known.size, 1 + @rng.below(remaining))
      body = @statements(edit known, tested, size)
      statements.push(@restart(known[..outside], known[outside..], body))
      remaining -= size
      continue
    }

    remaining -= 1
    gate = @gate(known, tested)
    if gate is some(chosen) and @rng.chance(0.3) {
      statements.push(
        if @rng.chance(0.3) {
          @chain(edit known, tested)
        } else {
          @section(edit known, tested, chosen)
        }
      )
      continue
    }

    if @block > 1 and @rng.chance(0.15) {
      statements.push(@unpack(edit known))
      continue
    }

    pace = if @rng.chance(0.3) { gate } else { none }
    if @rng.chance(0.15) {
      statements.append(@circle(edit known, pace))
      continue
    }

    (name, sort) = (@new_name(), @rng.choice([Sort.number, :amount, :truth, :mode]) else :number)
    statements.push(:define(name, sort, @definition(known, name, sort, pace)))
    known.push(Known { name, sort, pace })
  }

  statements
}

fn Maker.unpack(edit self, edit known: List<Known>) -> Statement {
  call = @call(known, none, 1, with_all_outputs: true)
  (y, ok, w) = (@new_name(), @new_name(), @new_name())
  known.push(Known { name: y, sort: :number })
  known.push(Known { name: ok, sort: :truth })
  known.push(Known { name: w, sort: :amount, pace: is_true(ok) })
  :unpack([y, ok, w], call)
}

// Two or three signals, of which each feeds the next, and the last one's past feeds the first.
fn Maker.circle(edit self, edit known: List<Known>, pace: Gate?) -> List<Statement> {
  sort = @number_or_amount()
  names = List.filled_by(2 + @rng.below(2), _ => @new_name())
  var statements = List<Statement>(), link = @feedback(names[names.size - 1], @constant(sort))
  for name in names {
    statements.push(:define(name, sort, mix(sort, @term(known, sort, pace, 1), link)))
    known.push(Known { name, sort, pace })
    link = if @rng.chance(0.7) { :signal(name) } else { @previous(name, @constant(sort)) }
  }

  statements
}

// Both branches define one shared signal, and may define others of their own.
fn Maker.section(edit self, edit known: List<Known>, tested: [Text], gate: Gate) -> Statement {
  (merged, sort) = (@new_name(), @number_or_amount())
  var sections = List<Section>(), added = List<Known>()
  for side in [gate, gate.opposite()] {
    var inside = known.map(it => it.seen_from(side))
    var body = @statements(edit inside, tested + [gate.name], @rng.below(3))
    body.push(:define(merged, sort, @definition(inside, merged, sort, none)))
    if @rng.chance(0.1) {
      body = [@restart(inside[..known.size], inside[known.size..], body)]
    }

    written: Gate? = if side == gate { gate } else { none }
    sections.push(Section { gate: written, is_afresh: @rng.chance(0.25), body })
    for local in inside[known.size..] {
      added.push(Known {
        ..local,
        pace: side,
        is_elsewhere: local.is_elsewhere or local.pace is not none,
      })
    }
  }

  known.append(added + [Known { name: merged, sort }])
  :chain(@new_id(), sections)
}

// Up to three conditions, any of which may be slow, and perhaps an `else`. They share no signal.
fn Maker.chain(edit self, edit known: List<Known>, tested_around: [Text]) -> Statement {
  var rest = copy known, tested = copy tested_around, sections = List<Section>()
  for _ in 0..1 + @rng.below(3) {
    chosen = @rng.choice(
      rest.filter(
        it => it.sort is :truth | :mode and not it.is_elsewhere and not tested.has(it.name)
      )
    ) else break
    if chosen.pace is some(pace) {
      rest = rest.map(it => it.seen_from(pace))
      tested.push(pace.name)
    }

    gate = @gate_on(chosen)
    tested.push(gate.name)
    sections.push(@lone_section(edit known, rest.map(it => it.seen_from(gate)), tested, gate))
    rest = rest.map(it => it.seen_from(gate.opposite()))
  }

  if @rng.chance(0.5) { sections.push(@lone_section(edit known, rest, tested, none)) }

  :chain(@new_id(), sections)
}

fn Maker.lone_section(
  edit self,
  edit known: List<Known>,
  take inside: List<Known>,
  tested: [Text],
  take gate: Gate?,
) -> Section {
  outside = inside.size
  body = @statements(edit inside, tested, @rng.below(3))
  for local in inside[outside..] { known.push(Known { ..local, is_elsewhere: true }) }

  Section { gate, is_afresh: @rng.chance(0.7), body }
}

// The condition tests the past of a number inside, a block's result, or a signal at any rate. It
// can't fault, since the model has no name for it.
fn Maker.restart(
  edit self,
  outside: [Known],
  inside: [Known],
  take body: List<Statement>,
) -> Statement {
  own = @rng.choice(inside.filter(it => it.sort is :number and it.is_at(none)))
  condition: Term = match @rng.below(5) {
    0 if own is some(it) => is_multiple_of_three(@feedback(it.name, whole(1)))
    1 if @block > 0 =>
      is_multiple_of_three(:block_use(@call(outside, none, 0, with_all_outputs: false)))
    else => :passes(
      @gate_on(
        @rng.choice(outside.filter(it => it.sort is :truth | :mode)) else panic("c is known")
      )
    )
  }

  :restart(@new_id(), condition, body)
}

fn is_multiple_of_three(take number: Term) -> Term {
  :apply(:equal, [:apply(:mod, [number, whole(3)]), whole(0)])
}

fn Known.seen_from(self, section: Gate) -> Known {
  pace = @pace else return self
  if pace == section { return Known { ..self, pace: none } }

  Known { ..self, is_elsewhere: @is_elsewhere or pace.name == section.name }
}

fn is_true(name: Str) -> Gate { Gate { name, sort: :truth, cases: [1] } }

pub fn Gate.opposite(self) -> Gate {
  all: List<Int> = if @sort is :mode { [0, 1, 2] } else { [0, 1] }
  Gate { ..self, cases: all.filter(case => not @cases.has(case)) }
}

fn Maker.gate(edit self, known: [Known], tested: [Text]) -> Gate? {
  chosen = try @rng.choice(
    known.filter(it => it.sort is :truth | :mode and it.is_at(none) and not tested.has(it.name))
  )
  @gate_on(chosen)
}

fn Maker.gate_on(edit self, chosen: Known) -> Gate {
  gate = Gate { name: chosen.name, sort: chosen.sort, cases: [@rng.below(2)] }
  if @rng.chance(0.5) { gate } else { gate.opposite() }
}

fn Known.is_at(self, pace: Gate?) -> Bool { not @is_elsewhere and @pace == pace }

// A number or an amount often feeds back into itself.
fn Maker.definition(edit self, known: [Known], name: Str, sort: Sort, pace: Gate?) -> Term {
  if sort is :truth | :mode { return @term(known, :number, pace, 2) }

  value = @term(known, sort, pace, 2)
  if @rng.chance(0.5) { mix(sort, value, @feedback(name, @constant(sort))) } else { value }
}

// A number or an amount that exists when `pace` passes.
fn Maker.term(edit self, known: [Known], sort: Sort, pace: Gate?, depth: Int) -> Term {
  numbers = known.filter(it => it.sort is :number or it.sort == sort)
  any_number = (@rng.choice(numbers) else panic("x is known")).name
  if @is_careless and @rng.chance(0.03) { return :signal(any_number) }

  suitable = @rng.choice(numbers.filter(it => it.is_at(pace)))
  if pace is some(gate) and (suitable is none or @rng.chance(0.2)) {
    return :sampled(@term(known, sort, none, depth), copy gate)
  }

  name = (suitable else panic("x exists in every section")).name
  match if depth == 0 { 0 } else { @rng.below(10) } {
    0 => :signal(name)
    1 => @previous(name, @constant(sort))
    2 => @previous(name, @term(known, sort, pace, depth - 1))
    3 => mix(sort, :signal(name), :held(any_number, @constant(sort)))
    4 => :held(any_number, @term(known, sort, pace, depth - 1))
    5 => :choose(
      @test(@term(known, :amount, pace, depth - 1), name),
      @constant(sort),
      @term(known, sort, pace, depth - 1),
    )
    6 if @block > 0 => :block_use(@call(known, pace, depth - 1, with_all_outputs: false))
    7 => mix(sort, @term(known, sort, pace, depth - 1), @term(known, sort, pace, depth - 1))
    else => @formula(known, sort, pace, depth - 1)
  }
}

fn Maker.previous(edit self, name: Str, take first: Term) -> Term {
  :previous(name, first, @ticks(fewest: 0))
}

fn Maker.feedback(edit self, name: Str, take first: Term) -> Term {
  :feedback(name, first, @ticks(fewest: 1))
}

fn Maker.ticks(edit self, fewest: Int) -> Int? {
  if @rng.chance(0.5) { none } else { fewest + @rng.below(5) }
}

// Keeps a number small, and doesn't make an amount a real unless one of its parts is.
fn mix(sort: Sort, take a: Term, take b: Term) -> Term {
  if sort is :amount { return :apply(:minus, [a, b]) }

  :apply(:mod, [:apply(:plus, [:apply(:times, [whole(3), a]), b]), whole(97)])
}

fn whole(number: Int) -> Term { :constant(:whole(number)) }

// Most divisors and roots are made safe, since a tick that faults shows nothing else.
fn Maker.formula(edit self, known: [Known], sort: Sort, pace: Gate?, depth: Int) -> Term {
  op = if sort is :amount and @rng.chance(0.3) {
    @one_of([:over, :root])
  } else {
    @one_of([:plus, :minus, :times, :div, :mod, :least, :most, :negative, :abs, :floor])
  }

  given: Sort = if op is :div | :mod { :number } else if op is :floor { :amount } else { sort }
  var last = @term(known, given, pace, depth)
  if op is :div | :mod | :over | :root and @rng.chance(0.9) {
    last = :apply(:plus, [:apply(:abs, [last]), whole(1)])
  }

  if op.arity == 1 { return :apply(op, [last]) }

  :apply(op, [
    if @rng.chance(0.3) { @constant(given) } else { @term(known, given, pace, depth) },
    last,
  ])
}

// Sometimes divides by a signal, where only the left side of an `and` or an `or` keeps it from 0.
fn Maker.test(edit self, take value: Term, divisor: Str) -> Term {
  comparison = @one_of([:below, :up_to, :above, :down_to, :equal, :unequal])
  if @rng.chance(0.6) { return :apply(comparison, [value, @constant(:amount)]) }

  ratio = Term.apply(comparison, [:apply(:over, [value, :signal(divisor)]), whole(1)])
  if @rng.chance(0.5) {
    :apply(:both, [:apply(:unequal, [:signal(divisor), whole(0)]), ratio])
  } else {
    :apply(:either, [:apply(:equal, [:signal(divisor), whole(0)]), ratio])
  }
}

// The condition may be one that a section around it tests, so that part of the block never runs.
fn Maker.call(edit self, known: [Known], pace: Gate?, depth: Int, with_all_outputs: Bool) -> Call {
  truth = (@rng.choice(known.filter(it => it.sort is :truth and it.is_at(none)))
    else panic("c is known")).name
  c: Term = if pace is some(gate) { :sampled(:signal(truth), gate) } else { :signal(truth) }
  fast: Term = if pace is some(gate) { :sampled(:signal("x"), gate) } else { :signal("x") }
  z = Term.sampled(fast, is_true(truth))
  id = @new_id()
  blocks = List.filled_by(@block, it => it).filter(it => has_all_outputs(it) == with_all_outputs)
  block = @rng.choice(blocks) else panic("there's such a block above this one")
  Call {
    block,
    id,
    arguments: [c, @term(known, :number, pace, depth), @term(known, :amount, pace, 0), z],
  }
}

// Some constants are sums or products, which the compiler folds.
fn Maker.constant(edit self, sort: Sort) -> Term {
  if @rng.chance(0.2) {
    return :apply(@one_of([:plus, :minus, :times, :least]), [@constant(sort), @constant(sort)])
  }

  number = @rng.between(-5, 20)
  if sort is :amount and @rng.chance(0.4) {
    :constant(:real(F64(number) / 10.0))
  } else {
    whole(number)
  }
}

fn Maker.one_of(edit self, ops: [Op]) -> Op { @rng.choice(ops) else panic("there are some") }

fn Maker.number_or_amount(edit self) -> Sort {
  if @rng.chance(0.5) { :number } else { :amount }
}

fn Maker.new_name(edit self) -> Text { "v{@new_id()}" }

fn Maker.new_id(edit self) -> Int {
  @names_made += 1
  @names_made
}

// Chooses a C identifier for everything in a step function.
import unicode
import ./c_reserved { reserved_names }
import ./problems { Note, Problem }
import ./step { Function, Signal }
import ./values { Type }

pub type Names {
  pub readonly prefix: Text,  // Every global name begins with this and an underscore.
  pub readonly signals: List<Text>,
  pub readonly cells: List<Text> = [],
  pub readonly presence_flags: Map<Int, Text> = Map(),  // For each output with a `?`.
  pub readonly mode_types: List<Text> = [],
  pub readonly mode_cases: List<List<Text>> = [],
  taken: Set<Text>,
  members: Map<Text, Member> = Map(),  // By their names in C.
}
  claim every name, member in @members { @taken.has(name) and @taken.has(member.spelling) }
  // No member goes by the spelling of another in its group.
  claim every name, member in @members {
    member.spelling == name or @members.get(member.spelling)?.group != member.group
  }

// Firmware could mistake one member of a group for another. The outputs include their flags.
type Group = inputs | outputs | modes

// `spelling` is its name in C before any number, and `wording` is what a message calls it.
data Member { group: Group, spelling: Text, wording: Text, at: Size }

// `globals` are the endings of the other global names that the file may have. Fails if two
// members of a group would have the same name.
pub fn Names.of(function: Function, globals: [Text]) -> Names {
  var names = Names {
    prefix: identifier(function.name),
    signals: List.filled(function.signals.size, ""),
    taken: reserved_names,
  }

  for ending in globals { names.taken.add("{names.prefix}_{ending}") }

  for modes in function.modes {
    type_name = names.choose("{function.name}_{modes.name}")
    names.mode_types.push(type_name)
    cases = List.filled_by(modes.cases.size, case => {
      name = modes.cases[case]
      names.choose_in(:modes, "{function.name}_{name}", "the mode `{name}`", modes.offsets[case])
    })

    names.mode_cases.push(cases)
  }

  // What firmware uses gets the first choice.
  for input in function.inputs {
    Signal { name, at, .. } = function.signals[input]
    names.signals[input] = names.choose_in(:inputs, name, "the input `{name}`", at)
  }

  for output in function.outputs {
    Signal { name, at, may_be_absent, .. } = function.signals[output]
    names.signals[output] = names.choose_in(:outputs, name, "the output `{name}`", at)
    if may_be_absent {
      names.presence_flags[output] =
        names.choose_in(:outputs, "has_{name}", "the flag of the output `{name}`", at)
    }
  }

  for index, signal in function.signals {
    if names.signals[index].is_empty() { names.signals[index] = names.choose(signal.name) }
  }

  names.cells = function.cells.map(cell => {
    owner = function.signals[cell.signal].name
    names.choose(match cell.holds {
      :last_value => "last_{owner}"
      :has_existed => "had_{owner}"
      :history(_) => "past_{owner}"
    })
  })

  names
}

pub fn Names.of_type(self, kind: Type) -> Str {
  match kind {
    :bool => "bool"
    :int => "int64_t"
    :real => "double"
    :mode(family) => @mode_types[family]
  }
}

fn Names.choose(edit self, wanted: Str) -> Text {
  name = numbered(identifier(wanted), it => @taken.has(it))
  @taken.add(name)
  name
}

// A member's number only takes it past names outside its group, so that the order within a group
// never decides who gets a name. Call this in the order of the group's declarations.
fn Names.choose_in(edit self, group: Group, wanted: Str, wording: Str, at: Size) -> Text {
  claim if succeeds {
    not (old @taken).has(result)
      and @members.get(result) is some(member)
      and member.group == group
      and member.spelling == identifier(wanted)
  }

  spelling = identifier(wanted)
  name = numbered(spelling, it => @taken.has(it) and @members.get(it)?.group != group)
  if @members.get(name) is some(earlier) {
    fail Problem {
      at,
      message: "{earlier.wording} and {wording} would both be `{name}` in the C",
      notes: [Note { at: earlier.at, message: "this is the other one" }],
    }
  }

  @taken.add(name)
  @members[name] = Member { group, spelling, wording, at }
  name
}

// The first of `base`, `base_2`, `base_3` and so on that isn't in the way.
fn numbered(base: Str, is_in_the_way: fn(Str) -> Bool) -> Text {
  claim not is_in_the_way(result)
  claim result == base or is_in_the_way(base)

  var name = Text(base), number = 1
  while is_in_the_way(name) {
    number += 1
    name = "{base}_{number}"
  }

  name
}

// Turns `Presión#2.y` into `presion2_y`.
fn identifier(name: Str) -> Text {
  var plain = ""
  for byte in unicode.nfd(name).bytes {
    if byte.is_letter() or byte.is_digit() { plain.push_char(Char(byte.lower_ascii())) }
    if byte is '_' | '.' | '@' { plain.push('_') }
  }

  if plain.get(0) is some(first) and first.is_letter() { plain } else { "v{plain}" }
}

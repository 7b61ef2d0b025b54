// Chooses a C identifier for everything in a step function.
import unicode
import ./step { Function }
import ./values { Type }

pub type Names {
  pub readonly prefix: Text,  // Every global name begins with this and an underscore.
  pub readonly signals: List<Text> = [],
  pub readonly cells: List<Text> = [],
  pub readonly presence_flags: Map<Int, Text> = Map(),  // For each output with a `?`.
  pub readonly mode_types: List<Text> = [],
  pub readonly mode_cases: List<List<Text>> = [],
  taken: Set<Text>,
}

// C's keywords, the library's names that could get in the way, and the step function's own. All
// names are put in lower case, which keeps them clear of other macros.
const reserved = """
  alignas alignof asm auto bool break case char complex const constexpr continue default do double
  else enum errno extern fabs false float fmax fmin for goto i386 if inline int int64_t linux long
  math_errhandling nullptr register restrict return short signed sizeof sqrt static static_assert
  stderr stdin stdout struct switch thread_local true typedef typeof typeof_unqual union unix
  unsigned void volatile while fault in memory next out
  """

// `globals` are the endings of the other global names that the file may have.
pub fn Names.of(function: Function, globals: [Text]) -> Names {
  var names = Names {
    prefix: identifier(function.name),
    taken: Set.of(reserved.words().map(it => Text(it))),
  }

  for ending in globals { names.taken.add("{names.prefix}_{ending}") }

  for modes in function.modes {
    type_name = names.choose("{function.name}_{modes.name}")
    names.mode_types.push(type_name)
    cases = modes.cases.map(case => names.choose("{function.name}_{case}"))
    names.mode_cases.push(cases)
  }

  // What firmware uses gets the first choice. The inputs and outputs come first among the signals.
  public_count = function.inputs.size + function.outputs.size
  names.signals = function.signals[..public_count].map(signal => names.choose(signal.name))
  for output in function.outputs {
    signal = function.signals[output]
    if signal.may_be_absent {
      names.presence_flags[output] = names.choose("has_{signal.name}")
    }
  }

  inner = function.signals[public_count..].map(signal => names.choose(signal.name))
  names.signals.append(inner)
  names.cells = function.cells.map(cell => {
    owner = function.signals[cell.signal].name
    names.choose(if cell.holds is :last_value { "last_{owner}" } else { "had_{owner}" })
  })

  names
}

pub fn Names.of_type(self, kind: Type) -> Str {
  match kind {
    :bool => "bool"
    :int => "int64_t"
    :real => "double"
    :mode(family) => @mode_types[family]
  }
}

fn Names.choose(edit self, wanted: Str) -> Text {
  base = identifier(wanted)
  var name = copy base, number = 1
  while @taken.has(name) {
    number += 1
    name = "{base}_{number}"
  }

  @taken.add(name)
  name
}

// Turns `Presión#2.y` into `presion2_y`.
fn identifier(name: Str) -> Text {
  var plain = ""
  for byte in unicode.nfd(name).bytes {
    if byte.is_letter() or byte.is_digit() { plain.push_char(Char(byte.lower_ascii())) }
    if byte is '_' | '.' | '@' { plain.push('_') }
  }

  if plain.get(0) is some(first) and first.is_letter() { plain } else { "v{plain}" }
}

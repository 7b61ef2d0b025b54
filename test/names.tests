// Makes up headers and modes from names that are easily confused, and reads the names in their C.
import random { Rng }
import /src/c_file { c_file }
import /src/compiler { UnknownBlock, compile }
import /src/problems { Problem }

// Each name, and what's left of it in lower-case ASCII.
const vocabulary = """
  v:v ω: α: T:t t:t t_2:t_2 Δp:p p:p año:ano ano:ano long:long Long:long long_2:long_2 Long_2:long_2
  long_3:long_3 has_t:has_t Has_t:has_t has_t_2:has_t_2 has_:has_ step:step step_2:step_2 b_t:b_t
  """

// The reserved names that the vocabulary can meet, in a block called b.
const reserved: List<Text> = ["long", "b_step"]

// Something that firmware names. `spelling` is what it would be in C if nothing were in the way.
data Item { group: Group, written: Text, spelling: Text, line: Int }
type Group = inputs | outputs | modes | kind_of_mode

fn Item.is_beside(self, other: Item) -> Bool {
  self != other and @group == other.group and @group is not :kind_of_mode
}

// Each declaration has a line of its own. The items are in the order of the C's declarations.
data Draft { lines: List<Text> = [], items: List<Item> = [] }

fn Draft.add_item(edit self, group: Group, written: Str, spelling: Str) {
  @items.push(Item { group, written, spelling, line: @lines.size })
}

fn shuffled_words(edit rng: Rng) -> List<(Text, Text)> {
  var words = vocabulary.words().map(it => (Text(it.cut(':').0), Text(it.cut(':').1 else "")))
  rng.shuffle(edit words)
  words
}

fn draw_draft(seed: Int) -> Draft {
  var rng = random.new(seed), draft = Draft {}
  var words = shuffled_words(edit rng)
  for (kind, plain_kind) in shuffled_words(edit rng).first_items(rng.below(3)) {
    draft.lines.push("modes {kind} =")
    for case in 0..=rng.below(3) {
      (name, plain) = words.remove(0)
      draft.lines.push(if case == 0 { name } else { "| {name}" })
      draft.add_item(:modes, name, "b_{plain}")
    }

    draft.add_item(:kind_of_mode, kind, "b_{plain_kind}")
  }

  draft.lines.push("block b(")
  for _ in 0..=rng.below(4) {
    (name, plain) = words.remove(0)
    draft.lines.push("{name}: int,")
    draft.add_item(:inputs, name, if plain.is_empty() { "v" } else { plain })
  }

  draft.lines.push(") -> (")
  var body = ""
  for _ in 0..=rng.below(4) {
    (name, plain) = words.remove(0)
    has_flag = rng.chance(0.5)
    draft.lines.push(if has_flag { "{name}: int?," } else { "{name}: int," })
    if has_flag { draft.add_item(:outputs, name, "has_{plain}") }
    draft.add_item(:outputs, name, if plain.is_empty() { "v" } else { plain })
    body += "{name} = 1; "
  }

  for (name, _) in words.first_items(3) { body += "{name} = 2; " }

  draft.lines.push(") \{ {body}}")
  draft
}

// The C name of each item, or else the line and the message of the refusal.
type Outcome = named(List<Text>) | refused(line: Int, message: Text)

fn Draft.outcome(self) -> Outcome {
  source = @lines.join("\n")
  c = c_file(compile(source)) catch e {
    match e {
      Problem(it) => return :refused(source[..it.at].count("\n") + 1, it.message)
      UnknownBlock(_) => panic("no block was asked for")
    }
  }

  var names = List<Text>()
  for line in c.cut_text("} b_outputs;").0.lines() {
    words = line.split_in(ascii_set(" ,;\{}")).filter(it => not it.is_empty()).map(it => Text(it))
    if line.starts_with("typedef enum") { names.extend(words[2..]) }
    if line.starts_with("  ") { names.push(words[1]) }
  }

  :named(names)
}

// Numbers each item past the reserved words and the names outside its group. A kind of mode chooses
// before its modes do.
fn Draft.modeled_names(self) -> List<Text> {
  order = List.filled_by(@items.size, at => at).sorted_by(at => {
    item = @items[at]
    if item.group is :kind_of_mode {
      @lines.find("modes {item.written} =") else 0
    } else {
      item.line
    }
  })

  var names = List.filled<Text>(@items.size, "")
  for at in order {
    item = @items[at]
    var name = copy item.spelling, number = 1
    while reserved.has(name)
        or order.any(it => names[it] == name and not item.is_beside(@items[it])) {
      number += 1
      name = "{item.spelling}_{number}"
    }

    names[at] = name
  }

  names
}

const draft_count = 2000

test "nothing in the C goes by a name that belongs to another in its group" {
  var accepted = 0
  for seed in 0..draft_count {
    draft = draw_draft(seed)
    :named(names) = draft.outcome() else continue
    accepted += 1
    expect names.size == draft.items.size and Set.of(names).size == names.size
    for at, item in draft.items {
      owners = draft.items.filter(it => it.is_beside(item) and it.spelling == names[at])
      expect owners == []
    }
  }

  expect accepted > draft_count / 4
}

test "names are refused just if two in a group would be alike, and are otherwise numbered" {
  for seed in 0..draft_count {
    draft = draw_draft(seed)
    names = draft.modeled_names()
    var clashes = List<Outcome>()
    for later, item in draft.items {
      for earlier, other in draft.items[..later] {
        if names[earlier] == names[later] {
          clashes.push(:refused(item.line, "{other.written} {item.written} {names[later]}"))
        }
      }
    }

    match draft.outcome() {
      :named(found) => expect clashes == [] and found == names
      :refused(line, message) => {
        [_, first, _, second, _, name, _] = message.split('`').list() else panic("{message}")
        expect clashes.has(:refused(line, "{first} {second} {name}"))
      }
    }
  }
}

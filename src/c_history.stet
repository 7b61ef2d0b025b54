// Writes the C for a history. It's a ring of values, whose newest is just before `end`.

// `name` is its field in the memory.
pub data Ring { name: Str, length: Size }

pub fn Ring.field(self, c_type: Str) -> Text {
  "struct \{ {c_type} values[{@length}]; int end, size; } {@name};"
}

pub fn Ring.reset(self, filler: Str) -> List<Text> {
  ["for (int i = 0; i < {@length}; i++) {@slot("i")} = {filler};", "{@end()} = {@size()} = 0;"]
}

pub fn Ring.add(self, value: Str) -> List<Text> {
  [
    "{@slot(@end())} = {value};",
    "{@end()} = ({@end()} + 1) % {@length};",
    "if ({@size()} < {@length}) {@size()}++;",
  ]
}

pub fn Ring.look_back(self, ticks: Size) -> Text {
  @slot(if ticks == @length { @end() } else { "({@end()} + {@length - ticks}) % {@length}" })
}

pub fn Ring.size(self) -> Text { "memory->{@name}.size" }

fn Ring.end(self) -> Text { "memory->{@name}.end" }

fn Ring.slot(self, index: Str) -> Text { "memory->{@name}.values[{index}]" }

import ./compiler { compile }

// What comes before the type of the memory: the modes, the inputs and the outputs.
fn interface_with(body: Str) -> Text {
  c = c_file(compile("""
    modes Gear = low | high
    block pass(x: int) -> (y: int?) \{ y = x }
    block b(on: bool, long: int when on, gear: Gear) -> (y: real?, z: real) \{ {body} }
    """))
  c.cut_text("} b_outputs;").0
}

test "an output has a flag just if it's declared with `?`" {
  expect interface_with("y = 1; z = 1")
    .ends_with("\{\n  bool has_y;\n  double y;  // Only set if has_y.\n  double z;\n")
}

test "the fields of the inputs and the outputs never depend on the equations" {
  y = each(
    "y = 0.5",
    "y = long",
    "y = hold(long, 0)",
    "y = pass(1)",
    "y = pass(long)",
    "y = 1 when gear is low | high",
    "when gear is low \{ y = 1 }",
    "when on \{ y = 1 } else \{ y = 2 }",
  )
  z = each("z = 1", "z = prev(z, 0) / 2", "z = hold(y, 0) + floor(0.5 * hold(long, 0))")
  local = each("other", "has_y", "has_z", "Y", "On", "long_2", "b_low")
  expect interface_with("{local} = on; {y}; {z}") == interface_with("y = 1; z = 1")
}

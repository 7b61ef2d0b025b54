import ./compiler { compile }

test "a name becomes plain lower-case ASCII, and starts with a letter" {
  expect identifier("Presión#2.y") == "presion2_y" and identifier("condition@7") == "condition_7"
  expect identifier("ω") == "v" and identifier("β1") == "v1"
}

test "names that C would confuse are numbered" {
  function = compile("block b(T: int, t: int, long: int, b_step: int) -> (next: int) \{ next = t }")
  expect Names.of(function, ["step"]).signals == ["t", "t_2", "long_2", "b_step_2", "next_2"]
}

test "a local signal doesn't take the name of an output's flag" {
  function =
    compile("block b(x: int) -> (report: int?) \{ has_report = x > 0; report = x when has_report }")
  expect Names.of(function, []).presence_flags.values() == ["has_report"]
}

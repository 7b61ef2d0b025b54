import ./c_file { names_of }
import ./compiler { compile }

test "a name becomes plain lower-case ASCII, and starts with a letter" {
  expect identifier("Presión#2.y") == "presion2_y" and identifier("condition@7") == "condition_7"
  expect identifier("ω") == "v" and identifier("β1") == "v1"
}

test "a name that meets a reserved one, or one outside its group, is numbered" {
  function =
    compile("block b(T: int, long: int, b_step: int) -> (t: int, next: int) \{ t = T; next = t }")
  expect Names.of(function, ["step"]).signals == ["t", "long_2", "b_step_2", "t_2", "next_2"]
}

test "the ints of other compilers are reserved, but not the names that only look like C99's" {
  function = compile("block b(int24_t: int, interval_t: int, gamma: int) -> (y1: int) \{ y1 = 1 }")
  expect Names.of(function, []).signals == ["int24_t_2", "interval_t", "gamma", "y1"]
}

test "a local signal doesn't take the name of an output's flag" {
  function =
    compile("block b(x: int) -> (report: int?) \{ has_report = x > 0; report = x when has_report }")
  expect Names.of(function, []).presence_flags.values() == ["has_report"]
}

fn names_with_local(local: Str) -> Names {
  names_of(compile("""
    modes Gear = low | High
    block b(Fresh: bool, fault: int) -> (Y: int?, gear: Gear?) \{
      {local} = prev(fault, fault); Y = {local} when Fresh; gear = High when Fresh
    }
    """))
}

fn Names.for_firmware(self) -> List<Text> {
  @signals[..4] + @presence_flags.values() + @mode_types + @mode_cases[0]
}

test "whatever a local signal is called, the names that firmware uses stay the same" {
  usual = names_with_local("other")
  local = each(usual.for_firmware().filter(name => name != "gear") + usual.cells)
  names = names_with_local(local)
  expect names.for_firmware() == usual.for_firmware()

  all = names.for_firmware() + names.signals[4..] + names.cells
  expect Set.of(all).size == all.size
}

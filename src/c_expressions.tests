import ./compiler { compile }
import ./fixtures { with_body }

// The C for the value of z.
fn in_c(value: Str) -> Text {
  function = compile(with_body("y = 0; z = {value}"))
  names = Names.of(function, [])
  var writer = ExprWriter.new(function, names)
  for statement in function.body {
    if statement is :assign(signal, expr, line) and function.signals[signal].name == "z" {
      return writer.value(expr, line)
    }
  }

  panic("z is assigned on every tick")
}

test "a formula on reals is checked once, and so is each divisor" {
  expect in_c("x - -2 * x") == "main_finite(x - ((-2.0) * x), 5, &fault)"
  expect in_c("(x + 1) / (x * n)")
    == "main_finite((x + 1.0) / main_finite(x * (double)n, 5, &fault), 5, &fault)"
  expect in_c("x * x > 1e300") == "main_finite(x * x, 5, &fault) > 1e+300"
}

test "each operation on ints is checked" {
  expect in_c("-n div 2") == "main_quotient(main_negate(n, 5, &fault), 2, 5, &fault)"
}

test "modes, logic and held signals" {
  expect in_c("s is low | high and not a") == "((s == main_low) || (s == main_high)) && (!a)"
  expect in_c("hold(slow, 0)") == "a ? slow : memory->last_slow"
}

test "a formula that's tested for several modes is only written once" {
  expect in_c("(if x > 7 then s else off) is low | high").count("7.0") == 1
}

// Each makes a mode from the one that's put in place of the @.
const wrappers: List<Text> = [
  "(if @ is low | high then s else off)",
  "(if @ is off | low | high and a then s else off)",
  "(if @ != low then s else off)",
  "(if min(abs(if @ is low then n else 2), 1) mod 2 / x > 0 then s else off)",
  "prev(s, @)",
  "hold(u, @)",
]

test "the C grows no faster than the formula, however it's nested" {
  (outer, inner) = (each(wrappers), each(wrappers))
  var formula = "s"
  for _ in 0..5 { formula = outer.replace("@", inner.replace("@", formula)) }

  expect in_c("{formula}; u = s when a").size <= 6 * formula.size
}

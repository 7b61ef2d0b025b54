import ./compiler { compile }
import ./fixtures { with_body }
import ./step { Function }

// Shows the branches, and the signals that each assigns. A condition is its signal and its flags.
fn outline(statements: [Statement], function: Function) -> Text {
  statements
    .filter_map(statement => match statement {
      :assign(signal, _, _) if not function.inputs.has(signal) => copy function.signals[signal].name
      :assign(_, _, _) | :save(_) => none
      :branch(condition, body, otherwise) => {
        flags = condition.allowed.map(flag => if flag { "1" } else { "0" }).join("")
        rest = if otherwise.is_empty() { "" } else { " else({outline(otherwise, function)})" }
        "{function.signals[condition.signal].name}:{flags}({outline(body, function)}){rest}"
      }
    })
    .join(" ")
}

// Leaves out the test of `a` that reading the input `slow` takes.
fn arranged(body: Str) -> Text {
  function = compile(with_body(body))
  outline(function.body, function).replace("a:01() ", "")
}

test "work under one condition is done together, wherever it was written" {
  expect arranged("u = n when b; v = 1; when b \{ w = v }; y = 2 when not b")
    == "v b:01(u w) else(y)"
}

test "a group waits for another that part of it needs" {
  expect arranged("when b \{ u = 1; y = hold(v, 0) }; v = 1 when s is low") == "s:010(v) b:01(u y)"
}

test "a group is only split around something that it both feeds and needs" {
  expect arranged("when b \{ u = 1; y = v; w = 2 }; v = hold(u, 0)") == "b:01(u w) v b:01(y)"
}

test "nested conditions are shared too" {
  expect arranged("when b \{ when s is off \{ u = 1 }; y = 1 }; v = 2 when s is off when b")
    == "b:01(y s:100(u v))"
}

test "modes become one chain, unless they overlap" {
  expect arranged("when s is off \{ y = 1 } else when s is low \{ y = 2 } else \{ y = 3 }")
    == "s:100(y) else(s:010(y) else(y))"
  expect arranged("when s is off | low \{ u = 1; when s is low \{ y = u } }") == "s:110(u) s:010(y)"
}

test "equations with no more conditions come first, as they were written" {
  expect arranged("u = 1 when b; w = y; v = 2; y = 3") == "v y w b:01(u)"
}

test "groups that wait for nothing come in the order of their first equations" {
  expect arranged("c = n > 0; when c \{ u = 1 when s is low; v = 2 when b; y = 3 when s is low }")
    == "c c:01(s:010(u y) b:01(v))"
}

test "other groups come as soon as they wait for nothing" {
  expect arranged("j = 1; k = 2; u = k when b; y = j when s is low") == "j k s:010(y) b:01(u)"
}

test "groups that wait for one equation come in the order of the last equations that need it" {
  expect arranged("k = 1; when b \{ u = k }; when s is low \{ v = k }; when b \{ y = u + k }")
    == "k s:010(v) b:01(u y)"
}

test "of two groups that wait for each other, the first to have something ready is split" {
  (under_b, under_s) =
    ("when b \{ u = k; y = hold(v, 0) }", "when s is low \{ v = j; w = hold(u, 0) }")
  expect arranged("j = 1; k = 2; {under_b}; {under_s}") == "j k s:010(v) b:01(u y) s:010(w)"
}

test "a group begins with the condition of its earliest ready equation" {
  expect arranged("y = u when s is low; v = 1 when s is high; u = 2 when s is off | low")
    == "s:001(v) else(u) s:010(y)"
}

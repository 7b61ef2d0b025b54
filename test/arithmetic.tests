// Compares each operator with the model, in each of the three places where it can be worked out.
import /src/compiler { compile }
import /src/machine { initial_memory, run_tick }
import /src/problems { Problem }
import /src/values { Type }
import ./edges { edge_values }

// The value of z on the first tick, which has whatever type the compiler inferred.
fn z_of(source: Str, readings: [Value?]) -> Answer {
  function = compile(source) catch Problem(problem) {
    return :fault(
      Fault.all.first_where(it => problem.message == "this constant {it.message}") else fail problem
    )
  }

  var memory = initial_memory(function)
  signals = run_tick(function, edit memory, readings) catch :arithmetic(fault, _, _) {
    return :fault(fault)
  }

  Answer.of(signals[signals.size - 1] else panic("z always exists"))
}

test "an operator gives the model's answer on readings, on literals and in a constant" {
  set_time_limit(120s)
  (op, left, right) = (each(Op.all), each(Type.int, Type.real), each(Type.int, Type.real))
  if op is :both | :either or (op is :div | :mod and (left, right) is not (:int, :int)) { return }

  inputs = "a: {left.spelling([])}, b: {right.spelling([])}"
  names: List<Text> = ["a", "b"]
  on_readings = "block f({inputs}) -> (y: int) \{ y = 0; z = {op.written(names[..op.arity])} }"
  for a in edge_values(left) {
    for b in if op.arity == 1 { [a] } else { edge_values(right) } {
      literals = [Answer.of(a).written(), Answer.of(b).written()]
      formula = op.written(literals[..op.arity])
      found = [
        z_of(on_readings, [a, if op.arity == 1 { edge_values(right)[0] } else { b }]),
        z_of("block f() -> (y: int) \{ y = 0; z = {formula} }", []),
        z_of("const k = {formula}  block f() -> (y: int) \{ y = 0; z = k }", []),
      ]
      expect (formula, found) == (formula, [op.answer(Answer.of(a), Answer.of(b)); 3])
    }
  }
}

const truths: List<(Text, Answer)> = [
  ("k == 0", :truth(true)),
  ("k != 0", :truth(false)),
  ("1 / k > 0", :fault(:division_by_zero)),
  ("sqrt(k - 1) > 0", :fault(:negative_root)),
]

test "`and` and `or` give the model's answer in all three places, with a fault on either side" {
  (op, a, b) = (each(Op.both, Op.either), each(truths), each(truths))
  formula = op.written([a.0, b.0])
  found = [
    z_of("block f(k: int) -> (y: int) \{ y = 0; z = {formula} }", [:int(0)]),
    z_of("const k = 0  block f() -> (y: int) \{ y = 0; z = {formula} }", []),
    z_of("const k = 0  const t = {formula}  block f() -> (y: int) \{ y = 0; z = t }", []),
  ]
  expect found == [op.answer(a.1, b.1); 3]
}

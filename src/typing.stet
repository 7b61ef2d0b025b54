// Infers the type of each signal that doesn't declare one, and checks every equation.
import ./fixpoint { settle }
import ./network { Expr, Network, Test }
import ./problems { Problem }
import ./values { Type }

type Typer { network: read Network, types: List<Type?> }

// A signal is an int unless one of its equations makes it a real. A type is left unknown only in
// or after a loop without a delay, such as `a = b; b = a`, which a later pass reports.
pub fn infer_types(network: Network) -> List<Type?> {
  var typer = Typer { network, types: network.signals.map(signal => signal.declared) }
  needs = network.signals.map(signal => {
    signal.equations.flat_map(equation => network.equations[equation].value.signals())
  })

  order = settle(needs, signal => typer.update(signal))

  for signal in order { typer.check_equations(signal) }
  for scope in network.scopes {
    if scope is :section(_, condition) | :restart(_, _, :condition(condition)) {
      typer.check_test(condition)
    }
  }

  typer.types
}

// A type only goes from unknown to known, or from int to real, so the updates come to an end.
fn Typer.update(edit self, signal: Int) -> Bool {
  if @network.signals[signal].declared is not none { return false }

  before = @types[signal]
  for equation in @network.signals[signal].equations {
    // A mistake is reported by the checks, when all the types are known.
    found = (@type_of(@network.equations[equation].value) catch _ { none }) else continue
    known = @types[signal] else found
    @types[signal] = known.shared_with(found) else known
  }

  @types[signal] != before
}

fn Typer.check_equations(self, signal: Int) {
  for equation in @network.signals[signal].equations {
    value = @network.equations[equation].value
    found = @type_of(value)
    if @types[signal] is some(wanted) {
      @check_fits(value.at, "`{@network.signals[signal].name}`", found, wanted)
    }
  }
}

fn Typer.check_test(self, condition: Test) {
  @check_fits(condition.at, "this test", @types[condition.condition.signal], condition.kind)
}

fn Typer.check_fits(self, at: Size, user: Str, found: Type?, wanted: Type) {
  if found is some(given) and not given.fits(wanted) {
    fail Problem {
      at,
      message: "{user} needs {@spelling(wanted)}, but is given {@spelling(given)}",
    }
  }
}

// Leaves out the parts whose types aren't known.
fn Typer.type_of(self, expr: Expr) -> Type? {
  match expr.form {
    :literal(value) => value.kind()
    :input(index) => @types[@network.inputs[index]]
    :read(signal) => @types[signal]
    :previous(signal, first, _) | :held(signal, first) =>
      @shared(first.at, @types[signal], @type_of(first))
    :apply(operator, operands) => {
      known = operands.filter_map(operand => @type_of(operand))
      if known.is_empty() { return none }

      signature = operator.signature(known)
        else fail Problem { at: expr.at, message: operator.complaint(known, @network.modes) }
      signature.result
    }
    :is_one_of(value, family, _) => {
      @check_fits(expr.at, "this test", @type_of(value), :mode(family))
      :bool
    }
    :choose(condition, if_true, if_false) => {
      @check_fits(condition.at, "this test", @type_of(condition), :bool)
      @shared(if_false.at, @type_of(if_true), @type_of(if_false))
    }
    :sample(value, condition) => {
      @check_test(condition)
      @type_of(value)
    }
    :if_present(_, _, _) => panic("restarts are wired after this pass")
  }
}

// The type of something that's sometimes one value and sometimes another.
fn Typer.shared(self, at: Size, first: Type?, second: Type?) -> Type? {
  (some(a), some(b)) = (first, second) else return first else second
  a.shared_with(b) else fail Problem {
    at,
    message: "this is {@spelling(b)}, but it stands in for a value that's {@spelling(a)}",
  }
}

fn Typer.spelling(self, kind: Type) -> Text { kind.spelling(@network.modes) }

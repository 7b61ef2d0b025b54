// Helpers for the tests of the compiler's passes.
import scan
import ./compiler { UnknownBlock, compile }
import ./globals { Globals }
import ./inlining { inline_block }
import ./machine { initial_memory, run_tick }
import ./network { Network }
import ./parser { parse }
import ./problems { Problem }
import ./values { Value }

// `alarm` is a slower copy of the condition that `peak` exists under.
pub const gusts = """
  block gusts(wind: real, fresh: bool) -> (alarm: bool?, peak: real?) \{
    high = wind > 25
    alarm = high when fresh
    peak = wind when high
  }
  """

// A file whose last block has this body, some inputs of each kind, and the output y.
pub fn with_body(body: Str) -> Text {
  """
    modes State = off | low | high
    block sum(x: int) -> (total: int) \{ total = prev(total, 0) + x }
    block gate(open: bool, x: int when open) -> (y: int) \{ y = hold(x, 0) }
    block main(a: bool, b: bool, n: int, x: real, s: State, slow: int when a) -> (y: real?) \{
    {body}
    }
    """
}

// Inlines the file's last block.
pub fn network_of(source: Str) -> Network {
  globals = Globals.of(parse(source))
  block = globals.blocks.values().last() else panic("the file has a block")
  inline_block(block, globals, scan.LineIndex.new(source)).network
}

pub fn signal_named(network: Network, name: Str) -> Size {
  network.signals.find_where(signal => signal.name == name) else panic("there's no {name}")
}

// The message that the work fails with.
pub fn refusal_of(work: fn() fails Problem) -> Text {
  work() catch problem { return problem.message }
  "accepted"
}

// The message that the whole compiler refuses the file with, or "accepted".
pub fn verdict_on(source: Str) -> Text {
  refusal_of(() => {
    _ = compile(source) catch UnknownBlock(_) { panic("no block was asked for") }
  })
}

// Runs the body for a tick for each letter, and lists y, with - where it's absent. The input `a` is
// true for a T, n counts the ticks from 1, and `slow` is ten times n.
pub fn outputs(body: Str, letters: Str) -> Text {
  function = compile(with_body(body))
  var memory = initial_memory(function), shown = List<Text>()
  for index, letter in letters.bytes {
    (a, n) = (letter == 'T', index + 1)
    slow: Value? = if a { :int(10 * n) } else { none }
    readings: List<Value?> = [:bool(a), :bool(true), :int(n), :real(0.5), :mode(0, 0), slow]
    y = run_tick(function, edit memory, readings)[function.outputs[0]]
    shown.push(y?.spelling([]) else "-")
  }

  shown.join(" ")
}

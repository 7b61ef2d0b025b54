// Helpers for the tests of the compiler's passes.
import scan
import ./compiler { UnknownBlock, compile }
import ./globals { Globals }
import ./inlining { inline_block }
import ./network { Network }
import ./parser { parse }
import ./problems { Problem }

// A file whose last block has this body, some inputs of each kind, and the output y.
pub fn with_body(body: Str) -> Text {
  """
    modes State = off | low | high
    block sum(x: int) -> (total: int) \{ total = prev(total, 0) + x }
    block gate(open: bool, x: int when open) -> (y: int) \{ y = hold(x, 0) }
    block main(a: bool, b: bool, n: int, x: real, s: State, slow: int when a) -> (y: real?) \{
    {body}
    }
    """
}

// Inlines the file's last block.
pub fn network_of(source: Str) -> Network {
  globals = Globals.of(parse(source))
  block = globals.blocks.values().last() else panic("the file has a block")
  inline_block(block, globals, scan.LineIndex.new(source)).network
}

pub fn signal_named(network: Network, name: Str) -> Size {
  network.signals.find_where(signal => signal.name == name) else panic("there's no {name}")
}

// The message that the work fails with.
pub fn refusal_of(work: fn() fails Problem) -> Text {
  work() catch problem { return problem.message }
  "accepted"
}

// The message that the whole compiler refuses the file with, or "accepted".
pub fn verdict_on(source: Str) -> Text {
  refusal_of(() => {
    _ = compile(source) catch UnknownBlock(_) { panic("no block was asked for") }
  })
}

// The compiler's passes, in order.
import scan
import ./audit { passes_audit }
import ./causality { find_needs, refuse_loop }
import ./globals { Globals }
import ./grouping { arrange }
import ./inlining { inline_block }
import ./lowering { lower }
import ./network { Network }
import ./parser { parse }
import ./presence { check_presence }
import ./problems { Problem }
import ./restarts { wire_restarts }
import ./soundness { is_sound }
import ./step { BlockUse, Function, Signal }
import ./timing { Timing }
import ./typing { infer_types }
import ./wording { Wording }

pub data UnknownBlock { name: Text }

// Compiles the named block, or else the file's last. Every block has to be sound by itself.
pub fn compile(source: Str, block_name: Str? = none) -> Function {
  claim if succeeds { passes_audit(result) and is_sound(result) }

  (globals, lines) = (Globals.of(parse(source)), scan.LineIndex.new(source))
  last = globals.blocks.keys().last()
    else fail Problem { at: source.size, message: "the file has no block" }
  name: Str = block_name else last
  if not globals.blocks.has(name) { fail UnknownBlock { name } }

  // A block is checked alone before any that uses it, which is bound to use more blocks in all.
  var blocks = globals.blocks.map((_, block) => inline_block(block, globals, lines))
  blocks.sort_by(block => block.used_blocks.size)
  var controller: Function? = none
  for block in take blocks {
    translated = translate(block.network, lines)
    if translated.name == name { controller = translated }
  }

  controller else panic("the block is in the file")
}

fn translate(take written: Network, lines: scan.LineIndex) -> Function {
  claim if succeeds { passes_audit(result) }

  var inferred = infer_types(written), timing = Timing.of(written)

  // A written loop can make rates clash, and rates that clash can make a loop of their own.
  refuse_loop(find_needs(:written, written, timing), written, timing)
  check_presence(written, timing, Wording.of(written, inferred, timing))
  if written.scopes.any(scope => scope is :restart(_, _, :condition(_))) {
    refuse_loop(find_needs(:restarting, written, timing), written, timing)
  }

  network = wire_restarts(written, edit timing, lines)
  inferred.append(network.signals[inferred.size..].map(signal => signal.declared))
  needs = find_needs(:running, network, timing)
  refuse_loop(needs, network, timing)

  types = inferred.map(kind => kind else panic("only a loop leaves a type unknown"))
  lowered = lower(network, types, timing)
  wording = Wording.of(network, inferred, timing)
  function = Function {
    name: network.name,
    modes: network.modes,
    uses: network.uses.map(it => BlockUse { caller: it.caller, rate: timing.scopes[it.scope] }),
    signals: List.filled_by(types.size, index => Signal {
      name: network.signals[index].name,
      at: network.signals[index].at,
      kind: types[index],
      owner: network.signals[index].owner,
      role: network.signals[index].role,
      may_be_absent: network.signals[index].may_be_absent(),
      rate: timing.signals[index],
      rate_in_words: wording.rate(timing.signals[index]),
    }),
    inputs: network.inputs,
    outputs: network.outputs,
    cells: lowered.cells,
    body: arrange(lowered.statements, timing.equations, needs),
  }

  if not passes_audit(function) { panic("the step function failed its audit") }

  function
}

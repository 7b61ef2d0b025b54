# sigstep

sigstep is a compiler for control engineers. You describe a controller as equations over streams of
readings, and it turns them into one step function, which is called once for each tick. You can run
that function against a table of readings, or print it as C for your firmware.

This controller, examples/meter.sig, adds up the power while the wind is at least 4:

    block meter(wind: real, power: real) -> (energy: real?) {
      when wind >= 4 {
        energy = prev(energy, 0) + power
      }
    }

Each row of examples/meter.csv has the readings for one tick:

    wind,power
    6,10
    8,25
    2,1
    7,15

Build sigstep in this folder, which takes a few minutes the first time, and then run the controller:

    stet release -o out/sigstep
    out/sigstep run examples/meter.sig examples/meter.csv

It prints a row for each tick:

    energy
    10
    35
    ""
    50

`prev(energy, 0)` is the last value of `energy`, or 0 at the start. On the third tick the section is
paused, so `energy` is absent and its cell is empty, as the `?` allows. The sum then resumes from 35.

## What's proved, in brief

Every step function is audited before it's run or printed. For one that passes, these things are
proved of each tick of `run`:
- A signal is never read while it's absent.
- A paused block keeps its memory unchanged, and no use of a block writes another's memory.
- A refused tick changes no memory. No int wraps around, and no real is infinite or undefined.

The proofs take the compiler's word for when each signal exists and each block is paused. It's only
tested that the step function computes what your equations say, that every feedback loop without a
delay is rejected, that tables are read and printed correctly, and that the C agrees with `run`.
[How sure you can be](#how-sure-you-can-be) has the details. Please read the [warnings](#warnings) too.

## The commands

`check` shows each signal's type, its memory and its rate, which is the ticks when it exists. `run`
prints the outputs for a table. With `--keep` it also copies one of the table's columns, and with
`--show` it prints another signal. `compile` prints the C.

    out/sigstep check examples/turbine.sig
    out/sigstep run examples/turbine.sig examples/gust.csv --keep time --show mean_wind
    out/sigstep compile examples/turbine.sig > turbine.c

The controller is the file's last block, or the one that `--block NAME` names. The exit code is 1
for a mistake in the equations, 2 for a wrong command, an unreadable file or output that can't be
written, and 3 for a refused row. If a row is refused and the rows before it can't be written, both
are reported, and the code is 2.

## The language

A file declares modes, constants and blocks. A block has inputs, outputs and equations, and other
blocks can use it. Each use has its own memory.

    modes State = parked | producing
    const cut_in = 4

    block total(x: real) -> (sum: real) {
      sum = prev(sum, 0) + x
    }

    # temp only exists on the ticks when fresh is true. The ? lets energy be absent.
    block site(wind: real, power: real, fresh: bool, temp: real when fresh)
      -> (state: State, energy: real?) {
      state = if wind >= cut_in and hold(temp, 0) < 80 then producing else parked
      when state is producing {
        energy = total(power)
      }
    }

Equations can come in any order, one to a line or with `;` between them. A block with several
outputs is used as `a, b = f(x)`. [examples/turbine.sig](examples/turbine.sig) is a longer sample.

| Write | For |
|-|-|
| `prev(x, first)` | The signal x on the last tick when it existed, or `first` if there was none. `prev` is the only delay. |
| `prev(x, first, n)` | x as it was n of its own ticks ago, or `first` until it has that much past. |
| `hold(x, first)` | The latest x, including this tick's, or `first` if there's been none. It can be read at any rate. |
| `e when c` | e, but only on the ticks when c is true. |
| `when c { … } else when d { … } else { … }` | Sections, which run only on those ticks. Each `else` is optional. |
| `when c afresh { … }`, `else afresh { … }` | A section that restarts when it next runs after being left. |
| `restart on c { … }` | A section that restarts on each tick when c is true. |
| `m is a \| b` | A test of a mode. |
| `if c then a else b` | A choice of values. Blocks in both branches keep running. |
| `+ - * / div mod`, `< <= > >= == !=`, `and or not`, `min max abs sqrt floor` | Arithmetic and logic. `/` gives a real, and `div` and `mod` round down. |

The types are `bool`, `int` (64 bits), `real` (a double) and your own modes. An int can stand for a
real. Only inputs and outputs declare theirs.

**Rates.** A signal exists when its section runs and all that it reads exists.
- The operands of an operator, and the arguments of a block, have to exist on the same ticks. Slow
  the faster one with `when`, or keep the slower one with `hold`. Constants suit any rate, and a
  section or a `when` samples the signals inside it for you.
- A signal may have an equation in each of several sections, as long as exactly one runs on each of
  its ticks.
- A block runs at the rate of its arguments, and is paused on other ticks. So `f(x when c)` pauses
  f, as a section does, while `f(x) when c` runs it on every tick and samples its result.
- A signal's past is its own, wherever it's read. In a section that has been paused, `prev(wind, 0)`
  of a wind from outside is still the wind one tick ago.

**Looking back.** With a third argument, `prev` gives a moving window or a dead time:

    const window = 600
    block moving_mean(x: real) -> (mean: real) {
      sum = prev(sum, 0) + x - prev(x, 0, window)
      mean = sum / window
    }

- Only the ticks when x existed are counted. Until there have been n of them, the result is `first`,
  as computed on this tick. Its type and rate are as with two arguments, which is the same as n = 1.
- n is an int from 0 to 1000, written as a number or as a constant's name. With 0 the result is x
  itself. That's no delay, so a feedback loop through it needs another.
- `prev(x, 0,5)` is a mistake, since it could have a decimal comma. Write `0.5` for a real, or `0, 5`
  for a delay.
- A restart that makes `prev(x, first)` forget makes this forget too, and it takes n more of x's ticks
  to fill again.
- `check` shows how many values a signal keeps, as in `last 600 values`.

Read the [warnings](#warnings) before you rely on `moving_mean`.

**Restarts.** A paused section resumes where it stopped, unless you have it start afresh:

    restart on midnight { energy = total(power) }
    yesterday = prev(energy, 0) when midnight
    when wind > 25 afresh { trip = count(wind) >= 10 } else { trip = false }

A section's *own* signals are those whose equations are all inside it, and all the signals of the
blocks used inside it. When it restarts, every `prev` and `hold` inside it or in those blocks forgets
what its own signals were before this tick. Nothing else is forgotten. So `yesterday` sees the whole
past, and a pitch that also has an equation in another section doesn't jump. A section's condition
is outside it, with any blocks that the condition uses.
- `restart on c` pauses nothing, and has no `else`. c is any bool, at any rate. It restarts nothing
  while it's absent, or while what's around the `restart` is paused. It may use the `prev` of a
  signal inside, but needing this tick's value is a loop.
- `afresh` can come before the `{` of any `when`, `else when` or `else`, and applies to that section
  alone. A section is left when its chain picks another, or finds the section's own condition false,
  whatever comes later. A chain that stops at an absent condition leaves neither that condition's
  section nor those after it. None is left while what's around the whole chain is paused.
- Both nest in any order, and a restart reaches everything inside its section. A block in there
  that's paused starts afresh when it next runs.
- `check` shows the memory that they need, named by their lines. `restart_waiting@7` keeps a restart
  for something that's paused or absent, and `picked_section@9` is the section that a chain picked
  last, until it's left. `ticks_since_restart@7` counts how far a `prev` may look back. `restart@7`
  carries a restart within a tick, and has no memory.

**Mistakes** are reported with their place. A loop also gets its path, in which `gain#1.x` is the
signal x in the first use of the block `gain`:

    circle.sig:3:3: feedback loop without a delay: command -> error -> gain#1.x -> gain#1.y -> command

**Long chains** of `else when` sections take time and memory to compile, with `check`, `compile` or
`run`. Both grow with about the square of a chain's length, and each use of its block costs as much
again. These were measured on a release build:

| Sections | In each | Uses | Time | Memory |
|-:|-|-:|-:|-:|
| 400 | one equation | 1 | 0.1 s | 35 MB |
| 2,000 | one equation | 1 | 2 s | 0.8 GB |
| 250 | one equation | 80 | 3 s | 0.55 GB |
| 250 | one equation | 160 | 6 s | 1.1 GB |
| 400 | one equation | 80 | 7 s | 1.3 GB |
| 400 | the sample's `pi` | 1 | 1 s | 0.3 GB |
| 1,000 | the sample's `pi` | 1 | 6 s | 1.9 GB |
| 250 | the sample's `pi` | 8 | 3 s | 0.5 GB |
| 250 | a counter, `afresh` and inside a `restart` | 80 | 13 s | 1.7 GB |

A curve that's written as `if … else if` has no such cost. The time grows faster if every section of
one long chain reads a signal that another defines, and two chains of 400 then take 10 s. Have the
second read a copy, as in `level = power`, and they take 0.5 s.

## Tables

A table is CSV, with a row for each tick and a column named for each input. `-` reads it from
standard input. An absent input's cell is ignored, and an absent output's is left empty.
`--decimal-comma` reads and writes `1,5;2,5`, as a Spanish spreadsheet does. The run stops at a
missing reading, an overflow, a division by zero or the square root of a negative number.

A bool input's cell is `true`, `verdadero` or `1`, or else `false`, `falso` or `0`, in any letter case
and with or without `--decimal-comma`. The Spanish words are plain names anywhere else. Outputs are
always `true` and `false`, and `--keep` copies a cell as it is.

A table has to be UTF-8, so save it as "CSV UTF-8", which a Spanish spreadsheet doesn't by default.
One in Windows-1252 is refused at its first accent, even in a column that isn't used.

## The C

`compile` prints one C99 file, which allocates nothing. Include it in your firmware, and link with
`-lm`. To get the numbers that `run` does, build it with `-ffp-contract=off` and without `-ffast-math`.

    turbine_memory memory;
    turbine_reset(&memory);
    turbine_inputs in = {.wind = 10, .rotor = 16, .fresh = false};
    turbine_outputs out;
    int fault = turbine_step(&memory, &in, &out);  // Call this once for each tick.

`fault` is 0, or else the line of the input or equation that had no valid value, and then neither
the memory nor the outputs have changed. Every output that's declared with `?` has a flag, like
`has_report`. If the output exists on every tick, its flag is true after each successful one.

The values that `prev(x, first, n)` keeps are an array inside the memory, at 8 bytes for each int or
real. A tick never copies that array, so its time and its stack don't grow with n.

A chain of sections can nest in the C as deeply as it's long. C99 lets a compiler limit that to 127
levels, so one other than GCC may need its limit raised.

**Names** in the C are lower-case ASCII, so `Año` is `ano`, `Δp` is `p` and `ω` is `v`. There are
three groups of them: the controller's inputs, its outputs together with their flags, and the file's
modes. A name that meets a reserved word, or a name outside its group, gets a number, so `long` is
`long_2`. The names that C99 gives to `<math.h>`, `<stdbool.h>` and `<stdint.h>` are reserved too, so
an input `round` is `round_2`, and the mode `T` of a controller `double` is `double_t_2`. If two in
one group would be alike, as with `T, t` or `long, long_2`, `compile` reports a mistake, and you have
to rename one. `check` and `run` accept them.

    ctl.sig:1:20: the input `ω` and the input `v` would both be `v` in the C

## Warnings

- **`moving_mean` reads low until its window fills.** Its running sum also keeps rounding errors, and
  never recovers from a huge reading. With a window of 2, the readings 10, 9.9e37, 10, 10 leave it
  at 0. Clamp the readings, or sum ints.
- **Keep a moving sum in a block of its own.** It goes wrong if it's written straight in a section,
  whether that's a plain `when` or one that restarts. There `sum` is paused or forgotten, while an x
  from outside goes on and keeps its past. So the sum subtracts readings that aren't in it.
- **A bad value in a delay can stop the firmware.** Once a 0 has reached the end of the delay in
  `y = x / prev(x, 1, 2)`, the C faults on every tick until you call `_reset`. A refused tick changes
  no memory, so the 0 never leaves.
- **A guard doesn't protect a block or its arguments.** `clamp(x / n, 0, 9) when n != 0` can fault,
  since the block runs on every tick, as it does in a branch of an `if`. Put it in a section instead,
  as in `when n != 0 { y = clamp(x / n, 0, 9) }`.
- **A block can't be used where one of its outputs would never exist,** even if you don't need that one.
- **A quoted cell may span lines.** So two lone ditto marks (`"`) swallow the rows between them, with
  no message, even in a column that isn't used.
- **`--keep` can repeat a column's name.** If `pitch` is also an output, `--keep pitch` prints two
  columns with that name.

## How sure you can be

**Every compile is checked.** The compiler's passes aren't proved. Instead the finished step function
is audited before it's run or printed, and sigstep stops with a panic if the audit fails. It's proved
that the audit can't be skipped, and that on every tick of a function that passes it:
- Each signal is computed once if the tick is one of its own, and otherwise not at all. None is read
  before it's been computed.
- Every signal of a paused block is absent, and so are those of the blocks inside it.
- An equation's formula only takes values, present or past, from the use of a block that it's
  written in, and from the outputs of the blocks that this use calls.

src/soundness.stet says that exactly. The audit also checks that a signal's memory is saved on each
of its ticks, but that check is only tested. So is the fact that good equations pass the audit.

**These things are proved of each tick of `run`,** for every function that has passed the audit:
- A signal is never read while it's absent, and is present on just the ticks of its rate.
- A paused block keeps its memory unchanged, even on the tick of a restart, and so does any absent
  signal. A refused tick changes no memory, including that of restarts.
- The values that are kept of a signal change in just one way: its present value is added, once, and
  the oldest is dropped if there's no room. The rest keep their order.
- So a restart erases no values. It works by having a `prev` or `hold` ignore them, and that the right
  ones do so is only tested.
- No use of a block writes another's memory. The only memory of another's that it reads is the past
  of a result that it called for, as in `prev(f(x), 0)`.
- No signal or memory holds an infinite or undefined real, whether it came from a reading, a literal
  or an operator.
- On ints, `+`, `-`, `*`, `div`, `mod`, `min`, `max`, `abs`, negation and `floor` give the exact
  answer, or a fault just when it doesn't fit or the divisor is 0. `floor` of a real rounds down, and
  faults just when that doesn't fit. That each is given the right operands is only tested.

**It's partly proved that a restart never changes a signal's rate.** It's proved that adding signals
such as `restart@7` changes no other's rate. It's only tested that a restart has no effect on how the
rates are first inferred.

**One thing is proved of the C's names.** When the compiler names an input, output, flag or
mode, it never picks a name that's taken, or one that belongs to another in the same group. It's only
tested that each is spelled correctly, put in the right group and printed under the name that was picked.

**It's proved that the exit code is never 0 or 3** if the library that writes standard output has
reported a loss. It's only tested that every row is handed to that library.

**The proofs have limits.**
- They take the compiler's word for each signal's rate, the use that it belongs to, how many of its
  values are kept, and when each use is paused. That these match your equations is only tested.
- They say when a signal exists and whose memory may change, but not what a formula's value is, even
  that of a `prev`. A run that never saved its memory, or refused every tick, would meet them too.
- They cover one tick at a time. Reading the table, carrying the memory from row to row and printing
  the results are only tested. So is all that `check` prints.
- They end at the step function and its names, so nothing about the text of the C is proved.
- They rule out the panic for an absent signal, but not every panic. In particular they don't show
  that a value has its signal's type. A run checks that an operator can take its operands, and that a
  tested signal has one of its type's cases. It also checks that a history has the value that's read.

**The rest is only tested.**
- Results and faults are what the equations say, a block pauses when it should and then resumes, and
  each call is a use of its own. The tests compare every signal of every use with a plain model, which
  has its own types and arithmetic. Their programs are made up and shuffled, and have ints, reals,
  faults, blocks with several outputs, and feedback through other signals.
- Both kinds of restart forget just what they should, and when they should. They're compared with the
  same model, and a restarted block is also compared with a new use of it.
- `prev(x, first, n)` picks the right value. The model checks that for n up to 5, and examples do for
  1000. On made-up programs, n changes no rate, and 1 gives the very same C as no n.
- Arithmetic on reals, comparisons and the folding of constants agree with the same model.
- Your equations are rejected just if they have a loop without a delay, as NOTES.md defines one, and
  its path skips no step. The made-up wirings go through sections, conditions and their copies, `if`,
  `hold`, delays, restarts and blocks.
- A rate's words pick just the ticks when its value exists, in `check` and in the message about mixed
  rates. They're read back and compared with a run, on made-up controllers.
- `e when c` computes and faults as a section does, on made-up formulas without blocks.
- The C gives the same values as the model and `run`, and faults on the same line as `run`. It also
  keeps a history off the heap and the stack. These tests need a C compiler, `cc`.
- The C is valid C99. Those same programs are built, and each name that `cc` finds in the included
  headers is tried as a signal, and as a mode or a kind of mode if it could be one.
- `compile` refuses just the names that clash in a group, on made-up headers and modes. The fields of
  the inputs and outputs don't depend on the equations.
- Each command takes under 10 s on 80 uses of a chain of 250, and on 400 sections with a `pi` each.
- Examples cover parsing, types and grouping. They also show that an int that's too large is refused,
  in a literal or a reading.

## Changing the program

src/compiler.stet lists the passes in order, and NOTES.md has the rules that the spec left open. A
module's tests are beside it in src/. Those in test/commands/ run the whole command, and the rest of
test/ has the model, the made-up programs and the scripts.

`stet test --fix` checks an edit in seconds. A change is ready when `stet prove --thorough` and
`stet test --thorough --scripts` both pass.

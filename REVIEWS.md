# Reviews

## 2027-01-08, of a476f1a

One bug, in how `check` and messages put a rate into words. No wrong table, wrong C or panic was found.

**Tried**
- 13,000 made-up controllers that mix blocks, sections, modes, slow inputs, `hold`, `prev` with n up to
  4 and both kinds of restart, for 60 ticks each. `run` agreed with the C, and with a model written
  for this review (which gave up on one). None of the 330,000 drafts behind them made `check` panic.
- 230,000 variants, with equations shuffled, `afresh` added or dropped, or the controller put inside a
  restart. None changed whether the file was accepted.
- Delays of 1, 999 and 1000 in a paused and restarted block, for 300,000 ticks, against a known answer,
  in `run` and in the C with sanitizers. Also 15 ways to write n, right and wrong.
- Large files: 1,001 delays in one formula, 600 histories of 1000, 300 turbines, 200 `afresh` sections,
  and nesting 30 deep. The slowest took 2.5 s.
- Tables with a byte-order mark, CR, quotes, blank or repeated rows, decimal commas, and an end inside
  a quote. Also `run` piped into itself, a linked file, a full disk and a closed output.

### Bug: `check` says that a signal exists "when alarm", but it also exists while `alarm` is absent

    block gusts(wind: real, fresh: bool) -> (alarm: bool?, peak: real?) {
      high = wind > 25
      alarm = high when fresh
      peak = wind when high
    }
    block b(wind: real, fresh: bool) -> (alarm: bool?, peak: real?) {
      alarm, peak = gusts(wind, fresh)
    }

- **Right:** `peak` exists whenever `high` is true, fresh or not, so `check` should say something like
  `when gusts#1.high`. README.md says that `check` shows each signal's rate, and that `when c` means
  only the ticks when c is true.
- **Seen:** `check` prints `peak  real  when alarm`. But for the row `wind=31, fresh=0`, `run` rightly
  leaves `alarm` absent and gives `peak` 31.
- Messages have the same fault. Trust `check` and add `excess = peak - (25 when alarm)` to `b`, and
  it's refused: "this mixes a value that exists when alarm with one that exists when fresh and alarm".

### For the owner to decide

Each of these follows the written rules, but could hurt a user. The first three give no warning.

1. **The ticket's moving sum goes wrong for good if it's written straight in a section.** Take
   `sum = prev(sum, 0) + wind - prev(wind, 0, 2)` and a steady wind of 10, so that the sum should be
   20. Inside `restart on r { … }`, it's 0 from a restart on the third tick onward. README.md warns of
   that. It's also always 0 inside a plain `when on { … }` that first runs on the third tick, and
   README.md doesn't warn of that. Should `check` point these out?
2. **README.md's `moving_mean` never recovers from one huge reading,** such as a sensor's code for
   "out of range". With a window of 2, the readings 10, 9.9e37, 10, 10, 10, … give a mean of 0 from the
   fourth tick on, and not 10, because rounding has lost the rest of the sum. Should README.md say to
   clamp the readings, or to sum ints?
3. **A gust timer can still span calm ticks.** With winds of 30, 10 and 30, a count inside
   `when gearbox > 80 { } else when wind > 25 afresh { … }` gives 1 and then 2, if the calm tick has no
   thermometer reading. So does one inside `when stop { } else { when wind > 25 afresh { … } }`, if
   `stop` is true on the calm tick. The ticket asks for the first, and NOTES.md gives the second.
4. **One bad value in a delay can stop the firmware until it's reset.** With `y = x / prev(x, 1, 2)`
   and the readings 0, 5, 5, 5, …, the C accepts the 0, and then faults on every tick from the third.
   A refused tick changes no memory, so the 0 never leaves the history. README.md doesn't say that
   firmware may have to call `_reset` after a fault.
5. **A dead time can't be tuned to 0 if it's a loop's only delay.** `u = x - y; y = prev(u, 0, dead)` is
   rejected as a loop when `dead` is 0. The spec asks for that, but the ticket hoped to change just
   one constant.

## 2027-01-08, second review, of d3e8227

Two bugs: a slow compile, and a rare name that breaks the C. No wrong table or panic was found.

**Tried**
- 45,000 made-up formulas with few parentheses, on the extreme ints and reals. Python's answers agreed
  with `run`, with the same formulas as constants, and with the C at `-O3`, at `-Os` or with sanitizers.
- 298,000 copies of the samples with typos, moved lines or a cut end, and 298,000 dense tangles of
  conditions, modes and restarts. None panicked or hung.
- 74,000 of those tangles, used as a block that's paused or restarted and is given one signal for
  several inputs. Each gave what it gives alone, on just the rows when it ran.
- Each lower-case name in the C's own headers as an input, and signals named `prev` or `afresh`.
- Odd numbers in cells, cells of several lines, `--keep`, `--show`, and files in other encodings.
- Large files: 600 modes, 20,000 inputs, blocks 500 deep, 100,000 parentheses and a loop of 50,000.

### Bug 1: a long `else when` chain takes a minute or more to compile once blocks are involved

Take a power curve of 250 sections, as in test/run.sh, and use it for each of a farm's 80 turbines:

    { echo 'block curve(wind: int) -> (power: int) {'
      seq 250 | sed 's/.*/when wind < & { power = & } else/'
      echo '{ power = 0 } }'
      echo 'block farm(wind: int) -> (total: int) { total = 0'
      seq 80 | sed 's/.*/+ curve(wind + &)/'
      echo '}'; } > farm.sig

- **Right:** a few seconds. README.md warns that long chains are slow, but says that "400 take a few
  seconds". With the curve written as `if … else if`, this farm compiles and runs a row in 0.04 s.
- **Seen:** a release build takes 103 s to `check` it. `run` waits about as long, and is then right.
- One chain is enough. After examples/turbine.sig, a block with 400 sections like
  `when wind < 7 { y = pi(error, 7, 1, 30) } else` takes 46 s. With just `y = 7` in each, it takes 6 s.

### Bug 2: `compile` can print C that doesn't compile, if a mode is named `T`

    modes Fase = R | S | T
    block double(x: real) -> (y: real) { y = 2 * x }

- **Right:** valid C99, with a number after the name that's in the way, as `long` becomes `long_2`.
- **Seen:** `compile` exits 0, and names the mode `double_t`. `cc -std=c99` refuses that, since the
  `<math.h>` that the file includes declares it too. A kind of mode named `T` does the same.

### For the owner to decide

Each of these follows the written rules, or could be read to. The first three give no warning.

1. **A decimal comma in `prev` now makes a longer delay.** An engineer who types `prev(wind, 0,5)` for
   a first value of 0.5 gets the wind five ticks ago, with a first value of 0. The winds 1 to 7 give
   0, 0, 0, 0, 0, 1, 2. Should a comma with a digit right on each side be refused there?
2. **Ditto marks in an unused column swallow rows.** Under the header `power,note`, the five rows
   `1,gusty`, `1,"`, `1,`, `1,"` and `1,` run as three ticks, and exit 0. It's valid CSV, in which all
   that's between the two marks is one cell. Should `run` point out a cell of several lines?
3. **`--keep` can give two columns one name.** To compare a logged `pitch` with the output `pitch`,
   `--keep pitch` prints the header `pitch,pitch`. A program that reads it by name may get either.
4. **A guard doesn't protect a block's arguments.** With n = 0, `min(max(x / n, 0), 9) when n != 0` is
   absent. But `clamp(x / n, 0, 9) when n != 0` refuses the tick, and so does
   `if n != 0 then clamp(x / n, 0, 9) else 0`. README.md says that such blocks keep running, but
   NOTES.md says that "a `when` guards all that's on its left", with no exception.
5. **A block can't be used where one of its outputs never exists,** even if that one isn't wanted.
   Say that `drive` gives `torque` when `on`, and `brake` otherwise. Then
   `when on { torque, unused = drive(on, x) }` is refused: "this equation for `unused` can never run".
   There's no way to leave an output out, and NOTES.md allows an equation that never runs "in one use
   of its block".

# Reviews

## 2027-01-08, of a476f1a

One bug, in how `check` and messages put a rate into words. No wrong table, wrong C or panic was found.

**Tried**
- 13,000 made-up controllers that mix blocks, sections, modes, slow inputs, `hold`, `prev` with n up to
  4 and both kinds of restart, for 60 ticks each. `run` agreed with the C, and with a model written
  for this review (which gave up on one). None of the 330,000 drafts behind them made `check` panic.
- 230,000 variants, with equations shuffled, `afresh` added or dropped, or the controller put inside a
  restart. None changed whether the file was accepted.
- Delays of 1, 999 and 1000 in a paused and restarted block, for 300,000 ticks, against a known answer,
  in `run` and in the C with sanitizers. Also 15 ways to write n, right and wrong.
- Large files: 1,001 delays in one formula, 600 histories of 1000, 300 turbines, 200 `afresh` sections,
  and nesting 30 deep. The slowest took 2.5 s.
- Tables with a byte-order mark, CR, quotes, blank or repeated rows, decimal commas, and an end inside
  a quote. Also `run` piped into itself, a linked file, a full disk and a closed output.

### Bug: `check` says that a signal exists "when alarm", but it also exists while `alarm` is absent

    block gusts(wind: real, fresh: bool) -> (alarm: bool?, peak: real?) {
      high = wind > 25
      alarm = high when fresh
      peak = wind when high
    }
    block b(wind: real, fresh: bool) -> (alarm: bool?, peak: real?) {
      alarm, peak = gusts(wind, fresh)
    }

- **Right:** `peak` exists whenever `high` is true, fresh or not, so `check` should say something like
  `when gusts#1.high`. README.md says that `check` shows each signal's rate, and that `when c` means
  only the ticks when c is true.
- **Seen:** `check` prints `peak  real  when alarm`. But for the row `wind=31, fresh=0`, `run` rightly
  leaves `alarm` absent and gives `peak` 31.
- Messages have the same fault. Trust `check` and add `excess = peak - (25 when alarm)` to `b`, and
  it's refused: "this mixes a value that exists when alarm with one that exists when fresh and alarm".

### For the owner to decide

Each of these follows the written rules, but could hurt a user. The first three give no warning.

1. **The ticket's moving sum goes wrong for good if it's written straight in a section.** Take
   `sum = prev(sum, 0) + wind - prev(wind, 0, 2)` and a steady wind of 10, so that the sum should be
   20. Inside `restart on r { … }`, it's 0 from a restart on the third tick onward. README.md warns of
   that. It's also always 0 inside a plain `when on { … }` that first runs on the third tick, and
   README.md doesn't warn of that. Should `check` point these out?
2. **README.md's `moving_mean` never recovers from one huge reading,** such as a sensor's code for
   "out of range". With a window of 2, the readings 10, 9.9e37, 10, 10, 10, … give a mean of 0 from the
   fourth tick on, and not 10, because rounding has lost the rest of the sum. Should README.md say to
   clamp the readings, or to sum ints?
3. **A gust timer can still span calm ticks.** With winds of 30, 10 and 30, a count inside
   `when gearbox > 80 { } else when wind > 25 afresh { … }` gives 1 and then 2, if the calm tick has no
   thermometer reading. So does one inside `when stop { } else { when wind > 25 afresh { … } }`, if
   `stop` is true on the calm tick. The ticket asks for the first, and NOTES.md gives the second.
4. **One bad value in a delay can stop the firmware until it's reset.** With `y = x / prev(x, 1, 2)`
   and the readings 0, 5, 5, 5, …, the C accepts the 0, and then faults on every tick from the third.
   A refused tick changes no memory, so the 0 never leaves the history. README.md doesn't say that
   firmware may have to call `_reset` after a fault.
5. **A dead time can't be tuned to 0 if it's a loop's only delay.** `u = x - y; y = prev(u, 0, dead)` is
   rejected as a loop when `dead` is 0. The spec asks for that, but the ticket hoped to change just
   one constant.

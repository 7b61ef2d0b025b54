# Notes

## Open questions about the spec

None.

## Rules that must always hold

1. A signal is never read on a tick when it is absent.
2. A paused block keeps its memory unchanged, even on a tick when a section around it restarts.
3. Each use of a block has its own memory.
4. A feedback loop without a delay is rejected, with its path.
5. The step function computes what my equations say, in whatever order I wrote them, and the C
   gives the same numbers as a run against a table.
6. A wrapped, infinite or undefined number never reaches an output or the memory.
7. The input and output fields in the C depend only on the controller's header and the file's modes,
   and never on its equations.
8. In the C that `compile` prints, no input, output, flag or mode goes by a name that belongs to
   another in its group.
9. When `run` exits 0 or 3, every row before the stop has been written.
10. From a restart on, each block used in the section gives just what a new use of it would give for
    the same arguments.
11. A restart never changes a signal's rate, or the past that's seen from outside its section.
12. `prev(x, first, 1)` gives just what `prev(x, first)` does.
13. The C allocates nothing.
14. A rate that `check` or a message shows, read as it's written, picks just the ticks when that
    value exists.
15. Whenever `compile` exits 0, it has printed valid C99.

## Other rules

- `prev` belongs to the signal: `prev(x, 0)` is x on the last tick when x existed, wherever it's
  read. So a section's own signals and blocks freeze while it's paused, but `prev(wind, 0)` of a
  signal from outside the section is still the wind one tick ago.
- A paused block resumes where it stopped, unless a section around it has restarted since, by
  `restart on` or `afresh`. A restart that waits for a paused block is in its caller's memory.
- Only `else when` continues a chain. In `else { when c afresh { … } }` the inner `when` is a chain of
  its own, which is paused, and not left, while the `else` doesn't run.
- A chain that stops at an absent condition leaves the sections before it, whose conditions it found
  false. It doesn't look at a later condition, so that one's section isn't left even if it's false.
- `prev(x, first, 0)` is no delay, so a loop through it is rejected, and it keeps nothing of x. `first`
  isn't evaluated, but counts for the type, the rate and loops, and any block in it still runs.
- `prev(c, first, 0)` isn't a plain copy of the condition c, so tuning n to 0 changes no rate.
- The n of `prev(x, first, n)` can't be a real, even `2.0`, or a formula, even `2 * window`. A constant
  that's defined by a formula will do.
- The comma before the third argument of `prev` is refused if a written number touches it on each side,
  even in `prev(x, 1.5,2)` or `prev(x, y - 1,2)`. No other comma needs a space.
- A signal that's looked back at by more than one tick keeps one history, as long as the largest n.
  All of its delays share that.
- `restart on c` is accepted where the signal c never exists, and never restarts. A formula that reads
  c there is a mistake, as in any equation.
- `restart on prev(n, 0) > 9 { when x > 0 { n = … } }` is accepted, although the section decides
  whether the `prev` exists. It's a loop if deciding that takes a past that the restart forgets.
- The step function is printed in C99.
- A fault, such as a division by zero or an overflow, refuses the tick, which then changes nothing.
  It causes no restart, leaves no section, and uses up no restart that's waiting.
- An int that stands for a real becomes the nearest double, so
  `9007199254740993 > 9007199254740992.0` is false. That only matters past 2^53. It happens beside a
  real, and in `/` and `sqrt`, but not in `floor`.
- Every block in a file has to be sound by itself, even if the controller doesn't use it. Only the
  first mistake is reported.
- An equation that can never run is a mistake, unless that's only so in one use of its block.
- Using a signal never changes its rate. One that reads only constants and its own past runs
  whenever its section does.
- The compiler knows that two conditions are the same only if they test the same signal, or a plain
  copy of it. To use `wind > 25` for one rate in two places, give it a name.
- If a section's condition is absent on a tick, neither the section nor its `else` runs.
- A loop may pass through a block whose output only needs its input's past. An `if` doesn't break a
  loop, and nor does `hold` or a test that every mode passes.
- Two signals may feed each other in opposite directions in sections that exclude each other. That's
  a loop only if a signal between them runs in both. Such sections may restart each other too.
- It isn't a loop if a copy only decides when its own block runs. If `f` hands its first input
  straight back, `d = f(a when a, 1 when d)` is accepted, since d is just a.
- `prev(x, 0)` only exists when x does, so it's a loop if it decides whether x exists. A loop that's
  closed by a rate in this way is only reported once the rates agree.
- A `when` guards all that's on its left, including conditions. So `x when 10 / n > 1 when n != 0`
  never divides by zero, but it can with the two conditions swapped.
- A condition that's a formula goes by its line, as `condition@7`, and the next one on that line as
  `condition@7.2`.
- In a rate, a condition from inside a block goes by its outermost copy that exists whenever it does.
  The conditions before it count, so with `alarm = high when fresh` in `gusts`, one rate is
  `when gusts#1.high` and another is `when fresh and alarm`.
- A signal that's defined in several sections is one signal, with one memory.
- A signal that no output needs is still computed, and can fault. `if`, `and` and `or` only evaluate
  the side that they need.
- The names of modes and constants belong to the whole file, so two kinds of mode can't share one,
  and no signal can have one. A constant can use only the constants above it.
- In a table, spaces around a cell are dropped. Blank lines are skipped, except between the rows of a
  table with one column, where one is a missing reading. With `--decimal-comma`, a real with a point
  is refused.
- `verdadero` and `falso` are only bools in the cell of a bool input. Anywhere else they're names.
- A run ends as soon as it finds that output was lost, so a bad row further on isn't reported. If a
  refused row or an unreadable table stops it first, that's reported and then the loss.
- Where names from different groups meet in the C, the modes choose first, then the inputs, then the
  outputs and their flags. A local signal never takes a name from any of them, and is never refused
  for its own.
- C99 lets a compiler add ints of other widths, such as `int24_t` or `uint_fast40_t`. Those names are
  reserved for each multiple of 8 up to 128. `interval_t` isn't, and nor is a name that only POSIX or
  GNU adds to the headers, such as `y1` or `gamma`.
- The group of modes has every mode in the file, even one that the controller doesn't use. A kind of
  mode, such as `State`, is in no group, so the name of its type in C only ever gets a number.
- Of several clashes in the C, the first among the modes is reported, or else the first among the
  inputs, or else the first among the outputs.

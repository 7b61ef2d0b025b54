# Notes

## Open questions about the spec

None.

## Rules that must always hold

1. A signal is never read on a tick when it is absent.
2. A paused block keeps its memory unchanged, even on a tick when a section around it restarts.
3. Each use of a block has its own memory.
4. A feedback loop without a delay is rejected, with its path.
5. The step function computes what my equations say, in whatever order I wrote them, and the C
   gives the same numbers as a run against a table.
6. A wrapped, infinite or undefined number never reaches an output or the memory.
7. The input and output fields in the C depend only on the controller's header and the file's modes,
   and never on its equations.
8. In the C that `compile` prints, no input, output, flag or mode goes by a name that belongs to
   another in its group.
9. When `run` exits 0 or 3, every row before the stop has been written.
10. From a restart on, each block used in the section gives just what a new use of it would give for
    the same arguments.
11. A restart never changes a signal's rate, or the past that's seen from outside its section.
12. `prev(x, first, 1)` gives just what `prev(x, first)` does.
13. The C allocates nothing.
14. A rate that `check` or a message shows, read as it's written, picks just the ticks when that
    value exists.
15. Whenever `compile` exits 0, it has printed valid C99.

## Other rules

**Rates and conditions**
- Using a signal never changes its rate. One that reads only constants and its own past runs
  whenever its section does.
- The compiler knows that two conditions are the same only if they test the same signal, or a plain
  copy of it. To use `wind > 25` for one rate in two places, give it a name.
- A chain stops at the first condition that's absent, and then none of its sections runs, not even its
  `else`. Only the sections before that condition are left, even if a later one's condition is false.
- Only `else when` continues a chain. In `else { when c afresh { … } }` the inner `when` is a chain of
  its own, which is paused, and not left, while the `else` doesn't run.
- `restart on c` is accepted where the signal c never exists, and never restarts. A formula that reads
  c there is a mistake, as in any equation.

**Delays and memory**
- `prev(x, first, 0)` keeps nothing of x. It isn't a plain copy of x, so tuning n to 0 changes no rate.
  `first` isn't evaluated, but counts for the type, the rate and loops, and any block in it still runs.
- The n of `prev(x, first, n)` can't be a real, even `2.0`, or a formula, even `2 * window`, but a
  constant that's defined by a formula will do. The comma before n is refused if a written number
  touches it on each side, even in `prev(x, 1.5,2)` or `prev(x, y - 1,2)`. No other comma needs a space.
- A signal has one memory, even if it's defined in several sections. If it's looked back at by more
  than one tick, all of its delays share one history, as long as the largest n.
- A restart that waits for a paused block is in its caller's memory.

**Loops and other mistakes**
- A loop may pass through a block whose output only needs its input's past. An `if` doesn't break a
  loop, and nor does `hold` or a test that every mode passes.
- Two signals may feed each other in opposite directions in sections that exclude each other. That's
  a loop only if a signal between them runs in both. Such sections may restart each other too.
- It isn't a loop if a copy only decides when its own block runs. If `f` hands its first input
  straight back, `d = f(a when a, 1 when d)` is accepted, since d is just a.
- `prev(x, 0)` only exists when x does, so it's a loop if it decides whether x exists. A loop that's
  closed by a rate in this way is only reported once the rates agree.
- `restart on prev(n, 0) > 9 { when x > 0 { n = … } }` is accepted, although the section decides
  whether the `prev` exists. It's a loop if deciding that takes a past that the restart forgets.
- An equation that can never run is a mistake, unless it's inside a block and that's only so in one use.
- The names of modes and constants belong to the whole file, so two kinds of mode can't share one,
  and no signal can have one. A constant can use only the constants above it.
- Every block in a file has to be sound by itself, even if the controller doesn't use it. Only the
  first mistake is reported.

**Arithmetic and faults**
- A signal that no output needs is still computed, and can fault. A refused tick causes no restart,
  leaves no section, and uses up no restart that's waiting.
- A `when` guards all that's on its left, including conditions, except for a block and its arguments.
  So `x when 10 / n > 1 when n != 0` never divides by zero, but it can with the two conditions
  swapped. With the same exception, `if`, `and` and `or` only evaluate the side that they need.
- An int that stands for a real becomes the nearest double, so
  `9007199254740993 > 9007199254740992.0` is false. That only matters past 2^53. It happens beside a
  real, and in `/` and `sqrt`, but not in `floor`.

**Names in `check` and in messages**
- A condition that's a formula goes by its line, as `condition@7`, and the next one on that line as
  `condition@7.2`.
- In a rate, a condition from inside a block goes by its outermost copy that exists whenever it does.
  The conditions before it count, so with `alarm = high when fresh` in `gusts`, one rate is
  `when gusts#1.high` and another is `when fresh and alarm`.

**Tables**
- Spaces around a cell are dropped. Blank lines are skipped, except between the rows of a table with
  one column, where one is a missing reading. With `--decimal-comma`, a real with a point is refused.
- A run ends as soon as it finds that output was lost, so a bad row further on isn't reported. If a
  refused row or an unreadable table stops it first, that's reported and then the loss.

**Names in the C**
- The file's modes choose their names first, even those that the controller doesn't use. Then come
  the inputs, then the outputs and their flags, and last the local signals. The first clash in that
  order is the one that's reported. A local signal and a kind of mode, such as `State`, are in no
  group, so they only ever get a number.
- The names that C99 lets a compiler add for other widths, such as `int24_t` or `uint_fast40_t`, are
  reserved for each multiple of 8 up to 128. `interval_t` isn't, and nor is a name that only POSIX or
  GNU adds to the headers, such as `y1` or `gamma`.

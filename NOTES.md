# Notes

## Open questions about the spec

- **What is a previous value inside a section?** The spec doesn't say. Here, memory belongs to
  the signal: `prev(x, 0)` is x on the last tick when x existed, wherever it's read. So a section's
  own signals and blocks freeze while it's paused, but `prev(wind, 0)` of a signal from outside the
  section is still the wind one tick ago, and not the wind when the section last ran.
- **Does a block start afresh when its mode comes back?** The spec says that its memory is
  unchanged, so it resumes. There is no way to reset one.
- **What language is the "plain step function" in?** C99, since that's what controllers run.
- **What happens on a division by zero or an overflow?** The tick is refused, and changes nothing.

## Rules that must always hold

1. A signal is never read on a tick when it is absent.
2. A paused block keeps its memory unchanged.
3. Each use of a block has its own memory.
4. A feedback loop without a delay is rejected, with its path.
5. The step function computes what my equations say, in whatever order I wrote them, and the C
   gives the same numbers as a run against a table.
6. A wrapped, infinite or undefined number never reaches an output or the memory.

## Other rules

- Every block in a file has to be sound by itself, even if the controller doesn't use it. Only the
  first mistake is reported.
- An equation that can never run is a mistake, unless that's only so in one use of its block.
- Using a signal never changes its rate. One that reads only constants and its own past runs
  whenever its section does.
- The compiler knows that two conditions are the same only if they test the same signal, or a plain
  copy of it. To use `wind > 25` for one rate in two places, give it a name.
- If a section's condition is absent on a tick, neither the section nor its `else` runs.
- A loop may pass through a block whose output only needs its input's past, and two signals may feed
  each other in opposite directions in sections that exclude each other. An `if` doesn't break a
  loop, and nor does `hold` or a test that every mode passes.
- An int that stands for a real becomes the nearest double, which past 2^53 may be another number.
  That happens beside a real, even in a comparison, and in `/` and `sqrt`, but not in `floor`.
- A signal that's defined in several sections is one signal, with one memory.
- A signal that no output needs is still computed, and can fault. `if`, `and` and `or` only evaluate
  the side that they need.
- The names of modes and constants belong to the whole file, so two kinds of mode can't share one,
  and no signal can have one. A constant can use only the constants above it.
- In a table, a bool is `true`, `false` (in any case), `1` or `0`, and spaces around a cell are
  dropped. Blank lines are skipped, except between the rows of a table with one column, where one is
  a missing reading. With `--decimal-comma`, a real with a point is refused.
- In the C, names are lower-case ASCII, and get a number if they would clash.

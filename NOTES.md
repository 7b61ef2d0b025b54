# Notes

## Open questions about the spec

- **What is a previous value inside a section?** The spec doesn't say. Here, memory belongs to
  the signal: `prev(x, 0)` is x on the last tick when x existed, wherever it's read. So a section's
  own signals and blocks freeze while it's paused, but `prev(wind, 0)` of a signal from outside the
  section is still the wind one tick ago, and not the wind when the section last ran.
- **Does a block start afresh when its mode comes back?** The spec says that its memory is
  unchanged, so it resumes. There is no way to reset one.
- **What language is the "plain step function" in?** C99, since that's what controllers run.
- **What happens on a division by zero or an overflow?** The tick is refused, and changes nothing.

## Rules that must always hold

1. A signal is never read on a tick when it is absent.
2. A paused block keeps its memory unchanged.
3. Each use of a block has its own memory.
4. A feedback loop without a delay is rejected, with its path.
5. The step function computes what my equations say, in whatever order I wrote them, and the C
   gives the same numbers as a run against a table.
6. A wrapped, infinite or undefined number never reaches an output or the memory.

#!/bin/sh
# Runs the built program, $PROGRAM, on a long table that arrives through a pipe.
set -eu

cat > count.sig <<'END'
block sum(x: int) -> (total: int) { total = prev(total, 0) + x }
block count(n: int) -> (odd: int, even: int) {
  when n mod 2 == 1 { odds = sum(n) } else { evens = sum(n) }
  odd = hold(odds, 0)
  even = hold(evens, 0)
}
END

{ echo n; seq 1000000; } | "$PROGRAM" run count.sig - > out
test "$(wc -l < out)" -eq 1000001
test "$(tail -n 1 out)" = 250000000000,250000500000

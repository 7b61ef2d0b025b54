#!/bin/sh
# Runs the built program, $PROGRAM, on tables of a million rows.
set -eu

cat > count.sig <<'END'
block sum(x: int) -> (total: int) { total = prev(total, 0) + x }
block count(n: int) -> (odd: int, even: int) {
  when n mod 2 == 1 { odds = sum(n) } else { evens = sum(n) }
  odd = hold(odds, 0)
  even = hold(evens, 0)
}
END

{ echo n; seq 1000000; } | "$PROGRAM" run count.sig - > out
test "$(wc -l < out)" -eq 1000001
test "$(tail -n 1 out)" = 250000000000,250000500000

# The longest window, which starts afresh every 3,000 ticks, beside a formula for its sum.
cat > window.sig <<'END'
block window(x: int) -> (sum: int) { sum = prev(sum, 0) + x - prev(x, 0, 1000) }
block shifts(n: int) -> (sum: int) { restart on n mod 3000 == 1 { sum = window(n) } }
END
{ echo n; seq 1000000; } | "$PROGRAM" run window.sig - > out
seq 1000000 | awk '
  BEGIN { print "sum" }
  { k = ($1 - 1) % 3000 + 1; if (k > 1000) k = 1000; printf "%d\n", k * $1 - k * (k - 1) / 2 }' | cmp - out

#!/bin/sh
# Runs the built program, $PROGRAM, on a long table and on a large controller.
set -eu

cat > count.sig <<'END'
block sum(x: int) -> (total: int) { total = prev(total, 0) + x }
block count(n: int) -> (odd: int, even: int) {
  when n mod 2 == 1 { odds = sum(n) } else { evens = sum(n) }
  odd = hold(odds, 0)
  even = hold(evens, 0)
}
END

{ echo n; seq 1000000; } | "$PROGRAM" run count.sig - > out
test "$(wc -l < out)" -eq 1000001
test "$(tail -n 1 out)" = 250000000000,250000500000

# This chain of 50,000 equations is written backward, and every other one is in a section.
{
  echo 'block chain(v0: int, on: bool) -> (v50000: int) {'
  seq 50000 -1 1 | awk '
    $1 % 2 { print "v" $1 " = v" $1 - 1 " + 1"; next }
    { print "when on { v" $1 " = v" $1 - 1 " + 1 } else { v" $1 " = prev(v" $1 ", 0) }" }'
  echo '}'
} > chain.sig
printf 'v0,on\n1,true\n7,false\n' | "$PROGRAM" run chain.sig - > out
test "$(echo $(cat out))" = 'v50000 50001 50001'
"$PROGRAM" check chain.sig > out
test "$(grep -c 'last value' out)" -eq 25000
"$PROGRAM" compile chain.sig > out
grep -q 'int chain_step' out

# A power curve, written as a chain of 250 sections.
{
  echo 'block curve(wind: int) -> (power: int) {'
  seq 250 | awk '{ print "when wind < " $1 " { power = " $1 * $1 " } else" }'
  echo '{ power = 0 } }'
} > curve.sig
printf 'wind\n0\n249\n250\n' | "$PROGRAM" run curve.sig - > out
test "$(echo $(cat out))" = 'power 1 62500 0'

# A timer for each of 250 bands of wind, all inside a restart.
{
  echo 'block count() -> (n: int) { n = prev(n, 0) + 1 }'
  echo 'block bands(wind: int, clear: bool) -> (stay: int) { restart on clear {'
  seq 250 | awk '{ print "when wind < " $1 " afresh { stay = count() } else" }'
  echo '{ stay = 0 } } }'
} > bands.sig
printf 'wind,clear\n249,0\n249,0\n0,0\n249,0\n249,0\n249,1\n' | "$PROGRAM" run bands.sig - > out
test "$(echo $(cat out))" = 'stay 1 2 1 1 2 1'

# The longest window, which starts afresh every 3,000 ticks, beside a formula for its sum.
cat > window.sig <<'END'
block window(x: int) -> (sum: int) { sum = prev(sum, 0) + x - prev(x, 0, 1000) }
block shifts(n: int) -> (sum: int) { restart on n mod 3000 == 1 { sum = window(n) } }
END
{ echo n; seq 1000000; } | "$PROGRAM" run window.sig - > out
seq 1000000 | awk '
  BEGIN { print "sum" }
  { k = ($1 - 1) % 3000 + 1; if (k > 1000) k = 1000; printf "%d\n", k * $1 - k * (k - 1) / 2 }' | cmp - out

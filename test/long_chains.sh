#!/bin/sh
# Gives the built program, $PROGRAM, long chains of equations and of sections.
set -eu

quickly() { (ulimit -t 10; exec "$PROGRAM" "$@"); }

# Takes a file whose controller is `farm`, a header, a row, and the output for that row. Each
# command has 10 s of processor time.
try() {
  quickly check "$1" > out
  quickly compile "$1" > out
  grep -q '^int farm_step' out
  printf '%s\n' "$2" "$3" | quickly run "$1" - > out
  test "$(tail -n 1 out)" = "$4"
}

# This chain of 50,000 equations is written backward, and every other one is in a section.
{
  echo 'block chain(v0: int, on: bool) -> (v50000: int) {'
  seq 50000 -1 1 | awk '
    $1 % 2 { print "v" $1 " = v" $1 - 1 " + 1"; next }
    { print "when on { v" $1 " = v" $1 - 1 " + 1 } else { v" $1 " = prev(v" $1 ", 0) }" }'
  echo '}'
} > chain.sig
printf 'v0,on\n1,true\n7,false\n' | "$PROGRAM" run chain.sig - > out
test "$(echo $(cat out))" = 'v50000 50001 50001'
"$PROGRAM" check chain.sig > out
test "$(grep -c 'last value' out)" -eq 25000
"$PROGRAM" compile chain.sig > out
grep -q 'int chain_step' out

# A power curve, written as a chain of 250 sections.
{
  echo 'block curve(wind: int) -> (power: int) {'
  seq 250 | awk '{ print "when wind < " $1 " { power = " $1 * $1 " } else" }'
  echo '{ power = 0 } }'
} > curve.sig
printf 'wind\n0\n249\n250\n' | "$PROGRAM" run curve.sig - > out
test "$(echo $(cat out))" = 'power 1 62500 0'

# A timer for each of 250 bands of wind, all inside a restart.
{
  echo 'block count() -> (n: int) { n = prev(n, 0) + 1 }'
  echo 'block bands(wind: int, clear: bool) -> (stay: int) { restart on clear {'
  seq 250 | awk '{ print "when wind < " $1 " afresh { stay = count() } else" }'
  echo '{ stay = 0 } } }'
} > bands.sig
printf 'wind,clear\n249,0\n249,0\n0,0\n249,0\n249,0\n249,1\n' | "$PROGRAM" run bands.sig - > out
test "$(echo $(cat out))" = 'stay 1 2 1 1 2 1'

# A power curve of 250 sections, for each of 80 turbines.
{
  echo 'block curve(wind: int) -> (power: int) {'
  seq 250 | sed 's/.*/when wind < & { power = & } else/'
  echo '{ power = 0 } }'
  echo 'block farm(wind: int) -> (total: int) { total = 0'
  seq 80 | sed 's/.*/+ curve(wind + &)/'
  echo '}'
} > curves.sig
try curves.sig wind 200 11074

# A PI in each of 400 sections.
{
  cat "$(dirname "$0")/../examples/turbine.sig"
  echo 'block farm(wind: real, error: real) -> (y: real) {'
  seq 400 | sed 's/.*/when wind < & { y = pi(error, &, 1, 30) } else/'
  echo '{ y = 0 } }'
} > gains.sig
try gains.sig wind,error 398.5,0.0625 25

# A chain of 700 for each way to write a section, in which & is its number. At that length, work
# that grows much faster than the square of the number is too slow.
while read -r section; do
  echo "$section"
  {
    echo 'block below(x: int, limit: int) -> (y: bool) { y = x < limit }'
    echo 'block count(first: int) -> (n: int) { n = prev(n, first - 1) + 1 }'
    echo 'block farm(wind: int, on: bool, clear: bool) -> (y: int?) {'
    seq 700 | sed 's/.*/low& = wind < &/'
    echo 'restart on clear { when wind > 0 {'
    seq 700 | sed "s/.*/$section else/"
    echo '{ y = 0 } } } }'
  } > chain.sig
  try chain.sig wind,on,clear 698,1,0 699
done <<'SECTIONS'
when wind < & { y = & }
when low& { y = & }
when below(wind, &) { y = & }
when wind < & afresh { y = count(&) }
when wind < & { when on { y = & } else { y = prev(y, 0) } }
SECTIONS

#!/bin/sh
# Asks the C compiler for every name in the headers that the C includes. Then it has the built
# program, $PROGRAM, spell each one in every way that it can, and checks that the C is still valid.
set -eu

echo 'block b() -> (y: int) { y = 1 }' > a.sig
"$PROGRAM" compile a.sig | grep '^#include' > headers.c
{ cc -std=c99 -E -P headers.c; cc -std=c99 -E -dM headers.c | sed 's/^#define \([^ (]*\).*/\1/'; } |
  grep -ow '[a-z][a-z0-9_]*' | sort -u > names
grep -qx int8_t names

# Compiles a block with this name, kind of mode, mode, and further inputs, outputs and equations.
# Its formula needs all that the C takes from the headers.
check() {
  cat > a.sig <<SIG
modes $2 = $3
block $1($4 x: real, n: int, m: $2) -> ($5 y: real) {
  $6 y = if m is $3 then floor(sqrt(abs(x))) + n else min(max(x, 0), 1)
}
SIG
  "$PROGRAM" compile a.sig > a.c
  cc -std=c99 -pedantic-errors -fsyntax-only a.c
}

# In capitals, none of the names is a keyword of the equations.
capitals=$(tr a-z A-Z < names)

# A controller's name and a mode's can meet at any underscore.
for name in $capitals; do
  block=$name
  while [ "$block" != "${block%_*}" ]; do
    block=${block%_*}
    check "$block" Kind "${name#"$block"_}" '' '' ''
    check "$block" "${name#"$block"_}" on '' '' ''
  done
done

# A signal gets a number even where it would only hide a name that the C doesn't use.
check_signals() {
  check b Kind on "$@"
  for name in $(cat names); do grep -qF "int64_t ${name}_2 = 0;" a.c; done
}

check_signals "$(printf '%s: int, ' $capitals)" '' ''
check_signals '' "$(printf '%s: int, ' $capitals)" "$(printf '%s = 1; ' $capitals)"
check_signals '' '' "$(printf '%s = 1; ' $capitals)"

#!/bin/sh
# Runs the built program, $PROGRAM, with its standard output on a full disk.
set -eu

if [ ! -c /dev/full ]; then
  echo 'this machine has no /dev/full' > "$SKIP_FILE"
  exit 0
fi

echo 'block b(n: int) -> (y: int) { y = 10 div n }' > a.sig
printf 'n\n5\n0\n' > table.csv
cat > wanted <<'END'
table.csv:3: the equation for `y` on line 1 divides by zero
sigstep: "standard output": the disk is full
exit 2
END

code=0
"$PROGRAM" run a.sig table.csv > /dev/full 2> found || code=$?
echo "exit $code" >> found
diff wanted found

# Once output is lost the run ends, however long the table is, and says so once.
code=0
{ echo n; yes 5; } | "$PROGRAM" run a.sig - > /dev/full 2> found || code=$?
echo "exit $code" >> found
tail -n 2 wanted | diff - found

#!/bin/sh
# Runs the largest ring, and a long log, through the built program.
set -eu

cat > ring <<END
chains 26
members 99
spares 99
at 0 flaky 2% for 500
at 0 assign 1 acme
at 100 crash b50
at 100 crash c1
END
"$PROGRAM" run ring > out
grep -q 'B replaced C.0' out
grep -qx 'Writes acknowledged: 1 of 1' out

awk 'BEGIN {
  for (n = 0; n < 30000; n++) print "at", int(n / 10), "assign", n, "customer" n
  print "at 1000 crash b2"
  print "at 9000 crash b1"
}' > writes
"$PROGRAM" run writes > out
grep -q 'A replaced B.1' out
grep -qx 'Writes acknowledged: 30000 of 30000' out

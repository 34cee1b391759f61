#!/bin/sh
# Runs the largest ring, and a long log, through the built program.
set -eu

cat > ring <<END
chains 26
members 99
spares 99
at 0 flaky 2% for 500
at 0 assign 1 acme
at 100 crash b50
at 100 crash c1
END
"$PROGRAM" run ring > out
grep -q 'B replaced C.0' out
grep -qx 'Writes acknowledged: 1 of 1' out

# Every chain of the largest ring is short at once. With a pool of 198, that takes 100 crashes each.
awk 'BEGIN {
  print "chains 26\nmembers 99\nspares 99"
  for (c = 0; c < 26; c++) for (n = 99; n <= 198; n++) {
    printf "at %d crash %c%d\n", 1500 * (c % 2), 97 + c, n
    printf "at 3000 restart %c%d\n", 97 + c, n
  }
  print "at 3000 refill all for 86400000"
}' > short
"$PROGRAM" run short > out
[ "$(grep -c 'to refill it$' out)" = 26 ]
[ "$(grep -c '] works$' out)" = 26 ]

# The same, called off just as the first refills have begun.
begun=$(awk '/begins to refill/ { print $1; exit }' out)
echo "at $((begun + 50)) cancel all" >> short
"$PROGRAM" run short > out
grep -q 'begins to refill' out
grep -q 'with .\.2 ' out
[ "$(grep -c 'works, with only 98 of its 99 members$' out)" = 26 ]
[ "$(grep -c 'not refilled: its window has closed$' out)" = 26 ]

awk 'BEGIN {
  for (n = 0; n < 30000; n++) print "at", int(n / 10), "assign", n, "customer" n
  print "at 1000 crash b2"
  print "at 9000 crash b1"
}' > writes
"$PROGRAM" run writes > out
grep -q 'A replaced B.1' out
grep -qx 'Writes acknowledged: 30000 of 30000' out

# B stalls for an hour with a long log, and the center retries its last writes all that time.
awk 'BEGIN {
  print "chains 2"
  for (n = 0; n < 100000; n++) print "at 0 assign", 2 * n + 1, "customer" n
  print "at 600000 crash a1\nat 600000 crash a2\nat 600000 crash a3\nat 600000 crash b3"
  for (n = 0; n < 16; n++) print "at 600000 assign", 2 * n + 1, "late"
  print "at 4200000 restart b3"
}' > stall
code=0
timeout 40 "$PROGRAM" run stall > out || code=$?
[ "$code" = 1 ] || { echo "the stalled run took too long, or failed: exit code $code"; exit 1; }
grep -qx 'Writes acknowledged: 100016 of 100016' out

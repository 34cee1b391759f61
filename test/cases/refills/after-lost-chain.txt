A lost chain blocks the next one's refill, but not the one before it.

== command
run script
== input
members 2
spares 0
at 100 crash b2
at 1000 crash c2
at 2000 restart b2
at 2000 restart c2
at 2500 crash a1
at 2500 crash a2
at 3000 refill all for 1000
== output
Timeline
   100 ms  b2 crashes
   335 ms  a1 suspects b2
   336 ms  b1 freezes B.0 at 1 entry
   387 ms  b1 holds a copy of B.0 with 1 entry
   391 ms  a1 proposes B.1 [b1]
   394 ms  chain A commits B.1 [b1]
   431 ms  b1 joins B.1 with 1 entry
  1000 ms  c2 crashes
  1228 ms  b1 suspects c2
  1238 ms  c1 freezes C.0 at 1 entry
  1291 ms  c1 holds a copy of C.0 with 1 entry
  1298 ms  b1 proposes C.1 [c1]
  1298 ms  chain B commits C.1 [c1]
  1333 ms  c1 joins C.1 with 1 entry
  2000 ms  b2 restarts
  2000 ms  c2 restarts
  2028 ms  b2 freezes B.0 at 1 entry
  2036 ms  c2 freezes C.0 at 1 entry
  2500 ms  a1 crashes
  2500 ms  a2 crashes
  3000 ms  every chain may be refilled for 1000 ms
  3028 ms  b1 begins to refill C.1 [c1]
  3036 ms  c1 freezes C.1 at 1 entry
  3080 ms  c1 holds a copy of C.1 with 1 entry
  3082 ms  c2 holds a copy of C.1 with 1 entry
  3088 ms  b1 proposes C.2 [c1 c2]
  3088 ms  chain B commits C.2 [c1 c2]
  3131 ms  c2 joins C.2 with 1 entry
  3137 ms  c1 joins C.2 with 1 entry

Repair order
  1. at 394 ms, A replaced B.0 [b1 b2] with B.1 [b1]
  2. at 1298 ms, B replaced C.0 [c1 c2] with C.1 [c1]
  3. at 3088 ms, B replaced C.1 [c1] with C.2 [c1 c2], to refill it

Chains
  A.0 [a1 a2] is stuck: no member is up, so there's no log to copy
      down: a1 a2
  B.1 [b1] works, with only 1 of its 2 members
      not refilled: chain A is broken
  C.2 [c1 c2] works

Writes acknowledged: 0 of 0
STUCK: A can't be repaired. The other chains still take writes.
== exit code
1

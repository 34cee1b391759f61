A window that closes just before a beat refills nothing, and says so.

== command
run script
== input
members 2
spares 0
at 100 crash b2
at 1000 crash c2
at 1500 refill B for 535
at 2000 restart b2
at 2000 restart c2
== output
Timeline
   100 ms  b2 crashes
   335 ms  a1 suspects b2
   336 ms  b1 freezes B.0 at 1 entry
   387 ms  b1 holds a copy of B.0 with 1 entry
   391 ms  a1 proposes B.1 [b1]
   394 ms  chain A commits B.1 [b1]
   431 ms  b1 joins B.1 with 1 entry
  1000 ms  c2 crashes
  1228 ms  b1 suspects c2
  1238 ms  c1 freezes C.0 at 1 entry
  1291 ms  c1 holds a copy of C.0 with 1 entry
  1298 ms  b1 proposes C.1 [c1]
  1298 ms  chain B commits C.1 [c1]
  1333 ms  c1 joins C.1 with 1 entry
  1500 ms  chain B may be refilled for 535 ms
  2000 ms  b2 restarts
  2000 ms  c2 restarts
  2028 ms  b2 freezes B.0 at 1 entry
  2036 ms  c2 freezes C.0 at 1 entry

Repair order
  1. at 394 ms, A replaced B.0 [b1 b2] with B.1 [b1]
  2. at 1298 ms, B replaced C.0 [c1 c2] with C.1 [c1]

Chains
  A.0 [a1 a2] works
  B.1 [b1] works, with only 1 of its 2 members
      not refilled: its window has closed
  C.1 [c1] works, with only 1 of its 2 members

Writes acknowledged: 0 of 0
HEALTHY: every chain works.
== exit code
0

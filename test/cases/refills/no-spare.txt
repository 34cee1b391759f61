A chain is refilled as far as its spares allow.

== command
run script
== input
spares 0
at 0 refill B for 86400000
at 10 refill all for 20
at 100 crash b2
at 100 crash b3
at 1000 restart b3
at 1000 isolate b3 for 500
== output
Timeline
     0 ms  chain B may be refilled for 86400000 ms
    10 ms  every chain may be refilled for 20 ms
   100 ms  b2 crashes
   100 ms  b3 crashes
   335 ms  a1 suspects b2
   335 ms  a1 suspects b3
   339 ms  b1 freezes B.0 at 1 entry
   391 ms  b1 holds a copy of B.0 with 1 entry
   393 ms  a1 proposes B.1 [b1]
   407 ms  chain A commits B.1 [b1]
   437 ms  b1 joins B.1 with 1 entry
  1000 ms  b3 restarts
  1000 ms  b3 is cut off for 500 ms
  1535 ms  a1 begins to refill B.1 [b1]
  1536 ms  b3 freezes B.0 at 1 entry
  1543 ms  b1 freezes B.1 at 1 entry
  1596 ms  b3 holds a copy of B.1 with 1 entry
  1600 ms  b1 holds a copy of B.1 with 1 entry
  1604 ms  a1 proposes B.2 [b1 b3]
  1611 ms  chain A commits B.2 [b1 b3]
  1638 ms  b1 joins B.2 with 1 entry
  1638 ms  b3 joins B.2 with 1 entry

Repair order
  1. at 407 ms, A replaced B.0 [b1 b2 b3] with B.1 [b1]
  2. at 1611 ms, A replaced B.1 [b1] with B.2 [b1 b3], to refill it

Chains
  A.0 [a1 a2 a3] works
  B.2 [b1 b3] works, with only 2 of its 3 members
      not refilled: no spare is up
  C.0 [c1 c2 c3] works

Writes acknowledged: 0 of 0
HEALTHY: every chain works.
== exit code
0

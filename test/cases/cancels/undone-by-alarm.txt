An alarm makes a repair of a refill that's called off, and it takes in a spare.

== command
run -
== input
spares 0
at 100 crash b2
at 1000 restart b2
at 2000 refill B for 9000
at 2060 cancel B
at 2061 suspect b3
== output
Timeline
   100 ms  b2 crashes
   335 ms  a1 suspects b2
   338 ms  b1 freezes B.0 at 1 entry
   339 ms  b3 freezes B.0 at 1 entry
   389 ms  b3 holds a copy of B.0 with 1 entry
   394 ms  b1 holds a copy of B.0 with 1 entry
   397 ms  a1 proposes B.1 [b1 b3]
   410 ms  chain A commits B.1 [b1 b3]
   433 ms  b3 joins B.1 with 1 entry
   434 ms  b1 joins B.1 with 1 entry
  1000 ms  b2 restarts
  1032 ms  b2 freezes B.0 at 1 entry
  2000 ms  chain B may be refilled for 9000 ms
  2035 ms  a1 begins to refill B.1 [b1 b3]
  2038 ms  b3 freezes B.1 at 1 entry
  2042 ms  b1 freezes B.1 at 1 entry
  2060 ms  chain B's maintenance is called off
  2061 ms  an alarm blames b3
  2061 ms  a1 suspects b3, which is in fact up
  2093 ms  b3 holds a copy of B.1 with 1 entry
  2099 ms  b2 holds a copy of B.1 with 1 entry
  2100 ms  b1 holds a copy of B.1 with 1 entry
  2103 ms  a1 proposes B.2 [b1 b2 b3]
  2113 ms  chain A commits B.2 [b1 b2 b3]
  2132 ms  b2 joins B.2 with 1 entry
  2134 ms  b3 joins B.2 with 1 entry
  2136 ms  b1 joins B.2 with 1 entry

Repair order
  1. at 410 ms, A replaced B.0 [b1 b2 b3] with B.1 [b1 b3]
  2. at 2113 ms, A replaced B.1 [b1 b3] with B.2 [b1 b2 b3]

Chains
  A.0 [a1 a2 a3] works
  B.2 [b1 b2 b3] works
  C.0 [c1 c2 c3] works

Writes acknowledged: 0 of 0
HEALTHY: every chain works.
== exit code
0

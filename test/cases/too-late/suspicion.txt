A suspicion that comes after the proposal is said to be too late.

== command
run script
== input
at 100 crash b2
at 407 suspect b3
== output
Timeline
  100 ms  b2 crashes
  335 ms  a1 suspects b2
  340 ms  b3 freezes B.0 at 1 entry
  341 ms  b1 freezes B.0 at 1 entry
  393 ms  b4 holds a copy of B.0 with 1 entry
  397 ms  b1 holds a copy of B.0 with 1 entry
  399 ms  b3 holds a copy of B.0 with 1 entry
  406 ms  a1 proposes B.1 [b1 b3 b4]
  407 ms  an alarm blames b3
  407 ms  a1 suspects b3, which is in fact up
  407 ms  a1 has already proposed B.1 [b1 b3 b4], and can't take that back
  423 ms  chain A commits B.1 [b1 b3 b4]
  431 ms  b1 joins B.1 with 1 entry
  433 ms  b4 joins B.1 with 1 entry
  434 ms  b3 joins B.1 with 1 entry

Repair order
  1. at 423 ms, A replaced B.0 [b1 b2 b3] with B.1 [b1 b3 b4]

Chains
  A.0 [a1 a2 a3] works
  B.1 [b1 b3 b4] works
  C.0 [c1 c2 c3] works

Writes acknowledged: 0 of 0
HEALTHY: every chain works.
== exit code
0

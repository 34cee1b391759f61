A seed that somebody noted replays the same run.

== command
run script --seed 2
== input
at 100 crash b2
== output
Timeline
  100 ms  b2 crashes
  305 ms  a1 suspects b2
  312 ms  b1 freezes B.0 at 1 entry
  313 ms  b3 freezes B.0 at 1 entry
  367 ms  b4 holds a copy of B.0 with 1 entry
  369 ms  b1 holds a copy of B.0 with 1 entry
  370 ms  b3 holds a copy of B.0 with 1 entry
  374 ms  a1 proposes B.1 [b1 b3 b4]
  387 ms  chain A commits B.1 [b1 b3 b4]
  406 ms  b4 joins B.1 with 1 entry
  409 ms  b3 joins B.1 with 1 entry
  414 ms  b1 joins B.1 with 1 entry

Repair order
  1. at 387 ms, A replaced B.0 [b1 b2 b3] with B.1 [b1 b3 b4]

Chains
  A.0 [a1 a2 a3] works
  B.1 [b1 b3 b4] works
  C.0 [c1 c2 c3] works

Writes acknowledged: 0 of 0
HEALTHY: every chain works.
== exit code
0

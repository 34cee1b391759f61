A head that's briefly cut off is replaced, and the next chain is left alone.

== command
run script
== input
chains 2
at 100 isolate a1 for 230
== output
Timeline
  100 ms  a1 is cut off for 230 ms
  307 ms  b1 suspects a1, which is in fact up
  310 ms  a2 freezes A.0 at 1 entry
  311 ms  a3 freezes A.0 at 1 entry
  366 ms  a2 holds a copy of A.0 with 1 entry
  367 ms  a1 freezes A.0 at 1 entry
  367 ms  a4 holds a copy of A.0 with 1 entry
  373 ms  a3 holds a copy of A.0 with 1 entry
  380 ms  b1 proposes A.1 [a2 a3 a4]
  389 ms  chain B commits A.1 [a2 a3 a4]
  410 ms  a2 joins A.1 with 1 entry
  411 ms  a4 joins A.1 with 1 entry
  416 ms  a3 joins A.1 with 1 entry

Repair order
  1. at 389 ms, B replaced A.0 [a1 a2 a3] with A.1 [a2 a3 a4]

Chains
  A.1 [a2 a3 a4] works
  B.0 [b1 b2 b3] works

Writes acknowledged: 0 of 0
HEALTHY: every chain works.
== exit code
0

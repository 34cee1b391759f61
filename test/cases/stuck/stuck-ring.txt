A ring that's wholly stuck says why, and exits with 1.

== command
run script
== input
# Two real failures overlap with a false suspicion of the only chain that could have repaired them.
at 0 assign 100 acme
at 100 crash b2
at 100 crash c3
at 150 suspect a2
at 400 assign 101 globex
== output
Timeline
  100 ms  b2 crashes
  100 ms  c3 crashes
  150 ms  an alarm blames a2
  150 ms  c1 suspects a2, which is in fact up
  199 ms  a2 freezes A.0 at 1 entry
  199 ms  a3 freezes A.0 at 1 entry
  202 ms  a1 freezes A.0 at 1 entry
  257 ms  a4 holds a copy of A.0 with 1 entry
  260 ms  a1 holds a copy of A.0 with 1 entry
  263 ms  a3 holds a copy of A.0 with 1 entry
  266 ms  c1 proposes A.1 [a1 a3 a4]
  307 ms  b1 suspects c3
  309 ms  c1 freezes C.0 at 2 entries
  314 ms  c2 freezes C.0 at 2 entries
  365 ms  c2 holds a copy of C.0 with 2 entries
  366 ms  c4 holds a copy of C.0 with 2 entries
  367 ms  c1 holds a copy of C.0 with 2 entries
  377 ms  b1 proposes C.1 [c1 c2 c4]

Repair order
  none

Chains
  A.0 [a1 a2 a3] is stuck: only chain C can authorize its repair, and C is broken too
      frozen: a1 a2 a3
  B.0 [b1 b2 b3] is stuck: only chain A can authorize its repair, and A is broken too
      down: b2
  C.0 [c1 c2 c3] is stuck: only chain B can authorize its repair, and B is broken too
      down: c3
      frozen: c1 c2
      unacknowledged writes: 1

Writes acknowledged: 1 of 2
STOPPED: no chain can authorize a repair, so no chain takes writes.
== exit code
1

A ring that's stuck in part says why, and exits with 1.

== command
run script
== input
# All of B goes down, which leaves C with nobody to repair it. A goes on taking writes.
members 2

at 100 crash b1
at 100 crash b2
at 500 crash c2
at 600 assign 99 acme
at 600 assign 100 globex
== output
Timeline
  100 ms  b1 crashes
  100 ms  b2 crashes
  335 ms  a1 suspects b1
  335 ms  a1 suspects b2
  500 ms  c2 crashes

Repair order
  none

Chains
  A.0 [a1 a2] works
  B.0 [b1 b2] is stuck: no member is up, so there's no log to copy
      down: b1 b2
      unacknowledged writes: 1
  C.0 [c1 c2] is stuck: only chain B can authorize its repair, and B is broken too
      down: c2

Writes acknowledged: 1 of 2
STUCK: B, C can't be repaired. The other chains still take writes.
== exit code
1

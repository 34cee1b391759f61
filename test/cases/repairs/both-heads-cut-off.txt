Heads that can't hear each other's chains blame nobody.

== command
run script --seed 2
== input
chains 2
at 100 isolate a1 for 1000
at 100 isolate b1 for 1000
at 500 assign 100 acme
at 500 assign 101 globex
== output
Timeline
  100 ms  a1 is cut off for 1000 ms
  100 ms  b1 is cut off for 1000 ms

Repair order
  none

Chains
  A.0 [a1 a2 a3] works
  B.0 [b1 b2 b3] works

Writes acknowledged: 2 of 2
HEALTHY: every chain works.
== exit code
0

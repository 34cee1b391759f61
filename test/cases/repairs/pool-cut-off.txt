If all of a chain's servers are cut off, neither its head nor its manager blames anybody.

== command
run script --seed 8
== input
chains 2
at 100 isolate b1 for 600
at 100 isolate b2 for 600
at 100 isolate b3 for 600
at 100 isolate b4 for 600
at 100 isolate b5 for 600
== output
Timeline
  100 ms  b1 is cut off for 600 ms
  100 ms  b2 is cut off for 600 ms
  100 ms  b3 is cut off for 600 ms
  100 ms  b4 is cut off for 600 ms
  100 ms  b5 is cut off for 600 ms

Repair order
  none

Chains
  A.0 [a1 a2 a3] works
  B.0 [b1 b2 b3] works

Writes acknowledged: 0 of 0
HEALTHY: every chain works.
== exit code
0

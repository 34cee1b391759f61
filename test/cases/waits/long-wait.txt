A write that waited a long time is in the summary, and the ring is still healthy.

== command
run script
== input
members 1
spares 0
at 100 crash b1
at 200 assign 100 acme
at 600000 restart b1
== output
Timeline
     100 ms  b1 crashes
  600000 ms  b1 restarts

Repair order
  none

Chains
  A.0 [a1] works
  B.0 [b1] works
  C.0 [c1] works

Writes acknowledged: 1 of 1
Longest wait: 599811 ms, for circuit 100 on chain B
HEALTHY: every chain works.
== exit code
0

A wait of exactly a second is in the summary.

== command
run script --writes
== input
members 1
spares 0
at 100 crash b1
at 410 assign 100 acme
at 1380 restart b1
== output
Timeline
   100 ms  b1 crashes
   410 ms  the center asks for circuit 100 to go to acme
  1380 ms  b1 restarts
  1410 ms  B.0 acknowledges circuit 100 for acme

Repair order
  none

Chains
  A.0 [a1] works
  B.0 [b1] works
  C.0 [c1] works

Circuits, as acknowledged
  100 acme, on chain B

Writes acknowledged: 1 of 1
Longest wait: 1000 ms, for circuit 100 on chain B
HEALTHY: every chain works.
== exit code
0

Of two waits that are as long, the summary gives the one that was acknowledged first.

== command
run - --seed 36 --writes
== input
chains 2
members 1
spares 1
at 0 crash a1
at 0 crash b1
at 50 suspect b2
at 100 assign 8 acme
at 100 assign 7 globex
at 1500 restart a1
at 1500 restart b1
== output
Timeline
     0 ms  a1 crashes
     0 ms  b1 crashes
    50 ms  an alarm blames b2
    50 ms  no manager is watching b2
   100 ms  the center asks for circuit 8 to go to acme
   100 ms  the center asks for circuit 7 to go to globex
  1500 ms  a1 restarts
  1500 ms  b1 restarts
  1515 ms  B.0 acknowledges circuit 7 for globex
  1515 ms  A.0 acknowledges circuit 8 for acme

Repair order
  none

Chains
  A.0 [a1] works
  B.0 [b1] works

Circuits, as acknowledged
  7 globex, on chain B
  8 acme, on chain A

Writes acknowledged: 2 of 2
Longest wait: 1415 ms, for circuit 7 on chain B
HEALTHY: every chain works.
== exit code
0

Timeline
     100 ms  b1 crashes
  600000 ms  b1 restarts

Repair order
  none

Chains
  A.0 [a1] works
  B.0 [b1] works
  C.0 [c1] works

Writes acknowledged: 1 of 1
Longest wait: 599811 ms, for circuit 100 on chain B
HEALTHY: every chain works.

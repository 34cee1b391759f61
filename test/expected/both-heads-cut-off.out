Timeline
  100 ms  a1 is cut off for 1000 ms
  100 ms  b1 is cut off for 1000 ms

Repair order
  none

Chains
  A.0 [a1 a2 a3] works
  B.0 [b1 b2 b3] works

Writes acknowledged: 2 of 2
HEALTHY: every chain works.

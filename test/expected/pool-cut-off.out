Timeline
  100 ms  b1 is cut off for 600 ms
  100 ms  b2 is cut off for 600 ms
  100 ms  b3 is cut off for 600 ms
  100 ms  b4 is cut off for 600 ms
  100 ms  b5 is cut off for 600 ms

Repair order
  none

Chains
  A.0 [a1 a2 a3] works
  B.0 [b1 b2 b3] works

Writes acknowledged: 0 of 0
HEALTHY: every chain works.

A repair is shown step by step, with its writes if they're asked for.

== command
run script --writes
== input
# A server crashes in the middle of a write. Its chain is repaired, and the write goes through.
at 0 assign 100 acme
at 100 crash b2
at 100 assign 103 globex
== output
Timeline
    0 ms  the center asks for circuit 100 to go to acme
   25 ms  B.0 acknowledges circuit 100 for acme
  100 ms  b2 crashes
  100 ms  the center asks for circuit 103 to go to globex
  335 ms  a1 suspects b2
  339 ms  b1 freezes B.0 at 3 entries
  344 ms  b3 freezes B.0 at 2 entries
  397 ms  b1 holds a copy of B.0 with 3 entries
  402 ms  b3 holds a copy of B.0 with 3 entries
  405 ms  b4 holds a copy of B.0 with 3 entries
  409 ms  a1 proposes B.1 [b1 b3 b4]
  418 ms  chain A commits B.1 [b1 b3 b4]
  429 ms  b3 joins B.1 with 3 entries
  431 ms  b4 joins B.1 with 3 entries
  433 ms  b1 joins B.1 with 3 entries
  458 ms  B.1 acknowledges circuit 103 for globex

Repair order
  1. at 418 ms, A replaced B.0 [b1 b2 b3] with B.1 [b1 b3 b4]

Chains
  A.0 [a1 a2 a3] works
  B.1 [b1 b3 b4] works
  C.0 [c1 c2 c3] works

Circuits, as acknowledged
  100 acme, on chain B
  103 globex, on chain B

Writes acknowledged: 2 of 2
HEALTHY: every chain works.
== exit code
0

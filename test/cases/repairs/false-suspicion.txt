A head that's cut off but still runs is replaced, and no write is lost.

== command
run script --writes
== input
# B's head is cut off, but keeps running. It's replaced, and C is left alone.
at 0 assign 100 acme
at 100 isolate b1 for 800
at 110 assign 100 globex
at 1000 assign 101 initech
== output
Timeline
     0 ms  the center asks for circuit 100 to go to acme
    25 ms  B.0 acknowledges circuit 100 for acme
   100 ms  b1 is cut off for 800 ms
   110 ms  the center asks for circuit 100 to go to globex
   335 ms  a1 suspects b1, which is in fact up
   339 ms  b2 freezes B.0 at 2 entries
   341 ms  b3 freezes B.0 at 2 entries
   398 ms  b2 holds a copy of B.0 with 2 entries
   399 ms  b3 holds a copy of B.0 with 2 entries
   400 ms  b4 holds a copy of B.0 with 2 entries
   410 ms  a1 proposes B.1 [b2 b3 b4]
   417 ms  chain A commits B.1 [b2 b3 b4]
   430 ms  b2 joins B.1 with 2 entries
   431 ms  b4 joins B.1 with 2 entries
   436 ms  b3 joins B.1 with 2 entries
   519 ms  B.1 acknowledges circuit 100 for globex
   938 ms  b1 freezes B.0 at 2 entries
  1000 ms  the center asks for circuit 101 to go to initech
  1025 ms  C.0 acknowledges circuit 101 for initech

Repair order
  1. at 417 ms, A replaced B.0 [b1 b2 b3] with B.1 [b2 b3 b4]

Chains
  A.0 [a1 a2 a3] works
  B.1 [b2 b3 b4] works
  C.0 [c1 c2 c3] works

Circuits, as acknowledged
  100 globex, on chain B
  101 initech, on chain C

Writes acknowledged: 3 of 3
HEALTHY: every chain works.
== exit code
0

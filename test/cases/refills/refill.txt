A window refills a short chain, and a write that it held up goes through.

== command
run script --writes
== input
# With no spare, a reboot leaves B short. A maintenance window puts b2 back.
spares 0

at 100 crash b2
at 600 assign 100 acme
at 1000 restart b2
at 2000 refill B for 40
at 2060 assign 100 globex
== output
Timeline
   100 ms  b2 crashes
   335 ms  a1 suspects b2
   338 ms  b1 freezes B.0 at 1 entry
   339 ms  b3 freezes B.0 at 1 entry
   389 ms  b3 holds a copy of B.0 with 1 entry
   394 ms  b1 holds a copy of B.0 with 1 entry
   397 ms  a1 proposes B.1 [b1 b3]
   410 ms  chain A commits B.1 [b1 b3]
   433 ms  b3 joins B.1 with 1 entry
   434 ms  b1 joins B.1 with 1 entry
   600 ms  the center asks for circuit 100 to go to acme
   618 ms  B.1 acknowledges circuit 100 for acme
  1000 ms  b2 restarts
  1037 ms  b2 freezes B.0 at 1 entry
  2000 ms  chain B may be refilled for 40 ms
  2035 ms  a1 begins to refill B.1 [b1 b3]
  2041 ms  b1 freezes B.1 at 2 entries
  2043 ms  b3 freezes B.1 at 2 entries
  2060 ms  the center asks for circuit 100 to go to globex
  2096 ms  b1 holds a copy of B.1 with 2 entries
  2097 ms  b2 holds a copy of B.1 with 2 entries
  2098 ms  b3 holds a copy of B.1 with 2 entries
  2104 ms  a1 proposes B.2 [b1 b3 b2]
  2112 ms  chain A commits B.2 [b1 b3 b2]
  2135 ms  b2 joins B.2 with 2 entries
  2136 ms  b3 joins B.2 with 2 entries
  2137 ms  b1 joins B.2 with 2 entries
  2165 ms  B.2 acknowledges circuit 100 for globex

Repair order
  1. at 410 ms, A replaced B.0 [b1 b2 b3] with B.1 [b1 b3]
  2. at 2112 ms, A replaced B.1 [b1 b3] with B.2 [b1 b3 b2], to refill it

Chains
  A.0 [a1 a2 a3] works
  B.2 [b1 b3 b2] works
  C.0 [c1 c2 c3] works

Circuits, as acknowledged
  100 globex, on chain B

Writes acknowledged: 2 of 2
HEALTHY: every chain works.
== exit code
0

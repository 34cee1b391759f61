A cancel is in time even in the millisecond of the proposal.

== command
run - --writes
== input
spares 0
at 100 crash b2
at 1000 restart b2
at 2000 refill B for 9000
at 2050 assign 100 acme
at 2101 cancel B
== output
Timeline
   100 ms  b2 crashes
   335 ms  a1 suspects b2
   338 ms  b1 freezes B.0 at 1 entry
   339 ms  b3 freezes B.0 at 1 entry
   389 ms  b3 holds a copy of B.0 with 1 entry
   394 ms  b1 holds a copy of B.0 with 1 entry
   397 ms  a1 proposes B.1 [b1 b3]
   410 ms  chain A commits B.1 [b1 b3]
   433 ms  b3 joins B.1 with 1 entry
   434 ms  b1 joins B.1 with 1 entry
  1000 ms  b2 restarts
  1032 ms  b2 freezes B.0 at 1 entry
  2000 ms  chain B may be refilled for 9000 ms
  2035 ms  a1 begins to refill B.1 [b1 b3]
  2038 ms  b3 freezes B.1 at 1 entry
  2042 ms  b1 freezes B.1 at 1 entry
  2050 ms  the center asks for circuit 100 to go to acme
  2093 ms  b1 holds a copy of B.1 with 1 entry
  2093 ms  b3 holds a copy of B.1 with 1 entry
  2097 ms  b2 holds a copy of B.1 with 1 entry
  2101 ms  chain B's maintenance is called off
  2101 ms  a1 proposes B.2 [b1 b3]
  2112 ms  chain A commits B.2 [b1 b3]
  2134 ms  b1 joins B.2 with 1 entry
  2134 ms  b3 joins B.2 with 1 entry
  2172 ms  B.2 acknowledges circuit 100 for acme

Repair order
  1. at 410 ms, A replaced B.0 [b1 b2 b3] with B.1 [b1 b3]
  2. at 2112 ms, A replaced B.1 [b1 b3] with B.2 [b1 b3]

Chains
  A.0 [a1 a2 a3] works
  B.2 [b1 b3] works, with only 2 of its 3 members
      not refilled: its window has closed
  C.0 [c1 c2 c3] works

Circuits, as acknowledged
  100 acme, on chain B

Writes acknowledged: 1 of 1
HEALTHY: every chain works.
== exit code
0

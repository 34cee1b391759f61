A refill that has finished stays, but no other follows it.

== command
run script
== input
spares 0
at 100 crash b2
at 0 refill B for 9000
at 1000 restart b2
at 2000 cancel B
at 2500 crash b3
at 3500 restart b3
== output
Timeline
     0 ms  chain B may be refilled for 9000 ms
   100 ms  b2 crashes
   335 ms  a1 suspects b2
   338 ms  b1 freezes B.0 at 1 entry
   339 ms  b3 freezes B.0 at 1 entry
   389 ms  b3 holds a copy of B.0 with 1 entry
   394 ms  b1 holds a copy of B.0 with 1 entry
   397 ms  a1 proposes B.1 [b1 b3]
   410 ms  chain A commits B.1 [b1 b3]
   433 ms  b3 joins B.1 with 1 entry
   434 ms  b1 joins B.1 with 1 entry
  1000 ms  b2 restarts
  1032 ms  b2 freezes B.0 at 1 entry
  1035 ms  a1 begins to refill B.1 [b1 b3]
  1041 ms  b1 freezes B.1 at 1 entry
  1043 ms  b3 freezes B.1 at 1 entry
  1087 ms  b1 holds a copy of B.1 with 1 entry
  1087 ms  b3 holds a copy of B.1 with 1 entry
  1087 ms  b2 holds a copy of B.1 with 1 entry
  1097 ms  a1 proposes B.2 [b1 b3 b2]
  1105 ms  chain A commits B.2 [b1 b3 b2]
  1130 ms  b2 joins B.2 with 1 entry
  1135 ms  b1 joins B.2 with 1 entry
  1137 ms  b3 joins B.2 with 1 entry
  2000 ms  chain B's maintenance is called off
  2500 ms  b3 crashes
  2735 ms  a1 suspects b3
  2736 ms  b1 freezes B.2 at 1 entry
  2741 ms  b2 freezes B.2 at 1 entry
  2787 ms  b1 holds a copy of B.2 with 1 entry
  2790 ms  b2 holds a copy of B.2 with 1 entry
  2800 ms  a1 proposes B.3 [b1 b2]
  2811 ms  chain A commits B.3 [b1 b2]
  2833 ms  b1 joins B.3 with 1 entry
  2838 ms  b2 joins B.3 with 1 entry
  3500 ms  b3 restarts
  3529 ms  b3 freezes B.2 at 1 entry

Repair order
  1. at 410 ms, A replaced B.0 [b1 b2 b3] with B.1 [b1 b3]
  2. at 1105 ms, A replaced B.1 [b1 b3] with B.2 [b1 b3 b2], to refill it
  3. at 2811 ms, A replaced B.2 [b1 b3 b2] with B.3 [b1 b2]

Chains
  A.0 [a1 a2 a3] works
  B.3 [b1 b2] works, with only 2 of its 3 members
      not refilled: its window has closed
  C.0 [c1 c2 c3] works

Writes acknowledged: 0 of 0
HEALTHY: every chain works.
== exit code
0

A cancel that comes after the proposal is said to be too late.

== command
run script
== input
spares 0
at 100 crash b2
at 1000 restart b2
at 2000 refill B for 9000
at 2104 crash a3
at 2104 crash c1
at 2104 crash c2
at 2104 crash c3
at 2200 cancel B
at 60000 restart a3
== output
Timeline
    100 ms  b2 crashes
    335 ms  a1 suspects b2
    338 ms  b1 freezes B.0 at 1 entry
    339 ms  b3 freezes B.0 at 1 entry
    389 ms  b3 holds a copy of B.0 with 1 entry
    394 ms  b1 holds a copy of B.0 with 1 entry
    397 ms  a1 proposes B.1 [b1 b3]
    410 ms  chain A commits B.1 [b1 b3]
    433 ms  b3 joins B.1 with 1 entry
    434 ms  b1 joins B.1 with 1 entry
   1000 ms  b2 restarts
   1032 ms  b2 freezes B.0 at 1 entry
   2000 ms  chain B may be refilled for 9000 ms
   2035 ms  a1 begins to refill B.1 [b1 b3]
   2038 ms  b3 freezes B.1 at 1 entry
   2042 ms  b1 freezes B.1 at 1 entry
   2093 ms  b2 holds a copy of B.1 with 1 entry
   2099 ms  b3 holds a copy of B.1 with 1 entry
   2100 ms  b1 holds a copy of B.1 with 1 entry
   2103 ms  a1 proposes B.2 [b1 b3 b2]
   2104 ms  a3 crashes
   2104 ms  c1 crashes
   2104 ms  c2 crashes
   2104 ms  c3 crashes
   2200 ms  chain B's maintenance is called off
   2200 ms  a1 has already proposed B.2 [b1 b3 b2], and can't take that back
  60000 ms  a3 restarts
  60046 ms  chain A commits B.2 [b1 b3 b2]
  60083 ms  b2 joins B.2 with 1 entry
  60084 ms  b3 joins B.2 with 1 entry
  60087 ms  b1 joins B.2 with 1 entry

Repair order
  1. at 410 ms, A replaced B.0 [b1 b2 b3] with B.1 [b1 b3]
  2. at 60046 ms, A replaced B.1 [b1 b3] with B.2 [b1 b3 b2], to refill it

Chains
  A.0 [a1 a2 a3] works
  B.2 [b1 b3 b2] works
  C.0 [c1 c2 c3] is stuck: no member is up, so there's no log to copy
      down: c1 c2 c3

Writes acknowledged: 0 of 0
STUCK: C can't be repaired. The other chains still take writes.
== exit code
1

Two short chains that manage each other are refilled in turn.

== command
run script
== input
chains 2
members 2
spares 0
at 100 crash a2
at 1000 crash b2
at 2000 restart a2
at 2000 restart b2
at 3000 refill all for 1000
== output
Timeline
   100 ms  a2 crashes
   328 ms  b1 suspects a2
   337 ms  a1 freezes A.0 at 1 entry
   394 ms  a1 holds a copy of A.0 with 1 entry
   397 ms  b1 proposes A.1 [a1]
   406 ms  chain B commits A.1 [a1]
   422 ms  a1 joins A.1 with 1 entry
  1000 ms  b2 crashes
  1235 ms  a1 suspects b2
  1245 ms  b1 freezes B.0 at 2 entries
  1290 ms  b1 holds a copy of B.0 with 2 entries
  1297 ms  a1 proposes B.1 [b1]
  1297 ms  chain A commits B.1 [b1]
  1337 ms  b1 joins B.1 with 2 entries
  2000 ms  a2 restarts
  2000 ms  b2 restarts
  2024 ms  a2 freezes A.0 at 1 entry
  2040 ms  b2 freezes B.0 at 2 entries
  3000 ms  every chain may be refilled for 1000 ms
  3028 ms  b1 begins to refill A.1 [a1]
  3033 ms  a1 freezes A.1 at 2 entries
  3089 ms  a1 holds a copy of A.1 with 2 entries
  3090 ms  a2 holds a copy of A.1 with 2 entries
  3100 ms  b1 proposes A.2 [a1 a2]
  3100 ms  chain B commits A.2 [a1 a2]
  3133 ms  a1 joins A.2 with 2 entries
  3136 ms  a2 joins A.2 with 2 entries
  3185 ms  a1 begins to refill B.1 [b1]
  3188 ms  b1 freezes B.1 at 3 entries
  3239 ms  b2 holds a copy of B.1 with 3 entries
  3245 ms  b1 holds a copy of B.1 with 3 entries
  3252 ms  a1 proposes B.2 [b1 b2]
  3258 ms  chain A commits B.2 [b1 b2]
  3277 ms  b2 joins B.2 with 3 entries
  3278 ms  b1 joins B.2 with 3 entries

Repair order
  1. at 406 ms, B replaced A.0 [a1 a2] with A.1 [a1]
  2. at 1297 ms, A replaced B.0 [b1 b2] with B.1 [b1]
  3. at 3100 ms, B replaced A.1 [a1] with A.2 [a1 a2], to refill it
  4. at 3258 ms, A replaced B.1 [b1] with B.2 [b1 b2], to refill it

Chains
  A.2 [a1 a2] works
  B.2 [b1 b2] works

Writes acknowledged: 0 of 0
HEALTHY: every chain works.
== exit code
0

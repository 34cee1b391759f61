A new manager finishes a refill.

== command
run script
== input
members 2
spares 0
at 100 crash b2
at 1000 restart b2
at 2000 refill B for 1000
at 2060 crash a1
== output
Timeline
   100 ms  b2 crashes
   335 ms  a1 suspects b2
   336 ms  b1 freezes B.0 at 1 entry
   387 ms  b1 holds a copy of B.0 with 1 entry
   391 ms  a1 proposes B.1 [b1]
   394 ms  chain A commits B.1 [b1]
   431 ms  b1 joins B.1 with 1 entry
  1000 ms  b2 restarts
  1035 ms  b2 freezes B.0 at 1 entry
  2000 ms  chain B may be refilled for 1000 ms
  2035 ms  a1 begins to refill B.1 [b1]
  2038 ms  b1 freezes B.1 at 1 entry
  2060 ms  a1 crashes
  2284 ms  c1 suspects a1
  2294 ms  a2 freezes A.0 at 2 entries
  2348 ms  a2 holds a copy of A.0 with 2 entries
  2349 ms  c1 proposes A.1 [a2]
  2351 ms  chain C commits A.1 [a2]
  2362 ms  a2 joins A.1 with 2 entries
  2386 ms  a2 finds B.1 frozen, and takes over its repair
  2441 ms  b2 holds a copy of B.1 with 1 entry
  2443 ms  b1 holds a copy of B.1 with 1 entry
  2447 ms  a2 proposes B.2 [b1 b2]
  2447 ms  chain A commits B.2 [b1 b2]
  2481 ms  b2 joins B.2 with 1 entry
  2486 ms  b1 joins B.2 with 1 entry

Repair order
  1. at 394 ms, A replaced B.0 [b1 b2] with B.1 [b1]
  2. at 2351 ms, C replaced A.0 [a1 a2] with A.1 [a2]
  3. at 2447 ms, A replaced B.1 [b1] with B.2 [b1 b2], to refill it

Chains
  A.1 [a2] works, with only 1 of its 2 members
  B.2 [b1 b2] works
  C.0 [c1 c2] works

Writes acknowledged: 0 of 0
HEALTHY: every chain works.
== exit code
0

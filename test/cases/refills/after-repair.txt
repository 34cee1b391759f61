A refill waits for the next chain's repair.

== command
run script
== input
members 2
spares 0
at 100 crash b2
at 1000 restart b2
at 2000 crash c2
at 2000 refill B for 1000
== output
Timeline
   100 ms  b2 crashes
   335 ms  a1 suspects b2
   336 ms  b1 freezes B.0 at 1 entry
   387 ms  b1 holds a copy of B.0 with 1 entry
   391 ms  a1 proposes B.1 [b1]
   394 ms  chain A commits B.1 [b1]
   431 ms  b1 joins B.1 with 1 entry
  1000 ms  b2 restarts
  1035 ms  b2 freezes B.0 at 1 entry
  2000 ms  c2 crashes
  2000 ms  chain B may be refilled for 1000 ms
  2228 ms  b1 suspects c2
  2232 ms  c1 freezes C.0 at 1 entry
  2283 ms  c1 holds a copy of C.0 with 1 entry
  2293 ms  b1 proposes C.1 [c1]
  2293 ms  chain B commits C.1 [c1]
  2338 ms  c1 joins C.1 with 1 entry
  2385 ms  a1 begins to refill B.1 [b1]
  2387 ms  b1 freezes B.1 at 2 entries
  2444 ms  b1 holds a copy of B.1 with 2 entries
  2444 ms  b2 holds a copy of B.1 with 2 entries
  2452 ms  a1 proposes B.2 [b1 b2]
  2453 ms  chain A commits B.2 [b1 b2]
  2479 ms  b1 joins B.2 with 2 entries
  2486 ms  b2 joins B.2 with 2 entries

Repair order
  1. at 394 ms, A replaced B.0 [b1 b2] with B.1 [b1]
  2. at 2293 ms, B replaced C.0 [c1 c2] with C.1 [c1]
  3. at 2453 ms, A replaced B.1 [b1] with B.2 [b1 b2], to refill it

Chains
  A.0 [a1 a2] works
  B.2 [b1 b2] works
  C.1 [c1] works, with only 1 of its 2 members

Writes acknowledged: 0 of 0
HEALTHY: every chain works.
== exit code
0

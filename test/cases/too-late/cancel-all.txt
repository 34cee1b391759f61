A cancel of all chains repeats each one's proposal, in ring order.

== command
run -
== input
chains 4
members 2
spares 0
at 100 crash b2
at 100 crash d2
at 1000 restart b2
at 1000 restart d2
at 2000 refill all for 100
at 2050 crash a2
at 2050 crash c2
at 2200 cancel all
== output
Timeline
   100 ms  b2 crashes
   100 ms  d2 crashes
   334 ms  c1 suspects d2
   335 ms  a1 suspects b2
   340 ms  b1 freezes B.0 at 1 entry
   344 ms  d1 freezes D.0 at 1 entry
   396 ms  d1 holds a copy of D.0 with 1 entry
   397 ms  b1 holds a copy of B.0 with 1 entry
   403 ms  a1 proposes B.1 [b1]
   405 ms  c1 proposes D.1 [d1]
   407 ms  chain A commits B.1 [b1]
   415 ms  chain C commits D.1 [d1]
   436 ms  b1 joins B.1 with 1 entry
   444 ms  d1 joins D.1 with 1 entry
  1000 ms  b2 restarts
  1000 ms  d2 restarts
  1015 ms  d2 freezes D.0 at 1 entry
  1032 ms  b2 freezes B.0 at 1 entry
  2000 ms  every chain may be refilled for 100 ms
  2034 ms  c1 begins to refill D.1 [d1]
  2035 ms  a1 begins to refill B.1 [b1]
  2039 ms  d1 freezes D.1 at 1 entry
  2045 ms  b1 freezes B.1 at 1 entry
  2050 ms  a2 crashes
  2050 ms  c2 crashes
  2095 ms  d2 holds a copy of D.1 with 1 entry
  2097 ms  d1 holds a copy of D.1 with 1 entry
  2100 ms  c1 proposes D.2 [d1 d2]
  2104 ms  b1 holds a copy of B.1 with 1 entry
  2105 ms  b2 holds a copy of B.1 with 1 entry
  2109 ms  a1 proposes B.2 [b1 b2]
  2200 ms  every chain's maintenance is called off
  2200 ms  a1 has already proposed B.2 [b1 b2], and can't take that back
  2200 ms  c1 has already proposed D.2 [d1 d2], and can't take that back

Repair order
  1. at 407 ms, A replaced B.0 [b1 b2] with B.1 [b1]
  2. at 415 ms, C replaced D.0 [d1 d2] with D.1 [d1]

Chains
  A.0 [a1 a2] is stuck: only chain D can authorize its repair, and D is broken too
      down: a2
  B.1 [b1] is stuck: only chain A can authorize its repair, and A is broken too
      frozen: b1
  C.0 [c1 c2] is stuck: only chain B can authorize its repair, and B is broken too
      down: c2
  D.1 [d1] is stuck: only chain C can authorize its repair, and C is broken too
      frozen: d1

Writes acknowledged: 0 of 0
STOPPED: no chain can authorize a repair, so no chain takes writes.
== exit code
1

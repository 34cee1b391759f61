Refills and cancels at the same time act in the order written.

== command
run script
== input
spares 0
at 100 crash b2
at 600 crash c2
at 1200 refill C for 5000
at 1300 refill all for 5000
at 1300 cancel all
at 1300 refill B for 500
at 1500 restart b2
at 1500 restart c2
== output
Timeline
   100 ms  b2 crashes
   335 ms  a1 suspects b2
   338 ms  b1 freezes B.0 at 1 entry
   339 ms  b3 freezes B.0 at 1 entry
   389 ms  b3 holds a copy of B.0 with 1 entry
   394 ms  b1 holds a copy of B.0 with 1 entry
   397 ms  a1 proposes B.1 [b1 b3]
   410 ms  chain A commits B.1 [b1 b3]
   433 ms  b3 joins B.1 with 1 entry
   434 ms  b1 joins B.1 with 1 entry
   600 ms  c2 crashes
   819 ms  b1 suspects c2
   824 ms  c3 freezes C.0 at 1 entry
   826 ms  c1 freezes C.0 at 1 entry
   879 ms  c1 holds a copy of C.0 with 1 entry
   884 ms  c3 holds a copy of C.0 with 1 entry
   893 ms  b1 proposes C.1 [c1 c3]
   896 ms  chain B commits C.1 [c1 c3]
   910 ms  c3 joins C.1 with 1 entry
   917 ms  c1 joins C.1 with 1 entry
  1200 ms  chain C may be refilled for 5000 ms
  1300 ms  every chain may be refilled for 5000 ms
  1300 ms  every chain's maintenance is called off
  1300 ms  chain B may be refilled for 500 ms
  1500 ms  b2 restarts
  1500 ms  c2 restarts
  1517 ms  c2 freezes C.0 at 1 entry
  1534 ms  b2 freezes B.0 at 1 entry
  1535 ms  a1 begins to refill B.1 [b1 b3]
  1537 ms  b3 freezes B.1 at 2 entries
  1541 ms  b1 freezes B.1 at 2 entries
  1596 ms  b1 holds a copy of B.1 with 2 entries
  1596 ms  b3 holds a copy of B.1 with 2 entries
  1596 ms  b2 holds a copy of B.1 with 2 entries
  1604 ms  a1 proposes B.2 [b1 b3 b2]
  1617 ms  chain A commits B.2 [b1 b3 b2]
  1635 ms  b3 joins B.2 with 2 entries
  1636 ms  b1 joins B.2 with 2 entries
  1638 ms  b2 joins B.2 with 2 entries

Repair order
  1. at 410 ms, A replaced B.0 [b1 b2 b3] with B.1 [b1 b3]
  2. at 896 ms, B replaced C.0 [c1 c2 c3] with C.1 [c1 c3]
  3. at 1617 ms, A replaced B.1 [b1 b3] with B.2 [b1 b3 b2], to refill it

Chains
  A.0 [a1 a2 a3] works
  B.2 [b1 b3 b2] works
  C.1 [c1 c3] works, with only 2 of its 3 members
      not refilled: its window has closed

Writes acknowledged: 0 of 0
HEALTHY: every chain works.
== exit code
0

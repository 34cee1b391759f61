A cancel is too late even for a proposal that was lost with its manager. The next manager keeps the old members.

== command
run -
== input
spares 0
at 100 crash b2
at 1000 restart b2
at 2000 refill B for 9000
at 2100 crash a2
at 2110 crash a1
at 2120 cancel B
== output
Timeline
   100 ms  b2 crashes
   335 ms  a1 suspects b2
   338 ms  b1 freezes B.0 at 1 entry
   339 ms  b3 freezes B.0 at 1 entry
   389 ms  b3 holds a copy of B.0 with 1 entry
   394 ms  b1 holds a copy of B.0 with 1 entry
   397 ms  a1 proposes B.1 [b1 b3]
   410 ms  chain A commits B.1 [b1 b3]
   433 ms  b3 joins B.1 with 1 entry
   434 ms  b1 joins B.1 with 1 entry
  1000 ms  b2 restarts
  1032 ms  b2 freezes B.0 at 1 entry
  2000 ms  chain B may be refilled for 9000 ms
  2035 ms  a1 begins to refill B.1 [b1 b3]
  2038 ms  b3 freezes B.1 at 1 entry
  2042 ms  b1 freezes B.1 at 1 entry
  2093 ms  b2 holds a copy of B.1 with 1 entry
  2099 ms  b3 holds a copy of B.1 with 1 entry
  2100 ms  a2 crashes
  2100 ms  b1 holds a copy of B.1 with 1 entry
  2103 ms  a1 proposes B.2 [b1 b3 b2]
  2110 ms  a1 crashes
  2120 ms  chain B's maintenance is called off
  2120 ms  a1 has already proposed B.2 [b1 b3 b2], and can't take that back
  2303 ms  c1 suspects a2
  2307 ms  a3 freezes A.0 at 2 entries
  2353 ms  c1 suspects a1
  2366 ms  a3 holds a copy of A.0 with 2 entries
  2367 ms  c1 proposes A.1 [a3]
  2382 ms  chain C commits A.1 [a3]
  2403 ms  a3 joins A.1 with 2 entries
  2434 ms  a3 finds B.1 frozen, and takes over its repair
  2499 ms  a3 proposes B.2 [b1 b3]
  2499 ms  chain A commits B.2 [b1 b3]
  2533 ms  b1 joins B.2 with 1 entry
  2533 ms  b3 joins B.2 with 1 entry

Repair order
  1. at 410 ms, A replaced B.0 [b1 b2 b3] with B.1 [b1 b3]
  2. at 2382 ms, C replaced A.0 [a1 a2 a3] with A.1 [a3]
  3. at 2499 ms, A replaced B.1 [b1 b3] with B.2 [b1 b3]

Chains
  A.1 [a3] works, with only 1 of its 3 members
  B.2 [b1 b3] works, with only 2 of its 3 members
      not refilled: its window has closed
  C.0 [c1 c2 c3] works

Writes acknowledged: 0 of 0
HEALTHY: every chain works.
== exit code
0

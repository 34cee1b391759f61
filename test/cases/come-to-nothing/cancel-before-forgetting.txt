A refill that was called off, and then came to nothing, costs a later repair no member.

== command
run script
== input
spares 0
at 100 crash b2
at 1000 restart b2
at 2000 refill B for 40
at 2036 isolate b1 for 20
at 2036 isolate b3 for 20
at 2040 restart a1
at 6000 isolate a1 for 1035
at 6280 suspect b3
at 2038 cancel B
== output
Timeline
   100 ms  b2 crashes
   335 ms  a1 suspects b2
   338 ms  b1 freezes B.0 at 1 entry
   339 ms  b3 freezes B.0 at 1 entry
   389 ms  b3 holds a copy of B.0 with 1 entry
   394 ms  b1 holds a copy of B.0 with 1 entry
   397 ms  a1 proposes B.1 [b1 b3]
   410 ms  chain A commits B.1 [b1 b3]
   433 ms  b3 joins B.1 with 1 entry
   434 ms  b1 joins B.1 with 1 entry
  1000 ms  b2 restarts
  1032 ms  b2 freezes B.0 at 1 entry
  2000 ms  chain B may be refilled for 40 ms
  2035 ms  a1 begins to refill B.1 [b1 b3]
  2036 ms  b1 is cut off for 20 ms
  2036 ms  b3 is cut off for 20 ms
  2038 ms  chain B's maintenance is called off
  2040 ms  a1 restarts
  6000 ms  a1 is cut off for 1035 ms
  6203 ms  c1 suspects a1, which is in fact up
  6206 ms  a3 freezes A.0 at 2 entries
  6211 ms  a2 freezes A.0 at 2 entries
  6255 ms  a3 holds a copy of A.0 with 2 entries
  6260 ms  a2 holds a copy of A.0 with 2 entries
  6264 ms  c1 proposes A.1 [a2 a3]
  6272 ms  chain C commits A.1 [a2 a3]
  6280 ms  an alarm blames b3
  6280 ms  a1 suspects b3, which is in fact up
  6294 ms  a3 joins A.1 with 2 entries
  6296 ms  a2 joins A.1 with 2 entries
  7038 ms  b1 freezes B.1 at 1 entry
  7042 ms  b3 freezes B.1 at 1 entry
  7053 ms  a1 freezes A.0 at 2 entries
  7084 ms  a2 finds B.1 frozen, and takes over its repair
  7134 ms  b3 holds a copy of B.1 with 1 entry
  7135 ms  b1 holds a copy of B.1 with 1 entry
  7143 ms  b2 holds a copy of B.1 with 1 entry
  7153 ms  a2 proposes B.2 [b1 b3 b2]
  7159 ms  chain A commits B.2 [b1 b3 b2]
  7182 ms  b1 joins B.2 with 1 entry
  7186 ms  b2 joins B.2 with 1 entry
  7186 ms  b3 joins B.2 with 1 entry

Repair order
  1. at 410 ms, A replaced B.0 [b1 b2 b3] with B.1 [b1 b3]
  2. at 6272 ms, C replaced A.0 [a1 a2 a3] with A.1 [a2 a3]
  3. at 7159 ms, A replaced B.1 [b1 b3] with B.2 [b1 b3 b2]

Chains
  A.1 [a2 a3] works, with only 2 of its 3 members
  B.2 [b1 b3 b2] works
  C.0 [c1 c2 c3] works

Writes acknowledged: 0 of 0
HEALTHY: every chain works.
== exit code
0

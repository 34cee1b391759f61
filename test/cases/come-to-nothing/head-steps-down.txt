A head that steps down without freezing has forgotten its refill, so the next repair isn't marked as one.

== command
run -
== input
spares 0
at 100 crash b2
at 1000 restart b2
at 2000 refill B for 40
at 2036 isolate b1 for 150
at 2036 isolate b3 for 150
at 2036 suspect a1
at 2055 isolate a1 for 54
at 3000 suspect b3
== output
Timeline
   100 ms  b2 crashes
   335 ms  a1 suspects b2
   338 ms  b1 freezes B.0 at 1 entry
   339 ms  b3 freezes B.0 at 1 entry
   389 ms  b3 holds a copy of B.0 with 1 entry
   394 ms  b1 holds a copy of B.0 with 1 entry
   397 ms  a1 proposes B.1 [b1 b3]
   410 ms  chain A commits B.1 [b1 b3]
   433 ms  b3 joins B.1 with 1 entry
   434 ms  b1 joins B.1 with 1 entry
  1000 ms  b2 restarts
  1032 ms  b2 freezes B.0 at 1 entry
  2000 ms  chain B may be refilled for 40 ms
  2035 ms  a1 begins to refill B.1 [b1 b3]
  2036 ms  b1 is cut off for 150 ms
  2036 ms  b3 is cut off for 150 ms
  2036 ms  an alarm blames a1
  2036 ms  c1 suspects a1, which is in fact up
  2055 ms  a1 is cut off for 54 ms
  2060 ms  a3 freezes A.0 at 2 entries
  2061 ms  a2 freezes A.0 at 2 entries
  2113 ms  a2 holds a copy of A.0 with 2 entries
  2114 ms  a1 holds a copy of A.0 with 2 entries
  2115 ms  a3 holds a copy of A.0 with 2 entries
  2120 ms  c1 proposes A.1 [a2 a3 a1]
  2133 ms  chain C commits A.1 [a2 a3 a1]
  2147 ms  a1 joins A.1 with 2 entries
  2149 ms  a2 joins A.1 with 2 entries
  2150 ms  a3 joins A.1 with 2 entries
  3000 ms  an alarm blames b3
  3000 ms  a2 suspects b3, which is in fact up
  3033 ms  b3 freezes B.1 at 1 entry
  3036 ms  b1 freezes B.1 at 1 entry
  3083 ms  b1 holds a copy of B.1 with 1 entry
  3085 ms  b2 holds a copy of B.1 with 1 entry
  3089 ms  b3 holds a copy of B.1 with 1 entry
  3094 ms  a2 proposes B.2 [b1 b2 b3]
  3105 ms  chain A commits B.2 [b1 b2 b3]
  3128 ms  b2 joins B.2 with 1 entry
  3130 ms  b1 joins B.2 with 1 entry
  3133 ms  b3 joins B.2 with 1 entry

Repair order
  1. at 410 ms, A replaced B.0 [b1 b2 b3] with B.1 [b1 b3]
  2. at 2133 ms, C replaced A.0 [a1 a2 a3] with A.1 [a2 a3 a1]
  3. at 3105 ms, A replaced B.1 [b1 b3] with B.2 [b1 b2 b3]

Chains
  A.1 [a2 a3 a1] works
  B.2 [b1 b2 b3] works
  C.0 [c1 c2 c3] works

Writes acknowledged: 0 of 0
HEALTHY: every chain works.
== exit code
0

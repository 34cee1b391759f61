A chain whose repair was committed isn't said to be waiting for that.

== command
run script --seed 2741
== input
members 1
spares 0
at 9 suspect b1
at 122 crash a1
== output
Timeline
    9 ms  an alarm blames b1
    9 ms  a1 suspects b1, which is in fact up
   54 ms  b1 freezes B.0 at 1 entry
  107 ms  b1 holds a copy of B.0 with 1 entry
  114 ms  a1 proposes B.1 [b1]
  114 ms  chain A commits B.1 [b1]
  122 ms  a1 crashes

Repair order
  1. at 114 ms, A replaced B.0 [b1] with B.1 [b1]

Chains
  A.0 [a1] is stuck: no member is up, so there's no log to copy
      down: a1
  B.1 [b1] is stuck: chain A committed its repair, but broke before the new members heard of it
      never told of it: b1
  C.0 [c1] works

Writes acknowledged: 0 of 0
STUCK: A, B can't be repaired. The other chains still take writes.
== exit code
1

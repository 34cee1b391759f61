A refill that came to nothing costs no member to a repair that a replaced head's own suspicion begins.

== command
run script --seed 749
== input
spares 0
at 100 crash b2
at 1000 restart b2
at 2000 refill B for 50
at 2037 isolate b1 for 12
at 2037 isolate b3 for 12
at 2037 restart a1
at 5000 cancel B
at 6212 flaky 50% for 400
at 6443 isolate a1 for 234
== output
Timeline
   100 ms  b2 crashes
   336 ms  a1 suspects b2
   338 ms  b3 freezes B.0 at 1 entry
   345 ms  b1 freezes B.0 at 1 entry
   396 ms  b1 holds a copy of B.0 with 1 entry
   402 ms  b3 holds a copy of B.0 with 1 entry
   404 ms  a1 proposes B.1 [b1 b3]
   415 ms  chain A commits B.1 [b1 b3]
   443 ms  b3 joins B.1 with 1 entry
   446 ms  b1 joins B.1 with 1 entry
  1000 ms  b2 restarts
  1016 ms  b2 freezes B.0 at 1 entry
  2000 ms  chain B may be refilled for 50 ms
  2036 ms  a1 begins to refill B.1 [b1 b3]
  2037 ms  b1 is cut off for 12 ms
  2037 ms  b3 is cut off for 12 ms
  2037 ms  a1 restarts
  5000 ms  chain B's maintenance is called off
  6212 ms  the network mishandles 50% of messages for 400 ms
  6443 ms  a1 is cut off for 234 ms
  6535 ms  c1 suspects a1, which is in fact up
  6592 ms  a3 freezes A.0 at 2 entries
  6595 ms  a2 freezes A.0 at 2 entries
  6637 ms  a2 holds a copy of A.0 with 2 entries
  6639 ms  a3 holds a copy of A.0 with 2 entries
  6649 ms  c1 proposes A.1 [a2 a3]
  6661 ms  chain C commits A.1 [a2 a3]
  6686 ms  a1 suspects b1, which is in fact up
  6686 ms  a3 joins A.1 with 2 entries
  6688 ms  b3 freezes B.1 at 1 entry
  6690 ms  a1 freezes A.0 at 2 entries
  6691 ms  a2 joins A.1 with 2 entries
  6692 ms  b1 freezes B.1 at 1 entry
  6705 ms  a2 finds B.1 frozen, and takes over its repair
  6755 ms  b2 holds a copy of B.1 with 1 entry
  6759 ms  b1 holds a copy of B.1 with 1 entry
  6762 ms  b3 holds a copy of B.1 with 1 entry
  6767 ms  a2 proposes B.2 [b1 b3 b2]
  6774 ms  chain A commits B.2 [b1 b3 b2]
  6795 ms  b2 joins B.2 with 1 entry
  6795 ms  b3 joins B.2 with 1 entry
  6798 ms  b1 joins B.2 with 1 entry

Repair order
  1. at 415 ms, A replaced B.0 [b1 b2 b3] with B.1 [b1 b3]
  2. at 6661 ms, C replaced A.0 [a1 a2 a3] with A.1 [a2 a3]
  3. at 6774 ms, A replaced B.1 [b1 b3] with B.2 [b1 b3 b2]

Chains
  A.1 [a2 a3] works, with only 2 of its 3 members
  B.2 [b1 b3 b2] works
  C.0 [c1 c2 c3] works

Writes acknowledged: 0 of 0
HEALTHY: every chain works.
== exit code
0

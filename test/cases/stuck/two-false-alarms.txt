Two false alarms stop a ring of two, and each chain counts its unacknowledged writes.

== command
run - --seed 11 --writes
== input
chains 2
at 0 assign 100 acme
at 100 suspect a2
at 100 suspect b2
at 500 assign 100 globex
at 500 assign 101 initech
at 500 assign 102 hooli
at 900 crash b3
== output
Timeline
    0 ms  the center asks for circuit 100 to go to acme
   22 ms  A.0 acknowledges circuit 100 for acme
  100 ms  an alarm blames a2
  100 ms  b1 suspects a2, which is in fact up
  100 ms  an alarm blames b2
  100 ms  a1 suspects b2, which is in fact up
  112 ms  b3 freezes B.0 at 1 entry
  118 ms  b1 freezes B.0 at 1 entry
  118 ms  b2 freezes B.0 at 1 entry
  120 ms  a1 freezes A.0 at 2 entries
  121 ms  a2 freezes A.0 at 2 entries
  121 ms  a3 freezes A.0 at 2 entries
  500 ms  the center asks for circuit 100 to go to globex
  500 ms  the center asks for circuit 101 to go to initech
  500 ms  the center asks for circuit 102 to go to hooli
  900 ms  b3 crashes

Repair order
  none

Chains
  A.0 [a1 a2 a3] is stuck: only chain B can authorize its repair, and B is broken too
      frozen: a1 a2 a3
      unacknowledged writes: 2
  B.0 [b1 b2 b3] is stuck: only chain A can authorize its repair, and A is broken too
      down: b3
      frozen: b1 b2
      unacknowledged writes: 1

Circuits, as acknowledged
  100 acme, on chain A

Writes acknowledged: 1 of 4
STOPPED: no chain can authorize a repair, so no chain takes writes.
== exit code
1

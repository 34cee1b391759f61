Each of three broken chains is repaired before it repairs the next.

== command
run script
== input
# Three chains of four break at once. Each has to be repaired before it can repair the next.
chains 4

at 0 assign 100 acme
at 0 assign 101 globex
at 100 crash d1
at 100 crash c2
at 100 crash b3
at 120 assign 102 initech
at 120 assign 103 umbrella
== output
Timeline
  100 ms  d1 crashes
  100 ms  c2 crashes
  100 ms  b3 crashes
  296 ms  c1 suspects d1
  300 ms  d2 freezes D.0 at 1 entry
  301 ms  d3 freezes D.0 at 1 entry
  307 ms  b1 suspects c2
  313 ms  c1 freezes C.0 at 2 entries
  315 ms  c3 freezes C.0 at 1 entry
  335 ms  a1 suspects b3
  341 ms  b2 freezes B.0 at 2 entries
  345 ms  b1 freezes B.0 at 2 entries
  389 ms  b2 holds a copy of B.0 with 2 entries
  393 ms  b4 holds a copy of B.0 with 2 entries
  398 ms  b1 holds a copy of B.0 with 2 entries
  405 ms  a1 proposes B.1 [b1 b2 b4]
  415 ms  chain A commits B.1 [b1 b2 b4]
  429 ms  b1 joins B.1 with 2 entries
  429 ms  b4 joins B.1 with 2 entries
  436 ms  b2 joins B.1 with 2 entries
  461 ms  b1 finds C.0 frozen, and takes over its repair
  516 ms  c1 holds a copy of C.0 with 2 entries
  517 ms  c3 holds a copy of C.0 with 2 entries
  657 ms  b1 suspects c2
  670 ms  c4 holds a copy of C.0 with 2 entries
  673 ms  b1 proposes C.1 [c1 c3 c4]
  687 ms  chain B commits C.1 [c1 c3 c4]
  695 ms  c4 joins C.1 with 2 entries
  702 ms  c3 joins C.1 with 2 entries
  703 ms  c1 joins C.1 with 2 entries
  706 ms  c1 finds D.0 frozen, and takes over its repair
  753 ms  d3 holds a copy of D.0 with 1 entry
  759 ms  d2 holds a copy of D.0 with 1 entry
  946 ms  c1 suspects d1
  954 ms  d4 holds a copy of D.0 with 1 entry
  962 ms  c1 proposes D.1 [d2 d3 d4]
  976 ms  chain C commits D.1 [d2 d3 d4]
  990 ms  d2 joins D.1 with 1 entry
  992 ms  d3 joins D.1 with 1 entry
  992 ms  d4 joins D.1 with 1 entry

Repair order
  1. at 415 ms, A replaced B.0 [b1 b2 b3] with B.1 [b1 b2 b4]
  2. at 687 ms, B replaced C.0 [c1 c2 c3] with C.1 [c1 c3 c4]
  3. at 976 ms, C replaced D.0 [d1 d2 d3] with D.1 [d2 d3 d4]

Chains
  A.0 [a1 a2 a3] works
  B.1 [b1 b2 b4] works
  C.1 [c1 c3 c4] works
  D.1 [d2 d3 d4] works

Writes acknowledged: 4 of 4
HEALTHY: every chain works.
== exit code
0

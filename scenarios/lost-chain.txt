# All of B goes down, which leaves C with nobody to repair it. A goes on taking writes.
members 2

at 100 crash b1
at 100 crash b2
at 500 crash c2
at 600 assign 99 acme
at 600 assign 100 globex

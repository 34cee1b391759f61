# Three chains of four break at once. Each has to be repaired before it can repair the next.
chains 4

at 0 assign 100 acme
at 0 assign 101 globex
at 100 crash d1
at 100 crash c2
at 100 crash b3
at 120 assign 102 initech
at 120 assign 103 umbrella

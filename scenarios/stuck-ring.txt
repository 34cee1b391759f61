# Two real failures overlap with a false suspicion of the only chain that could have repaired them.
at 0 assign 100 acme
at 100 crash b2
at 100 crash c3
at 150 suspect a2
at 400 assign 101 globex

# B's head is cut off, but keeps running. It's replaced, and C is left alone.
at 0 assign 100 acme
at 100 isolate b1 for 800
at 110 assign 100 globex
at 1000 assign 101 initech

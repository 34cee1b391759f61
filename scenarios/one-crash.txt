# A server crashes in the middle of a write. Its chain is repaired, and the write goes through.
at 0 assign 100 acme
at 100 crash b2
at 100 assign 103 globex

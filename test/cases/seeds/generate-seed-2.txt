A seed that somebody noted generates the same scenario.

== command
generate --seed 2 --faults 2
== output
chains 3
members 3
spares 2

at 17 assign 103 globex
at 26 isolate b2 for 238
at 137 assign 100 umbrella
at 143 assign 105 initech
at 176 assign 106 umbrella
at 259 assign 102 acme
at 266 assign 106 umbrella
at 448 suspect a4
at 456 assign 105 globex
at 497 assign 104 acme
at 543 assign 100 umbrella
at 550 assign 101 globex
at 667 assign 103 globex
at 748 assign 106 hooli
== exit code
0

# With no spare, a reboot leaves B short. A maintenance window puts b2 back.
spares 0

at 100 crash b2
at 600 assign 100 acme
at 1000 restart b2
at 2000 refill B for 40
at 2060 assign 100 globex

# An order comes in while B is frozen for a refill, so its maintenance is called off.
spares 0

at 100 crash b2
at 1000 restart b2
at 2000 refill B for 9000
at 2060 assign 100 acme
at 2060 cancel B

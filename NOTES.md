# Notes

## Open questions about the spec
- **Who says that repair is stuck?** A server can't tell a dead neighbor from a slow one, so it only
  stops taking writes and keeps asking. The simulator, which sees every server, gives the verdict.
- **May a ring that is frozen all the way round thaw itself?** We say no, even if every server is
  healthy, since the spec lets no frozen server take another write. It stops for good.
- **What if there is no spare?** We let the replacement be shorter, down to one server, rather than
  stop. It grows back only at its next repair, since growing means freezing a chain that works.

## Rules that must always hold
1. A frozen server never accepts another write under its old configuration.
2. Each configuration has at most one successor.
3. A successor inherits every write that was acknowledged, however late the acknowledgment came.
4. A chain's members change only when the chain before it in the ring has committed the change.
5. A circuit ends up with the last customer that it was assigned to, however often writes are retried.
6. A broken chain gets repaired if one of its members is up and the chain before it works.
7. If no chain can authorize a repair, the system stops and says why.

# Notes

## Questions that the owner has settled
- **A silent beat counts against nobody.** If a manager has heard from none of the next chain's servers,
  members or spares, since its last beat, that beat neither adds to their missed beats nor clears them.
  A suspicion that it has already formed still stands, and a `suspect` line acts at once, even on a
  manager that's cut off.
- **Any message from one of the next chain's servers counts as hearing from it.** In a ring of two, that
  includes what they send as this chain's managers. But a server's own missed beats are cleared only by
  its answer to an announcement or a freeze.
- **A server's very first beat counts,** since it has no last beat. A new or restarted manager does have
  one, and goes by what it has heard since.
- **The simulator gives the verdict.** A server can't tell a dead neighbor from a slow one, so it only
  stops taking writes and keeps asking.
- **A ring that's frozen all the way round never thaws itself,** even if every server is up.
- **A replacement may be short,** down to one server, and grows back only at its next repair or
  refill. A chain that works is never frozen to refill it unless a `refill` line asks for that.
- **A lost chain never goes back to the servers that it replaced,** even if they have every write.
- **A short chain with none of the three reasons gets no `not refilled` line.** That happens if the chain
  before it works but is never steady, because its own manager is in a broken chain and never learns that
  its last repair was committed.
- **A refill may begin before its manager has learned of the last commit.** A manager that restarts just
  as its proposal is committed no longer counts as replacing. As in any repair, it freezes nothing until
  it has learned of that commit.
- **The message for an unknown action lists `refill` and `cancel`.** A malformed line of either kind gets
  a message of its own.
- **A dropped refill ends in a successor with the same members,** in the same order, since rule 1 forbids
  thawing. So a `cancel` doesn't shorten a pause that has begun. The manager goes on to that successor even
  if no member has frozen yet, since a freeze may be on its way.
- **A cancel can't take back a proposal.** It may have been committed, so another would break rule 2. The
  cancel gets its "can't take that back" line even if that proposal was lost with its manager, and the
  next manager then keeps the old members. A replaced head's proposal for a configuration that already has
  a successor gets no such line.
- **A suspicion makes a repair of a refill that's called off,** whichever came first. It takes in spares
  as ever, up to `members`.

## Rules that must always hold
1. A frozen server never accepts another write under its old configuration.
2. Each configuration has at most one successor.
3. A successor inherits every write that was acknowledged, however late the acknowledgment came.
4. A chain's members change only when the chain before it in the ring has committed the change.
5. A circuit ends up with the last customer that it was assigned to, however often writes are retried.
6. A broken chain gets repaired if one of its members is up and the chain before it works.
7. If no chain can authorize a repair, the system stops and says why.
8. A chain with no member down or frozen comes to work, if any server that's up knows its member list.
9. Cutting off any one server, once and for any length of time, with no other fault, never leaves a
   chain stuck.
10. A manager that hears nothing from the next chain forms no suspicion of its own.
11. A chain's refill begins at its manager's beat exactly when, just before that beat:
    - it has an open window, and fewer members than `members`,
    - one of its spares is up and not cut off,
    - it and the chain before it are steady, and
    - the chain after it is steady, or has no member up.

    Its manager is the head of the latest configuration of the chain before it. A chain is *steady* if
    it works, no member is cut off, and its manager isn't replacing it. A manager that's up and unfrozen
    is replacing it from when it suspects a member, finds one frozen or begins a refill, until it learns
    of the commit or restarts.
12. A refill is an ordinary repair with no suspect, so rules 1 to 3 hold through it, even if it's
    called off.
13. Refills alone never leave a chain stuck or shorter, even when every chain is short at once.
14. On a healthy ring whose faults have played out, a long enough window fills each chain that it
    covers, as far as the spares that are up allow, unless it's called off.
15. After a `cancel`, no refill of that chain begins until a later `refill` line opens a window for it.
16. Calling off maintenance never by itself leaves a chain stuck or shorter.
17. A refill that's called off before its successor is proposed leaves the chain with the members that it
    had, whichever manager finishes it, unless its manager has suspected one of them since it began,
    or it comes to nothing.
18. With no refill under way, a `cancel` adds no messages. A finished refill stays, and a repair after a
    fault or an alarm goes on as ever. If the chain has no open window either, it changes no later repair.
19. A refill has *come to nothing* once every head that began it has crashed, restarted, frozen or stepped
    down, none of its messages is still in flight, and no member is frozen. It then has no bearing on a
    later repair, whether it was called off before, after or never.
20. A stuck chain's reason is true of the run.
21. If any acknowledged write waited 1000 ms or more, the summary gives the longest wait.

## Other rules that a user would notice
- A circuit is stored on the chain whose index is its number modulo the number of chains, A being 0.
- A message takes 1 to 10 ms, and a flaky network may add up to 500 ms.
- A flaky network loses a third of its share, holds up a third and repeats a third. Spells that
  overlap act one after the other, so two of 50% mishandle 75%.
- A server misses the messages that arrive while it's down or cut off. Those that it sent earlier
  still arrive.
- Every node acts on a timer each 50 ms. A member is suspected once it has missed four of those in a
  row, and the suspicion stands even if it answers later.
- A replacement keeps the trusted members in order, and then takes spares that answer, and then
  suspects that answer. A server that was replaced becomes a spare of its own chain.
- A head that has been replaced, but hasn't heard so, can still freeze the next chain. It can't commit
  a replacement, so the new head does.
- A proposal that a chain's successor inherits is committed as soon as one member joins.
- If every server that knows of a commit is down, the new members are listed as "never told of it",
  and wait for the chain before them to restart or be repaired.
- A chain whose members are all down is stuck until one restarts, even if others hold an old copy.
- The center retries a write until it's acknowledged, with up to 16 out on each chain and one on each
  circuit. A write that ends up unacknowledged may or may not have been stored.
- A chain's writes go out in the order that they were asked for, so one that's waiting for its circuit
  holds up those behind it.
- A run goes on past its script until nothing has changed for about two seconds (four with the longest
  chains). The verdict is on that final state, so a stall that a restart cured shows only as a long wait.
- A manager that restarts or is frozen forgets a refill, as it does a suspicion.
- The repair order says "to refill it" of any configuration whose refill had begun, even if a suspicion
  followed. It doesn't if the refill came to nothing, or was called off before that successor was proposed.
- A refill that's called off stays so, even if a new window opens before the chain works again. The
  chain may then be refilled afresh.
- A `cancel` reaches a manager that's cut off, as an alarm does. One that restarts or takes over is told
  before it does anything else.
- A window of 0 ms refills nothing, but still gets a short chain its `not refilled` line.

# Notes

There are no open questions about the spec. README.md explains the terms that are used here.

## Rules that must always hold
1. A frozen server never accepts another write under its old configuration.
2. Each configuration has at most one successor.
3. A successor inherits every write that was acknowledged, however late the acknowledgment came.
4. A chain's members change only when the chain before it in the ring has committed the change.
5. A circuit ends up with the last customer that it was assigned to, however often writes are retried.
6. A broken chain gets repaired if one of its members is up and the chain before it works.
7. If no chain can authorize a repair, the system stops. Each stuck chain's reason is true of the run.
8. A chain with no member down or frozen comes to work, if any server that's up knows its member list.
9. Cutting off any one server, once and for any length of time, with no other fault, never leaves a
   chain stuck.
10. A manager that hears nothing from the next chain forms no suspicion of its own, since it may be the one
    that's cut off. If none of that chain's servers, members or spares, has been heard from since its last
    beat, the beat neither adds to their missed beats nor clears them.
    - Any message from one of them counts, even one that it sends as a manager in a ring of two. But a
      server's own missed beats are cleared only by its answer to an announcement or a freeze.
    - A server's very first beat counts, since it has no last beat. A new or restarted manager does have
      one, and goes by what it has heard since.
11. A chain's refill begins at its manager's beat exactly when README.md's four conditions hold just before
    that beat. Its manager is the head of the latest configuration of the chain before it. A manager that's
    up and unfrozen is *replacing* the chain from when it suspects a member, finds one frozen or begins a
    refill, until it learns of the commit or restarts. So one that restarts just as its proposal is committed
    may begin a refill, but freezes nothing until it has learned of that commit.
12. Rules 1 to 3 hold through a refill, even if it's called off.
13. Refills and cancels alone never leave a chain stuck or shorter, even when every chain is short at once.
14. On a healthy ring whose faults have played out, a long enough window fills each chain that it
    covers, as far as the spares that are up allow, unless it's called off.
15. After a `cancel`, no refill of that chain begins until a later `refill` line opens a window for it.
16. A refill that's called off before its successor is proposed ends in a successor with the same members, in
    the same order, whichever manager finishes it, and even if a new window opens meanwhile. There are two
    exceptions. It may come to nothing. Or its manager may suspect a member, before the cancel or after, and
    it's then a repair, which takes in spares up to `members`.
17. With no refill under way, a `cancel` adds no messages. A finished refill stays, and a repair after a
    fault or an alarm goes on as ever. If the chain has no open window either, it changes no later repair.
18. A head *forgets* a refill when it crashes, restarts, freezes or steps down. The refill has *come to
    nothing* once every head that began it has forgotten it, none of its messages is still in flight, and no
    member is frozen. It then has no bearing on a later repair, whether it was called off before, after or
    never.
19. If any acknowledged write waited 1000 ms or more, the summary gives the longest wait.

## Other rules that a user would notice

### The clock and the network
- A message takes 1 to 10 ms, and a flaky network may add up to 500 ms.
- A flaky network loses a third of its share, holds up a third and repeats a third. Spells that
  overlap act one after the other, so two of 50% mishandle 75%.
- A server misses the messages that arrive while it's down or cut off. Those that it sent earlier
  still arrive.
- An alarm or a `cancel` reaches a manager at once, even if it's cut off. One that restarts or takes over is
  told of a cancel before it does anything else.
- A run goes on past its script until nothing has changed for about two seconds (four with the longest
  chains). An open window doesn't keep it going.

### Writes
- A circuit is stored on the chain whose index is its number modulo the number of chains, A being 0.
- The center retries a write until it's acknowledged, with up to 16 out on each chain and one on each
  circuit. A write that ends up unacknowledged may or may not have been stored.
- A chain's writes go out in the order that they were asked for, so one that's waiting for its circuit
  holds up those behind it.

### Repairs
- Every node has a beat each 50 ms. A member is suspected once it has missed four in a row, and the
  suspicion stands even if it answers later, or its whole chain falls silent.
- A replacement keeps the trusted members in order, and then takes spares that answer, and then
  suspects that answer. A server that was replaced becomes a spare of its own chain.
- A head that has been replaced, but hasn't heard so, can still freeze the next chain. It can't commit
  a replacement, so the new head does.
- A proposal that a chain's successor inherits is committed as soon as one member joins.
- If every server that knows of a commit is down, the new members are listed as "never told of it",
  and wait for the chain before them to restart or be repaired.

### What's printed
- The repair order says "to refill it" of any configuration whose refill had begun, even if a suspicion
  followed. It doesn't if the refill came to nothing, or was called off before that successor was proposed.
- "Can't take that back" follows a suspicion if that head has proposed a successor with the suspect in it, and
  hasn't yet learned of the commit.
- It follows a `cancel` once for each chain that it names, in ring order, whose latest proposal isn't yet
  committed and would be marked "to refill it". That's so even if the proposal was lost with its manager, but
  not if a replaced head made it for a configuration that already has a successor.
- A window of 0 ms refills nothing, but still gets a short chain its `not refilled` line.
- A short chain with none of the three reasons gets no `not refilled` line. That happens if the chain
  before it works but is never steady, because its own manager is in a broken chain and never learns that
  its last repair was committed.
- The message for an unknown action lists every action. A malformed `refill` or `cancel` line gets a message
  of its own.

# Reviews

Since these reviews, the bug has been fixed, and the output now tells of gaps 3 and 10 and the second half
of 9. The owner accepts the other gaps as limits.

## 2027-01-09, of c0ab4fd

One bug, which needs a rare run of faults. No lost write, panic or wrong verdict was found.

### Bug: a cancel with no refill under way keeps a later repair from taking in a spare

    spares 0
    at 100 crash b2
    at 1000 restart b2
    at 2000 refill B for 40
    at 2036 isolate b1 for 20
    at 2036 isolate b3 for 20
    at 2040 restart a1
    at 5000 cancel B
    at 6000 isolate a1 for 1035
    at 6280 suspect b3

Run it with the default seed. The refill that begins at 2035 freezes nobody, and a1 forgets it at 2040. So
at 5000 B has no open window and no refill under way, and has been working for three seconds since. Then a1 is
replaced, and the alarm at 6280 reaches just a1. That leads to a repair of B, which a2 finishes.

- **The right answer** is `B.2 [b1 b3 b2] works`, which is what it prints without the `cancel` line. By rule
  18 of NOTES.md, with no refill under way, "a repair after a fault or an alarm goes on as ever". README.md
  says that it "takes in spares", and b2 is up and answering.
- **The program** prints `B.2 [b1 b3] works, with only 2 of its 3 members`, and `not refilled: its window
  has closed`. So the cancel alone makes B a member shorter than it would have been.

An alarm at 6290 or 6300 does the same. One at 6270 or 6310 gives B three members.

### For the owner to decide
README.md or NOTES.md names each of these, and each could hurt a user. Here SHORT stands for the lines
`spares 0`, `at 100 crash b2`, `at 1000 restart b2` and `at 2000 refill B for 9000`.

1. **A cancel gets an urgent order through no sooner.** With SHORT and `at 2060 assign 100 acme`, the write
   is acknowledged at 2165 ms. Add `at 2060 cancel B`, and it's at 2166 ms, and B stays short as well.
2. **A chain that still takes writes when it's called off is frozen afterward.** Take `chains 2`, SHORT,
   `at 2036 isolate b1 for 10`, `at 2036 isolate b3 for 10`, `at 2050 cancel B` and `at 2070 crash a2`. No
   member is frozen at the cancel. B freezes at 2088, only to get the same members back, and the ring
   ends STOPPED. If a1 also restarts at 2060, and so forgets the refill, it ends HEALTHY.
3. **A refill can finish long after it was called off.** Take SHORT, crash a3, c1, c2 and c3 at 2104, and add
   `at 2200 cancel B` and `at 60000 restart a3`. The fuller chain was proposed at 2103, so it's committed
   at 60046, and nothing in the output says that the cancel came too late. The ticket spares only "a refill
   that has finished".
4. **A false alarm undoes a cancel.** SHORT, `at 2060 cancel B` and `at 2061 suspect b3` end with
   B.2 [b1 b2 b3].
5. **Two false alarms can stop a ring of two for good, with every server up.** `chains 2`,
   `at 100 suspect a2` and `at 100 suspect b2` end STOPPED on 38 of seeds 1 to 200, the first being 2.
6. **A chain is lost though a live server has all its writes.** Take `spares 0`, `at 0 assign 1 acme`,
   `at 100 crash b2` and `at 1000 restart b2`, and crash b1 and b3 at 2000. B ends with "no log to copy".

### What was tried
- About 140,000 runs with faults, windows and cancels aimed at the moments of freezes, proposals and
  commits, on 2 to 6 chains of 1 to 15 members. A separate checker replayed each timeline against the
  rules for refills, cancels and writes, the report and the exit code. No run changed when given 15 more
  seconds, of the 15,000 that were.
- About 28,000 runs with one outage, or with just refills and cancels once faults had played out, on up to
  9 chains of up to 30 members. None left a chain stuck, or shorter than it was without a window.
- Odd text: a byte order mark, CRLF, NUL, names in other scripts, `#` in a name, numbers at and past each
  limit, and malformed `cancel` lines. Also a file cut short, a link, a folder, a scenario given twice,
  and a report piped back in.
- Size: a whole day took 18 s, `generate --faults 100000` 9 s, a minute of the largest ring 8 s, and
  100,000 writes among 1,000 repairs 5 s.

## 2027-01-09, a second review, of cd8ebfc

No new bug. The code is as it was for the review above, so this looked where that one didn't.

### The bug above is still open, and needs no alarm
A replaced head's own suspicion sets it off too. Run this with `--seed 749`:

    spares 0
    at 100 crash b2
    at 1000 restart b2
    at 2000 refill B for 50
    at 2037 isolate b1 for 12
    at 2037 isolate b3 for 12
    at 2037 restart a1
    at 5000 cancel B
    at 6212 flaky 50% for 400
    at 6443 isolate a1 for 234

The right answer, by rule 18, is `B.2 [b1 b3 b2] works`, which it prints without the `cancel` line. With that
line it prints `B.2 [b1 b3] works, with only 2 of its 3 members`. So a cure should be tried on both inputs.

### More for the owner to decide
README.md or NOTES.md names each of these but the second half of 9. SHORT is as above.

7. **One second of a flaky network can stop the default ring for good, with every server up.**
   `at 0 flaky 80% for 1000` ends with a chain stuck on 19 of seeds 1 to 200. At 50% it's one, seed 73,
   which ends STOPPED. A ring of two gets stuck on 3 of them with `at 0 flaky 20% for 60000`.
8. **One crash during a refill stops a ring of two until that server is back.** Take `chains 2`, SHORT and
   `at 2060 crash a2`, with the window cut to 500 ms. It's stuck on all of seeds 1 to 200, and on none
   without the window.
9. **An alarm can be shown as taken, and then come to nothing.** With `at 100 suspect b2` and
   `at 101 restart a1`, the timeline says "a1 suspects b2", and B is never repaired. No restart is needed if
   the manager has already proposed: with `at 100 crash b2` and `at 407 suspect b3`, it says "a1 suspects
   b3", and B ends as [b1 b3 b4] though b5 is free. Nothing says that either alarm was dropped.
10. **A long stall reads as good news.** `members 1`, `spares 0`, `at 100 crash b1`,
    `at 200 assign 100 acme` and `at 600000 restart b1` end with no repairs and HEALTHY. The write waited ten
    minutes, which only `--writes` shows.
11. **Cutting a server off "for good" costs minutes.** `chains 26` and `at 100 isolate b2 for 86400000` took
    178 s, though the timeline has nothing between 435 ms and the end of the day.

### What was tried
- About 44,000 drawn scenarios, each run bare, with windows, and with cancels. They had networks up to
  100% flaky, replaced heads that never hear so, rolling reboots of up to 26 chains, storms of alarms, and
  chains of 31 to 99 members. None panicked, and each working chain's circuits ended with their last
  customers. On a sample, 20 more seconds changed nothing, and nor did listing the times in reverse.
- The tickets' promise that old scenarios print what they did. On those same scenarios, the output matched
  a build of 46a6b36 when there was no `cancel`, and of ada5467 when there was no `refill` either. So did
  `generate`, on 200 seeds.
- About 57,000 runs with one reboot, alarm or outage, on chains of up to 99 members. None left a chain stuck
  or replaced another chain.
- About 57,000 runs with a forgotten refill and later faults, each with and without a `cancel` between. Three
  differed, all in the way of the bug above.
- Long logs with faults: 200,000 writes and then ten minutes of a 90% flaky network took 20 s and 600 MB, and
  20,000 writes and a repair on 99 members took 7 s.
- A full or closed output, a closed input, the extreme seeds, and README.md's sample timelines. A lone CR
  doesn't end a line, so a comment runs on past it, which I didn't count as a bug.

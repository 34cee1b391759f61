# Reviews

## 2027-01-09, of c0ab4fd

One bug, which needs a rare run of faults. No lost write, panic or wrong verdict was found.

### Bug: a cancel with no refill under way keeps a later repair from taking in a spare

    spares 0
    at 100 crash b2
    at 1000 restart b2
    at 2000 refill B for 40
    at 2036 isolate b1 for 20
    at 2036 isolate b3 for 20
    at 2040 restart a1
    at 5000 cancel B
    at 6000 isolate a1 for 1035
    at 6280 suspect b3

Run it with the default seed. The refill that begins at 2035 freezes nobody, and a1 forgets it at 2040. So
at 5000 B has no open window and no refill under way, and has been working for three seconds since. Then a1 is
replaced, and the alarm at 6280 reaches just a1. That leads to a repair of B, which a2 finishes.

- **The right answer** is `B.2 [b1 b3 b2] works`, which is what it prints without the `cancel` line. By rule
  18 of NOTES.md, with no refill under way, "a repair after a fault or an alarm goes on as ever". README.md
  says that it "takes in spares", and b2 is up and answering.
- **The program** prints `B.2 [b1 b3] works, with only 2 of its 3 members`, and `not refilled: its window
  has closed`. So the cancel alone makes B a member shorter than it would have been.

An alarm at 6290 or 6300 does the same. One at 6270 or 6310 gives B three members.

### For the owner to decide
README.md or NOTES.md names each of these, and each could hurt a user. Here SHORT stands for the lines
`spares 0`, `at 100 crash b2`, `at 1000 restart b2` and `at 2000 refill B for 9000`.

1. **A cancel gets an urgent order through no sooner.** With SHORT and `at 2060 assign 100 acme`, the write
   is acknowledged at 2165 ms. Add `at 2060 cancel B`, and it's at 2166 ms, and B stays short as well.
2. **A chain that still takes writes when it's called off is frozen afterward.** Take `chains 2`, SHORT,
   `at 2036 isolate b1 for 10`, `at 2036 isolate b3 for 10`, `at 2050 cancel B` and `at 2070 crash a2`. No
   member is frozen at the cancel. B freezes at 2088, only to get the same members back, and the ring
   ends STOPPED. If a1 also restarts at 2060, and so forgets the refill, it ends HEALTHY.
3. **A refill can finish long after it was called off.** Take SHORT, crash a3, c1, c2 and c3 at 2104, and add
   `at 2200 cancel B` and `at 60000 restart a3`. The fuller chain was proposed at 2103, so it's committed
   at 60046, and nothing in the output says that the cancel came too late. The ticket spares only "a refill
   that has finished".
4. **A false alarm undoes a cancel.** SHORT, `at 2060 cancel B` and `at 2061 suspect b3` end with
   B.2 [b1 b2 b3].
5. **Two false alarms can stop a ring of two for good, with every server up.** `chains 2`,
   `at 100 suspect a2` and `at 100 suspect b2` end STOPPED on 38 of seeds 1 to 200, the first being 2.
6. **A chain is lost though a live server has all its writes.** Take `spares 0`, `at 0 assign 1 acme`,
   `at 100 crash b2` and `at 1000 restart b2`, and crash b1 and b3 at 2000. B ends with "no log to copy".

### What was tried
- About 140,000 runs with faults, windows and cancels aimed at the moments of freezes, proposals and
  commits, on 2 to 6 chains of 1 to 15 members. A separate checker replayed each timeline against the
  rules for refills, cancels and writes, the report and the exit code. No run changed when given 15 more
  seconds, of the 15,000 that were.
- About 28,000 runs with one outage, or with just refills and cancels once faults had played out, on up to
  9 chains of up to 30 members. None left a chain stuck, or shorter than it was without a window.
- Odd text: a byte order mark, CRLF, NUL, names in other scripts, `#` in a name, numbers at and past each
  limit, and malformed `cancel` lines. Also a file cut short, a link, a folder, a scenario given twice,
  and a report piped back in.
- Size: a whole day took 18 s, `generate --faults 100000` 9 s, a minute of the largest ring 8 s, and
  100,000 writes among 1,000 repairs 5 s.

import ./samples { b, config_of, played }

fn findings_after(script: Str) -> List<Finding> { played(script).findings() }

fn conditions_after(script: Str) -> List<Condition> {
  findings_after(script).map(finding => finding.condition)
}

fn verdict_after(script: Str) -> Verdict { verdict_on(findings_after(script)) }

const crash_in_each = "at 0 crash a1\nat 0 crash b2\nat 0 crash c3\n"
const all_of_b = "at 0 crash b1\nat 0 crash b2\nat 0 crash b3\n"

test "one working chain is enough to repair the whole ring" {
  expect verdict_after("at 0 crash a1\nat 0 crash b2") == :healthy
}

test "with a failure in every chain, each waits for the one before it" {
  expect conditions_after(crash_in_each) == [:waiting, :waiting, :waiting]
  expect verdict_after(crash_in_each) == :stopped
}

test "false suspicions alone can freeze the whole ring" {
  findings = findings_after("members 2\nchains 2\nat 0 isolate a2 for 900\nat 0 isolate b2 for 900")
  expect verdict_on(findings) == :stopped

  // The heads have frozen each other, so neither is left to freeze the tails when they return.
  for finding in findings {
    expect finding.members.map(member => member.standing) == [:frozen, :serving]
  }
}

test "a chain with no survivor is lost, and the next one works until it needs a repair" {
  expect conditions_after(all_of_b) == [:working, :lost, :working]
  expect conditions_after(all_of_b + "at 0 crash c1") == [:working, :lost, :waiting]
  expect verdict_after(all_of_b) == :partly_stuck
}

test "one member that comes back revives a lost chain, and then the next" {
  expect verdict_after(all_of_b + "at 0 crash c1\nat 9000 restart b3") == :healthy
}

test "a member that never heard of its configuration is unaware" {
  spare = Server(b(4), protocol.Layout {})
  expect standing_of(spare, config_of(1, 1, [4]), false) == :unaware
}

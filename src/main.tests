// These tests run the real main on a simulated machine.
import server/scenarios { CommandResult, run_command }

const one_crash: [u8] = embed "../scenarios/one-crash.txt"
const one_crash_report: [u8] = embed "../test/expected/one-crash.out"
const stuck_ring: [u8] = embed "../scenarios/stuck-ring.txt"
const stuck_ring_report: [u8] = embed "../test/expected/stuck-ring.out"
const lost_chain: [u8] = embed "../scenarios/lost-chain.txt"
const lost_chain_report: [u8] = embed "../test/expected/lost-chain.out"
const head_cut_off_report: [u8] = embed "../test/expected/head-cut-off.out"
const both_heads_cut_off_report: [u8] = embed "../test/expected/both-heads-cut-off.out"
const pool_cut_off_report: [u8] = embed "../test/expected/pool-cut-off.out"
const short_chain_report: [u8] = embed "../test/expected/short-chain.out"
const seed_2_report: [u8] = embed "../test/expected/run-seed-2.out"
const seed_2_script: [u8] = embed "../test/expected/generate-seed-2.out"
const refill: [u8] = embed "../scenarios/refill.txt"
const refill_report: [u8] = embed "../test/expected/refill.out"
const refill_ring_of_two_report: [u8] = embed "../test/expected/refill-ring-of-two.out"
const refill_no_spare_report: [u8] = embed "../test/expected/refill-no-spare.out"
const refill_closed_report: [u8] = embed "../test/expected/refill-closed.out"
const refill_taken_over_report: [u8] = embed "../test/expected/refill-taken-over.out"
const refill_after_lost_chain_report: [u8] = embed "../test/expected/refill-after-lost-chain.out"
const refill_after_repair_report: [u8] = embed "../test/expected/refill-after-repair.out"
const cancel_before_refill_report: [u8] = embed "../test/expected/cancel-before-refill.out"
const cancel_at_beat_report: [u8] = embed "../test/expected/cancel-at-beat.out"
const cancel_one_of_all_report: [u8] = embed "../test/expected/cancel-one-of-all.out"
const cancel_in_order_report: [u8] = embed "../test/expected/cancel-in-order.out"
const cancel_during_repair_report: [u8] = embed "../test/expected/cancel-during-repair.out"
const cancel_after_refill_report: [u8] = embed "../test/expected/cancel-after-refill.out"
const cancel: [u8] = embed "../scenarios/cancel.txt"
const cancel_report: [u8] = embed "../test/expected/cancel.out"
const cancel_after_forgetting_report: [u8] = embed "../test/expected/cancel-after-forgetting.out"
const cancel_before_forgetting_report: [u8] = embed "../test/expected/cancel-before-forgetting.out"
const cancel_then_flaky_report: [u8] = embed "../test/expected/cancel-then-flaky.out"
const never_told_report: [u8] = embed "../test/expected/never-told.out"
const long_wait_report: [u8] = embed "../test/expected/long-wait.out"
const wait_of_a_second_report: [u8] = embed "../test/expected/wait-of-a-second.out"
const suspicion_too_late_report: [u8] = embed "../test/expected/suspicion-too-late.out"
const cancel_too_late_report: [u8] = embed "../test/expected/cancel-too-late.out"

fn with_tool(scene: fn()) { scenarios.run(main, autostart: false, scene) }

fn run_on(script: [u8], options: Str = "") -> CommandResult {
  scenarios.write_file("script", script)
  run_command("run script {options}")
}

test "a repair is shown step by step, with its writes if they're asked for" with scenarios {
  with_tool(() => {
    expect run_on(one_crash, "--writes") == CommandResult { stdout: one_crash_report.utf8_lossy() }
  })
}

test "a ring that's stuck, wholly or in part, says why and exits with 1" with scenarios {
  with_tool(() => {
    expect run_on(stuck_ring)
      == CommandResult { exit_code: 1, stdout: stuck_ring_report.utf8_lossy() }
    expect run_on(lost_chain)
      == CommandResult { exit_code: 1, stdout: lost_chain_report.utf8_lossy() }
  })
}

test "a chain whose repair was committed isn't said to be waiting for that" with scenarios {
  with_tool(() => {
    expect run_on("members 1\nspares 0\nat 9 suspect b1\nat 122 crash a1\n", "--seed 2741")
      == CommandResult { exit_code: 1, stdout: never_told_report.utf8_lossy() }
  })
}

test "a head that's briefly cut off is replaced, and the next chain is left alone" with scenarios {
  with_tool(() => {
    expect run_on("chains 2\nat 100 isolate a1 for 230\n")
      == CommandResult { stdout: head_cut_off_report.utf8_lossy() }
  })
}

test "heads that can't hear each other's chains blame nobody" with scenarios {
  both_heads = """
    chains 2
    at 100 isolate a1 for 1000
    at 100 isolate b1 for 1000
    at 500 assign 100 acme
    at 500 assign 101 globex
    """
  var pool = "chains 2\n"
  for number in 1..=5 { pool.add("at 100 isolate b{number} for 600\n") }

  with_tool(() => {
    expect run_on(both_heads, "--seed 2")
      == CommandResult { stdout: both_heads_cut_off_report.utf8_lossy() }
    expect run_on(pool, "--seed 8") == CommandResult { stdout: pool_cut_off_report.utf8_lossy() }
  })
}

test "a chain that works with too few members says so, and is still healthy" with scenarios {
  with_tool(() => {
    expect run_on("spares 0\nat 100 crash b2\n")
      == CommandResult { stdout: short_chain_report.utf8_lossy() }

    alone = run_on("spares 0\nat 100 crash b2\nat 100 crash b3\n")
    expect alone.stdout.contains("\n  B.1 [b1] works, with only 1 of its 3 members\n")
  })
}

test "a write that waited a second or more is in the summary, and the ring is still healthy"
    with scenarios {
  outage = "members 1\nspares 0\nat 100 crash b1\n"
  with_tool(() => {
    expect run_on(outage + "at 200 assign 100 acme\nat 600000 restart b1\n")
      == CommandResult { stdout: long_wait_report.utf8_lossy() }
    expect run_on(outage + "at 410 assign 100 acme\nat 1380 restart b1\n", "--writes")
      == CommandResult { stdout: wait_of_a_second_report.utf8_lossy() }

    just_under = run_on(outage + "at 411 assign 100 acme\nat 1380 restart b1\n", "--writes").stdout
    expect just_under.contains("1410 ms  B.0 acknowledges") and not just_under.contains("Longest")
  })
}

test "a window refills a short chain, and a write that it held up goes through" with scenarios {
  with_tool(() => {
    expect run_on(refill, "--writes") == CommandResult { stdout: refill_report.utf8_lossy() }
  })
}

test "two short chains that manage each other are refilled in turn" with scenarios {
  script = """
    chains 2
    members 2
    spares 0
    at 100 crash a2
    at 1000 crash b2
    at 2000 restart a2
    at 2000 restart b2
    at 3000 refill all for 1000
    """
  with_tool(() => {
    expect run_on(script) == CommandResult { stdout: refill_ring_of_two_report.utf8_lossy() }
  })
}

test "a chain is refilled as far as its spares allow" with scenarios {
  script = """
    spares 0
    at 0 refill B for 86400000
    at 10 refill all for 20
    at 100 crash b2
    at 100 crash b3
    at 1000 restart b3
    at 1000 isolate b3 for 500
    """
  with_tool(() => {
    expect run_on(script) == CommandResult { stdout: refill_no_spare_report.utf8_lossy() }
  })
}

test "a window that closes just before a beat refills nothing, and says so" with scenarios {
  script = """
    members 2
    spares 0
    at 100 crash b2
    at 1000 crash c2
    at 1500 refill B for 535
    at 2000 restart b2
    at 2000 restart c2
    """
  with_tool(() => {
    expect run_on(script) == CommandResult { stdout: refill_closed_report.utf8_lossy() }
  })
}

test "a new manager finishes a refill" with scenarios {
  script = """
    members 2
    spares 0
    at 100 crash b2
    at 1000 restart b2
    at 2000 refill B for 1000
    at 2060 crash a1
    """
  with_tool(() => {
    expect run_on(script) == CommandResult { stdout: refill_taken_over_report.utf8_lossy() }
  })
}

test "a lost chain blocks the next one's refill, but not the one before it" with scenarios {
  script = """
    members 2
    spares 0
    at 100 crash b2
    at 1000 crash c2
    at 2000 restart b2
    at 2000 restart c2
    at 2500 crash a1
    at 2500 crash a2
    at 3000 refill all for 1000
    """
  with_tool(() => {
    expect run_on(script)
      == CommandResult { exit_code: 1, stdout: refill_after_lost_chain_report.utf8_lossy() }
  })
}

test "a refill waits for the next chain's repair" with scenarios {
  script = """
    members 2
    spares 0
    at 100 crash b2
    at 1000 restart b2
    at 2000 crash c2
    at 2000 refill B for 1000
    """
  with_tool(() => {
    expect run_on(script) == CommandResult { stdout: refill_after_repair_report.utf8_lossy() }
  })
}

test "a window that's called off refills nothing, and says that it has closed" with scenarios {
  script = """
    spares 0
    at 100 crash b2
    at 500 refill B for 5000
    at 900 cancel B
    at 1000 restart b2
    at 1100 assign 100 acme
    """
  with_tool(() => {
    expect run_on(script, "--writes")
      == CommandResult { stdout: cancel_before_refill_report.utf8_lossy() }
  })
}

test "a cancel comes before a beat at the same time, and a later window has its own length"
    with scenarios {
  script = """
    spares 0
    at 100 crash b2
    at 1000 restart b2
    at 2000 refill B for 9000
    at 2035 cancel B
    at 3000 refill B for 10
    """
  with_tool(() => {
    expect run_on(script) == CommandResult { stdout: cancel_at_beat_report.utf8_lossy() }
  })
}

test "calling off one chain leaves the others their window" with scenarios {
  script = """
    spares 0
    at 100 crash b2
    at 600 crash c2
    at 1200 refill all for 5000
    at 1300 cancel B
    at 1500 restart b2
    at 1500 restart c2
    """
  with_tool(() => {
    expect run_on(script) == CommandResult { stdout: cancel_one_of_all_report.utf8_lossy() }
  })
}

test "refills and cancels at the same time act in the order written" with scenarios {
  script = """
    spares 0
    at 100 crash b2
    at 600 crash c2
    at 1200 refill C for 5000
    at 1300 refill all for 5000
    at 1300 cancel all
    at 1300 refill B for 500
    at 1500 restart b2
    at 1500 restart c2
    """
  with_tool(() => {
    expect run_on(script) == CommandResult { stdout: cancel_in_order_report.utf8_lossy() }
  })
}

test "a cancel leaves a repair alone, and gives no reason to a chain that had no window"
    with scenarios {
  script = """
    spares 0
    at 100 crash b2
    at 360 cancel B
    at 1000 restart b2
    """
  with_tool(() => {
    expect run_on(script) == CommandResult { stdout: cancel_during_repair_report.utf8_lossy() }
  })
}

test "a refill that has finished stays, but no other follows it" with scenarios {
  script = """
    spares 0
    at 100 crash b2
    at 0 refill B for 9000
    at 1000 restart b2
    at 2000 cancel B
    at 2500 crash b3
    at 3500 restart b3
    """
  with_tool(() => {
    expect run_on(script) == CommandResult { stdout: cancel_after_refill_report.utf8_lossy() }
  })
}

test "a frozen chain whose refill is called off takes writes with its old members" with scenarios {
  with_tool(() => {
    expect run_on(cancel, "--writes") == CommandResult { stdout: cancel_report.utf8_lossy() }
  })
}

test "a refill that came to nothing costs a later repair no member, whenever it's called off"
    with scenarios {
  script = """
    spares 0
    at 100 crash b2
    at 1000 restart b2
    at 2000 refill B for 40
    at 2036 isolate b1 for 20
    at 2036 isolate b3 for 20
    at 2040 restart a1
    at 6000 isolate a1 for 1035
    at 6280 suspect b3
    """
  with_tool(() => {
    expect run_on(script + "\nat 5000 cancel B")
      == CommandResult { stdout: cancel_after_forgetting_report.utf8_lossy() }
    expect run_on(script + "\nat 2038 cancel B")
      == CommandResult { stdout: cancel_before_forgetting_report.utf8_lossy() }
  })
}

test "nor does it if a replaced head's own suspicion begins that repair" with scenarios {
  script = """
    spares 0
    at 100 crash b2
    at 1000 restart b2
    at 2000 refill B for 50
    at 2037 isolate b1 for 12
    at 2037 isolate b3 for 12
    at 2037 restart a1
    at 5000 cancel B
    at 6212 flaky 50% for 400
    at 6443 isolate a1 for 234
    """
  with_tool(() => {
    expect run_on(script, "--seed 749")
      == CommandResult { stdout: cancel_then_flaky_report.utf8_lossy() }
  })
}

test "a suspicion that comes after the proposal is said to be too late" with scenarios {
  with_tool(() => {
    expect run_on("at 100 crash b2\nat 407 suspect b3\n")
      == CommandResult { stdout: suspicion_too_late_report.utf8_lossy() }
  })
}

test "a cancel that comes after the proposal is said to be too late" with scenarios {
  script = """
    spares 0
    at 100 crash b2
    at 1000 restart b2
    at 2000 refill B for 9000
    at 2104 crash a3
    at 2104 crash c1
    at 2104 crash c2
    at 2104 crash c3
    at 2200 cancel B
    at 60000 restart a3
    """
  with_tool(() => {
    expect run_on(script)
      == CommandResult { exit_code: 1, stdout: cancel_too_late_report.utf8_lossy() }
  })
}

fn refusal(message: Str) -> CommandResult {
  CommandResult { exit_code: 2, stderr: "chains: {message}\n" }
}

test "bad input exits with 2" with scenarios {
  with_tool(() => {
    expect run_command("run x") == refusal(`"x": no such file or folder`)
    expect run_on("\nat 5 crash z9") == refusal("line 2: this ring has no such server")
    expect run_on("chains 3\nat 100 refill D for 1000\n")
      == refusal("line 2: this ring has no such chain")
    expect run_on("at 0 refill all for 500\nat 100 cancel D\n")
      == refusal("line 2: this ring has no such chain")
    expect run_on([255]) == refusal("the scenario isn't UTF-8")
  })
}

test "the message for an unknown action lists every action" with scenarios {
  actions = "assign, crash, restart, suspect, isolate, flaky, refill or cancel"
  with_tool(() => {
    expect run_on("at 0 refil B for 500\n") == refusal("line 1: expected {actions}, as in --help")
  })
}

test "an empty scenario is refused" with scenarios {
  with_tool(() => {
    expect run_command("run -", input: "") == refusal("the scenario is empty")
    expect run_on("# Nothing is planned yet.\n\n   \n  # at 100 crash b2\n")
      == refusal("the scenario is empty")
  })
}

// The layout's lines give its defaults, so that they change nothing but still count.
table Line | words: Str             | is_real: Bool {
  blank    | ""                     | false
  spaces   | " \t "                 | false
  comment  | "#chains 2"            | false
  indented | "  # at 0 crash a1"    | false
  chains   | "chains 3"             | true
  members  | "members 3 # as usual" | true
  spares   | " spares 2"            | true
  cue      | "at 0 assign 1 acme"   | true
}

type FewLines = List<Line> where it.size <= 4

test "a scenario gets a verdict exactly when it has a real line" (lines: FewLines, is_crlf: Bool)
    with scenarios {
  in_order = lines.sorted_by(line => line == :cue)
  script = in_order.map(line => line.words).join(if is_crlf { "\r\n" } else { "\n" })
  with_tool(() => {
    outcome = run_command("run -", input: script)
    if lines.any(line => line.is_real) {
      expect outcome.exit_code == 0 and outcome.stdout.ends_with("HEALTHY: every chain works.\n")
    } else {
      expect outcome == refusal("the scenario is empty")
    }
  })
}

test "a generated scenario can be run" with scenarios {
  with_tool(() => {
    script = run_command("generate --chains 2 --members 1 --spares 0 --faults 0").stdout
    expect script.starts_with("chains 2\nmembers 1\nspares 0\n")
    expect run_on(script).stdout.ends_with("4 of 4\nHEALTHY: every chain works.\n")
    expect run_command("generate --chains 1").exit_code == 2
  })
}

test "a seed that somebody noted replays the same run, and the same scenario" with scenarios {
  with_tool(() => {
    expect run_on("at 100 crash b2\n", "--seed 2")
      == CommandResult { stdout: seed_2_report.utf8_lossy() }
    expect run_command("generate --seed 2 --faults 2")
      == CommandResult { stdout: seed_2_script.utf8_lossy() }
  })
}

test "--seed decides the run" (seed: Int) with scenarios {
  script = "at 100 crash b2\n"
  stdout = report(simulation.play(scenario.parse(script), seed), false)
  with_tool(() => {
    expect run_on(script, "--seed {seed}") == CommandResult { stdout }
  })
}

test "--seed decides the generated scenario" (seed: Int) with scenarios {
  stdout = generator.generate(Layout {}, 2, seed).script()
  with_tool(() => {
    expect run_command("generate --seed {seed} --faults 2") == CommandResult { stdout }
  })
}

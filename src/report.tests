// The proofs stop at the values that the report is given, so this works out its summary afresh,
// from the script, the timeline and the servers.
import random
import ./onlooker { play_watched }
import ./protocol { Config, Layout, ServerId }
import ./samples {
  FewFaults, RefillLayout, SmallLayout, add_cue, b, cancel_scenario, forgotten_refill_scenario,
  is_cancel_of, lose_refill, lost_commit_scenario, played, refill_scenario, rough_scenario,
  window_of,
}
import ./scenario { Cue, Scenario }
import ./timeline { Step }

const letters = ["A", "B", "C", "D"]

fn lines_under(title: Str, text: Str) -> List<Text> {
  lines = text.lines()
  rest = lines[1 + (lines.find(title) else panic("there's no such section"))..]
  rest[..rest.find("") else rest.size].map(line => "{line.trim()}").filter(line => line != "none")
}

fn manager_letter(config: Config, layout: Layout) -> Str {
  letters[(config.id.chain + layout.chains - 1) % layout.chains]
}

fn label_of(run: Simulation, id: ServerId, config: Config) -> Str {
  if run.down.has(id) { return "down" }
  replica = run.carrier.cluster.servers[id].replica else return "never told of it"
  if replica.config != config {
    "never told of it"
  } else if replica.is_frozen {
    "frozen"
  } else {
    ""
  }
}

fn works(run: Simulation, config: Config) -> Bool {
  config.members.all(id => label_of(run, id, config) == "")
}

fn unacknowledged(run: Simulation, chain: Int) -> Int {
  chains = run.carrier.cluster.layout.chains
  run.timeline.sum(step => match step.event {
    :cue(:assign(circuit, _)) if circuit % chains == chain => 1
    :acknowledged(receipt) if receipt.config.chain == chain => -1
    else => 0
  })
}

// A refill of `replaced` began, didn't come to nothing, and wasn't called off before `successor`
// was proposed.
fn was_refill(
  timeline: [Step],
  came_to_nothing: Set<Size>,
  replaced: Config,
  successor: Config,
) -> Bool {
  for index, step in timeline {
    if step.event is :refills(_, begun) and begun == replaced and not came_to_nothing.has(index) {
      for later in timeline[index..] {
        if is_cancel_of(later.event, replaced.id.chain) { break }
        if later.event is :proposes(_, config) and config == successor { return true }
      }
    }
  }

  false
}

// All the true reasons why a short chain wasn't refilled, if any line asked for that.
fn excuses(run: Simulation, config: Config, latest: [Config]) -> List<Text> {
  chain = config.id.chain
  var window_ends = List<Int>()
  for step in run.timeline {
    if window_of(step.event, chain) is some(length) {
      window_ends.push(step.at + length)
    } else if is_cancel_of(step.event, chain) {
      window_ends = window_ends.map(end => min(end, step.at))
    }
  }

  var reasons = List<Text>()
  if window_ends.is_empty() { return reasons }

  up = run.carrier.cluster.servers.keys().filter(id => id.chain == chain and not run.down.has(id))
  if up.size == config.members.size { reasons.push("no spare is up") }

  before = latest[(chain + latest.size - 1) % latest.size]
  if not works(run, before) { reasons.push("chain {letters[before.id.chain]} is broken") }
  if window_ends.all(end => end <= run.now) { reasons.push("its window has closed") }
  reasons
}

fn expected_chain(run: Simulation, config: Config, latest: [Config]) -> List<Text> {
  if works(run, config) {
    (size, full_size) = (config.members.size, run.carrier.cluster.layout.members)
    if size == full_size { return ["{config} works"] }
    var short: List<Text> = ["{config} works, with only {size} of its {full_size} members"]
    if excuses(run, config, latest) is [reason, ..] { short.push("not refilled: {reason}") }
    return short
  }

  manager = manager_letter(config, run.carrier.cluster.layout)
  var lines: List<Text> = [
    if config.members.all(id => run.down.has(id)) {
      "{config} is stuck: no member is up, so there's no log to copy"
    } else if config.members.all(id => label_of(run, id, config) == "never told of it") {
      "{config} is stuck: chain {manager} committed its repair, but broke before the new members heard of it"
    } else {
      "{config} is stuck: only chain {manager} can authorize its repair, and {manager} is broken too"
    },
  ]

  for label in ["down", "frozen", "never told of it"] {
    names = config.members.filter(id => label_of(run, id, config) == label).map(id => "{id}")
    if not names.is_empty() { lines.push("{label}: {names.join(" ")}") }
  }

  left = unacknowledged(run, config.id.chain)
  if left > 0 { lines.push("unacknowledged writes: {left}") }
  lines
}

// The line for the longest wait, if there should be one.
fn expected_wait(script: Scenario, run: Simulation) -> Text {
  asked = script.cues.sorted_by(cue => cue.at).filter(cue => cue.action is :assign(_, _))
  var line = "", longest = 999
  for step in run.timeline {
    :acknowledged(receipt) = step.event else continue
    write = receipt.write
    wait = step.at - asked[write.id].at
    if wait > longest {
      longest = wait
      chain = letters[write.circuit % script.layout.chains]
      line = "Longest wait: {wait} ms, for circuit {write.circuit} on chain {chain}\n"
    }
  }

  line
}

fn expected_verdict(run: Simulation, latest: [Config]) -> Text {
  stuck = latest.filter(config => not works(run, config)).map(config => letters[config.id.chain])
  if stuck.is_empty() { return "HEALTHY: every chain works." }
  if stuck.size == latest.size {
    return "STOPPED: no chain can authorize a repair, so no chain takes writes."
  }

  "STUCK: {stuck.join(", ")} can't be repaired. The other chains still take writes."
}

fn expect_true_report(script: Scenario, seed: Int) -> Text {
  (run, came_to_nothing) = play_watched(script, seed)
  layout = script.layout
  var latest = List.filled_by(layout.chains, chain => layout.first_config(chain))
  var repairs = List<Text>(), circuits = Map<Size, Text>(), acknowledged = 0
  for step in run.timeline {
    if step.event is :commits(_, config) {
      change = "{manager_letter(config, layout)} replaced {latest[config.id.chain]} with {config}"
      is_refill = was_refill(run.timeline, came_to_nothing, latest[config.id.chain], config)
      purpose = if is_refill { ", to refill it" } else { "" }
      repairs.push("{repairs.size + 1}. at {step.at} ms, {change}{purpose}")
      latest[config.id.chain] = config
    } else if step.event is :acknowledged(receipt) {
      write = receipt.write
      circuits[write.circuit] =
        "{write.circuit} {write.customer}, on chain {letters[receipt.config.chain]}"
      acknowledged += 1
    }
  }

  text = report(run, true)
  expect lines_under("Timeline", text)
    == run.timeline.map(step => "{step.at} ms  {step.event.sentence()}")
  expect lines_under("Repair order", text) == repairs
  expect lines_under("Chains", text)
    == latest.flat_map(config => expected_chain(run, config, latest))
  expect lines_under("Circuits, as acknowledged", text)
    == circuits.keys().sorted().map(circuit => copy circuits[circuit])

  requested = script.cues.count(cue => cue.action is :assign(_, _))
  counts = "\nWrites acknowledged: {acknowledged} of {requested}\n"
  ending = "{counts}{expected_wait(script, run)}{expected_verdict(run, latest)}\n"
  expect text.ends_with(ending)

  // Without the writes, it's the same but for their lines.
  brief = report(run, false)
  expect lines_under("Timeline", brief)
    == lines_under("Timeline", text).filter(line => not line.contains(" circuit "))
  expect lines_under("Repair order", brief) == repairs and not brief.contains("Circuits")
  expect brief.ends_with(ending)
  text
}

test "the report says what happened" (layout: SmallLayout, faults: FewFaults, seed: Int) {
  set_time_limit(120s)
  _ = expect_true_report(rough_scenario(layout, faults, seed), seed)
}

test "the report says which repairs were refills, and why a chain wasn't refilled" (
  layout: RefillLayout,
  faults: FewFaults,
  seed: Int,
) {
  set_time_limit(120s)
  _ = expect_true_report(refill_scenario(layout, faults, seed), seed)
}

test "the report is true of refills and windows that are called off" (
  layout: RefillLayout,
  faults: FewFaults,
  seed: Int,
) {
  set_time_limit(120s)
  _ = expect_true_report(cancel_scenario(layout, faults, seed), seed)
}

test "a forgotten refill marks a later repair only if it hadn't come to nothing" (
  layout: RefillLayout,
  seed: Int,
) {
  set_time_limit(120s)
  _ = expect_true_report(forgotten_refill_scenario(layout, seed).0, seed)
}

test "the report says why a chain is stuck if the one before it is lost at the commit" (
  layout: SmallLayout,
  seed: Int,
) {
  set_time_limit(120s)
  _ = expect_true_report(lost_commit_scenario(layout, seed), seed)
}

test "the summary gives the longest wait of a second or more, and the first in a tie" (
  layout: SmallLayout,
  faults: FewFaults,
  seed: Int,
) {
  set_time_limit(120s)
  var script = rough_scenario(layout, faults, seed), rng = random.new(seed)

  // Every server is cut off for about a second, just as a burst of writes is asked for.
  length = rng.between(900, 1200)
  for chain in 0..layout.chains {
    for id in layout.pool(chain) { add_cue(edit script, 0, :isolate(id, length)) }
  }

  for circuit in 0..12 { add_cue(edit script, rng.below(3), :assign(circuit, "acme")) }

  _ = expect_true_report(script, seed)
}

test "a write that's never acknowledged isn't the longest wait" {
  script = "members 1\nspares 0\nat 0 crash b1\nat 0 assign 100 acme\nat 9000 assign 101 acme"
  expect not expect_true_report(scenario.parse(script), 1).contains("Longest")
}

// With seed 1, this leaves B.1 [b1], and b2 down.
const b1_alone = "members 2\nspares 0\nat 100 crash b2\n"

test "a chain that wasn't refilled gets just the first reason that's true" {
  broken_a = "at 1000 crash a1\nat 1000 crash a2\n"
  (trouble, reason) = each(
    (broken_a, "no spare is up"),
    (broken_a + "at 1000 restart b2\n", "chain A is broken"),
    ("at 1000 restart b2\n", "its window has closed"),
  )
  text = expect_true_report(scenario.parse("{b1_alone}{trouble}at 2000 refill B for 0"), 1)
  expect text.count("not refilled") == 1
    and text.contains("2 members\n      not refilled: {reason}\n")
}

test "a refill that came to nothing doesn't mark the repair that replaces its configuration" {
  script = "{b1_alone}at 1000 restart b2\nat 2035 refill B for 1\n{lose_refill([b(1)])}"
  expect expect_true_report(scenario.parse(script), 1).contains("its window has closed")
  expect expect_true_report(scenario.parse(script + "at 3000 suspect b1"), 1)
    .contains("with B.2 [b2 b1]\n")
}

test "a refill that's called off is marked only if its successor had been proposed" {
  (cancel, ending) = each(
    ("at 2060 cancel B", "with B.2 [b1]\n"),
    ("at 2060 cancel all\nat 2060 suspect b1", "with B.2 [b2 b1]\n"),
    ("at 2060 cancel C", "with B.2 [b1 b2], to refill it\n"),
    ("at 2060 crash a2\nat 2120 cancel B", "with B.2 [b1 b2], to refill it\n"),
  )
  script = "{b1_alone}at 1000 restart b2\nat 2000 refill B for 900\n{cancel}"
  expect expect_true_report(scenario.parse(script), 1).contains(ending)
}

test "a short chain gets no reason if none of the three is true" {
  // A's tail commits B.1, and tells B but not a1. D is lost, so A is never repaired.
  layout = "chains 4\nmembers 2\nspares 0\n"
  short_c = "at 0 crash c2\nat 900 restart c2\nat 900 crash d1\nat 900 crash d2\n"
  script = "{layout}{short_c}at 1000 suspect b2\nat 2000 refill C for 86400000\n"
  timeline = played(script).timeline
  commit = timeline.first_where(step => step.event is :commits(_, config) and config.id.chain == 1)
  at = commit?.at else panic("B is repaired")

  missed = "at {at} isolate a1 for 100\nat {at + 90} crash a2"
  text = expect_true_report(scenario.parse(script + missed), 1)
  expect text.contains("  B.1 [b1 b2] works\n  C.1 [c1] works, with only 1 of its 2 members\n  D.0")
}

test "a member is listed as never told if its manager died on committing" {
  text = expect_true_report(scenario.parse("members 1\nat 0 suspect b1\nat 110 crash a1"), 1)
  expect text.contains("B.1 [b2] is stuck") and text.contains("never told of it: b2")
}

test "a short chain is warned of while it works, and not once it's stuck" {
  members = each(2..=4)
  left = each(1..members)
  var script = "chains 2\nmembers {members}\nspares 0\n"
  for number in left + 1..=members { script.add("at 0 crash b{number}\n") }
  expect expect_true_report(scenario.parse(script), 1).contains("with only {left} of")

  script.add("at 1000 crash a1\nat 1000 crash b1\n")
  expect not expect_true_report(scenario.parse(script), 1).contains("with only")
}

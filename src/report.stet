// The text that a run prints.
import ./diagnosis { Finding, Standing, Verdict }
import ./protocol { Config, chain_name, server_names }
import ./simulation { Simulation }
import ./waits { Wait, longest_wait, waits_in }

pub fn report(run: Simulation, shows_writes: Bool) -> Text {
  findings = run.findings()
  var text = section("Timeline", timeline_lines(run, shows_writes))
  text += section("Repair order", repair_lines(run))
  text += section("Chains", findings.flat_map(finding => chain_lines(run, finding, findings)))
  if shows_writes {
    text += section("Circuits, as acknowledged", circuit_lines(run))
  }

  text += "Writes acknowledged: {run.carrier.center.acknowledged} of {run.carrier.center.requested}\n"
  if longest_wait(waits_in(run.timeline)) is some(wait) { text += "{wait_line(wait)}\n" }
  text + "{verdict_line(run.verdict(), findings)}\n"
}

fn section(title: Str, lines: [Text]) -> Text {
  var text = "{title}\n"
  if lines.is_empty() { text.add("  none\n") }
  for line in lines { text.add("  {line}\n") }
  text + "\n"
}

fn timeline_lines(run: Simulation, shows_writes: Bool) -> List<Text> {
  steps = run.timeline.filter(step => shows_writes or not step.event.is_write())
  last = steps.last() else return []
  width = "{last.at}".size
  steps.map(step => "{"{step.at}".pad_start(width)} ms  {step.event.sentence()}")
}

// The ledger is proved to hold the repairs, so the timeline is asked only for their times.
fn repair_lines(run: Simulation) -> List<Text> {
  times = run.timeline.filter_map(step => if step.event is :commits(_, _) { step.at } else { none })
  var lines = List<Text>()
  for index, repair in run.carrier.cluster.ledger.repairs {
    change = "{chain_name(repair.by.chain)} replaced {repair.replaced} with {repair.successor}"
    is_refill = run.operator.is_refill(repair.replaced.id, repair.successor)
    purpose = if is_refill { ", to refill it" } else { "" }
    lines.push("{index + 1}. at {times[index]} ms, {change}{purpose}")
  }

  lines
}

fn chain_lines(run: Simulation, finding: Finding, findings: [Finding]) -> List<Text> {
  chain = finding.config.id.chain
  before = chain_name(run.carrier.cluster.layout.previous(chain))
  obstacle = match finding.condition {
    :working => return working_lines(run, finding.config, findings)
    :waiting => "only chain {before} can authorize its repair, and {before} is broken too"
    :untold => "chain {before} committed its repair, but broke before the new members heard of it"
    :lost => "no member is up, so there's no log to copy"
    :repairable => panic("the run ended before a repair that could be made")
  }

  var lines: List<Text> = ["{finding.config} is stuck: {obstacle}"]
  for (standing, label) in [
    (Standing.down, "down"),
    (:frozen, "frozen"),
    (:unaware, "never told of it"),
  ] {
    ids = finding.members.filter(member => member.standing == standing).map(member => member.id)
    if not ids.is_empty() { lines.push("    {label}: {server_names(ids)}") }
  }

  waiting = run.carrier.center.unacknowledged(chain)
  if waiting > 0 { lines.push("    unacknowledged writes: {waiting}") }
  lines
}

fn working_lines(run: Simulation, config: Config, findings: [Finding]) -> List<Text> {
  wanted = run.carrier.cluster.layout.members
  if config.members.size >= wanted { return ["{config} works"] }

  warning = "{config} works, with only {config.members.size} of its {wanted} members"
  reason = why_not_refilled(run, config, findings) else return [warning]
  [warning, "    not refilled: {reason}"]
}

// Returns none if no refill was asked for, or none of the reasons is true.
fn why_not_refilled(run: Simulation, config: Config, findings: [Finding]) -> Text? {
  chain = config.id.chain
  if not run.operator.windows.has_opened(chain) { return none }

  layout = run.carrier.cluster.layout
  before = layout.previous(chain)
  if layout.spares_of(config).all(id => run.down.has(id)) { return "no spare is up" }
  if findings[before].condition != :working { return "chain {chain_name(before)} is broken" }
  if run.operator.windows.is_open(chain, run.now) { none } else { "its window has closed" }
}

fn circuit_lines(run: Simulation) -> List<Text> {
  run.carrier.center.circuits.keys().sorted().map(circuit => {
    home = chain_name(run.carrier.cluster.layout.home_of(circuit))
    "{circuit} {run.carrier.center.circuits[circuit]}, on chain {home}"
  })
}

fn wait_line(wait: Wait) -> Text {
  home = chain_name(wait.receipt.config.chain)
  "Longest wait: {wait.length} ms, for circuit {wait.receipt.write.circuit} on chain {home}"
}

fn verdict_line(verdict: Verdict, findings: [Finding]) -> Text {
  match verdict {
    :healthy => "HEALTHY: every chain works."
    :stopped => "STOPPED: no chain can authorize a repair, so no chain takes writes."
    :partly_stuck => {
      stuck = findings.filter(finding => finding.condition != :working)
      names = stuck.map(finding => chain_name(finding.config.id.chain)).join(", ")
      "STUCK: {names} can't be repaired. The other chains still take writes."
    }
  }
}

import ./generator
import ./protocol { Chain, Write }

fn played(script: Str, seed: Int) -> Simulation { play(scenario.parse(script), seed) }

fn Simulation.repairs(self) -> List<Text> {
  @timeline.filter_map(step => if step.event is :commits(_, config) { "{config}" } else { none })
}

test "a healthy ring stores its writes and repairs nothing" (seed: Int) {
  run = played("at 0 assign 1 acme\nat 0 assign 2 globex\nat 0 assign 1 initech", seed)
  expect run.center.circuits == Map.of_pairs([(1, "initech"), (2, "globex")])
  expect run.repairs().is_empty()
}

test "a crashed head, middle or tail is replaced, and writes go on" (seed: Int) {
  (victim, successor) = each(("b1", "b2 b3 b4"), ("b2", "b1 b3 b4"), ("b3", "b1 b2 b4"))
  run = played("at 95 assign 1 acme\nat 100 crash {victim}\nat 110 assign 4 globex", seed)
  expect run.repairs() == ["B.1 [{successor}]"] and run.center.acknowledged == 2
}

test "a chain is repaired only after its own manager is" (seed: Int) {
  run = played("at 100 crash c1\nat 100 crash b3", seed)
  expect run.repairs() == ["B.1 [b1 b2 b4]", "C.1 [c2 c3 c4]"]
}

test "a new manager finishes a repair that the old one began" (seed: Int) {
  run = played("at 0 crash a2\nat 0 suspect b2\nat 150 crash a1", seed)
  expect run.repairs() == ["A.1 [a3 a4 a5]", "B.1 [b1 b2 b3]"]
}

test "a brief outage goes unnoticed, and a long one is taken for a crash" (seed: Int) {
  expect played("at 100 isolate b2 for 60", seed).repairs().is_empty()
  expect played("at 100 crash b2\nat 160 restart b2", seed).repairs().is_empty()
  expect played("at 100 isolate b2 for 900", seed).repairs() == ["B.1 [b1 b3 b4]"]
}

test "a server that's frozen stays frozen when it restarts" (seed: Int) {
  // Chain A can't commit, so B is left frozen.
  trouble = "chains 2\nat 0 crash a3\nat 0 suspect b2\n"
  restarts = "at 900 restart b1\nat 900 restart b2\nat 900 restart b3\n"
  run = played(trouble + restarts + "at 1000 assign 1 acme", seed)
  expect run.repairs().is_empty() and run.center.acknowledged == 0
}

test "an alarm about a spare reaches no manager" {
  expect played("at 0 suspect b5", 1).timeline.map(step => step.event.sentence())
    == ["an alarm blames b5", "no manager is watching b5"]
}

test "the seed decides the run" {
  script = "at 0 flaky 30% for 1000\nat 100 crash a2\nat 100 assign 3 acme"
  expect played(script, 1).timeline == played(script, 1).timeline
  expect played(script, 1).timeline != played(script, 2).timeline
}

type SmallLayout = Layout where it.chains <= 4 and it.members <= 3 and it.spares <= 2
type FewFaults = Int where 0 <= it <= 12

// The script's writes for one chain, in the order that they're asked for.
fn writes_for(script: Scenario, chain: Chain) -> List<Write> {
  var writes = List<Write>()
  for cue in script.cues {
    if cue.action is :assign(circuit, customer) {
      writes.push(Write { id: writes.size, circuit, customer })
    }
  }

  writes.filter(write => write.circuit % script.layout.chains == chain)
}

// Each member of a working chain holds each write once, and each circuit's writes in order.
fn expect_all_stored(run: Simulation, script: Scenario, config: Config) {
  wanted = writes_for(script, config.id.chain)
  for id in config.members {
    replica = run.cluster.servers[id].replica else panic("a working member has joined")
    stored = replica.log.filter_map(entry => if entry is :assign(write) { write } else { none })
    expect stored.sorted_by(write => write.circuit) == wanted.sorted_by(write => write.circuit)
  }

  for write in wanted {
    last = wanted.last_where(other => other.circuit == write.circuit)
    expect run.center.circuits.get(write.circuit) == last?.customer
  }
}

// Tries the diagnosis against what the ring really does when it's given more time and more writes.
fn expect_final(edit run: Simulation) {
  findings = run.findings()
  layout = run.cluster.layout
  for chain in 0..layout.chains {
    run.schedule(0, :cue(:assign(1000 * layout.chains + chain, "probe")))
  }

  steps_before = run.timeline.size
  run.run_until_quiet(3 * quiet_time(layout))
  expect run.timeline[steps_before..].all(step => step.event.is_write())
  expect run.findings() == findings
  for chain, finding in findings {
    expect (run.center.unacknowledged(chain) == 0) == (finding.condition == :working)
  }
}

fn expect_sound_ending(script: Scenario, seed: Int) -> diagnosis.Verdict {
  var run = play(script, seed)
  for finding in run.findings() {
    expect finding.condition != :repairable
    if finding.condition == :working { expect_all_stored(run, script, finding.config) }
  }

  expect_final(edit run)
  diagnosis.verdict_on(run.findings())
}

test "whatever overlaps, all that can be repaired is, and the verdict is true" (
  layout: SmallLayout,
  faults: FewFaults,
  seed: Int,
) {
  set_time_limit(120s)
  _ = expect_sound_ending(generator.generate(layout, faults, seed), seed)
}

test "generated scenarios end in every verdict" {
  set_time_limit(120s)
  var verdicts = Set<diagnosis.Verdict>()
  for seed in 0..30 {
    for members in 1..=2 {  // A chain of two is seldom lost.
      verdicts.add(expect_sound_ending(generator.generate(Layout { members }, 10, seed), seed))
    }
  }

  expect verdicts == Set.of(diagnosis.Verdict.all)
}

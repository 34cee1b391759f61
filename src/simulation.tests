import ./generator
import ./protocol { Chain, ConfigId, Write }
import ./samples {
  FewFaults, RefillLayout, SmallLayout, a, add_cue, b, cancel_scenario, forgotten_cancel_scenario,
  lose_refill, lost_commit_scenario, played, refill_scenario, rough_scenario, short_b,
}
import ./shadow { Fates, Shadow }

fn Simulation.repairs(self) -> List<Text> {
  @timeline.filter_map(step => if step.event is :commits(_, config) { "{config}" } else { none })
}

// Writes and repairs

test "a healthy ring stores its writes and repairs nothing" (seed: Int) {
  run = played("at 0 assign 1 acme\nat 0 assign 2 globex\nat 0 assign 1 initech", seed)
  expect run.carrier.center.circuits == Map.of_pairs([(1, "initech"), (2, "globex")])
  expect run.repairs().is_empty()
}

test "a crashed head, middle or tail is replaced, and writes go on" (seed: Int) {
  (victim, successor) = each(("b1", "b2 b3 b4"), ("b2", "b1 b3 b4"), ("b3", "b1 b2 b4"))
  run = played("at 95 assign 1 acme\nat 100 crash {victim}\nat 110 assign 4 globex", seed)
  expect run.repairs() == ["B.1 [{successor}]"] and run.carrier.center.acknowledged == 2
}

test "a chain is repaired only after its own manager is" (seed: Int) {
  run = played("at 100 crash c1\nat 100 crash b3", seed)
  expect run.repairs() == ["B.1 [b1 b2 b4]", "C.1 [c2 c3 c4]"]
}

test "a new manager finishes a repair that the old one began" (seed: Int) {
  run = played("at 0 crash a2\nat 0 suspect b2\nat 150 crash a1", seed)
  expect run.repairs() == ["A.1 [a3 a4 a5]", "B.1 [b1 b2 b3]"]
}

test "a server that's frozen stays frozen when it restarts" (seed: Int) {
  // Chain A can't commit, so B is left frozen.
  trouble = "chains 2\nat 0 crash a3\nat 0 suspect b2\n"
  restarts = "at 900 restart b1\nat 900 restart b2\nat 900 restart b3\n"
  run = played(trouble + restarts + "at 1000 assign 1 acme", seed)
  expect run.repairs().is_empty() and run.carrier.center.acknowledged == 0
}

// Suspicions and alarms

test "a brief outage goes unnoticed, and a long one is taken for a crash" (seed: Int) {
  expect played("at 100 isolate b2 for 60", seed).repairs().is_empty()
  expect played("at 100 crash b2\nat 160 restart b2", seed).repairs().is_empty()
  expect played("at 100 isolate b2 for 900", seed).repairs() == ["B.1 [b1 b3 b4]"]
}

test "a member that went down during a silence is replaced once the others answer" (seed: Int) {
  silence = each(
    "at 100 isolate b1 for 900\nat 100 isolate b3 for 900",
    "at 100 crash b1\nat 100 crash b3\nat 1000 restart b1\nat 1000 restart b3",
  )
  run = played("spares 0\nat 100 crash b2\n{silence}", seed)
  expect run.timeline.all(step => step.event is :cue(_) or step.at > 1000)
  expect run.repairs() == ["B.1 [b1 b3]"] and run.verdict() == :healthy
}

test "an alarm about a spare reaches no manager" {
  expect played("at 0 suspect b5").timeline.map(step => step.event.sentence())
    == ["an alarm blames b5", "no manager is watching b5"]
}

test "a manager that restarts forgets its suspicion" (seed: Int) {
  expect played("at 100 suspect b2", seed).repairs() == ["B.1 [b1 b3 b4]"]
  expect played("at 100 suspect b2\nat 100 restart a1", seed).repairs().is_empty()
}

test "a manager that's cut off acts on an alarm at once, but isn't heard until it's back" (
  seed: Int,
) {
  trouble = "chains 2\nat 0 isolate a1 for 900\nat 0 crash b1\nat 0 crash b2"
  run = played("{trouble}\nat 200 suspect b3", seed)
  expect run.timeline.has(Step { at: 200, event: :suspects(a(1), b(3), true) })
  expect not run.timeline.any(step => step.at <= 900 and step.event is :freezes(_, _, _))
  expect run.timeline.any(
    step => step.at <= 960 and step.event == :freezes(b(3), ConfigId { chain: 1, epoch: 0 }, 1)
  )
}

// Word of a commit

test "a member that missed the commit hears of it from those that have joined" {
  // A's head and tail die once they've told b1 and b3, and then only B can repair A.
  trouble = "at 0 suspect b2\nat 115 isolate b4 for 100\nat 150 crash a1\nat 150 crash a3"
  run = played("chains 2\n{trouble}")
  expect run.timeline.any(step => step.event is :commits(_, _) and 115 <= step.at < 150)
  expect run.repairs() == ["B.1 [b1 b3 b4]", "A.1 [a2 a4 a5]"] and run.verdict() == :healthy
}

test "a middle member that alone knows of a commit passes it on" {
  // Of A.1 only a2 lives to join, which commits B.1. C breaks before it can repair A again.
  trouble = "at 310 crash a1\nat 310 crash a4\nat 320 crash c2"
  run = played("at 0 suspect b2\nat 0 crash a3\n{trouble}")
  expect run.repairs() == ["A.1 [a1 a2 a4]", "B.1 [b1 b3 b4]", "C.1 [c1 c3 c4]", "A.2 [a2 a5]"]
  expect run.verdict() == :healthy
}

// The seed, and a run's length

test "the seed decides the run" {
  script = "at 0 flaky 30% for 1000\nat 100 crash a2\nat 100 assign 3 acme"
  expect played(script, 1).timeline == played(script, 1).timeline
  expect played(script, 1).timeline != played(script, 2).timeline
}

test "a run goes on for about two seconds after an outage or a flaky spell ends" {
  run = played(each("at 0 isolate b5 for 9000", "at 0 flaky 0% for 9000"))
  expect 11_000 <= run.now <= 11_100
}

test "an open window doesn't keep a quiet run going" {
  expect 3000 <= played("at 1000 refill all for 86400000").now <= 3100
}

// How drawn runs end

// The script's writes for one chain, in the order that they're asked for.
fn writes_for(script: Scenario, chain: Chain) -> List<Write> {
  var writes = List<Write>()
  for cue in script.cues.sorted_by(cue => cue.at) {
    if cue.action is :assign(circuit, customer) {
      writes.push(Write { id: writes.size, circuit, customer })
    }
  }

  writes.filter(write => write.circuit % script.layout.chains == chain)
}

// Each member of a working chain holds each write once, and each circuit's writes in order.
fn expect_all_stored(run: Simulation, script: Scenario, config: Config) {
  wanted = writes_for(script, config.id.chain)
  for id in config.members {
    replica = run.carrier.cluster.servers[id].replica else panic("a working member has joined")
    stored = replica.log.filter_map(entry => if entry is :assign(write) { write } else { none })
    expect stored.sorted_by(write => write.circuit) == wanted.sorted_by(write => write.circuit)
  }

  for write in wanted {
    last = wanted.last_where(other => other.circuit == write.circuit)
    expect run.carrier.center.circuits.get(write.circuit) == last?.customer
  }
}

// Tries the diagnosis against what the ring really does when it's given more time and more writes.
fn expect_final(edit run: Simulation) {
  findings = run.findings()
  layout = run.carrier.cluster.layout
  for chain in 0..layout.chains {
    run.schedule(0, :cue(:assign(1000 * layout.chains + chain, "probe")))
  }

  steps_before = run.timeline.size
  run.run_until_quiet(3 * quiet_time(layout))
  expect run.timeline[steps_before..].all(step => step.event.is_write())
  expect run.findings() == findings
  for chain, finding in findings {
    expect (run.carrier.center.unacknowledged(chain) == 0) == (finding.condition == :working)
  }
}

// Some server that's up has joined the configuration, or has it in its log as committed.
fn is_known(run: Simulation, config: Config) -> Bool {
  run.carrier.cluster.servers.any((id, server) => {
    not run.down.has(id)
      and server.replica is some(replica)
      and (replica.config == config or replica.log[..replica.committed].has(:appoint(config)))
  })
}

fn expect_sound_ending(script: Scenario, seed: Int) -> diagnosis.Verdict {
  var run = play(script, seed)
  for finding in run.findings() {
    expect finding.condition != :repairable
    if finding.condition == :working { expect_all_stored(run, script, finding.config) }

    // A chain with no member down or frozen needs no repair, but only word of its last one.
    if finding.members.all(member => member.standing is :serving | :unaware) {
      expect finding.condition == :working or not is_known(run, finding.config)
      expect finding.condition != :waiting
    }

    if finding.condition == :untold {
      expect run.repairs().has("{finding.config}")
      expect not run.timeline.any(
        step => step.event is :joins(_, id, _) and id == finding.config.id
      )
    }
  }

  expect_final(edit run)
  run.verdict()
}

test "whatever overlaps, all that can be repaired is, and the verdict is true" (
  layout: SmallLayout,
  faults: FewFaults,
  seed: Int,
) {
  set_time_limit(120s)
  _ = expect_sound_ending(generator.generate(layout, faults, seed), seed)
}

test "stray restarts and heavy loss leave no repair undone" (
  layout: SmallLayout,
  faults: FewFaults,
  seed: Int,
) {
  set_time_limit(120s)
  _ = expect_sound_ending(rough_scenario(layout, faults, seed), seed)
}

test "refills among faults leave no repair undone, and lose no write" (
  layout: RefillLayout,
  faults: FewFaults,
  seed: Int,
) {
  set_time_limit(120s)
  _ = expect_sound_ending(refill_scenario(layout, faults, seed), seed)
}

test "cancels among faults leave no repair undone, and lose no write" (
  layout: RefillLayout,
  faults: FewFaults,
  seed: Int,
) {
  set_time_limit(120s)
  _ = expect_sound_ending(cancel_scenario(layout, faults, seed), seed)
}

// Repairs B, and as that's committed, cuts off some of B's servers and crashes some of the others.
fn strike_at_commit(layout: Layout, seed: Int, edit rng: random.Rng) -> Scenario {
  var script = Scenario { layout }
  add_cue(edit script, 0, :suspect(b(1)))

  // Without its tail, A can't commit the proposal, and leaves it for its successor to inherit.
  if rng.below(2) == 0 { add_cue(edit script, 0, :crash(a(layout.members))) }

  commit = play(script, seed).timeline.first_where(step => {
    step.event is :commits(_, config) and config.id == ConfigId { chain: 1, epoch: 1 }
  }) else return script

  for chain in 0..layout.chains {
    for id in layout.pool(chain) {
      if rng.below(2) == 0 { continue }
      action: Action = if chain == 1 { :isolate(id, 100) } else { :crash(id) }
      add_cue(edit script, commit.at + rng.below(30), action)
    }
  }

  script
}

test "faults at the moment of a commit leave no repair half done" (seed: Int) {
  set_time_limit(120s)
  var rng = random.new(seed)
  for _ in 0..10 {
    layout = Layout { chains: rng.between(2, 3), members: rng.between(2, 4), spares: 1 }
    _ = expect_sound_ending(strike_at_commit(layout, seed, edit rng), seed)
  }
}

test "a chain whose manager's chain is lost at a commit gets a true reason" (
  layout: SmallLayout,
  seed: Int,
) {
  set_time_limit(120s)
  _ = expect_sound_ending(lost_commit_scenario(layout, seed), seed)
}

test "cutting off any one server leaves no chain stuck, and replaces no chain but its own" (
  layout: SmallLayout,
  seed: Int,
) {
  set_time_limit(120s)
  var rng = random.new(seed)
  for id in layout.pool(rng.below(layout.chains)) {
    // The first of these ends at about the time that it's noticed.
    for length in [rng.between(150, 300), rng.below(3000)] {
      var script = Scenario { layout }
      add_cue(edit script, rng.below(150), :isolate(id, length))
      run = play(script, seed)
      expect run.verdict() == :healthy
      expect run.carrier.cluster.ledger.repairs.all(repair => repair.replaced.members.has(id))
    }
  }
}

test "generated scenarios end in every verdict" {
  set_time_limit(120s)
  var verdicts = Set<diagnosis.Verdict>()
  for seed in 0..30 {
    for members in 1..=2 {  // A chain of two is seldom lost.
      verdicts.add(expect_sound_ending(generator.generate(Layout { members }, 10, seed), seed))
    }
  }

  expect verdicts == Set.of(diagnosis.Verdict.all)
}

// Runs beside a shadow: faults and the network, and then refills and cancels

// Plays a scenario beside a shadow, until a second after its last cue. It's here because only these
// tests can see the agenda.
fn shadowed(script: Scenario, seed: Int) -> Fates {
  var run = Simulation(script, seed), shadow = Shadow(script, run)
  end = (script.cues.map(cue => cue.at).max() else 0) + 1000
  while shadow.now < end {
    next = copy run.agenda.peek() else panic("there's always another beat")
    shadow.follow_step(edit run, next.at, next.happening)
  }

  shadow.expect_same_ending(run)
  shadow.fates
}

test "each node gets just the inputs that the script allows, and on time" (
  layout: SmallLayout,
  faults: FewFaults,
  seed: Int,
) {
  set_time_limit(120s)
  _ = shadowed(rough_scenario(layout, faults, seed), seed)
}

test "each fault does what README.md says" {
  script = each(
    "at 100 isolate a1 for 400",
    "at 100 isolate b3 for 400\nat 150 isolate b3 for 10",  // The shorter doesn't end the longer.
    "at 100 crash a1\nat 110 suspect b2\nat 160 restart a1",
    "at 100 suspect b2\nat 100 restart a1",
    "at 0 flaky 50% for 600\nat 100 flaky 50% for 10",
    "at 0 flaky 0% for 600",
  )
  _ = shadowed(scenario.parse("at 120 assign 1 acme\n{script}"), 1)
}

test "a flaky network loses, holds up and repeats a third each of its share" {
  percent = each(3, 30, 100)
  fates =
    shadowed(scenario.parse("chains 8\nat 0 flaky {percent}% for 5000\nat 5000 restart a1"), 1)
  expect fates.sent > 5000 and 480 < fates.max_delay <= 510
  for count in [fates.lost, fates.held_up, fates.repeated] {
    // Chance moves a count by about its square root.
    expected = fates.sent * percent / 300
    expect (count - expected).abs() <= 4 * expected.isqrt()
  }
}

test "a short flaky spell doesn't end a longer one" {
  fates = shadowed(scenario.parse("at 0 flaky 100% for 900\nat 100 flaky 100% for 10"), 1)
  expect 4 * fates.lost > fates.sent
}

test "a refill begins exactly when the four conditions hold, and adds no other message" (
  layout: RefillLayout,
  faults: FewFaults,
  seed: Int,
) {
  set_time_limit(120s)
  _ = shadowed(refill_scenario(layout, faults, seed), seed)
}

test "a manager that missed a commit is replacing until it learns of it or restarts" {
  // A's tail commits B.1 at 410 ms, and tells its members. a1 beats at 485 and 535 ms.
  trouble = "spares 0\nat 100 crash b2\nat 400 restart b2\nat 0 refill B for 2000\n"
  (outage, begins) =
    each(("at 411 isolate a1 for 59", 535), ("at 411 crash a1\nat 470 restart a1", 485))
  _ = shadowed(scenario.parse(trouble + outage), 1)

  run = played(trouble + outage)
  expect run.timeline.filter(step => step.event is :refills(_, _)).map(step => step.at) == [begins]
  expect run.repairs() == ["B.1 [b1 b3]", "B.2 [b1 b3 b2]"]
}

test "a cancel closes just its windows, tells just its managers, and adds no message" (
  layout: RefillLayout,
  faults: FewFaults,
  seed: Int,
) {
  set_time_limit(120s)
  _ = shadowed(cancel_scenario(layout, faults, seed), seed)
}

test "a cancel is withdrawn exactly if its refill comes to nothing" (
  layout: RefillLayout,
  seed: Int,
) {
  set_time_limit(120s)
  _ = shadowed(forgotten_cancel_scenario(layout, seed), seed)
}

test "a replaced head doesn't carry a forgotten refill's cancel into the next refill" {
  lost = short_b + "at 2000 refill B for 40\n" + lose_refill([b(1), b(3)])
  script = lost + "at 2040 cancel B\nat 2100 isolate a1 for 3000\nat 3000 refill B for 50"
  _ = shadowed(scenario.parse(script), 1)
  expect played(script).repairs().last() == "B.2 [b1 b3 b2]"
}

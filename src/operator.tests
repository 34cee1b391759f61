import random
import ./onlooker { play_watched }
import ./protocol { Layout }
import ./samples {
  FewFaults, RefillLayout, a, add_cue, b, call_off_a_refill, cancel_scenario, config_of,
  forgotten_cancel_scenario, is_cancel_of, lose_refill, played, refill_scenario, short_b,
  shorten_all, window_of,
}
import ./scenario { Cue, Scenario }
import ./simulation

fn refill_times(script: Str) -> List<Int> {
  played(script).timeline.filter(step => step.event is :refills(_, _)).map(step => step.at)
}

fn final_b(script: Str) -> Text { "{played(script).carrier.cluster.ledger.official[1]}" }

test "a refill begins at a beat within its own chain's window, and goes on after that closes" {
  expect refill_times(short_b + "at 2035 refill B for 1") == [2035]
  expect final_b(short_b + "at 2035 refill B for 1") == "B.2 [b1 b3 b2]"

  window = each("2035 refill B for 0", "2036 refill B for 49", "2000 refill A for 900")
  expect refill_times(short_b + "at {window}").is_empty()
}

test "a full chain is left alone" { expect refill_times("at 0 refill all for 900").is_empty() }

test "a refill waits for a spare that's up and not cut off" {
  outage = each("at 2000 crash b2\nat 2100 restart b2", "at 2000 isolate b2 for 100")
  expect refill_times(short_b + "at 2000 refill B for 900\n{outage}") == [2135]
}

test "a refill waits while any member of the three chains is down or cut off" {
  id = each("a1", "a2", "b3", "c3")
  outage = each("at 2030 crash {id}\nat 2040 restart {id}", "at 2030 isolate {id} for 10")
  expect refill_times(short_b + "at 2000 refill B for 900\n{outage}") == [2085]
}

test "a refill waits while a manager suspects a member, unless it's down or has restarted" {
  // d1 manages A, and hasn't acted on this alarm by the time of a1's beat.
  ring = "chains 4\n{short_b}at 2000 refill B for 900\n"
  expect refill_times(ring + "at 2035 suspect a2")[0] > 2100

  forgotten = each("restart d1", "crash d1")
  expect refill_times(ring + "at 2035 suspect a2\nat 2035 {forgotten}") == [2035]
}

test "a refill waits for the next chain's repair, unless that has no member up" {
  ring = "chains 4\n{short_b}at 2000 refill B for 900\nat 2000 crash c1\nat 2000 crash c2\n"
  expect refill_times(ring)[0] > 2300
  expect refill_times(ring + "at 2000 crash c3") == [2035]
}

test "a chain that's still short, or is short again, is refilled again" {
  window = "at 0 refill B for 9000\n"
  expect final_b(short_b + window + "at 100 crash b3\nat 2000 restart b3") == "B.3 [b1 b2 b3]"
  expect final_b(short_b + window + "at 2000 crash b1\nat 3000 restart b1") == "B.4 [b3 b2 b1]"
}

// a1 begins this refill at 2035, and proposes B.2 at 2103.
const refill_of_b = short_b + "at 2000 refill B for 9000\n"

test "a refill adds nobody if it's called off before the proposal, and otherwise finishes" {
  at = each(2030..2145)
  run = played(refill_of_b + "at {at} cancel B\nat {at} assign 100 acme")
  expected = if at <= 2035 {
    "B.1 [b1 b3]"
  } else if at <= 2103 {
    "B.2 [b1 b3]"
  } else {
    "B.2 [b1 b3 b2]"
  }

  expect "{run.carrier.cluster.ledger.official[1]}" == expected
  expect run.verdict() == :healthy and run.carrier.center.acknowledged == 1
}

test "calling off another chain leaves a refill alone" {
  expect final_b(refill_of_b + "at 2060 cancel {each("A", "C")}") == "B.2 [b1 b3 b2]"
}

test "a refill stays called off if its manager restarts, is cut off or is replaced" {
  trouble = each(
    "at 2070 restart a1",
    "at 2090 restart a1",  // The answers to the copy are on their way.
    "at 2050 restart a1",
    "at 2050 crash a1\nat 2070 restart a1",
    "at 2050 isolate a1 for 60",
    "at 2050 isolate a1 for 900",
    "at 2050 crash a1",
    "at 2070 suspect a1",
  )
  expect final_b(refill_of_b + "at 2060 cancel B\n{trouble}") == "B.2 [b1 b3]"
}

test "a proposal that's lost with its manager isn't made again after a cancel" {
  lost = refill_of_b + "at 2100 crash a2\nat 2110 crash a1\n"
  expect final_b(lost) == "B.2 [b1 b3 b2]"
  expect final_b(lost + "at 2120 cancel B") == "B.2 [b1 b3]"
}

test "a fault or an alarm during a refill is repaired as ever, though the refill is called off" {
  (trouble, repaired) = each(
    ("at 2050 crash b3", "B.2 [b1 b2]"),
    ("at 2050 suspect b3", "B.2 [b1 b2 b3]"),
    ("at 2050 suspect b3\nat 2055 restart a1", "B.2 [b1 b3 b2]"),
  )
  expect final_b(refill_of_b + "at {each(2045, 2060)} cancel B\n{trouble}") == repaired
}

test "a suspicion by a head that has been replaced doesn't keep a refill from being called off" {
  // a2 has taken over from a1, but is down when the alarm comes.
  alarm = "at 1100 isolate a1 for 5000\nat 2050 crash a2\nat 2050 suspect b3\nat 2050 restart a2\n"
  expect played(refill_of_b + alarm).timeline.any(step => {
    step.event.sentence() == "a1 suspects b3, which is in fact up"
  })

  expect final_b(refill_of_b + alarm + "at 2050 cancel B") == "B.2 [b1 b3]"
}

test "a new window refills a chain afresh, once the refill that was called off has ended" {
  called_off = refill_of_b + "at 2060 cancel B\n"
  expect final_b(called_off + "at 2060 refill B for 60") == "B.2 [b1 b3]"
  expect final_b(called_off + "at 2060 refill B for 900") == "B.3 [b1 b3 b2]"
}

test "a refill that was forgotten and called off hinders no later refill or repair" {
  called_off = refill_of_b + lose_refill([b(1), b(3)]) + "at 2060 cancel B\n"
  expect final_b(called_off) == "B.1 [b1 b3]"

  later = each("at 3000 refill B for 100", "at 3000 suspect b3\nat 3050 restart a1")
  expect final_b(called_off + later) == "B.2 [b1 b3 b2]"
}

// These give an operator its turns by hand, for moments that a script can't easily aim at.

const first_b = config_of(1, 0, [1, 2, 3])

// a1 has begun to refill B, and has sent its first freezes.
fn begun_refill() -> (Operator, Carrier) {
  var operator = Operator(), carrier = Carrier(Layout {})
  operator.begin_refill(edit carrier, Set(), a(1), first_b.id)
  carrier.beat(:server(a(1)))
  operator.note_freezes(carrier.cluster, a(1), 0)
  (operator, carrier)
}

fn lose_all(edit carrier: Carrier) {
  for ticket in carrier.cluster.in_flight.keys() { carrier.lose(ticket) }
}

// Delivers the freeze that's on its way to this server.
fn deliver_freeze(edit carrier: Carrier, to: ServerId) {
  ticket = carrier.cluster.in_flight.keys().first_where(each => {
    envelope = carrier.cluster.in_flight[each].envelope
    envelope.to == :server(to) and envelope.message is :freeze(_)
  }) else panic("there's no such freeze")

  carrier.deliver(ticket)
}

test "a refill whose freezes are lost comes to nothing once its head crashes, restarts or freezes" {
  var (operator, carrier) = begun_refill()
  lose_all(edit carrier)
  expect not operator.has_come_to_nothing(carrier.cluster, Set(), first_b.id)
  expect operator.has_come_to_nothing(carrier.cluster, Set.of([a(1)]), first_b.id)

  if each(true, false) {
    carrier.order(a(1), :restart)
  } else {
    c1 = ServerId { chain: 2, number: 0 }
    carrier.order(c1, :suspect(a(2)))
    carrier.beat(:server(c1))
    deliver_freeze(edit carrier, a(1))
  }

  expect operator.has_come_to_nothing(carrier.cluster, Set(), first_b.id)
}

test "a freeze keeps a refill alive while it's in flight, and for good once it's delivered" {
  var (operator, carrier) = begun_refill()
  carrier.order(a(1), :restart)
  if each(true, false) {
    // It's begun afresh, and forgotten again before any more freezes are sent.
    operator.begin_refill(edit carrier, Set(), a(1), first_b.id)
    carrier.order(a(1), :restart)
  }

  expect not operator.has_come_to_nothing(carrier.cluster, Set(), first_b.id)

  deliver_freeze(edit carrier, b(2))
  lose_all(edit carrier)
  expect not operator.has_come_to_nothing(carrier.cluster, Set.of([b(2)]), first_b.id)
}

test "a proposal that's made after a cancel takes the place of one that was lost" {
  var (operator, carrier) = begun_refill()
  full = config_of(1, 1, [1, 3, 2])
  operator.note_event(carrier.cluster, :proposes(a(1), full))
  expect operator.cancel(carrier.cluster, :all) == [:too_late(a(1), full)]

  operator.note_event(carrier.cluster, :proposes(a(2), config_of(1, 1, [1, 3])))
  expect operator.cancel(carrier.cluster, :all).is_empty()
}

// The rest ask what refills do to a ring, and know nothing of the conditions for one.

const day = 86_400_000

fn sizes(run: Simulation) -> List<Size> {
  run.carrier.cluster.ledger.official.map(config => config.members.size)
}

// Plays a healthy ring again with windows that open once it's quiet, and returns the chains' sizes.
fn sizes_after_refills(script: Scenario, windows: [Cue], seed: Int) -> List<Size> {
  quiet = simulation.play(script, seed)
  cues = script.cues + windows.map(cue => Cue { ..cue, at: quiet.now + cue.at })
  run = simulation.play(Scenario { ..script, cues }, seed)
  expect run.verdict() == :healthy
  expect run.carrier.center.acknowledged == run.carrier.center.requested

  // Each refill keeps the members that the chain had, and adds to them.
  for repair in run.carrier.cluster.ledger.repairs[quiet.carrier.cluster.ledger.repairs.size..] {
    expect repair.successor.members.size > repair.replaced.members.size
    expect repair.replaced.members.all(id => repair.successor.members.has(id))
  }

  sizes(run)
}

test "refills alone leave no chain stuck or shorter, even if all are short" (
  layout: RefillLayout,
  seed: Int,
) {
  set_time_limit(120s)
  var script = Scenario { layout }, rng = random.new(seed)
  _ = shorten_all(edit script, edit rng)
  expect sizes(simulation.play(script, seed)).all(size => size < layout.members)

  // Brief windows close in the middle of refills, and writes arrive while chains are frozen.
  var windows = Scenario { layout }
  for circuit in 0..8 {
    add_cue(edit windows, rng.below(1000), :refill(:all, rng.below(100)))
    add_cue(edit windows, rng.below(1000), :assign(circuit, "acme"))
  }

  _ = sizes_after_refills(script, windows.cues, seed)
  expect sizes_after_refills(script, [Cue { at: 0, action: :refill(:all, day) }], seed)
    .all(size => size == layout.members)
}

// The most members that each chain could have.
fn fullest(run: Simulation, layout: Layout) -> List<Size> {
  List.filled_by(layout.chains, chain => {
    min(layout.members, layout.pool(chain).count(id => not run.down.has(id)))
  })
}

test "once faults have played out, a long window fills just the chains that it covers" (
  layout: RefillLayout,
  faults: FewFaults,
  seed: Int,
) {
  set_time_limit(120s)
  var script = refill_scenario(layout, faults, seed)
  script.cues.retain(cue => cue.action is not :refill(_, _))
  quiet = simulation.play(script, seed)
  if quiet.verdict() != :healthy { return }

  full = fullest(quiet, layout)
  expect sizes_after_refills(script, [Cue { at: 0, action: :refill(:all, day) }], seed) == full

  var just_b = sizes(quiet)
  just_b[1] = full[1]
  expect sizes_after_refills(script, [Cue { at: 0, action: :refill(:chain(1), day) }], seed)
    == just_b
}

test "a ring that ends healthy with its windows open is as full as it can be" (
  layout: RefillLayout,
  faults: FewFaults,
  seed: Int,
) {
  set_time_limit(120s)
  var script = refill_scenario(layout, faults, seed)
  add_cue(edit script, 0, :refill(:all, day))
  run = simulation.play(script, seed)
  if run.verdict() == :healthy { expect sizes(run) == fullest(run, layout) }
}

test "one outage leaves no chain stuck or short, if a window is open throughout" (
  layout: RefillLayout,
  seed: Int,
) {
  set_time_limit(120s)
  var rng = random.new(seed)
  for id in layout.pool(rng.below(layout.chains)) {
    for length in [rng.between(150, 600), rng.below(3000)] {
      var script = Scenario { layout }
      add_cue(edit script, 0, :refill(:all, day))
      add_cue(edit script, rng.below(150), :isolate(id, length))
      run = simulation.play(script, seed)
      expect run.verdict() == :healthy and sizes(run).all(size => size == layout.members)
    }
  }
}

test "a crash during a refill can stop a ring of two" {
  run = played("chains 2\n{short_b}at 2000 refill B for 100\nat 2060 crash a2")
  expect run.verdict() == :stopped
}

// No refill begins between a cancel and the next window, and one that's called off before its
// proposal changes no member unless one was suspected, or it came to nothing.
fn expect_cancels_obeyed(script: Scenario, seed: Int) -> Simulation {
  (run, came_to_nothing) = play_watched(script, seed)
  for index, step in run.timeline {
    :refills(_, config) = step.event else continue
    chain = config.id.chain
    expect run.timeline[..index].last_where(line => {
      is_cancel_of(line.event, chain) or window_of(line.event, chain) is not none
    }) is some(line) and window_of(line.event, chain) is not none
  }

  for repair in run.carrier.cluster.ledger.repairs {
    replaced = repair.replaced
    begun = run.timeline.find_last_where(step => {
      step.event is :refills(_, config) and config == replaced
    }) else continue

    if came_to_nothing.has(begun) { continue }

    since = run.timeline[begun..]
    proposed = since.find_where(step => {
      step.event is :proposes(_, config) and config == repair.successor
    }) else panic("every successor was proposed")

    events = since[..proposed].map(step => copy step.event)
    if events.any(event => is_cancel_of(event, replaced.id.chain))
        and not events.any(event => event is :suspects(_, id, _) and replaced.members.has(id)) {
      expect repair.successor.members == replaced.members
    }
  }

  run
}

test "whatever fails, a cancel calls off its chain's refill, and no other begins without a new window" (
  layout: RefillLayout,
  faults: FewFaults,
  seed: Int,
) {
  set_time_limit(120s)
  _ = expect_cancels_obeyed(cancel_scenario(layout, faults, seed), seed)
}

test "a cancel holds for a forgotten refill that may yet freeze a member" (
  layout: RefillLayout,
  seed: Int,
) {
  set_time_limit(120s)
  _ = expect_cancels_obeyed(forgotten_cancel_scenario(layout, seed), seed)
}

test "cancels alone leave no chain stuck or shorter, even if all are short" (
  layout: RefillLayout,
  seed: Int,
) {
  set_time_limit(120s)
  var script = Scenario { layout }, rng = random.new(seed)
  var start = shorten_all(edit script, edit rng)
  repairs_before = simulation.play(script, seed).carrier.cluster.ledger.repairs.size
  add_cue(edit script, start, :refill(:all, day))
  start -= 1
  for circuit in 0..4 {
    (_, at) = call_off_a_refill(edit script, start, seed, edit rng) else break
    add_cue(edit script, at, :assign(circuit, "acme"))
    start = at
  }

  run = expect_cancels_obeyed(script, seed)
  expect run.verdict() == :healthy
  expect run.carrier.center.acknowledged == run.carrier.center.requested
  for repair in run.carrier.cluster.ledger.repairs[repairs_before..] {
    expect repair.successor.members.first_items(repair.replaced.members.size)
      == repair.replaced.members[..]
  }
}

test "a ring of two isn't frozen all the way round by a cancel while a freeze is on its way" (
  seed: Int,
) {
  set_time_limit(120s)
  both_short = "at 100 crash a2\nat 1000 crash b2\nat 2000 restart a2\nat 2000 restart b2\n"
  script = "chains 2\nmembers 2\nspares 0\n{both_short}at 3000 refill all for 9000\n"
  timeline = played(script, seed).timeline
  first = timeline.first_where(step => step.event is :refills(_, _)) else panic("one begins")
  chain = if first.event is :refills(_, config) and config.id.chain == 0 { "A" } else { "B" }

  run = played(script + "at {first.at + 1} cancel {chain}", seed)
  expect run.verdict() == :healthy and sizes(run) == if chain == "A" { [1, 2] } else { [2, 1] }
}

test "with no window, a cancel changes nothing but its own line of the timeline" (
  layout: RefillLayout,
  faults: FewFaults,
  seed: Int,
) {
  set_time_limit(120s)
  var script = refill_scenario(layout, faults, seed), rng = random.new(seed)
  script.cues.retain(cue => cue.action is not :refill(_, _))
  plain = simulation.play(script, seed)
  for step in plain.timeline {
    if rng.below(4) == 0 { add_cue(edit script, step.at, :cancel(:all)) }
  }

  run = simulation.play(script, seed)
  expect run.timeline.filter(step => step.event is not :cue(:cancel(_))) == plain.timeline
  expect run.carrier.cluster.next_ticket == plain.carrier.cluster.next_ticket
}

test "calling off a refill that comes to nothing changes nothing but its own line of the timeline" (
  layout: RefillLayout,
  seed: Int,
) {
  set_time_limit(120s)
  var script = forgotten_cancel_scenario(layout, seed)
  called_off = simulation.play(script, seed)
  script.cues.retain(cue => cue.action is not :cancel(_))
  (plain, came_to_nothing) = play_watched(script, seed)
  first = plain.timeline.find_where(step => step.event is :refills(_, _)) else panic("one begins")
  if came_to_nothing.has(first) {
    expect called_off.timeline.filter(step => step.event is not :cue(:cancel(_))) == plain.timeline
  }
}

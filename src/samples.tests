// Values, scripts and helpers that several modules' tests share. Models use them too, so none may
// call on the program to judge a run.
import random
import ./generator
import ./protocol { Chain, Config, ConfigId, Layout, ServerId, Write }
import ./scenario { Action, Cue, Scenario, Target }
import ./simulation { Simulation }
import ./timeline { Event }

// These count from 1, as the servers' names do.
pub fn a(number: Int) -> ServerId { ServerId { chain: 0, number: number - 1 } }
pub fn b(number: Int) -> ServerId { ServerId { chain: 1, number: number - 1 } }

pub fn config_of(chain: Chain, epoch: Size, numbers: [Int], inherited: Size = 1) -> Config {
  members = numbers.map(number => ServerId { chain, number: number - 1 })
  Config { id: ConfigId { chain, epoch }, members, inherited }
}

pub fn sample_write(id: Size) -> Write { Write { id, circuit: id, customer: "acme" } }

pub fn played(script: Str, seed: Int = 1) -> Simulation {
  simulation.play(scenario.parse(script), seed)
}

// With seed 1, this leaves B.1 [b1 b3] and an idle b2. a1 beats at 2035, 2085 and so on.
pub const short_b = "spares 0\nat 100 crash b2\nat 1000 restart b2\n"

// A refill that a1 begins at 2035 comes to nothing. Its freezes to these members are lost, and a1
// restarts before it can send more.
pub fn lose_refill(members: [ServerId]) -> Text {
  members.map(id => "at 2036 isolate {id} for 20\n").join("") + "at 2040 restart a1\n"
}

pub fn add_cue(edit script: Scenario, at: Int, take action: Action) {
  script.cues.push(Cue { at, action })
}

fn names(target: Target, chain: Int) -> Bool { target == :all or target == :chain(chain) }

pub fn is_cancel_of(event: Event, chain: Int) -> Bool {
  event is :cue(:cancel(target)) and names(target, chain)
}

// The length of the window that this event opens for the chain, if it opens one.
pub fn window_of(event: Event, chain: Int) -> Int? {
  if event is :cue(:refill(target, length)) and names(target, chain) { length } else { none }
}

pub type SmallLayout = Layout where it.chains <= 4 and it.members <= 3 and it.spares <= 2
pub type FewFaults = Int where 0 <= it <= 12

// A generated scenario, with what only a person would write: cues out of order or at the same time,
// restarts of servers that are up, outages that overlap or have no length, and any share of loss.
pub fn rough_scenario(layout: Layout, faults: FewFaults, seed: Int) -> Scenario {
  var script = generator.generate(layout, faults, seed), rng = random.new(seed)
  for _ in 0..faults {
    near = script.cues[rng.below(script.cues.size)].at
    id = ServerId { chain: rng.below(layout.chains), number: rng.below(layout.members) }
    length = 100 * rng.below(4)
    action: Action = match rng.below(6) {
      0..=2 => :restart(id)
      3 => :suspect(id)
      4 => :isolate(id, length)
      else => :flaky(25 * rng.below(5), length)
    }

    add_cue(edit script, near + 50 * rng.below(8), action)
  }

  rng.shuffle(edit script.cues)
  script
}

pub type RefillLayout = SmallLayout where it.members >= 2

// A crash is noticed and repaired within this many milliseconds.
pub const repair_time = 600

// Leaves every chain short, one after another, and then restarts all that it crashed. Returns the
// time by which that has played out.
pub fn shorten_all(edit script: Scenario, edit rng: random.Rng) -> Int {
  layout = script.layout
  end = repair_time * layout.chains
  for chain in 0..layout.chains {
    var members = copy layout.first_config(chain).members[..]
    rng.shuffle(edit members)
    survivors = members[..rng.between(1, layout.members - 1)]
    for id in layout.pool(chain).filter(id => not survivors.has(id)) {
      add_cue(edit script, repair_time * chain, :crash(id))
      add_cue(edit script, end, :restart(id))
    }
  }

  end + 100
}

// A rough scenario on a ring of short chains, with windows that open at about the time of its cues.
pub fn refill_scenario(layout: RefillLayout, faults: FewFaults, seed: Int) -> Scenario {
  var script = Scenario { layout }, rng = random.new(seed)
  start = shorten_all(edit script, edit rng)
  rough = rough_scenario(layout, faults, seed).cues.map(cue => Cue { ..cue, at: start + cue.at })
  for _ in 0..rng.between(1, 4) {
    near = rough[rng.below(rough.size)].at
    target: Target = if rng.below(2) == 0 { :all } else { :chain(rng.below(layout.chains)) }
    length = [0, rng.below(100), rng.below(1000), 86_400_000][rng.below(4)]
    add_cue(edit script, near - rng.below(200), :refill(target, length))
  }

  script.cues += rough
  script
}

// Calls off a refill that the script leads to, at about the time that it's under way, and may open
// a new window soon after. Returns its manager and the time, or none if no refill begins after
// `start`.
pub fn call_off_a_refill(
  edit script: Scenario,
  start: Int,
  seed: Int,
  edit rng: random.Rng,
) -> (ServerId, Int)? {
  timeline = simulation.play(script, seed).timeline
  step = try timeline.first_where(each => each.at > start and each.event is :refills(_, _))
  :refills(manager, config) = step.event else panic("it's a refill")

  // The first of these is while the freezes are on their way.
  at = step.at + [rng.below(10), rng.below(70), rng.below(150)][rng.below(3)]
  own = Target.chain(config.id.chain)
  target = [own, own, :all, :chain(rng.below(script.layout.chains))][rng.below(4)]
  add_cue(edit script, at, :cancel(target))
  if rng.below(2) == 0 {
    add_cue(edit script, at + 50 * rng.below(4), :refill(:all, rng.below(1000)))
  }

  (manager, at)
}

// A refill scenario in which refills are called off, often as their managers or members fail.
pub fn cancel_scenario(layout: RefillLayout, faults: FewFaults, seed: Int) -> Scenario {
  var script = refill_scenario(layout, faults, seed), rng = random.new(seed), start = 0
  for _ in 0..3 {
    (manager, at) = call_off_a_refill(edit script, start, seed, edit rng) else break
    member = ServerId { chain: layout.next(manager.chain), number: rng.below(layout.members) }
    for _ in 0..rng.below(3) {
      id = [manager, manager, member][rng.below(3)]
      faults_of_one: List<Action> = [:restart(id), :crash(id), :suspect(id), :isolate(id, 400)]
      action = faults_of_one[rng.below(4)]
      add_cue(edit script, at + rng.between(-10, 60), action)
    }

    start = at
  }

  script
}

// Who begins the script's first refill, and when.
fn first_refill(script: Scenario, seed: Int) -> (ServerId, Int) {
  for step in simulation.play(script, seed).timeline {
    if step.event is :refills(id, _) { return (id, step.at) }
  }

  panic("no refill begins")
}

// These are NOTES.md's figures, in milliseconds.
const beat = 50
const longest_trip = 10  // For a message on a sound network.
const longest_holdup = 500

// B's refill often comes to nothing, as its freezes are lost or held up and its manager forgets it.
// Then a1, which has been replaced, freezes B for a suspicion that the real manager doesn't share.
// Also returns when the refill begins.
pub fn forgotten_refill_scenario(layout: RefillLayout, seed: Int) -> (Scenario, Int) {
  var script = Scenario { layout }, rng = random.new(seed)
  for id in layout.pool(1)[layout.members - 1..] {
    add_cue(edit script, 0, :crash(id))
    add_cue(edit script, repair_time, :restart(id))
  }

  // This leaves time for A to be repaired between the restarts and the window. A window that's one
  // beat long begins just one refill.
  (early, window) = (repair_time + 100, 1500)
  add_cue(edit script, window, :refill(:chain(1), beat))

  // a1 comes back at one of its beats, so that it acts before it hears that it was replaced. Within
  // 12 beats, freezes that were held up may still be in flight. After 40, all has long been quiet.
  (_, first_beat) = first_refill(script, seed)
  back = first_beat + beat * [rng.between(1, 12), 40, 40][rng.below(3)]
  is_replaced_first = rng.below(2) == 0
  if is_replaced_first {
    add_cue(edit script, early, :isolate(a(1), back - early))
    add_cue(edit script, early, :suspect(b(1)))
  }

  // The first freezes may be mishandled. Each of B's servers then misses those that are on time,
  // or some that were held up too, or all of them.
  (manager, begun) = first_refill(script, seed)
  if rng.below(2) == 0 { add_cue(edit script, begun, :flaky(100, 1)) }
  outages = [longest_trip, 300, longest_holdup + 2 * longest_trip]
  for id in layout.pool(1) {
    add_cue(edit script, begun + 1, :isolate(id, outages[rng.below(3)]))
  }

  // The manager is struck well before its next beat, and may be back just after that.
  struck_by = 20
  ways_to_forget: List<Action> = [:restart(manager), :crash(manager), :suspect(manager)]
  add_cue(edit script, begun + rng.between(1, struck_by), ways_to_forget[rng.below(3)])
  if rng.below(2) == 0 { add_cue(edit script, begun + beat + 10, :restart(manager)) }

  if not is_replaced_first {
    // The alarm comes before the new head has joined.
    add_cue(edit script, begun + struck_by, :isolate(a(1), back - begun - struck_by))
    commit = simulation.play(script, seed).timeline
      .first_where(step => { step.event is :commits(_, config) and config.id.chain == 0 })

    if commit is some(step) { add_cue(edit script, step.at + 1, :suspect(b(1))) }
  }

  // Another refill may begin, even as a1 comes back, but only once the first has had a second to
  // play out.
  if rng.below(3) == 0 {
    add_cue(edit script, max(back - rng.below(4 * beat), window + 1000), :refill(:chain(1), beat))
  }

  (script, begun)
}

// The same, called off at about the time that its manager is struck, or at any time until its last
// freeze is long gone.
pub fn forgotten_cancel_scenario(layout: RefillLayout, seed: Int) -> Scenario {
  var (script, begun) = forgotten_refill_scenario(layout, seed)
  var rng = random.new(seed)
  add_cue(edit script, begun + rng.between(1, [20, 900][rng.below(2)]), :cancel(:chain(1)))
  script
}

// All of A crashes just after it has committed B's repair, and one of B's servers may too.
pub fn lost_commit_scenario(layout: SmallLayout, seed: Int) -> Scenario {
  var script = Scenario { layout }, rng = random.new(seed)
  add_cue(edit script, 0, :suspect(b(1)))
  commit = simulation.play(script, seed).timeline.first_where(step => step.event is :commits(_, _))
  at = commit?.at else panic("B is repaired")
  for id in layout.pool(0) { add_cue(edit script, at + rng.between(1, 20), :crash(id)) }
  if rng.below(3) == 0 {
    add_cue(edit script, at + 1, :crash(b(rng.between(1, layout.members))))
  }

  script
}

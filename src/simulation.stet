// Plays a scenario on a simulated clock and network. The same seed always gives the same run.
import random
import ./center { Center, Submission }
import ./cluster { Cluster, Ticket }
import ./commitment { is_latest }
import ./diagnosis { Finding, Verdict, is_right, is_whole, verdict_on }
import ./protocol { Address, Config, Layout, ServerId }
import ./scenario { Action, Percent, Scenario }
import ./timeline { Event, Step, events_since, glance_at }
import ./watch { patience }

// All times are in milliseconds.
const beat_interval = 50
const max_latency = 10
const max_holdup = 500  // How much longer a flaky network may keep a message.

type Happening = cue(Action) | arrival(Ticket) | beat(Address)

// `order` breaks ties, first come first served.
data Pending { at: Int, order: Int, happening: Happening }

data FlakySpell { percent: Percent, until: Int }

pub type Simulation {
  pub readonly cluster: Cluster,
  pub readonly center: Center,
  pub readonly down: Set<ServerId> = Set(),
  pub readonly timeline: List<Step> = [],
  pub readonly now: Int = 0,
  isolated_until: Map<ServerId, Int> = Map(),
  flaky_spells: List<FlakySpell> = [],
  rng: random.Rng,
  agenda: Heap<Pending> = Heap(),
  next_order: Int = 0,
  first_unsent: Ticket = 0,
  // When the latest event happened, or the latest scripted trouble ends.
  busy_until: Int = 0,
}

// Runs until the script is over and nothing more is going to change.
pub fn play(scenario: Scenario, seed: Int) -> Simulation {
  var simulation = Simulation(scenario, seed)
  simulation.run_until_quiet(quiet_time(scenario.layout))
  simulation
}

pub fn Simulation.findings(self) -> List<Finding> {
  claim result.size == @cluster.layout.chains
  claim every chain, finding in result {
    finding.config.id.chain == chain
      and is_latest(@cluster.layout, @cluster.servers, finding.config)
      and is_right(result[(chain + 1) % result.size], finding.config, @cluster.servers, @down)
  }

  diagnosis.examine(@cluster.ledger.official, @cluster.servers, @down)
}

// The chain's latest committed configuration has all its members up, joined and not frozen.
pub spec fn works(run: Simulation, chain: Int) -> Bool {
  any config: Config {
    config.id.chain == chain
      and is_latest(run.cluster.layout, run.cluster.servers, config)
      and is_whole(config, run.cluster.servers, run.down)
  }
}

pub fn Simulation.verdict(self) -> Verdict {
  claim (result == :healthy) == every chain in 0..@cluster.layout.chains { works(self, chain) }
  claim (result == :stopped) == every chain in 0..@cluster.layout.chains { not works(self, chain) }

  findings = @findings()
  prove every chain, finding in findings { (finding.condition == :working) == works(self, chain) }
  verdict_on(findings)
}

// On a sound network, servers repeat the same messages at every beat until something changes. So
// nothing ever will, after this long: twice the time for late messages to land, a suspicion to
// ripen, a log to be copied, and an entry to pass down a chain.
fn quiet_time(layout: Layout) -> Int {
  2 * (max_holdup + (patience + 4) * beat_interval + (layout.members + 8) * max_latency)
}

pub fn Simulation.new(scenario: Scenario, seed: Int) -> Simulation {
  layout = scenario.layout
  var simulation = Simulation {
    cluster: Cluster(layout),
    center: Center(layout),
    rng: random.new(seed),
    busy_until: scenario.cues.map(cue => cue.at).max() else 0,
  }

  for cue in scenario.cues { simulation.schedule(cue.at, :cue(cue.action)) }
  simulation.schedule(beat_interval, :beat(:center))
  for id in simulation.cluster.servers.keys() {
    first_beat = simulation.rng.below(beat_interval)
    simulation.schedule(first_beat, :beat(:server(id)))
  }

  simulation
}

fn comes_first(a: Pending, b: Pending) -> Bool { (a.at, a.order) < (b.at, b.order) }

fn Simulation.schedule(edit self, delay: Int, take happening: Happening) {
  @agenda.push(Pending { at: @now + delay, order: @next_order, happening }, comes_first)
  @next_order += 1
}

fn Simulation.run_until_quiet(edit self, quiet: Int) {
  while @now <= @busy_until + quiet { @step() }
}

// Moves the clock on to the next cue, arrival or beat, and plays it.
pub fn Simulation.step(edit self) {
  next = @agenda.pop(comes_first) else panic("there's always another beat")
  @now = next.at
  match next.happening {
    :cue(action) => @act(action)
    :arrival(ticket) => @arrive(ticket)
    :beat(node) => @beat(node)
  }

  @send_new_messages()
}

fn Simulation.act(edit self, action: Action) {
  @record(:cue(action))
  match action {
    :assign(circuit, customer) => @submit(@center.assign(circuit, customer))
    :crash(id) => @down.add(id)
    :restart(id) => {
      @down.swap_remove(id)
      @cluster.restart(id)
    }
    :suspect(id) => @raise_alarm(id)
    :isolate(id, length) => {
      edit until = @isolated_until.get_or_insert(id, 0)
      until = max(until, @now + length)
      @busy_until = max(@busy_until, @now + length)
    }
    :flaky(percent, length) => {
      @flaky_spells.retain(spell => spell.until > @now)
      @flaky_spells.push(FlakySpell { percent, until: @now + length })
      @busy_until = max(@busy_until, @now + length)
    }
  }
}

// The alarm reaches every head that believes that it manages this member, even a deposed one.
fn Simulation.raise_alarm(edit self, member: ServerId) {
  managers = @cluster.servers.keys().filter(id => {
    not @down.has(id)
      and @cluster.servers[id].replica is some(replica)
      and replica.is_active_head()
      and replica.neighbor.members.has(member)
  })

  if managers.is_empty() { @record(:unwatched(member)) }
  for id in managers { @observe(id, (edit cluster) => cluster.suspect(id, member)) }
}

fn Simulation.beat(edit self, node: Address) {
  @schedule(beat_interval, :beat(node))
  match node {
    :center => @submit(@center.beat())
    :server(id) => if not @down.has(id) { @observe(id, (edit cluster) => cluster.beat(id)) }
  }
}

fn Simulation.arrive(edit self, ticket: Ticket) {
  to = @cluster.in_flight[ticket].envelope.to
  match to {
    :server(id) if @down.has(id) or @is_isolated(to) => @cluster.remove(ticket)
    :server(id) => @observe(id, (edit cluster) => cluster.deliver(ticket))
    :center => {
      message = @cluster.remove(ticket).envelope.message
      earlier = @center.acknowledged
      @submit(@center.receive(message))
      if @center.acknowledged > earlier and message is :acknowledged(receipt) {
        @record(:acknowledged(receipt))
      }
    }
  }
}

fn Simulation.submit(edit self, submissions: [Submission]) {
  for submission in submissions { @cluster.submit(submission.head, submission.write) }
}

// Gives one server an input, and records what it does.
fn Simulation.observe(edit self, id: ServerId, give_input: fn(edit Cluster)) {
  before = glance_at(@cluster.servers[id])
  repairs_before = @cluster.ledger.repairs.size
  give_input(edit @cluster)
  for event in events_since(before, @cluster.servers[id], @down) { @record(event) }

  // This comes last, since a proposal or a join in the same step may be what commits it.
  for index in repairs_before..@cluster.ledger.repairs.size {
    repair = @cluster.ledger.repairs[index]
    @record(:commits(repair.by, repair.successor))
  }
}

fn Simulation.record(edit self, take event: Event) {
  @timeline.push(Step { at: @now, event })
  @busy_until = max(@busy_until, @now)
}

fn Simulation.is_isolated(self, node: Address) -> Bool {
  node is :server(id) and @isolated_until.get(id) is some(until) and @now < until
}

// Decides each new message's fate. One that's mishandled is lost, held up, or else repeated later.
fn Simulation.send_new_messages(edit self) {
  for ticket in @first_unsent..@cluster.next_ticket {
    latency = @rng.between(1, max_latency)
    if @is_isolated(@cluster.in_flight[ticket].from) {
      @cluster.remove(ticket)
    } else if not @is_mishandled() {
      @schedule(latency, :arrival(ticket))
    } else {
      late = latency + @rng.between(1, max_holdup)
      match @rng.below(3) {
        0 => @cluster.remove(ticket)
        1 => @schedule(late, :arrival(ticket))
        else => {
          @schedule(latency, :arrival(ticket))
          @schedule(late, :arrival(@cluster.next_ticket))
          @cluster.duplicate(ticket)
        }
      }
    }
  }

  @first_unsent = @cluster.next_ticket
}

fn Simulation.is_mishandled(edit self) -> Bool {
  for spell in @flaky_spells {
    if @now < spell.until and @rng.below(100) < spell.percent { return true }
  }

  false
}

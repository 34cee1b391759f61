// Plays a scenario on a simulated clock and network. The same seed always gives the same run.
import random
import ./carrier { Carrier }
import ./cluster { Cluster, Ticket }
import ./commitment { is_latest, unjoined_is_repaired }
import ./diagnosis { Finding, Verdict, is_right, is_whole, verdict_on }
import ./maintenance { is_closed, latest, may_refill, names }
import ./operator { Operator, refill_due }
import ./protocol { Address, Config, Layout, ServerId }
import ./scenario { Action, Percent, Scenario }
import ./timeline { Event, Step, events_since, glance_at }
import ./watch { patience }
import ./windows { Windows }

// All times are in milliseconds.
const beat_interval = 50
const max_latency = 10
const max_holdup = 500  // How much longer a flaky network may keep a message.

pub type Happening = cue(Action) | arrival(Ticket) | beat(Address)

// `order` breaks ties, first come first served.
data Pending { at: Int, order: Int, happening: Happening }

data FlakySpell { percent: Percent, until: Int }

pub type Simulation {
  pub readonly carrier: Carrier,
  pub readonly down: Set<ServerId> = Set(),
  pub readonly timeline: List<Step> = [],
  pub readonly now: Int = 0,
  pub readonly operator: Operator = Operator(),
  pub readonly isolated_until: Map<ServerId, Int> = Map(),
  flaky_spells: List<FlakySpell> = [],
  rng: random.Rng,
  agenda: Heap<Pending> = Heap(),
  next_order: Int = 0,
  first_unsent: Ticket = 0,
  // When the latest event happened, or the latest scripted trouble ends.
  busy_until: Int = 0,
}

// Runs until the script is over and nothing more is going to change.
pub fn play(scenario: Scenario, seed: Int) -> Simulation {
  claim never uses Carrier.refill except [Simulation.consult_operator]
  claim never uses Cluster.order except [Carrier.order, Carrier.refill]
  claim never uses Windows.open except [Simulation.act]

  var simulation = Simulation(scenario, seed)
  simulation.run_until_quiet(quiet_time(scenario.layout))
  simulation
}

pub fn Simulation.findings(self) -> List<Finding> {
  claim result.size == @carrier.cluster.layout.chains
  claim every chain, finding in result {
    finding.config.id.chain == chain
      and is_latest(@carrier.cluster.layout, @carrier.cluster.servers, finding.config)
      and is_right(
        result[(chain + 1) % result.size],
        finding.config,
        @carrier.cluster.servers,
        @down,
      )
  }

  // A chain that's said not to have heard of its repair has one in the repair order.
  claim every finding in result {
    if finding.condition == :untold {
      any repair in @carrier.cluster.ledger.repairs { repair.successor == finding.config }
    }
  } by {
    if finding.condition == :untold {
      unjoined_is_repaired(@carrier.cluster, finding.config, finding.config.members[0])
    }
  }

  cluster = @carrier.cluster
  diagnosis.examine(cluster.layout, cluster.ledger.official, cluster.servers, @down)
}

// The chain's latest committed configuration has all its members up, joined and not frozen.
pub spec fn works(run: Simulation, chain: Int) -> Bool {
  any config: Config {
    config.id.chain == chain
      and is_latest(run.carrier.cluster.layout, run.carrier.cluster.servers, config)
      and is_whole(config, run.carrier.cluster.servers, run.down)
  }
}

pub fn Simulation.verdict(self) -> Verdict {
  claim (result == :healthy)
    == every chain in 0..@carrier.cluster.layout.chains { works(self, chain) }
  claim (result == :stopped)
    == every chain in 0..@carrier.cluster.layout.chains { not works(self, chain) }

  findings = @findings()
  prove every chain, finding in findings { (finding.condition == :working) == works(self, chain) }
  verdict_on(findings)
}

// On a sound network, servers repeat the same messages at every beat until something changes. So
// nothing ever will, after this long: twice the time for late messages to land, a suspicion to
// ripen, a log to be copied, and an entry to pass down a chain.
fn quiet_time(layout: Layout) -> Int {
  2 * (max_holdup + (patience + 4) * beat_interval + (layout.members + 8) * max_latency)
}

pub fn Simulation.new(scenario: Scenario, seed: Int) -> Simulation {
  layout = scenario.layout
  var simulation = Simulation {
    carrier: Carrier(layout),
    rng: random.new(seed),
    busy_until: scenario.cues.map(cue => cue.at).max() else 0,
  }

  for cue in scenario.cues { simulation.schedule(cue.at, :cue(cue.action)) }
  simulation.schedule(beat_interval, :beat(:center))
  for id in simulation.carrier.cluster.servers.keys() {
    first_beat = simulation.rng.below(beat_interval)
    simulation.schedule(first_beat, :beat(:server(id)))
  }

  simulation
}

fn comes_first(a: Pending, b: Pending) -> Bool { (a.at, a.order) < (b.at, b.order) }

fn Simulation.schedule(edit self, delay: Int, take happening: Happening) {
  @agenda.push(Pending { at: @now + delay, order: @next_order, happening }, comes_first)
  @next_order += 1
}

fn Simulation.run_until_quiet(edit self, quiet: Int) {
  while @now <= @busy_until + quiet { @step() }
}

// Moves the clock on to the next cue, arrival or beat, and plays it. It's inline because a run
// does little else.
pub inline fn Simulation.step(edit self) {
  next = @agenda.pop(comes_first) else panic("there's always another beat")
  @now = next.at
  match next.happening {
    :cue(action) => @act(action)
    :arrival(ticket) => @arrive(ticket)
    :beat(node) => @beat(node)
  }

  first_new = @first_unsent
  @send_new_messages()
  if next.happening is :beat(:server(id)) {
    @operator.note_freezes(@carrier.cluster, id, first_new)
  }
}

fn Simulation.act(edit self, action: Action) {
  // A cancel closes a chain's windows, and only a `refill` line that names the chain opens another.
  claim every chain in 0..old @carrier.cluster.layout.chains {
    match action {
      :cancel(target) if names(target, chain) => is_closed(self, chain)
      :refill(target, _) if names(target, chain) => true
      else => is_closed(self, chain) == is_closed(old self, chain)
    }
  }

  // A cancel sends nothing, and changes no server.
  claim if action is :cancel(_) { identical(@carrier, old @carrier) }

  @record(:cue(action))
  match action {
    :assign(circuit, customer) => @carrier.assign(circuit, customer)
    :crash(id) => @down.add(id)
    :restart(id) => {
      @down.swap_remove(id)
      @carrier.order(id, :restart)
    }
    :suspect(id) => @raise_alarm(id)
    :isolate(id, length) => {
      edit until = @isolated_until.get_or_insert(id, 0)
      until = max(until, @now + length)
      @busy_until = max(@busy_until, @now + length)
    }
    :flaky(percent, length) => {
      @flaky_spells.retain(spell => spell.until > @now)
      @flaky_spells.push(FlakySpell { percent, until: @now + length })
      @busy_until = max(@busy_until, @now + length)
    }
    // A window isn't trouble, so it doesn't keep the run going.
    :refill(target, length) => @operator.open_window(target, @now + length, @carrier.cluster.layout)
    :cancel(target) => for event in @operator.cancel(@carrier.cluster, target) { @record(event) }
  }
}

// The alarm reaches every head that believes that it manages this member, even a deposed one.
fn Simulation.raise_alarm(edit self, member: ServerId) {
  managers = @carrier.cluster.servers.keys().filter(id => {
    not @down.has(id)
      and @carrier.cluster.servers[id].replica is some(replica)
      and replica.is_active_head()
      and replica.neighbor.members.has(member)
  })

  if managers.is_empty() { @record(:unwatched(member)) }
  for id in managers {
    @give(id, (edit carrier) => carrier.order(id, :suspect(member)))
  }
}

fn Simulation.beat(edit self, node: Address) {
  @schedule(beat_interval, :beat(node))
  match node {
    :center => @carrier.beat(node)
    :server(id) => if not @down.has(id) {
      @consult_operator(id)
      @give(id, (edit carrier) => carrier.beat(node))
    }
  }
}

// Just before this server's beat, the operator may have it begin a refill.
fn Simulation.consult_operator(edit self, id: ServerId) {
  claim Carrier.refill.calls.size == if may_refill(old self, id) { 1 } else { 0 }
  claim before Carrier.refill(_, manager, config_id) {
    manager == id and config_id == latest(old self, id.chain + 1).id
  }

  config = refill_due(self, id) else return
  @operator.begin_refill(edit @carrier, @down, id, config.id)
  @record(:refills(id, config))
}

fn Simulation.arrive(edit self, ticket: Ticket) {
  envelope = @carrier.cluster.in_flight[ticket].envelope
  to = envelope.to
  if envelope.message is :freeze(config) {
    @operator.discard_if_come_to_nothing(edit @carrier, @down, config)
  }

  match to {
    :server(id) if @down.has(id) or @is_isolated(to) => @carrier.lose(ticket)
    :server(id) => @give(id, (edit carrier) => carrier.deliver(ticket))
    :center => {
      message = @carrier.cluster.in_flight[ticket].envelope.message
      earlier = @carrier.center.acknowledged
      @carrier.deliver(ticket)
      if @carrier.center.acknowledged > earlier and message is :acknowledged(receipt) {
        @record(:acknowledged(receipt))
      }
    }
  }
}

// Gives one server an input, while the operator looks on.
fn Simulation.give(edit self, id: ServerId, give_input: fn(edit Carrier)) {
  @operator.remind_manager(edit @carrier, id)
  first_new = @timeline.size
  @observe(id, give_input)
  for step in @timeline[first_new..] { @operator.note_event(@carrier.cluster, step.event) }
}

// Gives one server an input, and records what it does.
fn Simulation.observe(edit self, id: ServerId, give_input: fn(edit Carrier)) {
  before = glance_at(@carrier.cluster.servers[id])
  repairs_before = @carrier.cluster.ledger.repairs.size
  give_input(edit @carrier)
  for event in events_since(before, @carrier.cluster.servers[id], @down) { @record(event) }

  // This comes last, since a proposal or a join in the same step may be what commits it.
  for index in repairs_before..@carrier.cluster.ledger.repairs.size {
    repair = @carrier.cluster.ledger.repairs[index]
    @record(:commits(repair.by, repair.successor))
  }
}

fn Simulation.record(edit self, take event: Event) {
  @timeline.push(Step { at: @now, event })
  @busy_until = max(@busy_until, @now)
}

pub fn Simulation.is_isolated(self, node: Address) -> Bool {
  node is :server(id) and @isolated_until.get(id) is some(until) and @now < until
}

// Decides each new message's fate. One that's mishandled is lost, held up, or else repeated later.
fn Simulation.send_new_messages(edit self) {
  for ticket in @first_unsent..@carrier.cluster.next_ticket {
    from = @carrier.cluster.in_flight[ticket].from
    latency = @rng.between(1, max_latency)
    if @is_isolated(from) {
      @carrier.lose(ticket)
    } else if not @is_mishandled() {
      @schedule(latency, :arrival(ticket))
    } else {
      late = latency + @rng.between(1, max_holdup)
      match @rng.below(3) {
        0 => @carrier.lose(ticket)
        1 => @schedule(late, :arrival(ticket))
        else => {
          @schedule(latency, :arrival(ticket))
          @schedule(late, :arrival(@carrier.cluster.next_ticket))
          @carrier.duplicate(ticket)
        }
      }
    }
  }

  @first_unsent = @carrier.cluster.next_ticket
}

fn Simulation.is_mishandled(edit self) -> Bool {
  for spell in @flaky_spells {
    if @now < spell.until and @rng.below(100) < spell.percent { return true }
  }

  false
}

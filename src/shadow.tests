// A model that follows a run with nodes of its own, and gives each just the inputs that README.md
// and NOTES.md say that it gets. It takes no constant or helper from the simulator. `shadowed`, in
// simulation.tests, plays a scenario beside it.
import ./center { Center, Submission }
import ./cluster { Packet, Ticket }
import ./onlooker { Onlooker }
import ./protocol { Address, Chain, Config, ConfigId, Envelope, ServerId, to_server }
import ./samples { is_cancel_of, window_of }
import ./scenario { Action, Cue, Scenario }
import ./server { Input, Server }
import ./simulation { Happening, Simulation }
import ./timeline { Step }

pub type Shadow {
  servers: Map<ServerId, Server>,
  center: Center,
  script: List<Cue>,  // In the order that they're due.
  cues_played: Size = 0,
  pub readonly now: Int = 0,
  last_beats: Map<Address, Int> = Map(),
  deadlines: Map<Ticket, Deadline> = Map(),
  pub readonly fates: Fates = Fates {},
  tallies: Map<ServerId, Tally> = Map(),
  latest: List<Config>,                    // Each chain's latest committed configuration.
  replacing: Map<ServerId, Size> = Map(),  // The epoch that each manager has set out to replace.
  refills: List<Step> = [],
  // For each refill that no suspicion has followed, how many cues were played before it began.
  begun_after: Map<ConfigId, Size> = Map(),
  onlooker: Onlooker = Onlooker(),
  came_to_nothing: Set<ConfigId> = Set(),  // No head has been told of these yet.
}

data Deadline { sent_at: Int, max_delay: Int, is_alone: Bool }

// What became of the messages that were sent while the network was flaky.
pub data Fates {
  sent: Int = 0,
  lost: Int = 0,
  repeated: Int = 0,
  held_up: Int = 0,
  max_delay: Int = 0,
}

pub fn Shadow.new(script: Scenario, run: Simulation) -> Shadow {
  Shadow {
    servers: run.carrier.cluster.servers,
    center: run.carrier.center,
    script: script.cues.sorted_by(cue => cue.at),
    latest: run.carrier.cluster.ledger.official,
  }
}

fn Shadow.is_down(self, id: ServerId) -> Bool {
  latest = @script[..@cues_played].last_where(
    cue => cue.action == :crash(id) or cue.action == :restart(id)
  )
  latest?.action == :crash(id)
}

fn Shadow.is_cut_off(self, node: Address) -> Bool {
  @script[..@cues_played].any(cue => {
    cue.action is :isolate(id, length) and node == :server(id) and @now < cue.at + length
  })
}

fn Shadow.is_flaky(self) -> Bool {
  @script[..@cues_played].any(cue => {
    cue.action is :flaky(percent, length) and percent > 0 and @now < cue.at + length
  })
}

fn from_center(submissions: [Submission]) -> List<Packet> {
  submissions.map(sent => Packet {
    from: :center,
    envelope: to_server(sent.head, :write(sent.write)),
  })
}

fn Shadow.is_called_off_since(self, first_cue: Size, chain: Int) -> Bool {
  @script[first_cue..@cues_played].any(cue => is_cancel_of(:cue(cue.action), chain))
}

fn Shadow.give(edit self, id: ServerId, input: Input) -> List<Packet> {
  if @is_down(id) { return [] }

  is_manager = @latest[id.chain].members[0] == id
  next = @beside(id.chain, 1).id
  if is_manager
      and @begun_after.get(next) is some(cues)
      and @is_called_off_since(cues, next.chain) {
    expect @servers[id].handle(:order(:call_off(next))).is_empty()
  }

  edit tally = @tallies.get_or_insert(id, Tally {})
  tally.count(@servers[id], input)
  mail = @servers[id].handle(input)
  expect Set.of(@servers[id].watch?.suspects() else []) == tally.suspects
  if is_manager and not tally.suspects.is_empty() and tally.managed is some(config) {
    @begun_after.swap_remove(config.id)
  }

  @note_progress(id, input)
  mail.map(envelope => Packet { from: :server(id), envelope })
}

// The heads are told that a refill came to nothing when the next freeze arrives, or the next refill
// begins.
fn Shadow.withdraw_if_come_to_nothing(edit self, config: ConfigId) {
  if not @came_to_nothing.has(config) { return }

  @came_to_nothing.swap_remove(config)
  @begun_after.swap_remove(config)
  for id in @servers.keys() {
    if id.chain == @beside(config.chain, -1).id.chain
        and not @is_down(id)
        and @servers[id].watch?.is_refill_called_off == true {
      expect @servers[id].handle(:order(:withdraw_call_off(config))).is_empty()
    }
  }
}

// Keeps up with what has been committed, and with whether this server is replacing the next chain.
fn Shadow.note_progress(edit self, id: ServerId, input: Input) {
  tally = @tallies[id]
  if tally.managed is some(config)
      and (not tally.suspects.is_empty()
        or (input is :message(_, :status(frozen)) and frozen == config.id)) {
    @replacing[id] = max(config.id.epoch, @replacing.get(id) else 0)
  }

  if input is :order(:refill(config)) { @replacing[id] = config.epoch }

  replica = @servers[id].replica else return
  known = replica.neighbor
  if known.id.epoch > @latest[known.id.chain].id.epoch { @latest[known.id.chain] = known }
  has_learned = @replacing.get(id) is some(epoch) and known.id.epoch > epoch
  if has_learned or input is :order(:restart) or replica.is_frozen or replica.position > 0 {
    @replacing.swap_remove(id)
  }
}

// The latest configuration of the chain that's this many places further round the ring.
fn Shadow.beside(self, chain: Int, places: Int) -> Config {
  @latest[(chain + places).floor_mod(@latest.size)]
}

fn Shadow.is_steady(self, config: Config) -> Bool {
  manager = @beside(config.id.chain, -1).members[0]
  (@is_down(manager) or not @replacing.has(manager)) and config.members.all(id => {
    @servers[id].replica is some(replica)
      and replica.config == config
      and not (replica.is_frozen or @is_down(id) or @is_cut_off(:server(id)))
  })
}

fn Shadow.may_refill(self, config: Config) -> Bool {
  chain = config.id.chain
  var has_window = false
  for index, cue in @script[..@cues_played] {
    if window_of(:cue(cue.action), chain) is some(length)
        and @now < cue.at + length
        and not @is_called_off_since(index, chain) {
      has_window = true
    }
  }

  has_spare = @servers.keys().any(id => {
    id.chain == chain and not (config.members.has(id) or @is_down(id) or @is_cut_off(:server(id)))
  })

  after = @beside(chain, 1)
  has_window
    and config.members.size < @center.layout.members
    and has_spare
    and @is_steady(config)
    and @is_steady(@beside(chain, -1))
    and (@is_steady(after) or after.members.all(id => @is_down(id)))
}

fn Shadow.act(edit self, action: Action) -> List<Packet> {
  expect @script[@cues_played] == Cue { at: @now, action }
  @cues_played += 1
  match action {
    :assign(circuit, customer) => from_center(@center.assign(circuit, customer))
    :restart(id) => @give(id, :order(:restart))
    :suspect(member) => {
      for id in @servers.keys() {
        replica = @servers[id].replica else continue
        if replica.position == 0
            and not replica.is_frozen
            and replica.neighbor.members.has(member) {
          expect @give(id, :order(:suspect(member))).is_empty()
        }
      }

      []
    }
    :crash(_) | :isolate(_, _) | :flaky(_, _) | :refill(_, _) | :cancel(_) => []
  }
}

fn Shadow.arrive(edit self, ticket: Ticket, packet: Packet) -> List<Packet> {
  deadline = @deadlines.swap_remove(ticket) else panic("nobody sent this message")
  delay = @now - deadline.sent_at
  expect 1 <= delay <= deadline.max_delay
  if delay > 10 and deadline.is_alone { @fates.held_up += 1 }
  @fates.max_delay = max(@fates.max_delay, delay)

  Envelope { to, message } = packet.envelope
  if message is :freeze(config) { @withdraw_if_come_to_nothing(config) }

  match to {
    :center => from_center(@center.receive(message))
    :server(id) => if @is_cut_off(to) { [] } else { @give(id, :message(packet.from, message)) }
  }
}

fn Shadow.beat(edit self, node: Address) -> List<Packet> {
  expect if @last_beats.get(node) is some(last) { @now == last + 50 } else { @now <= 50 }
  @last_beats[node] = @now
  match node {
    :center => from_center(@center.beat())
    :server(id) => {
      next = copy @beside(id.chain, 1)
      if @latest[id.chain].members[0] == id and @may_refill(next) {
        @withdraw_if_come_to_nothing(next.id)
        @refills.push(Step { at: @now, event: :refills(id, next) })
        @begun_after[next.id] = @cues_played
        expect @give(id, :order(:refill(next.id))).is_empty()
      }

      @give(id, :beat)
    }
  }
}

// Compares what a node has just sent with what the network is carrying of it.
fn Shadow.expect_carried(edit self, sent: [Packet], carried: [(Ticket, Packet)]) {
  is_flaky = @is_flaky()
  expected = sent.filter(packet => not @is_cut_off(packet.from))
  packets = carried.map(((_, packet)) => packet)
  if is_flaky {
    expect packets.all(
      packet => packets.count(other => other == packet)
        <= 2 * expected.count(other => other == packet)
    )
    @fates.sent += expected.size
    @fates.lost += expected.count(packet => not packets.has(packet))
    @fates.repeated += expected.count(packet => packets.count(other => other == packet) == 2)
  } else {
    expect packets == expected
  }

  for (ticket, packet) in carried {
    is_alone = packets.count(other => other == packet) == 1
    @deadlines[ticket] = Deadline {
      sent_at: @now,
      max_delay: if is_flaky { 510 } else { 10 },
      is_alone,
    }
  }
}

// Plays the run's next step on both, and compares them.
pub fn Shadow.follow_step(edit self, edit run: Simulation, at: Int, next: Happening) {
  expect at >= @now
  @now = at
  sent = match next {
    :cue(action) => @act(action)
    :arrival(ticket) => @arrive(ticket, run.carrier.cluster.in_flight[ticket])
    :beat(node) => @beat(node)
  }

  first_new = run.carrier.cluster.next_ticket
  run.step()
  @came_to_nothing.extend(@onlooker.follow(run))
  var carried = List<(Ticket, Packet)>()
  for ticket in first_new..run.carrier.cluster.next_ticket {
    if run.carrier.cluster.in_flight.get(ticket) is some(packet) { carried.push((ticket, packet)) }
  }

  @expect_carried(sent, carried)
  if next is :cue(_) { expect run.carrier.cluster.servers == @servers }
}

pub fn Shadow.expect_same_ending(self, run: Simulation) {
  expect @cues_played == @script.size
  expect run.timeline.filter(step => step.event is :refills(_, _)) == @refills
  expect run.carrier.cluster.servers == @servers and run.carrier.center.circuits == @center.circuits
  expect @last_beats.size == @servers.size + 1
  expect @last_beats.all((_, at) => at + 50 >= @now)
  expect @deadlines.all((_, due) => due.sent_at + due.max_delay >= @now)
  for id, _ in @servers { expect run.down.has(id) == @is_down(id) }
}

// Works out from one server's inputs whom it should suspect, by the rules in NOTES.md.
type Tally {
  managed: Config? = none,
  heard_since_beat: Set<Chain>? = none,  // This is none until its first beat.
  missed: Map<ServerId, Int> = Map(),
  suspects: Set<ServerId> = Set(),
}

fn Tally.count(edit self, server: Server, input: Input) {
  replica = server.replica
  managed = if replica?.position == 0 and replica?.is_frozen == false {
    replica?.neighbor
  } else {
    none
  }

  if managed != @managed or input is :order(:restart) {
    self = Tally { managed, heard_since_beat: @heard_since_beat }
  }

  match input {
    :message(:server(id), message) => {
      if edit @heard_since_beat is some(chains) { chains.add(id.chain) }
      if message is :status(_) { @missed[id] = 0 }
    }
    :beat => {
      if managed is some(config) and (@heard_since_beat?.has(config.id.chain) else true) {
        for id in config.members {
          if @missed.get(id) == 4 { @suspects.add(id) }
          @missed.increment(id)
        }
      }

      @heard_since_beat = Set<Chain>()
    }
    :order(:suspect(id)) => @suspects.add(id)
    :message(:center, _) | :order(_) => {}
  }
}

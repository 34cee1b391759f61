import random
import ./cluster { Cluster }
import ./onlooker { Onlooker }
import ./protocol { Chain, Layout }
import ./samples {
  FewFaults, RefillLayout, SmallLayout, a, add_cue, b, cancel_scenario, config_of,
  forgotten_cancel_scenario, is_cancel_of, played, refill_scenario, repair_time, rough_scenario,
}
import ./scenario { Cue, Scenario }
import ./server { Input }
import ./simulation { Simulation }

const first = config_of(1, 0, [1, 2, 3])

// What each input makes the server do, while b2 is down.
fn story(id: ServerId, inputs: [Input]) -> List<Text> {
  var server = Server(id, Layout {}), sentences = List<Text>()
  for input in inputs {
    before = glance_at(server)
    _ = server.handle(input)
    sentences += events_since(before, server, Set.of([b(2)])).map(event => event.sentence())
  }

  sentences
}

test "each suspicion is told once, and a false one is marked" {
  expect story(a(1), [
    :order(:suspect(b(2))),
    :beat,
    :order(:suspect(b(2))),
    :order(:suspect(b(3))),
  ]) == ["a1 suspects b2", "a1 suspects b3, which is in fact up"]
}

test "a manager takes over a repair, and proposes a successor" {
  var inputs: List<Input> = [:message(:server(b(1)), :status(first.id))]
  for id in first.members { inputs.push(:message(:server(id), :copied(first.id, 1))) }
  expect story(a(1), inputs)
    == ["a1 finds B.0 frozen, and takes over its repair", "a1 proposes B.1 [b1 b2 b3]"]
}

test "a member freezes, copies and joins" {
  snapshot = protocol.Snapshot { config: first, log: Layout {}.first_log(1) }
  messages: List<protocol.Message> = [
    :freeze(first.id),
    :freeze(first.id),
    :snapshot(snapshot, :center),
    :announce(config_of(1, 1, [1])),
  ]
  expect story(b(1), messages.map(message => Input.message(:server(a(1)), message))) == [
    "b1 freezes B.0 at 1 entry",
    "b1 holds a copy of B.0 with 1 entry",
    "b1 joins B.1 with 1 entry",
  ]
}

// What the timeline has said of one server.
data Belief {
  config: ConfigId?,
  frozen_size: Size? = none,
  snapshot: (ConfigId, Size)? = none,
  proposals: List<Config> = [],  // Those that it has made under `config`.
  repairing: ConfigId? = none,
  suspects: Set<ServerId> = Set(),
  refilling: ConfigId? = none,
}

// Somebody who learns of a run from its timeline. Each step has to be news, has to be true when
// it's told, and has to come after the steps that it depends on.
type Reader {
  beliefs: Map<ServerId, Belief>,
  configs: Map<ConfigId, Config>,  // All that have been committed.
  cues: List<Cue> = [],
  down: Set<ServerId> = Set(),
  under_repair: Set<ConfigId> = Set(),
  frozen: List<(ConfigId, Size)> = [],
  copies: List<(ServerId, ConfigId, Size)> = [],
  proposals: List<Config> = [],
  acknowledged: Set<Int> = Set(),
  circuits: Map<Size, Text> = Map(),
  being_refilled: Set<ConfigId> = Set(),  // Unless that was called off, or came to nothing.
  refill_proposals: Set<Config> = Set(),
  last_proposals: Map<ConfigId, (ServerId, Config)> = Map(),
  owed: List<Text> = [],  // The sentences that have to come next.
}

fn Reader.new(run: Simulation) -> Reader {
  var reader = Reader { beliefs: Map(), configs: Map() }
  for id, server in run.carrier.cluster.servers {
    reader.beliefs[id] = Belief { config: server.replica?.config.id }
    if server.replica is some(replica) { reader.configs[replica.config.id] = replica.config }
  }

  reader
}

fn Reader.has_held_copy(self, holder: ServerId, config: Config) -> Bool {
  @copies.any(((id, copied, size)) => {
    id == holder and copied == config.id.predecessor() and size >= config.inherited
  })
}

fn Reader.expect_manager(self, id: ServerId, managed: ConfigId, layout: Layout) {
  expect (id.chain + 1) % layout.chains == managed.chain and @configs.has(managed)
  expect @beliefs[id].config is some(own) and @configs[own].members[0] == id
  expect @beliefs[id].frozen_size is none
}

fn Reader.expect_too_late(edit self, head: ServerId, proposal: Config) {
  @owed.push("{head} has already proposed {proposal}, and can't take that back")
}

fn Reader.read_cancel(edit self, chain: Chain) {
  @being_refilled.retain(id => id.chain != chain)
  next = ConfigId { chain, epoch: @configs.count((id, _) => id.chain == chain) }
  if @last_proposals.get(next) is some((head, proposal)) and @refill_proposals.has(proposal) {
    @expect_too_late(head, proposal)
  }
}

fn Reader.read(edit self, step: Step, cluster: Cluster) {
  if not @owed.is_empty() {
    expect step.event.sentence() == @owed.remove(0)
    return
  }

  match step.event {
    :cue(action) => {
      @cues.push(Cue { at: step.at, action })
      if action is :crash(id) { @down.add(id) }
      if action is :restart(id) { @down.swap_remove(id) }
      for chain in 0..cluster.layout.chains {
        if is_cancel_of(step.event, chain) { @read_cancel(chain) }
      }
    }
    :unwatched(id) => expect @cues.last() == Cue { at: step.at, action: :suspect(id) }
    :acknowledged(receipt) => {
      write = receipt.write
      expect @configs.has(receipt.config) and not @acknowledged.has(write.id)
      expect @cues.filter(cue => cue.action is :assign(_, _))[write.id].action
        == :assign(write.circuit, write.customer)
      @acknowledged.add(write.id)
      @circuits[write.circuit] = write.customer
    }
    :suspects(id, member, is_up) => {
      config = (cluster.servers[id].watch else panic("it watches nobody")).config
      @expect_manager(id, config.id, cluster.layout)
      expect config.members.has(member) and not @beliefs[id].suspects.has(member)
      expect is_up == not @down.has(member)
      @beliefs[id].suspects.add(member)
      @beliefs[id].repairing = config.id
      @under_repair.add(config.id)

      // It still watches `config`, so it hasn't learned that a successor was committed.
      if @beliefs[id].proposals.last() is some(proposal)
          and proposal.id == config.id.successor()
          and proposal.members.has(member) {
        @expect_too_late(id, proposal)
      }
    }
    :refills(id, config) => {
      @expect_manager(id, config.id, cluster.layout)
      expect @configs[config.id] == config and not @configs.has(config.id.successor())
      expect @beliefs[id].refilling != config.id and @beliefs[id].repairing != config.id
      @beliefs[id].refilling = config.id
      @being_refilled.add(config.id)
      @under_repair.add(config.id)
    }
    :takes_over(id, config) => {
      @expect_manager(id, config, cluster.layout)
      expect @beliefs[id].repairing is none and @frozen.any(((other, _)) => other == config)
      expect @beliefs[id].refilling != config
      @beliefs[id].repairing = config
      @under_repair.add(config)
    }
    :freezes(id, config, size) => {
      expect @under_repair.has(config)
      expect @beliefs[id].config == config and @beliefs[id].frozen_size is none
      @beliefs[id].frozen_size = size
      @frozen.push((config, size))
    }
    :copies(id, config, size) => {
      expect @frozen.has((config, size)) and @beliefs[id].snapshot != (config, size)
      @beliefs[id].snapshot = (config, size)
      @copies.push((id, config, size))
    }
    :proposes(id, config) => {
      @expect_manager(id, config.id.predecessor(), cluster.layout)
      expect @frozen.has((config.id.predecessor(), config.inherited))

      // A deposed head may hear from a server that has gone on to a later copy.
      expect @configs.has(config.id) or config.members.all(member => @has_held_copy(member, config))
      @beliefs[id].proposals.push(config)
      @proposals.push(config)
      @last_proposals[config.id] = (id, config)
      if @being_refilled.has(config.id.predecessor()) { @refill_proposals.add(config) }
    }
    :too_late(_, _) => panic("nothing came too late")
    :commits(id, config) => {
      expect (id.chain + 1) % cluster.layout.chains == config.id.chain
      expect @proposals.has(config) and not @configs.has(config.id)
      expect cluster.servers[id].replica is some(replica)
        and replica.config.id == @beliefs[id].config
        and replica.log[..replica.committed].has(:appoint(config))
      @configs[config.id] = config
    }
    :joins(id, config_id, size) => {
      config = @configs.get(config_id) else panic("it joins what isn't committed")
      expect config.members.has(id) and size == config.inherited and @has_held_copy(id, config)
      expect (@beliefs[id].config?.epoch else -1) < config_id.epoch
      belief = @beliefs[id]
      @beliefs[id] = Belief {
        config: config_id,
        repairing: belief.repairing,
        suspects: belief.suspects,
        refilling: belief.refilling,
      }
    }
  }
}

// The timeline doesn't say when a manager gives up a repair or moves on to the next configuration.
fn Reader.forget_dropped_repairs(edit self, servers: Map<ServerId, Server>) {
  for id, server in servers {
    edit belief = @beliefs[id]
    if server.last_refill is none { belief.refilling = none }
    if belief.repairing != server.watch?.config.id {
      belief.repairing = none
      belief.suspects = Set()
    }
  }
}

fn Reader.expect_to_know(self, server: Server) {
  belief = @beliefs[server.id]
  expect belief.config == server.replica?.config.id
  expect belief.snapshot == server.snapshot.map(kept => (kept.config.id, kept.log.size))
  expect belief.refilling == server.last_refill
  if server.watch is some(watch) and watch.needs_repair() {
    // A manager that has frozen a chain to refill it takes nothing over.
    is_just_refilling = belief.refilling == watch.config.id and watch.suspects().is_empty()
    expect belief.repairing == if is_just_refilling { none } else { some(watch.config.id) }
    expect belief.suspects == Set.of(watch.suspects())
  } else {
    expect belief.repairing is none
  }

  replica = server.replica else return
  expect belief.frozen_size == if replica.is_frozen { some(replica.log.size) } else { none }
  expect @configs.get(replica.neighbor.id) == replica.neighbor
  own_entries =
    replica.log[if replica.position == 0 { replica.config.inherited } else { replica.log.size }..]
  expect belief.proposals
    == own_entries.filter_map(entry => if entry is :appoint(config) { config } else { none })
}

// Reads a run's timeline as it's written, until a second after the last cue.
fn read_along(script: Scenario, seed: Int) -> Reader {
  var run = Simulation(script, seed), reader = Reader(run), onlooker = Onlooker()
  end = (script.cues.map(cue => cue.at).max() else 0) + 1000
  while run.now < end {
    told = run.timeline.size
    run.step()
    reader.forget_dropped_repairs(run.carrier.cluster.servers)
    for step in run.timeline[told..] {
      expect step.at == run.now
      reader.read(step, run.carrier.cluster)
    }

    expect reader.owed == List<Text>()
    for config in onlooker.follow(run) { reader.being_refilled.swap_remove(config) }
    for _, server in run.carrier.cluster.servers { reader.expect_to_know(server) }
    expect reader.acknowledged.size == run.carrier.center.acknowledged
  }

  expect reader.cues == script.cues.sorted_by(cue => cue.at)
    and reader.circuits == run.carrier.center.circuits
  reader
}

test "the timeline tells each step of each repair, truly, once and in order" (
  layout: SmallLayout,
  faults: FewFaults,
  seed: Int,
) {
  set_time_limit(120s)
  _ = read_along(rough_scenario(layout, faults, seed), seed)
}

test "the timeline tells each step of each refill too" (
  layout: RefillLayout,
  faults: FewFaults,
  seed: Int,
) {
  set_time_limit(120s)
  _ = read_along(refill_scenario(layout, faults, seed), seed)
}

test "the timeline tells each step of a refill that's called off" (
  layout: RefillLayout,
  faults: FewFaults,
  seed: Int,
) {
  set_time_limit(120s)
  _ = read_along(cancel_scenario(layout, faults, seed), seed)
}

test "the timeline tells each step that follows a forgotten refill" (
  layout: RefillLayout,
  seed: Int,
) {
  set_time_limit(120s)
  _ = read_along(forgotten_cancel_scenario(layout, seed), seed)
}

test "a suspicion or a cancel is said to be too late exactly when it is" (
  layout: RefillLayout,
  faults: FewFaults,
  seed: Int,
) {
  set_time_limit(120s)
  var script = refill_scenario(layout, faults, seed)
  var rng = random.new(seed)
  var start = repair_time * layout.chains
  for _ in 0..3 {
    step = simulation.play(script, seed).timeline
        .first_where(each => each.at > start and each.event is :proposes(_, _))
      else break
    :proposes(head, proposal) = step.event else panic("it's a proposal")

    // The proposal may be held up or lost, and its head may forget why it made it.
    member = ServerId { chain: proposal.id.chain, number: rng.below(layout.members) }
    tail = ServerId { chain: head.chain, number: layout.members - 1 }
    actions: List<Action> = [
      :suspect(member),
      :cancel(:all),
      :cancel(:chain(rng.below(layout.chains))),
      :restart(head),
      :isolate(head, 400),
      :crash(tail),
    ]
    for action in actions {
      if rng.below(2) == 0 {
        add_cue(edit script, step.at + rng.below([10, 400][rng.below(2)]), action)
      }
    }

    start = step.at
  }

  _ = read_along(script, seed)
}

// The steps of a run whose sentences have these words.
fn told_of(words: Str, script: Str) -> List<Text> {
  _ = read_along(scenario.parse(script), 1)
  sentences = played(script).timeline.map(step => step.event.sentence())
  sentences.filter(sentence => sentence.contains(words))
}

test "a chain of one proposes a successor before it commits it" {
  expect told_of("B.1 [", "members 1\nat 0 suspect b1")
    == ["a1 proposes B.1 [b2]", "chain A commits B.1 [b2]"]
}

const stalled_proposal = "at 0 suspect b2\nat 0 crash a3\n"

test "a manager that restarts doesn't propose again" {
  expect told_of("proposes B.1", stalled_proposal + "at 180 restart a1")
    == ["a1 proposes B.1 [b1 b3 b4]"]
}

test "a proposal that's inherited is committed only once a server has joined" {
  expect told_of(".1", stalled_proposal)[2..5] == [
    "chain C commits A.1 [a1 a2 a4]",
    "a2 joins A.1 with 2 entries",
    "chain A commits B.1 [b1 b3 b4]",
  ]
}

test "each cancel repeats the proposal of each chain that it names, in ring order" {
  // D's refill is proposed before B's, and neither can be committed.
  short = "chains 4\nmembers 2\nspares 0\nat 100 crash b2\nat 100 crash d2\n"
  refills = "at 1000 restart b2\nat 1000 restart d2\nat 2000 refill all for 100\n"
  stalled = "{short}{refills}at 2050 crash a2\nat 2050 crash c2\n"
  expect told_of("already", stalled + "at 2200 cancel all\nat 2300 cancel C\nat 2400 cancel D") == [
    "a1 has already proposed B.2 [b1 b2], and can't take that back",
    "c1 has already proposed D.2 [d1 d2], and can't take that back",
    "c1 has already proposed D.2 [d1 d2], and can't take that back",
  ]
  expect told_of("already", stalled + "at 2060 cancel all\nat 2200 cancel all").is_empty()
}

test "a suspicion isn't too late if the proposal leaves the suspect out" {
  forgotten = stalled_proposal + "at 180 restart a1\n"
  expect told_of("already", forgotten + "at 190 suspect b2").is_empty()
  expect told_of("already", forgotten + "at 190 suspect b3")
    == ["a1 has already proposed B.1 [b1 b3 b4], and can't take that back"]
}

test "a flaky spell is told with its share and its length" {
  expect Event.cue(:flaky(20, 900)).sentence()
    == "the network mishandles 20% of messages for 900 ms"
}

test "a refill is told once, and isn't taken over by the manager that began it" {
  expect told_of("B.1", "spares 0\nat 0 isolate b2 for 900\nat 0 refill B for 2000")
      .filter(sentence => sentence.starts_with("a1"))
    == ["a1 proposes B.1 [b1 b3]", "a1 begins to refill B.1 [b1 b3]"]
}

test "a window is told with its chains and its length" {
  expect told_of("refill", "at 0 refill B for 500\nat 9 refill all for 20")
    == ["chain B may be refilled for 500 ms", "every chain may be refilled for 20 ms"]
}

test "a member that's blamed again just after its repair is suspected anew" {
  // One of these times comes between the commit and the manager's next input.
  at = each(90..130)
  _ = read_along(scenario.parse("members 1\nspares 0\nat 0 suspect b1\nat {at} suspect b1"), 1)
}

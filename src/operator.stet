// The operator, who sees the true state of the ring, and sees each refill through. The simulation
// only says when it's the operator's turn. This is a refill's life, in the order of the code below.
//
// 1. It *begins* at its manager's beat, if a window is open and the moment is right.
// 2. The operator notes its freezes and its proposals, since a head *forgets* a refill when it
//    crashes, restarts, freezes or steps down. If its manager suspects a member, it *becomes a
//    repair*.
// 3. A `cancel` line *calls it off*. Unless it has become a repair, its manager then proposes the
//    members that the chain had.
// 4. It ends when a successor is committed. Or it *comes to nothing*, if its heads have forgotten
//    it and its freezes are gone before any member is frozen.
//
// Whether it's called off is decided by `Refill.is_called_off`. A manager can't see that, so it
// keeps a copy in `Watch.is_refill_called_off`, and only the orders that are given here change it.
// - `remind_manager` sets the copy before each of the manager's inputs, since one that restarts or
//   takes over has a new watch.
// - `begin_refill` and `discard_if_come_to_nothing` clear it, just as they reset or discard the
//   Refill.
// - It's left set if the refill becomes a repair, since a watch that has a suspect ignores it.
import ./carrier { Carrier }
import ./cluster { Cluster, Ticket }
import ./diagnosis { is_working }
import ./maintenance { has_ready_spare, latest, may_refill }
import ./protocol { Config, ConfigId, Layout, ServerId }
import ./scenario { Target }
import ./simulation { Simulation, works }
import ./timeline { Event }
import ./windows { Windows }

pub type Operator {
  pub readonly windows: Windows = Windows(),
  // Each refill that has begun, by the configuration that it replaces, unless it came to nothing.
  refills: Map<ConfigId, Refill> = Map(),
}

data Refill {
  is_called_off: Bool = false,
  is_repair: Bool = false,
  freezes: List<Ticket> = [],  // Those that its heads have sent, and that may still be in flight.
  successors: List<Config> = [],  // Those that were proposed before it was called off.
  last_proposal: (ServerId, Config)? = none,
}

pub fn Operator.new() -> Operator { Operator {} }

// 1. Beginning a refill

pub fn Operator.open_window(edit self, target: Target, until: Int, layout: Layout) {
  @windows.open(target, until, layout)
}

// The configuration that this server should begin to refill, if its beat is next.
//
// A refill freezes a chain that works. So the chain before it has to be able to commit the
// successor, and the chain after it mustn't need a repair meanwhile.
pub fn refill_due(run: Simulation, id: ServerId) -> Config? {
  require id.chain < run.carrier.cluster.layout.chains
  claim (result is not none) == may_refill(run, id)
  claim if result is some(config) { config == latest(run, id.chain + 1) }

  // A refill never freezes the last chain that works.
  claim if result is some(config) {
    any other in 0..run.carrier.cluster.layout.chains {
      other != config.id.chain and works(run, other)
    }
  }

  layout = run.carrier.cluster.layout
  chain = layout.next(id.chain)
  if not is_manager(run.carrier.cluster, id) { return none }
  if not run.operator.windows.is_open(chain, run.now) { return none }

  official = run.carrier.cluster.ledger.official
  before = official[id.chain]
  config = official[chain]
  after = official[layout.next(chain)]
  prove before == latest(run, id.chain) and config == latest(run, id.chain + 1)
  prove after == latest(run, id.chain + 2)
  is_due = config.members.size < layout.members
    and has_spare(run, config)
    and is_steady(run, config)
    and is_steady(run, before)
    and (is_steady(run, after) or after.members.all(member => run.down.has(member)))
  if is_due { config } else { none }
}

fn is_reachable(run: Simulation, id: ServerId) -> Bool {
  not run.down.has(id) and not run.is_isolated(:server(id))
}

fn has_spare(run: Simulation, config: Config) -> Bool {
  claim result == has_ready_spare(run, config)

  run.carrier.cluster.layout.spares_of(config).any(spare => is_reachable(run, spare))
}

fn is_steady(run: Simulation, config: Config) -> Bool {
  cluster = run.carrier.cluster
  manager = cluster.ledger.official[cluster.layout.previous(config.id.chain)].members[0]
  is_working(config, cluster.servers, run.down)
    and config.members.all(member => is_reachable(run, member))
    and (run.down.has(manager) or not cluster.servers[manager].is_replacing())
}

pub fn Operator.begin_refill(
  edit self,
  edit carrier: Carrier,
  down: Set<ServerId>,
  manager: ServerId,
  id: ConfigId,
) {
  @discard_if_come_to_nothing(edit carrier, down, id)
  carrier.refill(manager, id)

  // A head may begin it afresh while an earlier one's freezes are on their way.
  edit refill = @refills.get_or_insert(id, Refill {})
  refill = Refill { freezes: refill.freezes }
}

// 2. Following it

// Call this after each server's beat, which is the only time that freezes are sent. The beat's
// messages are those from ticket `first` on, with any repeats that the network has made.
pub fn Operator.note_freezes(edit self, cluster: Cluster, head: ServerId, first: Ticket) {
  // This runs at every beat, so it spares an idle server the lookup.
  if first == cluster.next_ticket { return }

  id = cluster.servers[head].last_refill else return
  edit refill = @refills.get(id) else return
  refill.freezes.retain(ticket => cluster.in_flight.has(ticket))
  for ticket in first..cluster.next_ticket {
    if cluster.in_flight.get(ticket)?.envelope.message is some(:freeze(_)) {
      refill.freezes.push(ticket)
    }
  }
}

// Call this for each thing that a server has just done.
pub fn Operator.note_event(edit self, cluster: Cluster, event: Event) {
  match event {
    :suspects(head, _, _) if is_manager(cluster, head) => {
      if cluster.servers[head].watch is some(watch)
          and edit @refills.get(watch.config.id) is some(refill) {
        refill.is_repair = true
      }
    }
    :proposes(head, successor) => {
      edit refill = @refills.get(successor.id.predecessor()) else return
      refill.last_proposal = (head, successor)
      if not refill.is_called_off { refill.successors.push(successor) }
    }
    else => {}
  }
}

// No other head can have a proposal committed.
fn is_manager(cluster: Cluster, id: ServerId) -> Bool {
  id == cluster.ledger.official[id.chain].members[0]
}

// 3. Calling it off

// Returns a line of the timeline for each refill whose proposal it's too late to take back.
pub fn Operator.cancel(edit self, cluster: Cluster, target: Target) -> List<Event> {
  @windows.close(target, cluster.layout)

  var too_late = List<Event>()
  for chain, config in cluster.ledger.official {
    if not target.covers(chain) { continue }
    edit refill = @refills.get(config.id) else continue
    refill.is_called_off = true
    if refill.last_proposal is some((head, proposal)) and refill.successors.has(proposal) {
      too_late.push(:too_late(head, proposal))
    }
  }

  too_late
}

// Call this before each input of a server, since it may propose on any of them.
pub fn Operator.remind_manager(self, edit carrier: Carrier, id: ServerId) {
  cluster = carrier.cluster
  if not is_manager(cluster, id) { return }

  config = cluster.ledger.official[cluster.layout.next(id.chain)].id
  if @refills.get(config) is some(refill) and refill.is_called_off and not refill.is_repair {
    carrier.order(id, :call_off(config))
  }
}

// 4. How it ends

// The repair order says "to refill it" of this successor.
pub fn Operator.is_refill(self, replaced: ConfigId, successor: Config) -> Bool {
  @refills.get(replaced) is some(refill) and refill.successors.has(successor)
}

// A refill that has come to nothing stays so, and makes no difference until a freeze arrives or
// another refill begins. So it's enough to call this just before those.
pub fn Operator.discard_if_come_to_nothing(
  edit self,
  edit carrier: Carrier,
  down: Set<ServerId>,
  id: ConfigId,
) {
  if not @has_come_to_nothing(carrier.cluster, down, id) { return }

  @refills.swap_remove(id)
  for head in possible_heads(carrier.cluster.layout, id, down) {
    if carrier.cluster.servers[head].watch?.is_refill_called_off == true {
      carrier.order(head, :withdraw_call_off(id))
    }
  }
}

// A refill of this configuration has begun, but has frozen no member, and never will.
fn Operator.has_come_to_nothing(self, cluster: Cluster, down: Set<ServerId>, id: ConfigId) -> Bool {
  refill = @refills.get(id) else return false
  config = cluster.ledger.official[id.chain]
  config.id == id
    and not refill.freezes.any(ticket => cluster.in_flight.has(ticket))
    and not config.members.any(member => cluster.servers[member].frozen_config() == id)
    and not possible_heads(cluster.layout, id, down).any(head => {
      server = cluster.servers[head]
      server.last_refill == id and server.replica?.is_active_head() == true
    })
}

// The servers that are up in the chain before this one. Any of them may believe that it's the head.
fn possible_heads(layout: Layout, id: ConfigId, down: Set<ServerId>) -> List<ServerId> {
  layout.pool(layout.previous(id.chain)).filter(server => not down.has(server))
}

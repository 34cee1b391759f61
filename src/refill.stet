// What the operator remembers of one configuration's refill, since a manager may forget.
import ./cluster { Cluster, Ticket }
import ./protocol { Config, ServerId }

pub type Refill {
  is_called_off: Bool = false,
  is_repair: Bool = false,  // Its manager has suspected a member.
  freezes: List<Ticket> = [],  // Those that its heads have sent, and that may still be in flight.
  successors: List<Config> = [],  // Those that were proposed before it was called off.
  last_proposal: (ServerId, Config)? = none,
}

pub fn Refill.new() -> Refill { Refill {} }

// A head may begin it afresh while an earlier one's freezes are on their way.
pub fn Refill.begin(edit self) { self = Refill { freezes: @freezes } }

pub fn Refill.call_off(edit self) { @is_called_off = true }

pub fn Refill.become_repair(edit self) { @is_repair = true }

// A repair after a fault or an alarm can't be called off, even if it began as a refill.
pub fn Refill.is_dropped(self) -> Bool { @is_called_off and not @is_repair }

// Takes in the freezes among the messages from ticket `first` on.
pub fn Refill.note_freezes(edit self, cluster: Cluster, first: Ticket) {
  @freezes.retain(ticket => cluster.in_flight.has(ticket))
  for ticket in first..cluster.next_ticket {
    if cluster.in_flight.get(ticket)?.envelope.message is some(:freeze(_)) { @freezes.push(ticket) }
  }
}

pub fn Refill.note_proposal(edit self, head: ServerId, successor: Config) {
  @last_proposal = (head, successor)
  if not @is_called_off { @successors.push(successor) }
}

// The repair order says "to refill it" of this successor, if it's committed.
pub fn Refill.marks(self, successor: Config) -> Bool { @successors.has(successor) }

// Its latest proposal and who made it, if that would finish the refill.
pub fn Refill.standing_proposal(self) -> (ServerId, Config)? {
  (head, successor) = try @last_proposal
  if @marks(successor) { (head, successor) } else { none }
}

// It has frozen no member of `config`, and never will.
pub fn Refill.has_come_to_nothing(
  self,
  config: Config,
  cluster: Cluster,
  down: Set<ServerId>,
) -> Bool {
  layout = cluster.layout
  not @freezes.any(ticket => cluster.in_flight.has(ticket))
    and not config.members.any(id => cluster.servers[id].frozen_config() == config.id)
    and not layout.pool(layout.previous(config.id.chain)).any(id => {
      server = cluster.servers[id]
      not down.has(id)
        and server.last_refill == config.id
        and server.replica?.is_active_head() == true
    })
}

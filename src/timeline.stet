// What happened in a run, step by step. A server's steps are worked out by looking at it before and
// after each input, so that its own rules don't have to report anything.
import ./protocol { Config, ConfigId, Receipt, ServerId, chain_name }
import ./scenario { Action }
import ./server { Server }

pub type Event =
  | cue(Action)
  | unwatched(ServerId)  // The script cast suspicion on a server that no manager is watching.
  | acknowledged(Receipt)
  | suspects(ServerId, member: ServerId, is_up: Bool)
  | refills(ServerId, Config)
  | takes_over(ServerId, ConfigId)
  | freezes(ServerId, ConfigId, size: Size)
  | copies(ServerId, ConfigId, size: Size)
  | proposes(ServerId, Config)
  | too_late(ServerId, proposal: Config)  // For the suspicion or the cancel just before.
  | commits(ServerId, Config)
  | joins(ServerId, ConfigId, size: Size)

pub data Step { at: Int, event: Event }

// The little of a server's state that's needed to tell what it has just done.
pub data Glance {
  config: ConfigId?,
  log_size: Size,
  frozen: ConfigId?,
  snapshot: (ConfigId, Size)?,
  repairing: ConfigId?,
  suspects: List<ServerId>,
}

pub fn glance_at(server: Server) -> Glance {
  var glance = Glance {
    config: server.replica?.config.id,
    log_size: server.replica?.log.size else 0,
    frozen: server.frozen_config(),
    snapshot: server.snapshot.map(kept => (kept.config.id, kept.log.size)),
    repairing: none,
    suspects: [],
  }

  if server.watch is some(watch) and watch.needs_repair() {
    glance.repairing = watch.config.id
    glance.suspects = watch.suspects()
  }

  glance
}

pub fn events_since(before: Glance, server: Server, down: Set<ServerId>) -> List<Event> {
  after = glance_at(server)
  var events = List<Event>()
  if server.replica is some(replica) {
    id = replica.config.id
    if after.config != before.config { events.push(:joins(server.id, id, replica.log.size)) }
    if replica.is_frozen and before.frozen != id {
      events.push(:freezes(server.id, id, replica.log.size))
    }

    // Any appointment that a head adds to its log is its own proposal.
    if replica.position == 0 and after.config == before.config {
      for entry in replica.log[before.log_size..] {
        if entry is :appoint(config) { events.push(:proposes(server.id, config)) }
      }
    }
  }

  if after.snapshot != before.snapshot and after.snapshot is some((id, size)) {
    events.push(:copies(server.id, id, size))
  }

  if after.repairing is some(id) {
    is_new = before.repairing != id
    if is_new and after.suspects.is_empty() and server.last_refill != id {
      events.push(:takes_over(server.id, id))
    }

    for member in after.suspects {
      if is_new or not before.suspects.has(member) {
        events.push(:suspects(server.id, member, not down.has(member)))
        if server.replica?.proposal() is some(proposal) and proposal.members.has(member) {
          events.push(:too_late(server.id, proposal))
        }
      }
    }
  }

  events
}

pub fn Event.is_write(self) -> Bool { self is :cue(:assign(_, _)) | :acknowledged(_) }

pub fn Event.sentence(self) -> Text {
  match self {
    :cue(:assign(circuit, customer)) => "the center asks for circuit {circuit} to go to {customer}"
    :cue(:crash(id)) => "{id} crashes"
    :cue(:restart(id)) => "{id} restarts"
    :cue(:suspect(id)) => "an alarm blames {id}"
    :cue(:isolate(id, length)) => "{id} is cut off for {length} ms"
    :cue(:flaky(percent, length)) => "the network mishandles {percent}% of messages for {length} ms"
    :cue(:refill(:chain(chain), length)) =>
      "chain {chain_name(chain)} may be refilled for {length} ms"
    :cue(:refill(:all, length)) => "every chain may be refilled for {length} ms"
    :cue(:cancel(:chain(chain))) => "chain {chain_name(chain)}'s maintenance is called off"
    :cue(:cancel(:all)) => "every chain's maintenance is called off"
    :unwatched(id) => "no manager is watching {id}"
    :acknowledged(receipt) =>
      "{receipt.config} acknowledges circuit {receipt.write.circuit} for {receipt.write.customer}"
    :suspects(id, member, true) => "{id} suspects {member}, which is in fact up"
    :suspects(id, member, false) => "{id} suspects {member}"
    :refills(id, config) => "{id} begins to refill {config}"
    :takes_over(id, config) => "{id} finds {config} frozen, and takes over its repair"
    :freezes(id, config, size) => "{id} freezes {config} at {entries(size)}"
    :copies(id, config, size) => "{id} holds a copy of {config} with {entries(size)}"
    :proposes(id, config) => "{id} proposes {config}"
    :too_late(id, config) => "{id} has already proposed {config}, and can't take that back"
    :commits(id, config) => "chain {chain_name(id.chain)} commits {config}"
    :joins(id, config, size) => "{id} joins {config} with {entries(size)}"
  }
}

fn entries(count: Size) -> Text { count.with_noun("entry", "entries") }

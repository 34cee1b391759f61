// Ties the real servers and messages to the history, and proves that any step which
// src/conduct.stet allows keeps them tied, and the history sound.
import ./conduct {
  agree, config_in, epoch_of, holds_batch, may_advance, may_join, may_keep, may_say, may_step,
  vouches,
}
import ./history {
  Era, History, appoints_fairly, commits, era_begins, era_goes_on, extends, follows, fresh_era,
  hands_over, held, is_official, is_ordered, is_sealed, is_sound, one_config_per_epoch, stable,
  stays_official, with_era,
}
import ./protocol { ConfigId, Message, ServerId, Snapshot }
import ./replica { Replica }
import ./server { Input, Server }

pub spec fn is_copy(history: History, snapshot: Snapshot) -> Bool {
  history.eras.get(snapshot.config.id) is some(era)
    and agree(snapshot.log, era.log, snapshot.log.size)
}

// What each message tells its receiver. Once that's true it stays true, however late it arrives.
pub spec fn is_true(history: History, message: Message) -> Bool {
  match message {
    :forward(batch) => history.eras.get(batch.config) is some(era)
      and 0 < batch.position < era.config.members.size
      and batch.start + batch.entries.size <= held(era, batch.position - 1)
      and holds_batch(era.log, batch)
    :committed(id, count) => history.eras.get(id) is some(era) and count <= stable(era)
    :acknowledged(receipt) => history.eras.get(receipt.config) is some(era)
      and receipt.index < stable(era)
      and era.log.get(receipt.index) == :assign(receipt.write)
    :announce(config) => is_official(history, config)
    :snapshot(snapshot, _) => is_official(history, snapshot.config)
      and is_copy(history, snapshot)
      and history.eras.get(snapshot.config.id) is some(era)
      and is_sealed(era, snapshot.log.size)
    :copied(id, size) => history.eras.get(id) is some(era) and is_sealed(era, size)
    :write(_) | :status(_) | :freeze(_) | :send_copy(_, _) => true
  }
}

pub spec fn is_true_input(history: History, input: Input) -> Bool {
  if input is :message(_, message) { is_true(history, message) }
}

pub spec fn mirrors(era: Era, replica: Replica) -> Bool {
  era.config == replica.config
    and held(era, replica.position) == replica.log.size
    and agree(replica.log, era.log, replica.log.size)
    and replica.committed <= stable(era)
    and if replica.is_frozen {
      era.blocker >= replica.position
    } else {
      era.blocker != replica.position
    }
}

pub spec fn tracks_replica(history: History, id: ServerId, replica: Replica) -> Bool {
  replica.config.id.chain == id.chain
    and replica.config.members.get(replica.position) == id
    and history.eras.get(replica.config.id) is some(era)
    and mirrors(era, replica)
}

// The server has done nothing yet in any era after `epoch`.
pub spec fn is_idle_after(history: History, id: ServerId, epoch: Int) -> Bool {
  every later, era in history.eras {
    if later.chain == id.chain and later.epoch > epoch {
      every p, member in era.config.members {
        if member == id { held(era, p) == era.config.inherited and era.blocker != p }
      }
    }
  }
}

pub spec fn tracks_snapshot(history: History, server: Server) -> Bool {
  if server.snapshot is some(kept) {
    kept.config.id.chain == server.id.chain and is_copy(history, kept)
  }
}

pub spec fn tracks(history: History, server: Server) -> Bool {
  (if server.replica is some(replica) { tracks_replica(history, server.id, replica) })
    and tracks_snapshot(history, server)
    and is_idle_after(history, server.id, epoch_of(server))
}

// The era, brought up to date with one of its members.
spec fn updated(era: Era, replica: Replica) -> Era {
  Era {
    config: era.config,
    log: if replica.position == 0 { replica.log } else { era.log },
    reach: era.reach.with_entry(replica.position, replica.log.size),
    blocker: if replica.is_frozen { max(era.blocker, replica.position) } else { era.blocker },
  }
}

// The history after a server's step.
pub spec fn recorded(history: History, before: Server, after: Server) -> History {
  now = after.replica else return history
  era = history.eras.get(now.config.id)
    else return with_era(history, fresh_era(now.config, now.log))
  if now.config.id.epoch == epoch_of(before) {
    with_era(history, updated(era, now))
  } else {
    history
  }
}

pub proof fn stays_true(before: History, after: History, message: Message) {
  require is_sound(before), extends(before, after), is_true(before, message)
  claim is_true(after, message)

  if config_in(message) is some(config) { stays_official(before, after, config) }
}

pub proof fn neighbor_is_official(history: History, id: ServerId, replica: Replica) {
  require is_sound(history), tracks_replica(history, id, replica)
  claim is_official(history, replica.neighbor)

  // The replica found it among the entries that it knows to be committed.
  prove commits(history.eras[replica.config.id], :appoint(replica.neighbor))
}

pub proof fn said_is_true(history: History, server: Server, input: Input, message: Message) {
  require is_sound(history), tracks(history, server), is_true_input(history, input)
  require may_say(server, input, message)
  claim is_true(history, message)

  // This is where one chain's commits become the next chain's configurations.
  if server.replica is some(replica) { neighbor_is_official(history, server.id, replica) }
}

proof fn advance_fits_era(
  history: History,
  id: ServerId,
  was: Replica,
  now: Replica,
  message: Message,
) {
  require is_sound(history), tracks_replica(history, id, was)
  require is_true(history, message), may_advance(was, now, message)

  spec era = history.eras[was.config.id]
  claim follows(era, updated(era, now))
  claim is_ordered(updated(era, now))
  claim mirrors(updated(era, now), now)
  claim appoints_fairly(history, updated(era, now))

  prove is_ordered(era) and appoints_fairly(history, era)
}

proof fn update_spares_others(history: History, era: Era, now: Replica, other: Server) {
  require history.eras.get(era.config.id) is some(found) and identical(found, era)
  require follows(era, updated(era, now)), tracks(history, other)
  require era.config.members.get(now.position) is some(id) and id != other.id
  claim tracks(with_era(history, updated(era, now)), other)
}

proof fn fresh_era_spares_all(history: History, now: Replica, other: Server) {
  require not history.eras.has(now.config.id), tracks(history, other)
  claim tracks(with_era(history, fresh_era(now.config, now.log)), other)
}

proof fn snapshot_is_tracked(
  history: History,
  later: History,
  before: Server,
  after: Server,
  message: Message,
) {
  require extends(history, later), tracks_snapshot(history, before), is_true(history, message)
  require after.id == before.id, may_keep(before, after.snapshot, message)
  claim tracks_snapshot(later, after)
}

// All that a step has to keep true.
pub spec fn carries_on(history: History, later: History, server: Server) -> Bool {
  is_sound(later) and extends(history, later) and tracks(later, server) and every other: Server {
    if other.id != server.id and tracks(history, other) { tracks(later, other) }
  }
}

proof fn advance_is_sound(history: History, before: Server, after: Server, message: Message) {
  require is_sound(history), tracks(history, before), is_true(history, message)
  require after.id == before.id, may_keep(before, after.snapshot, message)
  require before.replica is some(was)
    and after.replica is some(now)
    and may_advance(was, now, message)
  claim carries_on(history, recorded(history, before, after), after)

  was = before.replica else return
  now = after.replica else return
  era = history.eras[was.config.id]
  later = with_era(history, updated(era, now))
  advance_fits_era(history, before.id, was, now, message)
  era_goes_on(history, era, updated(era, now))
  snapshot_is_tracked(history, later, before, after, message)
  prove tracks(later, after)
  prove every other: Server {
    if other.id != after.id and tracks(history, other) { tracks(later, other) }
  } by {
    update_spares_others(history, era, now, other)
  }
}

proof fn join_is_sound(history: History, before: Server, after: Server, message: Message) {
  require is_sound(history), tracks(history, before), is_true(history, message)
  require after.id == before.id, may_keep(before, after.snapshot, message)
  require after.replica is some(now) and config_in(message) == now.config and may_join(before, now)
  claim carries_on(history, recorded(history, before, after), after)

  now = after.replica else return
  snapshot = before.snapshot else return
  later = recorded(history, before, after)
  prove is_official(history, now.config)
  if history.eras.get(now.config.id) is some(era) {
    // Another member has joined already, with the same configuration and the same log.
    one_config_per_epoch(history, era.config, now.config)
    prove hands_over(history.eras[snapshot.config.id], era)
    prove mirrors(era, now)
  } else {
    era_begins(history, snapshot.config.id, now.config, now.log)
    prove every other: Server {
      if tracks(history, other) { tracks(later, other) }
    } by {
      fresh_era_spares_all(history, now, other)
    }
  }

  snapshot_is_tracked(history, later, before, after, message)
  prove tracks(later, after)
}

pub proof fn step_is_sound(history: History, before: Server, after: Server, input: Input) {
  require is_sound(history), tracks(history, before), is_true_input(history, input)
  require may_step(before, after, input)
  claim carries_on(history, recorded(history, before, after), after)

  // An input that isn't a message changes no more than a status does.
  message = if input is :message(_, received) { received } else { Message.status(none) }
  if after.replica is some(now) {
    if before.replica is some(was) and may_advance(was, now, message) {
      advance_is_sound(history, before, after, message)
    } else {
      join_is_sound(history, before, after, message)
    }
  }
}

// What one server may do in one step, and what it may say. These are definitions for claims: the
// servers are proved to keep to them, and the proof of the whole ring needs to know nothing else.
import ./protocol { Batch, Config, Entry, Envelope, Message, Snapshot }
import ./replica { Replica }
import ./server { Input, Server }

// Both logs have at least `size` entries, and those are the same.
pub spec fn agree(a: [Entry], b: [Entry], size: Int) -> Bool {
  size <= a.size and size <= b.size and every i in 0..size { a[i] == b[i] }
}

pub spec fn holds_batch(log: [Entry], batch: Batch) -> Bool {
  batch.start + batch.entries.size <= log.size
    and every i in batch.start..batch.start + batch.entries.size {
      log[i] == batch.entries[i - batch.start]
    }
}

// A tail knows at once that what it has stored is committed.
pub spec fn keeps_up(before: Replica, after: Replica) -> Bool {
  if after.position == after.config.members.size - 1 and after.log.size > before.log.size {
    after.committed == after.log.size
  }
}

// It's the same member of the same configuration, has lost nothing, and if it was frozen has
// gained nothing.
pub spec fn continues(before: Replica, after: Replica) -> Bool {
  after.config == before.config
    and after.position == before.position
    and agree(before.log, after.log, before.log.size)
    and after.committed >= before.committed
    and keeps_up(before, after)
    and if before.is_frozen { after.is_frozen and after.log.size == before.log.size }
}

pub spec fn adds_appointment(before: Replica, after: Replica, config: Config) -> Bool {
  before.position == 0
    and after.log.size == before.log.size + 1
    and after.log[before.log.size] == :appoint(config)
    and every entry in before.log {
      if entry is :appoint(other) { other.id.epoch < config.id.epoch }
    }
}

pub spec fn holds_write(log: [Entry], id: Int) -> Bool {
  any entry in log { entry is :assign(write) and write.id == id }
}

// `config` is the last appointment among the first `count` entries.
pub spec fn appoints_last(log: [Entry], count: Int, config: Config) -> Bool {
  count <= log.size and any i in 0..count {
    log[i] == :appoint(config) and every j in i + 1..count { log[j] is :assign(_) }
  }
}

// The message is a reason for the entries that were added.
pub spec fn may_grow(before: Replica, after: Replica, message: Message) -> Bool {
  match message {
    :write(write) => before.position == 0
      and after.log.size == before.log.size + 1
      and after.log[before.log.size] == :assign(write)
      and not holds_write(before.log, write.id)
    :forward(batch) => batch.config == before.config.id
      and batch.position == before.position
      and batch.start <= before.log.size
      and after.log.size == batch.start + batch.entries.size
      and every i in before.log.size..after.log.size {
        after.log[i] == batch.entries[i - batch.start]
      }
    :copied(id, size) => id == before.neighbor.id
      and after.log.last() is some(:appoint(config))
      and config.id.chain == id.chain
      and config.id.epoch == id.epoch + 1
      and config.inherited == size
      and adds_appointment(before, after, config)
    else => false
  }
}

pub spec fn may_commit(before: Replica, after: Replica, message: Message) -> Bool {
  after.committed == before.committed
    or after.position == after.config.members.size - 1
    or (message is :committed(id, count) and id == after.config.id and count == after.committed)
}

pub spec fn may_advance(before: Replica, after: Replica, message: Message) -> Bool {
  continues(before, after)
    and (after.log.size == before.log.size or may_grow(before, after, message))
    and may_commit(before, after, message)
}

// The configuration that a message reports as committed.
pub spec fn config_in(message: Message) -> Config? {
  match message {
    :announce(config) => config
    :snapshot(snapshot, _) => snapshot.config
    else => none
  }
}

// The epoch of the latest configuration that it has joined, or -1.
pub spec fn epoch_of(server: Server) -> Int {
  if server.replica is some(replica) { replica.config.id.epoch } else { -1 }
}

// A frozen server stays frozen with the same log, unless it has moved on to a later configuration.
pub spec fn keeps_freeze(before: Server, after: Server) -> Bool {
  if before.replica is some(was) {
    after.replica is some(now)
      and (now.config.id.epoch > was.config.id.epoch
        or (now.config == was.config and if was.is_frozen { now.is_frozen and now.log == was.log }))
  }
}

// A server joins a newer configuration with what that inherits from a snapshot of the one before.
pub spec fn may_join(before: Server, after: Replica) -> Bool {
  after.config.id.chain == before.id.chain
    and after.config.id.epoch > epoch_of(before)
    and after.config.members.get(after.position) == before.id
    and not after.is_frozen
    and after.log.size == after.config.inherited
    and after.committed == after.log.size
    and before.snapshot is some(snapshot)
    and snapshot.config.id.epoch + 1 == after.config.id.epoch
    and agree(after.log, snapshot.log, after.log.size)
}

pub spec fn may_change_replica(before: Server, after: Replica?, message: Message) -> Bool {
  now = after else return before.replica is none
  (before.replica is some(was) and may_advance(was, now, message))
    or (config_in(message) == now.config and may_join(before, now))
}

pub spec fn may_keep(before: Server, after: Snapshot?, message: Message) -> Bool {
  kept = after else return true
  before.snapshot == kept
    or (message is :snapshot(sent, _) and sent == kept and kept.config.id.chain == before.id.chain)
}

pub spec fn may_step(before: Server, after: Server, input: Input) -> Bool {
  after.id == before.id
    and if input is :message(_, message) {
      may_change_replica(before, after.replica, message)
        and may_keep(before, after.snapshot, message)
    } else {
      identical(after.replica, before.replica) and after.snapshot == before.snapshot
    }
}

// The replica's own state bears the message out. A request or a status promises nothing, but only a
// manager may ask for a freeze.
pub spec fn vouches(replica: Replica, message: Message) -> Bool {
  match message {
    :forward(batch) => batch.config == replica.config.id
      and batch.position == replica.position + 1
      and batch.position < replica.config.members.size
      and holds_batch(replica.log, batch)
    :committed(id, count) => id == replica.config.id and count <= replica.committed
    :acknowledged(receipt) => receipt.config == replica.config.id
      and receipt.index < replica.committed
      and replica.log.get(receipt.index) == :assign(receipt.write)
    :announce(config) => config == replica.config or config == replica.neighbor
    :snapshot(snapshot, _) =>
      replica.is_frozen and snapshot.config == replica.config and snapshot.log == replica.log
    :copied(_, _) | :write(_) | :freeze(_) => false
    :status(_) | :send_copy(_, _) => true
  }
}

pub spec fn vouches_for_all(replica: Replica, mail: [Envelope]) -> Bool {
  every envelope in mail { vouches(replica, envelope.message) }
}

pub spec fn may_say(server: Server, input: Input, message: Message) -> Bool {
  match message {
    :status(_) | :freeze(_) | :send_copy(_, _) => true
    :copied(id, size) => input is :message(_, :snapshot(snapshot, _))
      and id == snapshot.config.id
      and size == snapshot.log.size
    else => server.replica is some(replica) and vouches(replica, message)
  }
}

pub spec fn may_send(server: Server, input: Input, mail: [Envelope]) -> Bool {
  every envelope in mail { may_say(server, input, envelope.message) }
}

// One member's part in one configuration: chain replication of a log, until it's frozen.
//
// The head orders the entries, and each member stores them before it passes them on. An entry is
// committed once the tail has it. So any one member holds all that's committed, and freezing any
// one member stops the chain from committing more than that member holds.
import ./conduct {
  adds_appointment, appoints_last, continues, holds_write, may_advance, vouches, vouches_for_all,
}
import ./protocol { Batch, Config, Entry, Envelope, Receipt, Write, to_server }

pub type Replica {
  pub readonly config: Config,
  pub readonly position: Size,
  pub readonly log: List<Entry>,
  // How many entries it knows to be committed. Only the head and the tail keep up with this.
  pub readonly committed: Size,
  // The next chain's latest configuration among those entries.
  pub readonly neighbor: Config,
  pub readonly is_frozen: Bool = false,
  index: LogIndex,
}
  claim @position < @config.members.size
  claim @committed <= @log.size and @log[..@committed].has(:appoint(@neighbor))
  claim appoints_last(@log, @committed, @neighbor)
  claim describes(@index, @log)

// What a head has to know of its whole log, kept up as that grows so that it's never searched.
data LogIndex {
  writes: Map<Int, Size> = Map(),  // Where each write is, by its id.
  latest_epoch: Size = 0,          // The highest that's appointed.
}

spec fn describes(index: LogIndex, log: [Entry]) -> Bool {
  (every id, at in index.writes { log.get(at) is some(:assign(write)) and write.id == id })
    and every entry in log {
      match entry {
        :assign(write) => index.writes.has(write.id)
        :appoint(config) => config.id.epoch <= index.latest_epoch
      }
    }
}

// Takes in the log's entries from `start` on.
fn LogIndex.catch_up(edit self, log: [Entry], start: Size) {
  proved require start <= log.size and describes(self, log[..start])
  claim describes(self, log)

  for at in start..log.size {
    invariant describes(self, log[..at])

    match log[at] {
      :assign(write) => @writes[write.id] = at
      :appoint(config) => @latest_epoch = max(@latest_epoch, config.id.epoch)
    }
  }
}

// Every member starts with the same log, so all of it counts as committed.
pub fn Replica.new(config: Config, position: Size, take log: List<Entry>) -> Replica {
  require position < config.members.size

  neighbor = last_appointment(log) else panic("every log begins with an appointment")
  var index = LogIndex {}
  index.catch_up(log, 0)
  Replica { config, position, committed: log.size, neighbor, index, log }
}

fn last_appointment(entries: [Entry]) -> Config? {
  claim if result is some(config) {
    appoints_last(entries, entries.size, config)
  } else {
    every entry in entries { entry is :assign(_) }
  }

  for entry in reverse entries {
    if entry is :appoint(config) { return config }
  }

  none
}

pub fn Replica.is_tail(self) -> Bool { @position == @config.members.size - 1 }

pub fn Replica.is_active_head(self) -> Bool { @position == 0 and not @is_frozen }

// A configuration for the next chain that it holds, but doesn't know to be committed.
pub fn Replica.proposal(self) -> Config? { last_appointment(@log[@committed..]) }

pub fn Replica.freeze(edit self) { @is_frozen = true }

// Orders a new write. A retry is acknowledged again if it's committed, and is never stored twice.
pub fn Replica.submit(edit self, write: Write) -> List<Envelope> {
  claim may_advance(old self, self, :write(write)) and vouches_for_all(self, result)
  claim if @position == 0 and not @is_frozen { holds_write(@log, write.id) }

  if not @is_active_head() { return [] }
  at = @index.writes.get(write.id) else return @append([:assign(write)], @committed)
  if at < @committed and @log[at] == :assign(write) { @receipts(at, at + 1) } else { [] }
}

// Orders a configuration for the next chain, unless the log already has one for that epoch or
// later.
pub fn Replica.appoint(edit self, config: Config) -> List<Envelope> {
  claim identical(self, old self) or adds_appointment(old self, self, config)
  claim continues(old self, self) and (@committed == old @committed or @is_tail())
  claim vouches_for_all(self, result)

  if not @is_active_head() or config.id.epoch <= @index.latest_epoch { return [] }
  @append([:appoint(config)], @committed)
}

// Stores what's new in a batch. A repeat is passed on too, since it may have been lost further on.
pub fn Replica.accept(edit self, batch: Batch) -> List<Envelope> {
  claim may_advance(old self, self, :forward(batch)) and vouches_for_all(self, result)

  if @is_frozen or batch.config != @config.id or batch.position != @position { return [] }
  if batch.start > @log.size { return [] }

  known = min(@log.size - batch.start, batch.entries.size)
  @append(batch.entries[known..], batch.start)
}

// Records that the tail holds the first `count` entries.
pub fn Replica.commit(edit self, count: Size) {
  require count <= @log.size

  if count <= @committed { return }
  if last_appointment(@log[@committed..count]) is some(config) { @neighbor = config }
  @committed = count
}

// The head repeats whatever it hasn't heard back about.
pub fn Replica.resend(self) -> List<Envelope> {
  claim vouches_for_all(self, result)

  if not @is_active_head() or @is_tail() or @committed == @log.size { return [] }
  [@forward(@committed)]
}

// Stores the entries, and then passes on the log from `start`, or at the tail commits it.
fn Replica.append(edit self, entries: [Entry], start: Size) -> List<Envelope> {
  claim @log == old @log + entries and vouches_for_all(self, result)
  claim @committed == if @is_tail() { @log.size } else { old @committed }

  @log.extend(entries)
  @index.catch_up(@log, @log.size - entries.size)
  if not @is_tail() { return [@forward(start)] }

  first_new = @committed
  @commit(@log.size)
  var mail = @receipts(first_new, @committed)
  if @position > 0 {
    mail.push(to_server(@config.members[0], :committed(@config.id, @committed)))
  }

  mail
}

fn Replica.forward(self, start: Size) -> Envelope {
  next = @position + 1
  batch = Batch { config: @config.id, position: next, start, entries: @log[start..] }
  to_server(@config.members[next], :forward(batch))
}

fn Replica.receipts(self, start: Size, end: Size) -> List<Envelope> {
  claim if end <= @committed { vouches_for_all(self, result) }

  var mail = List<Envelope>()
  for index in start..end {
    if @log[index] is :assign(write) {
      receipt = Receipt { config: @config.id, index, write }
      mail.push(Envelope { to: :center, message: :acknowledged(receipt) })
    }
  }

  mail
}

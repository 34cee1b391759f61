// The rules that each server follows. A server takes one input at a time, and answers with the
// messages that it sends. It has no clock, and assumes nothing about when or whether they arrive.
import ./conduct {
  continues, keeps_freeze, may_change_replica, may_keep, may_send, may_step, vouches_for_all,
}
import ./protocol {
  Address, Config, ConfigId, Envelope, Layout, Members, Message, ServerId, Snapshot, to_server,
}
import ./replica { Replica }
import ./watch { Watch, blames, keeps_old_members }

pub type Server {
  pub readonly id: ServerId,
  pub readonly layout: Layout,
  // Its part in the latest configuration that it has joined. An unused spare has none.
  pub readonly replica: Replica?,
  // A frozen member's log, kept in case this server is named in the successor.
  pub readonly snapshot: Snapshot? = none,
  // Only a head that isn't frozen acts on these two. They're the only fields that a restart loses.
  pub readonly watch: Watch? = none,
  pub readonly last_refill: ConfigId? = none,  // What the operator last told it to refill.
  // No message has come from any of the next chain's servers since this one's last beat.
  is_neighbor_silent: Bool = false,
}
  // A frozen server never accepts another write under its old configuration. It can only move on
  // to a later one, and never goes back.
  claim every method { keeps_freeze(old self, self) }

pub type Input =
  | message(from: Address, Message)
  | beat  // Its timer has fired.
  | order(Order)

// What a server can be told to do without a message. None of these makes it send anything at once.
pub type Order =
  | suspect(ServerId)            // An alarm blames a member of the next chain.
  | refill(ConfigId)             // The operator wants this configuration replaced.
  | call_off(ConfigId)           // The operator no longer wants members added to it.
  | withdraw_call_off(ConfigId)  // The refill that was called off has come to nothing.
  | restart

pub fn Server.new(id: ServerId, layout: Layout) -> Server {
  if id.number >= layout.members { return Server { id, layout, replica: none } }
  replica = Replica(layout.first_config(id.chain), id.number, layout.first_log(id.chain))
  Server { id, layout, replica }
}

pub fn Server.handle(edit self, input: Input) -> List<Envelope> {
  claim may_step(old self, self, input) and may_send(self, input, result)

  // A member that has joined freezes when it's told to.
  claim if input is :message(_, :freeze(id)) and old @replica is some(was) and was.config.id == id {
    @replica is some(now) and now.is_frozen
  }

  // A manager that hears nothing from the next chain forms no suspicion of its own.
  claim every number: Size {
    if suspects(self, number) and not suspects(old self, number) {
      (input is :order(:suspect(id)) and id.number == number)
        or (input is :beat and not old @is_neighbor_silent)
    }
  }

  // It refills only what it's told to, and freezes nothing unless it counts as replacing.
  claim if @last_refill is some(id) { input == :order(:refill(id)) or old @last_refill == id }
  claim every envelope in result {
    if envelope.message is :freeze(_) { @is_replacing() }
  }

  // Calling off a refill, or withdrawing that, sends nothing, and a manager that was replacing
  // still counts as such.
  claim if input is :order(:call_off(_) | :withdraw_call_off(_)) {
    result.is_empty() and @is_replacing() == (old self).is_replacing()
  }

  claim @is_neighbor_silent == match input {
    :beat => true
    :message(:server(id), _) if id.chain == @layout.next(@id.chain) => false
    else => old @is_neighbor_silent
  }

  @refresh_watch()
  match input {
    :message(from, message) => {
      if from is :server(id) and id.chain == @layout.next(@id.chain) { @is_neighbor_silent = false }
      @receive(from, message)
    }
    :beat => {
      @count_beat()
      @beat() + @drive_repair()
    }
    :order(order) => {
      @obey(order)
      []
    }
  }
}

fn Server.obey(edit self, order: Order) {
  match order {
    :suspect(id) => if edit @watch is some(watch) { watch.suspect(id) }
    :refill(id) => {
      @last_refill = id
      if edit @watch is some(watch) { watch.withdraw_call_off() }
    }
    // A freeze can't be taken back, and one may be on its way. So the replacement goes on, and
    // this server still counts as replacing, which keeps the operator from freezing its chain too.
    :call_off(id) => if edit @watch is some(watch) and watch.config.id == id { watch.call_off() }
    :withdraw_call_off(id) => if edit @watch is some(watch) and watch.config.id == id {
      watch.withdraw_call_off()
    }
    :restart => @stop_managing()
  }
}

spec fn suspects(server: Server, number: Size) -> Bool {
  server.watch is some(watch) and blames(watch, number)
}

// The configuration under which this server is frozen, if it is.
pub fn Server.frozen_config(self) -> ConfigId? {
  replica = try @replica
  if replica.is_frozen { replica.config.id } else { none }
}

// It has set out to replace the next chain, and hasn't yet learned of the commit.
pub fn Server.is_replacing(self) -> Bool {
  replica = @replica else return false
  if not replica.is_active_head() { return false }

  // A refill may name a configuration that it has proposed, but doesn't yet know to be committed.
  if @last_refill is some(id) and id.epoch >= replica.neighbor.id.epoch { return true }

  // The watch outlasts a commit until the next input.
  @watch is some(watch) and watch.config.id == replica.neighbor.id and watch.needs_repair()
}

fn Server.receive(edit self, from: Address, message: Message) -> List<Envelope> {
  claim may_step(old self, self, :message(from, message))
  claim may_send(self, :message(from, message), result)
  claim every envelope in result { envelope.message is not :freeze(_) }

  match message {
    :write(write) => if edit @replica is some(replica) { replica.submit(write) } else { [] }
    :forward(batch) => if edit @replica is some(replica) { replica.accept(batch) } else { [] }
    :committed(id, count) => {
      if edit @replica is some(replica) and replica.config.id == id { replica.commit(count) }
      []
    }
    :announce(config) => {
      @follow(config)
      [@status(from)]
    }
    :freeze(id) => {
      if edit @replica is some(replica) and replica.config.id == id { replica.freeze() }
      [@status(from)]
    }
    :send_copy(id, members) => @send_copy(id, members, from)
    :snapshot(snapshot, manager) => {
      // Join first, or this snapshot would replace the one that's needed to do so.
      @follow(snapshot.config)
      @keep(snapshot)
      [Envelope { to: manager, message: :copied(snapshot.config.id, snapshot.log.size) }]
    }
    :status(frozen) => {
      if from is :server(id) and edit @watch is some(watch) { watch.hear(id, frozen) }
      []
    }
    :copied(id, size) => if from is :server(holder) { @confirm_copy(holder, id, size) } else { [] }
    :acknowledged(_) => []
  }
}

fn Server.status(self, to: Address) -> Envelope {
  Envelope { to, message: :status(@frozen_config()) }
}

// Acts on a committed configuration that's newer than its own, by joining it or else retiring.
fn Server.follow(edit self, config: Config) {
  if config.id.chain != @id.chain { return }
  if @replica is some(replica) and replica.config.id.epoch >= config.id.epoch { return }

  if config.members.find(@id) is some(position)
      and @snapshot is some(snapshot)
      and snapshot.config.id.epoch + 1 == config.id.epoch
      and snapshot.log.size >= config.inherited {
    @replica = Replica(config, position, snapshot.log[..config.inherited])
    @snapshot = none
  } else if edit @replica is some(replica) {
    replica.freeze()
  }
}

// Only a frozen log may be copied, since any other could still grow by an acknowledged write.
fn Server.send_copy(self, id: ConfigId, members: Members, manager: Address) -> List<Envelope> {
  replica = @replica else return []
  if not replica.is_frozen or replica.config.id != id { return [] }

  snapshot = Snapshot { config: replica.config, log: replica.log }
  members.map(member => to_server(member, :snapshot(snapshot, manager)))
}

// Within one configuration each log is the start of any longer one, so the longest serves for all.
fn Server.keep(edit self, snapshot: Snapshot) {
  if snapshot.config.id.chain != @id.chain { return }
  if @snapshot is some(kept)
      and (kept.config.id.epoch, kept.log.size) >= (snapshot.config.id.epoch, snapshot.log.size) {
    return
  }

  @snapshot = snapshot
}

fn Server.beat(self) -> List<Envelope> {
  replica = @replica else return []
  var mail = replica.resend()
  if replica.is_active_head() {
    mail.push(Envelope { to: :center, message: :announce(replica.config) })
  }

  mail + @announce_neighbor(replica) + announce_own(replica)
}

// Members announce the next chain's configuration even when they're frozen, so that a repair that
// was authorized isn't left half done. The head and the tail keep up with it, and tell the whole
// pool. Another member only knows of one that it has inherited, but may be the last that does.
fn Server.announce_neighbor(self, replica: Replica) -> List<Envelope> {
  config = replica.neighbor
  if replica.position == 0 or replica.is_tail() {
    return @layout.pool(config.id.chain).map(id => to_server(id, :announce(config)))
  }

  if config.id.epoch == 0 { [] } else { [to_server(config.members[0], :announce(config))] }
}

// Each member of a successor tells the next, and the tail tells the head. So once one has joined,
// the rest don't depend on the chain that committed it.
fn announce_own(replica: Replica) -> List<Envelope> {
  config = replica.config
  if config.id.epoch == 0 or config.members.size == 1 or replica.is_frozen { return [] }

  next = config.members[(replica.position + 1) % config.members.size]
  [to_server(next, :announce(config))]
}

// Keeps the watch on the latest configuration that this chain has committed for the next one.
fn Server.refresh_watch(edit self) {
  if @replica is some(replica) and replica.is_active_head() {
    if @watch?.config.id != replica.neighbor.id { @watch = Watch(replica.neighbor, @layout) }
  } else {
    @stop_managing()
  }
}

fn Server.stop_managing(edit self) {
  @watch = none
  @last_refill = none
}

// A manager that hears from none of the next chain may be the one that's cut off, so such a beat
// counts against nobody.
fn Server.count_beat(edit self) {
  if not @is_neighbor_silent and edit @watch is some(watch) { watch.beat() }
  @is_neighbor_silent = true
}

// Each beat asks again for what the repair still needs, which also makes up for lost messages.
fn Server.drive_repair(edit self) -> List<Envelope> {
  edit watch = @watch else return []
  id = watch.config.id
  if not watch.needs_repair() and @last_refill != id { return [] }
  if @replica?.proposal() is not none { return [] }

  var mail = watch.config.members.map(member => to_server(member, :freeze(id)))
  if watch.source() is some(source) and watch.replacement() is some(members) {
    mail.push(to_server(source, :send_copy(id, members)))
  }

  mail
}

// Proposes the successor to this server's own chain, once all of its members hold the frozen log.
fn Server.confirm_copy(edit self, holder: ServerId, id: ConfigId, size: Size) -> List<Envelope> {
  // A refill that's called off leads to no proposal but the same members, in the same order.
  claim if old @watch is some(before) and keeps_old_members(before) and old @replica is some(was) {
    @replica is some(now) and every entry in now.log[was.log.size..] {
      entry is :appoint(config) and config.members == before.config.members
    }
  }

  edit watch = @watch else return []
  edit replica = @replica else return []
  if id != replica.neighbor.id { return [] }

  members = watch.confirm_copy(holder, size) else return []
  replica.appoint(Config { id: id.successor(), members, inherited: size })
}

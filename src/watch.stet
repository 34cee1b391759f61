// What a manager believes about the next chain's servers, and the repair that it plans from that.
//
// Nothing here has to be right for writes to be safe. A wrong belief only costs a needless repair,
// or delays one.
import ./protocol { Config, ConfigId, Layout, Members, ServerId }

// How many beats in a row a server may leave unanswered.
pub const patience = 4

data Peer {
  id: ServerId,
  missed_beats: Size = 0,
  is_suspect: Bool = false,  // This stays set, even if the server answers again.
  is_frozen: Bool = false,
  copied: Size? = none,  // The size of the longest frozen log that it's known to hold.
}

fn Peer.is_answering(self) -> Bool { @missed_beats <= patience }

pub type Watch {
  pub readonly config: Config,
  wanted_members: Size,
  // A copy of what the operator has decided. src/operator.stet says how it's kept in step.
  pub readonly is_refill_called_off: Bool = false,
  peers: List<Peer>,  // The whole pool, by number.
}

pub fn Watch.new(config: Config, layout: Layout) -> Watch {
  peers = layout.pool(config.id.chain).map(id => Peer { id })
  Watch { config, wanted_members: layout.members, peers }
}

pub fn Watch.beat(edit self) {
  for edit peer in @peers {
    peer.missed_beats += 1
    if not peer.is_answering() and @config.members.has(peer.id) { peer.is_suspect = true }
  }
}

pub fn Watch.hear(edit self, from: ServerId, frozen: ConfigId?) {
  edit peer = @peers.first_where(each => each.id == from) else return
  peer.missed_beats = 0
  if frozen == @config.id { peer.is_frozen = true }
}

// Suspects a member without waiting for it to fall silent.
pub fn Watch.suspect(edit self, id: ServerId) {
  if @config.members.has(id) { @peers[id.number].is_suspect = true }
}

pub fn Watch.call_off(edit self) { @is_refill_called_off = true }

pub fn Watch.withdraw_call_off(edit self) { @is_refill_called_off = false }

// It suspects the server that has this number in the pool.
pub spec fn blames(watch: Watch, number: Size) -> Bool {
  watch.peers.get(number) is some(peer) and peer.is_suspect
}

// Its refill is called off, and hasn't become a repair, since it suspects no member.
pub spec fn keeps_old_members(watch: Watch) -> Bool {
  watch.is_refill_called_off and every id in watch.config.members { not blames(watch, id.number) }
}

pub fn Watch.suspects(self) -> List<ServerId> {
  claim every id: ServerId {
    result.has(id) == (@config.members.has(id) and blames(self, id.number))
  }

  @config.members.filter(id => @peers[id.number].is_suspect)
}

// A frozen member counts too, so that a new manager finishes what an earlier one began.
pub fn Watch.needs_repair(self) -> Bool { @peers.any(peer => peer.is_suspect or peer.is_frozen) }

// A frozen member that can be asked for its log.
pub fn Watch.source(self) -> ServerId? {
  @peers.first_where(peer => peer.is_frozen and peer.is_answering())?.id
}

// Keeps the trusted members in their order, and fills up with spares and then with suspects that
// have answered after all. A refill that's called off adds nobody, unless a suspect has made a
// repair of it. Returns none if no server is answering.
pub fn Watch.replacement(self) -> Members? {
  // If it suspects no member and they all answer, as in a refill, they all stay.
  claim if @config.members.size <= @wanted_members and every id in @config.members {
    @peers.get(id.number) is some(peer) and not peer.is_suspect and peer.missed_beats <= patience
  } {
    result is some(members) and @config.members.is_prefix_of(members)
  }

  claim if keeps_old_members(self) { result == @config.members }

  trusted = @config.members.filter(id => not @peers[id.number].is_suspect)
  if @is_refill_called_off and trusted == @config.members { return @config.members }

  spares = @peers.map(peer => peer.id).filter(id => not @config.members.has(id))
  answering = (trusted + spares + @suspects()).filter(id => @peers[id.number].is_answering())
  Members.of(answering.first_items(@wanted_members))
}

// Returns the replacement's members once all of them hold a frozen log of this size.
pub fn Watch.confirm_copy(edit self, from: ServerId, size: Size) -> Members? {
  edit peer = try @peers.first_where(each => each.id == from)
  if not holds(peer, size) { peer.copied = size }

  members = try @replacement()
  if members.all(id => holds(@peers[id.number], size)) { members } else { none }
}

fn holds(peer: Peer, size: Size) -> Bool { peer.copied is some(copied) and copied >= size }

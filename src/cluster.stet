// All the servers, and the messages on their way between them.
//
// The caller plays the network and the clock. It may deliver, repeat or drop any message, in any
// order, and give any server a beat, a suspicion or a restart at any moment. It can't forge one
// server's message to another.
import ./protocol { Address, Envelope, Layout, ServerId, Write, to_server }
import ./server { Input, Server }

// Names one message while it's in flight.
pub type Ticket = Int

pub data Packet { from: Address, envelope: Envelope }

pub type Cluster {
  pub readonly layout: Layout,
  pub readonly servers: Map<ServerId, Server>,
  pub readonly in_flight: Map<Ticket, Packet> = Map(),
  // Tickets are given out in order, so those since an earlier reading are the new messages.
  pub readonly next_ticket: Ticket = 0,
}

pub fn Cluster.new(layout: Layout) -> Cluster {
  var servers = Map<ServerId, Server>()
  for chain in 0..layout.chains {
    for id in layout.pool(chain) { servers[id] = Server(id, layout) }
  }

  Cluster { layout, servers }
}

// Sends a write from the operations center.
pub fn Cluster.submit(edit self, head: ServerId, write: Write) {
  @post(:center, [to_server(head, :write(write))])
}

// Hands a message to its server. One for the center is taken by `remove`.
pub fn Cluster.deliver(edit self, ticket: Ticket) {
  packet = @remove(ticket)
  :server(id) = packet.envelope.to else panic("the message is for the center")
  @run(id, :message(packet.from, packet.envelope.message))
}

pub fn Cluster.remove(edit self, ticket: Ticket) -> ignorable Packet {
  @in_flight.swap_remove(ticket) else panic("the message isn't in flight")
}

pub fn Cluster.duplicate(edit self, ticket: Ticket) {
  packet = @in_flight.get(ticket) else panic("the message isn't in flight")
  @post(packet.from, [packet.envelope])
}

pub fn Cluster.beat(edit self, id: ServerId) { @run(id, :beat) }

pub fn Cluster.suspect(edit self, manager: ServerId, member: ServerId) {
  @run(manager, :suspicion(member))
}

pub fn Cluster.restart(edit self, id: ServerId) { @run(id, :restart) }

fn Cluster.run(edit self, id: ServerId, input: Input) {
  edit server = @servers.get(id) else panic("the server isn't in the layout")
  mail = server.handle(input)
  @post(:server(id), mail)
}

fn Cluster.post(edit self, from: Address, take mail: List<Envelope>) {
  for envelope in take mail {
    @in_flight[@next_ticket] = Packet { from, envelope }
    @next_ticket += 1
  }
}

// All the servers, and the messages on their way between them.
//
// The caller plays the network and the clock. It may deliver, repeat or drop any message, in any
// order, and give any server a beat or an Order at any moment. It can't forge one server's message
// to another.
import ./commitment {
  is_at_most_next, is_ledger_of, ledger_is_true, lists_commits, names_latest, step_keeps_ledger,
  uses_only_committed,
}
import ./conduct { keeps_freeze }
import ./history { History, extends }
import ./ledger { Ledger }
import ./protocol { Address, Envelope, Layout, Message, ServerId, Write, to_server }
import ./safety {
  first_history, first_history_is_sound, has_heirs, heirs_remain, is_all_authorized, is_history_of,
  is_new, loses_no_write, messages_in, never_forks, new_server_is_tracked, rules_follow,
  step_keeps_history,
}
import ./tracking { recorded }
import ./server { Input, Order, Server }
import ./writes { has_clean_logs, servers_are_clean, step_keeps_logs_clean, stores_writes_once }

// Names one message while it's in flight.
pub type Ticket = Int

pub data Packet { from: Address, envelope: Envelope }

pub type Cluster {
  pub readonly layout: Layout,
  pub readonly servers: Map<ServerId, Server>,
  pub readonly ledger: Ledger,
  pub readonly in_flight: Map<Ticket, Packet> = Map(),
  // Tickets are given out in order, so those since an earlier reading are the new messages.
  pub readonly next_ticket: Ticket = 0,
  pub readonly sent: ProofOnly<List<Message>> = proof_only([]),
  pub readonly history: ProofOnly<History>,
}
  // Each configuration has at most one successor.
  claim never_forks(@servers, @sent)

  // A successor inherits every write that was acknowledged.
  claim loses_no_write(@servers, @sent)
  claim has_heirs(@servers, @sent)

  // No server is swapped for a new one, as on a restart, and so a frozen one stays frozen.
  claim every method {
    every id, was in old @servers { @servers.get(id) is some(now) and keeps_freeze(was, now) }
  }

  // A chain's first members don't have to be told of it.
  claim every id, server in @servers {
    if id.number < @layout.members { server.replica is not none }
  }

  // A log holds only writes that were sent, and none twice, however often they're retried.
  claim stores_writes_once(@servers, @sent)

  // Every configuration was committed by the chain before it in the ring.
  claim @history.layout == @layout and is_all_authorized(@history, @servers, @sent)
  claim uses_only_committed(@layout, @servers, @sent)

  // The ledger has each chain's latest committed configuration. Its repairs are the commits so far,
  // and only grow at the end, so they're in the order that they were made.
  claim names_latest(@layout, @servers, @ledger.official)
  claim lists_commits(@layout, @servers, @ledger.repairs)
  claim every method { (old @ledger.repairs).is_prefix_of(@ledger.repairs) }

  // `sent` has every message that has ever been in flight.
  claim every _, packet in @in_flight { @sent.has(packet.envelope.message) }
  claim every method { (old @sent).is_prefix_of(@sent) }
  claim every method except [submit] { sends_no_write(old @sent, @sent) }

  claim every method { extends(old @history, @history) }
  claim is_history_of(@history, @servers, @sent)
  claim has_clean_logs(@history, @sent)
  claim is_ledger_of(@ledger, @history, @servers)

pub spec fn sends_no_write(before: [Message], after: [Message]) -> Bool {
  every write: Write {
    if after.has(:write(write)) { before.has(:write(write)) }
  }
}

pub fn Cluster.new(layout: Layout) -> Cluster {
  claim result.layout == layout and result.sent.is_empty()

  var servers = Map<ServerId, Server>()
  for chain in 0..layout.chains {
    invariant every id, server in servers { server.id == id and is_new(server, layout) }

    for id in layout.pool(chain) {
      invariant every other, server in servers { server.id == other and is_new(server, layout) }

      servers[id] = Server(id, layout)
    }
  }

  proof first_history_is_sound(layout)
  prove every _, server in servers { tracking.tracks(first_history(layout), server) } by {
    new_server_is_tracked(layout, server)
  }

  proof rules_follow(first_history(layout), servers, [])
  proof servers_are_clean(first_history(layout), servers, [])
  ledger = Ledger(layout)
  proof ledger_is_true(ledger, first_history(layout), servers, [])
  Cluster { layout, servers, ledger, history: proof_only(first_history(layout)) }
}

// Sends a write from the operations center.
pub fn Cluster.submit(edit self, head: ServerId, write: Write) {
  claim @sent == old @sent + [:write(write)]

  post(edit @in_flight, edit @next_ticket, :center, [to_server(head, :write(write))])
  @sent = proof_only(@sent + [:write(write)])
}

// Hands a message to its server. One for the center is taken by `remove`.
pub fn Cluster.deliver(edit self, ticket: Ticket) {
  packet = @remove(ticket)
  :server(id) = packet.envelope.to else panic("the message is for the center")
  @run(id, :message(packet.from, packet.envelope.message))
}

pub fn Cluster.remove(edit self, ticket: Ticket) -> ignorable Packet {
  @in_flight.swap_remove(ticket) else panic("the message isn't in flight")
}

pub fn Cluster.duplicate(edit self, ticket: Ticket) {
  packet = @in_flight.get(ticket) else panic("the message isn't in flight")
  post(edit @in_flight, edit @next_ticket, packet.from, [packet.envelope])
}

pub fn Cluster.beat(edit self, id: ServerId) { @run(id, :beat) }

pub fn Cluster.order(edit self, id: ServerId, order: Order) { @run(id, :order(order)) }

fn Cluster.run(edit self, id: ServerId, input: Input) {
  proved require if input is :message(_, message) { @sent.has(message) }

  spec before = @servers
  spec earlier = @history
  edit server = @servers.get(id) else panic("the server isn't in the layout")
  mail = server.handle(input)

  proof step_keeps_history(@history, before, @servers, @sent, id, input, mail)
  proof heirs_remain(before, @servers, @history, @sent, id, input, mail)
  proof step_keeps_logs_clean(@history, before[id], @servers[id], @sent, input)
  @history = proof_only(recorded(@history, before[id], @servers[id]))
  @sent = proof_only(@sent + messages_in(mail))
  proof rules_follow(@history, @servers, @sent)
  proof servers_are_clean(@history, @servers, @sent)

  proof is_at_most_next(@ledger, earlier, @history, before, before[id], @servers[id], input)
  if server.replica is some(replica) { @ledger.note(id, replica.neighbor) }
  proof step_keeps_ledger(old @ledger, @ledger, earlier, @history, before, @servers, id, input)
  proof ledger_is_true(@ledger, @history, @servers, @sent)
  post(edit @in_flight, edit @next_ticket, :server(id), mail)
}

fn post(
  edit in_flight: Map<Ticket, Packet>,
  edit next_ticket: Ticket,
  from: Address,
  take mail: List<Envelope>,
) {
  claim every ticket, packet in in_flight {
    (old in_flight).get(ticket) == packet or (old mail).has(packet.envelope)
  }

  for envelope in take mail {
    in_flight[next_ticket] = Packet { from, envelope }
    next_ticket += 1
  }
}

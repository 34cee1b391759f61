// The operations center and the servers together. The caller plays the network and the clock, as it
// does for a Cluster, but every write comes from the center.
import ./center { Center, Submission, are_due }
import ./circuits {
  are_in_step, circuits_follow, ends_with_last_customer, history_goes_on, keeps_requests,
  lists_what_is_stored, receipt_keeps_step,
}
import ./cluster { Cluster, Ticket }
import ./protocol { Address, ConfigId, Layout, ServerId, Write }
import ./requests { Request, answers }
import ./server { Order }

pub type Carrier { pub readonly cluster: Cluster, pub readonly center: Center }
  // Each chain's latest members hold all its acknowledged writes, and a circuit's are in order.
  claim keeps_requests(@cluster, @center)

  // A circuit that the center lists is in the logs, with that customer.
  claim lists_what_is_stored(@cluster, @center)

  // A circuit ends up with the last customer that it was assigned to.
  claim ends_with_last_customer(@cluster, @center)

  claim every method except [assign] { answers(old @center.requests, @center.requests) }

  claim @center.layout == @cluster.layout and are_in_step(@cluster, @center.requests)

pub fn Carrier.new(layout: Layout) -> Carrier {
  cluster = Cluster(layout)
  center = Center(layout)
  Carrier { cluster, center }
}

pub fn Carrier.assign(edit self, circuit: Size, customer: Str) {
  claim @center.requests
    == old @center.requests
      + [Request { write: Write { id: old @center.requested, circuit, customer } }]

  submissions = @center.assign(circuit, customer)
  submit(edit @cluster, @center, submissions)
  proof circuits_follow(@cluster, @center)
}

pub fn Carrier.deliver(edit self, ticket: Ticket) {
  if @cluster.in_flight[ticket].envelope.to is :center {
    message = @cluster.remove(ticket).envelope.message
    proof history_goes_on(old @cluster, @cluster, @center.requests)
    submissions = @center.receive(message)
    proof receipt_keeps_step(@cluster, old @center.requests, @center.requests, message)
    submit(edit @cluster, @center, submissions)
  } else {
    @cluster.deliver(ticket)
  }

  proof circuits_follow(@cluster, @center)
}

pub fn Carrier.beat(edit self, node: Address) {
  match node {
    :center => submit(edit @cluster, @center, @center.beat())
    :server(id) => {
      @cluster.beat(id)
      proof history_goes_on(old @cluster, @cluster, @center.requests)
    }
  }

  proof circuits_follow(@cluster, @center)
}

pub fn Carrier.lose(edit self, ticket: Ticket) { @cluster.remove(ticket) }

pub fn Carrier.duplicate(edit self, ticket: Ticket) { @cluster.duplicate(ticket) }

// Gives a server any order but a refill.
pub fn Carrier.order(edit self, id: ServerId, order: Order) {
  proved require order is not :refill(_)

  @pass_on(id, order)
}

// A refill has a call of its own, so that a claim can say who may order one.
pub fn Carrier.refill(edit self, manager: ServerId, config: ConfigId) {
  @pass_on(manager, :refill(config))
}

fn Carrier.pass_on(edit self, id: ServerId, order: Order) {
  @cluster.order(id, order)
  proof history_goes_on(old @cluster, @cluster, @center.requests)
  proof circuits_follow(@cluster, @center)
}

fn submit(edit cluster: Cluster, center: Center, submissions: [Submission]) {
  proved require are_in_step(cluster, center.requests) and are_due(center.requests, submissions)
  claim are_in_step(cluster, center.requests) and cluster.layout == old cluster.layout

  for submission in submissions { cluster.submit(submission.head, submission.write) }
}

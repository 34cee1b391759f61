import ./protocol { Layout }
import ./samples { a, b, config_of }

const first = config_of(1, 0, [1, 2, 3])

// a1 has begun to refill B, and has sent its first freezes.
fn begun() -> (Refill, Cluster) {
  var refill = Refill(), cluster = Cluster(Layout {})
  cluster.order(a(1), :refill(first.id))
  cluster.beat(a(1))
  refill.note_freezes(cluster, 0)
  (refill, cluster)
}

fn lose_all(edit cluster: Cluster) {
  for ticket in cluster.in_flight.keys() { cluster.remove(ticket) }
}

// Delivers the freeze that's on its way to this server.
fn deliver_freeze(edit cluster: Cluster, to: ServerId) {
  ticket = cluster.in_flight.keys().first_where(each => {
    envelope = cluster.in_flight[each].envelope
    envelope.to == :server(to) and envelope.message is :freeze(_)
  }) else panic("there's no such freeze")

  cluster.deliver(ticket)
}

test "a refill whose freezes are lost comes to nothing once its head crashes, restarts or freezes" {
  var (refill, cluster) = begun()
  lose_all(edit cluster)
  expect not refill.has_come_to_nothing(first, cluster, Set())
  expect refill.has_come_to_nothing(first, cluster, Set.of([a(1)]))

  if each(true, false) {
    cluster.order(a(1), :restart)
  } else {
    c1 = ServerId { chain: 2, number: 0 }
    cluster.order(c1, :suspect(a(2)))
    cluster.beat(c1)
    deliver_freeze(edit cluster, a(1))
  }

  expect refill.has_come_to_nothing(first, cluster, Set())
}

test "a freeze keeps a refill alive while it's in flight, and for good once it's delivered" {
  var (refill, cluster) = begun()
  cluster.order(a(1), :restart)
  if each(true, false) { refill.begin() }
  expect not refill.has_come_to_nothing(first, cluster, Set())

  deliver_freeze(edit cluster, b(2))
  lose_all(edit cluster)
  expect not refill.has_come_to_nothing(first, cluster, Set.of([b(2)]))
}

test "a proposal that's made after a cancel takes the place of one that was lost" {
  full = config_of(1, 2, [1, 3, 2])
  var refill = Refill()
  refill.note_proposal(a(1), full)
  refill.call_off()
  expect refill.standing_proposal() == (a(1), full)

  refill.note_proposal(a(2), config_of(1, 2, [1, 3]))
  expect refill.standing_proposal() is none
}

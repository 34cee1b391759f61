// A hostile network with no notion of time, which carries the real center's writes and retries.
import random
import ./samples { SmallLayout }

// Each circuit's customers, in the order that they were asked for. No two are the same.
type Orders = Map<Size, List<Text>>

fn hostile_step(edit carrier: Carrier, edit orders: Orders, edit rng: random.Rng) {
  ids = carrier.cluster.servers.keys()
  id = ids[rng.below(ids.size)]
  tickets = carrier.cluster.in_flight.keys()
  if rng.below(tickets.size + 2) < 2 {
    next = carrier.cluster.ledger.official[carrier.cluster.layout.next(id.chain)].id
    match rng.below(42) {
      0 => carrier.order(id, :suspect(ServerId { ..ids[rng.below(ids.size)], chain: next.chain }))
      1 => carrier.order(id, :restart)
      2..=5 => {
        circuit = rng.below(5)
        customer = "customer{carrier.center.requested}"
        orders.get_or_insert(circuit, []).push(customer)
        carrier.assign(circuit, customer)
      }
      6..=11 => carrier.beat(:center)
      12 => carrier.refill(id, next)
      13 => carrier.order(id, :call_off(next))
      else => carrier.beat(:server(id))
    }

    return
  }

  ticket = tickets[rng.below(tickets.size)]
  if rng.below(10) == 0 {
    carrier.duplicate(ticket)
  } else if rng.below(10) == 0 {
    carrier.lose(ticket)
  } else if ticket % 16 != 0 or rng.below(30) == 0 {  // Some messages linger for a long time.
    carrier.deliver(ticket)
  }
}

// A latest member has the start of a circuit's orders, as far as the center lists, or one more.
fn expect_orders_kept(carrier: Carrier, orders: Orders) {
  for circuit, customers in orders {
    listed = carrier.center.circuits.get(circuit)
    done = if listed is some(name) {
      1 + (customers.find(name) else panic("nobody asked"))
    } else {
      0
    }

    config = carrier.cluster.ledger.official[circuit % carrier.cluster.layout.chains]
    for id in config.members {
      replica = carrier.cluster.servers[id].replica else continue
      if replica.config != config { continue }

      stored = replica.log.filter_map(entry => {
        if entry is :assign(write) and write.circuit == circuit {
          copy write.customer
        } else {
          none
        }
      })

      expect done <= stored.size <= done + 1 and stored == customers[..stored.size]
    }
  }
}

fn hostile_run(layout: Layout, seed: Int, steps: Size) -> Carrier {
  var carrier = Carrier(layout), orders: Orders = Map(), rng = random.new(seed)
  for _ in 0..steps {
    hostile_step(edit carrier, edit orders, edit rng)
    expect_orders_kept(carrier, orders)
  }

  carrier
}

test "no schedule loses, repeats or swaps a circuit's writes" (layout: SmallLayout, seed: Int) {
  set_time_limit(120s)
  _ = hostile_run(layout, seed, 1500)
}

test "hostile runs do reassign circuits, and repair chains" {
  runs = [1, 2, 3, 4].map(seed => hostile_run(Layout { members: 2, spares: 1 }, seed, 6000))
  expect runs.any(run => run.center.acknowledged >= 20 and run.cluster.ledger.repairs.size >= 3)
}

// A hostile network with no notion of time, and an observer that knows only the spec's rules.
import random
import ./protocol { Config, ConfigId, Entry, Receipt }
import ./samples { SmallLayout, sample_write }

type Observer {
  configs: Map<ConfigId, Config> = Map(),
  receipts: List<Receipt> = [],
  frozen_logs: Map<(ServerId, ConfigId), List<Entry>> = Map(),
}

fn Observer.see_config(edit self, config: Config) {
  // Each configuration has at most one successor.
  expect @configs.get_or_insert(config.id, config) == config
}

fn Observer.see_message(edit self, cluster: Cluster, packet: Packet) {
  match packet.envelope.message {
    :acknowledged(receipt) => @receipts.push_unique(receipt)
    :announce(config) => {
      if config.id.epoch > 0 and not @configs.has(config.id) {
        // The first word of a successor comes from the chain before it, which has it on record.
        :server(id) = packet.from else panic("the center announces nothing")
        expect (id.chain + 1) % cluster.layout.chains == config.id.chain
        expect cluster.servers[id].replica is some(replica) and replica.log.has(:appoint(config))
      }

      @see_config(config)
    }
    else => {}
  }
}

fn Observer.see_servers(edit self, cluster: Cluster) {
  for id, server in cluster.servers {
    replica = server.replica else continue
    own = replica.config.id
    expect own.epoch == 0 or @configs.has(own)
    @see_config(replica.config)

    // A frozen server never accepts another write under its old configuration.
    if replica.is_frozen or @frozen_logs.has((id, own)) {
      expect @frozen_logs.get_or_insert((id, own), replica.log) == replica.log
    }

    // A successor inherits every acknowledged write.
    for receipt in @receipts {
      if receipt.config.chain == own.chain and receipt.config.epoch <= own.epoch {
        expect replica.log.get(receipt.index) == :assign(receipt.write)
      }
    }
  }
}

fn hostile_step(edit cluster: Cluster, edit rng: random.Rng, write_id: Size) {
  ids = cluster.servers.keys()
  id = ids[rng.below(ids.size)]
  tickets = cluster.in_flight.keys()
  if rng.below(tickets.size + 2) < 2 {
    next = cluster.ledger.official[cluster.layout.next(id.chain)].id
    match rng.below(42) {
      0 => cluster.order(id, :suspect(ids[rng.below(ids.size)]))
      1 => cluster.order(id, :restart)
      2..=14 => cluster.submit(id, sample_write(write_id))
      15 => cluster.order(id, :refill(next))
      16 => cluster.order(id, :call_off(next))
      else => cluster.beat(id)
    }

    return
  }

  ticket = tickets[rng.below(tickets.size)]
  if rng.below(10) == 0 {
    cluster.duplicate(ticket)
  } else if rng.below(10) == 0 or cluster.in_flight[ticket].envelope.to is :center {
    cluster.remove(ticket)
  } else if ticket % 16 != 0 or rng.below(30) == 0 {  // Some messages linger for a long time.
    cluster.deliver(ticket)
  }
}

fn hostile_run(layout: Layout, seed: Int, steps: Size) -> Observer {
  var cluster = Cluster(layout), rng = random.new(seed), observer = Observer {}
  for step in 0..steps {
    first_new = cluster.next_ticket
    hostile_step(edit cluster, edit rng, step / 20)
    for ticket in first_new..cluster.next_ticket {
      observer.see_message(cluster, cluster.in_flight[ticket])
    }

    observer.see_servers(cluster)
  }

  observer
}

type TinyLayout = SmallLayout where it.chains <= 3

test "no schedule breaks a safety rule" (layout: TinyLayout, seed: Int) {
  _ = hostile_run(layout, seed, 1500)
}

test "hostile runs do reach later epochs, and writes that are acknowledged there" {
  runs = [1, 2, 3, 4].map(seed => hostile_run(Layout { members: 2, spares: 1 }, seed, 12_000))
  expect runs.any(run => run.receipts.any(receipt => receipt.config.epoch >= 2))
}

// The rules that tie what the center was asked for to the servers' logs, and their proof.
//
// The center sends a circuit's next write only once the last is acknowledged. So when a receipt
// arrives, no later write of its circuit can be ahead of it in the log, and since that part of the
// log is committed, none ever will be.
import ./center { Center }
import ./cluster { Cluster, sends_no_write }
import ./history { History, extends, is_inherited, is_official }
import ./protocol { Entry, Message, Receipt, ServerId, Write }
import ./replica { Replica }
import ./requests { Request, answers, is_due, is_open, is_requested }
import ./tracking { is_true, tracks_replica }
import ./writes { is_clean }

// The replica is of the latest configuration of the chain that stores this circuit.
pub spec fn stores(cluster: Cluster, replica: Replica, circuit: Size) -> Bool {
  cluster.ledger.official.get(cluster.layout.home_of(circuit)) == replica.config
}

// The log has every acknowledged write of the circuit. It has no write that wasn't asked for, and
// none that's ahead of an earlier one of the circuit.
pub spec fn keeps_circuit(log: [Entry], requests: [Request], circuit: Size) -> Bool {
  (every request in requests {
    if request.write.circuit == circuit and request.receipt is not none {
      log.has(:assign(request.write))
    }
  })
    and every i, entry in log {
      if entry is :assign(write) and write.circuit == circuit {
        is_requested(requests, write) and every j in 0..i {
          if log[j] is :assign(other) and other.circuit == circuit { other.id < write.id }
        }
      }
    }
}

pub spec fn keeps_requests(cluster: Cluster, center: Center) -> Bool {
  every _, server in cluster.servers {
    every circuit: Size {
      if server.replica is some(replica) and stores(cluster, replica, circuit) {
        keeps_circuit(replica.log, center.requests, circuit)
      }
    }
  }
}

// The log gives the circuit to this customer, and after that has no acknowledged write of it.
pub spec fn gives(log: [Entry], requests: [Request], circuit: Size, customer: Text) -> Bool {
  any i, entry in log {
    entry is :assign(write)
      and write.circuit == circuit
      and write.customer == customer
      and every j in i + 1..log.size {
        if log[j] is :assign(later) and later.circuit == circuit { is_open(requests, later) }
      }
  }
}

pub spec fn lists_what_is_stored(cluster: Cluster, center: Center) -> Bool {
  every circuit, customer in center.circuits {
    every _, server in cluster.servers {
      if server.replica is some(replica) and stores(cluster, replica, circuit) {
        gives(replica.log, center.requests, circuit, customer)
      }
    }
  }
}

// The write is the last of its circuit in the log.
pub spec fn ends_with(log: [Entry], write: Write) -> Bool {
  any i, entry in log {
    entry == :assign(write) and every j in i + 1..log.size {
      if log[j] is :assign(later) { later.circuit != write.circuit }
    }
  }
}

// The write is acknowledged, and nothing has been asked of its circuit since.
pub spec fn is_final(requests: [Request], write: Write) -> Bool {
  is_requested(requests, write)
    and not is_open(requests, write)
    and every later in write.id + 1..requests.size {
      requests[later].write.circuit != write.circuit
    }
}

pub spec fn ends_with_last_customer(cluster: Cluster, center: Center) -> Bool {
  every write: Write {
    if is_final(center.requests, write) {
      center.circuits.get(write.circuit) == write.customer and every _, server in cluster.servers {
        if server.replica is some(replica) and stores(cluster, replica, write.circuit) {
          ends_with(replica.log, write)
        }
      }
    }
  }
}

// No later write of its circuit is ahead of this one.
spec fn is_in_turn(history: History, receipt: Receipt) -> Bool {
  history.eras.get(receipt.config) is some(era)
    and receipt.index < era.log.size
    and every i in 0..receipt.index {
      if era.log[i] is :assign(other) and other.circuit == receipt.write.circuit {
        other.id < receipt.write.id
      }
    }
}

// The invariant that the rules follow from.
pub spec fn are_in_step(cluster: Cluster, requests: [Request]) -> Bool {
  (every write: Write {
    if cluster.sent.has(:write(write)) { is_due(requests, write) }
  })
    and every request in requests {
      if request.receipt is some(receipt) {
        cluster.sent.has(:acknowledged(receipt)) and is_in_turn(cluster.history, receipt)
      }
    }
}

pub proof fn history_goes_on(before: Cluster, after: Cluster, requests: [Request]) {
  require are_in_step(before, requests), extends(before.history, after.history)
  require before.sent.is_prefix_of(after.sent), sends_no_write(before.sent, after.sent)
  claim are_in_step(after, requests)
}

// A later write of the circuit wasn't due until this receipt came, so it's in no log yet.
pub proof fn receipt_keeps_step(
  cluster: Cluster,
  before: [Request],
  after: [Request],
  message: Message,
) {
  require are_in_step(cluster, before), answers(before, after), cluster.sent.has(message)
  require every id, request in after {
    request == before[id]
      or (message is :acknowledged(receipt)
        and request.receipt == receipt
        and receipt.write == request.write
        and receipt.write.id == id)
  }

  claim are_in_step(cluster, after)
}

// The latest configuration has inherited the log as far as any receipt.
proof fn holds_in_turn(cluster: Cluster, replica: Replica, receipt: Receipt, id: ServerId) {
  require tracks_replica(cluster.history, id, replica),
    cluster.ledger.official.get(receipt.config.chain) == replica.config
  require cluster.sent.has(:acknowledged(receipt)), is_in_turn(cluster.history, receipt)
  claim replica.log.get(receipt.index) == :assign(receipt.write)
  claim every i in 0..receipt.index {
    if replica.log[i] is :assign(other) and other.circuit == receipt.write.circuit {
      other.id < receipt.write.id
    }
  }

  history = cluster.history
  prove is_true(history, :acknowledged(receipt))
  prove is_official(history, history.eras[receipt.config].config)
  prove every i in 0..=receipt.index {
    replica.log.get(i) == history.eras[receipt.config].log[i]
  } by {
    is_inherited(history, receipt.config, replica.config.id, i)
  }
}

proof fn circuit_is_kept(
  cluster: Cluster,
  center: Center,
  id: ServerId,
  replica: Replica,
  circuit: Size,
) {
  require center.layout == cluster.layout, are_in_step(cluster, center.requests)
  require cluster.servers.get(id) is some(server) and identical(server.replica, some(replica))
  require stores(cluster, replica, circuit)
  claim keeps_circuit(replica.log, center.requests, circuit)

  prove is_clean(replica.log, cluster.sent)
  prove every request in center.requests {
    if request.write.circuit == circuit and request.receipt is some(receipt) {
      replica.log.get(receipt.index) == :assign(request.write) and every i in 0..receipt.index {
        if replica.log[i] is :assign(other) and other.circuit == circuit {
          other.id < request.write.id
        }
      }
    }
  } by {
    if request.receipt is some(receipt) { holds_in_turn(cluster, replica, receipt, id) }
  }
}

proof fn kept_circuit_gives(log: [Entry], center: Center, circuit: Size) {
  require keeps_circuit(log, center.requests, circuit)
  claim if center.circuits.get(circuit) is some(customer) {
    gives(log, center.requests, circuit, customer)
  }
}

proof fn kept_circuit_ends(log: [Entry], center: Center, write: Write) {
  require keeps_circuit(log, center.requests, write.circuit), is_final(center.requests, write)
  claim ends_with(log, write)
}

pub proof fn circuits_follow(cluster: Cluster, center: Center) {
  require center.layout == cluster.layout, are_in_step(cluster, center.requests)
  claim keeps_requests(cluster, center)
  claim lists_what_is_stored(cluster, center)
  claim ends_with_last_customer(cluster, center)

  prove every id, server in cluster.servers {
    every circuit: Size {
      if server.replica is some(replica) and stores(cluster, replica, circuit) {
        keeps_circuit(replica.log, center.requests, circuit)
      }
    }
  } by {
    if server.replica is some(replica) { circuit_is_kept(cluster, center, id, replica, circuit) }
  }

  prove every circuit, customer in center.circuits {
    every _, server in cluster.servers {
      if server.replica is some(replica) and stores(cluster, replica, circuit) {
        gives(replica.log, center.requests, circuit, customer)
      }
    }
  } by {
    if server.replica is some(replica) { kept_circuit_gives(replica.log, center, circuit) }
  }

  prove every write: Write {
    if is_final(center.requests, write) { center.circuits.get(write.circuit) == write.customer }
  }

  prove every write: Write {
    every _, server in cluster.servers {
      if is_final(center.requests, write)
          and server.replica is some(replica)
          and stores(cluster, replica, write.circuit) {
        ends_with(replica.log, write)
      }
    }
  } by {
    if server.replica is some(replica) { kept_circuit_ends(replica.log, center, write) }
  }
}

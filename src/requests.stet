// What the operations center has been asked for, and what it has heard back. These are definitions
// for claims: the center itself forgets a write once it's acknowledged.
import ./protocol { Layout, Receipt, Write }

pub data Request { write: Write, receipt: Receipt? = none }

pub spec fn is_requested(requests: [Request], write: Write) -> Bool {
  requests.get(write.id) is some(request) and request.write == write
}

pub spec fn is_open(requests: [Request], write: Write) -> Bool {
  is_requested(requests, write) and requests[write.id].receipt is none
}

// The write may be sent, since all the earlier ones of its circuit have been acknowledged.
pub spec fn is_due(requests: [Request], write: Write) -> Bool {
  is_requested(requests, write) and every id in 0..write.id {
    if requests[id].write.circuit == write.circuit { requests[id].receipt is not none }
  }
}

// A receipt is for its own write, comes from that circuit's chain, and doesn't come out of turn.
pub spec fn is_well_formed(layout: Layout, requests: [Request]) -> Bool {
  every id, request in requests {
    request.write.id == id
      and if request.receipt is some(receipt) {
        receipt.write == request.write
          and receipt.config.chain == layout.home_of(request.write.circuit)
          and is_due(requests, request.write)
      }
  }
}

// The same writes, of which some more may have been acknowledged.
pub spec fn answers(before: [Request], after: [Request]) -> Bool {
  after.size == before.size and every id, request in before {
    after[id].write == request.write
      and if request.receipt is not none { after[id].receipt == request.receipt }
  }
}

pub spec fn is_last_acknowledged(requests: [Request], id: Int) -> Bool {
  requests.get(id) is some(request)
    and request.receipt is not none
    and every later in id + 1..requests.size {
      if requests[later].write.circuit == request.write.circuit { requests[later].receipt is none }
    }
}

pub spec fn lists_circuits(circuits: Map<Size, Text>, requests: [Request]) -> Bool {
  (every request in requests {
    if request.receipt is not none { circuits.has(request.write.circuit) }
  })
    and every circuit, customer in circuits {
      any id, request in requests {
        request.write.circuit == circuit
          and request.write.customer == customer
          and is_last_acknowledged(requests, id)
      }
    }
}

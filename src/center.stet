// The operations center: the client that sends circuit assignments to the chains.
import ./protocol { Chain, Config, Layout, Message, Receipt, ServerId, Write }
import ./requests { Request, answers, is_due, is_open, is_well_formed, lists_circuits }

// How many writes one chain may have unacknowledged. The rest wait their turn.
const window = 16

pub data Submission { head: ServerId, write: Write }

// The center's dealings with one chain.
type Line { config: Config, sent: List<Write> = [], waiting: Deque<Write> = Deque() }

pub type Center {
  pub readonly layout: Layout,
  lines: List<Line>,
  pub readonly requested: Size = 0,
  pub readonly acknowledged: Size = 0,
  // Each circuit's customer, going by the writes that have been acknowledged.
  pub readonly circuits: Map<Size, Text> = Map(),
  // Every write that it has been asked for, by id.
  pub readonly requests: ProofOnly<List<Request>> = proof_only([]),
}
  claim @requested == @requests.size
  claim @acknowledged == @requests.count(request => request.receipt is not none)
  claim is_well_formed(@layout, @requests)

  // The circuits are those with an acknowledged write, and each has the customer of its latest.
  claim lists_circuits(@circuits, @requests)

  // The lines hold just the writes that are still unacknowledged.
  claim @lines.size == @layout.chains
  claim every chain, line in @lines {
    is_in_order(line) and holds_open(@layout, @requests, chain, line)
  }

  claim every method except [assign] { answers(old @requests, @requests) }

// Writes go out in the order that they were asked for, and one for each circuit at a time.
spec fn is_in_order(line: Line) -> Bool {
  waiting = line.waiting.items()
  (every i, write in line.sent {
    every j in 0..i { line.sent[j].circuit != write.circuit }
  })
    and every i, write in waiting {
      (every j in 0..i { waiting[j].id < write.id })
        and every out in line.sent { out.id < write.id }
    }
}

spec fn holds(line: Line, write: Write) -> Bool {
  line.sent.has(write) or line.waiting.items().has(write)
}

spec fn holds_open(layout: Layout, requests: [Request], chain: Int, line: Line) -> Bool {
  every write: Write {
    holds(line, write) == (is_open(requests, write) and layout.home_of(write.circuit) == chain)
  }
}

// An earlier write of the same circuit can't be out or waiting, so it has been acknowledged.
proof fn sent_are_due(layout: Layout, requests: [Request], chain: Int, line: Line) {
  require is_well_formed(layout, requests),
    is_in_order(line),
    holds_open(layout, requests, chain, line)
  claim every write in line.sent { is_due(requests, write) }
}

pub spec fn are_due(requests: [Request], submissions: [Submission]) -> Bool {
  every submission in submissions { is_due(requests, submission.write) }
}

pub fn Center.new(layout: Layout) -> Center {
  lines = List.filled_by(layout.chains, chain => Line { config: layout.first_config(chain) })
  Center { layout, lines }
}

pub fn Center.assign(edit self, circuit: Size, customer: Str) -> List<Submission> {
  claim @requests
    == old @requests + [Request { write: Write { id: old @requested, circuit, customer } }]
  claim are_due(@requests, result)

  write = Write { id: @requested, circuit, customer }
  @requests = proof_only(@requests + [Request { write }])
  @requested += 1

  chain = @layout.home_of(circuit)
  edit line = @lines[chain]
  line.waiting.push_back(write)
  submissions = line.send_waiting()
  proof sent_are_due(@layout, @requests, chain, line)
  submissions
}

pub fn Center.receive(edit self, message: Message) -> List<Submission> {
  // A request gets a receipt only from a message that carries it.
  claim every id, request in @requests {
    request == (old @requests)[id]
      or (message is :acknowledged(receipt) and request.receipt == receipt)
  }

  claim are_due(@requests, result)

  if message is :announce(config) {
    edit line = @lines[config.id.chain]
    if config.id.epoch > line.config.id.epoch { line.config = config }
  } else if message is :acknowledged(receipt) {
    return @accept(receipt)
  }

  []
}

fn Center.accept(edit self, receipt: Receipt) -> List<Submission> {
  claim every id, request in @requests {
    request == (old @requests)[id] or request.receipt == receipt
  }

  claim are_due(@requests, result)

  write = receipt.write
  edit line = @lines[receipt.config.chain]
  index = line.sent.find(write) else return []  // It's a repeat.
  proof sent_are_due(@layout, @requests, receipt.config.chain, line)
  prove holds(line, write)
  line.sent.remove(index)
  @acknowledged += 1
  @circuits[write.circuit] = write.customer
  @requests = proof_only(@requests.with_item_at(write.id, Request { write, receipt }))

  prove is_well_formed(@layout, @requests)
  prove is_in_order(line) and holds_open(@layout, @requests, receipt.config.chain, line)
  submissions = line.send_waiting()
  proof sent_are_due(@layout, @requests, receipt.config.chain, line)
  submissions
}

// Retries every write that's still unacknowledged, at the latest head that it has heard of.
pub fn Center.beat(self) -> List<Submission> {
  claim are_due(@requests, result)

  @lines.flat_map(line => line.sent.map(write => line.submission(write)))
}

pub fn Center.unacknowledged(self, chain: Chain) -> Int {
  @lines[chain].sent.size + @lines[chain].waiting.size
}

// A circuit has one write out at a time, or the network could swap two of them.
fn Line.send_waiting(edit self) -> List<Submission> {
  proved require is_in_order(self)
  claim is_in_order(self) and every write: Write { holds(self, write) == holds(old self, write) }
  claim every submission in result { @sent.has(submission.write) }

  var submissions = List<Submission>()
  while @sent.size < window and @waiting.first() is some(write) {
    if @sent.any(other => other.circuit == write.circuit) { break }
    submissions.push(@submission(write))
    @sent.push(write)
    _ = @waiting.pop_front()
  }

  submissions
}

fn Line.submission(self, write: Write) -> Submission {
  Submission { head: @config.members[0], write }
}

// The operations center: the client that sends circuit assignments to the chains.
import ./protocol { Chain, Config, Layout, Message, ServerId, Write }

// How many writes one chain may have unacknowledged. The rest wait their turn.
const window = 16

pub data Submission { head: ServerId, write: Write }

// The center's dealings with one chain.
type Line { config: Config, sent: List<Write> = [], waiting: Deque<Write> = Deque() }

pub type Center {
  layout: Layout,
  lines: List<Line>,
  pub readonly requested: Size = 0,
  pub readonly acknowledged: Size = 0,
  // Each circuit's customer, going by the writes that have been acknowledged.
  pub readonly circuits: Map<Size, Text> = Map(),
}

pub fn Center.new(layout: Layout) -> Center {
  lines = List.filled_by(layout.chains, chain => Line { config: layout.first_config(chain) })
  Center { layout, lines }
}

pub fn Center.assign(edit self, circuit: Size, customer: Str) -> List<Submission> {
  edit line = @lines[@layout.home_of(circuit)]
  line.waiting.push_back(Write { id: @requested, circuit, customer })
  @requested += 1
  line.send_waiting()
}

pub fn Center.receive(edit self, message: Message) -> List<Submission> {
  if message is :announce(config) {
    edit line = @lines[config.id.chain]
    if config.id.epoch > line.config.id.epoch { line.config = config }
  } else if message is :acknowledged(receipt) {
    edit line = @lines[receipt.config.chain]
    index = line.sent.find(receipt.write) else return []  // It's a repeat.
    line.sent.remove(index)
    @acknowledged += 1
    @circuits[receipt.write.circuit] = receipt.write.customer
    return line.send_waiting()
  }

  []
}

// Retries every write that's still unacknowledged, at the latest head that it has heard of.
pub fn Center.beat(self) -> List<Submission> {
  @lines.flat_map(line => line.sent.map(write => line.submission(write)))
}

pub fn Center.unacknowledged(self, chain: Chain) -> Int {
  @lines[chain].sent.size + @lines[chain].waiting.size
}

// A circuit has one write out at a time, or the network could swap two of them.
fn Line.send_waiting(edit self) -> List<Submission> {
  var submissions = List<Submission>()
  while @sent.size < window and @waiting.first() is some(write) {
    if @sent.any(other => other.circuit == write.circuit) { break }
    submissions.push(@submission(write))
    @sent.push(write)
    _ = @waiting.pop_front()
  }

  submissions
}

fn Line.submission(self, write: Write) -> Submission {
  Submission { head: @config.members[0], write }
}

// The names, log entries and messages that all nodes share.

// Chains are named by letters, from A to Z.
pub const max_chains = 26

pub type Chain = Int where 0 <= it < max_chains

// A server belongs to one chain's pool for life, as a member or as a spare.
pub data ServerId { chain: Chain, number: Size }

// A chain's first configuration has epoch 0, and each successor has the next epoch.
pub data ConfigId { chain: Chain, epoch: Size }

pub type Members = List<ServerId> where it.size > 0

pub data Config {
  id: ConfigId,
  members: Members,  // From head to tail.
  inherited: Size,   // How many entries of its predecessor's log it starts with.
}

// The id tells a retry from a new write.
pub data Write { id: Int, circuit: Size, customer: Text }

// A chain's log holds its own circuits, and the official member lists of the next chain.
pub type Entry = assign(Write) | appoint(Config)

// The entries of a log from `start` on, for the member at `position`.
pub data Batch { config: ConfigId, position: Size, start: Size, entries: List<Entry> }

// Says that every member of `config` holds `write`, at `index` in its log.
pub data Receipt { config: ConfigId, index: Size, write: Write }

pub type Message =
  | write(Write)                      // From the operations center to a head.
  | forward(Batch)                    // From each member to the next.
  | committed(ConfigId, count: Size)  // From the tail to the head.
  | acknowledged(Receipt)             // To the operations center.

pub type Address = server(ServerId) | center
pub data Envelope { to: Address, message: Message }

pub fn chain_name(chain: Chain) -> Text { "{Char(u8('A' + chain))}" }

pub ServerId is Shown {
  fn text(self) -> Text { "{chain_name(@chain).lower_ascii()}{@number + 1}" }
}

pub ConfigId is Shown {
  fn text(self) -> Text { "{chain_name(@chain)}.{@epoch}" }
}

pub fn server_names(servers: [ServerId]) -> Text { servers.map(id => "{id}").join(" ") }

pub Config is Shown {
  fn text(self) -> Text { "{@id} [{server_names(@members)}]" }
}

test "a configuration is shown with its members, from head to tail" {
  members: Members = [ServerId { chain: 1, number: 3 }, ServerId { chain: 1, number: 0 }]
  config = Config { id: ConfigId { chain: 1, epoch: 2 }, members, inherited: 1 }
  expect "{config}" == "B.2 [b4 b1]"
}

// The names, log entries and messages that all nodes share.

// Chains are named by letters, from A to Z.
pub const max_chains = 26

pub type Chain = Int where 0 <= it < max_chains

// A server belongs to one chain's pool for life, as a member or as a spare.
pub data ServerId { chain: Chain, number: Size }

// A chain's first configuration has epoch 0, and each successor has the next epoch.
pub data ConfigId { chain: Chain, epoch: Size }

pub type Members = List<ServerId> where it.size > 0

pub data Config {
  id: ConfigId,
  members: Members,  // From head to tail.
  inherited: Size,   // How many entries of its predecessor's log it starts with.
}

// The id tells a retry from a new write.
pub data Write { id: Int, circuit: Size, customer: Text }

// A chain's log holds its own circuits, and the official member lists of the next chain.
pub type Entry = assign(Write) | appoint(Config)

// The entries of a log from `start` on, for the member at `position`.
pub data Batch { config: ConfigId, position: Size, start: Size, entries: List<Entry> }

// Says that every member of `config` holds `write`, at `index` in its log.
pub data Receipt { config: ConfigId, index: Size, write: Write }

// The whole log of a frozen member of `config`.
pub data Snapshot { config: Config, log: List<Entry> }

// A chain's manager is the head of the chain before it in the ring.
pub type Message =
  | write(Write)                          // From the operations center to a head.
  | forward(Batch)                        // From each member to the next.
  | committed(ConfigId, count: Size)      // From the tail to the head.
  | acknowledged(Receipt)                 // To the operations center.
  | announce(Config)                      // Names a configuration that has been committed.
  | status(frozen: ConfigId?)             // The answer to an announcement or a freeze.
  | freeze(ConfigId)                      // From a manager to the members that it's replacing.
  | send_copy(ConfigId, to: Members)      // From a manager to one frozen member.
  | snapshot(Snapshot, manager: Address)  // From that member to each proposed one.
  | copied(ConfigId, size: Size)          // From each of those to the manager.

pub type Address = server(ServerId) | center
pub data Envelope { to: Address, message: Message }

pub fn ConfigId.successor(self) -> ConfigId { ConfigId { chain: @chain, epoch: @epoch + 1 } }

pub fn ConfigId.predecessor(self) -> ConfigId { ConfigId { chain: @chain, epoch: @epoch - 1 } }

pub fn to_server(id: ServerId, take message: Message) -> Envelope {
  Envelope { to: :server(id), message }
}

// The shape of the ring. Each chain has a pool of servers of its own.
pub data Layout { chains: ChainCount = 3, members: MemberCount = 3, spares: SpareCount = 2 }

pub type ChainCount = Int where 2 <= it <= max_chains
pub type MemberCount = Int where 1 <= it <= 99
pub type SpareCount = Int where 0 <= it <= 99

// The chain whose member list `chain` keeps.
pub fn Layout.next(self, chain: Chain) -> Chain {
  // The proofs of the ring use this function too, so it needs a claim of its own.
  claim if chain < @chains { result == (chain + 1) % @chains }

  if chain + 1 >= @chains { 0 } else { chain + 1 }
}

// The chain that keeps the member list of `chain`.
pub fn Layout.previous(self, chain: Chain) -> Chain {
  claim if chain < @chains { result < @chains and @next(result) == chain }

  if chain == 0 { @chains - 1 } else { chain - 1 }
}

// The chain that stores a circuit.
pub fn Layout.home_of(self, circuit: Size) -> Chain {
  // The proofs about circuits use this function too.
  claim result < @chains and (circuit - result) % @chains == 0

  circuit % @chains
}

pub fn Layout.pool(self, chain: Chain) -> List<ServerId> {
  List.filled_by(@members + @spares, number => ServerId { chain, number })
}

// The servers of its chain's pool that aren't its members.
pub fn Layout.spares_of(self, config: Config) -> List<ServerId> {
  @pool(config.id.chain).filter(id => not config.members.has(id))
}

pub fn Layout.first_config(self, chain: Chain) -> Config {
  members = List.filled_by(@members, number => ServerId { chain, number })
  Config { id: ConfigId { chain, epoch: 0 }, members, inherited: 1 }
}

pub fn Layout.first_log(self, chain: Chain) -> List<Entry> {
  [:appoint(@first_config(@next(chain)))]
}

pub fn chain_name(chain: Chain) -> Text { "{Char(u8('A' + chain))}" }

pub ServerId is Shown {
  fn text(self) -> Text { "{chain_name(@chain).lower_ascii()}{@number + 1}" }
}

pub ConfigId is Shown {
  fn text(self) -> Text { "{chain_name(@chain)}.{@epoch}" }
}

pub fn server_names(servers: [ServerId]) -> Text { servers.map(id => "{id}").join(" ") }

pub Config is Shown {
  fn text(self) -> Text { "{@id} [{server_names(@members)}]" }
}

test "a configuration is shown with its members, from head to tail" {
  members: Members = [ServerId { chain: 1, number: 3 }, ServerId { chain: 1, number: 0 }]
  config = Config { id: ConfigId { chain: 1, epoch: 2 }, members, inherited: 1 }
  expect "{config}" == "B.2 [b4 b1]"
}

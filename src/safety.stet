// The rules of the whole ring, stated over the real servers and every message ever sent, and their
// proof from the history.
import ./conduct { config_in, may_send, may_step }
import ./history {
  Era, History, extends, fresh_era, is_inherited, is_official, is_sound, one_config_per_epoch,
}
import ./protocol { Config, ConfigId, Envelope, Layout, Message, Receipt, ServerId }
import ./server { Input, Server }
import ./tracking {
  is_true, is_true_input, recorded, said_is_true, stays_true, step_is_sound, tracks,
}

// A server belongs to this configuration, or some message has given it as a chain's members.
pub spec fn is_in_use(servers: Map<ServerId, Server>, sent: [Message], config: Config) -> Bool {
  (any _, server in servers { server.replica is some(replica) and replica.config == config })
    or any message in sent { config_in(message) == config }
}

// A successor has the next epoch, so no configuration has two successors.
pub spec fn never_forks(servers: Map<ServerId, Server>, sent: [Message]) -> Bool {
  every a: Config {
    every b: Config {
      if is_in_use(servers, sent, a) and is_in_use(servers, sent, b) and a.id == b.id { a == b }
    }
  }
}

// The server is in the configuration that gave the receipt, or a later one.
pub spec fn is_heir(server: Server, receipt: Receipt) -> Bool {
  server.replica is some(replica)
    and replica.config.id.chain == receipt.config.chain
    and replica.config.id.epoch >= receipt.config.epoch
}

// If the server is an heir, it has the write.
pub spec fn honors(server: Server, receipt: Receipt) -> Bool {
  if is_heir(server, receipt) and server.replica is some(replica) {
    replica.log.get(receipt.index) == :assign(receipt.write)
  }
}

pub spec fn loses_no_write(servers: Map<ServerId, Server>, sent: [Message]) -> Bool {
  every message in sent {
    if message is :acknowledged(receipt) {
      every _, server in servers { honors(server, receipt) }
    }
  }
}

// Every receipt has an heir, so its write is in at least one log at all times.
pub spec fn has_heirs(servers: Map<ServerId, Server>, sent: [Message]) -> Bool {
  every message in sent {
    if message is :acknowledged(receipt) {
      any _, server in servers { is_heir(server, receipt) }
    }
  }
}

pub proof fn heirs_remain(
  before: Map<ServerId, Server>,
  after: Map<ServerId, Server>,
  history: History,
  sent: [Message],
  id: ServerId,
  input: Input,
  mail: [Envelope],
) {
  require has_heirs(before, sent), before.has(id), after.has(id), tracks(history, before[id])
  require every other, server in before { other == id or identical(after.get(other), some(server)) }
  require may_step(before[id], after[id], input), may_send(after[id], input, mail)
  claim has_heirs(after, sent + messages_in(mail))
}

pub spec fn is_all_authorized(
  history: History,
  servers: Map<ServerId, Server>,
  sent: [Message],
) -> Bool {
  every config: Config {
    if is_in_use(servers, sent, config) { is_official(history, config) }
  }
}

// The invariant that the rules follow from.
pub spec fn is_history_of(
  history: History,
  servers: Map<ServerId, Server>,
  sent: [Message],
) -> Bool {
  is_sound(history)
    and (every id, server in servers { server.id == id and tracks(history, server) })
    and every message in sent { is_true(history, message) }
}

proof fn receipt_is_honored(history: History, server: Server, receipt: Receipt) {
  require is_sound(history), tracks(history, server), is_true(history, :acknowledged(receipt))
  claim honors(server, receipt)

  // A receipt is for a committed entry, and every later era has those.
  if server.replica is some(replica)
      and replica.config.id.chain == receipt.config.chain
      and replica.config.id.epoch >= receipt.config.epoch {
    is_inherited(history, receipt.config, replica.config.id, receipt.index)
  }
}

pub proof fn rules_follow(history: History, servers: Map<ServerId, Server>, sent: [Message]) {
  require is_history_of(history, servers, sent)
  claim is_all_authorized(history, servers, sent)
  claim never_forks(servers, sent)
  claim loses_no_write(servers, sent)

  // All that are in use are official, and only one is official for each epoch.
  prove every a: Config {
    every b: Config {
      if is_official(history, a) and is_official(history, b) and a.id == b.id { a == b }
    }
  } by {
    // The chain before it has committed both, and its log names each epoch once.
    one_config_per_epoch(history, a, b)
  }

  prove every message in sent {
    every _, server in servers {
      if message is :acknowledged(receipt) { honors(server, receipt) }
    }
  } by {
    if message is :acknowledged(receipt) { receipt_is_honored(history, server, receipt) }
  }
}

pub spec fn messages_in(mail: [Envelope]) -> [Message] { mail.map(envelope => envelope.message) }

// One server takes a step, and the others stay as they were.
pub proof fn step_keeps_history(
  history: History,
  before: Map<ServerId, Server>,
  after: Map<ServerId, Server>,
  sent: [Message],
  id: ServerId,
  input: Input,
  mail: [Envelope],
) {
  require is_history_of(history, before, sent), before.has(id), after.has(id)
  require every other, server in after { other == id or identical(before.get(other), some(server)) }
  require if input is :message(_, message) { sent.has(message) }
  require may_step(before[id], after[id], input), may_send(after[id], input, mail)
  claim is_history_of(recorded(history, before[id], after[id]), after, sent + messages_in(mail))
  claim extends(history, recorded(history, before[id], after[id]))

  later = recorded(history, before[id], after[id])
  step_is_sound(history, before[id], after[id], input)
  prove every message in sent { is_true(later, message) } by { stays_true(history, later, message) }
  prove every envelope in mail { is_true(later, envelope.message) } by {
    said_is_true(later, after[id], input, envelope.message)
  }
}

// The first eras of this many chains.
spec fn first_eras(layout: Layout, chains: Int) -> SpecMap<ConfigId, Era> {
  decreases chains
  claim if chains <= layout.chains {
    every id: ConfigId {
      if id.epoch == 0 and id.chain < chains {
        identical(
          result.get(id),
          some(fresh_era(layout.first_config(id.chain), layout.first_log(id.chain))),
        )
      } else {
        not result.has(id)
      }
    }
  }

  if chains <= 0 or chains > layout.chains { return SpecMap<ConfigId, Era>() }
  config = layout.first_config(chains - 1)
  first_eras(layout, chains - 1)
    .with_entry(config.id, fresh_era(config, layout.first_log(chains - 1)))
}

pub spec fn first_history(layout: Layout) -> History {
  History { layout, eras: first_eras(layout, layout.chains) }
}

pub proof fn first_history_is_sound(layout: Layout) {
  claim is_sound(first_history(layout))

  history = first_history(layout)
  prove every id, era in history.eras { is_official(history, era.config) } by {
    manager = ConfigId {
      chain: if id.chain == 0 { layout.chains - 1 } else { id.chain - 1 },
      epoch: 0,
    }

    prove history.eras.has(manager) and history.eras[manager].log[0] == :appoint(era.config)
  }
}

pub spec fn is_new(server: Server, layout: Layout) -> Bool {
  server.id.chain < layout.chains
    and server.snapshot is none
    and if server.replica is some(replica) {
      replica.config == layout.first_config(server.id.chain)
        and replica.log == layout.first_log(server.id.chain)
        and replica.position == server.id.number
        and not replica.is_frozen
    }
}

pub proof fn new_server_is_tracked(layout: Layout, server: Server) {
  require is_new(server, layout)
  claim tracks(first_history(layout), server)
}

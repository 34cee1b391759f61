// What it means for a configuration to be committed, in terms of the real servers' logs, and the
// proof that the ledger has just those.
import ./cluster { Cluster }
import ./conduct { agree, may_step }
import ./history {
  History, commits, extends, hands_over, is_official, is_sound, official_is_grounded,
  one_config_per_epoch, stable, stays_official,
}
import ./ledger { Ledger, Repair, has_reached, notes }
import ./protocol { Config, ConfigId, Layout, Message, ServerId }
import ./safety { is_all_authorized, is_history_of, is_in_use }
import ./server { Input, Server }
import ./tracking { is_true_input, neighbor_is_official, recorded, tracks }

// The server is of the chain before, and has the configuration in the committed part of its log.
pub spec fn vouches_for(layout: Layout, server: Server, config: Config) -> Bool {
  layout.next(server.id.chain) == config.id.chain
    and server.replica is some(replica)
    and any i in 0..replica.committed { replica.log.get(i) == :appoint(config) }
}

pub spec fn is_committed(layout: Layout, servers: Map<ServerId, Server>, config: Config) -> Bool {
  (config.id.chain < layout.chains and config == layout.first_config(config.id.chain))
    or any _, server in servers { vouches_for(layout, server, config) }
}

pub spec fn is_latest(layout: Layout, servers: Map<ServerId, Server>, config: Config) -> Bool {
  is_committed(layout, servers, config) and every other: Config {
    if other.id.chain == config.id.chain and is_committed(layout, servers, other) {
      other == config or other.id.epoch < config.id.epoch
    }
  }
}

pub spec fn names_latest(
  layout: Layout,
  servers: Map<ServerId, Server>,
  official: [Config],
) -> Bool {
  official.size == layout.chains and every config in official { is_latest(layout, servers, config) }
}

// Each repair was committed by the server that it names, and no commit is left out.
pub spec fn lists_commits(
  layout: Layout,
  servers: Map<ServerId, Server>,
  repairs: [Repair],
) -> Bool {
  (every repair in repairs {
    is_committed(layout, servers, repair.replaced) and is_vouched(layout, servers, repair)
  })
    and every config: Config {
      if config.id.epoch > 0 and is_committed(layout, servers, config) {
        any repair in repairs { repair.successor == config }
      }
    }
}

pub spec fn uses_only_committed(
  layout: Layout,
  servers: Map<ServerId, Server>,
  sent: [Message],
) -> Bool {
  every config: Config {
    if is_in_use(servers, sent, config) { is_committed(layout, servers, config) }
  }
}

spec fn is_vouched(layout: Layout, servers: Map<ServerId, Server>, repair: Repair) -> Bool {
  servers.get(repair.by) is some(server) and vouches_for(layout, server, repair.successor)
}

// The invariant that these follow from.
pub spec fn is_ledger_of(ledger: Ledger, history: History, servers: Map<ServerId, Server>) -> Bool {
  ledger.official.size == history.layout.chains
    and (every chain in 0..history.layout.chains {
      is_official(history, history.layout.first_config(chain))
    })
    and (every config in ledger.official { is_official(history, config) })
    and (every repair in ledger.repairs {
      is_official(history, repair.replaced) and is_vouched(history.layout, servers, repair)
    })
    and every config: Config {
      if is_official(history, config) { has_reached(ledger.official, config.id) }
    }
}

proof fn vouched_is_official(history: History, server: Server, config: Config) {
  require is_sound(history), tracks(history, server), vouches_for(history.layout, server, config)
  claim is_official(history, config)
}

proof fn official_is_committed(
  ledger: Ledger,
  history: History,
  servers: Map<ServerId, Server>,
  sent: [Message],
  config: Config,
) {
  require is_history_of(history, servers, sent), is_ledger_of(ledger, history, servers)
  require is_official(history, config)
  claim is_committed(history.layout, servers, config)
  claim config.id.epoch == 0 or any repair in ledger.repairs { repair.successor == config }

  if config.id.epoch == 0 {
    one_config_per_epoch(history, config, history.layout.first_config(config.id.chain))
  } else if ledger.repairs.first_where(each => each.successor.id == config.id) is some(repair) {
    vouched_is_official(history, servers[repair.by], repair.successor)
    one_config_per_epoch(history, config, repair.successor)
  }
}

pub proof fn ledger_is_true(
  ledger: Ledger,
  history: History,
  servers: Map<ServerId, Server>,
  sent: [Message],
) {
  require is_history_of(history, servers, sent), is_ledger_of(ledger, history, servers)
  require is_all_authorized(history, servers, sent)
  claim names_latest(history.layout, servers, ledger.official)
  claim lists_commits(history.layout, servers, ledger.repairs)
  claim uses_only_committed(history.layout, servers, sent)

  layout = history.layout
  prove every config: Config {
    if is_official(history, config) {
      is_committed(layout, servers, config)
        and (config.id.epoch == 0 or any repair in ledger.repairs { repair.successor == config })
    }
  } by {
    official_is_committed(ledger, history, servers, sent, config)
  }

  prove every config: Config {
    every _, server in servers {
      if vouches_for(layout, server, config) { is_official(history, config) }
    }
  } by {
    vouched_is_official(history, server, config)
  }

  prove every config in ledger.official {
    every other: Config {
      if is_official(history, other) and other.id == config.id { other == config }
    }
  } by {
    one_config_per_epoch(history, config, other)
  }
}

// A configuration is proposed only once the one before it has begun, so the ledger skips none.
pub proof fn is_at_most_next(
  ledger: Ledger,
  history: History,
  later: History,
  servers: Map<ServerId, Server>,
  before: Server,
  after: Server,
  input: Input,
) {
  require is_sound(history), is_ledger_of(ledger, history, servers), tracks(history, before)
  require is_true_input(history, input), may_step(before, after, input)
  require identical(later, recorded(history, before, after)), is_sound(later), tracks(later, after)
  claim if after.replica is some(now) {
    is_official(later, now.neighbor)
      and now.neighbor.id.chain < ledger.official.size
      and now.neighbor.id.epoch <= ledger.official[now.neighbor.id.chain].id.epoch + 1
  }

  now = after.replica else return
  official_is_grounded(later, now.neighbor)
  if now.neighbor.id.epoch > 0 {
    previous = ConfigId { chain: now.neighbor.id.chain, epoch: now.neighbor.id.epoch - 1 }
    prove is_official(history, history.eras[previous].config)
  }
}

// Whatever a step commits, the server that took it knows at once.
proof fn commit_is_known(
  history: History,
  later: History,
  before: Server,
  after: Server,
  input: Input,
  config: Config,
) {
  require is_sound(history), tracks(history, before), may_step(before, after, input)
  require identical(later, recorded(history, before, after)), is_sound(later), tracks(later, after)
  require is_official(later, config), not is_official(history, config)
  claim after.replica is some(now)
    and now.neighbor.id.chain == config.id.chain
    and now.neighbor.id.epoch >= config.id.epoch

  now = after.replica else return
  era = later.eras[now.config.id]
  prove commits(era, :appoint(config))
  prove stable(era) == now.committed
}

// What a server knows to be committed is inherited by any configuration that it joins.
proof fn stays_vouched(
  history: History,
  later: History,
  before: Server,
  after: Server,
  input: Input,
  config: Config,
) {
  require is_sound(history), tracks(history, before), may_step(before, after, input)
  require extends(history, later), is_sound(later), tracks(later, after)
  require vouches_for(history.layout, before, config)
  claim vouches_for(history.layout, after, config)

  was = before.replica else return
  now = after.replica else return
  if was.config.id != now.config.id {
    prove hands_over(later.eras[was.config.id], later.eras[now.config.id])
  }

  prove was.committed <= now.committed and agree(was.log, now.log, was.committed)
}

pub proof fn step_keeps_ledger(
  was: Ledger,
  now: Ledger,
  history: History,
  later: History,
  before: Map<ServerId, Server>,
  after: Map<ServerId, Server>,
  id: ServerId,
  input: Input,
) {
  require is_sound(history), is_ledger_of(was, history, before), before.has(id), after.has(id)
  require every other, server in before { other == id or identical(after.get(other), some(server)) }
  require tracks(history, before[id]), may_step(before[id], after[id], input), after[id].id == id
  require identical(later, recorded(history, before[id], after[id]))
  require is_sound(later), extends(history, later), tracks(later, after[id])
  require if after[id].replica is some(replica) {
    notes(was, now, id, replica.neighbor)
  } else {
    identical(now, was)
  }

  claim is_ledger_of(now, later, after)

  prove every config: Config {
    if is_official(history, config) { is_official(later, config) }
  } by {
    stays_official(history, later, config)
  }

  if after[id].replica is some(replica) {
    neighbor_is_official(later, id, replica)
    prove vouches_for(history.layout, after[id], replica.neighbor)
  }

  prove every repair in was.repairs { is_vouched(history.layout, after, repair) } by {
    if repair.by == id {
      stays_vouched(history, later, before[id], after[id], input, repair.successor)
    }
  }

  prove every config: Config {
    if is_official(later, config) { has_reached(now.official, config.id) }
  } by {
    if not is_official(history, config) {
      commit_is_known(history, later, before[id], after[id], input, config)
    }
  }
}

// A chain's first members start in it, so a member that hasn't joined is one of a successor.
pub proof fn unjoined_is_repaired(cluster: Cluster, config: Config, id: ServerId) {
  require is_latest(cluster.layout, cluster.servers, config), config.members.has(id)
  require config.id.chain < cluster.layout.chains
  require cluster.servers.get(id) is some(server) and server.replica?.config.id != config.id
  claim any repair in cluster.ledger.repairs { repair.successor == config }

  if config.id.epoch == 0 {
    first = cluster.layout.first_config(config.id.chain)
    prove is_committed(cluster.layout, cluster.servers, first)
    if cluster.servers[id].replica is some(replica) {
      prove is_in_use(cluster.servers, cluster.sent, replica.config)
    }
  }
}

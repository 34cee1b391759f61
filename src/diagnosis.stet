// Says how each chain stands, and once a run has gone quiet, why a broken one isn't repaired.
import ./protocol { Config, Layout, ServerId }
import ./server { Server }

pub type Standing =
  | serving
  | frozen
  | down
  | unaware  // It's up, but hasn't heard that it's a member.

pub data Member { id: ServerId, standing: Standing }

pub type Condition =
  | working
  | repairable  // A run never ends like this, since the repair would have been made.
  | waiting     // Its manager's chain is broken too, so can't commit a replacement.
  | untold      // Its manager's chain committed it, but broke before any member heard so.
  | lost        // No member is up, so there's no log to copy.

pub data Finding { config: Config, members: List<Member>, condition: Condition }

// Every member is up, has joined this configuration, and isn't frozen.
pub spec fn is_whole(config: Config, servers: Map<ServerId, Server>, down: Set<ServerId>) -> Bool {
  every id in config.members {
    not down.has(id)
      and servers.get(id) is some(server)
      and server.replica is some(replica)
      and replica.config.id == config.id
      and not replica.is_frozen
  }
}

// Every member is up, and none has joined this configuration.
pub spec fn is_untold(config: Config, servers: Map<ServerId, Server>, down: Set<ServerId>) -> Bool {
  every id in config.members {
    not down.has(id) and servers.get(id) is some(server) and server.replica?.config.id != config.id
  }
}

// The finding's condition is true of its configuration, where `before` is that of the chain before
// it.
pub spec fn is_right(
  finding: Finding,
  before: Config,
  servers: Map<ServerId, Server>,
  down: Set<ServerId>,
) -> Bool {
  works = is_whole(finding.config, servers, down)
  has_survivor = any id in finding.config.members { not down.has(id) }
  match finding.condition {
    :working => works
    :repairable => not works and has_survivor and is_whole(before, servers, down)
    :waiting => not works
      and has_survivor
      and not is_whole(before, servers, down)
      and not is_untold(finding.config, servers, down)
    :untold => is_untold(finding.config, servers, down) and not is_whole(before, servers, down)
    :lost => not has_survivor
  }
}

// `official` has each chain's latest committed configuration, in the order of the ring.
pub fn examine(
  layout: Layout,
  official: [Config],
  servers: Map<ServerId, Server>,
  down: Set<ServerId>,
) -> List<Finding> {
  proved require official.size == layout.chains
  claim result.size == official.size
  claim every chain, finding in result { finding.config == official[chain] }
  claim every chain, before in official {
    is_right(result[(chain + 1) % official.size], before, servers, down)
  }

  List.filled_by(official.size, chain => {
    finding_on(official[chain], official[layout.previous(chain)], servers, down)
  })
}

fn finding_on(
  config: Config,
  before: Config,
  servers: Map<ServerId, Server>,
  down: Set<ServerId>,
) -> Finding {
  claim result.config == config and is_right(result, before, servers, down)

  members = config.members.map(id => Member {
    id,
    standing: standing_of(servers[id], config, down.has(id)),
  })

  condition: Condition = if is_working(config, servers, down) {
    :working
  } else if members.all(member => member.standing == :down) {
    :lost
  } else if is_working(before, servers, down) {
    :repairable
  } else if members.all(member => member.standing == :unaware) {
    :untold
  } else {
    :waiting
  }

  Finding { config, members, condition }
}

// The chain can commit an entry, which has to pass through every member.
pub fn is_working(config: Config, servers: Map<ServerId, Server>, down: Set<ServerId>) -> Bool {
  claim result == is_whole(config, servers, down)

  config.members.all(id => standing_of(servers[id], config, down.has(id)) == :serving)
}

fn standing_of(server: Server, config: Config, is_down: Bool) -> Standing {
  if is_down { return :down }
  if server.replica?.config.id != config.id { return :unaware }
  if server.frozen_config() == config.id { :frozen } else { :serving }
}

pub type Verdict =
  | healthy
  | partly_stuck  // Some chains work, but none of those can repair the rest.
  | stopped       // No chain works, so none can authorize a repair.

pub fn verdict_on(findings: [Finding]) -> Verdict {
  require findings.all(finding => finding.condition != :repairable)
  claim (result == :healthy) == every finding in findings { finding.condition == :working }
  claim if findings.size > 0 {
    (result == :stopped) == every finding in findings { finding.condition != :working }
  }

  if findings.all(finding => finding.condition == :working) { return :healthy }
  if findings.any(finding => finding.condition == :working) { :partly_stuck } else { :stopped }
}

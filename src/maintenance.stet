// When a refill may begin, by rules 11 and 15 of NOTES.md. These are definitions for claims, which
// the operator is proved to keep to. None of it runs.
import ./diagnosis { is_whole }
import ./protocol { Chain, Config, ServerId }
import ./scenario { Target }
import ./simulation { Simulation }

// The latest configuration of a chain, counting on round the ring in either direction.
pub spec fn latest(run: Simulation, chain: Int) -> Config {
  run.carrier.cluster.ledger.official[chain.floor_mod(run.carrier.cluster.layout.chains)]
}

spec fn is_cut_off(run: Simulation, id: ServerId) -> Bool {
  run.isolated_until.get(id) is some(until) and run.now < until
}

spec fn is_steady(run: Simulation, chain: Int) -> Bool {
  servers = run.carrier.cluster.servers
  manager = latest(run, chain - 1).members[0]
  is_whole(latest(run, chain), servers, run.down)
    and (every id in latest(run, chain).members { not is_cut_off(run, id) })
    and (run.down.has(manager)
      or (servers.get(manager) is some(server) and not server.is_replacing()))
}

pub spec fn has_ready_spare(run: Simulation, config: Config) -> Bool {
  layout = run.carrier.cluster.layout
  any number in 0..layout.members + layout.spares {
    id = ServerId { chain: config.id.chain, number }
    not config.members.has(id) and not run.down.has(id) and not is_cut_off(run, id)
  }
}

// This server is the next chain's manager, and the four conditions hold of that chain.
pub spec fn may_refill(run: Simulation, id: ServerId) -> Bool {
  chain = id.chain + 1
  config = latest(run, chain)
  id == latest(run, chain - 1).members[0]
    and run.operator.windows.is_open(config.id.chain, run.now)
    and config.members.size < run.carrier.cluster.layout.members
    and has_ready_spare(run, config)
    and is_steady(run, chain)
    and is_steady(run, chain - 1)
    and (is_steady(run, chain + 1)
      or every member in latest(run, chain + 1).members { run.down.has(member) })
}

pub spec fn names(target: Target, chain: Int) -> Bool {
  match target {
    :all => true
    :chain(named) => named == chain
  }
}

// None of this chain's windows is open, now or later.
pub spec fn is_closed(run: Simulation, chain: Chain) -> Bool {
  every time: Int { not run.operator.windows.is_open(chain, time) }
}

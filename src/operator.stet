// The operator, who sees the true state of the ring and picks the moment for each refill.
//
// A refill freezes a chain that works. So the chain before it has to be able to commit the
// successor, and the chain after it mustn't need a repair meanwhile.
import ./diagnosis { is_working }
import ./maintenance { has_ready_spare, latest, may_refill }
import ./protocol { Config, ConfigId, ServerId }
import ./simulation { Simulation, works }

// The configuration that this server should begin to refill, if its beat is next.
pub fn refill_due(run: Simulation, id: ServerId) -> Config? {
  require id.chain < run.carrier.cluster.layout.chains
  claim (result is not none) == may_refill(run, id)
  claim if result is some(config) { config == latest(run, id.chain + 1) }

  // A refill never freezes the last chain that works.
  claim if result is some(config) {
    any other in 0..run.carrier.cluster.layout.chains {
      other != config.id.chain and works(run, other)
    }
  }

  layout = run.carrier.cluster.layout
  chain = layout.next(id.chain)
  if not run.windows.is_open(chain, run.now) { return none }

  official = run.carrier.cluster.ledger.official
  before = official[id.chain]
  config = official[chain]
  after = official[layout.next(chain)]
  prove before == latest(run, id.chain) and config == latest(run, id.chain + 1)
  prove after == latest(run, id.chain + 2)
  is_due = id == before.members[0]
    and config.members.size < layout.members
    and has_spare(run, config)
    and is_steady(run, config)
    and is_steady(run, before)
    and (is_steady(run, after) or after.members.all(member => run.down.has(member)))
  if is_due { config } else { none }
}

// The configuration whose refill is called off, if this server is its manager.
pub fn call_off_due(run: Simulation, id: ServerId) -> ConfigId? {
  if not is_manager(run, id) { return none }

  config = run.carrier.cluster.ledger.official[run.carrier.cluster.layout.next(id.chain)]
  if run.refills.get(config.id) is some(refill) and refill.is_dropped() { config.id } else { none }
}

// No other head can have a proposal committed.
pub fn is_manager(run: Simulation, id: ServerId) -> Bool {
  id == run.carrier.cluster.ledger.official[id.chain].members[0]
}

fn is_reachable(run: Simulation, id: ServerId) -> Bool {
  not run.down.has(id) and not run.is_isolated(:server(id))
}

fn has_spare(run: Simulation, config: Config) -> Bool {
  claim result == has_ready_spare(run, config)

  run.carrier.cluster.layout.spares_of(config).any(spare => is_reachable(run, spare))
}

fn is_steady(run: Simulation, config: Config) -> Bool {
  cluster = run.carrier.cluster
  manager = cluster.ledger.official[cluster.layout.previous(config.id.chain)].members[0]
  is_working(config, cluster.servers, run.down)
    and config.members.all(member => is_reachable(run, member))
    and (run.down.has(manager) or not cluster.servers[manager].is_replacing())
}

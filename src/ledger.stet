// A record of the configurations that have been committed, kept by one who sees every server. No
// server reads it.
import ./protocol { Config, ConfigId, Layout, ServerId }

// `by` is the first server that knew the successor to be committed.
pub data Repair { by: ServerId, replaced: Config, successor: Config }

pub type Ledger {
  pub readonly official: List<Config>,  // Each chain's latest configuration.
  pub readonly repairs: List<Repair> = [],
}
  claim every chain, config in @official { config.id.chain == chain }

  // A chain's repairs take it from its first epoch to its latest, one at a time.
  claim every i, repair in @repairs {
    is_next(repair.replaced.id, repair.successor.id)
      and has_reached(@official, repair.successor.id)
      and every j in 0..i { is_in_order(@repairs[j].successor.id, repair.successor.id) }
  }

  claim every id: ConfigId {
    if id.epoch > 0 and has_reached(@official, id) {
      any repair in @repairs { repair.successor.id == id }
    }
  }

  claim every method { (old @repairs).is_prefix_of(@repairs) }

spec fn is_next(a: ConfigId, b: ConfigId) -> Bool { b.chain == a.chain and b.epoch == a.epoch + 1 }

spec fn is_in_order(a: ConfigId, b: ConfigId) -> Bool { a.chain != b.chain or a.epoch < b.epoch }

pub spec fn has_reached(official: [Config], id: ConfigId) -> Bool {
  id.chain < official.size and id.epoch <= official[id.chain].id.epoch
}

// `now` is `was` with one more repair if `config` is news, and is otherwise the same.
pub spec fn notes(was: Ledger, now: Ledger, by: ServerId, config: Config) -> Bool {
  replaced = was.official.get(config.id.chain) else return false
  if config.id.epoch <= replaced.id.epoch { return identical(now, was) }
  now.official == was.official.with_item_at(config.id.chain, config)
    and now.repairs == was.repairs + [Repair { by, replaced, successor: config }]
}

pub fn Ledger.new(layout: Layout) -> Ledger {
  Ledger { official: List.filled_by(layout.chains, chain => layout.first_config(chain)) }
}

// Records that a server knows `config` to be committed, which is usually no news.
pub fn Ledger.note(edit self, by: ServerId, config: Config) {
  proved require config.id.chain < @official.size
    and config.id.epoch <= @official[config.id.chain].id.epoch + 1
  claim notes(old self, self, by, config)

  if config.id.epoch <= @official[config.id.chain].id.epoch { return }
  replaced = replace(edit @official[config.id.chain], config)
  @repairs.push(Repair { by, replaced, successor: config })
}

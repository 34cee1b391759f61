// The whole past of a ring, which exists only in proofs, and why every step keeps it sound.
//
// The argument has two halves, which lean on each other around the ring:
// - A successor starts from a frozen member's log. Nothing can be committed past that member, so
//   the successor inherits all that ever will be (`hands_over`).
// - So a chain's committed entries never fork. They name each epoch of the next chain at most once,
//   and so that chain's configurations never fork either (`one_config_per_epoch`).
import ./conduct { agree }
import ./protocol { Config, ConfigId, Entry, Layout }

// All that has happened under one configuration, since its first member joined.
pub spec data Era {
  config: Config,
  log: List<Entry>,          // The head's log. Every other member holds the start of it.
  reach: SpecMap<Int, Int>,  // How many entries each position holds, once it has moved.
  blocker: Int,              // The frozen position that's nearest to the tail, or -1.
}

pub spec data History { layout: Layout, eras: SpecMap<ConfigId, Era> }

pub spec fn held(era: Era, position: Int) -> Int {
  era.reach.get(position) else era.config.inherited
}

// How many entries are committed, which is how many the tail holds.
pub spec fn stable(era: Era) -> Int { held(era, era.config.members.size - 1) }

// No more than `size` entries can ever be committed in this era.
pub spec fn is_sealed(era: Era, size: Int) -> Bool {
  era.blocker >= 0 and held(era, era.blocker) <= size
}

// Each member holds what it inherited, and no more than those before it.
pub spec fn is_ordered(era: Era) -> Bool {
  held(era, 0) == era.log.size
    and -1 <= era.blocker < era.config.members.size
    and every p in 0..era.config.members.size {
      held(era, p) >= era.config.inherited and every q in 0..p { held(era, q) >= held(era, p) }
    }
}

pub spec fn commits(era: Era, entry: Entry) -> Bool {
  any i in 0..stable(era) { i < era.log.size and era.log[i] == entry }
}

// The chain before it in the ring has committed this configuration.
pub spec fn is_official(history: History, config: Config) -> Bool {
  any id, era in history.eras {
    history.layout.next(id.chain) == config.id.chain and commits(era, :appoint(config))
  }
}

// The configuration is a first one, or inherits all that its predecessor can commit.
pub spec fn is_grounded(history: History, config: Config) -> Bool {
  if config.id.epoch == 0 { return history.eras.has(config.id) }
  history.eras.get(ConfigId { chain: config.id.chain, epoch: config.id.epoch - 1 }) is some(era)
    and is_sealed(era, config.inherited)
}

pub spec fn appoints_fairly(history: History, era: Era) -> Bool {
  every i, entry in era.log {
    if entry is :appoint(config) {
      config.id.chain == history.layout.next(era.config.id.chain)
        and is_grounded(history, config)
        and every j in 0..i {
          if era.log[j] is :appoint(other) { other.id.epoch < config.id.epoch }
        }
    }
  }
}

// A later era of a chain starts with all that an earlier one can commit.
pub spec fn hands_over(early: Era, late: Era) -> Bool {
  is_sealed(early, late.config.inherited)
    and agree(early.log, late.log, held(early, early.blocker))
    and if late.config.id.epoch == early.config.id.epoch + 1 {
      agree(early.log, late.log, late.config.inherited)
    }
}

pub spec fn is_sound_era(history: History, era: Era) -> Bool {
  is_ordered(era) and is_official(history, era.config) and appoints_fairly(history, era)
}

pub spec fn hands_over_all(history: History) -> Bool {
  every a, early in history.eras {
    every b, late in history.eras {
      if a.chain == b.chain and a.epoch < b.epoch { hands_over(early, late) }
    }
  }
}

pub spec fn skips_no_epoch(history: History) -> Bool {
  every id, _ in history.eras {
    every other: ConfigId {
      if other.chain == id.chain and other.epoch < id.epoch { history.eras.has(other) }
    }
  }
}

pub spec fn is_sound(history: History) -> Bool {
  (every id, era in history.eras { era.config.id == id and is_sound_era(history, era) })
    and hands_over_all(history)
    and skips_no_epoch(history)
}

// The same era, at a later time.
pub spec fn follows(before: Era, after: Era) -> Bool {
  after.config == before.config
    and agree(before.log, after.log, before.log.size)
    and (every p in 0..before.config.members.size { held(after, p) >= held(before, p) })
    and if before.blocker >= 0 { is_sealed(after, held(before, before.blocker)) }
}

pub spec fn extends(before: History, after: History) -> Bool {
  after.layout == before.layout
    and every id, era in before.eras { after.eras.get(id) is some(later) and follows(era, later) }
}

pub spec fn with_era(history: History, era: Era) -> History {
  History { layout: history.layout, eras: history.eras.with_entry(era.config.id, era) }
}

pub proof fn stays_official(before: History, after: History, config: Config) {
  require extends(before, after), is_official(before, config)
  claim is_official(after, config)
}

proof fn stays_sound_era(before: History, after: History, era: Era) {
  require extends(before, after), is_sound_era(before, era)
  claim is_sound_era(after, era)
}

// What an era has committed is in every later era of its chain, at the same index.
pub proof fn is_inherited(history: History, a: ConfigId, b: ConfigId, index: Int) {
  require is_sound(history), history.eras.has(a), history.eras.has(b)
  require a.chain == b.chain, a.epoch <= b.epoch, 0 <= index < stable(history.eras[a])
  claim index < stable(history.eras[b])
  claim index < history.eras[a].log.size and index < history.eras[b].log.size
  claim history.eras[b].log[index] == history.eras[a].log[index]
}

pub proof fn one_config_per_epoch(history: History, a: Config, b: Config) {
  require is_sound(history), is_official(history, a), is_official(history, b), a.id == b.id
  claim a == b
}

pub proof fn official_is_grounded(history: History, config: Config) {
  require is_sound(history), is_official(history, config)
  claim is_grounded(history, config)
}

proof fn all_still_hand_over(before: History, after: History) {
  require hands_over_all(before), extends(before, after)
  require every id, _ in after.eras { before.eras.has(id) }
  claim hands_over_all(after)
}

// An era that has begun may go on.
pub proof fn era_goes_on(history: History, before: Era, after: Era) {
  require is_sound(history),
    history.eras.get(before.config.id) is some(era) and identical(era, before)
  require follows(before, after), is_ordered(after), appoints_fairly(history, after)
  claim is_sound(with_era(history, after)) and extends(history, with_era(history, after))

  later = with_era(history, after)
  prove extends(history, later)
  prove every _, era in later.eras { is_sound_era(later, era) } by {
    stays_sound_era(history, later, era)
  }

  all_still_hand_over(history, later)
}

pub spec fn fresh_era(config: Config, log: [Entry]) -> Era {
  Era { config, log, reach: SpecMap<Int, Int>(), blocker: -1 }
}

// An official configuration's era may begin, from the start of its predecessor's log.
pub proof fn era_begins(history: History, previous: ConfigId, config: Config, log: [Entry]) {
  require is_sound(history), is_official(history, config), not history.eras.has(config.id)
  require previous.chain == config.id.chain, previous.epoch + 1 == config.id.epoch
  require history.eras.has(previous), log.size == config.inherited
  require agree(log, history.eras[previous].log, log.size)
  claim is_sound(with_era(history, fresh_era(config, log)))
  claim extends(history, with_era(history, fresh_era(config, log)))

  official_is_grounded(history, config)
  fresh = fresh_era(config, log)
  later = with_era(history, fresh)
  prove extends(history, later)
  prove is_sound_era(history, fresh)
  prove every _, era in later.eras { is_sound_era(later, era) } by {
    stays_sound_era(history, later, era)
  }

  prove every id, early in history.eras {
    if id.chain == config.id.chain { id.epoch < config.id.epoch and hands_over(early, fresh) }
  }

  prove hands_over_all(later)
}

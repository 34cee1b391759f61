// Works out which refills come to nothing, from the timeline and the network. It doesn't look at
// what the operator or any server remembers.
import ./cluster { Ticket }
import ./protocol { ConfigId, ServerId }
import ./scenario { Scenario }
import ./simulation { Simulation }

// One configuration's refill, however often it was begun.
data Attempt {
  beginnings: List<Size> = [],
  heads: Set<ServerId> = Set(),  // Those that began it, and haven't forgotten.
  messages: List<Ticket> = [],
}

pub type Onlooker {
  // Where in the timeline each refill that has come to nothing began.
  pub readonly came_to_nothing: Set<Size> = Set(),
  attempts: Map<ConfigId, Attempt> = Map(),  // Those of which no member is frozen yet.
  steps_read: Size = 0,
  next_ticket: Ticket = 0,
}

pub fn Onlooker.new() -> Onlooker { Onlooker {} }

// Call this after each step of the run. Returns the configurations whose refills have just come to
// nothing.
pub fn Onlooker.follow(edit self, run: Simulation) -> List<ConfigId> {
  cluster = run.carrier.cluster
  for index in @steps_read..run.timeline.size {
    match run.timeline[index].event {
      :refills(id, config) => {
        edit attempt = @attempts.get_or_insert(config.id, Attempt {})
        attempt.beginnings.push(index)
        attempt.heads.add(id)
      }
      :cue(:crash(id)) | :cue(:restart(id)) => @lose_head(id)
      :joins(id, _, _) if cluster.ledger.official[id.chain].members[0] != id => @lose_head(id)
      :freezes(id, config, _) => {
        @lose_head(id)
        @attempts.swap_remove(config)
      }
      else => {}
    }
  }

  for ticket in @next_ticket..cluster.next_ticket {
    if cluster.in_flight.get(ticket) is some(packet)
        and packet.envelope.message is :freeze(config)
        and packet.from is :server(id)
        and edit @attempts.get(config) is some(attempt)
        and attempt.heads.has(id) {
      attempt.messages.push(ticket)
    }
  }

  @steps_read = run.timeline.size
  @next_ticket = cluster.next_ticket
  ended = @attempts.keys().filter(config => {
    @attempts[config].heads.is_empty()
      and not @attempts[config].messages.any(ticket => cluster.in_flight.has(ticket))
  })

  for config in ended {
    @came_to_nothing.extend(@attempts[config].beginnings)
    @attempts.swap_remove(config)
  }

  ended
}

fn Onlooker.lose_head(edit self, id: ServerId) {
  for _, edit attempt in @attempts { attempt.heads.swap_remove(id) }
}

// Plays a scenario, and also returns where in its timeline each refill that came to nothing began.
pub fn play_watched(script: Scenario, seed: Int) -> (Simulation, Set<Size>) {
  finished = simulation.play(script, seed)
  var run = Simulation(script, seed), onlooker = Onlooker()
  has_refill = finished.timeline.any(step => step.event is :refills(_, _))
  while has_refill and run.now < finished.now {
    run.step()
    _ = onlooker.follow(run)
  }

  (finished, onlooker.came_to_nothing)
}

// Makes up scenarios in which crashes, false suspicions and writes overlap.
import random
import ./protocol { Layout, ServerId }
import ./scenario { Cue, Scenario }

// The bound keeps a script's times within a day.
pub type FaultCount = Int where 0 <= it <= 100_000

// On average a fault comes this many milliseconds after the last, which is less than a repair
// takes.
const fault_interval = 250
const writes_per_fault = 4
const customers: List<Text> = ["acme", "globex", "initech", "umbrella", "hooli"]

pub fn generate(layout: Layout, faults: FaultCount, seed: Int) -> Scenario {
  var rng = random.new(seed), cues = List<Cue>()
  span = (faults + 1) * fault_interval
  for _ in 0..(faults + 1) * writes_per_fault {
    // There are few circuits, so that writes often compete for one.
    circuit = 100 + rng.below(3 * layout.chains)
    customer = customers[rng.below(customers.size)]
    cues.push(Cue { at: rng.below(span), action: :assign(circuit, customer) })
  }

  for _ in 0..faults {
    at = rng.below(span)
    cues += fault(layout, at, edit rng)
  }

  cues.sort_by(cue => cue.at)
  Scenario { layout, cues }
}

fn fault(layout: Layout, at: Int, edit rng: random.Rng) -> List<Cue> {
  victim = ServerId {
    chain: rng.below(layout.chains),
    number: rng.below(layout.members + layout.spares),
  }

  length = rng.between(50, 1000)
  match rng.below(10) {
    0..=1 => [Cue { at, action: :crash(victim) }]
    2..=4 => [Cue { at, action: :crash(victim) }, Cue { at: at + length, action: :restart(victim) }]
    5..=6 => [Cue { at, action: :suspect(victim) }]
    7..=8 => [Cue { at, action: :isolate(victim, length) }]
    else => [Cue { at, action: :flaky(rng.between(5, 40), length) }]
  }
}

test "a generated scenario reads back from its text" (layout: Layout, faults: u8, seed: Int) {
  generated = generate(layout, faults, seed)
  expect scenario.parse(generated.script()) == generated
}

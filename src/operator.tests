import ./scenario
import ./simulation

// With seed 1, this leaves B.1 [b1 b3] and an idle b2. a1 beats at 2035, 2085 and so on.
const short_b = "spares 0\nat 100 crash b2\nat 1000 restart b2\n"

fn played(script: Str) -> Simulation { simulation.play(scenario.parse(script), 1) }

fn refill_times(script: Str) -> List<Int> {
  played(script).timeline.filter(step => step.event is :refills(_, _)).map(step => step.at)
}

fn final_b(script: Str) -> Text { "{played(script).carrier.cluster.ledger.official[1]}" }

test "a refill begins at a beat within its own chain's window, and goes on after that closes" {
  expect refill_times(short_b + "at 2035 refill B for 1") == [2035]
  expect final_b(short_b + "at 2035 refill B for 1") == "B.2 [b1 b3 b2]"

  window = each("2035 refill B for 0", "2036 refill B for 49", "2000 refill A for 900")
  expect refill_times(short_b + "at {window}").is_empty()
}

test "a full chain is left alone" { expect refill_times("at 0 refill all for 900").is_empty() }

test "a refill waits for a spare that's up and not cut off" {
  outage = each("at 2000 crash b2\nat 2100 restart b2", "at 2000 isolate b2 for 100")
  expect refill_times(short_b + "at 2000 refill B for 900\n{outage}") == [2135]
}

test "a refill waits while any member of the three chains is down or cut off" {
  id = each("a1", "a2", "b3", "c3")
  outage = each("at 2030 crash {id}\nat 2040 restart {id}", "at 2030 isolate {id} for 10")
  expect refill_times(short_b + "at 2000 refill B for 900\n{outage}") == [2085]
}

test "a refill waits while a manager suspects a member, unless it's down or has restarted" {
  // d1 manages A, and hasn't acted on this alarm by the time of a1's beat.
  ring = "chains 4\n{short_b}at 2000 refill B for 900\n"
  expect refill_times(ring + "at 2035 suspect a2")[0] > 2100

  forgotten = each("restart d1", "crash d1")
  expect refill_times(ring + "at 2035 suspect a2\nat 2035 {forgotten}") == [2035]
}

test "a refill waits for the next chain's repair, unless that has no member up" {
  ring = "chains 4\n{short_b}at 2000 refill B for 900\nat 2000 crash c1\nat 2000 crash c2\n"
  expect refill_times(ring)[0] > 2300
  expect refill_times(ring + "at 2000 crash c3") == [2035]
}

test "a chain that's still short, or is short again, is refilled again" {
  window = "at 0 refill B for 9000\n"
  expect final_b(short_b + window + "at 100 crash b3\nat 2000 restart b3") == "B.3 [b1 b2 b3]"
  expect final_b(short_b + window + "at 2000 crash b1\nat 3000 restart b1") == "B.4 [b3 b2 b1]"
}

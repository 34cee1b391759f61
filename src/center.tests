import ./protocol { Receipt }
import ./samples { b, config_of }

fn Center.acknowledge(edit self, write: Write) -> List<Submission> {
  @receive(:acknowledged(Receipt { config: config_of(1, 0, [1]).id, index: 1, write }))
}

test "a write is retried at the newest head until it's acknowledged" {
  var center = Center(Layout {})
  write = Write { id: 0, circuit: 4, customer: "acme" }
  expect center.assign(4, "acme") == [Submission { head: b(1), write }]

  _ = center.receive(:announce(config_of(1, 2, [5, 4])))
  _ = center.receive(:announce(config_of(1, 1, [4, 5])))
  expect center.beat() == [Submission { head: b(5), write }]

  for _ in 0..2 { _ = center.acknowledge(write) }
  expect center.beat().is_empty() and center.acknowledged == 1
}

test "a circuit's second write waits for its first" {
  var center = Center(Layout {})
  first = center.assign(4, "acme")[0].write
  expect center.assign(4, "globex").is_empty() and center.unacknowledged(1) == 2

  second = center.acknowledge(first)[0].write
  for write in [second, first] { _ = center.acknowledge(write) }
  expect center.circuits.get(4) == "globex"
}

test "writes beyond the window wait for room" {
  var center = Center(Layout {})
  for n in 0..=16 { _ = center.assign(1 + 3 * n, "acme") }
  expect center.beat().size == 16
  expect center.acknowledge(center.beat()[0].write).map(sent => sent.write.id) == [16]
}

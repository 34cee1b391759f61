import ./samples { a, config_of, sample_write }

fn member(position: Size) -> Replica {
  Replica(config_of(0, 0, [1, 2, 3]), position, [:appoint(config_of(1, 0, [1, 2, 3]))])
}

fn batch_in(mail: [Envelope]) -> Batch {
  [Envelope { message: :forward(batch), .. }] = mail else panic("expected one batch")
  batch
}

fn receipt_for(id: Size, index: Size) -> Envelope {
  receipt = Receipt { config: member(0).config.id, index, write: sample_write(id) }
  Envelope { to: :center, message: :acknowledged(receipt) }
}

test "a write passes from head to tail, and only the tail acknowledges it" {
  var head = member(0), middle = member(1), tail = member(2)
  to_middle = batch_in(head.submit(sample_write(7)))
  to_tail = batch_in(middle.accept(to_middle))
  expect tail.accept(to_tail)
    == [receipt_for(7, 1), Envelope { to: :server(a(1)), message: :committed(head.config.id, 2) }]
  expect head.log == tail.log and middle.log == tail.log
}

test "a retry is stored once, and is acknowledged only after it's committed" {
  var head = member(0)
  _ = head.submit(sample_write(7))
  expect head.submit(sample_write(7)).is_empty()
  expect batch_in(head.resend()).entries == [:assign(sample_write(7))]

  head.commit(2)
  expect head.submit(sample_write(7)) == [receipt_for(7, 1)]
  expect head.log.size == 2 and head.resend().is_empty()
}

test "batches may be repeated or overtaken" {
  var head = member(0), middle = member(1)
  first = batch_in(head.submit(sample_write(1)))
  second = batch_in(head.submit(sample_write(2)))
  for batch in [second, first, second] { _ = middle.accept(batch) }
  expect middle.log == head.log
}

test "a batch for another configuration or position, or after a gap, is refused" {
  var head = member(0), middle = member(1)
  batch = batch_in(head.submit(sample_write(1)))
  stray = each(
    Batch { ..batch, config: config_of(0, 1, [1]).id },
    Batch { ..batch, position: 2 },
    Batch { ..batch, start: 2 },
  )
  expect middle.accept(stray).is_empty() and middle.log.size == 1
}

test "a frozen member takes no write, batch or appointment" {
  var head = member(0), middle = member(1)
  batch = batch_in(head.submit(sample_write(1)))
  head.freeze()
  middle.freeze()
  expect head.submit(sample_write(2)).is_empty()
  expect head.appoint(config_of(1, 1, [4])).is_empty()
  expect middle.accept(batch).is_empty()
  expect head.log.size == 2 and middle.log.size == 1
}

test "the first appointment for an epoch wins, and counts once it's committed" {
  var head = member(0)
  _ = head.appoint(config_of(1, 1, [4]))
  expect head.appoint(config_of(1, 1, [5])).is_empty()
  expect head.neighbor.id.epoch == 0

  head.commit(2)
  expect head.neighbor == config_of(1, 1, [4])
}

test "a chain of one commits at once" {
  var only = Replica(config_of(0, 0, [1]), 0, member(0).log)
  expect only.submit(sample_write(7)) == [receipt_for(7, 1)]
}

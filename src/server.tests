import ./protocol { Entry }
import ./samples { a, b, config_of, sample_write }

const first = config_of(1, 0, [1, 2, 3])

fn Server.hear(edit self, message: Message) -> List<Envelope> {
  @handle(:message(:server(a(1)), message))
}

fn Server.log(self) -> List<Entry> { (@replica else panic("it's a spare")).log }

// A snapshot of B.0 that holds this many writes.
fn snapshot_with(writes: Size) -> Snapshot {
  var log = Layout {}.first_log(1)
  for id in 0..writes { log.push(:assign(sample_write(id))) }
  Snapshot { config: first, log }
}

test "a server freezes only under the configuration that's named" {
  var head = Server(b(1), Layout {})
  expect head.hear(:freeze(first.id.successor())) == [to_server(a(1), :status(none))]
  expect head.hear(:freeze(first.id)) == [to_server(a(1), :status(first.id))]
  expect head.hear(:write(sample_write(1))).is_empty() and head.log().size == 1
}

test "a member that hasn't joined yet neither freezes nor says that it has" {
  var spare = Server(b(4), Layout {})
  second = config_of(1, 1, [4])
  _ = spare.hear(:snapshot(snapshot_with(0), :server(a(1))))
  expect spare.hear(:freeze(second.id)) == [to_server(a(1), :status(none))]
  expect spare.hear(:announce(second)) == [to_server(a(1), :status(none))]
  expect spare.hear(:freeze(second.id)) == [to_server(a(1), :status(second.id))]
}

test "a log is copied only once it's frozen" {
  var head = Server(b(1), Layout {})
  _ = head.hear(:write(sample_write(0)))
  expect head.hear(:send_copy(first.id, [b(4)])).is_empty()

  _ = head.hear(:freeze(first.id))
  expect head.hear(:send_copy(first.id, [b(4)]))
    == [to_server(b(4), :snapshot(snapshot_with(1), :server(a(1))))]
}

test "a spare joins with just the entries that the successor inherits" {
  var spare = Server(b(4), Layout {})
  for writes in each([3, 1], [1, 3]) {
    expect spare.hear(:snapshot(snapshot_with(writes), :server(a(1))))
      == [to_server(a(1), :copied(first.id, writes + 1))]
  }

  expect spare.replica is none
  _ = spare.hear(:announce(config_of(1, 1, [4], inherited: 3)))
  expect spare.log() == snapshot_with(2).log
}

test "a spare can't join from a snapshot that's too short or too old" {
  var spare = Server(b(4), Layout {})
  _ = spare.hear(:snapshot(snapshot_with(1), :server(a(1))))
  _ = spare.hear(:announce(each(config_of(1, 1, [4], inherited: 3), config_of(1, 2, [4]))))
  expect spare.replica is none
}

test "a member that missed its announcement joins when its own configuration is copied" {
  var spare = Server(b(4), Layout {})
  second = config_of(1, 1, [1, 4])
  _ = spare.hear(:snapshot(snapshot_with(0), :server(a(1))))
  _ = spare.hear(:snapshot(Snapshot { ..snapshot_with(2), config: second }, :server(a(1))))
  expect spare.replica?.config == second
}

test "a member that was left out retires, and an old announcement doesn't bring it back" {
  var head = Server(b(1), Layout {})
  _ = head.hear(:announce(config_of(1, 1, [2, 3, 4])))
  _ = head.hear(:announce(first))
  expect head.frozen_config() == first.id
}

test "a frozen tail goes on announcing the next chain's members to its whole pool" {
  var tail = Server(a(3), Layout {})
  _ = tail.hear(:freeze(config_of(0, 0, [1]).id))
  expect tail.handle(:beat) == [1, 2, 3, 4, 5].map(n => to_server(b(n), :announce(first)))
}

fn Server.hear_from(edit self, from: ServerId, message: Message) -> List<Envelope> {
  @handle(:message(:server(from), message))
}

test "a manager freezes, has the log copied, and announces the successor once it's committed" {
  var head = Server(a(1), Layout {})
  _ = head.handle(:order(:suspect(b(2))))
  mail = head.handle(:beat)
  expect first.members.all(id => mail.has(to_server(id, :freeze(first.id))))

  second = config_of(1, 1, [1, 3, 4], inherited: 6)
  _ = head.hear_from(b(3), :status(first.id))
  expect head.handle(:beat).has(to_server(b(3), :send_copy(first.id, second.members)))

  for id in second.members { _ = head.hear_from(id, :copied(first.id, 6)) }
  expect head.replica?.proposal() == second
  expect head.handle(:beat).has(to_server(b(4), :announce(first)))

  _ = head.hear_from(a(3), :committed(config_of(0, 0, [1]).id, 2))
  expect head.handle(:beat).has(to_server(b(4), :announce(second)))
}

test "a manager that's frozen, or has restarted, forgets its suspicion or its refill" {
  var head = Server(a(1), Layout {})
  _ = head.handle(:order(each(Order.suspect(b(2)), :refill(first.id))))
  _ = head.handle(each(Input.order(:restart), :message(:center, :freeze(config_of(0, 0, [1]).id))))
  expect not head.is_replacing()
  expect not head.handle(:beat).any(envelope => envelope.message is :freeze(_))
}

const short = config_of(1, 1, [1, 3])

// The head of A, which has proposed to go on without b2, since there's no spare.
fn head_with_proposal() -> Server {
  var head = Server(a(1), Layout { spares: 0 })
  for _ in 0..5 {
    _ = head.handle(:beat)
    for id in short.members { _ = head.hear_from(id, :status(none)) }
  }

  for id in short.members { _ = head.hear_from(id, :copied(first.id, 1)) }
  expect head.replica?.proposal() == short
  head
}

fn Server.learn_of_commit(edit self) {
  _ = @hear_from(a(3), :committed(config_of(0, 0, [1]).id, @log().size))
}

fn Server.freezes_at_beat(edit self) -> List<Envelope> {
  @handle(:beat).filter(envelope => envelope.message is :freeze(_))
}

test "a manager is replacing from a suspicion, a frozen member or a refill, until the commit" {
  var head = Server(a(1), Layout {})
  _ = head.handle(:beat)
  expect not head.is_replacing()

  found_frozen = Input.message(:server(b(1)), :status(first.id))
  _ = head.handle(each(found_frozen, :order(:suspect(b(2))), :order(:refill(first.id))))
  expect head.is_replacing()

  for number in 1..=5 { _ = head.hear_from(b(number), :copied(first.id, 1)) }
  expect head.replica?.proposal() is not none and head.is_replacing()

  head.learn_of_commit()
  expect not head.is_replacing() and head.freezes_at_beat().is_empty()
}

test "a refill is a repair with no suspect, which keeps the members and adds a spare" {
  var head = head_with_proposal()
  head.learn_of_commit()
  expect head.handle(:order(:refill(short.id))).is_empty()
  expect head.freezes_at_beat() == short.members.map(id => to_server(id, :freeze(short.id)))

  full = config_of(1, 2, [1, 3, 2])
  _ = head.hear_from(b(3), :status(short.id))
  expect head.handle(:beat).has(to_server(b(3), :send_copy(short.id, full.members)))

  for id in full.members { _ = head.hear_from(id, :copied(short.id, 1)) }
  expect head.replica?.proposal() == full and head.watch?.suspects() == List<ServerId>()
}

test "a refill waits until its manager knows that the configuration was committed" {
  var head = head_with_proposal()
  _ = head.handle(:order(:restart))
  _ = head.handle(:order(:refill(short.id)))
  expect head.is_replacing() and head.freezes_at_beat().is_empty()

  head.learn_of_commit()
  expect head.is_replacing()
  expect head.freezes_at_beat() == short.members.map(id => to_server(id, :freeze(short.id)))
}

// The head of A, which has begun to refill B.1 and has found it frozen.
fn head_in_refill() -> Server {
  var head = head_with_proposal()
  head.learn_of_commit()
  _ = head.handle(:order(:refill(short.id)))
  _ = head.hear_from(b(3), :status(short.id))
  head
}

fn Server.proposal_once_copied(edit self) -> Config? {
  for number in 1..=3 { _ = @hear_from(b(number), :copied(short.id, 1)) }
  @replica?.proposal()
}

test "a refill that's called off goes on to a successor with the same members" {
  var head = head_in_refill()
  expect head.handle(:order(:call_off(short.id))).is_empty() and head.is_replacing()
  expect head.handle(:beat).has(to_server(b(3), :send_copy(short.id, short.members)))
  expect head.proposal_once_copied() == config_of(1, 2, [1, 3])
}

test "a cancel doesn't count if it's another's or withdrawn, or the refill is ordered again" {
  var head = head_in_refill()
  orders: List<Order> = each(
    [:call_off(first.id)],
    [:call_off(short.id), :refill(short.id)],
    [:call_off(short.id), :withdraw_call_off(short.id)],
  )
  for order in orders { _ = head.handle(:order(order)) }
  expect head.proposal_once_copied() == config_of(1, 2, [1, 3, 2])
}

test "a proposal stands, though its refill is called off" {
  var head = head_in_refill()
  _ = head.proposal_once_copied()
  _ = head.handle(:order(:call_off(short.id)))
  expect head.proposal_once_copied() == config_of(1, 2, [1, 3, 2])
}

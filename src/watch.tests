import ./samples { b, config_of }

fn new_watch(spares: Int = 2) -> Watch { Watch(config_of(1, 0, [1, 2, 3]), Layout { spares }) }

// Lets enough beats pass to give up on every server that isn't listed.
fn Watch.hear_only(edit self, numbers: [Int]) {
  for _ in 0..=patience {
    @beat()
    for number in numbers { @hear(b(number), none) }
  }
}

test "a member is suspected only once it has outlasted the manager's patience" {
  var watch = new_watch()
  for _ in 0..4 { watch.beat() }
  expect not watch.needs_repair()

  for number in [1, 3] { watch.hear(b(number), none) }
  watch.beat()
  expect watch.needs_repair() and watch.suspects() == [b(2)]
}

test "a dead spare calls for no repair, and is passed over in one" {
  var watch = new_watch()
  watch.hear_only([1, 2, 3, 5])
  expect not watch.needs_repair()

  watch.suspect(b(1))
  expect watch.replacement() == [b(2), b(3), b(5)]
}

test "with no spare, a suspect stays if it answers, and otherwise the chain gets shorter" {
  var watch = new_watch(spares: 0)
  watch.suspect(b(1))
  expect watch.replacement() == [b(2), b(3), b(1)]

  watch.hear_only([2, 3])
  expect watch.replacement() == [b(2), b(3)]

  watch.hear_only([])
  expect watch.replacement() is none
}

test "a member that's frozen under this configuration is the source, while it answers" {
  var watch = new_watch()
  watch.hear(b(1), watch.config.id.successor())
  expect not watch.needs_repair()

  for number in [2, 3] { watch.hear(b(number), watch.config.id) }
  expect watch.needs_repair() and watch.source() == b(2)

  watch.hear_only([1, 3])
  expect watch.source() == b(3)
}

test "a replacement is ready only when every member holds that much of the log" {
  var watch = new_watch()
  watch.suspect(b(2))
  expect watch.confirm_copy(b(1), 5) is none
  expect watch.confirm_copy(b(3), 4) is none
  expect watch.confirm_copy(b(4), 5) is none
  expect watch.confirm_copy(b(3), 4) == [b(1), b(3), b(4)]
}

test "a refill that's called off adds nobody, but a repair fills the chain as ever" {
  var watch = Watch(config_of(1, 1, [3, 1]), Layout {})
  expect watch.replacement() == [b(3), b(1), b(2)]

  watch.call_off()
  expect watch.replacement() == [b(3), b(1)]

  watch.suspect(b(3))
  expect watch.replacement() == [b(1), b(2), b(4)]
}

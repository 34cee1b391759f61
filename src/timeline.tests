import ./protocol { Layout }
import ./samples { a, b, config_of }
import ./server { Input }

const first = config_of(1, 0, [1, 2, 3])

// What each input makes the server do, while b2 is down.
fn story(id: ServerId, inputs: [Input]) -> List<Text> {
  var server = Server(id, Layout {}), sentences = List<Text>()
  for input in inputs {
    before = glance_at(server)
    _ = server.handle(input)
    sentences += events_since(before, server, Set.of([b(2)])).map(event => event.sentence())
  }

  sentences
}

test "each suspicion is told once, and a false one is marked" {
  expect story(a(1), [:suspicion(b(2)), :beat, :suspicion(b(2)), :suspicion(b(3))])
    == ["a1 suspects b2", "a1 suspects b3, which is in fact up"]
}

test "a manager takes over a repair, and proposes a successor" {
  var inputs: List<Input> = [:message(:server(b(1)), :status(first.id))]
  for id in first.members { inputs.push(:message(:server(id), :copied(first.id, 1))) }
  expect story(a(1), inputs)
    == ["a1 finds B.0 frozen, and takes over its repair", "a1 proposes B.1 [b1 b2 b3]"]
}

test "a member freezes, copies and joins" {
  snapshot = protocol.Snapshot { config: first, log: Layout {}.first_log(1) }
  messages: List<protocol.Message> = [
    :freeze(first.id),
    :freeze(first.id),
    :snapshot(snapshot, :center),
    :announce(config_of(1, 1, [1])),
  ]
  expect story(b(1), messages.map(message => Input.message(:server(a(1)), message))) == [
    "b1 freezes B.0 at 1 entry",
    "b1 holds a copy of B.0 with 1 entry",
    "b1 joins B.1 with 1 entry",
  ]
}

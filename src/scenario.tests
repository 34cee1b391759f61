import ./samples { a, b }

const every_action = """
  chains 2
  members 2
  spares 1

  at 0 assign 7 acme
  at 30 crash b3
  at 20 restart b3
  at 40 suspect a1
  at 50 isolate a2 for 300
  at 60 flaky 25% for 400
  at 70 refill B for 500
  at 80 refill all for 0
  at 90 cancel A
  at 90 cancel all

  """

test "every kind of line is read, and written back the same" {
  scenario = parse(every_action)
  expect scenario.layout == Layout { chains: 2, members: 2, spares: 1 }
  expect scenario.cues.map(cue => cue.at) == [0, 30, 20, 40, 50, 60, 70, 80, 90, 90]
  expect scenario.cues.map(cue => cue.action) == [
    :assign(7, "acme"),
    :crash(b(3)),
    :restart(b(3)),
    :suspect(a(1)),
    :isolate(a(2), 300),
    :flaky(25, 400),
    :refill(:chain(1), 500),
    :refill(:all, 0),
    :cancel(:chain(0)),
    :cancel(:all),
  ]
  expect scenario.script() == every_action
}

test "a comment begins at a word that begins with #" {
  expect parse("# nothing\n\n") fails Empty {}
  expect parse("# nothing\n\nchains 3") == Scenario {}
  expect parse("at 5 assign 1 site#2 # why").cues == [Cue { at: 5, action: :assign(1, "site#2") }]
}

fn problem_in(line: Str) -> Problem? {
  _ = parse(line) catch BadLine(bad) { return bad.problem }
  none
}

test problem_in {
  "crash a1"                 => :unknown_line
  "at 5 explode a1"          => :unknown_action
  "at 5 crash a1\nchains 2"  => :late_layout
  "chains 1"                 => :bad_chains
  "chains 27"                => :bad_chains
  "members 0"                => :bad_members
  "spares -1"                => :bad_spares
  "at 86400001 crash a1"     => :bad_time
  "at 5 isolate a1 for soon" => :not_a_number
  "at 5 flaky 101% for 1"    => :bad_percent
  "at 5 assign -1 acme"      => :bad_circuit
  "at 5 assign 1 \u{1b}[2J"  => :bad_customer
  "at 5 crash d1"            => :unknown_server
  "at 5 crash a0"            => :unknown_server
  "at 5 crash a6"            => :unknown_server
  "at 5 crash é1"            => :unknown_server
  "at 86400000 crash c5"     => none
}

test "a refill names `all` or one of this ring's capital letters" {
  name = each("D", "b", "b1", "AB", "ALL", "All", "@", "É", "1")
  expect problem_in("at 5 refill {name} for 1") == :unknown_chain
  expect problem_in("at 5 refill C for 1") is none
  expect problem_in("chains 26\nat 5 refill Z for 1") is none
}

test "a refill needs a length, as an outage does" {
  expect problem_in("at 5 refill B for 86400000") is none
  expect problem_in("at 5 refill B for {each(-1, 86_400_001)}") == :bad_time
  expect problem_in("at 5 refill B for ever") == :not_a_number
  expect problem_in("at 5 refill {each("", "B", "B for", "A B for 1")}") == :bad_refill
}

test "a cancel names its chains as a refill does, and has no length" {
  name = each("D", "b", "b1", "AB", "ALL", "All", "@", "É", "1")
  expect problem_in("at 5 cancel {name}") == :unknown_chain
  expect problem_in("chains 26\nat 5 cancel Z") is none
  expect problem_in("at 5 cancel {each("", "A B", "B for 1")}") == :bad_cancel
}

expect parse("\n# a comment\nchains") fails BadLine { number: 3, problem: :unknown_line }

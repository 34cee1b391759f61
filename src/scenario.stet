// A scenario is a ring's layout and a script of what happens to it. This reads and writes its text.
import ./protocol { Chain, ChainCount, Layout, MemberCount, ServerId, SpareCount, chain_name }

// Simulated time, in milliseconds. A script's times and lengths go up to a day.
pub type Millis = Int where 0 <= it <= 86_400_000
pub type Percent = Int where 0 <= it <= 100

pub type Action =
  | assign(circuit: Size, customer: Text)
  | crash(ServerId)
  | restart(ServerId)
  | suspect(ServerId)
  | isolate(ServerId, length: Millis)
  | flaky(Percent, length: Millis)
  | refill(Target, length: Millis)
  | cancel(Target)

pub type Target = chain(Chain) | all

pub fn Target.covers(self, chain: Chain) -> Bool { self == :all or self == :chain(chain) }

pub data Cue { at: Millis, action: Action }

// The cues may be in any order. Those with the same time happen in the order of the list.
pub data Scenario { layout: Layout = Layout {}, cues: List<Cue> = [] }

pub data BadLine { number: Int, problem: Problem }

// The text has nothing but blank lines and comments.
pub data Empty {}

pub table Problem | message: Str {
  unknown_line    | "expected `chains N`, `members N`, `spares N` or `at MS ACTION`"
  unknown_action  | "expected assign, crash, restart, suspect, isolate, flaky, refill or cancel, as in --help"
  late_layout     | "the ring's layout has to come before the first `at`"
  not_a_number    | "expected a whole number"
  bad_chains      | "a ring has 2 to 26 chains"
  bad_members     | "a chain has 1 to 99 members"
  bad_spares      | "a chain has 0 to 99 spares"
  bad_time        | "a time is 0 to 86400000 milliseconds"
  bad_percent     | "expected a share from 0% to 100%"
  bad_circuit     | "a circuit is a whole number from 0 to 2^56"
  bad_customer    | "a customer's name can't have control characters"
  bad_refill      | "expected `refill CHAIN for MS` or `refill all for MS`"
  bad_cancel      | "expected `cancel CHAIN` or `cancel all`"
  unknown_server  | "this ring has no such server"
  unknown_chain   | "this ring has no such chain"
}

pub fn parse(text: Str) -> Scenario {
  var scenario = Scenario {}, is_empty = true
  for index, line in text.lines() {
    words = line.words().list()
    comment_at = words.find_where(word => word.starts_with("#")) else words.size
    if comment_at == 0 { continue }

    is_empty = false
    scenario.read_line(words[..comment_at]) catch problem {
      fail BadLine { number: index + 1, problem }
    }
  }

  if is_empty { fail Empty {} }
  scenario
}

fn Scenario.read_line(edit self, words: [Str]) {
  match words {
    ["at", time, ..] => {
      at = parse_time(time)
      @cues.push(Cue { at, action: parse_action(words[2..], @layout) })
    }
    ["chains" | "members" | "spares", _] if not @cues.is_empty() => fail Problem.late_layout
    ["chains", n] => @layout.chains = ChainCount.of(parse_number(n)) else fail Problem.bad_chains
    ["members", n] =>
      @layout.members = MemberCount.of(parse_number(n)) else fail Problem.bad_members
    ["spares", n] => @layout.spares = SpareCount.of(parse_number(n)) else fail Problem.bad_spares
    else => fail Problem.unknown_line
  }
}

fn parse_action(words: [Str], layout: Layout) -> Action {
  match words {
    ["assign", circuit, customer] => :assign(parse_circuit(circuit), parse_customer(customer))
    ["crash", name] => :crash(parse_server(name, layout))
    ["restart", name] => :restart(parse_server(name, layout))
    ["suspect", name] => :suspect(parse_server(name, layout))
    ["isolate", name, "for", length] => :isolate(parse_server(name, layout), parse_time(length))
    ["flaky", share, "for", length] => :flaky(parse_percent(share), parse_time(length))
    ["refill", name, "for", length] => :refill(parse_target(name, layout), parse_time(length))
    ["refill", ..] => fail Problem.bad_refill
    ["cancel", name] => :cancel(parse_target(name, layout))
    ["cancel", ..] => fail Problem.bad_cancel
    else => fail Problem.unknown_action
  }
}

fn parse_number(word: Str) -> Int { word.to_int() else fail Problem.not_a_number }

fn parse_time(word: Str) -> Millis { Millis.of(parse_number(word)) else fail Problem.bad_time }

fn parse_percent(word: Str) -> Percent {
  number = word.strip_suffix("%")?.to_int() else fail Problem.bad_percent
  Percent.of(number) else fail Problem.bad_percent
}

fn parse_circuit(word: Str) -> Size { Size.of(parse_number(word)) else fail Problem.bad_circuit }

fn parse_customer(word: Str) -> Text {
  if word.chars.any(char => char.is_unsafe_to_print()) { fail Problem.bad_customer }
  word
}

fn parse_server(name: Str, layout: Layout) -> ServerId {
  letter = name.get(0) else fail Problem.unknown_server
  chain = Int(letter) - 'a'
  if not (0 <= chain < layout.chains) { fail Problem.unknown_server }

  number = name[1..].parse_digits(10) else fail Problem.unknown_server
  if not (1 <= number <= layout.members + layout.spares) { fail Problem.unknown_server }
  ServerId { chain, number: Int(number) - 1 }
}

fn parse_target(name: Str, layout: Layout) -> Target {
  if name == "all" { return :all }
  for chain in 0..layout.chains {
    if name == chain_name(chain) { return :chain(chain) }
  }

  fail Problem.unknown_chain
}

pub fn Scenario.script(self) -> Text {
  var script = "chains {@layout.chains}\nmembers {@layout.members}\nspares {@layout.spares}\n\n"
  for cue in @cues { script.add("at {cue.at} {action_words(cue.action)}\n") }
  script
}

fn action_words(action: Action) -> Text {
  match action {
    :assign(circuit, customer) => "assign {circuit} {customer}"
    :crash(id) => "crash {id}"
    :restart(id) => "restart {id}"
    :suspect(id) => "suspect {id}"
    :isolate(id, length) => "isolate {id} for {length}"
    :flaky(percent, length) => "flaky {percent}% for {length}"
    :refill(:chain(chain), length) => "refill {chain_name(chain)} for {length}"
    :refill(:all, length) => "refill all for {length}"
    :cancel(:chain(chain)) => "cancel {chain_name(chain)}"
    :cancel(:all) => "cancel all"
  }
}

import cli
import io
import system
import ./generator { FaultCount }
import ./protocol { ChainCount, Layout, MemberCount, SpareCount }
import ./report { report }
import ./scenario
import ./simulation

// Simulates a ring of replication chains that repair each other.
//
// A scenario may begin with `chains N`, `members N` and `spares N`. Its other lines are:
//   at MS assign CIRCUIT CUSTOMER
//   at MS crash SERVER
//   at MS restart SERVER
//   at MS suspect SERVER
//   at MS isolate SERVER for MS
//   at MS flaky N% for MS
//   at MS refill CHAIN for MS
//   at MS refill all for MS
//   at MS cancel CHAIN
//   at MS cancel all
type Command =
  // play a scenario, and show the repairs or why they're stuck
  | run(scenario: cli.FileOrDash, Run)
  | generate(Generate)  // print a random scenario

data Run {
  seed: Int = 1,  // decides the network's delays and losses
  writes: Bool,   // also show each write, and the circuits
}

data Generate {
  seed: Int = 1,             // decides the scenario
  faults: FaultCount = 8,    // how many crashes, alarms and network faults
  chains: ChainCount = 3,    // how many chains are in the ring
  members: MemberCount = 3,  // how many servers are in each chain
  spares: SpareCount = 2,    // how many more each chain has in reserve
}

Command is cli.Cli
Generate is cli.Cli
Run is cli.Cli

const stuck_code = 1
const bad_input_code = 2
const lost_output_code = 3

fn complain(exit_code: u8, message: Str) -> u8 {
  io.report(exit_code, "chains: {system.unquoted_line(message)}")
}

// Returns `exit_code` if the text could be printed.
fn print(text: Str, exit_code: u8) -> u8 {
  io.with_stdout(add => add(text)) catch e {
    return complain(lost_output_code, "the output is incomplete: {e.text()}")
  }

  exit_code
}

fn run(file: cli.FileOrDash, options: Run) -> u8 {
  bytes = io.reader_or_stdin(file.path()).read_all() catch e {
    return complain(bad_input_code, "{e}")
  }

  text = bytes.utf8() else return complain(bad_input_code, "the scenario isn't UTF-8")
  script = scenario.parse(text) catch e {
    return complain(bad_input_code, match e {
      scenario.BadLine(bad) => "line {bad.number}: {bad.problem.message}"
      scenario.Empty(_) => "the scenario is empty"
    })
  }

  played = simulation.play(script, options.seed)
  is_healthy = played.verdict() == :healthy
  print(report(played, options.writes), if is_healthy { 0 } else { stuck_code })
}

fn generate(options: Generate) -> u8 {
  layout = Layout { chains: options.chains, members: options.members, spares: options.spares }
  print(generator.generate(layout, options.faults, options.seed).script(), 0)
}

fn main() -> u8 {
  command = cli.read<Command>("chains") catch e { return cli.report(e) }
  match command {
    :run(file, options) => run(file, options)
    :generate(options) => generate(options)
  }
}

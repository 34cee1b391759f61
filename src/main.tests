// These tests run the real main on a simulated machine.
import random
import server/scenarios { CommandResult, run_command }
import ./samples { played }

fn with_tool(scene: fn()) { scenarios.run(main, autostart: false, scene) }

fn run_on(script: [u8], options: Str = "") -> CommandResult {
  scenarios.write_file("script", script)
  run_command("run script {options}")
}

// Each file in test/cases/ is one run of the tool. To add a case, add a file like this one. The
// input is given both as the file `script` and as standard input, and may be left out.
//
//   A sentence that says what the case shows.
//
//   == command
//   run script --writes
//   == input
//   at 100 crash b2
//   == output
//   Timeline
//   ...
//   == exit code
//   0
const cases: [(Str, Str)] = embed "../test/cases/"

const shipped_scenarios: [(Str, Str)] = embed "../scenarios/"

// The lines of a case that come under this heading.
fn section(case: Str, heading: Str) -> Text? {
  lines = case.lines()
  rest = lines[1 + try lines.find("== {heading}")..]
  size = rest.find_where(line => line.starts_with("== ")) else rest.size
  rest[..size].map(line => "{line}\n").join("")
}

test "each case in test/cases/ prints just its output, and exits with its code" with scenarios {
  (_, case) = each(cases)
  command = try section(case, "command")
  input = section(case, "input") else ""
  stdout = try section(case, "output")
  exit_code = try section(case, "exit code")?.trim().to_int()
  with_tool(() => {
    scenarios.write_file("script", input)
    expect run_command(command.trim(), input) == CommandResult { exit_code, stdout }
  })
}

test "each scenario in scenarios/ is the input of a case" {
  (_, script) = each(shipped_scenarios)
  expect cases.any(((_, case)) => section(case, "input") == script)
}

const readme: Str = embed "../README.md"

test "README.md's first run is as it's shown" with scenarios {
  blocks = readme.split_text("```\n").list()
  (script, commands, stdout) = (blocks[1], blocks[3], blocks[5])
  expect shipped_scenarios.has(("one-crash.txt", script))
  expect commands == "stet build\ntmp/main run scenarios/one-crash.txt --writes\n"
  with_tool(() => {
    expect run_on(script, "--writes") == CommandResult { stdout }
  })
}

test "a chain that's down to one member says so" with scenarios {
  with_tool(() => {
    alone = run_on("spares 0\nat 100 crash b2\nat 100 crash b3\n")
    expect alone.stdout.contains("\n  B.1 [b1] works, with only 1 of its 3 members\n")
  })
}

test "a wait of just under a second isn't in the summary" with scenarios {
  script = "members 1\nspares 0\nat 100 crash b1\nat 411 assign 100 acme\nat 1380 restart b1\n"
  with_tool(() => {
    stdout = run_on(script, "--writes").stdout
    expect stdout.contains("1410 ms  B.0 acknowledges") and not stdout.contains("Longest")
  })
}

fn refusal(message: Str) -> CommandResult {
  CommandResult { exit_code: 2, stderr: "chains: {message}\n" }
}

test "bad input exits with 2" with scenarios {
  with_tool(() => {
    expect run_command("run x") == refusal(`"x": no such file or folder`)
    expect run_on("\nat 5 crash z9") == refusal("line 2: this ring has no such server")
    expect run_on("chains 3\nat 100 refill D for 1000\n")
      == refusal("line 2: this ring has no such chain")
    expect run_on("at 0 refill all for 500\nat 100 cancel D\n")
      == refusal("line 2: this ring has no such chain")
    expect run_command(
      "run -",
      input: "# The layout comes too late.\nat 100 crash b2\n\nspares 0\n",
    ) == refusal("line 4: the ring's layout has to come before the first `at`")
    expect run_on([255]) == refusal("the scenario isn't UTF-8")
  })
}

test "a case's input with a byte changed or lost gets a verdict or is refused" (seed: Int)
    with scenarios {
  set_time_limit(120s)
  var rng = random.new(seed)
  input = section(cases[rng.below(cases.size)].1, "input") else return
  var script = copy input.bytes
  at = rng.below(script.size)
  if each(true, false) { script[at] = u8(rng.below(256)) } else { script.remove(at) }
  with_tool(() => { expect run_on(script).exit_code is 0..=2 })
}

test "the message for an unknown action lists every action" with scenarios {
  actions = "assign, crash, restart, suspect, isolate, flaky, refill or cancel"
  with_tool(() => {
    expect run_on("at 0 refil B for 500\n") == refusal("line 1: expected {actions}, as in --help")
  })
}

test "an empty scenario is refused" with scenarios {
  with_tool(() => {
    expect run_command("run -", input: "") == refusal("the scenario is empty")
    expect run_on("# Nothing is planned yet.\n\n   \n  # at 100 crash b2\n")
      == refusal("the scenario is empty")
  })
}

// The layout's lines give its defaults, so that they change nothing but still count.
table Line | words: Str             | is_real: Bool {
  blank    | ""                     | false
  spaces   | " \t "                 | false
  comment  | "#chains 2"            | false
  indented | "  # at 0 crash a1"    | false
  chains   | "chains 3"             | true
  members  | "members 3 # as usual" | true
  spares   | " spares 2"            | true
  cue      | "at 0 assign 1 acme"   | true
}

type FewLines = List<Line> where it.size <= 4

test "a scenario gets a verdict exactly when it has a real line" (lines: FewLines, is_crlf: Bool)
    with scenarios {
  in_order = lines.sorted_by(line => line == :cue)
  script = in_order.map(line => line.words).join(if is_crlf { "\r\n" } else { "\n" })
  with_tool(() => {
    outcome = run_command("run -", input: script)
    if lines.any(line => line.is_real) {
      expect outcome.exit_code == 0 and outcome.stdout.ends_with("HEALTHY: every chain works.\n")
    } else {
      expect outcome == refusal("the scenario is empty")
    }
  })
}

test "a generated scenario can be run" with scenarios {
  with_tool(() => {
    script = run_command("generate --chains 2 --members 1 --spares 0 --faults 0").stdout
    expect script.starts_with("chains 2\nmembers 1\nspares 0\n")
    expect run_on(script).stdout.ends_with("4 of 4\nHEALTHY: every chain works.\n")
    expect run_command("generate --chains 1").exit_code == 2
  })
}

test "--seed decides the run" (seed: Int) with scenarios {
  script = "at 100 crash b2\n"
  stdout = report(played(script, seed), false)
  with_tool(() => {
    expect run_on(script, "--seed {seed}") == CommandResult { stdout }
  })
}

test "--seed decides the generated scenario" (seed: Int) with scenarios {
  stdout = generator.generate(Layout {}, 2, seed).script()
  with_tool(() => {
    expect run_command("generate --seed {seed} --faults 2") == CommandResult { stdout }
  })
}

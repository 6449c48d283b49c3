import cli
import io
import printf
import ./features { Feature, Release }
import ./play { narrate }
import ./scenario

// Simulates a cluster that agrees through its log on when features may switch on or off.
type Action =
  | run(scenario: cli.FileOrDash, Run)  // play a scenario, and explain what happens
  | releases  // list the features, and the levels that each release supports

data Run {
  seed: u32 = 1,  // decides the elections and the network's faults
}

Action is cli.Cli
Run is cli.Cli

const rule_broken: u8 = 1
const bad_input: u8 = 2

// A scenario's keys may hold anything.
fn print(line: Str) { Console.print(printf.replace_control_chars(line)) }

fn run(file: cli.FileOrDash, options: Run) -> u8 {
  bytes = io.reader_or_stdin(file.path()).read_all() catch e {
    return io.report(bad_input, "rollout: {e}")
  }

  text = bytes.utf8() else return io.report(bad_input, "rollout: the scenario isn't UTF-8")
  parsed = scenario.parse(text) catch mistake {
    return io.report(bad_input, "rollout: line {mistake.line_number}: {mistake.problem.message}")
  }

  narrate(parsed, options.seed, print) catch violation {
    print("RULE BROKEN: {violation}")
    return rule_broken
  }

  0
}

fn list_releases() -> u8 {
  for feature in Feature.all { print("{feature.name.pad_end(9)} {feature.summary}") }
  print("")
  for release in Release.all { print("{release.name} supports {release.support}") }
  0
}

fn main() -> u8 {
  action = cli.read<Action>("rollout") catch e { return cli.report(e) }
  match action {
    :run(file, options) => run(file, options)
    :releases => list_releases()
  }
}

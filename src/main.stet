import cli
import io
import printf
import ./chaos { Outcome, Shape }
import ./features { Feature, Release }
import ./play { narrate }
import ./scenario

// Simulates a cluster that agrees through its log on when features may switch on or off.
type Action =
  | run(scenario: cli.FileOrDash, Run)  // play a scenario, and explain what happens
  | chaos(Chaos)  // play many random scenarios, and check the rules in each
  | releases  // list the features, and the levels that each release supports

data Run {
  seed: u32 = 1,  // decides the elections and the network's faults
}

type Count = u32 where it >= 1

data Chaos {
  seed: u32 = 1,      // the first scenario's seed
  runs: Count = 100,  // how many scenarios to play
  nodes: Count = 3,   // how many nodes each starts with
  steps: u32 = 200,   // about how many steps each has
  no_force: Bool,     // change releases only by plan
  print: Bool,        // print the first scenario, and play nothing
} where Int(seed) + runs - 1 <= u32.max_value(), "the last run's seed would be too large"

Action is cli.Cli
Chaos is cli.Cli
Run is cli.Cli

const rule_broken: u8 = 1
const bad_input: u8 = 2

// A scenario's keys may hold anything.
fn print(line: Str) { Console.print(printf.replace_control_chars(line)) }

fn run(file: cli.FileOrDash, options: Run) -> u8 {
  claim (result == 0) == (narrate returned _)
  claim (result == 1) == (narrate failed _)

  bytes = io.reader_or_stdin(file.path()).read_all() catch e {
    return io.report(bad_input, "rollout: {e}")
  }

  text = bytes.utf8() else return io.report(bad_input, "rollout: the scenario isn't UTF-8")
  parsed = scenario.parse(text) catch mistake {
    return io.report(bad_input, "rollout: line {mistake.line_number}: {mistake.problem.message}")
  }

  narrate(parsed, options.seed, print) catch violation {
    print("RULE BROKEN: {violation}")
    return rule_broken
  }

  0
}

fn run_chaos(options: Chaos) -> u8 {
  claim result == if chaos.try_seed failed _ { 1 } else { 0 }
  claim if result == 0 and not options.print { chaos.try_seed.calls.size == options.runs }

  shape = Shape {
    member_count: options.nodes,
    step_count: options.steps,
    may_force: not options.no_force,
  }

  if options.print {
    Console.print("{chaos.generate(shape, options.seed)}")
    return 0
  }

  var counts = Map<Outcome, Int>()
  for seed in Int(options.seed)..Int(options.seed) + options.runs {
    chaos.try_seed(shape, seed, edit counts) catch problem {
      print("RULE BROKEN with seed {seed}: {problem}")
      print(
        "To see it, repeat this command with `--print` and that seed, keeping the other options."
      )
      print("Then pass what it prints to `run`, with that seed too.")
      return rule_broken
    }
  }

  for outcome in Outcome.all {
    print("{"{counts.get(outcome) else 0}".pad_start(7)}  {outcome.label}")
  }

  print(
    "Every rule held, and the cluster recovered, in {Int(options.runs).with_noun("run", "runs")}."
  )
  0
}

fn list_releases() -> u8 {
  for feature in Feature.all { print("{feature.name.pad_end(9)} {feature.summary}") }
  print("")
  for release in Release.all { print("{release.name} supports {release.support}") }
  0
}

fn main() -> u8 {
  action = cli.read<Action>("rollout") catch e { return cli.report(e) }
  match action {
    :run(file, options) => run(file, options)
    :chaos(options) => run_chaos(options)
    :releases => list_releases()
  }
}

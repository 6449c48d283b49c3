import cli
import ./features { Feature, Release }

// Simulates a cluster that agrees through its log on when features may switch on or off.
type Action =
  | releases  // list the features, and the levels that each release supports

Action is cli.Cli

fn list_releases() {
  for feature in Feature.all { Console.print("{feature.name.pad_end(9)} {feature.summary}") }
  Console.print("")
  for release in Release.all { Console.print("{release.name} supports {release.support}") }
}

fn main() -> u8 {
  action = cli.read<Action>("rollout") catch e { return cli.report(e) }
  match action {
    :releases => list_releases()
  }

  0
}

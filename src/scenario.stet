// Reads and writes scenarios. README.md describes the language.
import ./command { Command, Member, name }
import ./features { Feature, Level, Levels, Release, lowest_common_levels }
import ./network { Time, Weather, ms_per_tick }
import ./record { Value }
import ./step { Step }

pub data Scenario { releases: List<Release>, levels: Levels, lines: List<Line> }

// A hurried line ends in &, and the next one follows it at once.
pub data Line { step: Step, is_hurried: Bool = false }

pub table Problem | message: LogLine {
  no_cluster      | "a scenario begins with its nodes' releases, as in `cluster v1 v1 v2`"
  no_common_level | "these releases have no levels in common, so they can't form a cluster"
  unknown_step    | "this isn't a step, or it has too few or too many words"
  bad_release     | "a release is v1, v2, v3 or v4"
  bad_node        | "the cluster has no such node: they're named n1, n2 and so on"
  bad_joiner      | "a node that joins takes a name that has been used, or else the next one"
  bad_feature     | "a feature is format or overflow"
  bad_level       | "a level is 1, 2 or 3"
  bad_value       | "a value is a whole number from 0 to 65535"
  bad_weather     | "the network is calm, lossy or stormy"
  bad_time        | "a time is in whole seconds or tens of milliseconds, as in 2s or 30ms"
}

pub data Mistake { line_number: Int, problem: Problem }

pub fn parse(text: Str) -> Scenario {
  var scenario: Scenario? = none, node_count: Size = 0
  for index, line in text.lines() {
    words = line.cut('#').0.words().list()
    if words.is_empty() { continue }
    {
      if edit scenario is some(begun) {
        parsed = parse_line(words, node_count)
        if parsed.step is :join(joiner, _) and joiner == node_count { node_count += 1 }
        begun.lines.push(parsed)
      } else {
        begun = parse_cluster(words)
        node_count = begun.releases.size
        scenario = begun
      }
    } catch problem {
      fail Mistake { line_number: index + 1, problem }
    }
  }

  scenario else fail Mistake { line_number: 1, problem: :no_cluster }
}

fn parse_cluster(words: [Str]) -> Scenario {
  ["cluster", _, ..] = words else fail Problem.no_cluster
  releases = words[1..].map(parse_release)
  levels = lowest_common_levels(releases) else fail Problem.no_common_level
  Scenario { releases, levels, lines: [] }
}

fn parse_line(words: [Str], node_count: Size) -> Line {
  is_hurried = words.last() == "&"
  step = parse_step(if is_hurried { words[..words.size - 1] } else { words }, node_count)
  Line { step, is_hurried }
}

fn parse_step(words: [Str], node_count: Size) -> Step {
  match words {
    ["install", node, release] => :install(parse_node(node, node_count), parse_release(release))
    ["force", node, release] => :force(parse_node(node, node_count), parse_release(release))
    ["join", node, release] => :join(parse_joiner(node, node_count), parse_release(release))
    ["remove", node] => :request(:remove(parse_node(node, node_count)))
    ["crash", node] => :crash(parse_node(node, node_count))
    ["start", node] => :start(parse_node(node, node_count))
    ["elect", node] => :elect(parse_node(node, node_count))
    ["partition", _, ..] => :partition(words[1..].map(node => parse_node(node, node_count)))
    ["heal"] => :heal
    ["status"] => :status
    ["network", weather] => :network(Weather.from_name(weather) else fail Problem.bad_weather)
    ["wait", time] => :wait(parse_time(time) else fail Problem.bad_time)
    else => :request(parse_request(words))
  }
}

fn parse_request(words: [Str]) -> Command {
  match words {
    ["activate", feature, level] => :activate(parse_feature(feature), parse_level(level))
    ["downgrade", feature, level] => :downgrade(parse_feature(feature), parse_level(level))
    ["put", key, value] => :put(key, parse_value(value))
    ["add", key, amount] => :add(key, parse_value(amount))
    ["delete", key] => :delete(key)
    ["convert", format] => :convert(parse_level(format), none)
    ["convert", format, key] => :convert(parse_level(format), key)
    else => fail Problem.unknown_step
  }
}

fn parse_release(word: Str) -> Release { Release.from_name(word) else fail Problem.bad_release }
fn parse_feature(word: Str) -> Feature { Feature.from_name(word) else fail Problem.bad_feature }

fn parse_level(word: Str) -> Level {
  number = word.parse_digits(10) else fail Problem.bad_level
  Level.of(number) else fail Problem.bad_level
}

fn parse_value(word: Str) -> Value {
  number = word.parse_digits(10) else fail Problem.bad_value
  Value.of(number) else fail Problem.bad_value
}

fn parse_node(word: Str, node_count: Size) -> Member {
  claim if succeeds { result < node_count }

  digits = word.strip_prefix("n") else fail Problem.bad_node
  number = Size.of(digits.parse_digits(10) else fail Problem.bad_node) else fail Problem.bad_node
  if not (1 <= number <= node_count) { fail Problem.bad_node }
  number - 1
}

fn parse_joiner(word: Str, node_count: Size) -> Member {
  claim if succeeds { result <= node_count }

  parse_node(word, node_count + 1) catch _ { fail Problem.bad_joiner }
}

fn parse_time(word: Str) -> Time? {
  (digits, unit_ms) = if word.strip_suffix("ms") is some(digits) {
    (digits, 1)
  } else {
    (try word.strip_suffix("s"), 1000)
  }

  count = try Size.of(try digits.parse_digits(10))
  ms = try count.checked_mul(unit_ms)
  if ms % ms_per_tick == 0 { Time.of(ms / ms_per_tick) } else { none }
}

pub fn Scenario.heading(self) -> Text {
  "cluster {@releases.map(release => release.name).join(" ")}"
}

pub Scenario is Shown {
  fn text(self) -> Text { ([@heading()] + @lines.map(line => "{line}")).join("\n") }
}

pub Line is Shown {
  fn text(self) -> Text {
    step_text(@step) + if @is_hurried { " &" } else { "" }
  }
}

fn step_text(step: Step) -> Text {
  match step {
    :request(command) => "{command}"
    :join(member, release) => "join {name(member)} {release.name}"
    :install(member, release) => "install {name(member)} {release.name}"
    :force(member, release) => "force {name(member)} {release.name}"
    :crash(member) => "crash {name(member)}"
    :start(member) => "start {name(member)}"
    :elect(member) => "elect {name(member)}"
    :partition(members) => "partition {members.map(name).join(" ")}"
    :heal => "heal"
    :status => "status"
    :network(weather) => "network {weather.name}"
    :wait(ticks) => {
      ms = ticks * ms_per_tick
      if ms % 1000 == 0 { "wait {ms / 1000}s" } else { "wait {ms}ms" }
    }
  }
}

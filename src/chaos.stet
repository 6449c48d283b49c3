// Makes up scenarios full of upgrades, rollbacks, changes of members and faults, and plays them
// under the audit.
import random
import ./command { Command, Member }
import ./features { Feature, Level, Levels, Release }
import ./network { Weather }
import ./observer { Event }
import ./play { play }
import ./record { max_value }
import ./scenario { Line, Scenario }
import ./step { Step }
import ./watchdog { Watchdog, grace_ticks }

pub data Shape { member_count: Size, step_count: Size, may_force: Bool } where member_count >= 1

// Each scenario ends by writing this, once everything has been mended.
const last_key = "last"

// One step in this many joins or removes a node. Each node takes time for the rest of the run,
// member or not, so a long run has just this many changes, spread over it.
const steps_per_change = 16
const changes_per_long_run = 24

// A scenario is made up before it's played, so it doesn't know which changes will be refused.
type Roll { node_count: Size, likely_members: List<Member> }

pub fn generate(shape: Shape, seed: Int) -> Scenario {
  var rng = random.stream(seed, 2), lines = List<Line>()
  releases = List.filled_by(shape.member_count, _ => pick(edit rng, [Release.v1, :v2, :v3]))
  var roll = Roll {
    node_count: releases.size,
    likely_members: List.filled_by(releases.size, id => Member(id)),
  }

  while lines.size < shape.step_count {
    step = if rng.below(max(steps_per_change, shape.step_count / changes_per_long_run)) == 0 {
      roll.random_change(edit rng, shape)
    } else {
      random_step(edit rng, shape, roll)
    }

    // Steps a few ticks apart are what make races.
    match rng.below(3) {
      0 => lines.push(Line { step })
      1 => lines.push(Line { step, is_hurried: true })
      else => {
        lines.push(Line { step, is_hurried: true })
        lines.push(Line { step: :wait(rng.between(1, 12)) })
      }
    }
  }

  Scenario { releases, levels: Levels {}, lines: lines + recovery(roll.node_count) }
}

// v3 supports every level, so with it no node has a reason to stay stopped. That would hide a stall
// from the watchdog, so first the nodes get time as they are, within any partition and without it.
fn recovery(node_count: Size) -> List<Line> {
  grace: Step = :wait(grace_ticks(node_count))
  var steps: List<Step> = [:network(:calm), grace, :heal, grace]
  for member in 0..node_count { steps.extend([:start(member), :install(member, :v3)]) }
  steps.extend([:wait(500), :request(:put(last_key, 1)), :status])
  steps.map(step => Line { step })
}

fn pick<T: Copy>(edit rng: random.Rng, choices: [T]) -> T { choices[rng.below(choices.size)] }

fn Roll.random_node(self, edit rng: random.Rng) -> Member {
  if rng.below(3) == 0 { rng.below(@node_count) } else { pick(edit rng, @likely_members) }
}

// This keeps a cluster at about the size that it began with.
fn Roll.random_change(edit self, edit rng: random.Rng, shape: Shape) -> Step {
  if @likely_members.size + rng.below(4) < shape.member_count + 3 {
    @likely_members.push(@node_count)
    @node_count += 1
    return :join(@node_count - 1, random_release(edit rng))
  }

  leaver = @random_node(edit rng)
  if @likely_members != [leaver] { @likely_members.retain(member => member != leaver) }
  :request(:remove(leaver))
}

// New releases are likelier than old ones, so that levels do get to change.
fn random_release(edit rng: random.Rng) -> Release {
  pick(edit rng, [Release.v1, :v2, :v2, :v3, :v3, :v3, :v3, :v4])
}

// For the same reason, mending is likelier than breaking.
fn random_step(edit rng: random.Rng, shape: Shape, roll: Roll) -> Step {
  member = roll.random_node(edit rng)
  release = random_release(edit rng)
  match rng.below(100) {
    0..=54 => :request(random_request(edit rng))
    55..=66 => :install(member, release)
    67..=72 => if shape.may_force { :force(member, release) } else { :install(member, release) }
    73..=75 => :crash(member)
    76..=85 => :start(member)
    86..=88 => :elect(member)
    89..=91 => {
      other = roll.random_node(edit rng)
      :partition(if other == member { [member] } else { [member, other] })
    }
    92..=96 => :heal
    else => :network(pick(edit rng, Weather.all))
  }
}

fn random_request(edit rng: random.Rng) -> Command {
  key = pick(edit rng, ["a", "b", "c"])
  (feature, top): (Feature, Level) =
    pick(edit rng, [(Feature.format, 3), (:format, 3), (:overflow, 2)])
  match rng.below(12) {
    0..=2 => :activate(feature, rng.between(2, top))
    3..=5 => :downgrade(feature, rng.between(1, top - 1))
    6 => :put(key, rng.between(0, max_value))
    7..=8 => :add(key, rng.between(0, max_value))
    9 => :delete(key)
    10 => :convert(rng.between(1, 2), key)
    else => :convert(rng.between(1, 2), none)
  }
}

// These show whether the runs got far enough to test anything.
pub table Outcome   | label: Str {
  activated         | "activations"
  downgraded        | "downgrades"
  refused_by_member | "changes refused for a declaration"
  refused_by_record | "downgrades refused for a record"
  lost              | "requests lost in a change of leader"
  installed         | "releases installed"
  not_installed     | "releases refused"
  stopped           | "nodes stopped"
  resumed_from_copy | "nodes resumed from a copy of the store"
  joined            | "members joined"
  removed           | "members removed"
}

fn outcome_of(event: Event) -> Outcome? {
  match event {
    :committed(_, :activate(_, _), _) => :activated
    :committed(_, :downgrade(_, _), _) => :downgraded
    :committed(_, :join(_, _, _), _) => :joined
    :committed(_, :remove(_), _) => :removed
    :refused(_, _, :blocked(_, []), _) => :refused_by_member
    :refused(_, _, :blocked(_, _), _) => :refused_by_record
    :lost(_) => :lost
    :settled(_, :installed(_)) => :installed
    :settled(_, :refused(_, _)) => :not_installed
    :stopped(_, _, _) => :stopped
    :resumed(_, _, some(_)) => :resumed_from_copy
    else => none
  }
}

// The cluster kept the rules, but didn't get going again once all was mended.
pub data NoRecovery {}

pub NoRecovery is Shown {
  fn text(self) -> Text { "the cluster didn't recover" }
}

// Plays the scenario of this seed, and adds what happened to the counts.
pub fn try_seed(shape: Shape, seed: Int, edit counts: Map<Outcome, Int>) {
  try_scenario(generate(shape, seed), seed, edit counts)
}

fn try_scenario(scenario: Scenario, seed: Int, edit counts: Map<Outcome, Int>) {
  var watchdog = Watchdog()
  cluster = play(scenario, seed, (news, so_far) => match news {
    :began(_) => watchdog.look(so_far)
    :happened(_, event) => if outcome_of(event) is some(outcome) { counts.increment(outcome) }
  })

  if watchdog.first_stall is some(stall) { fail stall }
  for member in cluster.observer.store.members {
    if not cluster.nodes[member].replica.store.records.has(last_key) { fail NoRecovery {} }
  }
}

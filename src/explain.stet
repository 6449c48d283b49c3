// Puts events in words. Each explanation is a headline, and then a line for each reason.
import ./command { Command, Member, name }
import ./features { Feature, Level, Levels, Release }
import ./observer { Effect, Event, Standstill }
import ./store { Position, Recorded, Refusal }

// A refusal counts all the records in its way, and names this many.
const max_keys_named = 5

pub fn explain(event: Event) -> List<Text> {
  match event {
    :elected(member, term) => ["{name(member)} leads term {term}"]
    :resigned(member) => ["{name(member)} steps down: no majority takes its entries"]
    :retired(member) => ["{name(member)} steps down: it has been removed"]
    :committed(position, command, effect) => commit_lines(position, command, effect)
    :refused(leader, command, refusal, in_force) =>
      ["{name(leader)} REFUSES {command}"] + refusal_reasons(command, refusal, in_force)
    :unsent(command, standstill) =>
      ["NOT SENT: {command} found no leader"] + standstill_reasons(standstill)
    :lost(request) => [
      "LOST: {request.entry.command} was replaced at #{request.position} by another leader's log",
    ]
    :undecided(request) => [
      "UNDECIDED: {request.entry.command} is at #{request.position}, and hasn't committed",
    ]
    :stopped(member, release, obstacle) => {
      headline = "{name(member)} STOPS voting and applying at #{obstacle.position}"
      [headline] + shortfalls(release, obstacle.levels)
    }
    :resumed(member, position, none) => ["{name(member)} RESUMES, and has applied #{position}"]
    :resumed(member, position, some(:leader)) => [
      "{name(member)} RESUMES, from a copy of the leader's store at #{position}",
    ]
    :resumed(member, position, some(:peer(giver))) => [
      "{name(member)} RESUMES, from a copy of {name(giver)}'s store at #{position}",
    ]
    :settled(member, :installed(release)) => ["{name(member)} restarts on {release.name}"]
    :settled(member, :refused(release, in_force)) =>
      ["{name(member)} REFUSES to install {release.name}"] + shortfalls(release, in_force)
    :still_planned(member, release) => [
      "UNDECIDED: {name(member)} is waiting to install {release.name}",
    ]
  }
}

fn standstill_reasons(standstill: Standstill) -> List<Text> {
  listed("down", standstill.down)
    + listed("cut off from the rest", standstill.cut_off)
    + listed("stopped", standstill.stopped)
    + listed(
      "unable to run the levels that the latest log ends in",
      standstill.lacking_latest_levels,
    )
    + listed("unable to run the levels in force", standstill.lacking_levels_in_force)
}

fn names(members: [Member]) -> Text { members.map(name).join(", ") }

pub fn listed(label: Str, members: [Member]) -> List<Text> {
  if members.is_empty() { [] } else { ["{label}: {names(members)}"] }
}

fn commit_lines(position: Position, command: Command, effect: Effect) -> List<Text> {
  headline = "#{position} {command}"
  match effect {
    :nothing => if command is :open_term { [] } else { [headline] }
    :converted(count) => ["{headline}: rewrote {count.with_noun("record", "records")}"]
    :wrote(record, levels) => {
      rule = if command is :add(_, _) { " under overflow {levels.overflow}" } else { "" }
      ["{headline}: stored {record.value()} in format {record.format()}{rule}"]
    }
    :changed_members(members) => ["#{position} {change_made(command)}"] + listed("members", members)
    :changed_level(feature, from, to, consents) => {
      verb = if to > from { "ACTIVATED" } else { "DOWNGRADED" }
      var lines: List<Text> = ["#{position} {verb} {feature.name} {from} -> {to}"]
      for (member, recorded) in consents { lines.push(declared(member, recorded, feature)) }
      if to < from {
        lines.push("no record needs a level above {feature.name} {to}")
      }

      lines
    }
  }
}

fn change_made(command: Command) -> Text {
  match command {
    :join(member, release, _) => "JOINED {name(member)} on {release.name}"
    :remove(member) => "REMOVED {name(member)}"
    else => panic("nothing else changes the members")
  }
}

pub fn refusal_reasons(command: Command, refusal: Refusal, in_force: Levels) -> List<Text> {
  match command {
    :activate(feature, level) | :downgrade(feature, level) =>
      level_reasons(feature, level, refusal, in_force)
    :join(_, release, _) if refusal is :unsupported(levels) => shortfalls(release, levels)
    else => member_reasons(refusal)
  }
}

fn member_reasons(refusal: Refusal) -> List<Text> {
  match refusal {
    :change_pending(position) => ["the change of members at #{position} hasn't committed"]
    :already_member(member) => ["{name(member)} is already a member"]
    :not_member(member) => ["{name(member)} isn't a member"]
    :last_member(member) => ["{name(member)} is the last member"]
    :no_majority(missing) => ["the rest have no majority without {names(missing)}"]
    else => panic("only a change of level or of members is refused to an operator")
  }
}

fn level_reasons(feature: Feature, level: Level, refusal: Refusal, in_force: Levels) -> List<Text> {
  match refusal {
    :not_higher(found) | :not_lower(found) if found == level => [
      "{level_found(feature, found, in_force)} already",
    ]
    :not_higher(found) => ["{level_found(feature, found, in_force)}, so that's a downgrade"]
    :not_lower(found) => ["{level_found(feature, found, in_force)}, so that's an activation"]
    :blocked(members, keys) => members.map(
      objection => declared(objection.member, objection.recorded, feature)
    ) + unconverted(keys, level)
    else => panic("a change of level isn't refused for that")
  }
}

// A leader judges by its own log, which may be ahead of what's committed, or else out of date.
fn level_found(feature: Feature, level: Level, in_force: Levels) -> Text {
  if level == in_force.level(feature) {
    "{feature.name} {level} is in force"
  } else {
    "{feature.name} {level} isn't in force, but this leader's log ends in it"
  }
}

fn declared(member: Member, recorded: Recorded?, feature: Feature) -> Text {
  known = recorded else return "{name(member)} has declared nothing yet"
  running = known.declaration.running.span(feature)
  line = "{name(member)} declared {feature.name} {running} at #{known.position}"
  planned = known.declaration.planned else return line
  "{line}, and is changing to a release with {planned.span(feature)}"
}

fn unconverted(keys: [Text], format: Level) -> List<Text> {
  if keys.is_empty() { return [] }

  named = keys.sorted().first_items(max_keys_named).join(", ")
  more = if keys.size > max_keys_named { ", ..." } else { "" }
  subject = keys.size.with_noun("record needs", "records need")
  ["{subject} a level above format {format} ({named}{more}): try `convert {format}`"]
}

fn shortfalls(release: Release, levels: Levels) -> List<Text> {
  Feature.all
    .filter(feature => not release.support.allows(feature, levels.level(feature)))
    .map(feature => {
      span = release.support.span(feature)
      "the log is at {feature.name} {levels.level(feature)}, and {release.name} supports {span}"
    })
}

// What an entry of the log can say. Every release can store and forward any of these, and can read
// the changes of level and of members. Only the meaning of the others depends on the levels in
// force.
import ./features { Feature, Level, Levels, Release, Support }
import ./meaning { life_after, members_after }
import ./record { Value }

// Nodes are numbered from 0, and shown from n1.
pub type Member = Size

pub fn name(member: Member) -> Text { "n{member + 1}" }

// How many times a node has been wiped, to join again under its name.
pub type Life = Size

// A node that has been wiped has forgotten its votes and its log, so it must never be taken for the
// one that it was.
pub data Identity { member: Member, life: Life }

// The life in which each name last joined. That's 0 for one that never has.
pub data Lives { by_number: List<Life> = [] }

pub fn Lives.get(self, member: Int) -> Life { @by_number.get(member) else 0 }

// What a member tells the cluster about its software. A member gives each new declaration a higher
// serial, so that one which was delayed in the network can't replace a later one.
pub data Declaration {
  serial: Size,
  running: Support,
  planned: Support? = none,  // The software that it's about to change to.
}

pub fn Declaration.allows(self, feature: Feature, level: Level) -> Bool {
  if @planned is some(planned) and not planned.allows(feature, level) { return false }
  @running.allows(feature, level)
}

pub Declaration is Shown {
  fn text(self) -> Text {
    if @planned is some(planned) { "{@running}, changing to {planned}" } else { "{@running}" }
  }
}

pub type Command =
  | open_term  // A new leader's first entry, by which it commits those of earlier terms.
  | declare(member: Member, declaration: Declaration)
  | join(member: Member, release: Release, life: Life)  // This is its first declaration too.
  | remove(member: Member)
  | activate(feature: Feature, level: Level)
  | downgrade(feature: Feature, level: Level)
  | put(key: Text, value: Value)
  | add(key: Text, amount: Value)
  | delete(key: Text)
  | convert(format: Level, key: Text?)  // With no key, it converts every record.

// The levels in force after this command, given those that were in force before it.
pub fn Command.levels_after(self, before: Levels) -> Levels {
  claim every other: Feature {
    result.level(other) == match self {
      :activate(feature, level) | :downgrade(feature, level) if feature == other => level
      else => before.level(other)
    }
  }

  match self {
    :activate(feature, level) | :downgrade(feature, level) => before.changed(feature, level)
    :open_term | :declare(_, _) | :join(_, _, _) | :remove(_) => before
    :put(_, _) | :add(_, _) | :delete(_) | :convert(_, _) => before
  }
}

pub fn Command.changes_members(self) -> Bool { self is :join(_, _, _) | :remove(_) }

// Makes the members before this command into those after it.
pub fn Command.change_members(self, edit members: List<Member>) {
  claim members == members_after(self, old members)

  if self is :join(joiner, _, _) {
    members.insert(members.find_where(member => member > joiner) else members.size, joiner)
  }

  if self is :remove(leaver) { members.retain(member => member != leaver) }
}

// The same for their lives.
pub fn Command.change_lives(self, edit lives: Lives) {
  claim every member: Int {
    lives.get(member) == life_after(self, member, (old lives).get(member))
  }

  if self is :join(joiner, _, life) {
    lives.by_number.grow_to(joiner + 1, 0)
    lives.by_number[joiner] = life
  }
}

// A request is shown as it's written in a scenario.
pub Command is Shown {
  fn text(self) -> Text {
    match self {
      :open_term => "a new term begins"
      :declare(member, declaration) => "{name(member)} declares {declaration}"
      :join(member, release, _) => "join {name(member)} {release.name}"
      :remove(member) => "remove {name(member)}"
      :activate(feature, level) => "activate {feature.name} {level}"
      :downgrade(feature, level) => "downgrade {feature.name} {level}"
      :put(key, value) => "put {key} {value}"
      :add(key, amount) => "add {key} {amount}"
      :delete(key) => "delete {key}"
      :convert(format, some(key)) => "convert {format} {key}"
      :convert(format, none) => "convert {format}"
    }
  }
}

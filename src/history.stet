// What a log adds up to at each position, and what may come next. Only claims use this.
part proofs/history

import ./command { Command, Declaration, Member }
import ./features { Feature, Level, Levels }
import ./meaning { Content, content_after, declaration_after, life_after, members_after }
import ./outline { Outline }
import ./replica { Entry }
import ./store { Store }

// The levels in force after the entry at `position`, given the store at an earlier position.
pub spec fn levels_at(store: Store, log: [Entry], position: Int) -> Levels {
  decreases position

  if position <= store.position or position > log.size { return store.levels }
  log[position - 1].command.levels_after(levels_at(store, log, position - 1))
}

// The same for one record. Each entry is read under the levels in force at its own position.
pub spec fn content_at(store: Store, log: [Entry], position: Int, key: Text) -> Content? {
  decreases position

  if position <= store.position or position > log.size { return store.content(key) }
  before = content_at(store, log, position - 1, key)
  content_after(log[position - 1].command, levels_at(store, log, position - 1), key, before)
}

pub spec fn declared_at(store: Store, log: [Entry], position: Int, member: Int) -> Declaration? {
  decreases position

  if position <= store.position or position > log.size { return store.declared(member) }
  declaration_after(
    log[position - 1].command,
    member,
    declared_at(store, log, position - 1, member),
  )
}

pub spec fn members_at(store: Store, log: [Entry], position: Int) -> [Member] {
  decreases position

  if position <= store.position or position > log.size { return store.members }
  members_after(log[position - 1].command, members_at(store, log, position - 1))
}

pub spec fn life_at(store: Store, log: [Entry], position: Int, member: Int) -> Int {
  decreases position

  if position <= store.position or position > log.size { return store.lives.get(member) }
  life_after(log[position - 1].command, member, life_at(store, log, position - 1, member))
}

// Whether `later` is what the log makes of `store`, by the position that `later` has reached.
pub spec fn adds_up_to(store: Store, log: [Entry], later: Store) -> Bool {
  store.position <= later.position <= log.size
    and later.levels == levels_at(store, log, later.position)
    and later.members == members_at(store, log, later.position)
    and (every member: Int {
      later.declared(member) == declared_at(store, log, later.position, member)
    })
    and (every member: Int {
      later.lives.get(member) == life_at(store, log, later.position, member)
    })
    and every key: Text {
      later.content(key) == content_at(store, log, later.position, key)
    }
}

// Whether the outline begins as the store is, and follows the log entry by entry.
pub spec fn is_outline_of(store: Store, log: [Entry], outline: Outline) -> Bool {
  opaque

  outline.start == store.position
    and outline.stages.size == log.size + 1
    and outline.stages[store.position].value.is_that_of(store)
    and every index, entry in log {
      outline.stages[index].value.leads_to(entry.command, outline.stages[index + 1].value)
    }
}

// Whether the rules let this command come after the entry at `position`.
pub spec fn may_follow(store: Store, log: [Entry], position: Int, command: Command) -> Bool {
  levels = levels_at(store, log, position)
  members = members_at(store, log, position)
  match command {
    :activate(feature, level) =>
      level > levels.level(feature) and is_agreed_at(store, log, position, feature, level)
    :downgrade(feature, level) => level < levels.level(feature)
      and is_agreed_at(store, log, position, feature, level)
      and (feature != :format or is_readable_at(store, log, position, level))
    :declare(member, declaration) => members.has(member)
      and if declared_at(store, log, position, member) is some(known) {
        known.serial < declaration.serial
      }
    :join(member, release, _) => not members.has(member) and release.support.covers(levels)
    :remove(member) => members.has(member) and members.size > 1
    else => true
  }
}

spec fn is_agreed_at(
  store: Store,
  log: [Entry],
  position: Int,
  feature: Feature,
  level: Level,
) -> Bool {
  every member in members_at(store, log, position) {
    declared_at(store, log, position, member) is some(declaration)
      and declaration.running.allows(feature, level)
      and if declaration.planned is some(planned) { planned.allows(feature, level) }
  }
}

spec fn is_readable_at(store: Store, log: [Entry], position: Int, format: Level) -> Bool {
  every key: Text {
    if content_at(store, log, position, key) is some(content) { content.format <= format }
  }
}

// Whether each entry after the store's position keeps the rules.
pub spec fn is_lawful(store: Store, log: [Entry]) -> Bool {
  every index in store.position..log.size { may_follow(store, log, index, log[index].command) }
}

// Whether the log after the store's position has no declaration of this member beyond `serial`.
pub spec fn has_none_after(store: Store, log: [Entry], member: Int, serial: Int) -> Bool {
  every index in store.position..log.size {
    if log[index].command is :declare(declarer, declaration) and declarer == member {
      declaration.serial <= serial
    }
  }
}

pub spec fn stays_member(store: Store, log: [Entry], member: Member) -> Bool {
  store.members.has(member)
    and every index in store.position..log.size { log[index].command != :remove(member) }
}

// Whether no entry after `start`, up to `end`, is a join or a removal.
pub spec fn keeps_members(log: [Entry], start: Int, end: Int) -> Bool {
  every index in max(start, 0)..min(end, log.size) {
    log[index].command is not :join(_, _, _) | :remove(_)
  }
}

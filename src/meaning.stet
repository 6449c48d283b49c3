// What an entry means for one record, for one declaration, or for the members. Only claims use
// this, and it mentions no release: all that matters is the entry and the levels in force at its
// position.
import ./command { Command, Declaration, Member }
import ./features { Levels }

// What a record holds, whatever its bytes are.
pub spec data Content { value: Int, format: Int }

// The record at `key` after this command, given what it was before. It's none if there's no record.
pub spec fn content_after(
  command: Command,
  levels: Levels,
  key: Text,
  before: Content?,
) -> Content? {
  match command {
    :put(named, value) if named == key => Content { value, format: levels.format }
    :add(named, amount) if named == key => {
      total = (before?.value else 0) + amount
      past_the_top = if levels.overflow == 1 { total - 65536 } else { 65535 }
      Content { value: if total <= 65535 { total } else { past_the_top }, format: levels.format }
    }
    :delete(named) if named == key => none
    :convert(format, named) if named is none or named == key => {
      held = try before
      Content { value: held.value, format: min(held.format, format) }
    }
    else => before
  }
}

pub spec fn declaration_after(command: Command, member: Int, before: Declaration?) -> Declaration? {
  match command {
    :declare(declarer, declaration) if declarer == member => declaration
    :join(joiner, release, _) if joiner == member => Declaration {
      serial: 1,
      running: release.support,
    }
    else => before
  }
}

pub spec fn members_after(command: Command, before: [Member]) -> [Member] {
  match command {
    :join(joiner, _, _) => {
      place = before.find_where(member => member > joiner) else before.size
      before[..place] + [joiner] + before[place..]
    }
    :remove(leaver) => before.filter(member => member != leaver)
    else => before
  }
}

pub spec fn life_after(command: Command, member: Int, before: Int) -> Int {
  if command is :join(joiner, _, life) and joiner == member { life } else { before }
}

pub spec fn is_join_of(command: Command, member: Int) -> Bool {
  command is :join(joiner, _, _) and joiner == member
}

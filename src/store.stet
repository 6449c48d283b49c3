// The replicated state: what the log adds up to at one position. Applying an entry depends on
// nothing but this state, and so not on which release applies it.
import ./command { Command, Declaration, Identity, Lives, Member }
import ./features { Feature, Level, Levels }
import ./meaning { Content, content_after, declaration_after, life_after, members_after }
import ./record { Record, Value, max_value }

// The first entry of the log is at position 1, and 0 is before it.
pub type Position = Size

pub data Recorded { declaration: Declaration, position: Position }

pub type Store {
  pub readonly position: Position = 0,
  pub readonly levels: Levels,
  pub readonly members: List<Member>,
  pub readonly declarations: List<Recorded?>,  // By number. Only a member's counts.
  pub readonly lives: Lives = Lives {},
  pub readonly records: Map<Text, Record> = Map(),
}
  // Software that supports the levels in force can read every record.
  claim every _, record in @records { record.format() <= @levels.format }

  // The members are in order of number, so none is counted twice.
  claim every later in 0..@members.size {
    every earlier in 0..later { @members[earlier] < @members[later] }
  }

  claim every member in @members { member < @declarations.size }

pub fn Store.new(member_count: Size, levels: Levels) -> Store {
  claim result.position == 0

  members = List.filled_by(member_count, member => Member(member))
  Store { levels, members, declarations: List.filled(member_count, none) }
}

pub type Refusal =
  // These give the level that the store has. A leader's is ahead of what's committed, so that level
  // may not be in force.
  | not_higher(found: Level)
  | not_lower(found: Level)
  | blocked(members: List<Objection>, keys: List<Text>)
  | stale_declaration
  | unsupported(Levels)
  | already_member(Member)
  | not_member(Member)
  | last_member(Member)
  // Only a leader can tell these.
  | change_pending(Position)
  | no_majority(missing: List<Member>)

// A member whose recorded declaration doesn't allow a level, or who has none.
pub data Objection { member: Member, recorded: Recorded? }

spec fn Store.is_agreed(self, feature: Feature, level: Level) -> Bool {
  every member in @members { consents(@declarations[member], feature, level) }
}

spec fn consents(recorded: Recorded?, feature: Feature, level: Level) -> Bool {
  recorded is some(known)
    and known.declaration.running.allows(feature, level)
    and if known.declaration.planned is some(planned) { planned.allows(feature, level) }
}

// Whether these are the members who hold the level back, each with what it has declared.
spec fn Store.are_objectors(self, objections: [Objection], feature: Feature, level: Level) -> Bool {
  (every objection in objections {
    @members.has(objection.member)
      and objection.recorded == @declarations[objection.member]
      and not consents(objection.recorded, feature, level)
  })
    and every member in @members {
      spec recorded = @declarations[member]
      consents(recorded, feature, level) or objections.has(Objection { member, recorded })
    }
}

// Whether these are the keys of the records that need more than the level.
spec fn Store.are_in_the_way(self, keys: [Text], feature: Feature, level: Level) -> Bool {
  every key: Text {
    keys.has(key)
      == (feature == :format and @records.get(key) is some(record) and record.format() > level)
  }
}

spec fn Store.is_needed_above(self, feature: Feature, level: Level) -> Bool {
  feature == :format and any _, record in @records { record.format() > level }
}

fn Store.objections(self, feature: Feature, level: Level) -> List<Objection> {
  claim result.is_empty() == @is_agreed(feature, level)
  claim @are_objectors(result, feature, level)

  var objections = List<Objection>()
  for member in @members {
    recorded = @declarations[member]
    if recorded is some(known) and known.declaration.allows(feature, level) { continue }
    objections.push(Objection { member, recorded })
  }

  objections
}

// The keys of the records that software at this level couldn't read.
fn Store.keys_above(self, feature: Feature, level: Level) -> List<Text> {
  claim result.is_empty() == not @is_needed_above(feature, level)
  claim @are_in_the_way(result, feature, level)

  match feature {
    :format =>
      @records.filter_map((key, record) => if record.format() > level { key } else { none })
    :overflow => []
  }
}

fn blocked_by(take members: List<Objection>, take keys: List<Text>) -> Refusal? {
  if members.is_empty() and keys.is_empty() { none } else { :blocked(members, keys) }
}

// Whether this node, or a later life of its name, has been a member by now.
pub fn Store.has_admitted(self, node: Identity) -> Bool {
  node.member < @declarations.size and node.life <= @lives.get(node.member)
}

// Why this command can't be the next entry of the log, if it can't.
pub fn Store.refusal(self, command: Command) -> Refusal? {
  // A name comes back only in a new life, or the wiped node would be taken for the one that it was.
  // The cluster picks the life, so no scenario can ask for an old one, and that has no refusal.
  require if command is :join(member, _, life) {
    @members.has(member) or not @has_admitted(Identity { member, life })
  }

  claim if command is :activate(feature, level) {
    (result is none) == (level > @levels.level(feature) and @is_agreed(feature, level))
  }

  claim if command is :downgrade(feature, level) {
    (result is none)
      == (level < @levels.level(feature)
        and @is_agreed(feature, level)
        and not @is_needed_above(feature, level))
  }

  claim if command is :declare(member, declaration) {
    (result is none)
      == (@members.has(member)
        and if @declared(member) is some(known) { known.serial < declaration.serial })
  }

  claim if command is :join(member, release, _) {
    (result is none) == (not @members.has(member) and release.support.covers(@levels))
  }

  claim if command is :remove(member) {
    (result is none) == (@members.has(member) and @members.size > 1)
  }

  claim command is :activate(_, _) | :downgrade(_, _) | :declare(_, _) | :join(_, _, _) | :remove(_)
    or result is none

  // It blames all that's in the way, and nothing else.
  claim if result is some(:blocked(members, keys)) {
    command is :activate(feature, level) | :downgrade(feature, level)
      and @are_objectors(members, feature, level)
      and @are_in_the_way(keys, feature, level)
  }

  match command {
    :activate(feature, level) => {
      found = @levels.level(feature)
      if level <= found { return :not_higher(found) }
      blocked_by(@objections(feature, level), [])
    }
    :downgrade(feature, level) => {
      found = @levels.level(feature)
      if level >= found { return :not_lower(found) }
      blocked_by(@objections(feature, level), @keys_above(feature, level))
    }
    :declare(member, declaration) => {
      if not @members.has(member) { return :not_member(member) }
      if @declarations[member] is some(known) and known.declaration.serial >= declaration.serial {
        return :stale_declaration
      }

      none
    }
    :join(member, release, _) => {
      if @members.has(member) { return :already_member(member) }
      if release.support.covers(@levels) { none } else { :unsupported(@levels) }
    }
    :remove(member) => {
      if not @members.has(member) { return :not_member(member) }
      if @members.size == 1 { :last_member(member) } else { none }
    }
    :open_term | :put(_, _) | :add(_, _) | :delete(_) | :convert(_, _) => none
  }
}

pub fn Store.value(self, key: Str) -> Value? { @records.get(key)?.value() }

pub spec fn Store.content(self, key: Text) -> Content? {
  record = try @records.get(key)
  Content { value: record.value(), format: record.format() }
}

pub spec fn Store.declared(self, member: Int) -> Declaration? {
  (try @declarations.get(member))?.declaration
}

fn sum(value: Value, amount: Value, overflow: Level) -> Value {
  total = value + amount
  if overflow == 1 { total % (max_value + 1) } else { min(total, max_value) }
}

fn converted(record: Record, format: Level) -> Record {
  claim result.value() == record.value()
  claim result.format() == min(record.format(), format)

  if record.format() > format { Record(record.value(), format) } else { record }
}

// Applies the entry at the next position, under the levels in force there. A leader only appends
// what `refusal` lets through, and every node checks that again here.
pub fn Store.apply(edit self, command: Command) {
  require @refusal(command) is none
  claim @position == old @position + 1
  claim @levels == command.levels_after(old @levels)
  claim @members == members_after(command, old @members)
  claim every member: Int {
    @lives.get(member) == life_after(command, member, (old @lives).get(member))
  }

  // No level changes, in either direction, without every member's recorded consent.
  claim every feature: Feature {
    @levels.level(feature) == (old @levels).level(feature)
      or (old self).is_agreed(feature, @levels.level(feature))
  }

  // A member's recorded declaration changes only to a later one of its own. Nothing is left of it
  // once that name has left, and joined again.
  claim @declarations.size
    == max(old @declarations.size, if command is :join(joiner, _, _) { joiner + 1 } else { 0 })
  claim every member: Int {
    @declared(member) == declaration_after(command, member, (old self).declared(member))
  }

  claim every member in 0..old @declarations.size {
    spec before = (old @declarations)[member]
    if command is :declare(declarer, declaration) and declarer == member {
      @declarations[member]?.declaration == declaration
        and if before is some(known) { declaration.serial > known.declaration.serial }
    } else if command is :join(joiner, release, life) and joiner == member {
      not (old @members).has(member)
        and life > (old @lives).get(member)
        and @declarations[member] == Recorded {
          declaration: Declaration { serial: 1, running: release.support },
          position: @position,
        }
    } else {
      @declarations[member] == before
    }
  }

  // Each record ends up as the command means it to, in both its value and its format.
  claim every key: Text {
    @content(key) == content_after(command, old @levels, key, (old self).content(key))
  }

  // Only a write changes a value, and only that of its own key. A conversion or a downgrade
  // doesn't.
  claim every key: Text { writes(command, key) or @value(key) == (old self).value(key) }
  claim if command is :convert(format, none) { not @is_needed_above(:format, format) }

  @position += 1
  match command {
    :open_term => {}
    :declare(member, declaration) => @declarations[member] = Recorded {
      declaration,
      position: @position,
    }
    :join(member, release, _) => {
      declaration = Declaration { serial: 1, running: release.support }
      @declarations.grow_to(member + 1, none)
      @declarations[member] = Recorded { declaration, position: @position }
      command.change_members(edit @members)
      command.change_lives(edit @lives)
    }
    :remove(_) => command.change_members(edit @members)
    :activate(_, _) | :downgrade(_, _) => @levels = command.levels_after(@levels)
    :put(key, value) => @records[key] = Record(value, @levels.format)
    :add(key, amount) => {
      value = @records.get(key)?.value() else 0
      @records[key] = Record(sum(value, amount, @levels.overflow), @levels.format)
    }
    :delete(key) => @records.swap_remove(key)
    :convert(format, some(key)) => {
      if edit @records.get(key) is some(record) { record = converted(record, format) }
    }
    :convert(format, none) => for _, edit record in @records { record = converted(record, format) }
  }
}

spec fn writes(command: Command, key: Text) -> Bool {
  match command {
    :put(written, _) | :add(written, _) | :delete(written) => written == key
    else => false
  }
}

// One node's copy of the log and of the store, and the release that works on them. All of it is on
// disk, so it survives a crash and a change of release.
part replica_copies

import ./command { Command, Life, Member }
import ./features { Levels, Release, Support }
import ./history {
  adds_up_to, an_outline_is_true, appending_keeps_the_past, applying_keeps_the_future,
  is_outline_of, levels_at, life_at, members_at, only_a_removal_drops_a_member, stays_member,
}
import ./outline { Outline, Stage }
import ./store { Position, Store }

pub type Term = Size
pub data Entry { term: Term, command: Command }

pub type Replica {
  pub readonly release: Release,
  pub readonly log: List<Entry> = [],
  pub readonly committed: Position = 0,
  pub readonly store: Store,
  pub readonly copied_at: Position = 0,  // Where it last took a copy of another node's store.
  outline: Outline,
  // The `final_store` of its last leadership, so that the next needn't work all of that out again.
  // The log may have grown since.
  kept_final_store: Store? = none,
}
  claim @store.position <= @committed <= @log.size
  claim is_outline_of(@store, @log, @outline)
  claim if @kept_final_store is some(later) { adds_up_to(@store, @log, later) }
  claim every method { @store.position >= old @store.position }
  claim every method except [accept, take_offered_copy, take_requested_copy, go_on_from_copy] {
    @has_applied_from(old @store)
  }

pub fn Replica.new(release: Release, take store: Store) -> Replica {
  require store.position == 0

  Replica { release, outline: Outline(store), store }
}

pub fn Replica.term_at(self, position: Position) -> Term {
  if position == 0 { 0 } else { @log[position - 1].term }
}

pub fn Replica.last_term(self) -> Term { @term_at(@log.size) }

// Whether its store is what its log makes of `start`, under levels that its release supports.
pub spec fn Replica.has_applied_from(self, start: Store) -> Bool {
  adds_up_to(start, @log, @store)
    and if @store.position > start.position {
      every position in start.position..=@store.position {
        @release.support.covers(levels_at(start, @log, position))
      }
    }
}

// Whether this is what the store will be if the whole log commits.
pub spec fn Replica.ends_in(self, store: Store) -> Bool {
  store.position == @log.size and adds_up_to(@store, @log, store)
}

// Whether software with this support can run the levels at every position from the store's up to
// `end`.
pub spec fn Replica.suits(self, support: Support, end: Int) -> Bool {
  every position in @store.position..=end { support.covers(levels_at(@store, @log, position)) }
}

pub spec fn Replica.supports_through(self, end: Int) -> Bool { @suits(@release.support, end) }

pub spec fn Replica.stops_at(self, position: Int) -> Bool {
  @supports_through(position - 1) and not @supports_through(position)
}

// Levels that a release doesn't support, and the position at which they're in force.
pub data Obstacle { position: Position, levels: Levels }

// The first position, from the store's own onward, whose levels this release doesn't support.
pub fn Replica.obstacle(self) -> Obstacle? {
  claim (result is none) == @supports_through(@log.size)
  claim if result is some(found) {
    @store.position <= found.position <= @log.size and @stops_at(found.position)
  }

  @obstacle_for(@release)
}

// The same for any release.
pub fn Replica.obstacle_for(self, release: Release) -> Obstacle? {
  claim (result is none) == @suits(release.support, @log.size)
  claim if result is some(found) {
    @store.position <= found.position <= @log.size
      and @suits(release.support, found.position - 1)
      and found.levels == levels_at(@store, @log, found.position)
      and not release.support.covers(found.levels)
  }

  proof an_outline_is_true(@store, @log, @outline, @log.size)
  position = try @outline.first_beyond(release)
  Obstacle { position, levels: @outline.stages[position].levels }
}

// How far software with this support can follow the log, going by the releases that it includes.
pub fn Replica.reach_of(self, support: Support) -> Position {
  var reach = @store.position
  for release in Release.all {
    if support.includes(release.support) {
      reach = max(reach, @obstacle_for(release)?.position else @log.size)
    }
  }

  reach
}

pub fn Replica.is_stopped(self) -> Bool {
  claim result == not @supports_through(@log.size)

  @obstacle() is not none
}

// The levels in force once the log is committed up to `end`, whether or not it can apply that.
pub fn Replica.levels_after(self, end: Position) -> Levels {
  require @store.position <= end <= @log.size
  claim result == levels_at(@store, @log, end)

  proof an_outline_is_true(@store, @log, @outline, end)
  @outline.stages[end].levels
}

// A change of members counts as soon as it's in the log, committed or not.
pub fn Replica.members(self) -> [Member] {
  claim result == members_at(@store, @log, @log.size)

  proof an_outline_is_true(@store, @log, @outline, @log.size)
  @outline.last().members
}

// So does the life in which a name has joined.
pub fn Replica.life_of(self, member: Member) -> Life {
  claim result == life_at(@store, @log, @log.size, member)

  proof an_outline_is_true(@store, @log, @outline, @log.size)
  @outline.last().lives.get(member)
}

// Whether this is a member of its store, and no later entry removes it.
pub fn Replica.is_staying(self, member: Member) -> Bool {
  claim result == stays_member(@store, @log, member)

  // A node that's being removed asks at every tick, so it's answered without a search.
  proof only_a_removal_drops_a_member(@store, @log, member, @log.size)
  @store.members.has(member)
    and @members().has(member)
    and not @log[@store.position..].any(entry => entry.command == :remove(member))
}

// Whether it's the same as `other`, whatever each has kept from leading.
pub spec fn Replica.is_same_as(self, other: Replica) -> Bool {
  @release == other.release
    and identical(@log, other.log)
    and @committed == other.committed
    and identical(@store, other.store)
    and @copied_at == other.copied_at
}

// What the store will be if the whole log commits. A leader judges each request against this.
pub fn Replica.take_final_store(edit self) -> Store {
  require not @is_stopped()
  claim @ends_in(result) and @is_same_as(old self)

  var store = @kept_final_store.take() else copy @store
  while store.position < @log.size {
    invariant adds_up_to(@store, @log, store)

    // allow(slow-guard): it only loops for a change of level
    store.apply(@log[store.position].command)
  }

  store
}

// Takes that back from a leader that steps down.
pub fn Replica.keep_final_store(edit self, take store: Store) {
  proved require @ends_in(store)
  claim @is_same_as(old self)

  @kept_final_store = store
}

pub fn Replica.append(edit self, take entry: Entry) {
  claim @log == old @log + [entry]
  claim @committed == old @committed

  @outline.push(entry.command)
  @log.push(entry)
  proof appending_keeps_the_past(@store, old @log, @log, old @log.size)
}

// Marks the log as committed up to `position`, and applies as much as this release can.
pub fn Replica.commit(edit self, position: Position) {
  require position <= @log.size
  claim @committed == max(old @committed, position)
  claim @log == old @log

  // It applies only what it supports, and gets what the log adds up to, whatever its release.
  claim @store.position == old @store.position or (old self).supports_through(@store.position)
  claim adds_up_to(old @store, @log, @store)

  // It stops short only where it has to.
  claim @store.position == @committed or not (old self).supports_through(@store.position + 1)

  @committed = max(@committed, position)
  support = @release.support
  while @store.position < @committed {
    invariant old @store.position <= @store.position <= @committed
    invariant adds_up_to(old @store, @log, @store)

    command = @log[@store.position].command
    if not support.covers(@store.levels) { break }
    if not support.covers(command.levels_after(@store.levels)) { break }
    @store.apply(command)  // allow(slow-guard): it only loops for a change of level
  }

  @outline.start_at(@store.position)
  if @kept_final_store is some(later) and later.position < @store.position {
    @kept_final_store = none
  }

  proof applying_keeps_the_future(old @store, @log, @store, @log.size)
}

pub fn Replica.change_release(edit self, release: Release) {
  claim identical(self, Replica { ..old self, release })

  @release = release
}

// Newer software may be able to apply what the last release stopped at.
pub fn Replica.catch_up(edit self) {
  claim @release == old @release and @log == old @log and @committed == old @committed
  claim if (old self).supports_through(@log.size) { @supports_through(@log.size) }

  @commit(@committed)
}

// A stretch of a leader's log, for a follower.
pub data Batch {
  after: Position,
  after_term: Term,
  entries: List<Entry>,
  committed: Position,
  // The leader's store, for a follower that has stopped but supports the levels there.
  offered_copy: Store? = none,
}

// Whether all that the batch says is true of this replica.
pub spec fn Replica.is_source_of(self, batch: Batch) -> Bool {
  batch.after <= @log.size
    and batch.after_term == @term_at(batch.after)
    and batch.entries.is_prefix_of(@log[batch.after..])
    and batch.committed == @committed
    and if batch.offered_copy is some(store) { identical(store, @store) }
}

pub fn Replica.batch(self, after: Position, max_entries: Size) -> Batch {
  Batch {
    after,
    after_term: @term_at(after),
    entries: copy @log[after..].first_items(max_entries),
    committed: @committed,
  }
}

// Each entry of `merged` comes from the log or from the same position in the batch. The log's own
// entries stay, up to the first whose term conflicts with the batch's.
pub spec fn is_merge_of(log: [Entry], after: Position, entries: [Entry], merged: [Entry]) -> Bool {
  (every index, entry in merged {
    log.get(index) == entry or entries.get(index - after) == entry
  })
    and every kept in 0..=log.size {
      if every index in after..min(kept, after + entries.size) {
        log[index].term == entries[index - after].term
      } {
        log[..kept].is_prefix_of(merged)
      }
    }
}

// Whether the log has the terms that the batch gives, up to `end`.
pub spec fn Replica.holds(self, batch: Batch, end: Position) -> Bool {
  end <= min(@log.size, batch.after + batch.entries.size)
    and batch.after <= @log.size
    and @term_at(batch.after) == batch.after_term
    and every index in batch.after..end {
      @log[index].term == batch.entries[index - batch.after].term
    }
}

// Takes in a leader's batch, and returns the position up to which the leader may count on this
// replica. That's none if the batch doesn't continue this log.
//
// An entry beyond this release's levels is stored only once it's committed. So an activation can't
// commit unless a majority supported it as they took it, even if their declarations are out of
// date.
pub fn Replica.accept(edit self, batch: Batch) -> Position? {
  claim (old @log)[..old @committed].is_prefix_of(@log) and @committed >= old @committed
  claim @release == old @release
  claim if result is some(end) {
    end <= @log.size and (end <= @committed or @supports_through(end))
  }

  spec continues =
    batch.after <= old @log.size and (old self).term_at(batch.after) == batch.after_term
  claim if continues { result is not none } else { result is none and identical(self, old self) }
  claim is_merge_of(old @log, batch.after, batch.entries, @log)

  claim if result is some(end) { @holds(batch, end) }
  claim @has_applied_from(old @store)
    or (batch.offered_copy is some(store)
      and @release.support.covers(store.levels)
      and @has_applied_from(store))

  // It commits nothing beyond the batch, since its own entries there may not be the leader's.
  claim @committed <= max(old @committed, min(batch.committed, batch.after + batch.entries.size))

  if batch.after > @log.size or @term_at(batch.after) != batch.after_term { return none }

  end = batch.after + batch.entries.size
  already_held = @merge(batch.after, batch.entries)
  @commit(min(batch.committed, end))
  if batch.offered_copy is some(store) { @take_offered_copy(store) }

  // What it held before has to stay, since an earlier release may have acknowledged it.
  vouched = @vouched()
  spec longer = @log
  @forget_after(max(vouched, already_held))
  proof appending_keeps_the_past(batch.offered_copy else @store, @log, longer, @log.size)
  min(vouched, end)
}

// Puts the entries in the log, in place of any that they conflict with. Returns how much of the log
// is as it was.
fn Replica.merge(edit self, after: Position, entries: [Entry]) -> Position {
  require after <= @log.size
  claim (old @log)[..@committed].is_prefix_of(@log) and @committed == old @committed
  claim @release == old @release
  claim is_merge_of(old @log, after, entries, @log)
  claim is_merge_of(old @log, after, entries, @log[..result])
  claim every index, entry in entries { @log.get(after + index)?.term == entry.term }

  for index, entry in entries {
    kept = after + index
    if kept < @log.size and @log[kept].term == entry.term { continue }
    @forget_after(kept)
    @extend(entries[index..])
    return kept
  }

  @log.size
}

fn Replica.extend(edit self, entries: [Entry]) {
  claim @log == old @log + entries

  for entry in entries { @append(entry) }
}

fn Replica.forget_after(edit self, position: Position) {
  require position >= @committed  // Elections make sure that no leader asks for more.
  claim every end in 0..=@log.size {
    if (old self).supports_through(end) { @supports_through(end) }
  }

  @log.truncate(position)
  @outline.forget_after(position)
  if @kept_final_store is some(later) and later.position > position { @kept_final_store = none }
  proof appending_keeps_the_past(@store, @log, old @log, @log.size)
}

// The end of the entries that are either committed already, or supported by this release.
fn Replica.vouched(self) -> Position {
  claim @committed <= result <= @log.size
  claim result == @committed or @supports_through(result)

  if @obstacle() is some(obstacle) { max(obstacle.position - 1, @committed) } else { @log.size }
}

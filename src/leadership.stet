// What a node keeps and does only while it leads: it judges requests, sends out its log, and
// commits what a majority has.
import ./command { Command, Declaration, Member }
import ./features { Support }
import ./history {
  appending_keeps_the_past, applying_keeps_the_future, keeps_members, may_follow,
  only_a_change_moves_the_members,
}
import ./meaning { is_join_of }
import ./message { Receipt }
import ./replica { Batch, Entry, Replica, Term }
import ./store { Position, Refusal, Store }

const heartbeat_ticks = 5
const max_batch_entries = 64

// How long a leader goes on without a majority that takes its entries.
const patience_ticks = 40

type Progress {
  matched: Position = 0,  // The member has acknowledged the log up to here.
  send_after: Position,
  quiet_ticks: Size = 0,      // Since it last kept up.
  has_kept_up: Bool = false,  // Whether it ever has, in this term.
  // Its software, if it was last known to be short of its join, or to have stopped. Each earns it
  // one large batch. So `batch_for` uses them up, and only another receipt sets them again.
  joining_with: Support? = none,
  stopped_with: Support? = none,
}

fn Progress.note(edit self, receipt: Receipt) {
  claim @matched == max(old @matched, receipt.matched else 0)

  if receipt.standing is :keeping_up {
    @quiet_ticks = 0
    @has_kept_up = true
  }

  @joining_with = if receipt.is_joining { receipt.declaration.running } else { none }
  @stopped_with = if receipt.standing is :stopped { receipt.declaration.running } else { none }

  if receipt.matched is some(matched) { @matched = max(@matched, matched) }

  // What a member has committed is sure to match, so that's where to go back to.
  @send_after = max(@matched, receipt.matched else receipt.committed)
}

pub type Leadership {
  pub readonly leader: Member,
  pub readonly term: Term,
  // The store at the end of the log, committed or not. An entry can only commit after all of those
  // before it, so this is the store that the next entry will meet, whoever leads by then. The
  // replica keeps it between leaderships, as `kept_final_store`.
  final_store: Store,
  opened_at: Position,       // Its first entry.
  changed_at: Position = 0,  // Its latest change of members, if it has made one.
  progress: List<Progress>,  // By number. Only a member's counts.
  ticks_to_heartbeat: Size = 0,
}
  // Only a member's receipt counts as its acknowledgement.
  claim every method except [hear, propose, append] {
    every member: Int {
      member == @leader or @acknowledged(member) == (old self).acknowledged(member)
    }
  }

// What's true of a leader and its replica between any two steps.
pub spec fn Leadership.fits(self, replica: Replica) -> Bool {
  replica.ends_in(@final_store)
    and replica.supports_through(replica.log.size)
    and @progress.size == @final_store.declarations.size
    and @leader < @progress.size
    and @acknowledged(@leader) <= replica.log.size
    and 1 <= @opened_at <= replica.log.size + 1
    and (every index in @opened_at - 1..replica.log.size { replica.log[index].term == @term })
    and (replica.committed < @opened_at or replica.store.position == replica.committed)
    and @tracks_changes(replica)
}

// It changes the members one at a time, and only once an entry of its own has committed.
spec fn Leadership.tracks_changes(self, replica: Replica) -> Bool {
  keeps_members(replica.log, max(@opened_at - 1, @changed_at), replica.log.size)
    and if @changed_at > 0 {
      replica.committed >= @opened_at
        and @changed_at <= replica.log.size
        and replica.log[@changed_at - 1].command is :join(_, _, _) | :remove(_)
        and keeps_members(replica.log, replica.committed, @changed_at - 1)
    }
}

// What a join or a removal needs, beyond what any store can check.
pub spec fn Leadership.may_change(self, command: Command, replica: Replica) -> Bool {
  is_settled = keeps_members(replica.log, replica.committed, replica.log.size)
  match command {
    :join(_, release, _) => is_settled and replica.suits(release.support, replica.log.size)
    :remove(leaver) => {
      rest = @final_store.members.filter(member => member != leaver)
      is_settled and rest.count(member => not @is_keeping_up_spec(member)) * 2 < rest.size
    }
    else => true
  }
}

// Its 40 ticks are the 400 ms that NOTES.md promises. They're written out so that the proof fails
// if `patience_ticks` changes.
spec fn Leadership.is_keeping_up_spec(self, member: Member) -> Bool {
  member == @leader
    or (@progress.get(member) is some(progress)
      and progress.has_kept_up
      and progress.quiet_ticks < 40)
}

// While the leader is a member, the log says what it runs, so no level that it can't support is
// allowed.
pub spec fn Leadership.has_declared(self, replica: Replica) -> Bool {
  if @final_store.members.has(@leader) {
    @final_store.declared(@leader)?.running == replica.release.support
  }
}

// How much of the log it counts this member as having.
pub spec fn Leadership.acknowledged(self, member: Int) -> Int {
  @progress.get(member)?.matched else 0
}

// How much of the log this receipt is good for. That's none if the log hasn't reached its sender's
// number.
pub spec fn Leadership.credit(self, sender: Member, receipt: Receipt) -> Position {
  if sender < @final_store.declarations.size { receipt.matched else 0 } else { 0 }
}

spec fn Leadership.majority_holds(self, position: Int, members: [Member]) -> Bool {
  members.count(member => @acknowledged(member) >= position) * 2 > members.size
}

// A leader only adds to its log. It commits up to an entry of its own term that a majority of the
// members at that position has acknowledged, since one of an earlier term may still be replaced
// even if a majority has it.
pub spec fn Leadership.accounts_for(self, before: Replica, after: Replica) -> Bool {
  after.release == before.release
    and before.log.is_prefix_of(after.log)
    and (every index in before.log.size..after.log.size { after.log[index].term == @term })
    and after.committed >= before.committed
    and if after.committed > before.committed {
      after.term_at(after.committed) == @term
        and after.store.position == after.committed
        and @majority_holds(after.committed, after.store.members)
    }
}

// The leader's own declaration goes in first, so that it can't activate what it doesn't support.
pub fn Leadership.begin(
  leader: Member,
  term: Term,
  declaration: Declaration,
  edit replica: Replica,
) -> Leadership {
  proved require declaration.running == replica.release.support
  proved require replica.supports_through(replica.log.size)
  claim result.fits(replica) and result.has_declared(replica)
  claim result.accounts_for(old replica, replica)
  claim result.leader == leader and result.term == term
  claim every member: Int { member == leader or result.acknowledged(member) == 0 }
  claim every index in old replica.log.size..replica.log.size {
    replica.log[index].command is :open_term
      or replica.log[index].command == :declare(leader, declaration)
  }

  final_store = replica.take_final_store()
  progress = List.filled(final_store.declarations.size, Progress { send_after: replica.log.size })
  if final_store.declarations[leader]?.declaration is some(known) and known != declaration {
    if known.serial >= declaration.serial { panic("only a member declares for itself") }
  }

  var leadership = Leadership {
    leader,
    term,
    final_store,
    opened_at: replica.log.size + 1,
    progress,
  }

  leadership.append(:open_term, edit replica)
  leadership.record(leader, declaration, edit replica)
  leadership
}

// In a stall, the same few nodes lead again and again, over a log that only grows.
pub fn Leadership.end(take self, edit replica: Replica) {
  proved require @fits(replica)
  claim replica.is_same_as(old replica)

  replica.keep_final_store(take @final_store)
}

// The members at the end of the log.
fn Leadership.members(self) -> [Member] { @final_store.members }

// Those it sends batches to. A node that's being removed is one until that commits, or else it
// might stand for election meanwhile, and so undo it.
pub fn Leadership.audience(self, replica: Replica) -> [Member] {
  former = replica.store.members[..]
  if @changed_at > replica.committed and former.size > @members().size {
    former
  } else {
    @members()
  }
}

// Where the log ends for this node. One that's being removed isn't sent its removal, so that its
// log is never as recent as the members', and none of them will vote for it.
fn Leadership.end_for(self, member: Member, replica: Replica) -> Position {
  if @changed_at > 0 and not @members().has(member) { @changed_at - 1 } else { replica.log.size }
}

// A request that it isn't ready for has to wait, for this leader or the next.
pub fn Leadership.is_ready_for(self, command: Command, replica: Replica) -> Bool {
  // Until an entry of its own has committed, an earlier leader's change of members may still win,
  // and the majorities of two such changes needn't overlap.
  if command.changes_members() { return replica.committed >= @opened_at }

  // A leader that's removing itself has no say in the levels, but can't lead beyond its own.
  replica.release.support.covers(command.levels_after(@final_store.levels))
    or @final_store.refusal(command) is not none
}

fn Leadership.refusal(self, command: Command, replica: Replica) -> Refusal? {
  proved require @fits(replica)
  proved require if command.changes_members() { replica.committed >= @opened_at }
  claim (result is none)
    == (@may_change(command, replica)
      and may_follow(replica.store, replica.log, replica.log.size, command))

  if command.changes_members() and @changed_at > replica.committed {
    return :change_pending(@changed_at)
  }

  // A joiner may have to go on from the store as it is now.
  if command is :join(joiner, release, _)
      and not @members().has(joiner)
      and replica.obstacle_for(release) is some(obstacle) {
    return :unsupported(obstacle.levels)
  }

  if @final_store.refusal(command) is some(refusal) { return refusal }
  if command is :remove(leaver) {
    rest = @members().filter(member => member != leaver)
    missing = rest.filter(member => not @is_keeping_up(member))
    prove missing.size == rest.count(member => not @is_keeping_up_spec(member))
    if missing.size * 2 >= rest.size { return :no_majority(missing) }
  }

  none
}

fn Leadership.is_keeping_up(self, member: Member) -> Bool {
  claim result == @is_keeping_up_spec(member)

  progress = @progress[member]
  member == @leader or (progress.has_kept_up and progress.quiet_ticks < patience_ticks)
}

// Appends the command and returns its position, or fails with the refusal.
pub fn Leadership.propose(edit self, command: Command, edit replica: Replica) -> Position {
  require command is not :declare(_, _)  // Only a member declares for itself.
  require @is_ready_for(command, replica)
  proved require @fits(replica) and @has_declared(replica)
  claim @has_declared(replica)
  claim @fits(replica) and @accounts_for(old replica, replica)
  claim succeeds
    == (may_follow(old replica.store, old replica.log, old replica.log.size, command)
      and (old self).may_change(command, old replica))
  claim if command is :join(_, _, _) | :remove(_) {
    (old replica).term_at(old replica.committed) == @term
  }

  // What a name had acknowledged before it joined again counts for nothing.
  claim every member: Int {
    member == @leader
      or @acknowledged(member)
        == if succeeds and is_join_of(command, member) {
          0
        } else {
          (old self).acknowledged(member)
        }
  }

  claim if fails { identical(replica, old replica) }
  claim if succeeds {
    replica.log == old replica.log + [Entry { term: @term, command }] and result == replica.log.size
  }

  if @refusal(command, replica) is some(refusal) { fail refusal }
  if command is :join(joiner, _, _) and joiner == @leader {
    panic("a leader steps down as soon as its removal commits")
  }

  @append(command, edit replica)
  replica.log.size
}

// Puts a member's declaration in the log, unless that one or a later one is there already.
pub fn Leadership.record(
  edit self,
  member: Member,
  declaration: Declaration,
  edit replica: Replica,
) {
  proved require @fits(replica)
  claim @fits(replica) and @accounts_for(old replica, replica)
  claim replica.log == old replica.log
    or replica.log
      == old replica.log + [Entry { term: @term, command: :declare(member, declaration) }]
  claim if replica.committed == old replica.committed {
    replica.store.members == old replica.store.members
  }

  claim @final_store.members == old @final_store.members
  claim every other: Int { @acknowledged(other) >= (old self).acknowledged(other) }
  claim every other: Int {
    spec before = (old @final_store).declared(other)
    spec is_news = other == member
      and (old @final_store).members.has(member)
      and if before is some(known) { known.serial < declaration.serial }
    @final_store.declared(other) == if is_news { declaration } else { before }
  }

  command: Command = :declare(member, declaration)
  if @final_store.refusal(command) is none { @append(command, edit replica) }
}

fn Leadership.append(edit self, command: Command, edit replica: Replica) {
  proved require @fits(replica)
  proved require replica.release.support.covers(command.levels_after(@final_store.levels))
  proved require if command.changes_members() { max(@opened_at, @changed_at) <= replica.committed }
  claim @fits(replica) and @accounts_for(old replica, replica)
  claim replica.log == old replica.log + [Entry { term: @term, command }]
  claim if replica.committed == old replica.committed {
    replica.store.members == old replica.store.members
  }

  claim @acknowledged(@leader) >= (old self).acknowledged(@leader)
  claim every member: Int {
    member == @leader
      or @acknowledged(member)
        == if is_join_of(command, member) { 0 } else { (old self).acknowledged(member) }
  }

  if command.changes_members() { @changed_at = replica.log.size + 1 }
  @final_store.apply(command)  // allow(slow-guard): it only loops for a change of level
  if command is :join(member, release, _) {
    // It may be stopped from the start, and to wait until it says so would hold up the join.
    joiner = Progress {
      send_after: 0,
      joining_with: release.support,
      stopped_with: release.support,
    }

    @progress.grow_to(member + 1, joiner)
    @progress[member] = joiner
  }

  replica.append(Entry { term: @term, command })
  proof appending_keeps_the_past(replica.store, old replica.log, replica.log, old replica.log.size)
  @progress[@leader].matched = replica.log.size
  @ticks_to_heartbeat = 0
  @advance_commit(edit replica)
}

fn Leadership.advance_commit(self, edit replica: Replica) {
  proved require @fits(replica)
  claim @fits(replica) and @accounts_for(old replica, replica)
  claim replica.log == old replica.log
  claim if replica.committed == old replica.committed {
    replica.store.members == old replica.store.members
  }

  var position = @held_by_majority(@members())
  if position < @changed_at {
    // The entries before a change can commit without it.
    position = min(@held_by_majority(replica.store.members), @changed_at - 1)
  }

  if position >= @opened_at {
    proof only_a_change_moves_the_members(replica.store, replica.log, position, replica.log.size)
    proof only_a_change_moves_the_members(replica.store, replica.log, replica.committed, position)
    replica.commit(position)
    proof applying_keeps_the_future(old replica.store, replica.log, replica.store, replica.log.size)
  }
}

// How much of the log a majority of these members has.
fn Leadership.held_by_majority(self, members: [Member]) -> Position {
  claim result == 0 or @majority_holds(result, members)

  var best: Position = 0
  for candidate in members {
    position = @progress[candidate].matched
    if position > best
        and members.count(member => @progress[member].matched >= position) * 2 > members.size {
      best = position
    }
  }

  best
}

// Returns whether a heartbeat is due.
pub fn Leadership.tick(edit self) -> Bool {
  for member, edit progress in @progress {
    if member != @leader { progress.quiet_ticks += 1 }
  }

  is_due = @ticks_to_heartbeat == 0
  @ticks_to_heartbeat = if is_due { heartbeat_ticks - 1 } else { @ticks_to_heartbeat - 1 }
  is_due
}

// Members that decline its entries count as missing. Otherwise a leader whose activation can never
// commit would keep them from electing another.
pub fn Leadership.has_majority(self) -> Bool {
  members = @members()
  members.count(member => @progress[member].quiet_ticks < patience_ticks) * 2 > members.size
}

// A copy of the store is large, so a member gets at most one each time that it says it has stopped.
// In the same way, one that's joining gets all that it missed in a single batch. That leaves out
// what it would decline, or it would be sent all of that again and again.
pub fn Leadership.batch_for(edit self, member: Member, replica: Replica) -> Batch {
  claim replica.is_source_of(result)
  claim if @changed_at > 0 and not @members().has(member) {
    result.after + result.entries.size < @changed_at
  }

  end = @end_for(member, replica)
  edit progress = @progress[member]
  var max_entries: Size = max_batch_entries
  if progress.joining_with.take() is some(support) {
    caught_up = max(replica.committed, min(@changed_at, replica.reach_of(support)))
    max_entries += max(caught_up - progress.send_after, 0)
  }

  var batch = replica.batch(progress.send_after, min(max_entries, end - progress.send_after))
  is_up_to_store = batch.after + batch.entries.size >= replica.store.position
  if progress.stopped_with.take() is some(support) and support.covers(replica.store.levels) {
    if is_up_to_store { batch.offered_copy = replica.store }
  }

  batch
}

// Returns whether there's something new to send to that member at once.
pub fn Leadership.hear(edit self, member: Member, receipt: Receipt, edit replica: Replica) -> Bool {
  require member != @leader
  proved require @fits(replica) and @has_declared(replica)
  claim @has_declared(replica)
  claim @fits(replica) and @accounts_for(old replica, replica)
  claim every index in old replica.log.size..replica.log.size {
    replica.log[index].command == :declare(member, receipt.declaration)
  }

  claim @acknowledged(member)
    == max((old self).acknowledged(member), (old self).credit(member, receipt))
  claim every other: Int {
    other == member or other == @leader or @acknowledged(other) == (old self).acknowledged(other)
  }

  // A node whose join was lost may answer a batch of an earlier term, and this log never had it.
  edit progress = @progress.get(member) else return false
  before = copy progress
  progress.note(receipt)
  send_after = progress.send_after
  if send_after > before.matched { @advance_commit(edit replica) }
  spec (led, held) = (self, replica)
  @record(member, receipt.declaration, edit replica)

  // Recording takes no acknowledgement away, so what has just committed still has its majority.
  prove held.store.members.count(holder => led.acknowledged(holder) >= held.committed)
    <= held.store.members.count(holder => @acknowledged(holder) >= held.committed)
  prove @accounts_for(old replica, replica)
  send_after != before.send_after
    and send_after < @end_for(member, replica)
    and @audience(replica).has(member)
}

// The rules that each node follows: Raft, with feature levels. A node uses no clock and no network.
// It's given ticks and messages, and returns the messages to send once its state is on disk.
part node_claims, node_listening, node_receive_claims

import ./command { Command, Declaration, Identity, Life, Member }
import ./features { Levels, Release }
import ./history {
  a_plan_bounds_the_levels, has_none_after, is_lawful, levels_at, life_at, may_follow, members_at,
  stays_member,
}
import ./leadership { Leadership }
import ./meaning { is_join_of }
import ./message { Ballot, Body, Message, Receipt, Standing }
import ./replica {
  Batch, Entry, Need, Obstacle, Replica, RequestedCopy, Term, has_taken, is_merge_of,
}
import ./store { Position, Store }

// How long a node waits to hear from a leader before it may stand for election, or, if it has
// stopped, ask for a copy of the store. It puts off an outsider's ballot for just as long.
const election_ticks = 15

type Role = follower | candidate(voters: Set<Member>) | leader(Leadership)

// Whose store a node took a copy of.
pub type Giver = leader | peer(Member)

pub type Node {
  pub readonly id: Member,
  pub readonly life: Life,
  // These are on disk.
  pub readonly replica: Replica,
  pub readonly term: Term = 0,
  pub readonly voted_for: Identity? = none,
  pub readonly plan: Release? = none,  // The release that it has been asked to change to.
  leader_term: Term = 0,               // The latest term that it knows to have had a leader.
  serial: Size = 1,                    // That of its declaration.
  // A crash loses these.
  role: Role = :follower,
  pledges: Set<Member> = Set(),  // While it stands, those who are waiting for a backed ballot.
  quiet_ticks: Size = 0,
  loyal_ticks: Size = 0,                // Since it started, resigned, voted or heard from a leader.
  put_off: Message? = none,             // The latest ballot that it has put off.
  next_to_ask: Member = 0,              // This is 0 between its rounds of pleas.
  pub readonly giver: Giver = :leader,  // Who sent the last batch or copy that it took in.
}
  claim if @role is :leader(leadership) {
    leadership.fits(@replica)
      and leadership.has_declared(@replica)
      and leadership.leader == @id
      and leadership.term == @term
  }

  // A node that has stopped neither leads nor stands.
  claim @role is :follower or @supports_log()

  claim every method { keeps_promises(old self, self) }
  claim every method { @id == old @id and @life == old @life }

  // Only standing, or a vote, brings it any closer to leading.
  claim every method except [stand, tick, receive, count_vote] { gains_no_ground(old self, self) }

  // Only a batch or a copy changes a follower's log, and only a receipt adds to a leader's tally.
  claim every method except [receive, follow, take_requested_copy] {
    changes_log_only_by_leading(old self, self)
  }
  claim every method except [receive, hear, propose] { tallies(old self, self, @id, 0) }

  // Unasked, a leader appends only the start of its term, and what members declare for themselves.
  claim every method except [propose, receive, follow, take_requested_copy, hear] {
    appends_only(old self, self, @id, @declaration())
  }

  // No two of its declarations share a serial, and a later one has a higher one.
  claim every method {
    @declaration() == (old self).declaration() or @serial > old @serial
  }

  // No message, tick or crash changes its release, or its plan.
  claim every method except [force, settle_plan] { @replica.release == old @replica.release }
  claim every method except [force, settle_plan, install, declare] { @plan == old @plan }

pub fn Node.new(id: Member, release: Release, store: Store, life: Life = 0) -> Node {
  Node { id, life, replica: Replica(release, store) }
}

pub fn Node.identity(self) -> Identity { Identity { member: @id, life: @life } }

pub fn Node.is_leader(self) -> Bool { @role is :leader(_) }
pub fn Node.is_candidate(self) -> Bool { @role is :candidate(_) }

// The members at the end of its log.
pub fn Node.members(self) -> [Member] {
  claim result == members_at(@replica.store, @replica.log, @replica.log.size)

  @replica.members()
}

// The node that its log means by this name.
fn Node.named(self, member: Member) -> Identity {
  Identity { member, life: @replica.life_of(member) }
}

// Whether its store has reached its own join.
fn Node.has_joined(self) -> Bool { @replica.store.has_admitted(@identity()) }

// Why it has stopped, if it has.
pub fn Node.obstacle(self) -> Obstacle? {
  claim (result is none) == @supports_log()

  @replica.obstacle()
}

// Whether it can't run, and that's not just because it's new. A joiner may be unable to interpret
// entries from before its time, and then does no more than a stopped node until it has a copy.
pub fn Node.is_stranded(self) -> Bool {
  claim result == (not @supports_log() and not @is_catching_up())

  @obstacle() is not none
    and (@has_joined()
      or (@has_member(@identity())
        and not @replica.release.support.covers(@replica.levels_after(@replica.log.size))))
}

pub fn Node.declaration(self) -> Declaration {
  Declaration { serial: @serial, running: @replica.release.support, planned: @plan?.support }
}

// Starts again from what's on disk.
pub fn Node.restart(edit self) {
  @resign()
  @pledges.clear()
  @giver = :leader
}

// Steps down of its own accord, and begins every wait again.
fn Node.resign(edit self) {
  @step_down()
  @quiet_ticks = 0
  @loyal_ticks = 0
  @put_off = none
  @next_to_ask = 0
}

fn Node.step_down(edit self) {
  claim @role is :follower and @replica.is_same_as(old @replica)

  if replace(edit @role, :follower) is :leader(leadership) { leadership.end(edit @replica) }
}

// Has a leader step down once its own removal has committed, and returns whether it did. Call it
// after anything else that a node does.
pub fn Node.retire(edit self) -> Bool {
  claim result == ((old self).is_leader() and not (old self).belongs())
  claim if result { @role is :follower } else { identical(self, old self) }

  if not @is_leader() or @belongs() { return false }
  @resign()
  true
}

// Replaces the software at once, without asking the cluster. Call `catch_up` when that first runs.
pub fn Node.force(edit self, release: Release) {
  claim @replica.release == release and @plan is none

  @restart()
  @replica.change_release(release)
  @declare(none)
}

// Applies the committed entries that its last release stopped at. Only a follower can have any.
pub fn Node.catch_up(edit self) {
  claim if (old self).supports_log() { @supports_log() }

  if @role is :follower { @replica.catch_up() }
}

// Begins a safe change of release. The node tells the cluster through the log, and `settle_plan`
// makes the change when it's safe.
pub fn Node.install(edit self, release: Release) {
  claim @plan == release

  @declare(release)
}

fn Node.declare(edit self, plan: Release?) {
  claim @plan == plan and @serial > old @serial

  @plan = plan
  @serial += 1
  declaration = @declaration()
  if edit @role is :leader(leadership) { leadership.record(@id, declaration, edit @replica) }
}

pub type Verdict = installed(Release) | refused(release: Release, in_force: Levels)

// Carries out or drops the plan, if the time has come. Call it after anything else that a node
// does.
//
// From the position of its declaration onward, no level can change to one that the planned release
// lacks, while it's a member. So if that release supports the levels now, it supports all that are
// on their way.
pub fn Node.settle_plan(edit self) -> Verdict? {
  claim if result is none { identical(self, old self) } else { @plan is none }
  claim @replica.release == if result is some(:installed(new)) { new } else { old @replica.release }
  claim result == (old self).verdict_due()

  // No plan stops a running node, if the leaders who wrote the rest of its log kept the rules.
  spec store = old @replica.store
  spec log = old @replica.log
  claim if (old self).supports_log()
      and is_lawful(store, log)
      and has_none_after(store, log, @id, old @serial) {
    @supports_log()
  }

  // Stopped or not, it never gives up a level for a release that can't run what's in force.
  claim @replica.release.support.includes(old @replica.release.support)
    or @replica.release.support.covers(levels_at(store, log, old @replica.committed))

  release = try @plan

  // A node that gives up no level, or has stopped already, mustn't wait for the log, since the
  // cluster may be unable to commit anything until this node has changed. One that's catching up
  // does wait, since it may not know the levels yet.
  if not release.support.includes(@replica.release.support) {
    is_ready = @has_joined()
      and @replica.store.declarations[@id]?.declaration == @declaration()
      and @replica.store.position == @replica.committed
      and @replica.is_staying(@id)
    if not is_ready and not @is_stranded() { return none }

    in_force = @replica.levels_after(@replica.committed)
    if not release.support.covers(in_force) {
      @declare(none)
      return :refused(release, in_force)
    }

    proof a_plan_bounds_the_levels(store, log, @id, log.size)
  }

  @force(release)
  @catch_up()
  :installed(release)
}

fn Node.message(self, to: Identity, take body: Body) -> Message {
  proved require body is not :plea(_)

  Message { from: @identity(), to: :node(to), term: @term, body }
}

// `is_turn` should be true at random, now and then, so that nodes seldom stand at the same time.
// It has the addresses of `node_count` nodes, which needn't all be members.
pub fn Node.tick(edit self, is_turn: Bool, node_count: Size) -> List<Message> {
  claim gains_no_ground(old self, self) or stands_anew(old self, self)
  claim (old self).supports_log() or every sent in result { sent.body is :plea(_) }
  claim every sent in result { @stands_behind(sent) }
  claim every sent in result {
    if sent.body is :ballot(ballot) and ballot.is_backed {
      @role is :candidate(voters)
        and @electorate().count(member => voters.has(member) or (old @pledges).has(member)) * 2
          > @electorate().size
    }
  }

  if edit @role is :leader(leadership) {
    is_due = leadership.tick()
    if leadership.has_majority() {
      return if is_due { @heartbeats() } else { [] }
    }

    @resign()
    return []
  }

  @quiet_ticks += 1
  @loyal_ticks += 1
  is_quiet = @quiet_ticks >= election_ticks

  // It finishes a round of pleas, so that leaders who come and go can't keep it from asking
  // everyone.
  if @role is :follower and (is_quiet or @next_to_ask > 0) and @replica.need() is some(need) {
    return @plead(need, node_count)
  }

  @next_to_ask = 0
  if @is_backed() { return @call_in_pledges() }
  if is_quiet and is_turn { @stand() } else { [] }
}

fn Node.is_backed(self) -> Bool {
  @role is :candidate(voters)
    and not @pledges.is_empty()
    and @members().count(member => voters.has(member) or @pledges.has(member)) * 2 > @members().size
}

fn Node.call_in_pledges(edit self) -> List<Message> {
  ballot = Ballot { ..@ballot(), is_backed: true }
  pledges = replace(edit @pledges, Set())
  pledges.map(member => @message(@named(member), :ballot(ballot)))
}

fn Node.ballot(self) -> Ballot {
  Ballot {
    last_position: @replica.log.size,
    last_term: @replica.last_term(),
    levels: @replica.levels_after(@replica.log.size),
    members: Frozen.of(copy @members()),
  }
}

// A copy of the store is large, so it asks one node at each tick, and rests after the last. It asks
// them all, since its log may be too old to say who the members are.
fn Node.plead(edit self, need: Need, node_count: Size) -> List<Message> {
  member = @next_to_ask
  @next_to_ask = (member + 1) % node_count
  if @next_to_ask == 0 { @quiet_ticks = 0 }
  if member == @id { return [] }
  [Message { from: @identity(), to: :name(member), term: @term, body: :plea(need) }]
}

fn Node.heartbeats(edit self) -> List<Message> {
  claim every sent in result { sent.body is :batch(_) and @stands_behind(sent) }

  :leader(led) = @role else return []
  audience = copy led.audience(@replica)
  var batches = List<Message>()
  for member in audience {
    if member != @id and edit @role is :leader(leadership) {
      batch = leadership.batch_for(member, @replica)
      batches.push(@message(@named(member), :batch(batch)))
    }
  }

  batches
}

pub fn Node.is_ready_for(self, command: Command) -> Bool {
  @role is :leader(leadership) and leadership.is_ready_for(command, @replica)
}

// Has a leader append a command that it's ready for. It returns the position, or fails with the
// refusal.
pub fn Node.propose(edit self, command: Command) -> Position {
  spec log = old @replica.log
  claim succeeds
    == (may_follow(old @replica.store, log, log.size, command) and (old self).may_change(command))
  claim if command is :join(_, _, _) | :remove(_) {
    (old @replica).term_at(old @replica.committed) == @term
  }

  // It counts a joiner as having nothing, whatever that name had acknowledged before.
  claim every member: Member {
    member == @id
      or @tally(member)
        == if succeeds and is_join_of(command, member) { 0 } else { (old self).tally(member) }
  }

  claim if fails { identical(self, old self) }
  claim if succeeds {
    @replica.log == log + [Entry { term: @term, command }] and result == @replica.log.size
  }

  if edit @role is :leader(leadership) {
    // allow(slow-guard): it only loops beyond its levels
    return leadership.propose(command, edit @replica)
  }

  panic("only a leader takes requests")
}

// Stands for election, unless it has stopped or doesn't belong. One whose removal is undecided does
// stand, since its log may be the only one that the rest would vote for.
pub fn Node.stand(edit self) -> List<Message> {
  claim if (old self).supports_log() and (old self).belongs() {
    stands_anew(old self, self)
  } else {
    identical(self, old self) and result.is_empty()
  }

  claim every sent in result { @stands_behind(sent) }
  claim every sent in result { sent.body is :ballot(ballot) and not ballot.is_backed }

  if @replica.is_stopped() or not @belongs() { return [] }

  identity = @identity()
  @step_down()
  @term += 1
  @voted_for = identity
  @role = :candidate(Set())
  @pledges.clear()
  @quiet_ticks = 0
  ballot = @ballot()
  @count_vote(@id)
  var ballots = List<Message>()
  for member in @members() {
    if member != @id { ballots.push(@message(@named(member), :ballot(ballot))) }
  }

  ballots
}

// Handles a message, and returns the reply, if there's one. node_receive_claims.stet spells out
// each of its claims.
pub fn Node.receive(edit self, message: Message) -> Message? {
  spec before = old self

  // Whom it listens to.
  claim before.is_addressee_of(message) or (identical(self, before) and result is none)
  claim @term == max(before.term, before.term_due(message))
  claim resists_outsider(before, self, message)
  claim if before.is_loyal_against_spec(message) { @term == before.term and result is none }
  claim if message.term < before.term { disregards_earlier_term(before, self, message, result) }

  // What changes.
  claim counts_only_this_vote(before, self, message)
  claim changes_log_as_told(before, self, message)
  claim appends_as_told(before, self, message)
  claim tallies_only_this_receipt(before, self, message)

  // What it answers.
  claim if result is some(reply) { @supports_log() or reply.body is :receipt(_) }
  claim if result is some(reply) { @answers_truly(message, reply) }
  claim if result is some(reply) and reply.body is :pledge { may_pledge(before, self, message) }
  claim if result is some(reply) and reply.body is :vote { @has_voted_on(message, reply) }
  claim if result is some(reply) and reply.body is :receipt(receipt) {
    @may_acknowledge(message, receipt)
  }

  claim if message.body is :plea(need) {
    (result is some(reply) and reply.body is :store_copy(_, _, _)) == @can_meet(need)
  }

  sender = message.from
  match @reception(message) {
    :ignore => return none
    :put_off => {
      @put_off = message
      return none
    }
    :pledge => return @pledge(sender, message.term)
    :tell_term => return @receipt(sender, none, is_declining: false)
    :heed(term) => @learn_term(term, message)
  }

  match message.body {
    :ballot(ballot) => @vote(sender, ballot)
    :vote => {
      @count_vote(sender.member)
      none
    }
    :pledge => {
      @pledges.add(sender.member)
      none
    }
    :batch(batch) => @follow(sender, batch)
    :receipt(receipt) => @hear(sender, receipt)
    :plea(need) =>
      @message(sender, :store_copy(try @replica.copy_for(need), @is_leader(), @leader_term))
    :store_copy(given, is_from_leader, leader_term) => {
      giver: Giver = if is_from_leader { :leader } else { :peer(sender.member) }
      @take_requested_copy(given, giver, leader_term)
      none
    }
  }
}

// Moves up to the term that a message has told it of, if that's a later one.
fn Node.learn_term(edit self, term: Term, message: Message) {
  if term <= @term { return }

  @step_down()
  @term = term
  @voted_for = none

  // It has to try again before a node that it doesn't heed raises the term once more.
  if message.body is :pledge { @quiet_ticks = election_ticks }
}

// The pledge has the later of their terms, but the node stays in its own.
fn Node.pledge(edit self, candidate: Identity, term: Term) -> Message {
  if term >= @term { @quiet_ticks = 0 }
  Message { ..@message(candidate, :pledge), term: max(@term, term) }
}

fn Node.vote(edit self, candidate: Identity, ballot: Ballot) -> Message? {
  if @voted_for is some(chosen) and chosen != candidate { return none }
  if not @would_follow(ballot) { return none }

  @voted_for = candidate
  @quiet_ticks = 0
  @loyal_ticks = 0
  @message(candidate, :vote)
}

fn Node.take_requested_copy(edit self, given: RequestedCopy, giver: Giver, leader_term: Term) {
  if @replica.take_requested_copy(given) {
    @leader_term = max(@leader_term, leader_term)
    @giver = giver
    @quiet_ticks = 0  // If there's a leader, it mustn't stand before it has had time to hear that.
  }
}

fn Node.follow(edit self, leader: Identity, batch: Batch) -> Message {
  claim @stands_behind(result)
  claim result.body is :receipt(receipt)
    and if receipt.matched is some(end) {
      end <= @replica.committed or @replica.supports_through(end)
    }

  @role = :follower
  @leader_term = @term
  @loyal_ticks = 0
  @giver = :leader
  matched = @replica.accept(batch)

  // A stopped node that's far behind will ask for a copy, and not wait for batch after batch.
  if @replica.committed >= batch.committed or not @replica.is_stopped() { @quiet_ticks = 0 }

  @receipt(
    leader,
    matched,
    is_declining: matched is some(end) and end < batch.after + batch.entries.size,
  )
}

fn Node.receipt(self, to: Identity, matched: Position?, is_declining: Bool) -> Message {
  standing: Standing = if @replica.is_stopped() {
    :stopped
  } else if is_declining {
    :declining
  } else {
    :keeping_up
  }

  receipt = Receipt {
    matched,
    committed: @replica.committed,
    standing,
    is_joining: not @has_joined(),
    declaration: @declaration(),
  }

  @message(to, :receipt(receipt))
}

fn Node.hear(edit self, follower: Identity, receipt: Receipt) -> Message? {
  proved require @knows(follower)
  claim tallies(old self, self, follower.member, (old self).credit(follower.member, receipt))
  claim appends_only(old self, self, follower.member, receipt.declaration)
  claim if result is some(reply) { reply.body is :batch(_) and @stands_behind(reply) }

  if edit @role is :leader(leadership)
      and leadership.hear(follower.member, receipt, edit @replica) {
    batch = leadership.batch_for(follower.member, @replica)
    return @message(follower, :batch(batch))
  }

  none
}

fn Node.count_vote(edit self, voter: Member) {
  claim counts_vote(old self, self, voter)

  if edit @role is :candidate(voters) {
    members = @replica.members()
    if members.has(voter) { voters.add(voter) }
    if voters.size * 2 > members.size {
      @leader_term = @term
      @role = :leader(Leadership.begin(@id, @term, @declaration(), edit @replica))
    }
  }
}

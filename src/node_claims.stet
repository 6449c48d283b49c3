// The terms that a node's claims are stated in. None of this runs.
part of node

// Only the node's latest declaration will do. After an earlier one, even for the same release, it
// may have declared something else that let an activation through.
spec fn Node.verdict_due(self) -> Verdict? {
  release = try @plan
  running = @replica.release.support
  if release.support.includes(running) { return :installed(release) }

  latest = Declaration { serial: @serial, running, planned: release.support }
  if @supports_log() or @is_catching_up() {
    if @replica.store.lives.get(@id) < @life { return none }
    if @replica.store.declared(@id) != latest { return none }
    if @replica.store.position < @replica.committed { return none }
    if not stays_member(@replica.store, @replica.log, @id) { return none }
  }

  levels = levels_at(@replica.store, @replica.log, @replica.committed)
  if release.support.covers(levels) { :installed(release) } else { :refused(release, levels) }
}

// A node never goes back a term, votes twice in one, or loses an entry that it knows is committed.
spec fn keeps_promises(before: Node, after: Node) -> Bool {
  after.term >= before.term
    and (after.term > before.term
      or before.voted_for is none
      or after.voted_for == before.voted_for)
    and after.replica.committed >= before.replica.committed
    and before.replica.log[..before.replica.committed].is_prefix_of(after.replica.log)
}

// It keeps its term and its role, with the votes that it has counted, or else it's a follower.
spec fn gains_no_ground(before: Node, after: Node) -> Bool {
  match after.role {
    :follower => true
    :candidate(_) => after.term == before.term and identical(after.role, before.role)
    :leader(_) => after.term == before.term and before.is_leader()
  }
}

// It has counted this vote, once, if it's a member's, and leads exactly if that makes a majority.
spec fn counts_vote(before: Node, after: Node, voter: Member) -> Bool {
  :candidate(earlier) = before.role else return gains_no_ground(before, after)
  is_new = before.electorate().has(voter) and not earlier.has(voter)
  count = earlier.size + if is_new { 1 } else { 0 }
  after.term == before.term
    and if count * 2 > before.electorate().size {
      after.is_leader()
    } else {
      after.role is :candidate(voters) and every member: Member {
        voters.has(member) == ((is_new and member == voter) or earlier.has(member))
      }
    }
}

// It has begun a new term, in which it has only its own vote, and that only if it's a member. Its
// log doesn't mean another life by its name.
spec fn stands_anew(before: Node, after: Node) -> Bool {
  after.term == before.term + 1
    and after.voted_for == after.identity()
    and before.life == before.life_known(before.id)
    and if before.electorate().has(after.id) and before.electorate().size == 1 {
      after.is_leader()
    } else {
      after.role is :candidate(voters) and every member: Member {
        voters.has(member) == (member == after.id and before.electorate().has(member))
      }
    }
}

spec fn changes_log_only_by_leading(before: Node, after: Node) -> Bool {
  if after.role is :leader(leadership) {
    leadership.accounts_for(before.replica, after.replica)
  } else {
    after.replica.log == before.replica.log and after.replica.committed == before.replica.committed
  }
}

// A leader counts each other member as having just what it had acknowledged before in this term,
// and `sender` as having the log up to `matched` too.
spec fn tallies(before: Node, after: Node, sender: Member, matched: Position) -> Bool {
  :leader(leadership) = after.role else return true
  every member: Member {
    spec earlier = if before.role is :leader(led) and before.term == after.term {
      led.acknowledged(member)
    } else {
      0
    }

    member == after.id
      or leadership.acknowledged(member)
        == if member == sender { max(earlier, matched) } else { earlier }
  }
}

spec fn Node.tally(self, member: Member) -> Int {
  if @role is :leader(leadership) { leadership.acknowledged(member) } else { 0 }
}

spec fn Node.credit(self, sender: Member, receipt: Receipt) -> Position {
  if @role is :leader(leadership) { leadership.credit(sender, receipt) } else { 0 }
}

spec fn appends_only(before: Node, after: Node, sender: Member, declaration: Declaration) -> Bool {
  every index in before.replica.log.size..after.replica.log.size {
    after.replica.log[index].command is :open_term
      or after.replica.log[index].command == :declare(after.id, after.declaration())
      or after.replica.log[index].command == :declare(sender, declaration)
  }
}

spec fn Node.electorate(self) -> [Member] {
  members_at(@replica.store, @replica.log, @replica.log.size)
}

spec fn Node.life_known(self, member: Member) -> Int {
  life_at(@replica.store, @replica.log, @replica.log.size, member)
}

spec fn Node.supports_log(self) -> Bool { @replica.supports_through(@replica.log.size) }

spec fn Node.may_change(self, command: Command) -> Bool {
  @role is :leader(leadership) and leadership.may_change(command, @replica)
}

// Its store is from before its join, and nothing says that it can't run the levels since.
spec fn Node.is_catching_up(self) -> Bool {
  (@id >= @replica.store.declarations.size or @life > @replica.store.lives.get(@id))
    and if @electorate().has(@id) and @life == @life_known(@id) {
      @replica.release.support.covers(levels_at(@replica.store, @replica.log, @replica.log.size))
    }
}

// Whether this node may send the message, and all that it says is true of the node.
spec fn Node.stands_behind(self, message: Message) -> Bool {
  message.from == @identity()
    and (message.body is not :ballot(_) | :batch(_)
      or (message.to is :node(meant) and meant.life == @life_known(meant.member)))
    and (message.term == @term or (message.body is :pledge and message.term > @term))
    and match message.body {
      :ballot(ballot) => @role is :candidate(_)
        and ballot.last_position == @replica.log.size
        and ballot.last_term == @replica.last_term()
        and ballot.members == Frozen.of(@electorate())
        and ballot.levels == levels_at(@replica.store, @replica.log, @replica.log.size)
      :vote => @supports_log() and message.to is :node(chosen) and @voted_for == chosen
      :pledge => @supports_log()
      :batch(batch) => @is_leader() and @replica.is_source_of(batch)
      :receipt(receipt) => receipt.committed == @replica.committed
        and receipt.declaration == @declaration()
        and (receipt.standing is :stopped) == not @supports_log()
      :plea(need) => @replica.stops_at(need.stopped_at)
        and need.committed == @replica.committed
        and need.support == @replica.release.support
      :store_copy(given, is_from_leader, leader_term) => @supports_log()
        and leader_term == @leader_term
        and is_from_leader == @is_leader()
        and identical(given.store, @replica.store)
        and given.entries == @replica.log[given.after..@replica.store.position]
    }
}

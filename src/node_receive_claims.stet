// What `Node.receive` is proved to do. None of this runs.
//
// A name that ends in `_spec` states the rule for the function of that name in node_listening.stet.
// Neither may call the other, or one slip would change both.
part of node

// Whether its log has both it and the other node, each in its present life.
spec fn Node.is_fellow_of_spec(self, other: Identity) -> Bool {
  @electorate().has(other.member)
    and other.life == @life_known(other.member)
    and (@electorate().has(@id) or @replica.store.members.has(@id))
    and @life == @life_known(@id)
}

// It supports the levels in its own log and those that the candidate's ends in, and the candidate's
// is at least as recent.
spec fn Node.would_follow_spec(self, ballot: Ballot) -> Bool {
  @supports_log()
    and @replica.release.support.covers(ballot.levels)
    and (ballot.last_term > @replica.last_term()
      or (ballot.last_term == @replica.last_term() and ballot.last_position >= @replica.log.size))
}

// Whether this is an outsider's ballot for a later term, with a log from before this one, in which
// the node has lately followed a leader or voted for a third node. The 15 ticks are the 150 ms that
// NOTES.md promises. They're written out so that the proof fails if `election_ticks` changes.
spec fn Node.is_loyal_against_spec(self, message: Message) -> Bool {
  message.body is :ballot(ballot)
    and not @is_fellow_of_spec(message.from)
    and ballot.last_term < @term
    and message.term > @term
    and @loyal_ticks < 15
    and (@leader_term == @term
      or (@voted_for is some(chosen) and chosen != @identity() and chosen != message.from))
}

// Whether the message is for this life of its name. A plea is for any.
spec fn Node.is_addressee_of(self, message: Message) -> Bool {
  message.body is :plea(_) or (message.to is :node(meant) and meant.life == @life)
}

// An answer counts only in its own term, and from the life that the log gives the sender's name.
spec fn Node.counts_answer(self, message: Message) -> Bool {
  @is_addressee_of(message)
    and message.from.life == @life_known(message.from.member)
    and message.term == @term
}

// The term that it has to move up to on getting this message, or else 0.
spec fn Node.term_due(self, message: Message) -> Int {
  if not @is_addressee_of(message) or message.term <= @term { return 0 }

  are_fellows = @is_fellow_of_spec(message.from)
  match message.body {
    :batch(_) => message.term
    :ballot(_) if @is_loyal_against_spec(message) => 0
    :ballot(ballot) if ballot.is_backed => if @would_follow_spec(ballot) { message.term } else { 0 }
    :store_copy(_, _, leader_term) if not are_fellows => leader_term
    else => if are_fellows { message.term } else { 0 }
  }
}

// An outsider moves it to another term only by leading, with a majority's backing, or by telling it
// of one that has had a leader.
spec fn resists_outsider(before: Node, after: Node, message: Message) -> Bool {
  sender = message.from
  is_member =
    before.electorate().has(sender.member) and sender.life == before.life_known(sender.member)
  if not is_member and after.term > before.term {
    message.body is :batch(_)
      or (message.body is :ballot(ballot) and ballot.is_backed)
      or (message.body is :store_copy(_, _, leader_term) and after.term == leader_term)
  }
}

// A message from an earlier term earns no vote or acknowledgement. It changes nothing, unless it
// brings a stopped node a copy.
spec fn disregards_earlier_term(
  before: Node,
  after: Node,
  message: Message,
  answer: Message?,
) -> Bool {
  (identical(after, before) or (message.body is :store_copy(_, _, _) and not before.supports_log()))
    and if answer is some(reply) {
      (reply.body is :receipt(receipt) and receipt.matched is none)
        or (message.body is :ballot(_) and reply.body is :pledge)
        or (message.body is :plea(_) and reply.body is :store_copy(_, _, _))
    }
}

spec fn counts_only_this_vote(before: Node, after: Node, message: Message) -> Bool {
  if message.body is :vote and before.counts_answer(message) {
    counts_vote(before, after, message.from.member)
  } else {
    gains_no_ground(before, after)
  }
}

// A follower's log changes only by what a batch or a copy brings.
spec fn changes_log_as_told(before: Node, after: Node, message: Message) -> Bool {
  match message.body {
    :batch(batch) => is_merge_of(before.replica.log, batch.after, batch.entries, after.replica.log)
      and after.replica.committed
        <= max(before.replica.committed, min(batch.committed, batch.after + batch.entries.size))
    :store_copy(given, _, _) => if before.is_addressee_of(message)
        and before.replica.can_use(given.store) {
      has_taken(before.replica, given, after.replica)
    } else {
      after.replica.is_same_as(before.replica)
    }
    else => changes_log_only_by_leading(before, after)
  }
}

// A leader appends only the start of its term, its own declaration, or the one in a receipt.
spec fn appends_as_told(before: Node, after: Node, message: Message) -> Bool {
  match message.body {
    :receipt(receipt) if before.counts_answer(message) =>
      appends_only(before, after, message.from.member, receipt.declaration)
    :ballot(_) | :vote => appends_only(before, after, after.id, after.declaration())
    :receipt(_) | :pledge | :plea(_) => after.replica.log == before.replica.log
    :batch(_) | :store_copy(_, _, _) => true
  }
}

spec fn tallies_only_this_receipt(before: Node, after: Node, message: Message) -> Bool {
  sender = message.from.member
  if message.body is :receipt(receipt) and before.counts_answer(message) {
    tallies(before, after, sender, before.credit(sender, receipt))
  } else {
    tallies(before, after, after.id, 0)
  }
}

spec fn Node.answers_truly(self, message: Message, reply: Message) -> Bool {
  reply.body is not :ballot(_) and reply.to == :node(message.from) and @stands_behind(reply)
}

// It pledges only where it could vote, and that changes no term or vote.
spec fn may_pledge(before: Node, after: Node, message: Message) -> Bool {
  message.body is :ballot(ballot)
    and before.would_follow_spec(ballot)
    and after.term == before.term
    and after.voted_for == before.voted_for
}

// The vote is in its present term, for a candidate that it may follow, and is on its disk.
spec fn Node.has_voted_on(self, message: Message, vote: Message) -> Bool {
  message.body is :ballot(ballot)
    and @would_follow_spec(ballot)
    and vote.term == @term
    and @voted_for == message.from
}

// It acknowledges only entries that it holds. If they aren't committed yet, it also supports the
// levels up to there.
spec fn Node.may_acknowledge(self, message: Message, receipt: Receipt) -> Bool {
  end = receipt.matched else return true
  (end <= @replica.committed or @replica.supports_through(end))
    and message.body is :batch(batch)
    and @replica.holds(batch, end)
}

// Whatever its role or term, a running node gives its store to one that can use it.
spec fn Node.can_meet(self, need: Need) -> Bool {
  @supports_log()
    and @replica.store.position >= need.stopped_at
    and need.support.covers(@replica.store.levels)
}

// Whom a node listens to. `reception` decides what becomes of a message, and `receive` does that.
//
// A node that has been removed may never learn so, and stand again and again. Its terms mustn't
// reach the members, or they'd unseat the leader. Nor may they come by way of a node that's
// joining. So a node takes a term on trust only from a *fellow*: its log has to have both of them
// as members. Any other sender is an *outsider*.
part of node

type Reception =
  | ignore
  | put_off     // It keeps the ballot for `take_put_off`.
  | pledge      // It says that it would vote, but gives no vote and takes no term.
  | tell_term   // It takes nothing from a deposed leader, but answers so that that one steps down.
  | heed(Term)  // It moves up to this term, if that's later than its own, and acts on the message.

fn Node.reception(self, message: Message) -> Reception {
  if message.to is :node(meant) and meant.life != @life { return :ignore }

  is_later = message.term > @term
  match message.body {
    :ballot(ballot) => @reception_of_ballot(message, ballot)

    // Even an outsider has been elected if it sends one of these.
    :batch(_) => if message.term < @term { :tell_term } else { :heed(message.term) }
    _ if is_later and @is_fellow_of(message.from) => :heed(message.term)

    // An answer counts only in its own term, and from the life that the log gives that name.
    :vote | :pledge | :receipt(_) => if message.term == @term and @knows(message.from) {
      :heed(@term)
    } else {
      :ignore
    }

    // It doesn't take an outsider's own term. But it has to know the last one that had a leader, or
    // a deposed leader could still overwrite what the copy commits.
    :store_copy(_, _, leader_term) if is_later => :heed(leader_term)

    // What's committed is the same in every term, so a plea or a copy is never out of date.
    :plea(_) | :store_copy(_, _, _) => :heed(@term)
  }
}

fn Node.reception_of_ballot(self, message: Message, ballot: Ballot) -> Reception {
  if @is_loyal_against(message, ballot) { return :put_off }

  // An outsider may have joined since this node's log ends, and need its vote. Pledges tell it from
  // one that has left, since no majority backs a node once the log has committed without it.
  if not ballot.is_backed and not @is_fellow_of(message.from) { return @pledge_or_ignore(ballot) }

  // Nodes that differ on the members heed different terms, so a candidate may have no way to learn
  // that its own is out of date, except from a pledge.
  if message.term < @term {
    return if ballot.members.value != @members() { @pledge_or_ignore(ballot) } else { :ignore }
  }

  // A backed ballot stands on its backing, and not on who sent it. So it has to deserve the vote.
  if ballot.is_backed and not @would_follow(ballot) { :ignore } else { :heed(message.term) }
}

fn Node.pledge_or_ignore(self, ballot: Ballot) -> Reception {
  if @would_follow(ballot) { :pledge } else { :ignore }
}

// Whether the candidate's log is as recent as its own, and it can run the levels of both.
fn Node.would_follow(self, ballot: Ballot) -> Bool {
  (ballot.last_term, ballot.last_position) >= (@replica.last_term(), @replica.log.size)
    and @replica.release.support.covers(ballot.levels)
    and not @replica.is_stopped()
}

// An outsider's log is out of date as soon as a later term has a leader, but this node's own log
// won't show that until it has that leader's first entry. Till then, it goes by whom it has just
// followed or voted for.
fn Node.is_loyal_against(self, message: Message, ballot: Ballot) -> Bool {
  has_chosen = @leader_term == @term
    or (@voted_for is some(chosen) and chosen != @identity() and chosen != message.from)
  has_chosen
    and @loyal_ticks < election_ticks
    and ballot.last_term < @term < message.term
    and not @is_fellow_of(message.from)
}

// Returns the ballot that it put off, once it has waited for a leader in vain. Pass that to
// `receive` again, since it may be from a joiner that has to take over.
pub fn Node.take_put_off(edit self) -> Message? {
  if @loyal_ticks < election_ticks { none } else { @put_off.take() }
}

fn Node.is_fellow_of(self, other: Identity) -> Bool { @belongs() and @has_member(other) }

// Whether it's a member, as far as it knows, or its removal may not have committed.
fn Node.belongs(self) -> Bool {
  (@replica.store.members.has(@id) or @members().has(@id)) and @knows(@identity())
}

fn Node.has_member(self, other: Identity) -> Bool { @members().has(other.member) and @knows(other) }

// Whether this is the node that its log means by that name.
fn Node.knows(self, other: Identity) -> Bool {
  claim result == (other.life == @life_known(other.member))

  other.life == @replica.life_of(other.member)
}

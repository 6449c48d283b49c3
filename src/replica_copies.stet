// How a stopped replica gets past entries that its release can't interpret, as after a downgrade:
// it goes on from a copy of another node's store. A copy comes in one of two ways.
//
// A leader *offers* one in a batch, unasked. That's the quick way. A joiner has it with its first
// batch, so a join that needs the joiner's acknowledgement commits as soon as a write would.
//
// But there may be no leader until the stopped node can vote, or it may be many batches behind. So
// it also *requests* one, by a plea that any running node may answer. No batch comes with that
// copy, so it has to bring its own entries.
part of replica

// The batch that brought this copy has already brought the entries up to it, and committed them.
fn Replica.take_offered_copy(edit self, store: Store) {
  claim identical(self, old self)
    or (not (old self).supports_through(@log.size)
      and @release.support.covers(store.levels)
      and @has_applied_from(store))
  claim @log == old @log and @committed == old @committed and @release == old @release

  if not @is_stopped() or not @release.support.covers(store.levels) { return }
  if not (@store.position < store.position <= @committed) { return }

  @go_on_from_copy(store)
}

fn Replica.go_on_from_copy(edit self, store: Store) {
  proved require @store.position <= store.position <= @committed
  claim @has_applied_from(store) and @copied_at == store.position
  claim @log == old @log and @committed == old @committed and @release == old @release

  if Stage.of(store) != @outline.stages[store.position].value {
    panic("a copy has the levels and the members that the committed log gives it")
  }

  @store = store
  @copied_at = store.position
  @outline.start_at(store.position)
  @kept_final_store = none
  @commit(@committed)
}

// What a stopped replica needs of another's store.
pub data Need { stopped_at: Position, support: Support, committed: Position }

fn Need.is_met_by(self, store: Store) -> Bool {
  store.position >= @stopped_at and @support.covers(store.levels)
}

pub fn Replica.need(self) -> Need? {
  claim (result is none) == @supports_through(@log.size)
  claim if result is some(need) {
    @stops_at(need.stopped_at) and need.support == @release.support and need.committed == @committed
  }

  obstacle = try @obstacle()
  Need { stopped_at: obstacle.position, support: @release.support, committed: @committed }
}

// A store, with the entries that lead up to it from what the taker had committed. The taker needs
// those even if it can't interpret them, since it may have to pass them on as a leader.
pub data RequestedCopy { after: Position, entries: List<Entry>, store: Store }
  where after + entries.size == store.position

pub fn Replica.copy_for(self, need: Need) -> RequestedCopy? {
  if not need.is_met_by(@store) or @is_stopped() { return none }

  after = min(need.committed, @store.position)
  RequestedCopy { after, entries: copy @log[after..@store.position], store: @store }
}

// Whether it has stopped by that store's position, and supports that store's levels.
pub spec fn Replica.can_use(self, store: Store) -> Bool {
  not @supports_through(min(store.position, @log.size)) and @release.support.covers(store.levels)
}

// It goes on from the copy's store, and has committed up to there, and nothing more.
pub spec fn has_taken(before: Replica, given: RequestedCopy, after: Replica) -> Bool {
  after.has_applied_from(given.store)
    and after.copied_at == given.store.position
    and after.committed == max(before.committed, given.store.position)
    and is_merge_of(before.log, given.after, given.entries, after.log)
    and every index, entry in given.entries {
      after.log.get(given.after + index)?.term == entry.term
    }
}

// Returns whether it took the copy. All that's in one is committed, so it doesn't matter who gave
// it, or when.
pub fn Replica.take_requested_copy(edit self, given: RequestedCopy) -> Bool {
  require given.after <= @committed  // It asked for this, and never forgets a commit.
  claim result == (old self).can_use(given.store)
  claim if result { has_taken(old self, given, self) } else { identical(self, old self) }
  claim (old @log)[..old @committed].is_prefix_of(@log) and @release == old @release

  // It resumes, unless a later entry is beyond its release.
  claim if result {
    @supports_through(@log.size) == every position in given.store.position..=@log.size {
      @release.support.covers(levels_at(given.store, @log, position))
    }
  }

  need = @need() else return false
  if not need.is_met_by(given.store) { return false }

  _ = @merge(given.after, given.entries)
  @committed = max(@committed, given.store.position)
  @go_on_from_copy(given.store)
  true
}

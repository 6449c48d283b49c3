// Facts about a log that take an induction over its positions.
part of history

// Whether two stores, each with its own log, come to the same thing at this position.
spec fn agree_at(
  store: Store,
  log: [Entry],
  other: Store,
  other_log: [Entry],
  position: Int,
) -> Bool {
  levels_at(store, log, position) == levels_at(other, other_log, position)
    and members_at(store, log, position) == members_at(other, other_log, position)
    and (every member: Int {
      declared_at(store, log, position, member) == declared_at(other, other_log, position, member)
    })
    and (every member: Int {
      life_at(store, log, position, member) == life_at(other, other_log, position, member)
    })
    and every key: Text {
      content_at(store, log, position, key) == content_at(other, other_log, position, key)
    }
}

pub proof fn appending_keeps_the_past(store: Store, log: [Entry], longer: [Entry], end: Int) {
  require log.is_prefix_of(longer), end <= log.size
  decreases end
  claim every position in store.position..=end { agree_at(store, log, store, longer, position) }

  if end > store.position { appending_keeps_the_past(store, log, longer, end - 1) }
}

pub proof fn applying_keeps_the_future(store: Store, log: [Entry], later: Store, end: Int) {
  require adds_up_to(store, log, later), later.position <= end <= log.size
  decreases end
  claim every position in later.position..=end { agree_at(store, log, later, log, position) }

  if end > later.position { applying_keeps_the_future(store, log, later, end - 1) }
}

pub proof fn only_a_change_moves_the_members(store: Store, log: [Entry], start: Int, end: Int) {
  decreases end
  claim if store.position <= start <= end <= log.size and keeps_members(log, start, end) {
    members_at(store, log, end) == members_at(store, log, start)
  }

  if end > max(start, 0) { only_a_change_moves_the_members(store, log, start, end - 1) }
}

// Once a member's plan is recorded, the levels stay within it until that member declares again, or
// is removed.
pub proof fn a_plan_bounds_the_levels(store: Store, log: [Entry], member: Member, end: Int) {
  require store.position <= end <= log.size
  decreases end
  claim if store.declared(member) is some(declaration)
      and declaration.planned is some(planned)
      and planned.covers(store.levels)
      and is_lawful(store, log)
      and stays_member(store, log, member)
      and has_none_after(store, log, member, declaration.serial) {
    declared_at(store, log, end, member) == declaration
      and members_at(store, log, end).has(member)
      and every position in store.position..=end { planned.covers(levels_at(store, log, position)) }
  }

  if end > store.position { a_plan_bounds_the_levels(store, log, member, end - 1) }
}

pub proof fn an_outline_is_true(store: Store, log: [Entry], outline: Outline, end: Int) {
  require is_outline_of(store, log, outline), store.position <= end <= log.size
  decreases end
  claim every position in store.position..=end {
    outline.stages[position].levels == levels_at(store, log, position)
  }

  claim outline.stages[end].members == members_at(store, log, end)
  claim every member: Int {
    outline.stages[end].lives.get(member) == life_at(store, log, end, member)
  }

  if end > store.position { an_outline_is_true(store, log, outline, end - 1) }
}

pub proof fn only_a_removal_drops_a_member(store: Store, log: [Entry], member: Member, end: Int) {
  decreases end
  claim if stays_member(store, log, member) { members_at(store, log, end).has(member) }

  if end > store.position { only_a_removal_drops_a_member(store, log, member, end - 1) }
}

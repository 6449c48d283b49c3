// Why a leader's store at the end of the log stays right while the log grows and commits.
part of history

// Whether two stores, each with its own log, come to the same thing at this position.
spec fn agree_at(
  store: Store,
  log: [Entry],
  other: Store,
  other_log: [Entry],
  position: Int,
) -> Bool {
  levels_at(store, log, position) == levels_at(other, other_log, position)
    and (every member: Int {
      declared_at(store, log, position, member) == declared_at(other, other_log, position, member)
    })
    and every key: Text {
      content_at(store, log, position, key) == content_at(other, other_log, position, key)
    }
}

pub proof fn appending_keeps_the_past(store: Store, log: [Entry], entry: Entry, position: Int) {
  require position <= log.size
  decreases position
  claim agree_at(store, log, store, log + [entry], position)

  if position > store.position { appending_keeps_the_past(store, log, entry, position - 1) }
}

pub proof fn applying_keeps_the_future(store: Store, log: [Entry], later: Store, position: Int) {
  require adds_up_to(store, log, later), later.position <= position <= log.size
  decreases position
  claim agree_at(store, log, later, log, position)

  if position > later.position { applying_keeps_the_future(store, log, later, position - 1) }
}

// Helpers for the tests that forge messages.

// A message between two nodes that have never been wiped.
pub fn between(from: Member, to: Member, term: Term, take body: Body) -> Message {
  address: Address = if body is :plea(_) {
    :name(to)
  } else {
    :node(Identity { member: to, life: 0 })
  }

  Message { from: Identity { member: from, life: 0 }, to: address, term, body }
}

// What nodes send each other. The network may lose, delay, reorder or repeat any of it.
import ./command { Declaration, Identity, Member }
import ./features { Levels }
import ./replica { Batch, Need, RequestedCopy, Term }
import ./store { Position }

pub data Message { from: Identity, to: Address, term: Term, body: Body }
  where (to is :name(_)) == (body is :plea(_))

// A message is for one life of a name. But a stopped node may not know who has come back, so its
// plea is for whichever node has the name now.
pub type Address = node(Identity) | name(Member)

pub fn Address.member(self) -> Member {
  match self {
    :node(identity) => identity.member
    :name(member) => member
  }
}

pub type Body =
  | ballot(Ballot)  // A candidate asks for a vote.
  | vote
  | pledge  // The sender would vote, but they differ on the members, and it can't take the term.
  | batch(Batch)
  | receipt(Receipt)
  | plea(Need)  // A stopped node asks for a copy of the store.
  | store_copy(given: RequestedCopy, is_from_leader: Bool, leader_term: Term)

// Where a candidate's log ends, and the levels and members there.
pub data Ballot {
  last_position: Position,
  last_term: Term,
  levels: Levels,
  members: Frozen<List<Member>>,
  is_backed: Bool = false,  // A majority has voted or pledged.
}

// A follower's answer to a batch. Each one repeats its declaration, so that a lost one does no
// harm.
pub data Receipt {
  matched: Position?,  // This is none if the batch didn't continue its log.
  committed: Position,
  standing: Standing,
  is_joining: Bool,  // Its store hasn't reached its own join.
  declaration: Declaration,
}

pub type Standing =
  | keeping_up
  | declining  // It doesn't support the levels of an entry that isn't committed yet.
  | stopped

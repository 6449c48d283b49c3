// What nodes send each other. The network may lose, delay, reorder or repeat any of it.
import ./command { Member }
import ./features { Levels }
import ./replica { Term }
import ./store { Position }

pub data Message { from: Member, to: Member, term: Term, body: Body }

pub type Body =
  | ballot(Ballot)  // A candidate asks for a vote.
  | vote

// Where a candidate's log ends, and the levels in force there.
pub data Ballot { last_position: Position, last_term: Term, levels: Levels }

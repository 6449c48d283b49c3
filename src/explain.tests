import ./command { Declaration }
import ./store { Objection }

test "a refusal explains a member that's about to roll back, and one that has never declared" {
  declaration = Declaration { serial: 2, running: Release.v2.support, planned: Release.v1.support }
  members: List<Objection> = [
    Objection { member: 0, recorded: Recorded { declaration, position: 5 } },
    Objection { member: 2, recorded: none },
  ]

  expect refusal_reasons(:activate(:format, 2), :blocked(members, []), Levels {}) == [
    "n1 declared format 1-2 at #5, and is changing to a release with 1",
    "n3 has declared nothing yet",
  ]
}

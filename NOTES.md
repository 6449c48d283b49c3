# Notes

## Open questions
SPEC.md is a brief, so these were decided here. The owner may want them otherwise.

- **Which features are there?** Two, over a store of numbers. `format` leaves data behind, and
  `overflow` only changes what an entry means.
- **Can members join or leave?** No. So a member that has never declared blocks every change of
  level until it comes back.
- **What if a node is rolled back after it declared?** A planned change that gives up any level goes
  through the log first, so it can't race with an activation. A forced one can: the leader goes by what's
  recorded, and the node then stops.
- **Is acknowledging an entry a vote?** Yes. A node that can't support an entry's levels doesn't
  acknowledge it before it's committed. What it acknowledged before a forced rollback still counts.
- **Does a stopped node stay stopped after a downgrade?** No. The log still holds entries that it
  can't interpret, so it skips them by taking a copy of the leader's store. That needs a leader,
  so if its vote is needed to elect one, it stays stopped. Any node could be allowed to send the copy.
- **May a stopped node be rolled back further?** Only by `force`, unless the release supports the
  committed levels. The alternative is to let `install` do it, even over data that it can't read.
- **May forced rollbacks stall a cluster?** Yes, even if every node supports the levels in force. If
  each node that could win an election has an uncommitted activation that too few can run, nothing
  commits until they're upgraded. Dropping it unasked isn't safe, as it may have committed unseen.
- **Is there a largest run?** No. `--steps`, `--nodes` and `wait` are limited only by memory and time.
  A million steps take about 300 MB, and time grows by the cube of the number of nodes.

## Rules that must always hold
1. A level never switches on unless every member's recorded declaration allows it.
2. A downgrade never goes through while a stored record needs the higher level, and converting a
   record never changes its value.
3. An entry means the same on every node: what it means under the levels in force at its position.
4. A node that can't support those levels doesn't vote, lead or apply.
5. Whatever crashes, and whatever the network does, a committed entry is never lost or changed.
6. A node whose release is only changed by plan is never left unable to run.

## Other rules
- A cluster starts at the lowest levels that all of its releases support, and is refused if they
  have none in common. It runs for a second before the first step.
- A change of level may skip levels. Declarations have to allow a downgrade too, and only the
  feature that changes is looked at.
- A release can read, and convert to, any format below its highest, even one that it can't run under.
- A leader judges a request by its whole log, committed or not. `status` goes by what's committed.
- A write always uses the format in force, so one that follows a conversion blocks the downgrade
  again.
- `add` counts a missing record as 0. Deleting or converting a missing record does nothing.
- A request goes to the leader of the latest term, and waits up to 2 seconds for there to be one. It
  isn't sent again if it's lost.
- A stopped node still stores committed entries, and still declares its levels.
- A node also stops if it's forced onto a release that can't support an uncommitted entry in its
  log. It resumes if a leader replaces that entry.
- A node doesn't vote for a candidate whose log ends in levels that it can't support. So forced
  rollbacks can leave a cluster with no leader until those nodes are upgraded again.
- `install` takes effect at once if the node gives up no level. Otherwise the new release has to
  support the levels that the node knows to be committed. A stopped node decides that at once.
- On a node that's down, `install` waits for `start`. `force` changes its release at once, but it
  stops or resumes only at `start`. A later `install` or `force` replaces one that's waiting.

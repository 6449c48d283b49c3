# Notes

## Open questions
None.

## Rules that must always hold
1. A level changes only with the recorded consent of exactly those who are members at that position.
2. A downgrade never goes through while a stored record needs the higher level, and converting a
   record never changes its value.
3. An entry means the same on every node: what it means under the levels in force at its position.
4. A node that can't support those levels doesn't vote, lead or apply.
5. Through any joins, removals, crashes and faults of the network, no term has two leaders, and a
   committed entry is never lost or changed.
6. A member whose release is only changed by plan is never left unable to run, however its join
   races with a change of level.
7. On a calm network, no node stays stopped while it can reach a running node whose store would let
   it resume.
8. Taking a copy of a store, even a late or repeated one, never loses or changes a committed entry,
   and never commits one that wasn't.
9. Once every member's log leaves out a node that was removed, or whose join failed, that node can't
   unseat their leader, but for the limit that README.md gives.
10. A node that has come back under its name is judged by its new join and what it declares after
    that, never by what it declared before.
11. No valid scenario makes `run` crash.
12. No request is accepted or refused by a leader once another has led a later term.

## Other rules
- There are two features, over a store of numbers. `format` leaves data behind, and `overflow` only
  changes what an entry means.
- A member that has never declared blocks every change of level until it comes back, or is removed.
- A join or a removal is one entry. From that entry on, majorities and consent are those of the new
  members. An earlier entry commits with a majority of the old ones, or together with the change.
- A join or a removal waits its 2 seconds for a leader that has committed an entry of its own term.
  It's refused for the first of these: another change hasn't committed; the joiner is already a
  member; its release lacks a level that's in force, or later in the leader's log; the node to
  remove isn't a member; it's the last member; the rest have no majority that has kept up in the
  last 400 ms. A member that has never answered this leader hasn't kept up.
- A join under a used name wipes that node when the leader accepts it, even if the join is then
  LOST. The node starts empty, running, not cut off, with no `install` waiting, and with no STOPS or
  RESUMES. If the join is refused or NOT SENT, the node is left as it was.
- A node that has come back doesn't stand in for the one that it was. To a node that missed its
  removal, the old one is a member that never answers, and the new one is an outsider.
- A join isn't refused for want of a majority. If the new members have none, as when a lone member's
  partner crashes, nothing commits until they do.
- A new node is sent the log at once, with a copy of the store in case it can't interpret it. Until
  it has caught up, it's shown as a follower, and an `install` that gives up a level waits. If it's
  forced onto a release that can't run the log, it STOPS once its join has committed. Until it's
  upgraded, it's sent at once only what's committed, or what it can run.
- A leader that removes itself takes requests until that commits, and then steps down. A change to a
  level that it can't run waits for the next leader. Until it knows that its removal has committed,
  it may stand again, since the rest may need its log, but its own vote doesn't count.
- A node that's being removed still hears from the leader until that commits, but isn't sent its
  removal.
- A node that isn't a member may never learn so. Its declarations aren't recorded, so an `install`
  that gives up a level stays UNDECIDED, unless it has stopped. It prints no STOPS or RESUMES.
- A node that's behind may not know that a candidate has joined. It votes for one that its log
  leaves out only after a majority have said that they would, which takes 20 ms longer.
- For 150 ms after a node has voted or heard from a leader, it puts off the ballot of an outsider
  whose log ends before that term. A restart begins that time again. So a joiner can take that much
  longer to be elected by members that missed its join.
- NOT SENT blames only members, including any whose join or removal is undecided. It blames a
  partition only if that keeps two of them apart. `status` goes by the committed members.
- NOT SENT's last reason names those whose release lacks a level that `status` shows in force,
  unless they're already listed as down, stopped or unable to run. Being cut off doesn't count.
- `chaos` asks for a join or a removal in one step of 16, but only about two dozen times in a long
  run, since each node that it starts takes time from then on.
- A running node's planned change of release that gives up any level goes through the log first, so
  it can't race with an activation. A stopped node's can, and so can a forced one: the leader goes
  by what's recorded, and the node then stops.
- Acknowledging an entry is a vote. A node that can't support an entry's levels doesn't acknowledge
  it before it's committed. What it acknowledged before a forced rollback still counts.
- A stopped node skips the entries that it can't interpret by taking a copy of the store, from any
  node that's up and hasn't stopped. It takes one that reaches the position where it stopped,
  committed or not, if its release supports the copy's levels. It then resumes, unless a later
  entry in its log is beyond its release.
- A stopped node asks for a copy once it has gone 150 ms without a leader that brings it up to date.
  It asks one node every 10 ms, member or not, from n1 up, and then waits 150 ms again. Every node
  has the address of each one that has been started.
- A stopped node is rolled back further only by `force`, unless the release supports the committed
  levels.
- Forced rollbacks may stall a cluster, even if every node supports the levels in force. If each
  node that could win an election has an uncommitted activation that too few can run, nothing
  commits until they're upgraded. Dropping it unasked isn't safe, as it may have committed unseen.
- There's no largest run. `--steps`, `--nodes` and `wait` are limited only by memory and time. A
  million steps take about 500 MB, and time grows by the cube of the number of nodes, members or
  not. A name counts once, however often it comes back, but each join is sent the whole log.
- Time grows in step with the number of requests, and with the wait, however much is uncommitted.
  But outside a stall, each election copies the store, so a large one makes a long storm slower.
- A cluster starts at the lowest levels that all of its releases support, and is refused if they
  have none in common. It runs for a second before the first step.
- A change of level may skip levels. Declarations have to allow a downgrade too, and only the
  feature that changes is looked at.
- A release can read, and convert to, any format below its highest, even one that it can't run
  under.
- A leader judges a request by its whole log, committed or not. `status` goes by what's committed.
- A write always uses the format in force, so one that follows a conversion blocks the downgrade
  again.
- `add` counts a missing record as 0. Deleting or converting a missing record does nothing.
- A request goes to the leader of the latest term that any node has led, even if it's cut off. If
  that node has crashed, stepped down or been wiped, the request waits up to 2 seconds for the next
  leader, and is otherwise NOT SENT. It isn't sent again if it's lost.
- A stopped node still stores committed entries, and still declares its levels.
- A node also stops if it's forced onto a release that can't support an uncommitted entry in its
  log. It resumes if a leader replaces that entry, or from a copy as above.
- A node doesn't vote for a candidate whose log ends in levels that it can't support. So forced
  rollbacks can leave a cluster with no leader until those nodes are upgraded again.
- `install` takes effect at once if the node gives up no level. Otherwise the new release has to
  support the levels that the node knows to be committed. A stopped node decides that at once.
- On a node that's down, `install` waits for `start`. `force` changes its release at once, but it
  stops or resumes only at `start`. A later `install` or `force` replaces one that's waiting.

# Notes

## Open questions
None.

## Rules that must always hold
1. A level changes only with the recorded consent of exactly those who are members at that position.
2. A downgrade never goes through while a stored record needs the higher level, and converting a
   record never changes its value.
3. An entry means the same on every node: what it means under the levels in force at its position.
4. A node that can't support those levels doesn't vote, lead or apply.
5. Through any joins, removals, crashes and faults of the network, no term has two leaders, and a
   committed entry is never lost or changed.
6. A member whose release is only changed by plan is never left unable to run, however its join
   races with a change of level.
7. On a calm network, no node stays stopped while it can reach a running node whose store would let
   it resume.
8. Taking a copy of a store, even a late or repeated one, never loses or changes a committed entry,
   and never commits one that wasn't.
9. Once every member's log leaves out a node that was removed, or whose join failed, that node can't
   unseat their leader, but for the limit that README.md gives.
10. A node that has come back under its name is judged by its new join and what it declares after
    that, never by what it declared before.
11. No valid scenario makes `run` crash.
12. No request is accepted or refused by a leader once another has led a later term.

## Other rules

### Levels and records
- A change of level may skip levels, and only the feature that changes is looked at. A member that
  has never declared blocks every change until it declares, or is removed.
- A leader judges a request by its whole log, committed or not. `status` goes by what's committed,
  members included. Both go by the recorded declarations, so an activation or a downgrade can stop
  a node that has been forced since it last declared.
- A write always uses the format in force, so one that follows a conversion blocks the downgrade
  again. A release can read, and convert to, any format below its highest, even one that it can't
  run under.
- `add` counts a missing record as 0. Deleting or converting a missing record does nothing.

### Requests
- A request goes to the leader of the latest term that any node has led, even if it's cut off. If
  that node has crashed, stepped down or been wiped, the request waits up to 2 seconds for the next
  leader, and is otherwise NOT SENT. It isn't sent again if it's lost.
- NOT SENT blames only members, including any whose join or removal is undecided, and blames a
  partition only if that keeps two of them apart. Its last reason names those whose release lacks a
  level in force, unless they're already listed as down, stopped or unable to run.

### Changing a release
- `install` takes effect at once if the node gives up no level. Otherwise the new release has to
  support the levels that the node knows to be committed, even if it has stopped, and a joiner waits
  until it has caught up.
- On a node that's down, `install` waits for `start`. `force` changes its release at once, but it
  stops or resumes only at `start`. A later `install` or `force` replaces one that's waiting.

### Stopping and resuming
- A node neither acknowledges an uncommitted entry whose levels it can't support, nor votes for a
  candidate whose log ends in such levels. If it's forced below an uncommitted entry that it already
  has, it stops, but its acknowledgement still counts. It resumes if a leader replaces that entry.
- A stopped node still stores committed entries, and declares its levels. It takes a copy of the
  store from any node that's up and hasn't stopped, if that reaches the position where it stopped,
  committed or not, and its release supports the copy's levels. It then resumes, unless a later
  entry in its log is beyond its release.
- It asks for a copy once it has gone 150 ms without a leader that brings it up to date. It asks one
  node every 10 ms, from n1 up through all that have been started, members or not, and then waits
  150 ms again.
- Forced rollbacks can leave a cluster with no leader or no commits until those nodes are upgraded,
  even if every node supports the levels in force. That happens if each node that could win an
  election has an uncommitted activation that too few can run. Dropping it unasked isn't safe, as it
  may have committed unseen.

### Joining and leaving
- A join or a removal waits its 2 seconds for a leader that has committed an entry of its own term.
  It's refused for the first of these: another change hasn't committed; the joiner is already a
  member; its release lacks a level that's in force, or later in the leader's log; the node to
  remove isn't a member; it's the last member; the rest have no majority that has kept up in the
  last 400 ms. A member that has never answered this leader hasn't kept up.
- An entry from before a change of members commits with a majority of the old ones, or together with
  the change. A join isn't refused for want of a majority. If the new members have none, as when a
  lone member's partner crashes, nothing commits until they do.
- A joiner is sent the log at once, with a copy of the store in case it can't interpret it, and is
  shown as a follower while it catches up. If it's forced onto a release that can't run the log, it
  STOPS once its join has committed. Until it's upgraded, it's sent at once only what's committed,
  or what it can run.
- A wiped node starts empty, running, not cut off, with no `install` waiting, and with no STOPS or
  RESUMES. It stays wiped if its join is then LOST, but a join that's refused or NOT SENT leaves it
  as it was. To a node that missed its removal, the old one is a member that never answers, and the
  new one is an outsider.
- A node that's being removed hears from the leader until that commits, but isn't sent its removal.
  A leader that removes itself takes requests until then, and then steps down, but a change to a
  level that it can't run waits for the next leader. Until it knows that its removal has committed,
  it may stand again, since the rest may need its log, but its own vote doesn't count.
- A node that isn't a member prints no STOPS or RESUMES. Its declarations aren't recorded, so an
  `install` that gives up a level stays UNDECIDED, unless it has stopped.
- A joiner takes 20 ms longer to be elected by members that missed its join, since they pledge
  first. It can take 150 ms more. For that long after a node has voted, heard from a leader or
  restarted, it puts off the ballot of an outsider whose log ends before that term.

### Runs
- A cluster runs for a second before the first step.
- `chaos` asks for a join or a removal in one step of 16, but only about two dozen times in a long
  run, and never joins under a used name. It fails if a member on a calm network stays stopped with
  a copy in reach for 2 seconds, plus 20 ms for each node.
- There's no largest run. `--steps`, `--nodes` and `wait` are limited only by memory and time, and a
  million steps take about 500 MB. Time grows in step with the requests and the wait, however much
  is uncommitted, and by the cube of the number of names, members or not. Each join is sent the
  whole log. Outside a stall each election copies the store, so a large one makes a storm slower.

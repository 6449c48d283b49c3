# rollout

While a cluster is being upgraded, its old and new servers have to read the same replicated log. So
a new feature mustn't switch on until every server can handle it, and going back may be unsafe once
it has written data. `rollout` simulates a cluster that makes both decisions through its log. You
give it a scenario of upgrades, rollbacks and crashes, and it explains each activation and refusal.

## Running a scenario
This builds the program, and plays a scenario from standard input. One of its three nodes starts on
an older release than the others.

    stet build -o tmp/rollout
    tmp/rollout run - <<'END'
    cluster v2 v2 v1
    activate format 2     # Refused, since n3 runs v1.
    install n3 v2
    activate format 2
    put pears 7           # This is stored in format 2.
    downgrade format 1    # Refused, since pears needs format 2.
    convert 1
    downgrade format 1
    END

It prints each step after a `>`, and then what came of it, with the simulated time. `#4` is a
position in the log, and a *term* is the number of an election.

    > cluster v2 v2 v1
       0.19s  n1 leads term 1
       0.21s  #2 n1 declares format 1-2, overflow 1-2
       0.23s  #3 n2 declares format 1-2, overflow 1-2
       0.23s  #4 n3 declares format 1, overflow 1
    > activate format 2
       1.00s  n1 REFUSES activate format 2
                - n3 declared format 1 at #4
    > install n3 v2
       2.00s  n3 restarts on v2
       2.05s  #5 n3 declares format 1-2, overflow 1-2
    > activate format 2
       3.03s  #6 ACTIVATED format 1 -> 2
                - n1 declared format 1-2 at #2
                - n2 declared format 1-2 at #3
                - n3 declared format 1-2 at #5
    > put pears 7
       4.03s  #7 put pears 7: stored 7 in format 2
    > downgrade format 1
       5.00s  n1 REFUSES downgrade format 1
                - 1 record needs a level above format 1 (pears): try `convert 1`
    > convert 1
       6.03s  #8 convert 1: rewrote 1 record
    > downgrade format 1
       7.03s  #9 DOWNGRADED format 2 -> 1
                - n1 declared format 1-2 at #2
                - n2 declared format 1-2 at #3
                - n3 declared format 1-2 at #5
                - no record needs a level above format 1

scenarios/ has longer examples, which show forced rollbacks, crashes and replacing a node. The
program has three commands:

    tmp/rollout run scenarios/upgrade.txt    # play the scenario in a file
    tmp/rollout chaos --nodes 5 --runs 200   # play random ones, and check the rules in each
    tmp/rollout releases                     # list the features, and what each release supports

The same `--seed` always gives the same run, so you can watch one of the random scenarios:

    tmp/rollout chaos --seed 7 --print | tmp/rollout run - --seed 7

The exit code is 0 if all went well, even if a request was refused. It's 1 if a rule was broken,
which would be a bug in this program, and 2 for bad input. A panic, or output that can't be written,
gives 101.

## Writing a scenario
A scenario has one step on each line, and a `#` anywhere begins a comment. The cluster runs for a
simulated second after each step but `wait` and `status`. End a line with ` &` to go on at once, and
so make steps race.

| Step | What it does |
|-|-|
| `cluster v1 v1 v2` | Comes first, and gives the releases of n1, n2 and so on. The cluster starts at the lowest levels that they all support, and is refused if there are none. |
| `activate FEATURE LEVEL`, `downgrade FEATURE LEVEL` | Asks the leader to raise or lower a level. |
| `put KEY N`, `add KEY N`, `delete KEY` | Changes a record. N is from 0 to 65535. |
| `convert LEVEL`, `convert LEVEL KEY` | Rewrites all the newer records, or one, in that format. |
| `join NODE RELEASE` | Starts an empty node under the next unused name, and asks that it become a member. Under a used name, that node is wiped and started afresh if the leader accepts. |
| `remove NODE` | Asks that a node, in any state, no longer be a member. The other steps still take its name. |
| `install NODE RELEASE` | Upgrades or rolls back a node, if and when that's safe. |
| `force NODE RELEASE` | Does so at once, safe or not. |
| `crash NODE`, `start NODE` | Stops a node, which keeps only its disk, or starts it again. |
| `elect NODE` | Has a node stand for election now. It may lose. |
| `partition NODE...`, `heal` | Cuts these nodes off from the rest, or joins them again. Naming every node acts as `heal`. |
| `network calm`, `network lossy`, `network stormy` | Sets how much is lost, repeated and delayed. |
| `wait 2s`, `wait 30ms` | Lets time pass. |
| `status` | Shows each member as leader, candidate, follower, stopped or down, the nodes that aren't members, the records, and which downgrades are safe. |

The cluster stores numbers by key. It has two features, each of which is at one *level* at a time.

| Feature | What its levels mean | Leaves data |
|-|-|-|
| `format` | Records are stored as digits at 1, in binary at 2, and in binary with a check byte at 3. | yes |
| `overflow` | Past 65535, `add` wraps around at 1, and stays at 65535 at 2. | no |

Release v1 supports only level 1 of each, v2 adds level 2, v3 adds format 3, and v4 drops level 1.

## How it works
The nodes run Raft. They elect a leader, which adds each request to the log, and an entry is
*committed* once a majority of the members has it. Each node then applies it to its own store.

- Each node *declares* the levels that it supports, and the leader records that in the log. The
  leader accepts a change of level only if every member's recorded declaration allows it. For a
  downgrade, no record may need the higher level either.
- Before a node installs a release that gives up a level, it records that plan. So either the plan
  reaches the log first and blocks an activation, or the activation does and the plan is refused.
- `force` records no plan. If the release can't support the log's levels, the node *stops* voting
  and applying, until it's upgraded or the cluster downgrades. After a downgrade, it resumes from a
  copy of another node's store.
- Members join and leave one at a time, each by one entry. From that entry on, majorities and
  consent are those of the new members. A join is also the node's first declaration, so it races
  with an activation just as a plan does.
- A node that was removed may never learn so, and go on standing for election. So a node doesn't
  vote at once for a candidate that its log leaves out. It only *pledges* its vote, and gives that
  once a majority has voted or pledged.
- A node that joins again under its name has forgotten its votes and its log. The others tell it
  from the node that it was, and nothing that the old one said counts for it.

NOTES.md has the rules that must always hold, and the finer points.

## Limits
- If the leader crashes just as a downgrade commits, a stopped node may stay stopped until that
  leader is back, and so leave no majority. No other store in reach has the downgrade yet.
- A stopped node decides an `install` at once, without the log. So that can race with an activation,
  and stop the node again.
- A removed node can delay an election by seconds, through a member that missed its removal.
- A node that was removed, or whose join failed, can still cost the leader its term by an election
  that it began before the leader won, or while some member's log still had it. That takes a member
  who had already moved to its term, or who pledged to it and then neither voted for the leader nor
  heard from it. A later election can do so only if members go 150 ms without hearing from the
  leader, when they might have stood themselves. Either way, the members then elect a leader again.

## What's proved, and what's only tested
The proofs are about one node at a time, in any state and for any message. They say what a node does
if it doesn't panic. They assume that its writes to disk are all or nothing, and that no node lies.

**These are proved.** `stet prove --list-claims` gives them exactly, with some smaller ones.
- A leader accepts an activation exactly when it raises the level, and every member's declaration in
  its log allows that. It accepts a downgrade exactly when it lowers the level, the declarations
  allow that, and no record needs more. A refusal changes nothing.
- A leader accepts a join or a removal only when no other is uncommitted. It lets in no release that
  can't run the levels it has applied, or any later ones in its log, and never removes the last
  member.
- An entry does to each record what the levels at its position say, whichever release applies it. No
  conversion or change of level alters a value.
- A node that can't support the levels in its log doesn't lead, stand or vote, and applies entries
  only as far as it supports them. If it takes a copy of a store, it keeps every entry that it knew
  was committed.
- When `install` changes a running node's release, that node can still run its whole log, provided
  that the leaders who wrote it kept the rules and forged no declaration.
- A node never changes its vote within a term, and leads only once a majority of the members in its
  log has voted for it. A leader only adds to its log, and commits only up to an entry of its own
  term that a majority has acknowledged.
- A node takes no later term from one that its log leaves out, unless that one leads the term, says
  that a majority backs it, or gives a copy and says that the term had a leader.
- A node counts a vote, an acknowledgement or a declaration only from the node that its log means by
  the sender's name. That a wipe always makes a different node of it is only tested.

**These are checked on every call,** with a panic that no scenario should be able to reach. A node
applies no change of level that its own store would refuse, and drops no entry that it knows is
committed. A copied store has the levels and the members that the taker's log gives it. The proofs
rest on these, and on the other checks that the code marks with `require` or `panic`.

**All that spans several nodes is only tested.**
- Every run is audited against a separate model. The audit checks that no term has two leaders, that
  the nodes agree on one log and one store, and that a node which was never forced never stops once
  it has caught up. It also checks that no member is wiped, and that no leader gets a request after
  it has been replaced.
- `chaos` also checks that no member stays stopped while it could get a copy, and that the cluster
  recovers once every fault is mended.
- Only tests show that nothing panics, that nodes do vote, commit and catch up when they may, and
  that a removed node doesn't unseat the leader. The same goes for reading a scenario, the network,
  the times that a node waits, what's printed, and how long a run takes.

## Finding your way in the code
All of these are in src/.

| To change | Read |
|-|-|
| What a node does with a tick, a message or a new release | node.stet |
| Whom a node listens to | node_listening.stet |
| How a leader judges requests and commits them | leadership.stet |
| A node's log, and how it takes a copy of a store | replica.stet, outline.stet, replica_copies.stet |
| What an entry does, and when it's refused | store.stet |
| The simulated clock and network | cluster.stet, network.stet |
| What's printed | observer.stet, explain.stet, status.stet |

The proofs' terms are in node_claims.stet, node_receive_claims.stet, history.stet and meaning.stet.
The checks on a run are in audit.stet, model.stet and watchdog.stet. All of those resemble the code
that they check, and have to stay apart from it, or one slip would change both.

A module's tests are beside it. src/transcripts/ has those that play a whole scenario, by topic, and
the scripts in test/ run the built program on large inputs. Before you commit, run
`stet prove --thorough` and then `stet test --thorough --scripts`.

# rollout

Simulates a cluster of old and new servers that agree, through their replicated log, on when a
feature may switch on and whether going back is still safe. It explains each activation and refusal.

    stet build -o tmp/rollout
    tmp/rollout run scenarios/upgrade.txt    # play a scenario; - reads standard input
    tmp/rollout chaos --nodes 5 --runs 200   # play random ones, and check the rules in each
    tmp/rollout releases                     # list the features, and what each release supports

Part of what the first one prints:

    > activate format 2
       4.00s  n1 REFUSES activate format 2
                - n3 declared format 1 at #4
    > install n3 v2
       5.00s  n3 restarts on v2
       5.04s  #10 n3 declares format 1-2, overflow 1-2
    > activate format 2
       6.03s  #11 ACTIVATED format 1 -> 2
                - n1 declared format 1-2 at #8
                - n2 declared format 1-2 at #9
                - n3 declared format 1-2 at #10

`#11` is a position in the log. scenarios/ also has a forced rollback, a lost activation, a node
that sleeps through one, a dead node that's replaced and a broken one that's wiped and put back. The
same `--seed` gives the same run, so you can watch a random one:

    tmp/rollout chaos --seed 7 --print | tmp/rollout run - --seed 7

It exits with 1 if a rule was broken, which would be a bug here, and with 2 for bad input. A refusal
is neither. A panic, or output that can't be written, gives 101.

## How it works
The nodes run Raft over a store of numbers. There are two features:

| Feature | Levels | Leaves data |
|-|-|-|
| `format` | Records are stored 1 as digits, 2 in binary, 3 in binary with a check byte. | yes |
| `overflow` | Past 65535, `add` 1 wraps around, 2 stays at 65535. | no |

Release v1 supports only level 1 of each, v2 adds level 2, v3 adds format 3, and v4 drops level 1.

- Each node declares its levels, and the leader records that in the log.
- The leader appends a change of level only if every member's recorded declaration allows it. For a
  downgrade, no record may need the higher level either.
- Before a node installs a release that gives up a level, it records that plan. So either the plan
  reaches the log first and blocks the activation, or the activation does and the plan is refused.
- A forced release skips that. If it can't support the log's levels, the node stops voting and
  applying, until it's upgraded or the cluster downgrades.
- After a downgrade, a stopped node resumes from a copy of the store. If no leader sends it one, it
  asks the other nodes in turn, and any that's running may answer.
- Members join and leave one at a time, each by one entry. From that entry on, majorities and
  consent are those of the new members. A join is also the first declaration, so either it reaches
  the log first and blocks an activation, or the activation does and the join is refused.
- A node that isn't a member may never learn so, and the members ignore its terms. One that's behind
  can't tell it from a node that has joined since, so it only pledges its vote, and gives that once
  a majority has voted or pledged. If it has just voted for another node or heard from a leader, in
  a term that the outsider's log hasn't reached, it puts the ballot off for 150 ms.
- A node that joins again under its name has forgotten its votes and its log, so it begins a new
  *life*. Its join records which, and each message says which life it's from and for. So nobody
  takes it for the node that it was, and nothing that the old one said counts for it.

## Scenarios
A scenario has one step on each line, and `#` begins a comment. The cluster runs for a simulated
second after each step but `wait` and `status`. End a line with ` &` to go on at once, and so make
steps race.

| Step | What it does |
|-|-|
| `cluster v1 v1 v2` | Comes first, and gives the releases of n1, n2 and so on. |
| `activate FEATURE LEVEL`, `downgrade FEATURE LEVEL` | Asks the leader to raise or lower a level. |
| `put KEY N`, `add KEY N`, `delete KEY` | Changes a record. N is from 0 to 65535. |
| `convert LEVEL`, `convert LEVEL KEY` | Rewrites all the newer records, or one, in that format. |
| `join NODE RELEASE` | Starts an empty node under the next unused name, and asks that it become a member. Under a used name, that node is wiped and started afresh if the leader accepts. |
| `remove NODE` | Asks that a node, in any state, no longer be a member. The other steps still take its name. |
| `install NODE RELEASE` | Upgrades or rolls back a node, if and when that's safe. |
| `force NODE RELEASE` | Does so at once, safe or not. |
| `crash NODE`, `start NODE` | Stops a node, which keeps only its disk, or starts it again. |
| `elect NODE` | Has a node stand for election now. It may lose. |
| `partition NODE...`, `heal` | Cuts these nodes off from the rest, or joins them again. Naming every node acts as `heal`. |
| `network calm`, `network lossy`, `network stormy` | Sets how much is lost, repeated and delayed. |
| `wait 2s`, `wait 30ms` | Lets time pass. |
| `status` | Shows each member as leader, candidate, follower, stopped or down, the nodes that aren't members, the records, and which downgrades are safe. |

## Limits
- If the leader crashes just as a downgrade commits, a stopped node may stay stopped until that
  leader is back, and so leave no majority. No other store in reach has the downgrade yet.
- A stopped node decides an `install` at once, without the log. So that can race with an activation,
  and stop the node again.
- A removed node can delay an election by seconds, through a member that missed its removal.
- A node that was removed, or whose join failed, can still cost the leader its term by an election
  that it began before the leader won, or while some member's log still had it. That takes a member
  who had already moved to its term, or who pledged to it and then neither voted for the leader nor
  heard from it. A later election can do so only if members go 150 ms without hearing from the
  leader, when they might have stood themselves. Either way, the members then elect a leader again.

## What's proved, and what's tested
The proofs are about one node at a time, for any state that it can be in and any message. They say
what a node does if it doesn't panic. That it never panics is only tested, with messages that turn
up again at any later time. The numbers are those of the rules in NOTES.md.

**Proved**
- *Changes of level (1, 2).* A leader accepts an activation exactly when it raises the level and
  every member's declaration allows it. It accepts a downgrade exactly when it lowers the level,
  every member's declaration allows it, and no record needs more. It goes by the members,
  declarations and records at the end of its log. A refusal changes nothing, and one that blames
  members or records has exactly those that are in the way.
- *Changes of members (5, 6).* Only a join or a removal changes the members, who stay in order of
  number. A leader accepts neither while another is uncommitted. Otherwise it accepts a join exactly
  when the name isn't a member's, and the release supports the levels that the leader has applied
  and all later ones in its log. It accepts a removal exactly when the node is a member but not the
  last, and it counts a majority of the rest as keeping up. Which reason a refusal gives, and how
  the leader times the 400 ms, are only tested.
- *Declarations (1).* A leader records only its own declaration, one that a member sent it in this
  term, or the one in a join. Only a member's later declaration, or a new join, replaces what's
  recorded for it.
- *Coming back (5, 10).* A join replaces what that name had declared, and the leader counts the name
  as having acknowledged nothing. A vote, an acknowledgement or a declaration counts only from the
  life that the receiver's log gives that name. A node ignores what was meant for another life of
  its name, though it answers any request for a copy. It doesn't stand for election until its log
  has its present life, and a plan that was recorded before its join doesn't let it change release.
  The wipe is only tested: that it comes just when the leader accepts, never hits a member, and
  always begins a life that the name hasn't had.
- *Meaning (2, 3).* Each entry leaves every record with the value and the format that the command
  and the levels at its position give, whatever release applies it. No conversion or change of level
  alters a value, and a store never holds a record above the format in force. A store moves only
  forward, by applying its own log or by taking a copy whose levels its release supports.
- *Stopping (4).* A node that doesn't support the levels in its log doesn't lead, stand or vote. It
  only answers a leader, and asks for a copy. A node applies committed entries as far as its release
  supports their levels, and no further. It acknowledges no uncommitted entry beyond its levels.
- *Copies (7, 8).* A node that's asked for a copy gives one exactly when it hasn't stopped, has
  applied as far as where the asker stopped, and is at levels that the asker supports. The copy has
  only its store and committed entries. A node takes a copy that's meant for it, however late,
  exactly when it has stopped at or before the copy's position and supports the copy's levels. It
  keeps every entry that it knew was committed, commits nothing new beyond the copy, and resumes
  unless a later entry is beyond its release.
- *Elections (5).* A node never changes its vote within a term, and votes only for a candidate whose
  log is at least as recent as its own. It leads only once a majority of the members at the end of
  its log has voted for it in that term. A message from an earlier term changes nothing, unless it
  brings a stopped node a copy.
- *Outsiders (9).* To a node, an outsider is one that its log leaves out, or has in another life. An
  outsider can move it to a later term in only three ways: by leading that term, by giving a copy
  and saying that the term had a leader, or by standing with a log that's at least as recent and
  saying that a majority backs it. A candidate says so only if it counts a majority of votes and
  pledges. Which pledges it counts is only tested. Giving a pledge changes no term or vote. While a
  node stands by a leader or a vote of its present term, an outsider whose log ends before that term
  gets no answer to a ballot for a later one, and doesn't move it. That this lasts 150 ms, and that
  the ballot is then answered, is only tested.
- *The log (5).* A leader only adds to its log, and commits only up to an entry of its own term that
  a majority of the members at that position has acknowledged in that term. A follower has an entry
  of the right term at each position that it acknowledges, and drops entries only from a conflict
  onward. Candidates and leaders tell the truth about their logs and stores.
- *Planned rollbacks (6).* A running node gives up a level by `install` only once its latest
  declaration is committed. It can then run its whole log, provided that the leaders who wrote that
  kept the rules and forged no declaration. Running or stopped, it gives one up this way only for a
  release that supports the levels that it knows to be committed. A joiner that's catching up gives
  up none.
- *Starting levels.* The levels that are worked out for a new cluster are the lowest that all of its
  releases support.

**Checked on every call,** with a panic otherwise. No scenario should be able to reach these.
- A node never applies a change of level that its own store would refuse, and never drops an entry
  that it knows is committed.
- No request is a declaration, and what a new leader's log has in its name is its present
  declaration or an earlier one. The proof that a stopped node never leads rests on these.
- A leader gets no answer from itself, and never accepts its own join. A name that has been a
  member's joins again only in a later life.
- A leader is given no change of members before an entry of its own term has committed. While it's
  removing itself, it's given no change of level that it would accept and can't run.
- The entries that come with a copy end at the copied store, and leave no gap after what the asker
  has committed. That store has the levels and the members that the taker's log gives it.

**Only tested** is all that spans several nodes: that no term has two leaders, that the nodes agree
on one log and one store, that a node which was never forced never stops once it has caught up, that
no member stays stopped with a copy in reach, and that a mended cluster recovers. So is that an
outsider never finds the backing to unseat a leader, and all other progress, such as that a node
does vote, acknowledge, commit, catch up and ask for a copy when it may.

An audit checks the first three during every run, against a separate model of what's committed. It
asks the node itself whether it has stopped at an uncommitted entry. Only `chaos` checks the next
two. It fails if a member on a calm network stays stopped with a copy in reach for 2 seconds, plus
20 ms for each node. It waits that long before it heals the last partition, and again before it
starts or upgrades the nodes. Then it puts them all on v3, which supports every level, and checks
that the members recover. `chaos` never joins under a used name, so the tests add such joins to its
scenarios. The audit also checks that no member has been wiped, and that no leader gets a request
once another has led a later term (12).

Tests break each of these rules on purpose, to see that it's caught, and see that `chaos` makes
every kind of fault. It's proved that the code which ticks a node, or delivers a message to it, goes
on to call the audit, that no leader is given a request before the audit has checked it, and that
`run` and `chaos` give exit code 1 if playing a scenario fails. That every step is audited, that a
broken rule always makes the scenario fail, and that a node does nothing while it's down, is only
tested. So are the scenario reader, the network, which leader gets a request, whom NOT SENT blames,
`status`, the wording of the explanations and how long a run takes.

A step's writes to disk are taken to be all or nothing, and nodes don't lie.

## The code
A node's rules are in src/node.stet, leadership.stet, replica.stet and store.stet, which use no
clock and no network. outline.stet keeps what they'd otherwise search the log for. The claims are
stated in the terms of node_claims.stet, history.stet and meaning.stet. cluster.stet and
network.stet simulate the clock and the network, audit.stet, model.stet and watchdog.stet check the
result, and observer.stet and explain.stet tell it.

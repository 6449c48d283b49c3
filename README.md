# rollout

Simulates a cluster of old and new servers that agree, through their replicated log, on when a
feature may switch on and whether going back is still safe. It explains each activation and refusal.

    stet build -o tmp/rollout
    tmp/rollout run scenarios/upgrade.txt    # play a scenario; - reads standard input
    tmp/rollout chaos --nodes 5 --runs 200   # play random ones, and check the rules in each
    tmp/rollout releases                     # list the features, and what each release supports

Part of what the first one prints:

    > activate format 2
       4.00s  n1 REFUSES activate format 2
                - n3 declared format 1 at #4
    > install n3 v2
       5.00s  n3 restarts on v2
       5.04s  #10 n3 declares format 1-2, overflow 1-2
    > activate format 2
       6.03s  #11 ACTIVATED format 1 -> 2
                - n1 declared format 1-2 at #8
                - n2 declared format 1-2 at #9
                - n3 declared format 1-2 at #10

`#11` is a position in the log. scenarios/ also has a forced rollback, a lost activation and a node
that sleeps through one. The same `--seed` gives the same run, so you can watch a random one:

    tmp/rollout chaos --seed 7 --print | tmp/rollout run - --seed 7

It exits with 1 if a rule was broken, which would be a bug here, and with 2 for bad input. A refusal
is neither.

## How it works
The nodes run Raft over a store of numbers. There are two features:

| Feature | Levels | Leaves data |
|-|-|-|
| `format` | Records are stored 1 as digits, 2 in binary, 3 in binary with a check byte. | yes |
| `overflow` | Past 65535, `add` 1 wraps around, 2 stays at 65535. | no |

Release v1 supports only level 1 of each, v2 adds level 2, v3 adds format 3, and v4 drops level 1.

- Each node declares its levels, and the leader records that in the log.
- The leader appends a change of level only if every recorded declaration allows it. For a
  downgrade, no record may need the higher level either.
- Before a node installs a release that gives up a level, it records that plan. So either the plan
  reaches the log first and blocks the activation, or the activation does and the plan is refused.
- A forced release skips that. If it can't support the log's levels, the node stops voting and
  applying, until it's upgraded or the cluster downgrades.

## Scenarios
A scenario has one step on each line, and `#` begins a comment. The cluster runs for a simulated
second after each step but `wait` and `status`. End a line with ` &` to go on at once, and so make
steps race.

| Step | What it does |
|-|-|
| `cluster v1 v1 v2` | Comes first, and gives the releases of n1, n2 and so on. |
| `activate FEATURE LEVEL`, `downgrade FEATURE LEVEL` | Asks the leader to raise or lower a level. |
| `put KEY N`, `add KEY N`, `delete KEY` | Changes a record. N is from 0 to 65535. |
| `convert LEVEL`, `convert LEVEL KEY` | Rewrites all the newer records, or one, in that format. |
| `install NODE RELEASE` | Upgrades or rolls back a node, if and when that's safe. |
| `force NODE RELEASE` | Does so at once, safe or not. |
| `crash NODE`, `start NODE` | Stops a node, which keeps only its disk, or starts it again. |
| `elect NODE` | Has a node stand for election now. It may lose. |
| `partition NODE...`, `heal` | Cuts these nodes off from the rest, or joins them again. |
| `network calm`, `network lossy`, `network stormy` | Sets how much is lost, repeated and delayed. |
| `wait 2s`, `wait 30ms` | Lets time pass. |
| `status` | Shows the nodes and the records, and which downgrades are safe. |

## What's proved, and what's tested
The proofs are about one node at a time, for any state and any message.

**Proved**
- A leader appends a requested activation exactly when it raises the level and every declaration
  allows it. It appends a downgrade exactly when it lowers the level, every declaration allows it,
  and no record needs more. It judges by its own copy of the store at the end of its log. That this
  copy is right is only tested.
- A store never holds a record above the format in force. A member's recorded declaration changes
  only to a later one of its own.
- `put` and `add` follow the levels in force in the store that they're applied to. No other key's
  value changes, and no conversion or change of level alters any value.
- Committing applies entries only as far as the node's release supports their levels, and no less.
- A node that doesn't support the levels in its log sends no vote and doesn't stand for election.
  None acknowledges an uncommitted entry beyond its levels.
- A node never changes its vote within a term. A leader commits only up to an entry of its own term
  that, by its tally, a majority has acknowledged.

**Checked on every call,** with a panic otherwise: a node never applies a change of level that its
own store would refuse, and never drops an entry that it knows is committed.

**Only tested** is all that spans several nodes: that they agree on one log and one store, that a
copied store is the right one, that a stopped node never leads, that a node which was never forced
never stops, and that a mended cluster recovers. An audit checks all but the last during every run,
against a separate model, and `chaos` checks the last too. The scenario reader, the network and the
explanations are also only tested.

A step's writes to disk are taken to be all or nothing, and nodes don't lie.

## The code
A node's rules are in src/node.stet, leadership.stet, replica.stet and store.stet, which use no clock
and no network. cluster.stet and network.stet simulate those, audit.stet and model.stet check the
result, and observer.stet and explain.stet tell it.

# Reviews
The bugs below have been fixed since. README.md gives what the owner chose to keep as limits.

## 2027-01-07, at abc09b7

### Bug: `run` panics after a join is lost on a stormy network
Give this to `rollout run -`, with the default seed:

    cluster v2 v2 v2
    partition n2 n3 &
    join n4 v2 &
    wait 50ms
    network stormy &
    wait 10ms
    network calm &
    elect n2 &
    wait 20ms
    heal &
    wait 30ms
    elect n1 &
    elect n4 &
    elect n4

**Right answer:** the join is LOST, the members carry on, and the exit code is 0. Every step is
valid, and rule 9 in NOTES.md expects a node whose join failed to stand, and to do no harm.

**What it did:** it printed `LOST: join n4 v2`, and in the last step it panicked, with exit code
101:

    stopped: Index at src/leadership.stet:415
    The index is out of range.

So did 43 of the seeds from 1 to 200. None of the random runs below reached it.

### For the owner to decide
Each was seen, and breaks no written rule. Steps are separated by `;` here.

- **A majority that supports the levels in force can stay down.** `cluster v2 v2 v2; activate format
  2; force n3 v1; downgrade format 1 &; wait 30ms; crash n1; wait 60s; put a 1`. The downgrade is
  told as committed, but the write is NOT SENT, with `stopped: n3`, until n1 is back. n2 has the
  downgrade and hasn't heard that it committed, so no store in reach suits n3. The stall that
  NOTES.md accepts is a different one, on an uncommitted activation that too few can run.
- **A joiner that dies takes a lone member down with it.** After `cluster v2; join n2 v2 &; crash
  n2`, a write, `remove n2` and a second `join n2 v2` are all NOT SENT. So wiping and putting back
  is no cure here, though `status` has n2 under `not members`. NOTES.md allows it.
- **A join that's LOST has still wiped the node,** and no line says so: `cluster v2 v2 v2 v2; remove
  n4; partition n1 &; join n4 v1`. The ticket asks for the wipe.
- **`status` can call a downgrade safe that will stop a member.** After `cluster v3 v3 v3; activate
  format 2; activate overflow 2; crash n3; force n3 v4; status`, it shows n3 on v4, and says
  `downgrade format 1 is safe`. That goes through, and n3 STOPS when it's started. It goes by what's
  recorded, as NOTES.md says.
- **A `#` inside a key begins a comment.** `delete user#2` deletes the record `user`.

### Tried, with nothing else found
- 560,000 random scenarios from a generator of the reviewer's own, with returns, storms and quick
  elections. Their transcripts were checked for panics, stops without a force, STOPS and RESUMES
  that disagree with `status`, members that lag, and stalls. Only two stalled with a fit majority,
  and the one that was examined is of the first kind above.
- 16,500 runs of `chaos` on 2 to 7 nodes.
- A return against a first join at the same moment. Of the pairs with a leader in place, all 14,920
  committed at the same time and position. No outsider's `elect` unseated a leader afterwards.
- A byte order mark, CR LF, control characters in keys, `&` as a key, numbers past their limits, an
  empty file, a folder, and `chaos --print` piped into `run`.
- 100,000 writes with a stopped node, a forced joiner, a storm or a return. The slowest took 5 s:
  ten simulated minutes with all of them uncommitted on a cut-off leader.

## 2027-01-07, a second look, at d19743a
The panic above is still there. Scenarios are for `rollout run -` with the default seed.

### Bug: a node that has come back is judged by what it declared before

    cluster v2 v2 v2 v2 v1
    partition n4 &
    elect n1 &
    wait 50ms
    remove n5 &
    wait 50ms
    join n5 v2 &
    wait 50ms
    crash n1 &
    activate format 2

**Right answer:** anything but a refusal that blames n5. The request could commit, or be LOST. The
ticket says that a node that has come back is judged "never by what it declared before" (rule 10),
and that later lines which name it "mean the node as it now is". Every member is on v2.

**What it did:**

    1.13s  #9 JOINED n5 on v2
    1.15s  n4 REFUSES activate format 2
             - n5 declared format 1 at #6

n4 is the old leader, cut off, and nothing in the refusal says that it's out of date. The same
request a second later is ACTIVATED. NOTES.md lets a leader go by its own log, but makes no
exception to rule 10 for that.

### Bug: a burst of writes takes minutes if an election or a join follows it

    { echo 'cluster v2 v2 v2'; yes 'put a 1 &' | head -n 500000; echo 'elect n1'; echo 'wait 200s'; } |
      rollout run -

**Right answer:** a few seconds. Without the `elect` it takes 0.9 s, and test/bursts.sh gives a
larger burst 40 s. NOTES.md says that there's no largest run.

**What it did:** it stored every write, in 6.5 minutes. 50,000 writes take 2 s, 100,000 take 9 s,
and 200,000 took 2.2 minutes. With `join n4 v2` in place of the `elect`, 500,000 take 4.8 minutes.

A long wait in a stall also grows by the square. After `cluster v3 v3 v3 v3; force n3 v1 &; activate
format 2 &; crash n2 &; downgrade format 1 &`, `wait 3600s` takes 13 s and `wait 14400s` takes 205 s.
A whole day on a healthy cluster takes 5 s.

### Bug: a node whose join failed unseats the leader

    cluster v2 v2 v2 v2 v2
    partition n1 n2 n3 n5 &
    join n6 v2 &
    wait 20ms
    crash n4 &
    heal &
    elect n1 &
    wait 10ms
    elect n6 &
    elect n6 &
    wait 10ms
    start n4 &
    crash n5 &
    wait 10ms
    start n5

**Right answer:** n1 goes on leading term 2, as it does without the two `elect n6` lines. By 1.05s
every member's log leaves out n6, so rule 9 says that it can't unseat their leader.

**What it did:** at 1.06s the join is LOST, and `status` shows n5 moved to n6's term, 3. n1 is
unseated on a calm network with every node up, and at 1.30s `n2 leads term 5`. It costs one election.
A leader that's removing itself can do the same before that commits: `cluster v2 v2 v2; remove n1 &;
wait 20ms; elect n2 &; elect n1 &; elect n1`.

### For the owner to decide
- **An `install` can race with an activation, if the node had stopped.** After `cluster v3 v3 v3;
  force n3 v4; install n3 v2 &; activate format 3`, n3 RESUMES on v2, the activation commits on what
  it declared as v4, and n3 STOPS again. NOTES.md says both that a stopped node decides at once, and
  that a planned change "can't race with an activation".
- **NOT SENT can leave out the node that's in the way.** After `cluster v2; activate format 2; join
  n2 v2 &; downgrade format 1 &; force n2 v1; put a 1`, it gives no reason at all, and no line says
  that n2 can't run.
- **A removed node can hold up an election for seconds,** through a member that missed its removal.
  `cluster v2 v2 v2; elect n1; join n4 v2; partition n1 &; elect n2 &; wait 50ms; remove n4 &; wait
  50ms; crash n2 &; join n5 v2 &; wait 50ms; elect n4 &; wait 50ms; heal &; wait 30s` has two of
  three members up, and with `--seed 2221` no new leader for 4 s. Of 3,000 seeds, 1% took over 1.7 s.

### Tried, with nothing else found
- The ticket's promise that old scenarios print what they did: 163,000 without a return gave the
  same bytes as a build of ba8e042.
- 1.3 million scenarios with steps a few ticks apart, each bred from one that showed something new.
  Many began from a lost join, a deposed leader or a leader that removes itself. A separate model
  checked each transcript's values, conversions, consents and members, that every request has one
  outcome, that no member's `install` hangs, and that a mended cluster recovers. No rule was reported
  broken, and the only panic was the known one.
- `chaos` on 1, 2, 12 and 40 nodes, 35,000 runs in all, and its options at their limits.

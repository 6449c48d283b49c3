# Reviews

## 2027-01-07, at abc09b7

### Bug: `run` panics after a join is lost on a stormy network
Give this to `rollout run -`, with the default seed:

    cluster v2 v2 v2
    partition n2 n3 &
    join n4 v2 &
    wait 50ms
    network stormy &
    wait 10ms
    network calm &
    elect n2 &
    wait 20ms
    heal &
    wait 30ms
    elect n1 &
    elect n4 &
    elect n4

**Right answer:** the join is LOST, the members carry on, and the exit code is 0. Every step is
valid, and rule 9 in NOTES.md expects a node whose join failed to stand, and to do no harm.

**What it did:** it printed `LOST: join n4 v2`, and in the last step it panicked, with exit code
101:

    stopped: Index at src/leadership.stet:415
    The index is out of range.

So did 43 of the seeds from 1 to 200. None of the random runs below reached it.

### For the owner to decide
Each was seen, and breaks no written rule. Steps are separated by `;` here.

- **A majority that supports the levels in force can stay down.** `cluster v2 v2 v2; activate format
  2; force n3 v1; downgrade format 1 &; wait 30ms; crash n1; wait 60s; put a 1`. The downgrade is
  told as committed, but the write is NOT SENT, with `stopped: n3`, until n1 is back. n2 has the
  downgrade and hasn't heard that it committed, so no store in reach suits n3. The stall that
  NOTES.md accepts is a different one, on an uncommitted activation that too few can run.
- **A joiner that dies takes a lone member down with it.** After `cluster v2; join n2 v2 &; crash
  n2`, a write, `remove n2` and a second `join n2 v2` are all NOT SENT. So wiping and putting back
  is no cure here, though `status` has n2 under `not members`. NOTES.md allows it.
- **A join that's LOST has still wiped the node,** and no line says so: `cluster v2 v2 v2 v2; remove
  n4; partition n1 &; join n4 v1`. The ticket asks for the wipe.
- **`status` can call a downgrade safe that will stop a member.** After `cluster v3 v3 v3; activate
  format 2; activate overflow 2; crash n3; force n3 v4; status`, it shows n3 on v4, and says
  `downgrade format 1 is safe`. That goes through, and n3 STOPS when it's started. It goes by what's
  recorded, as NOTES.md says.
- **A `#` inside a key begins a comment.** `delete user#2` deletes the record `user`.

### Tried, with nothing else found
- 560,000 random scenarios from a generator of the reviewer's own, with returns, storms and quick
  elections. Their transcripts were checked for panics, stops without a force, STOPS and RESUMES
  that disagree with `status`, members that lag, and stalls. Only two stalled with a fit majority,
  and the one that was examined is of the first kind above.
- 16,500 runs of `chaos` on 2 to 7 nodes.
- A return against a first join at the same moment. Of the pairs with a leader in place, all 14,920
  committed at the same time and position. No outsider's `elect` unseated a leader afterwards.
- A byte order mark, CR LF, control characters in keys, `&` as a key, numbers past their limits, an
  empty file, a folder, and `chaos --print` piped into `run`.
- 100,000 writes with a stopped node, a forced joiner, a storm or a return. The slowest took 5 s:
  ten simulated minutes with all of them uncommitted on a cut-off leader.

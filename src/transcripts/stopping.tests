// Nodes that can't run the levels in their logs, and how they resume.
import ./helpers { expect_told, expect_transcript }

test "a conversion counts only what it rewrote, and an upgrade resumes a stopped node" {
  scenario = """
    cluster v2 v2 v2
    put a 1
    activate format 2
    convert 1 a
    force n3 v1
    install n3 v2
    """

  expect_told(scenario, 1, [
    "convert 1 a: rewrote 0 records\n",
    "n3 STOPS",
    "n3 RESUMES, and has applied #",
  ])
}

test "a node that's forced while it's down resumes only once it's started" {
  scenario = """
    cluster v2 v2 v2
    activate format 2
    force n3 v1
    crash n3
    force n3 v2
    start n3
    """

  expect_told(scenario, 1, ["> start n3\n", "n3 RESUMES"])
}

test "a stopped node isn't rolled back onto a release that can't read its records" {
  scenario = """
    cluster v3 v3 v3
    activate format 2
    put a 1
    activate format 3
    force n3 v2
    install n3 v1
    downgrade format 2
    """

  expect_told(scenario, 1, [
    "n3 REFUSES to install v1\n",
    "- the log is at format 3, and v1 supports 1\n",
    "DOWNGRADED format 3 -> 2\n",
    "n3 RESUMES",
  ])
}

test "one stopped node resumes by an upgrade, and another from a copy with no leader" {
  transcript = """
    > cluster v2 v2 v2 v2 v2
    > activate format 2
       1.03s  #7 ACTIVATED format 1 -> 2
                - n1 declared format 1-2 at #3
                - n2 declared format 1-2 at #4
                - n3 declared format 1-2 at #5
                - n4 declared format 1-2 at #2
                - n5 declared format 1-2 at #6
    > force n1 v1 &
       2.00s  n1 STOPS voting and applying at #7
                - the log is at format 2, and v1 supports 1
    > force n2 v1
       2.00s  n2 STOPS voting and applying at #7
                - the log is at format 2, and v1 supports 1
       2.05s  #8 n1 declares format 1, overflow 1
       2.05s  #9 n2 declares format 1, overflow 1
    > install n1 v2
       3.00s  n1 restarts on v2
       3.00s  n1 RESUMES, and has applied #9
       3.07s  #10 n1 declares format 1-2, overflow 1-2
    > crash n2 &
    > downgrade format 1
       4.03s  #11 DOWNGRADED format 2 -> 1
                - n1 declared format 1-2 at #10
                - n2 declared format 1 at #9
                - n3 declared format 1-2 at #5
                - n4 declared format 1-2 at #2
                - n5 declared format 1-2 at #6
                - no record needs a level above format 1
    > crash n4 &
    > crash n5 &
    > start n2
       5.17s  n2 RESUMES, from a copy of n1's store at #11
       5.30s  n1 leads term 3
    > put a 1
       6.03s  #13 put a 1: stored 1 in format 1
    > status
              node  release  state     term  log  applied  under
              n1    v2       leader    3     #13  #13      format 1, overflow 1
              n2    v1       follower  3     #13  #13      format 1, overflow 1
              n3    v2       follower  3     #13  #13      format 1, overflow 1
              n4    v2       down      1     #11  #11      format 1, overflow 1
              n5    v2       down      1     #11  #11      format 1, overflow 1
              in force at #13: format 1, overflow 1
              record a = 1, in format 1
    """

  expect_transcript(transcript)
}

test "a stopped node resumes with no leader, however far behind it is, and helps to elect one" {
  missed = each(0, 300)
  stop = "cluster v2 v2 v2\nactivate format 2\nforce n3 v1\ncrash n3\n"
  writes = "delete b &\n".repeat(missed)
  expect_told("{stop}{writes}downgrade format 1\ncrash n1\nstart n3\nput a 1", 1, [
    "> start n3\n",
    "n3 RESUMES, from a copy of n2's store at #{7 + missed}\n",
    "leads term",
    "put a 1: stored 1 in format 1\n",
  ])
}

test "a node that stopped at an entry which it didn't know to be committed resumes with no leader" {
  scenario = """
    cluster v2 v2 v2
    activate format 2 &
    wait 20ms
    crash n3
    force n3 v1
    downgrade format 1
    crash n1
    start n3
    put a 1
    """

  expect_told(scenario, 1, [
    "n3 STOPS voting and applying at #5\n",
    "n3 RESUMES, from a copy of n2's store at #6\n",
    "put a 1: stored 1 in format 1\n",
  ])
}

test "a node that stopped at an entry which the others have replaced resumes with no leader" {
  scenario = """
    cluster v2 v2 v2
    partition n1 &
    activate format 2 &
    force n1 v1 &
    elect n2
    crash n2
    heal
    put a 1
    """

  expect_told(scenario, 1, [
    "n1 STOPS voting and applying at #5\n",
    "> heal\n",
    "n1 RESUMES, from a copy of n3's store at #5\n",
    "put a 1: stored 1 in format 1\n",
  ])
}

test "a leader answers a plea too, so a node that's far behind needn't wait for the whole log" {
  stop = "cluster v2 v2 v2\nactivate format 2\nforce n3 v1\ncrash n3\n"
  writes = "delete b &\n".repeat(2000)
  expect_told("{stop}{writes}downgrade format 1\nstart n3 &\nwait 200ms", 1, [
    "n3 RESUMES, from a copy of the leader's store at #2007\n",
  ])
}

test "a node that's down, cut off or stopped gives no copy until that's mended" {
  (fault, mend) =
    each(("crash n2", "start n2"), ("partition n2", "heal"), ("force n2 v4", "force n2 v2"))
  stop = "cluster v2 v2 v2\nactivate format 2\nforce n3 v1\ncrash n3\ndowngrade format 1\n"
  expect_told("{stop}crash n1\n{fault}\nstart n3\nwait 5s\n{mend}", 1, [
    "> {mend}\n",
    "n3 RESUMES, from a copy of n2's store at #7\n",
  ])
}

test "a node stays stopped while the only store in reach is beyond its release" {
  transcript = """
    > cluster v2 v2 v2
    > activate format 2
       1.03s  #5 ACTIVATED format 1 -> 2
                - n1 declared format 1-2 at #2
                - n2 declared format 1-2 at #3
                - n3 declared format 1-2 at #4
    > crash n1 &
    > force n3 v1
       2.00s  n3 STOPS voting and applying at #5
                - the log is at format 2, and v1 supports 1
    > wait 5s
    > put a 1
      10.00s  NOT SENT: put a 1 found no leader
                - down: n1
                - stopped: n3
    """

  expect_transcript(transcript)
}

test "a node stays stopped after a downgrade that doesn't go far enough" {
  transcript = """
    > cluster v3 v3 v3
    > activate format 3
       1.03s  #5 ACTIVATED format 1 -> 3
                - n1 declared format 1-3 at #2
                - n2 declared format 1-3 at #3
                - n3 declared format 1-3 at #4
    > crash n3
    > force n3 v1
    > downgrade format 2
       4.03s  #6 DOWNGRADED format 3 -> 2
                - n1 declared format 1-3 at #2
                - n2 declared format 1-3 at #3
                - n3 declared format 1-3 at #4
                - no record needs a level above format 2
    > crash n1 &
    > start n3
       5.00s  n3 STOPS voting and applying at #5
                - the log is at format 3, and v1 supports 1
    > wait 5s
    > put a 1
      13.00s  NOT SENT: put a 1 found no leader
                - down: n1
                - stopped: n3
    """

  expect_transcript(transcript)
}

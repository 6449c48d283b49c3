// Which leader gets a request, and whom NOT SENT blames if none does.
import ./helpers { expect_transcript, transcript_of }

test "a leader that's cut off takes requests until another has led" {
  transcript = """
    > cluster v2 v2 v1
    > partition n1 &
    > activate format 2 &
       1.00s  n1 REFUSES activate format 2
                - n3 declared format 1 at #4
    > put a 1
       1.17s  n3 leads term 2
       1.19s  LOST: put a 1 was replaced at #5 by another leader's log
       1.37s  n1 steps down: no majority takes its entries
    """

  expect_transcript(transcript)
}

test "a request waits for the next leader, though the one before the last still leads" {
  transcript = """
    > cluster v2 v2 v2 v2 v2
    > partition n4 &
    > elect n1 &
    > wait 50ms
       1.02s  n1 leads term 2
    > crash n1 &
    > put a 1
       1.19s  n5 leads term 3
       1.22s  #9 put a 1: stored 1 in format 1
       1.37s  n4 steps down: no majority takes its entries
    """

  expect_transcript(transcript)
}

test "a request isn't sent if the latest leader has crashed and there's no next one" {
  transcript = """
    > cluster v2 v2 v2
    > partition n1 &
    > elect n2 &
    > wait 50ms
       1.02s  n2 leads term 2
    > crash n2 &
    > put a 1
       1.37s  n1 steps down: no majority takes its entries
       3.05s  NOT SENT: put a 1 found no leader
                - down: n2
                - cut off from the rest: n1
    """

  expect_transcript(transcript)
}

test "a leader that has been replaced doesn't refuse an activation for an old declaration" {
  transcript = """
    > cluster v2 v2 v2 v2 v1
    > partition n4 &
    > elect n1 &
    > wait 50ms
       1.02s  n1 leads term 2
    > remove n5 &
    > wait 50ms
       1.08s  #8 REMOVED n5
                - members: n1, n2, n3, n4
    > join n5 v2 &
    > wait 50ms
       1.13s  #9 JOINED n5 on v2
                - members: n1, n2, n3, n4, n5
    > crash n1 &
    > activate format 2
       1.37s  n4 steps down: no majority takes its entries
       1.43s  n3 leads term 4
       1.46s  #11 ACTIVATED format 1 -> 2
                - n1 declared format 1-2 at #3
                - n2 declared format 1-2 at #4
                - n3 declared format 1-2 at #5
                - n4 declared format 1-2 at #2
                - n5 declared format 1-2 at #9
    """

  expect_transcript(transcript)
}

// n1 is cut off, and takes itself for the leader for 400 ms more. In that time n4 joins, and
// becomes the only member.
test "a deposed leader isn't asked to wipe a node that has joined without its knowing" {
  first_try = each("", "join n4 v4\n")
  var scenario = "cluster v2 v2 v2\n{first_try}partition n1 &\nelect n2 &\nwait 50ms\nput a 1 &\n"
  for step in ["join n4 v2", "remove n1", "remove n3", "remove n2"] {
    scenario.add("{step} &\nwait 40ms\n")
  }

  told = transcript_of("{scenario}crash n4 &\njoin n4 v4 &\njoin n4 v3\nstart n4\nadd a 1")
  expect told.contains("- members: n4\n") and told.contains("NOT SENT: join n4 v4")
  expect told.contains("NOT SENT: join n4 v3") and told.contains("add a 1: stored 2")
}

test "a partition that names every node isn't blamed for an outage" {
  transcript = """
    > cluster v2 v2 v2
    > partition n3 n1 n2
    > crash n1 &
    > crash n2
    > put a 1
       5.00s  NOT SENT: put a 1 found no leader
                - down: n1, n2
    """

  expect_transcript(transcript)
}

test "a partition that names a node twice, and leaves one out, is blamed" {
  transcript = """
    > cluster v2 v2 v2
    > partition n1 n2 n1 &
    > crash n1
    > put a 1
       4.00s  NOT SENT: put a 1 found no leader
                - down: n1
                - cut off from the rest: n1, n2
    """

  expect_transcript(transcript)
}

test "a removed node isn't blamed for an outage, and nor is a partition that only cuts it off" {
  fault = each("crash n3", "force n3 v1", "partition n3", "partition n1 n2")
  told = transcript_of("cluster v2 v2 v2\nactivate format 2\nremove n3\n{fault}\ncrash n1\nput a 1")
  expect told.ends_with("found no leader\n            - down: n1\n")
}

test "a joiner is blamed for an outage while its join is undecided, but not once that has failed" {
  expect transcript_of("cluster v2\njoin n2 v2 &\ncrash n2\nput a 1").contains("- down: n2\n")
  expect transcript_of("cluster v2\njoin n2 v4\ncrash n1\nput a 1")
    .ends_with("leader\n            - down: n1\n")
}

test "NOT SENT names a joiner that can't run the levels in force" {
  transcript = """
    > cluster v2
    > activate format 2
       1.00s  #3 ACTIVATED format 1 -> 2
                - n1 declared format 1-2 at #2
    > join n2 v2 &
    > downgrade format 1 &
    > force n2 v1
       2.40s  n1 steps down: no majority takes its entries
    > put a 1
       5.00s  NOT SENT: put a 1 found no leader
                - unable to run the levels in force: n2
       6.00s  UNDECIDED: join n2 v2 is at #4, and hasn't committed
       6.00s  UNDECIDED: downgrade format 1 is at #5, and hasn't committed
    """

  expect_transcript(transcript)
}

test "NOT SENT names those that can't run the levels in force after its other reasons" {
  transcript = """
    > cluster v2 v2
    > activate format 2
       1.03s  #4 ACTIVATED format 1 -> 2
                - n1 declared format 1-2 at #2
                - n2 declared format 1-2 at #3
    > join n3 v2 &
    > downgrade format 1 &
    > force n3 v1 &
    > crash n2
       2.40s  n1 steps down: no majority takes its entries
    > put a 1
       5.00s  NOT SENT: put a 1 found no leader
                - down: n2
                - unable to run the levels in force: n3
       6.00s  UNDECIDED: join n3 v2 is at #5, and hasn't committed
       6.00s  UNDECIDED: downgrade format 1 is at #6, and hasn't committed
    """

  expect_transcript(transcript)
}

// Removing a member, the leader included.
import ./helpers { expect_told, expect_transcript, transcript_of }

test "a member can be removed whether it's running, down or stopped" {
  steps = each("", "crash n3\n", "activate format 2\nforce n3 v1\n")
  expect_told("cluster v2 v2 v2\n{steps}remove n3\nstatus", 1, [
    "REMOVED n3\n", "not members: n3\n",
  ])
}

test "a removal that leaves only the leader commits at once" {
  expect_told("cluster v2 v2\nremove n2", 1, ["1.00s  #4 REMOVED n2\n", "- members: n1\n"])
}

test "the last member stays" {
  transcript = """
    > cluster v2
    > remove n1
       1.00s  n1 REFUSES remove n1
                - n1 is the last member
    """

  expect_transcript(transcript)
}

test "removing the dead members restores the margin that they took" {
  transcript = """
    > cluster v2 v2 v2 v2 v2
    > crash n1 &
    > crash n2
    > remove n5
       2.00s  n4 REFUSES remove n5
                - the rest have no majority without n1, n2
    > remove n1
       3.03s  #7 REMOVED n1
                - members: n2, n3, n4, n5
    > remove n2
       4.03s  #8 REMOVED n2
                - members: n3, n4, n5
    > crash n3
    > put a 1
       6.03s  #9 put a 1: stored 1 in format 1
    """

  expect_transcript(transcript)
}

test "a change of members is refused for the first reason that applies" {
  transcript = """
    > cluster v2 v2 v2
    > crash n3
    > remove n2
       2.00s  n1 REFUSES remove n2
                - the rest have no majority without n3
    > remove n1
       3.00s  n1 REFUSES remove n1
                - the rest have no majority without n3
    > remove n3 &
    > join n4 v2
       4.00s  n1 REFUSES join n4 v2
                - the change of members at #5 hasn't committed
       4.03s  #5 REMOVED n3
                - members: n1, n2
    > remove n3
       5.00s  n1 REFUSES remove n3
                - n3 isn't a member
    > remove n4
       6.00s  n1 REFUSES remove n4
                - n4 isn't a member
    > crash n1
    > put a 1
      10.00s  NOT SENT: put a 1 found no leader
                - down: n1
    """

  expect_transcript(transcript)
}

test "a leader that removes itself steps down once that commits, and the rest elect another" {
  releases = each("v2 v2", "v2 v2 v2")
  expect_told(
    "cluster {releases}\nelect n1\nremove n1 &\nput a 1\nelect n1\nput b 2",
    each(1..=5),
    [
      "2.03s  #",
      "REMOVED n1\n",
      "2.03s  #",
      "put a 1: stored 1",
      "2.03s  n1 steps down: it has been removed\n",
      "leads term",
      "> elect n1\n> put b 2\n",
      "put b 2: stored 2",
    ],
  )
}

test "a level that a departing leader can't run is activated by the next one" {
  expect_told("cluster v1 v2 v2\nelect n1\nremove n1 &\nactivate format 2", each(1..=5), [
    "n1 steps down: it has been removed\n",
    "leads term",
    "ACTIVATED format 1 -> 2\n            - n2 declared",
  ])
}

test "a departing leader refuses a level at once if another member lacks it" {
  expect_told("cluster v1 v1 v2\nremove n1 &\nactivate format 2", 1, [
    "1.00s  n1 REFUSES activate format 2\n            - n2 declared format 1 at #3\n   1.03s",
  ])
}

// n2 needs n1's vote, and can't have it, since n1's log is longer.
test "a leader that crashes with the only copy of its removal is elected again, to commit it" {
  expect_told(
    "cluster v2 v2\nelect n1\nremove n1 &\ncrash n1\nstart n1\nwait 3s\nput a 1",
    each(1..=5),
    [
      "> start n1\n",
      "n1 leads term",
      "REMOVED n1\n",
      "n1 steps down: it has been removed\n",
      "n2 leads term",
      "put a 1: stored 1",
    ],
  )
}

test "a removed node takes every step, but nothing is told of its declarations, or its stopping" {
  removal = "cluster v2 v2 v2\nactivate format 2\nremove n3\n"
  steps = "force n3 v1\ncrash n3\nstart n3\ninstall n3 v3\nelect n3\npartition n3\n"
  expect transcript_of("{removal}{steps}").ends_with(
    "> force n3 v1\n> crash n3\n> start n3\n> install n3 v3\n   6.00s  n3 restarts on v3\n> elect n3\n> partition n3\n"
  )
}

test "nothing is told of a removed node's resuming, though it had stopped as a member" {
  told = transcript_of("cluster v2 v2 v2\nactivate format 2\nforce n3 v1\nremove n3\nforce n3 v2")
  expect told.contains("n3 STOPS") and told.ends_with("> force n3 v2\n")
}

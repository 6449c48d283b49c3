// A node that has been removed, or whose join failed, does the members no harm.
import ./helpers { expect_told, expect_transcript, transcript_of }

test "a running node doesn't unseat the leader while its removal waits behind other entries" {
  puts = "put a 1 &\n".repeat(2000)
  told = transcript_of("cluster v2 v2 v2\n{puts}remove n3\nelect n3", each(1..=3))
  expect told.contains("#2005 REMOVED n3") and told.count("leads term") == 1
}

test "a removed node that's never told so doesn't unseat the leader" {
  transcript = """
    > cluster v2 v2 v1
    > partition n3
    > remove n3
       2.03s  #5 REMOVED n3
                - members: n1, n2
    > activate overflow 2
       3.03s  #6 ACTIVATED overflow 1 -> 2
                - n1 declared overflow 1-2 at #2
                - n2 declared overflow 1-2 at #3
    > heal
    > elect n3
    > put a 1
       6.03s  #7 put a 1: stored 1 in format 1
    > status
              node  release  state     term  log  applied  under
              n1    v2       leader    1     #7   #7       format 1, overflow 2
              n2    v2       follower  1     #7   #7       format 1, overflow 2
              not members: n3
              in force at #7: format 1, overflow 2
              record a = 1, in format 1
              downgrade overflow 1 is safe
    """

  expect_transcript(transcript)
}

// To n5, which was down all along, n6's log is the later one.
test "a node that isn't a member can't unseat the leader by way of one that's behind" {
  departure = each(
    "join n6 v2\npartition n6\nremove n6",
    "join n6 v2 &\npartition n1 n6\nwait 2s\npartition n6",
  )

  start = "cluster v2 v2 v2 v2 v2\nelect n1\ncrash n5\n"
  meeting = "wait 5s\npartition n5 n6\nstart n5 &\nelect n6 &\nwait 100ms\nheal\nelect n6\nstatus"
  told = transcript_of("{start}{departure}\n{meeting}", each(1..=10))
  ending = told.cut_text("> start n5").1 else panic("each step is told")
  expect ending.contains("not members: n6\n") and not ending.contains("leads term")
}

test "a removed node can't unseat the leader by way of a joiner whose log is still empty" {
  steps = "join n4 v2 &\ncrash n4\npartition n3 n4 &\nremove n3\nstart n4\nwait 5s\nheal\nstatus"
  told = transcript_of("cluster v2 v2 v2\n{steps}")
  expect told.contains("REMOVED n3") and told.count("leads term") == 1
}

test "a node whose join failed doesn't unseat a leader that has just been elected" {
  transcript = """
    > cluster v2 v2 v2 v2 v2
    > partition n1 n2 n3 n5 &
    > join n6 v2 &
    > wait 20ms
    > crash n4 &
    > heal &
    > elect n1 &
    > wait 10ms
    > elect n6 &
    > elect n6 &
    > wait 10ms
       1.04s  n1 leads term 2
    > start n4 &
    > crash n5 &
    > wait 10ms
    > start n5
       1.06s  LOST: join n6 v2 was replaced at #7 by another leader's log
    > put a 1
       2.08s  #8 put a 1: stored 1 in format 1
    > status
              node  release  state     term  log  applied  under
              n1    v2       leader    2     #8   #8       format 1, overflow 1
              n2    v2       follower  2     #8   #8       format 1, overflow 1
              n3    v2       follower  2     #8   #8       format 1, overflow 1
              n4    v2       follower  2     #8   #8       format 1, overflow 1
              n5    v2       follower  2     #8   #8       format 1, overflow 1
              not members: n6
              in force at #8: format 1, overflow 1
              record a = 1, in format 1
    """

  expect_transcript(transcript)
}

test "a leader that has removed itself doesn't unseat one that has just been elected" {
  race = "remove n1 &\nwait 20ms\nelect n2 &\nelect n1 &\nelect n1\nstatus"
  told = transcript_of("cluster v2 v2 v2\n{race}")
  expect told.contains("n2    v2       leader    2 ") and told.count("leads term") == 2
}

// The storm holds back one of n1's first batches, and n4 answers it in the term that n1 leads now.
test "the members carry on when a node whose join was lost answers a late batch" {
  scenario = """
    cluster v2 v2 v2
    partition n2 n3 &
    join n4 v2 &
    wait 50ms
    network stormy &
    wait 10ms
    network calm &
    elect n2 &
    wait 20ms
    heal &
    wait 30ms
    elect n1 &
    elect n4 &
    elect n4
    put a 1
    status
    """

  expect_told(scenario, 1, ["LOST: join n4 v2", "put a 1: stored 1", "not members: n4\n"])
}

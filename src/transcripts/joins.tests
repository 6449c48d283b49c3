// Joining under a new name, and how a joiner catches up and is elected.
import ./helpers { expect_told, expect_transcript, transcript_of }

const at_level_2 = "cluster v3 v3 v3\nactivate format 2\nactivate overflow 2\n"

test "a dead node that blocks an activation is replaced" {
  transcript = """
    > cluster v2 v2 v1
    > crash n3
    > activate format 2
       2.00s  n1 REFUSES activate format 2
                - n3 declared format 1 at #4
    > remove n3
       3.03s  #5 REMOVED n3
                - members: n1, n2
    > join n4 v2
       4.03s  #6 JOINED n4 on v2
                - members: n1, n2, n4
    > activate format 2
       5.03s  #7 ACTIVATED format 1 -> 2
                - n1 declared format 1-2 at #2
                - n2 declared format 1-2 at #3
                - n4 declared format 1-2 at #6
    > put a 1
       6.03s  #8 put a 1: stored 1 in format 2
    > status
              node  release  state     term  log  applied  under
              n1    v2       leader    1     #8   #8       format 2, overflow 1
              n2    v2       follower  1     #8   #8       format 2, overflow 1
              n4    v2       follower  1     #8   #8       format 2, overflow 1
              not members: n3
              in force at #8: format 2, overflow 1
              record a = 1, in format 2
              downgrade format 1 is blocked
                - 1 record needs a level above format 1 (a): try `convert 1`
    """

  expect_transcript(transcript)
}

test "a cluster grows from one member to three, and then outlives the first" {
  expect_told("cluster v2\nput a 1\njoin n2 v2\njoin n3 v2\ncrash n1\nadd a 1", each(1..=20), [
    "JOINED n2 on v2\n",
    "JOINED n3 on v2\n",
    "- members: n1, n2, n3\n",
    "add a 1: stored 2",
  ])
}

test "every first member is replaced, the leader included, and no record is lost" {
  var scenario = "{at_level_2}elect n1\n"
  for number in 1..=3 {
    scenario.add("put key{number} {number}\njoin n{number + 3} v4\nremove n{number}\n")
    scenario.add(each("", "crash n{number}\n"))
  }

  told = transcript_of("{scenario}add key1 10\nstatus", each(1..=5))
  expect told.contains("n1 steps down: it has been removed\n") and not told.contains("STOPS")
  expect told.contains("- members: n4, n5, n6\n") and told.contains("not members: n1, n2, n3\n")
  expect ["key1 = 11,", "key2 = 2,", "key3 = 3,"].all(record => told.contains("record {record}"))
}

test "of a join and an activation that race, the first one wins" {
  transcript = """
    > cluster v2 v2 v2
    > join n4 v1 &
    > activate format 2
       1.00s  n1 REFUSES activate format 2
                - n4 declared format 1 at #5
       1.03s  #5 JOINED n4 on v1
                - members: n1, n2, n3, n4
    > remove n4
       2.03s  #6 REMOVED n4
                - members: n1, n2, n3
    > activate format 2 &
    > join n5 v1
       3.00s  n1 REFUSES join n5 v1
                - the log is at format 2, and v1 supports 1
       3.03s  #7 ACTIVATED format 1 -> 2
                - n1 declared format 1-2 at #2
                - n2 declared format 1-2 at #3
                - n3 declared format 1-2 at #4
    > status
              node  release  state     term  log  applied  under
              n1    v2       leader    1     #7   #7       format 2, overflow 1
              n2    v2       follower  1     #7   #7       format 2, overflow 1
              n3    v2       follower  1     #7   #7       format 2, overflow 1
              not members: n4, n5
              in force at #7: format 2, overflow 1
              downgrade format 1 is safe
    """

  expect_transcript(transcript)
}

test "a joiner has to support every level from the one in force to the end of the leader's log" {
  (steps, reason) = each(
    ("activate format 2 &\ndowngrade format 1 &\njoin n4 v1", "format 2, and v1 supports 1"),
    ("activate overflow 2 &\nactivate format 2 &\njoin n4 v1", "overflow 2, and v1 supports 1"),
    ("activate overflow 2\nactivate format 2 &\njoin n4 v4", "format 1, and v4 supports 2-3"),
  )

  expect_told("cluster v2 v2 v2\n{steps}", 1, ["\n            - the log is at {reason}\n   "])
  expect transcript_of("cluster v2 v2 v2\n{steps}").count("the log is at") == 1
}

test "a join that's lost with its leader, or never sent, leaves the node outside" {
  expect_told("cluster v2 v2 v2\npartition n1 &\njoin n4 v2 &\ncrash n4\nheal\nstatus", 1, [
    "LOST: join n4 v2 was replaced at #5",
    "not members: n4\n",
  ])

  expect_told("cluster v2\ncrash n1\njoin n2 v2\nstart n1\njoin n3 v2", 1, [
    "4.00s  NOT SENT: join n2 v2 found no leader\n",
    "- members: n1, n3\n",
  ])
}

test "a write from before a join commits with a majority of the old members" {
  expect_told("cluster v2 v2 v2\ncrash n3\nput a 1 &\njoin n4 v2 &\ncrash n4", 1, [
    "2.03s  #5 put a 1",
    "n1 steps down: no majority",
    "UNDECIDED: join n4 v2 is at #6",
  ])
}

test "a join that needs the joiner commits as quickly as a write, however long the log is" {
  (release, writes) = (each("v2", "v4"), each(0, 500))
  puts = "put a 1 &\n".repeat(writes)
  expect_told("{at_level_2}{puts}crash n3\njoin n4 {release} &\nput b 2", 1, [
    "> put b 2\n   4.03s  #{7 + writes} JOINED n4 on {release}\n",
    "4.03s  #{8 + writes} put b 2",
  ])
}

test "v4 joins a cluster that began at level 1, and catches up without a word" {
  transcript = """
    > cluster v3 v3 v3
    > put a 65535
       1.03s  #5 put a 65535: stored 65535 in format 1
    > join n4 v4
       2.00s  n1 REFUSES join n4 v4
                - the log is at format 1, and v4 supports 2-3
                - the log is at overflow 1, and v4 supports 2
    > activate format 2
       3.03s  #6 ACTIVATED format 1 -> 2
                - n1 declared format 1-3 at #2
                - n2 declared format 1-3 at #3
                - n3 declared format 1-3 at #4
    > activate overflow 2
       4.03s  #7 ACTIVATED overflow 1 -> 2
                - n1 declared overflow 1-2 at #2
                - n2 declared overflow 1-2 at #3
                - n3 declared overflow 1-2 at #4
    > join n5 v4
       5.03s  #8 JOINED n5 on v4
                - members: n1, n2, n3, n5
    > crash n3
    > add a 1
       7.03s  #9 add a 1: stored 65535 in format 2 under overflow 2
    > downgrade overflow 1
       8.00s  n1 REFUSES downgrade overflow 1
                - n5 declared overflow 2 at #8
    """

  expect_transcript(transcript)
}

test "a joiner that misses its first batch is a follower, and catches up at once later" {
  puts = "put a 1 &\n".repeat(500)
  steps = "join n4 v4 &\npartition n4\nstatus\nheal &\nwait 100ms\nstatus"
  told = transcript_of("{at_level_2}{puts}wait 1s\n{steps}")
  expect told.contains("n4    v4       follower  0     #0    #0       format 1, overflow 1\n")
  expect told.contains("n4    v4       follower  1     #507  #507     format 2, overflow 2\n")
  expect not told.contains("STOPS") and not told.contains("RESUMES")
}

test "a joiner doesn't judge a rollback by the levels that its empty store is at" {
  expect_told("{at_level_2}join n4 {each("v2", "v4")} &\ninstall n4 v1", 1, [
    "JOINED n4",
    "n4 REFUSES to install v1\n",
  ])
}

test "a joiner that's forced below the log stops and resumes as any member does" {
  expect_told(
    "cluster v2 v2 v2\nactivate format 2\njoin n4 v2 &\nforce n4 v1\ndowngrade format 1",
    1,
    [
      "#6 JOINED n4 on v2\n",
      "n4 STOPS voting and applying at #5\n",
      "DOWNGRADED",
      "n4 RESUMES, from a copy of the leader's store",
    ],
  )
}

test "a joiner that can't vote yet gets a copy with no leader, though the first members are gone" {
  replaced = "cluster v2\nactivate format 2\nactivate overflow 2\njoin n2 v2\nremove n1\ncrash n1\n"
  told = transcript_of("{replaced}join n3 v4 &\ncrash n2 &\nstart n2\nwait 5s\nput a 1")
  expect told.contains("put a 1: stored 1") and not told.contains("STOPS")
}

test "a member that missed the joins still helps to elect a joiner, whatever its own term" {
  absence = each("crash n3", "partition n3\nwait 20s")
  joins = "join n4 v2\njoin n5 v2\ncrash n1 &\ncrash n2"
  expect_told(
    "cluster v2 v2 v2\n{absence}\n{joins}\nstart n3 &\nheal\nwait 2s\nput a 1",
    each(1..=10),
    [
      "JOINED n5",
      "> heal\n",
      "put a 1: stored 1",
    ],
  )
}

// n4 and n5 missed the joins, and keep voting for each other. A joiner needs both of them.
test "two members that missed the joins help to elect a joiner, without much delay" {
  absence = "cluster v2 v2 v2 v2 v2\nelect n1\ncrash n4 &\ncrash n5\njoin n6 v2\njoin n7 v2\n"
  swap = "crash n1 &\ncrash n2 &\ncrash n3\nstart n4 &\nstart n5 &\nwait 1s"
  expect_told("{absence}{swap}", each(1..=50), ["> wait 1s\n", "leads term"])
}

// Joining again under a name that has been used.
import ./helpers { expect_transcript, transcript_of }

test "a joiner that has been removed joins again" {
  transcript = """
    > cluster v2 v2 v2
    > join n4 v2
       1.03s  #5 JOINED n4 on v2
                - members: n1, n2, n3, n4
    > remove n4
       2.03s  #6 REMOVED n4
                - members: n1, n2, n3
    > join n4 v2
       3.03s  #7 JOINED n4 on v2
                - members: n1, n2, n3, n4
    """

  expect_transcript(transcript)
}

test "a stopped node is removed, comes back without a word, and then counts toward a majority" {
  transcript = """
    > cluster v2 v2 v2
    > put a 1
       1.03s  #5 put a 1: stored 1 in format 1
    > activate format 2
       2.03s  #6 ACTIVATED format 1 -> 2
                - n1 declared format 1-2 at #2
                - n2 declared format 1-2 at #3
                - n3 declared format 1-2 at #4
    > force n3 v1
       3.00s  n3 STOPS voting and applying at #6
                - the log is at format 2, and v1 supports 1
       3.05s  #7 n3 declares format 1, overflow 1
    > remove n3
       4.03s  #8 REMOVED n3
                - members: n1, n2
    > join n3 v2
       5.03s  #9 JOINED n3 on v2
                - members: n1, n2, n3
    > crash n2
    > add a 2
       7.03s  #10 add a 2: stored 3 in format 2 under overflow 1
    > status
              node  release  state     term  log  applied  under
              n1    v2       leader    1     #10  #10      format 2, overflow 1
              n2    v2       down      1     #9   #9       format 2, overflow 1
              n3    v2       follower  1     #10  #10      format 2, overflow 1
              in force at #10: format 2, overflow 1
              record a = 3, in format 2
              downgrade format 1 is blocked
                - 1 record needs a level above format 1 (a): try `convert 1`
    """

  expect_transcript(transcript)
}

test "a name comes back any number of times, running and not cut off" {
  transcript = """
    > cluster v2 v2 v2
    > partition n2 &
    > crash n2
    > remove n2
       2.03s  #5 REMOVED n2
                - members: n1, n3
    > join n2 v1
       3.03s  #6 JOINED n2 on v1
                - members: n1, n2, n3
    > remove n2
       4.03s  #7 REMOVED n2
                - members: n1, n3
    > join n2 v3
       5.03s  #8 JOINED n2 on v3
                - members: n1, n2, n3
    > activate overflow 2
       6.03s  #9 ACTIVATED overflow 1 -> 2
                - n1 declared overflow 1-2 at #2
                - n2 declared overflow 1-2 at #8
                - n3 declared overflow 1-2 at #4
    > crash n2
    > status
              node  release  state     term  log  applied  under
              n1    v2       leader    1     #9   #9       format 1, overflow 2
              n2    v3       down      1     #9   #9       format 1, overflow 2
              n3    v2       follower  1     #9   #9       format 1, overflow 2
              in force at #9: format 1, overflow 2
              downgrade overflow 1 is safe
    """

  expect_transcript(transcript)
}

test "a node that had stopped before it came back is told of when it stops again" {
  cycle = "force n3 v1\nremove n3\njoin n3 v2\n"
  told = transcript_of("cluster v2 v2 v2\nactivate format 2\n{cycle}{cycle}")
  expect told.count("n3 STOPS") == 2 and not told.contains("RESUMES")
}

test "a node that has come back is judged by its join, and by what it declares after that" {
  transcript = """
    > cluster v2 v2 v2
    > install n3 v3
       1.00s  n3 restarts on v3
       1.05s  #5 n3 declares format 1-3, overflow 1-2
    > remove n3
       2.03s  #6 REMOVED n3
                - members: n1, n2
    > join n3 v1
       3.03s  #7 JOINED n3 on v1
                - members: n1, n2, n3
    > activate format 2
       4.00s  n1 REFUSES activate format 2
                - n3 declared format 1 at #7
    > install n3 v2
       5.00s  n3 restarts on v2
       5.05s  #8 n3 declares format 1-2, overflow 1-2
    > activate format 2
       6.03s  #9 ACTIVATED format 1 -> 2
                - n1 declared format 1-2 at #2
                - n2 declared format 1-2 at #3
                - n3 declared format 1-2 at #8
    """

  expect_transcript(transcript)
}

// On its way through the log, the new n3 passes a plan of the old one's that's just like its own.
test "a node that has come back doesn't install a release on the strength of its old plan" {
  first_life = "cluster v2 v2 v2\ninstall n3 v1\nremove n3\nactivate format 2\n"
  told = transcript_of("{first_life}join n3 v2 &\ninstall n3 v1")
  expect told.count("n3 restarts on v1") == 1 and told.contains("n3 REFUSES to install v1\n")
}

test "a refused join is tried again under the same name" {
  transcript = """
    > cluster v2 v2 v2
    > activate format 2
       1.03s  #5 ACTIVATED format 1 -> 2
                - n1 declared format 1-2 at #2
                - n2 declared format 1-2 at #3
                - n3 declared format 1-2 at #4
    > join n4 v1
       2.00s  n1 REFUSES join n4 v1
                - the log is at format 2, and v1 supports 1
    > join n4 v2
       3.03s  #6 JOINED n4 on v2
                - members: n1, n2, n3, n4
    > join n5 v3
       4.03s  #7 JOINED n5 on v3
                - members: n1, n2, n3, n4, n5
    > status
              node  release  state     term  log  applied  under
              n1    v2       leader    1     #7   #7       format 2, overflow 1
              n2    v2       follower  1     #7   #7       format 2, overflow 1
              n3    v2       follower  1     #7   #7       format 2, overflow 1
              n4    v2       follower  1     #7   #7       format 2, overflow 1
              n5    v3       follower  1     #7   #7       format 2, overflow 1
              in force at #7: format 2, overflow 1
              downgrade format 1 is safe
    """

  expect_transcript(transcript)
}

test "a refused join leaves the node of that name as it was" {
  transcript = """
    > cluster v2 v2 v2
    > activate format 2
       1.03s  #5 ACTIVATED format 1 -> 2
                - n1 declared format 1-2 at #2
                - n2 declared format 1-2 at #3
                - n3 declared format 1-2 at #4
    > crash n3
    > join n3 v1
       3.00s  n1 REFUSES join n3 v1
                - n3 is already a member
    > status
              node  release  state     term  log  applied  under
              n1    v2       leader    1     #5   #5       format 2, overflow 1
              n2    v2       follower  1     #5   #5       format 2, overflow 1
              n3    v2       down      1     #5   #5       format 2, overflow 1
              in force at #5: format 2, overflow 1
              downgrade format 1 is safe
    > remove n3 &
    > join n2 v3
       4.00s  n1 REFUSES join n2 v3
                - the change of members at #6 hasn't committed
       4.03s  #6 REMOVED n3
                - members: n1, n2
    > join n3 v1
       5.00s  n1 REFUSES join n3 v1
                - the log is at format 2, and v1 supports 1
    > status
              node  release  state     term  log  applied  under
              n1    v2       leader    1     #6   #6       format 2, overflow 1
              n2    v2       follower  1     #6   #6       format 2, overflow 1
              not members: n3
              in force at #6: format 2, overflow 1
              downgrade format 1 is safe
    """

  expect_transcript(transcript)
}

test "a waiting install is dropped by a join that's accepted, and not by one that's refused" {
  transcript = """
    > cluster v2 v2 v2 v2 v2
    > remove n1
       1.03s  #7 REMOVED n1
                - members: n2, n3, n4, n5
    > remove n2
       2.03s  #8 REMOVED n2
                - members: n3, n4, n5
    > install n1 v1 &
    > install n2 v1
    > join n1 v4
       4.00s  n4 REFUSES join n1 v4
                - the log is at format 1, and v4 supports 2-3
                - the log is at overflow 1, and v4 supports 2
    > join n2 v2
       5.03s  #9 JOINED n2 on v2
                - members: n2, n3, n4, n5
    > status
              node  release  state     term  log  applied  under
              n2    v2       follower  1     #9   #9       format 1, overflow 1
              n3    v2       follower  1     #9   #9       format 1, overflow 1
              n4    v2       leader    1     #9   #9       format 1, overflow 1
              n5    v2       follower  1     #9   #9       format 1, overflow 1
              not members: n1
              in force at #9: format 1, overflow 1
       6.00s  UNDECIDED: n1 is waiting to install v1
    """

  expect_transcript(transcript)
}

test "a join that isn't sent leaves the node of that name down" {
  transcript = """
    > cluster v2 v2 v2
    > crash n1 &
    > crash n2
    > join n2 v3
       4.00s  NOT SENT: join n2 v3 found no leader
                - down: n1, n2
    """

  expect_transcript(transcript)
}

test "a join that's lost has wiped the node all the same, and the name can join again" {
  steps = "remove n3\ncrash n3\ninstall n3 v1\npartition n1 &\njoin n3 v3 &\ncrash n1\nheal"
  told = transcript_of("cluster v2 v2 v2 v2\nelect n1\n{steps}\nstatus\n{each("", "join n3 v2")}")
  expect told.contains("LOST: join n3 v3") and told.contains("not members: n3\n")
  expect told.contains("JOINED n3 on v2") == told.contains("> join n3 v2")
  expect not told.contains("waiting to install")
}

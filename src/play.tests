import ./audit { Violation }
import ./features { Levels }
import ./transcripts/helpers { expect_transcript, transcript_of }

// The reader would refuse this cluster, since n2 can't run from the start.
test "a broken rule ends the run, and is passed on" {
  scenario = Scenario { releases: [:v2, :v1], levels: Levels { format: 2 }, lines: [] }
  expect narrate(scenario, 1, _ => {}) fails Violation { member: 1, rule: :keeps_going }
}

test "a node is a candidate until it wins" {
  transcript = """
    > cluster v2 v2 v2
    > elect n2 &
    > status
              node  release  state      term  log  applied  under
              n1    v2       leader     1     #4   #4       format 1, overflow 1
              n2    v2       candidate  2     #4   #4       format 1, overflow 1
              n3    v2       follower   1     #4   #4       format 1, overflow 1
              in force at #4: format 1, overflow 1
    > wait 1s
       1.02s  n2 leads term 2
    > status
              node  release  state     term  log  applied  under
              n1    v2       follower  2     #5   #5       format 1, overflow 1
              n2    v2       leader    2     #5   #5       format 1, overflow 1
              n3    v2       follower  2     #5   #5       format 1, overflow 1
              in force at #5: format 1, overflow 1
    """

  expect_transcript(transcript)
}

test "a node that's cut off is a candidate until it goes down" {
  transcript = """
    > cluster v2 v2 v2
    > partition n2
    > status
              node  release  state      term  log  applied  under
              n1    v2       leader     1     #4   #4       format 1, overflow 1
              n2    v2       candidate  4     #4   #4       format 1, overflow 1
              n3    v2       follower   1     #4   #4       format 1, overflow 1
              in force at #4: format 1, overflow 1
    > crash n2
    > status
              node  release  state     term  log  applied  under
              n1    v2       leader    1     #4   #4       format 1, overflow 1
              n2    v2       down      4     #4   #4       format 1, overflow 1
              n3    v2       follower  1     #4   #4       format 1, overflow 1
              in force at #4: format 1, overflow 1
    """

  expect_transcript(transcript)
}

test "nodes are listed in order of number" {
  joins = List.filled_by(9, index => "join n{index + 3} {if index == 0 { "v4" } else { "v1" }}\n")
  told = transcript_of("cluster v1 v1\n{joins.join("")}remove n10\nremove n2\nstatus")
  expect told.contains("- members: n1, n4, n5, n6, n7, n8, n9, n11\n")
  expect told.contains("not members: n2, n3, n10\n")
}

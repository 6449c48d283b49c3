// Activations and downgrades, why they're refused, and the planned rollbacks that race with them.
import ../chaos { Shape, generate }
import ../play { narrate }
import ./helpers { expect_told, expect_transcript }

test "a refusal gives every reason at once" {
  puts = ["g", "f", "e", "d", "c", "b", "a"].map(key => "put {key} 1\n").join("")
  upgraded = "cluster v3 v3 v3\nactivate format 2\nactivate overflow 2\ninstall n2 v4\n"
  expect_told("{upgraded}{puts}downgrade format 1", 1, [
    "REFUSES downgrade format 1\n",
    "- n2 declared format 2-3 at #",
    "- 7 records need a level above format 1 (a, b, c, d, e, ...)",
  ])
}

test "a request that makes no sense, or has nowhere to go, is explained too" {
  (scenario, phrase) = each(
    ("cluster v2\nactivate format 1", "- format 1 is in force already\n"),
    ("cluster v2\ndowngrade format 2", "- format 1 is in force, so that's an activation\n"),
    ("cluster v4\nactivate format 1", "- format 2 is in force, so that's a downgrade\n"),
    ("cluster v2\ncrash n1\nput a 1", "NOT SENT: put a 1 found no leader\n"),
    ("cluster v2 v2\npartition n2\nput a 1", "- cut off from the rest: n2\n"),
    ("cluster v2 v2\nelect n1\nforce n2 v1 &\nactivate format 2\nput a 1", "log ends in: n2\n"),
    ("cluster v2\ncrash n1\ninstall n1 v1", "UNDECIDED: n1 is waiting to install v1\n"),
    ("cluster v2 v2\nput a 1 &", "UNDECIDED: put a 1 is at #4, and hasn't committed\n"),
  )

  expect_told(scenario, 1, [phrase])
}

test "a refusal doesn't call a level in force while its activation may still be lost" {
  expect_told("cluster v2 v2 v2\npartition n1 &\nactivate format 2 &\nactivate format 2", 1, [
    "n1 REFUSES activate format 2\n",
    "- format 2 isn't in force, but this leader's log ends in it already\n",
    "LOST: activate format 2",
  ])
}

test "whenever a transcript calls a level in force, that's the last one that it told of" {
  seed = each(0..10)
  scenario = generate(Shape { member_count: 3, step_count: 200, may_force: true }, seed)
  var levels: Map<Text, Text> = Map.of_pairs([("format", "1"), ("overflow", "1")]), checked = 0
  narrate(scenario, seed, line => {
    match line.words().list() {
      [_, _, "ACTIVATED" | "DOWNGRADED", feature, _, "->", level] => levels[feature] = level
      ["-", feature, level, "is", "in", "force" | "force,", ..] => {
        expect levels[feature] == level
        checked += 1
      }
      else => {}
    }
  })

  expect checked > 0
}

test "a planned rollback blocks an activation, and waits while its node is down" {
  transcript = """
    > cluster v2 v2 v2
    > install n1 v1 &
    > activate format 2
       1.00s  n1 REFUSES activate format 2
                - n1 declared format 1-2 at #5, and is changing to a release with 1
       1.03s  #5 n1 declares format 1-2, overflow 1-2, changing to format 1, overflow 1
       1.03s  n1 restarts on v1
       1.18s  n3 leads term 2
       1.22s  #7 n1 declares format 1, overflow 1
    > install n1 v2
       2.00s  n1 restarts on v2
       2.04s  #8 n1 declares format 1-2, overflow 1-2
    > activate overflow 2 &
    > activate overflow 2
       3.00s  n3 REFUSES activate overflow 2
                - overflow 2 isn't in force, but this leader's log ends in it already
       3.03s  #9 ACTIVATED overflow 1 -> 2
                - n1 declared overflow 1-2 at #8
                - n2 declared overflow 1-2 at #3
                - n3 declared overflow 1-2 at #4
    > downgrade format 2
       4.00s  n3 REFUSES downgrade format 2
                - format 1 is in force, so that's an activation
    > downgrade overflow 2
       5.00s  n3 REFUSES downgrade overflow 2
                - overflow 2 is in force already
    > crash n3
       6.14s  n2 leads term 3
    > install n3 v1
    > status
              node  release   state     term  log  applied  under
              n1    v2        follower  3     #10  #10      format 1, overflow 2
              n2    v2        leader    3     #10  #10      format 1, overflow 2
              n3    v2 -> v1  down      2     #9   #9       format 1, overflow 2
              in force at #10: format 1, overflow 2
              downgrade overflow 1 is safe
       8.00s  UNDECIDED: n3 is waiting to install v1
    """

  expect_transcript(transcript)
}

test "a plan that was withdrawn doesn't count for a later one, though the release is the same" {
  scenario = """
    cluster v2 v2 v2
    install n3 v1 &
    wait 20ms
    install n3 v2 &
    wait 40ms
    partition n3
    activate format 2
    install n3 v1
    heal
    """

  expect_told(scenario, 1, ["ACTIVATED format 1 -> 2\n", "> heal\n", "n3 REFUSES to install v1\n"])
}

import ./play { play }
import ./scenario { parse }

test "status shows each node, each record, and which downgrades are safe" {
  scenario = """
    cluster v3 v3 v3 v3 v3
    elect n1
    put b 2
    activate format 3
    put a 1
    convert 2
    crash n4
    install n4 v4
    force n3 v2
    """

  expected = """
    node  release   state     term  log  applied  under
    n1    v3        leader    2     #12  #12      format 3, overflow 1
    n2    v3        follower  2     #12  #12      format 3, overflow 1
    n3    v2        stopped   2     #12  #11      format 3, overflow 1
    n4    v3 -> v4  down      2     #11  #11      format 3, overflow 1
    n5    v3        follower  2     #12  #12      format 3, overflow 1
    in force at #12: format 3, overflow 1
    record a = 1, in format 2
    record b = 2, in format 1
    downgrade format 2 is safe
    downgrade format 1 is blocked
      - 1 record needs a level above format 1 (a): try `convert 1`
    """

  expect status(play(parse(scenario), 1, (_, _) => {})).join("\n") == expected
}

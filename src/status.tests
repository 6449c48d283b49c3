import ./message { between }
import ./chaos { Shape, generate }
import ./play { play }
import ./scenario { parse }
import ./transcripts/helpers { expect_transcript, transcript_of }

test "status shows each node, each record, and which downgrades are safe" {
  scenario = """
    cluster v3 v3 v3 v3 v3
    elect n1
    put b 2
    activate format 3
    put a 1
    convert 2
    crash n4
    install n4 v4
    force n3 v2
    """

  expected = """
    node  release   state     term  log  applied  under
    n1    v3        leader    2     #12  #12      format 3, overflow 1
    n2    v3        follower  2     #12  #12      format 3, overflow 1
    n3    v2        stopped   2     #12  #11      format 3, overflow 1
    n4    v3 -> v4  down      2     #11  #11      format 3, overflow 1
    n5    v3        follower  2     #12  #12      format 3, overflow 1
    in force at #12: format 3, overflow 1
    record a = 1, in format 2
    record b = 2, in format 1
    downgrade format 2 is safe
    downgrade format 1 is blocked
      - 1 record needs a level above format 1 (a): try `convert 1`
    """

  expect status(play(parse(scenario), 1, (_, _) => {})).join("\n") == expected
}

test "a node is a candidate until it wins" {
  transcript = """
    > cluster v2 v2 v2
    > elect n2 &
    > status
              node  release  state      term  log  applied  under
              n1    v2       leader     1     #4   #4       format 1, overflow 1
              n2    v2       candidate  2     #4   #4       format 1, overflow 1
              n3    v2       follower   1     #4   #4       format 1, overflow 1
              in force at #4: format 1, overflow 1
    > wait 1s
       1.02s  n2 leads term 2
    > status
              node  release  state     term  log  applied  under
              n1    v2       follower  2     #5   #5       format 1, overflow 1
              n2    v2       leader    2     #5   #5       format 1, overflow 1
              n3    v2       follower  2     #5   #5       format 1, overflow 1
              in force at #5: format 1, overflow 1
    """

  expect_transcript(transcript)
}

test "a node that's cut off is a candidate until it goes down" {
  transcript = """
    > cluster v2 v2 v2
    > partition n2
    > status
              node  release  state      term  log  applied  under
              n1    v2       leader     1     #4   #4       format 1, overflow 1
              n2    v2       candidate  4     #4   #4       format 1, overflow 1
              n3    v2       follower   1     #4   #4       format 1, overflow 1
              in force at #4: format 1, overflow 1
    > crash n2
    > status
              node  release  state     term  log  applied  under
              n1    v2       leader    1     #4   #4       format 1, overflow 1
              n2    v2       down      4     #4   #4       format 1, overflow 1
              n3    v2       follower  1     #4   #4       format 1, overflow 1
              in force at #4: format 1, overflow 1
    """

  expect_transcript(transcript)
}

test "nodes are listed in order of number" {
  joins = List.filled_by(9, index => "join n{index + 3} {if index == 0 { "v4" } else { "v1" }}\n")
  told = transcript_of("cluster v1 v1\n{joins.join("")}remove n10\nremove n2\nstatus")
  expect told.contains("- members: n1, n4, n5, n6, n7, n8, n9, n11\n")
  expect told.contains("not members: n2, n3, n10\n")
}

// Its store has never had it as a member, and its log doesn't go on to make it one that can't run.
fn awaits_first_copy(node: Node) -> Bool {
  replica = node.replica
  node.id >= replica.store.declarations.size
    and (not replica.members().has(node.id)
      or replica.release.support.covers(replica.levels_after(replica.log.size)))
}

// Tells a node's state by what it does: a candidate is one that votes would make the leader.
fn state_by_trial(take node: Node, is_down: Bool) -> Text {
  if is_down { return "down" }
  if node.replica.is_stopped() {
    return if awaits_first_copy(node) { "follower" } else { "stopped" }
  }

  if node.is_leader() { return "leader" }

  for from in copy node.members() {
    _ = node.receive(between(from, to: node.id, term: node.term, body: :vote))
  }

  if node.is_leader() { "candidate" } else { "follower" }
}

test "at each step of a random scenario, every node acts as its state says" {
  var seen = Set<Text>()
  for seed in 0..5 {
    scenario = generate(Shape { member_count: 3, step_count: 200, may_force: true }, seed)
    _ = play(scenario, seed, (news, cluster) => if news is :began(_) {
      for node in cluster.nodes {
        is_down = cluster.down.has(node.id)
        state = state_by_trial(node, is_down)
        expect node_row(node, is_down)[2] == state
        seen.add(state)
      }
    })
  }

  expect seen.size == 5
}

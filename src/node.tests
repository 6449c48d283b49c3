import ./features { Levels }

fn nodes_of(releases: [Release]) -> List<Node> {
  store = Store(releases.size, Levels {})
  List.filled_by(releases.size, id => Node(id, releases[id], store))
}

// Delivers these messages and all the replies, in order, among the members in `reachable`.
fn deliver(edit nodes: List<Node>, messages: [Message], reachable: [Member] = [0, 1, 2]) {
  var queue = copy messages
  while not queue.is_empty() {
    message = queue.remove(0)
    if not reachable.has(message.to) { continue }
    if nodes[message.to].receive(message) is some(reply) { queue.push(reply) }
  }
}

fn elect(edit nodes: List<Node>, candidate: Member, reachable: [Member] = [0, 1, 2]) {
  ballots = nodes[candidate].stand()
  deliver(edit nodes, ballots, reachable)
}

test "a node stands only after a quiet spell, and then on its turn" {
  var nodes = nodes_of([:v1, :v1, :v1])
  for _ in 1..election_ticks { expect nodes[0].tick(true).is_empty() }
  expect nodes[0].tick(false).is_empty()
  expect nodes[0].tick(true).map(message => message.to) == [1, 2]
}

test "of two candidates in one term only one wins, even if the voter restarts in between" {
  var nodes = nodes_of([:v1, :v1, :v1])
  first = nodes[0].stand()
  second = nodes[1].stand()
  deliver(edit nodes, first)
  nodes[2].restart()
  deliver(edit nodes, second)
  expect nodes.map(node => node.is_leader()) == [true, false, false]
}

test "a repeated vote counts once, and half of the members aren't a majority" {
  var nodes = nodes_of([:v1, :v1, :v1, :v1])
  ballots = nodes[0].stand()
  deliver(edit nodes, ballots + ballots, reachable: [0, 1])
  expect not nodes[0].is_leader()
}

test "a node that doesn't support the levels neither votes nor stands" {
  var nodes = nodes_of([:v1, :v4, :v4])
  elect(edit nodes, each(0, 1))
  expect not nodes.any(node => node.is_leader())
  expect nodes[1].voted_for is none
}

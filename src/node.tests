import sim
import tasks
import ./message { between }

fn nodes_of(releases: [Release]) -> List<Node> {
  store = Store(releases.size, Levels {})
  List.filled_by(releases.size, id => Node(id, releases[id], store))
}

// Delivers these messages and all the replies, in order, among the members in `reachable`.
fn deliver(edit nodes: List<Node>, messages: [Message], reachable: [Member] = [0, 1, 2]) {
  var queue = copy messages
  while not queue.is_empty() {
    message = queue.remove(0)
    if not reachable.has(message.to.member()) { continue }
    if nodes[message.to.member()].receive(message) is some(reply) { queue.push(reply) }
  }
}

fn elect(edit nodes: List<Node>, candidate: Member, reachable: [Member] = [0, 1, 2]) {
  ballots = nodes[candidate].stand()
  deliver(edit nodes, ballots, reachable)
}

// Lets time pass for the leader alone, so that nobody else stands.
fn lead(edit nodes: List<Node>, leader: Member, reachable: [Member] = [0, 1, 2], ticks: Size = 20) {
  for _ in 0..ticks {
    batches = nodes[leader].tick(false, nodes.size)
    deliver(edit nodes, batches, reachable)
  }
}

fn led_by_first(releases: [Release]) -> List<Node> {
  var nodes = nodes_of(releases)
  elect(edit nodes, 0)
  lead(edit nodes, 0)
  nodes
}

// n3 has stopped at #5, and missed the downgrade at #6.
fn with_third_stranded() -> List<Node> {
  var nodes = led_by_first([:v2, :v2, :v2])
  _ = nodes[0].propose(:activate(:format, 2))
  lead(edit nodes, 0)
  nodes[2].force(:v1)
  _ = nodes[0].propose(:downgrade(:format, 1))
  lead(edit nodes, 0, reachable: [0, 1])
  nodes
}

fn sent_in(edit node: Node, ticks: Size, node_count: Size = 3) -> List<Message> {
  var sent = List<Message>()
  for _ in 0..ticks { sent.append(node.tick(true, node_count)) }
  sent
}

// n2 was never sent its own removal, and has stood again and again.
fn with_second_removed() -> List<Node> {
  var nodes = led_by_first([:v2, :v2, :v2])
  _ = nodes[0].propose(:remove(1))
  lead(edit nodes, 0)
  for _ in 0..5 { _ = nodes[1].stand() }
  nodes
}

// Starts n4 beside three nodes, and has the first of them, which leads, append its join.
fn join_fourth(edit nodes: List<Node>, release: Release) {
  nodes.push(Node(3, release, Store(3, Levels {})))
  _ = nodes[0].propose(:join(3, release, 0))
}

// ---- Elections

test "a node stands only after a quiet spell, and then on its turn" {
  var nodes = nodes_of([:v1, :v1, :v1])
  for _ in 1..election_ticks { expect nodes[0].tick(true, nodes.size).is_empty() }
  expect nodes[0].tick(false, nodes.size).is_empty()
  expect nodes[0].tick(true, nodes.size).map(message => message.to.member()) == [1, 2]
}

test "of two candidates in one term only one wins, even if the voter restarts in between" {
  var nodes = nodes_of([:v1, :v1, :v1])
  first = nodes[0].stand()
  second = nodes[1].stand()
  deliver(edit nodes, first)
  nodes[2].restart()
  deliver(edit nodes, second)
  expect nodes.map(node => node.is_leader()) == [true, false, false]
}

test "a repeated vote counts once, and half of the members aren't a majority" {
  var nodes = nodes_of([:v1, :v1, :v1, :v1])
  ballots = nodes[0].stand()
  deliver(edit nodes, ballots + ballots, reachable: [0, 1])
  expect not nodes[0].is_leader()
}

test "a repeated ballot gets the vote again, in case the first was lost" {
  var nodes = nodes_of([:v1, :v1, :v1])
  ballot = nodes[0].stand()[0]
  _ = nodes[1].receive(ballot)
  deliver(edit nodes, [ballot])
  expect nodes[0].is_leader()
}

test "a vote from an earlier term doesn't count" {
  var nodes = nodes_of([:v1, :v1, :v1])
  ballot = nodes[0].stand()[0]
  late_vote = nodes[1].receive(ballot) else panic("it votes")
  _ = nodes[0].stand()
  deliver(edit nodes, [late_vote])
  expect not nodes[0].is_leader()
}

test "a node that lacks a committed entry can't be elected" {
  var nodes = led_by_first([:v1, :v1, :v1])
  _ = nodes[0].propose(:put("a", 1))
  lead(edit nodes, 0, reachable: [0, 1])
  elect(edit nodes, 2)
  expect not nodes[2].is_leader()
}

test "a node that doesn't support the levels neither votes nor stands" {
  var nodes = nodes_of([:v1, :v4, :v4])
  elect(edit nodes, each(0, 1))
  expect not nodes.any(node => node.is_leader())
  expect nodes[1].voted_for is none
}

// ---- The log

// This is figure 8 of the Raft paper. The old entries fill whole batches, so they arrive without
// the new leader's own.
test "entries of an earlier term don't commit just because a majority has them" {
  var nodes = led_by_first([:v1, :v1, :v1])
  committed = nodes[0].replica.committed
  for _ in 0..100 { _ = nodes[0].propose(:add("a", 1)) }
  elect(edit nodes, 0)

  var message = nodes[0].tick(false, nodes.size)[0]
  for _ in 0..4 {
    message = nodes[message.to.member()].receive(message) else panic("each has a reply")
  }

  expect nodes[1].replica.log.size > committed
  expect nodes[0].replica.committed == committed
}

// n2 acknowledges n1's entries of term 1. By the time n1 hears that, n3 has had them replaced, and
// n1 leads again with other entries at those positions.
test "a receipt from an earlier term doesn't count toward a commit" {
  var nodes = led_by_first([:v1, :v1, :v1, :v1, :v1])
  for _ in 0..5 { _ = nodes[0].propose(:put("a", 1)) }
  batch = nodes[0].tick(false, nodes.size)[0]
  late_receipt = nodes[1].receive(batch) else panic("a batch has a reply")

  everyone: List<Member> = [0, 1, 2, 3, 4]
  elect(edit nodes, 2, everyone)
  lead(edit nodes, 2, everyone)
  elect(edit nodes, 0, everyone)
  position = nodes[0].propose(:put("a", 2))
  lead(edit nodes, 0, reachable: [0, 3])
  expect late_receipt.body is :receipt(receipt) and receipt.matched == position

  deliver(edit nodes, [late_receipt], reachable: [0])
  expect nodes[0].is_leader() and nodes[0].replica.committed < position
}

test "a deposed leader's batch isn't taken, and the answer makes it step down" {
  var nodes = led_by_first([:v1, :v1, :v1])
  elect(edit nodes, 1, reachable: [1, 2])
  position = nodes[0].propose(:put("a", 1))
  lead(edit nodes, 0, reachable: [0, 2])
  expect nodes[2].replica.log.size < position and not nodes[0].is_leader()
}

// ---- Changes of level

test "an activation is refused until the last member's upgrade is recorded" {
  var nodes = led_by_first([:v2, :v2, :v1])
  nodes[2].force(:v2)
  expect nodes[0].propose(:activate(:format, 2)) fails :blocked([_], [])

  lead(edit nodes, 0)
  _ = nodes[0].propose(:activate(:format, 2))
  lead(edit nodes, 0)
  expect nodes.all(node => node.replica.store.levels.format == 2)
}

test "a downgrade is refused because of a write that isn't committed yet" {
  var nodes = led_by_first([:v2, :v2, :v2])
  _ = nodes[0].propose(:activate(:format, 2))
  _ = nodes[0].propose(:put("a", 1))
  expect nodes[0].propose(:downgrade(:format, 1)) fails :blocked([], ["a"])
}

test "an activation that a majority can't run never commits, and they elect another leader" {
  var nodes = led_by_first([:v2, :v2, :v2])
  nodes[1].force(:v1)
  nodes[2].force(:v1)
  position = nodes[0].propose(:activate(:format, 2))
  lead(edit nodes, 0, ticks: 50)
  expect nodes[0].replica.committed < position and not nodes[0].is_leader()

  elect(edit nodes, 0)
  expect not nodes[0].is_leader()

  elect(edit nodes, 1)
  lead(edit nodes, 1)
  expect nodes.all(node => node.replica.log[position - 1].command == :open_term)
}

test "a new leader goes by what it runs now, and not by what it had declared" {
  var nodes = led_by_first([:v2, :v2, :v2])
  nodes[1].force(:v1)
  elect(edit nodes, 1)
  expect nodes[1].propose(:activate(:format, 2)) fails :blocked([_], [])
}

test "nobody can declare in another member's name" {
  sim.allow_panics(2)
  forged = Declaration { serial: 9, running: Release.v2.support }
  expect tasks.isolated(() => {
    var nodes = led_by_first([:v2, :v2, :v1])
    nodes[0].propose(:declare(2, forged))
  }) fails tasks.StopReport { .. }

  expect tasks.isolated(() => {
    entries: List<Entry> = [Entry { term: 1, command: :declare(0, forged) }]
    batch = Batch { after: 0, after_term: 0, entries, committed: 0 }
    var lone = Node(0, :v1, Store(1, Levels {}))
    _ = lone.receive(between(from: 1, to: 0, term: 1, body: :batch(batch)))
    lone.stand()
  }) fails tasks.StopReport { .. }
}

// ---- Planned rollbacks

test "a planned rollback waits for its declaration, which then holds back an activation" {
  var nodes = led_by_first([:v2, :v2, :v2])
  member = each(0, 2)
  nodes[member].install(:v1)
  expect nodes[member].settle_plan() is none

  lead(edit nodes, 0)
  expect nodes[0].propose(:activate(:format, 2)) fails :blocked([_], [])
  expect nodes[member].settle_plan() == :installed(:v1)
  expect nodes[member].replica.release == :v1
}

test "a planned rollback is refused if an activation reaches the log first" {
  var nodes = led_by_first([:v2, :v2, :v2])
  nodes[2].install(:v1)
  _ = nodes[0].propose(:activate(:format, 2))
  lead(edit nodes, 0)
  expect nodes[2].settle_plan() == :refused(:v1, Levels { format: 2 })
  expect nodes[2].replica.release == :v2

  // It withdraws the plan, which would otherwise go on blocking activations.
  lead(edit nodes, 0)
  _ = nodes[0].propose(:activate(:overflow, 2))
}

test "a leader whose own plan is refused withdraws it, and so holds nothing back" {
  var nodes = led_by_first([:v2, :v2, :v2])
  _ = nodes[0].propose(:activate(:format, 2))
  nodes[0].install(:v1)
  lead(edit nodes, 0)
  expect nodes[0].settle_plan() is some(:refused(:v1, _))
  expect nodes[0].propose(:activate(:overflow, 2)) succeeds
}

test "a stopped node installs a release at once" {
  var nodes = nodes_of([:v4])
  nodes[0].install(:v3)
  expect nodes[0].settle_plan() == :installed(:v3)
}

// Its own store is still at level 1, which v4 lacks, so it resumes from a copy.
test "a stopped node judges a release by what's committed, and not by where it stopped" {
  var nodes = led_by_first([:v2, :v2, :v2])
  nodes[2].force(:v1)
  _ = nodes[0].propose(:activate(:format, 2))
  _ = nodes[0].propose(:activate(:overflow, 2))
  lead(edit nodes, 0)
  nodes[2].install(:v4)
  expect nodes[2].settle_plan() == :installed(:v4)

  lead(edit nodes, 0)
  expect not nodes[2].replica.is_stopped()
}

// ---- Stopped nodes, and copies of the store

test "a stopped node's acknowledgements commit nothing, and a downgrade brings it back" {
  var nodes = led_by_first([:v2, :v2, :v2])
  _ = nodes[0].propose(:activate(:format, 2))
  lead(edit nodes, 0)
  nodes[2].force(:v1)
  position = nodes[0].propose(:downgrade(:format, 1))
  lead(edit nodes, 0, reachable: [0, 2])
  expect nodes[0].replica.committed < position and nodes[2].replica.is_stopped()

  lead(edit nodes, 0)
  expect not nodes[2].replica.is_stopped()
  expect nodes[2].replica.store == nodes[0].replica.store
}

test "a leader or a candidate that's forced below its log gives up, and then only pleads" {
  var nodes = led_by_first([:v2, :v2, :v2])
  _ = nodes[0].propose(:activate(:format, 2))
  ballots = if each(false, true) { nodes[0].stand() } else { [] }
  votes = ballots.filter_map(ballot => nodes[ballot.to.member()].receive(ballot))
  nodes[0].force(:v1)
  deliver(edit nodes, votes)
  for _ in 0..2 * election_ticks {
    expect nodes[0].tick(true, nodes.size).all(sent => sent.body is :plea(_))
  }

  expect not nodes[0].is_leader()
}

test "a stopped node that goes silent isn't sent the store again and again" {
  var nodes = led_by_first([:v2, :v2, :v2])
  _ = nodes[0].propose(:activate(:format, 2))
  lead(edit nodes, 0)
  nodes[2].force(:v1)
  lead(edit nodes, 0)
  _ = nodes[0].propose(:downgrade(:format, 1))
  lead(edit nodes, 0, reachable: [0, 1])
  for _ in 0..10 {
    expect nodes[0].tick(false, nodes.size)
      .all(sent => sent.body is :batch(batch) and batch.offered_copy is none)
  }
}

test "a stopped node that's far behind is sent the store only once it can take it" {
  var nodes = led_by_first([:v2, :v2, :v2])
  _ = nodes[0].propose(:activate(:format, 2))
  lead(edit nodes, 0)
  nodes[2].force(:v1)
  for _ in 0..200 { _ = nodes[0].propose(:delete("a")) }
  _ = nodes[0].propose(:downgrade(:format, 1))
  lead(edit nodes, 0, reachable: [0, 1])

  var next: Message? = nodes[0].heartbeats()[1], copies = 0
  while next is some(message) {
    if message.body is :batch(batch) and batch.offered_copy is not none { copies += 1 }
    next = nodes[message.to.member()].receive(message)
  }

  expect copies == 1 and not nodes[2].replica.is_stopped()
}

test "a stopped node asks each member in turn, even if it hears of a leader, and then rests" {
  var nodes = with_third_stranded()
  expect sent_in(edit nodes[2], election_ticks).map(plea => plea.to.member()) == [0]

  batch = nodes[2].replica.batch(5, 0)
  _ = nodes[2].receive(between(from: 0, to: 2, term: 1, body: :batch(batch)))
  expect sent_in(edit nodes[2], election_ticks).map(plea => plea.to.member()) == [1]
  expect sent_in(edit nodes[2], election_ticks).map(plea => plea.to.member()) == [0, 1]
}

test "a plea and a copy count whatever their terms, and the taker then waits before it stands" {
  var nodes = with_third_stranded()
  plea = sent_in(edit nodes[2], election_ticks + 1)[1]
  _ = nodes[1].stand()
  late_copy = nodes[1].receive(plea) else panic("a candidate gives its store too")
  elect(edit nodes, 1, reachable: [1, 2])
  expect nodes[2].voted_for is none and plea.term < late_copy.term < nodes[2].term

  deliver(edit nodes, [late_copy])
  expect nodes[2].replica.store == nodes[1].replica.store
  expect sent_in(edit nodes[2], election_ticks - 1).is_empty()

  elect(edit nodes, 1, reachable: [1, 2])
  expect nodes[1].is_leader()
}

// ---- Changes of members

test "a new leader is ready for a change of members only once its own entry has committed" {
  var nodes = led_by_first([:v1, :v1, :v1])
  elect(edit nodes, 1)
  expect nodes[1].is_ready_for(:put("a", 1)) and not nodes[1].is_ready_for(:remove(2))

  lead(edit nodes, 1)
  expect nodes[1].is_ready_for(:remove(2))
}

test "a member's join is refused for an uncommitted change, else as a member's, and not for levels" {
  var nodes = led_by_first([:v2, :v2, :v2])
  expect nodes[0].propose(:join(each(0, 1), each(:v2, :v4), 1)) fails :already_member(_)

  _ = nodes[0].propose(:remove(2))
  expect nodes[0].propose(:join(each(1, 2), :v4, 1)) fails :change_pending(5)

  lead(edit nodes, 0)
  expect nodes[0].propose(:join(2, :v4, 1)) fails :unsupported(_)
}

test "a removal doesn't count on a member that this leader has never heard from" {
  var nodes = led_by_first([:v1, :v1, :v1])
  elect(edit nodes, 1, reachable: [1, 2])
  lead(edit nodes, 1, reachable: [1, 2], ticks: 1)
  expect nodes[1].propose(:remove(2)) fails :no_majority([0])
  expect nodes[1].propose(:remove(0)) succeeds
}

test "a removal counts on a member for 400 ms after it last kept up" {
  var nodes = led_by_first([:v1, :v1, :v1])
  _ = nodes[0].propose(:put("a", 1))
  lead(edit nodes, 0, ticks: 1)
  lead(edit nodes, 0, reachable: [0, 1], ticks: 39)
  var earlier = copy nodes[0]
  lead(edit nodes, 0, reachable: [0, 1], ticks: 1)
  expect earlier.propose(:remove(1)) succeeds
  expect nodes[0].propose(:remove(1)) fails :no_majority([2])
}

test "a member has no say in its own removal, but has in what came before" {
  var nodes = led_by_first([:v1, :v1, :v1])
  write = nodes[0].propose(:put("a", 1))
  batches = nodes[0].tick(false, nodes.size)
  removal = nodes[0].propose(:remove(2))
  deliver(edit nodes, batches, reachable: [0, 2])
  expect nodes[0].replica.committed == write and nodes[2].replica.log.size == write

  lead(edit nodes, 0, reachable: [0, 1])
  expect nodes[0].replica.committed == removal
}

test "a removed member's vote doesn't count" {
  var nodes = led_by_first([:v1, :v1, :v1])
  _ = nodes[0].propose(:remove(2))
  expect nodes[0].stand().map(ballot => ballot.to.member()) == [1]
  _ = nodes[0].receive(between(from: 2, to: 0, term: nodes[0].term, body: :vote))
  expect not nodes[0].is_leader()
}

test "a leader doesn't count itself toward its own removal" {
  var nodes = led_by_first([:v1, :v1, :v1])
  position = nodes[0].propose(:remove(0))
  lead(edit nodes, 0, reachable: [0, 1])
  expect nodes[0].replica.committed < position and not nodes[0].retire()

  lead(edit nodes, 0)
  expect nodes[0].retire() and nodes[0].stand().is_empty()
}

// Its plan doesn't hold back an activation that follows its removal.
test "a departing leader doesn't roll back under what it has appended since" {
  var nodes = led_by_first([:v2, :v2, :v2])
  nodes[0].install(:v1)
  batches = nodes[0].tick(false, nodes.size)
  _ = nodes[0].propose(:remove(0))
  _ = nodes[0].propose(:activate(:format, 2))
  deliver(edit nodes, batches)
  expect nodes[0].replica.store.declarations[0]?.declaration == nodes[0].declaration()
  expect nodes[0].settle_plan() is none
}

// ---- Outsiders

test "no ballot, receipt, plea or copy from a removed node gives a member its term" {
  var nodes = with_second_removed()
  member = each(0, 2)
  need = Need { stopped_at: 4, support: Release.v1.support, committed: 3 }
  to_removed = between(from: member, to: 1, term: 1, body: :plea(need))
  given = nodes[1].receive(to_removed) else panic("it gives its store")
  receipt = nodes[1].receipt(nodes[member].identity(), none, is_declining: false)
  plea = between(from: 1, to: member, term: nodes[1].term, body: :plea(need))
  ballots = nodes[1].stand()
  deliver(edit nodes, ballots + [given, receipt, plea])
  expect nodes[0].is_leader() and nodes[member].term == 1
}

// n2 has committed other entries in term 2, and has stood since. n1 still leads term 1.
test "a copy from a node that the log leaves out still fences off a deposed leader" {
  var nodes = led_by_first([:v2, :v2, :v2, :v2, :v2])
  everyone: List<Member> = [0, 1, 2, 3, 4]
  lead(edit nodes, 0, everyone)
  _ = nodes[0].propose(:activate(:format, 2))
  _ = nodes[0].propose(:remove(1))
  late_batch = nodes[0].tick(false, nodes.size)[3]
  deliver(edit nodes, [late_batch], reachable: [4])
  nodes[4].force(:v1)
  elect(edit nodes, 1, reachable: [1, 2, 3])
  lead(edit nodes, 1, reachable: [1, 2, 3])
  _ = nodes[1].stand()

  pleas = sent_in(edit nodes[4], election_ticks + 1, nodes.size)
  deliver(edit nodes, pleas, reachable: [1, 4])
  expect nodes[4].replica.store == nodes[1].replica.store and nodes[4].term == 2

  deliver(edit nodes, [late_batch], everyone)
  expect nodes[4].replica.log == nodes[1].replica.log and not nodes[0].is_leader()
}

// n1 has removed itself, but only n2 has that. n3 still takes n1's terms, and n2 doesn't.
test "a candidate whose term is out of date learns so from a pledge, and stands again at once" {
  var nodes = led_by_first([:v1, :v1, :v1])
  _ = nodes[0].propose(:remove(0))
  lead(edit nodes, 0, reachable: [0, 1])
  for _ in 0..5 { elect(edit nodes, 0, reachable: [2]) }
  elect(edit nodes, 1)
  expect nodes[1].term == nodes[2].term and not nodes[1].is_leader()

  ballots = nodes[1].tick(true, nodes.size)
  deliver(edit nodes, ballots)
  expect nodes[1].is_leader()
}

test "a pledge gives away no term or vote, and is called in only once a majority backs the ballot" {
  var nodes = led_by_first([:v1, :v1, :v1])
  join_fourth(edit nodes, :v1)
  lead(edit nodes, 0, reachable: [0, 3])
  ballots = nodes[3].stand()
  deliver(edit nodes, ballots, reachable: [1, 3])
  expect nodes[1].term == 1 and nodes[3].tick(false, nodes.size).is_empty()

  deliver(edit nodes, ballots, reachable: [2, 3])
  backed = nodes[3].tick(false, nodes.size)
  deliver(edit nodes, backed, reachable: [1, 2, 3])
  expect nodes[3].is_leader()
}

// Only n1 and n4 have n4's join. n3 has just voted for n2, which hasn't heard that yet.
test "a node that has just voted puts an outsider's ballot off for 150 ms, and then answers it" {
  var nodes = led_by_first([:v1, :v1, :v1])
  join_fourth(edit nodes, :v1)
  lead(edit nodes, 0, reachable: [0, 3])
  elect(edit nodes, 1, reachable: [2])
  _ = nodes[3].stand()
  ballot = nodes[3].stand()[2]
  expect nodes[2].receive(ballot) is none
  for _ in 0..15 {
    expect nodes[2].take_put_off() is none
    _ = nodes[2].tick(false, nodes.size)
  }

  expect nodes[2].take_put_off() == ballot and nodes[2].take_put_off() is none
  expect nodes[2].receive(ballot)?.body == :pledge
}

// ---- Coming back under a used name

// The first node leads, and has this one wiped to join again.
fn bring_back(edit nodes: List<Node>, member: Member, release: Release) {
  life = nodes[member].life + 1
  _ = nodes[0].propose(:join(member, release, life))
  nodes[member] = Node(member, release, Store(3, Levels {}), life)
}

test "a late receipt from a node's last life neither declares nor acknowledges for it" {
  var nodes = led_by_first([:v2, :v2, :v2])
  for _ in 0..5 { nodes[2].force(:v3) }
  batch = nodes[0].heartbeats()[1]
  late_receipt = nodes[2].receive(batch) else panic("a batch has a reply")
  _ = nodes[0].propose(:remove(2))
  lead(edit nodes, 0)
  bring_back(edit nodes, 2, :v1)
  deliver(edit nodes, [late_receipt])
  expect nodes[0].propose(:activate(:format, 2)) fails :blocked([_], [])

  lead(edit nodes, 0, ticks: 1)
  expect nodes[2].replica.log == nodes[0].replica.log
}

test "a late ballot from a node's last life doesn't unseat the leader" {
  var nodes = with_second_removed()
  ballots = nodes[1].stand()
  bring_back(edit nodes, 1, :v2)
  lead(edit nodes, 0, ticks: each(0, 20))
  deliver(edit nodes, ballots)
  expect nodes[0].is_leader() and nodes.all(node => node.term <= 1)
}

// n2 has missed all of this, and takes itself and n3 for a majority.
test "a node that has come back doesn't help to elect one that only knows its last life" {
  var nodes = led_by_first([:v2, :v2, :v2])
  join_fourth(edit nodes, :v2)
  lead(edit nodes, 0, reachable: [0, 2, 3])
  _ = nodes[0].propose(:remove(2))
  lead(edit nodes, 0, reachable: [0, 2, 3])
  bring_back(edit nodes, 2, :v2)
  for _ in 0..3 {
    elect(edit nodes, 1, reachable: [1, 2])
    lead(edit nodes, 1, reachable: [1, 2])
  }

  vote = Message {
    from: nodes[2].identity(),
    to: :node(nodes[1].identity()),
    term: nodes[1].term,
    body: :vote,
  }

  deliver(edit nodes, [vote])
  expect not nodes[1].is_leader() and nodes[2].term == 0
}

test "an empty node doesn't stand as the first member that it once was" {
  var node = Node(0, :v2, Store(each(1, 3), Levels {}), life: 1)
  expect sent_in(edit node, 100).is_empty() and node.stand().is_empty() and node.term == 0
}

test "a vote for a node's last life isn't a vote for its next, even in the same term" {
  var nodes = nodes_of([:v1, :v1, :v1])
  ballot = nodes[0].stand()[0]
  _ = nodes[1].receive(ballot)
  :ballot(asked) = ballot.body else panic("a candidate sends ballots")
  next_life = Identity { member: 0, life: 1 }
  again = Message { ..ballot, from: next_life, body: :ballot(Ballot { ..asked, is_backed: true }) }
  expect nodes[1].receive(again) is none
}

test "a copy that a node asked for in its last life isn't taken in the next" {
  var nodes = with_third_stranded()
  plea = sent_in(edit nodes[2], election_ticks)[0]
  late_copy = nodes[0].receive(plea) else panic("it gives its store")
  var wiped = Node(2, :v1, Store(3, Levels { format: 2 }), life: 1)
  expect wiped.receive(late_copy) is none and wiped.replica.log.is_empty()
}

test "a stopped node gets a copy from one whose return it has missed" {
  var nodes = with_third_stranded()
  join_fourth(edit nodes, :v2)
  lead(edit nodes, 0, reachable: [0, 1, 3])
  _ = nodes[0].propose(:remove(1))
  lead(edit nodes, 0, reachable: [0, 1, 3])
  bring_back(edit nodes, 1, :v2)
  lead(edit nodes, 0, reachable: [0, 1, 3])
  pleas = sent_in(edit nodes[2], election_ticks + 1)
  deliver(edit nodes, pleas, reachable: [1, 2])
  expect nodes[2].replica.store == nodes[0].replica.store
}

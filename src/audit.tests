// Real nodes keep the rules, so these tests show the audit nodes that don't belong together.
import ./command { Declaration }
import ./features { Feature, Level, Release }
import ./message { between }
import ./replica { Batch, Need, RequestedCopy }

// A node that has led a cluster of one, and committed these commands.
fn lone_node(release: Release, commands: [Command]) -> Node {
  var node = Node(0, release, Store(1, Levels {}))
  _ = node.stand()
  for command in commands { _ = node.propose(command) }
  node
}

test "a node that keeps the rules passes" {
  nodes = [lone_node(:v2, [:activate(:format, 2), :put("a", 1), :convert(1, none)])]
  var audit = Audit(1, Levels {})
  audit.check(nodes, 0, [])
  audit.finish(nodes)
}

test "an activation that a member never agreed to is caught" {
  node = lone_node(:v2, [:activate(:format, 2)])
  var audit = Audit(2, Levels {})
  expect audit.check([node, node], 0, []) fails Violation { rule: :consent, .. }
}

test "a downgrade over a newer record is caught" {
  var audit = Audit(1, Levels { format: 2 })
  declaration = Declaration { serial: 1, running: Release.v2.support }
  audit.commit(Entry { term: 1, command: :declare(0, declaration) })
  audit.commit(Entry { term: 1, command: :put("a", 1) })
  expect audit.commit(Entry { term: 1, command: :downgrade(:format, 1) }) fails :readable
}

test "an entry that's applied under other levels is caught" {
  var audit = Audit(1, Levels { format: 2 })
  node = lone_node(:v2, [:put("a", 1), :activate(:format, 2)])
  expect audit.check([node], 0, []) fails Violation { rule: :same_meaning, .. }
}

test "a commit that's changed, forgotten or held by a minority is caught" {
  node = lone_node(:v1, [:put("a", 1)])
  var audit = Audit(1, Levels {})
  audit.check([node], 0, [])
  expect audit.finish([lone_node(:v1, [:put("a", 2)])]) fails Violation { rule: :one_log, .. }
  expect audit.check([lone_node(:v1, [])], 0, []) fails Violation { rule: :one_log, .. }

  var wider = Audit(2, Levels {})
  expect wider.check([node, lone_node(:v1, [])], 0, []) fails Violation { rule: :one_log, .. }
}

test "a stopped node is caught if it wasn't forced, or if it votes" {
  var node = lone_node(:v2, [:activate(:format, 2)]), audit = Audit(1, Levels {})
  audit.check([node], 0, [])
  node.force(:v1)
  expect audit.check([node], 0, []) fails Violation { rule: :keeps_going, .. }

  audit.note_forced(0)
  audit.check([node], 0, [])
  vote = between(from: 0, to: 0, term: 1, body: :vote)
  expect audit.check([node], 0, [vote]) fails Violation { rule: :stops, .. }
}

// This member of three has won the first term, by the vote of `voter`.
fn elected(member: Member, voter: Member) -> Node {
  var node = Node(member, :v1, Store(3, Levels {}))
  _ = node.stand()
  _ = node.receive(between(from: voter, to: member, term: 1, body: :vote))
  node
}

test "a second leader in one term is caught, even after the first has gone" {
  var nodes = [elected(0, voter: 2), elected(1, voter: 2), Node(2, :v1, Store(3, Levels {}))]
  var audit = Audit(3, Levels {})
  audit.check(nodes, 0, [])
  audit.check(nodes, 0, [])
  nodes[0].restart()
  expect audit.check(nodes, 1, []) fails Violation { member: 1, rule: :one_leader }
}

test "a request to a leader is caught once another has led a later term, even if that has gone" {
  var nodes = [elected(0, voter: 2), elected(1, voter: 2)], audit = Audit(3, Levels {})
  audit.check(nodes, 0, [])
  expect audit.check_asked(nodes[0]) succeeds

  _ = nodes[1].stand()
  _ = nodes[1].receive(between(from: 2, to: 1, term: 2, body: :vote))
  audit.check(nodes, 1, [])
  expect audit.check_asked(nodes[1]) succeeds

  nodes[1].restart()
  audit.check(nodes, 1, [])
  audit.check(nodes, 0, [])
  expect audit.check_asked(nodes[0]) fails Violation { member: 0, rule: :not_replaced }
}

// The node is on v1 by the time that the audit sees it apply the activation, or the downgrade.
test "a node that applies an entry beyond its levels is caught" {
  var node = lone_node(:v2, [:activate(:overflow, 2)]), audit = Audit(1, Levels {})
  audit.note_forced(0)
  if each(false, true) {
    audit.check([node], 0, [])
    _ = node.propose(:downgrade(:overflow, 1))
  }

  node.force(:v1)
  expect audit.check([node], 0, []) fails Violation { rule: :stops, .. }
}

// The audit is told that the cluster began at a format that v1 lacks.
test "a stopped node is caught if it leads, or sends anything but a receipt or a plea" {
  var audit = Audit(3, Levels { format: 2 })
  audit.note_forced(0)
  var node = elected(0, voter: 1)
  expect audit.check_role(node, []) fails :stops

  batch = node.tick(false, 3)[0]
  ballot = node.stand()[0]
  receipt = node.receive(between(from: 1, to: 0, term: batch.term, body: batch.body))
    else panic("a batch has a reply")
  need = Need { stopped_at: 0, support: Release.v1.support, committed: 0 }
  audit.check_role(node, [receipt, between(from: 0, to: 1, term: receipt.term, body: :plea(need))])

  given = RequestedCopy { after: 0, entries: [], store: node.replica.store }
  store_copy = Message { ..receipt, body: :store_copy(given, false, 0) }
  expect audit.check_role(node, [receipt, each(batch, ballot, store_copy)]) fails :stops
}

test "forcing one node doesn't excuse another" {
  var audit = Audit(3, Levels { format: 2 })
  audit.note_forced(1)
  expect audit.check_role(elected(0, voter: 1), []) fails :keeps_going
}

test "a node that doesn't apply what it has committed is caught" {
  node = lone_node(:v1, [])
  var audit = Audit(1, Levels {})
  audit.check_commits([node], 0)
  expect audit.check_role(node, []) fails :keeps_going
}

test "two nodes that commit different entries at one position are caught at once" {
  nodes = [lone_node(:v1, [:put("a", 1)]), lone_node(:v1, [:put("a", 2)])]
  var audit = Audit(2, Levels {})
  audit.check([nodes[0], nodes[0]], 0, [])
  expect audit.check_commits(nodes, 1) fails :one_log
}

test "a commit or a store that goes backward is caught" {
  var audit = Audit(1, Levels {})
  audit.check([lone_node(:v1, [:put("a", 1)])], 0, [])
  expect audit.check_commits([lone_node(:v1, [])], 0) fails :one_log
  expect audit.check_applied(lone_node(:v1, [])) fails :one_log
}

test "a change of level needs both the running release and the planned one, of every member" {
  (old_release, new_release) = (Release.v1.support, Release.v2.support)
  willing = Declaration { serial: 1, running: new_release }
  unwilling = each(
    Declaration { serial: 1, running: old_release },
    Declaration { serial: 1, running: old_release, planned: new_release },
    Declaration { serial: 1, running: new_release, planned: old_release },
    Declaration { serial: 1, running: Release.v4.support },
  )

  (objector, feature) = (each(0, 1), each(Feature.all))
  var audit = Audit(2, Levels {})
  for member in 0..2 {
    declaration = if member == objector { unwilling } else { willing }
    audit.commit(Entry { term: 1, command: :declare(member, declaration) })
  }

  command: Command = if unwilling.running == Release.v4.support {
    :downgrade(feature, 1)
  } else {
    :activate(feature, 2)
  }

  expect audit.commit(Entry { term: 1, command }) fails :consent
}

test "a store that differs from the log's in one level, value, format or key is caught" {
  start: List<Command> = [:activate(:format, 2), :put("a", 1)]
  logged: Command = each(
    :put("a", 2),
    :add("a", 1),
    :delete("a"),
    :convert(1, "a"),
    :convert(1, none),
    :put("b", 1),
    :activate(:format, 3),
    :activate(:overflow, 2),
  )

  var audit = Audit(1, Levels {})
  audit.check_commits([lone_node(:v3, start + [logged])], 0)
  expect audit.check_applied(lone_node(:v3, start + [:open_term])) fails :same_meaning
}

test "a record that no entry wrote is caught at the end of the run" {
  var audit = Audit(1, Levels {})
  node = lone_node(:v1, [:put("a", 1)])
  audit.check([node], 0, [])
  audit.checked[0].model.cells.clear()
  expect audit.finish([node]) fails Violation { rule: :same_meaning, .. }
}

// A node on v1 that has been sent the whole log of `leader`, with a copy of this store.
fn resumed(leader: Node, store: Store) -> Node {
  var node = Node(0, :v1, Store(1, Levels {}))
  batch = Batch { ..leader.replica.batch(0, 99), offered_copy: store }
  _ = node.receive(between(from: 1, to: 0, term: 1, body: :batch(batch)))
  node
}

const there_and_back: List<Command> = [:activate(:format, 2), :downgrade(:format, 1)]

test "a copied store is caught if it has another value, record or declaration" {
  leader = lone_node(:v2, there_and_back + [:put("a", 1), :open_term])
  other = each(
    lone_node(:v2, there_and_back + [:put("a", 2), :open_term]),
    lone_node(:v2, there_and_back + [:put("a", 1), :put("b", 1)]),
    lone_node(:v3, there_and_back + [:put("a", 1), :open_term]),
  )

  var audit = Audit(1, Levels {})
  audit.check_commits([leader], 0)
  var fresh = copy audit
  fresh.check_applied(resumed(leader, leader.replica.store))
  expect audit.check_applied(resumed(leader, other.replica.store)) fails :same_meaning
}

test "a copied store doesn't excuse what's applied after it" {
  leader = lone_node(:v2, there_and_back)
  var node = resumed(leader, leader.replica.store)
  node.force(:v2)
  _ = node.stand()
  _ = node.propose(:activate(:format, 2))
  node.force(:v1)

  var audit = Audit(1, Levels {})
  audit.check_commits([node], 0)
  expect audit.check_applied(node) fails :stops
}

test "a node that stops at an uncommitted entry is caught if it wasn't forced, or if it votes" {
  var node = Node(0, :v2, Store(1, Levels {})), audit = Audit(1, Levels {})
  batch = Batch { ..lone_node(:v2, [:activate(:format, 2)]).replica.batch(0, 9), committed: 0 }
  _ = node.receive(between(from: 1, to: 0, term: 1, body: :batch(batch)))
  node.force(:v1)
  expect audit.check([node], 0, []) fails Violation { rule: :keeps_going, .. }

  audit.note_forced(0)
  audit.check([node], 0, [])
  vote = between(from: 0, to: 0, term: 1, body: :vote)
  expect audit.check([node], 0, [vote]) fails Violation { rule: :stops, .. }
}

test "a change of level needs the consent of those who are members by then" {
  var audit = Audit(3, Levels {})
  audit.commit(Entry {
    term: 1,
    command: :declare(0, Declaration { serial: 1, running: Release.v2.support }),
  })

  audit.commit(Entry { term: 1, command: :remove(1) })
  activation = Entry { term: 1, command: :activate(:format, 2) }
  expect audit.commit(activation) fails :consent

  audit.commit(Entry { term: 1, command: :remove(2) })
  expect audit.commit(activation) succeeds
}

// The join of n2 has committed with both features at this level. n2 runs v4, and has an empty log.
fn check_joiner(level: Level, sent: [Message]) {
  var audit = Audit(1, Levels {})
  audit.note_new_node()
  audit.commit(Entry {
    term: 1,
    command: :declare(0, Declaration { serial: 1, running: Release.v3.support }),
  })

  for feature in Feature.all {
    audit.commit(Entry { term: 1, command: :activate(feature, level) })
  }

  audit.commit(Entry { term: 1, command: :join(1, :v4, 0) })
  audit.check_role(Node(1, :v4, Store(1, Levels {})), sent)
}

test "a joiner may be stopped before its time, if it can run what's in force and doesn't vote" {
  expect check_joiner(2, []) succeeds
  expect check_joiner(1, []) fails :keeps_going
  expect check_joiner(2, [between(from: 1, to: 0, term: 1, body: :vote)]) fails :stops
}

test "a member that has been wiped is caught, unless it has left or has joined again since" {
  var audit = Audit(2, Levels {})
  nodes = [Node(0, :v1, Store(2, Levels {})), Node(1, :v1, Store(2, Levels {}), life: 2)]
  expect audit.check(nodes, 1, []) fails Violation { member: 1, rule: :not_wiped }

  audit.commit(Entry { term: 1, command: :remove(1) })
  expect audit.check(nodes, 1, []) succeeds

  life = each(1, 2)
  audit.commit(Entry { term: 1, command: :join(1, :v1, life) })
  if life == 1 {
    expect audit.check(nodes, 1, []) fails Violation { member: 1, rule: :not_wiped }
  } else {
    expect audit.check(nodes, 1, []) succeeds
  }
}

test "a node is checked in full before it's wiped, and a force doesn't excuse its next life" {
  var audit = Audit(1, Levels {})
  var node = lone_node(:v2, [:activate(:format, 2), :put("a", 1)])
  audit.check([node], 0, [])
  audit.note_forced(0)
  other = lone_node(:v2, [:activate(:format, 2), :put("a", 2)])
  expect audit.note_wiped(other) fails Violation { rule: :one_log, .. }

  audit.note_wiped(node)
  node.force(:v1)
  audit.check_commits([node], 0)
  expect audit.check_role(node, []) fails :keeps_going
}

test "a store that has a member in the wrong life is caught at the end of the run" {
  var audit = Audit(1, Levels {})
  node = lone_node(:v1, [])
  audit.check([node], 0, [])
  audit.checked[0].model.lives[0] = 1
  expect audit.finish([node]) fails Violation { rule: :same_meaning, .. }
}

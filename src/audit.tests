// Real nodes keep the rules, so these tests show the audit nodes that don't belong together.
import ./command { Declaration }
import ./features { Release }

// A node that has led a cluster of one, and committed these commands.
fn lone_node(release: Release, commands: [Command]) -> Node {
  var node = Node(0, release, Store(1, Levels {}))
  _ = node.stand()
  for command in commands { _ = node.propose(command) }
  node
}

test "a node that keeps the rules passes" {
  nodes = [lone_node(:v2, [:activate(:format, 2), :put("a", 1), :convert(1, none)])]
  var audit = Audit(1, Levels {})
  audit.check(nodes, 0, [])
  audit.finish(nodes)
}

test "an activation that a member never agreed to is caught" {
  node = lone_node(:v2, [:activate(:format, 2)])
  var audit = Audit(2, Levels {})
  expect audit.check([node, node], 0, []) fails Violation { rule: :consent, .. }
}

test "a downgrade over a newer record is caught" {
  var audit = Audit(1, Levels { format: 2 })
  declaration = Declaration { serial: 1, running: Release.v2.support }
  audit.commit(Entry { term: 1, command: :declare(0, declaration) })
  audit.commit(Entry { term: 1, command: :put("a", 1) })
  expect audit.commit(Entry { term: 1, command: :downgrade(:format, 1) }) fails :readable
}

test "an entry that's applied under other levels is caught" {
  var audit = Audit(1, Levels { format: 2 })
  node = lone_node(:v2, [:put("a", 1), :activate(:format, 2)])
  expect audit.check([node], 0, []) fails Violation { rule: :same_meaning, .. }
}

test "a commit that's changed, forgotten or held by a minority is caught" {
  node = lone_node(:v1, [:put("a", 1)])
  var audit = Audit(1, Levels {})
  audit.check([node], 0, [])
  expect audit.finish([lone_node(:v1, [:put("a", 2)])]) fails Violation { rule: :one_log, .. }
  expect audit.check([lone_node(:v1, [])], 0, []) fails Violation { rule: :one_log, .. }

  var wider = Audit(2, Levels {})
  expect wider.check([node, lone_node(:v1, [])], 0, []) fails Violation { rule: :one_log, .. }
}

test "a stopped node is caught if it wasn't forced, or if it votes" {
  var node = lone_node(:v2, [:activate(:format, 2)]), audit = Audit(1, Levels {})
  audit.check([node], 0, [])
  node.force(:v1)
  expect audit.check([node], 0, []) fails Violation { rule: :keeps_going, .. }

  audit.note_forced(0)
  audit.check([node], 0, [])
  vote = Message { from: 0, to: 0, term: 1, body: :vote }
  expect audit.check([node], 0, [vote]) fails Violation { rule: :stops, .. }
}

// Describes a cluster as it stands, and says which downgrades are safe.
import unicode
import ./cluster { Cluster }
import ./command { Command, name }
import ./explain { listed, refusal_reasons }
import ./features { Feature }
import ./node { Node }
import ./store { Store }

pub fn status(cluster: Cluster) -> List<Text> {
  store = cluster.observer.store
  others = cluster.nodes.map(node => node.id).filter(id => not store.members.has(id))
  node_table(cluster)
    + listed("not members", others)
    + ["in force at #{store.position}: {store.levels}"]
    + store.records.keys().sorted().map(key => record_line(store, key))
    + downgrades(store)
}

fn node_table(cluster: Cluster) -> List<Text> {
  heading: List<Text> = ["node", "release", "state", "term", "log", "applied", "under"]
  rows = cluster.observer.store.members.map(
    id => node_row(cluster.nodes[id], is_down: cluster.down.has(id))
  )
  unicode.format_table([heading] + rows, []).lines().map(line => "{line}")
}

fn node_row(node: Node, is_down: Bool) -> List<Text> {
  replica = node.replica
  state = if is_down {
    "down"
  } else if node.is_stranded() {
    "stopped"
  } else if node.is_leader() {
    "leader"
  } else if node.is_candidate() {
    "candidate"
  } else {
    "follower"
  }

  plan = if node.plan is some(release) { " -> {release.name}" } else { "" }
  [
    name(node.id),
    "{replica.release.name}{plan}",
    state,
    "{node.term}",
    "#{replica.log.size}",
    "#{replica.store.position}",
    "{replica.store.levels}",
  ]
}

fn record_line(store: Store, key: Str) -> Text {
  record = store.records[key]
  "record {key} = {record.value()}, in format {record.format()}"
}

fn downgrades(store: Store) -> List<Text> {
  var lines = List<Text>()
  for feature in Feature.all {
    for level in reverse 1..store.levels.level(feature) {
      command: Command = :downgrade(feature, level)
      if store.refusal(command) is some(refusal) {
        lines.push("{command} is blocked")
        for reason in refusal_reasons(command, refusal, store.levels) { lines.push("  - {reason}") }
      } else {
        lines.push("{command} is safe")
      }
    }
  }

  lines
}

// Gives the cluster two seconds before the steps, and after each of them.
fn after(releases: [Release], steps: [Step], seed: Int) -> Cluster {
  var cluster = Cluster(releases, Levels {}, seed)
  cluster.perform(:wait(200))
  for step in steps {
    cluster.perform(step)
    cluster.perform(:wait(200))
  }

  cluster
}

test "a rolling upgrade and a rolling rollback keep the data, in any size of cluster" (seed: u8) {
  size = 1 + Int(seed) % 5
  upgrade = List.filled_by(size, member => Step.install(member, :v2))
  rollback = List.filled_by(size, member => Step.install(member, :v1))
  use_new_format: List<Step> = [
    :request(:activate(:format, 2)),
    :request(:put("a", 7)),
    :request(:convert(1, none)),
    :request(:downgrade(:format, 1)),
  ]

  upgraded = after(List.filled(size, Release.v1), upgrade + use_new_format[..2], seed)
  expect upgraded.nodes.all(node => node.replica.store.records["a"].format() == 2)

  restored = after(List.filled(size, Release.v1), upgrade + use_new_format + rollback, seed)
  expect restored.nodes.all(node => node.replica.release == :v1 and not node.replica.is_stopped())
  expect restored.nodes.all(node => node.replica.store.value("a") == 7)
}

test "a node that slept through an activation gives each entry its own meaning" (seed: u8) {
  steps: List<Step> = [
    :crash(2),
    :request(:put("a", 65535)),
    :request(:add("a", 10)),
    :request(:activate(:overflow, 2)),
    :request(:put("b", 65535)),
    :request(:add("b", 10)),
    :start(2),
  ]

  store = after([:v2, :v2, :v2], steps, seed).nodes[2].replica.store
  expect (store.value("a"), store.value("b")) == (9, 65535)
}

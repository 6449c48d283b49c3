// Gives the cluster two seconds before the steps, and after each of them.
fn after(releases: [Release], steps: [Step], seed: Int) -> Cluster {
  var cluster = Cluster(releases, Levels {}, seed)
  cluster.perform(:wait(200))
  for step in steps {
    cluster.perform(step)
    cluster.perform(:wait(200))
  }

  cluster
}

test "a rolling upgrade and a rolling rollback keep the data, in any size of cluster" (seed: u8) {
  size = 1 + Int(seed) % 5
  upgrade = List.filled_by(size, member => Step.install(member, :v2))
  rollback = List.filled_by(size, member => Step.install(member, :v1))
  use_new_format: List<Step> = [
    :request(:activate(:format, 2)),
    :request(:put("a", 7)),
    :request(:convert(1, none)),
    :request(:downgrade(:format, 1)),
  ]

  upgraded = after(List.filled(size, Release.v1), upgrade + use_new_format[..2], seed)
  expect upgraded.nodes.all(node => node.replica.store.records["a"].format() == 2)

  restored = after(List.filled(size, Release.v1), upgrade + use_new_format + rollback, seed)
  expect restored.nodes.all(node => node.replica.release == :v1 and not node.replica.is_stopped())
  expect restored.nodes.all(node => node.replica.store.value("a") == 7)
}

test "a node that slept through an activation gives each entry its own meaning" (seed: u8) {
  steps: List<Step> = [
    :crash(2),
    :request(:put("a", 65535)),
    :request(:add("a", 10)),
    :request(:activate(:overflow, 2)),
    :request(:put("b", 65535)),
    :request(:add("b", 10)),
    :start(2),
  ]

  store = after([:v2, :v2, :v2], steps, seed).nodes[2].replica.store
  expect (store.value("a"), store.value("b")) == (9, 65535)
}

// Runs the steps with no time between them, on three nodes of v2 that n1 leads.
fn events_of(steps: [Step], seed: Int) -> List<Event> {
  var cluster = Cluster([:v2, :v2, :v2], Levels {}, seed)
  cluster.perform(:elect(0))
  cluster.perform(:wait(100))
  _ = cluster.take_events()
  for step in steps { cluster.perform(step) }
  cluster.finish()
  cluster.take_events().map(((_, event)) => event)
}

test "an activation on a leader that's cut off is undecided, until the others move on" (seed: u8) {
  steps: List<Step> = [:partition([0]), :request(:activate(:format, 2))]
  expect events_of(steps + [:wait(10)], seed) is [:undecided(_)]

  events = events_of(steps + [:wait(200), :heal, :wait(200)], seed)
  expect events.has(:resigned(0))
  expect events.count(event => event is :lost(_)) == 1
  expect not events.any(event => event is :undecided(_) | :committed(_, :activate(_, _), _))
}

test "an activation that reached the others commits after its leader crashes" (seed: u8) {
  events = events_of([:request(:activate(:format, 2)), :wait(2), :crash(0), :wait(200)], seed)
  expect events.count(event => event is :committed(_, :activate(_, _), _)) == 1
  expect not events.any(event => event is :undecided(_) | :lost(_))
}

test "with a majority stopped or down there's no leader to ask" (seed: u8) {
  steps: List<Step> = [
    :request(:activate(:format, 2)),
    :wait(100),
    :force(0, :v1),
    :crash(1),
    :request(:put("a", 1)),
  ]

  expect events_of(steps, seed).last()
    == :unsent(:put("a", 1), Standstill { down: [1], stopped: [0] })
}

// The audit once missed that commit, and later blamed it on the forced release.
test "a lone leader's plan commits, and is carried out, in the same turn" {
  var cluster = after([:v3], [:request(:activate(:format, 3))], 1)
  cluster.perform(:install(0, :v4))
  expect cluster.nodes[0].plan is none
  cluster.perform(:force(0, :v2))
}

// n1 has the longer log, so n2 can't lead, and n2 can't vote for levels that it doesn't support.
test "an upgrade needs no leader, since it may be what lets the cluster elect one" (seed: u8) {
  var cluster = after([:v2, :v2], [:elect(0)], seed)
  steps: List<Step> = [:force(1, :v1), :request(:activate(:format, 2)), :wait(300)]
  for step in steps { cluster.perform(step) }
  expect cluster.leader() is none

  cluster.perform(:install(1, :v2))
  cluster.perform(:wait(300))
  expect cluster.nodes.all(node => node.replica.store.levels.format == 2)
}

// `chaos` spreads its steps over many keys and nodes, and so seldom has one node's plans race.
const racing_steps: List<Step> = [
  :install(2, :v1),
  :install(2, :v1),
  :install(2, :v2),
  :install(2, :v4),
  :request(:activate(:format, 2)),
  :request(:downgrade(:format, 1)),
  :partition([2]),
  :heal,
]

test "however its plans race with changes of level, a node never stops" {
  var rng = random.new(each(0..4))
  for seed in 0..500 {
    var steps = List<Step>()
    for _ in 0..20 {
      steps.extend([racing_steps[rng.below(racing_steps.size)], :wait(rng.below(8))])
    }

    events = events_of(steps + [:heal, :wait(50)], seed)
    expect not events.any(event => event is :stopped(_, _, _))
  }
}

import ./message { between }
import ./audit { Violation }
import ./chaos { Shape, generate }
import ./command { name }
import ./explain { explain }
import ./features { Feature }
import ./network { Weather }
import ./replica { Term }

// Performs the steps with no time between them.
fn Cluster.perform_all(edit self, steps: [Step]) {
  for step in steps { @perform(step) }
}

// Gives the cluster two seconds before the steps, and after each of them.
fn after(releases: [Release], steps: [Step], seed: Int) -> Cluster {
  var cluster = Cluster(releases, Levels {}, seed)
  cluster.perform(:wait(200))
  for step in steps { cluster.perform_all([step, :wait(200)]) }
  cluster
}

// Runs the steps with no time between them, on three nodes of v2 that n1 leads.
fn events_of(steps: [Step], seed: Int) -> List<Event> {
  var cluster = Cluster([:v2, :v2, :v2], Levels {}, seed)
  cluster.perform(:elect(0))
  cluster.perform(:wait(100))
  _ = cluster.take_events()
  cluster.perform_all(steps)
  cluster.finish()
  cluster.take_events().map(((_, event)) => event)
}

// `chaos` has few changes of members, and can't see who the members are. This has one in every few
// steps, and aims at the leader.
fn churning_step(edit rng: random.Rng, cluster: Cluster) -> Step {
  members = cluster.observer.store.members
  member = members[rng.below(members.size)]
  (anyone, leader) = (rng.below(cluster.nodes.size), cluster.leader() else member)
  release = Release.all[rng.below(4)]
  feature = Feature.all[rng.below(2)]
  steps: List<Step> = [
    :join(cluster.nodes.size, release),
    :join(cluster.nodes.size, :v3),
    :request(:remove(member)),
    :request(:remove(leader)),
    :request(:activate(feature, 2)),
    :request(:downgrade(feature, 1)),
    :install(cluster.nodes.size - 1, release),
    :install(member, release),
    :elect(anyone),
    :crash(leader),
    :crash(cluster.nodes.size - 1),
    :start(anyone),
    :start(member),
    :start(member),
    :partition([leader, anyone]),
    :heal,
    :heal,
    :network(Weather.all[rng.below(3)]),
  ]

  steps[rng.below(steps.size)]
}

// This prefers a name that's free to join again.
fn returning_step(edit rng: random.Rng, cluster: Cluster) -> Step {
  anyone = rng.below(cluster.nodes.size)
  outsiders =
    cluster.nodes.map(node => node.id).filter(id => not cluster.observer.store.members.has(id))
  :join(
    if rng.below(4) == 0 { anyone } else { rng.choice(outsiders) else anyone },
    Release.all[rng.below(4)],
  )
}

// ---- Upgrades and rollbacks

test "a rolling upgrade and a rolling rollback keep the data, in any size of cluster" (seed: u8) {
  size = 1 + Int(seed) % 5
  upgrade = List.filled_by(size, member => Step.install(member, :v2))
  rollback = List.filled_by(size, member => Step.install(member, :v1))
  use_new_format: List<Step> = [
    :request(:activate(:format, 2)),
    :request(:put("a", 7)),
    :request(:convert(1, none)),
    :request(:downgrade(:format, 1)),
  ]

  upgraded = after(List.filled(size, Release.v1), upgrade + use_new_format[..2], seed)
  expect upgraded.nodes.all(node => node.replica.store.records["a"].format() == 2)

  restored = after(List.filled(size, Release.v1), upgrade + use_new_format + rollback, seed)
  expect restored.nodes.all(node => node.replica.release == :v1 and not node.replica.is_stopped())
  expect restored.nodes.all(node => node.replica.store.value("a") == 7)
}

test "a node that slept through an activation gives each entry its own meaning" (seed: u8) {
  steps: List<Step> = [
    :crash(2),
    :request(:put("a", 65535)),
    :request(:add("a", 10)),
    :request(:activate(:overflow, 2)),
    :request(:put("b", 65535)),
    :request(:add("b", 10)),
    :start(2),
  ]

  store = after([:v2, :v2, :v2], steps, seed).nodes[2].replica.store
  expect (store.value("a"), store.value("b")) == (9, 65535)
}

// The audit once missed that commit, and later blamed it on the forced release.
test "a lone leader's plan commits, and is carried out, in the same turn" {
  var cluster = after([:v3], [:request(:activate(:format, 3))], 1)
  cluster.perform(:install(0, :v4))
  expect cluster.nodes[0].plan is none
  cluster.perform(:force(0, :v2))
}

// n1 has the longer log, so n2 can't lead, and n2 can't vote for levels that it doesn't support.
test "an upgrade needs no leader, since it may be what lets the cluster elect one" (seed: u8) {
  var cluster = after([:v2, :v2], [:elect(0)], seed)
  cluster.perform_all([:force(1, :v1), :request(:activate(:format, 2)), :wait(300)])
  expect cluster.leader() is none

  cluster.perform(:install(1, :v2))
  cluster.perform(:wait(300))
  expect cluster.nodes.all(node => node.replica.store.levels.format == 2)
}

// `chaos` spreads its steps over many keys and nodes, and so seldom has one node's plans race.
const racing_steps: List<Step> = [
  :install(2, :v1),
  :install(2, :v1),
  :install(2, :v2),
  :install(2, :v4),
  :request(:activate(:format, 2)),
  :request(:downgrade(:format, 1)),
  :partition([2]),
  :heal,
]

test "however its plans race with changes of level, a node never stops" {
  var rng = random.new(each(0..4))
  for seed in 0..500 {
    var steps = List<Step>()
    for _ in 0..20 {
      steps.extend([racing_steps[rng.below(racing_steps.size)], :wait(rng.below(8))])
    }

    events = events_of(steps + [:heal, :wait(50)], seed)
    expect not events.any(event => event is :stopped(_, _, _))
  }
}

test "a stopped node catches up as soon as it runs a newer release, with no leader's help" {
  stop: List<Step> = [:request(:activate(:format, 2)), :force(2, :v1), :request(:put("a", 1))]
  upgrade: List<Step> =
    each([:force(2, :v2)], [:install(2, :v2)], [:crash(2), :force(2, :v2), :start(2)])
  cluster = after([:v2, :v2, :v2], stop + [:partition([2])] + upgrade, 1)
  expect cluster.nodes[2].replica.store.value("a") == 1
}

// ---- What becomes of a request

test "an activation on a leader that's cut off is undecided, until the others move on" (seed: u8) {
  steps: List<Step> = [:partition([0]), :request(:activate(:format, 2))]
  expect events_of(steps + [:wait(10)], seed) is [:undecided(_)]

  events = events_of(steps + [:wait(200), :heal, :wait(200)], seed)
  expect events.has(:resigned(0))
  expect events.count(event => event is :lost(_)) == 1
  expect not events.any(event => event is :undecided(_) | :committed(_, :activate(_, _), _))
}

test "an activation that reached the others commits after its leader crashes" (seed: u8) {
  events = events_of([:request(:activate(:format, 2)), :wait(2), :crash(0), :wait(200)], seed)
  expect events.count(event => event is :committed(_, :activate(_, _), _)) == 1
  expect not events.any(event => event is :undecided(_) | :lost(_))
}

test "a request is lost once a later term commits, even if the log ends before its position" {
  puts = List.filled(5, Step.request(:put("a", 1)))
  events = events_of([:partition([0])] + puts + [:wait(200)], 1)
  expect events.count(event => event is :lost(_)) == 5
}

test "a request is lost even if another leader commits the same command at its position" {
  add: Step = :request(:add("a", 1))
  depose: List<Step> = [:partition([0]), add, add, :elect(1), :wait(2)]

  // n3 misses the first batch, so the new term's first entry commits together with the add.
  events = events_of(depose + [:crash(2), add, :wait(2), :start(2), :wait(200)], 1)
  expect events.count(event => event is :lost(_)) == 2
  expect events.count(event => event is :committed(_, :add(_, _), _)) == 1
}

test "a request goes to the leader of the latest term" {
  (deposed, latest): (Member, Member) = each((0, 2), (2, 0))
  var cluster = after([:v2, :v2, :v2], [:elect(deposed)], 1)
  cluster.perform_all([:partition([deposed]), :elect(latest), :wait(5)])
  expect cluster.nodes[deposed].is_leader() and cluster.leader() == latest
}

test "however the latest leader goes, no request of any kind reaches the one that it replaced" {
  departure: List<Step> = each(
    [:crash(1)],
    [:force(1, :v3)],
    [:elect(1)],
    [:request(:remove(1)), :wait(4)],
    [:request(:remove(1)), :wait(4), :elect(2), :wait(5), :join(1, :v2), :crash(2)],
  )

  request: Step = each(
    :request(:put("a", 1)),
    :request(:activate(:format, 1)),
    :request(:remove(3)),
    :join(3, :v2),
    :join(5, :v2),
  )

  var cluster = after(List.filled(5, Release.v2), [:elect(0)], 1)
  replacement: List<Step> = [:partition([0]), :elect(1), :wait(5)]
  cluster.perform_all(replacement + departure)
  expect cluster.nodes[0].is_leader() and not cluster.nodes[1].is_leader()

  log_size = cluster.nodes[0].replica.log.size
  cluster.perform(request)
  expect cluster.nodes[0].replica.log.size == log_size
  expect not cluster.take_events().any(((_, event)) => event is :refused(0, _, _, _))
}

test "a request waits two seconds for a leader" {
  var cluster = after([:v2], [:crash(0)], 1)
  asked = cluster.now
  cluster.perform(:request(:put("a", 1)))
  expect cluster.now - asked == 200
}

test "a change of members waits two seconds for a leader that has committed" {
  var cluster = after([:v2, :v2], [:elect(0)], 1)
  cluster.perform_all([:elect(1), :wait(2), :crash(0)])
  expect cluster.leader() == 1

  asked = cluster.now
  cluster.perform(:request(:remove(0)))
  expect cluster.now - asked == 200 and cluster.take_events().last()?.1 is some(:unsent(_, _))
}

// ---- NOT SENT

test "with a majority stopped or down there's no leader to ask" (seed: u8) {
  steps: List<Step> = [
    :request(:activate(:format, 2)),
    :wait(100),
    :force(0, :v1),
    :crash(1),
    :request(:put("a", 1)),
  ]

  expect events_of(steps, seed).last()
    == :unsent(:put("a", 1), Standstill { down: [1], stopped: [0] })
}

fn drops_any_message(take network: Network, member_count: Size) -> Bool {
  for from in 0..member_count {
    for to in 0..member_count { network.send(between(from, to, term: 0, body: :vote), 0) }
  }

  network.arrivals(1).size < member_count * member_count
}

test "a partition replaces the last, and is blamed exactly if it keeps two nodes apart" {
  size = each(1..=3)
  members = List.filled_by(each(1..=4), _ => Member(each(0..size)))
  var cluster = Cluster(List.filled(size, Release.v1), Levels {}, 1)
  cluster.perform(:partition([0]))
  cluster.perform(:partition(members))

  is_split = drops_any_message(cluster.network, size)
  expect is_split == cluster.nodes.any(node => not members.has(node.id))
  expect cluster.standstill().cut_off == if is_split { Set.of(members).keys().sorted() } else { [] }
}

// What NOT SENT would say of this node, apart from its being cut off.
fn reasons_naming(cluster: Cluster, member: Member) -> List<Text> {
  explain(:unsent(:delete("a"), cluster.standstill())).filter(line => {
    line.cut(':').1 is some(names)
      and names.split(',').any(named => named.trim() == name(member))
      and not line.starts_with("cut off")
  })
}

// Whether NOT SENT would blame this node for being down.
fn may_be_blamed(take cluster: Cluster, member: Member) -> Bool {
  cluster.down.add(member)
  cluster.standstill().down.has(member)
}

test "NOT SENT gives one reason for each node that it may blame, and that can't run what's in force" {
  var unable = 0
  for seed in 0..200 {
    var rng = random.new(seed)
    var cluster = after(List.filled(1 + seed % 4, Release.v2), [:request(:activate(:format, 2))], 1)
    for _ in 0..12 {
      anyone = rng.below(cluster.nodes.size)
      steps: List<Step> = [
        :force(anyone, Release.all[rng.below(4)]),
        :force(cluster.nodes.size - 1, :v1),
        :join(cluster.nodes.size, :v2),
        :request(:downgrade(:format, 1)),
        churning_step(edit rng, cluster),
      ]

      cluster.perform(steps[rng.below(steps.size)])
      cluster.perform(:wait(rng.below(3)))
      for node in cluster.nodes {
        reasons = reasons_naming(cluster, node.id)
        if not may_be_blamed(cluster, node.id) {
          expect reasons == []
        } else if node.replica.release.support.covers(cluster.observer.store.levels) {
          expect reasons.size <= 1 and not reasons.any(reason => reason.contains("in force"))
        } else {
          expect reasons.size == 1
          unable += 1
        }
      }
    }
  }

  expect unable > 100
}

// ---- The audit is shown everything

// Three nodes that n1 leads, under an audit that finds fault with whichever it's shown, because it
// thinks that they began at another level.
fn under_suspicion() -> Cluster {
  var cluster = after([:v2, :v2, :v2], [:elect(0)], 1)
  cluster.audit = Audit(3, Levels { overflow: 2 })
  cluster
}

test "each step that has a node act shows that node to the audit, and fails if it objects" {
  (step, member): (Step, Member) = each(
    (:request(:put("a", 1)), 0),
    (:install(1, :v3), 1),
    (:force(1, :v3), 1),
    (:start(1), 1),
    (:elect(2), 2),
  )

  var cluster = under_suspicion()
  expect cluster.perform(step) fails violation and violation.member == member
}

// Messages arrive before any node ticks, so n3 comes before n2 only if it gets one.
test "a wait shows each node to the audit, whether it gets a message or only ticks" {
  var cluster = under_suspicion()
  cluster.perform(:crash(0))
  cluster.network = Network(random.new(1))
  has_message = each(false, true)
  if has_message {
    cluster.network.send(between(from: 0, to: 2, term: 0, body: :vote), cluster.now)
  }

  expect cluster.perform(:wait(1)) fails violation
    and violation.member == if has_message { 2 } else { 1 }
}

test "a request that waits for a leader is audited meanwhile" {
  var cluster = under_suspicion()
  cluster.perform(:crash(0))
  expect cluster.perform(:request(:put("a", 1))) fails Violation { .. }
}

test "the audit sees what a node sends" {
  var cluster = after([:v2, :v2, :v2], [:request(:activate(:format, 2)), :force(2, :v1)], 1)
  vote = between(from: 2, to: 0, term: cluster.nodes[2].term, body: :vote)
  expect cluster.finish_turn(2, [vote]) fails Violation { member: 2, rule: :stops }
}

test "only a force excuses a node for stopping, and only that node" {
  steps: List<Step> = [:request(:activate(:format, 2)), :force(1, :v3), :install(2, :v3)]
  var cluster = after([:v2, :v2, :v2], steps + [:crash(2), :start(2), :elect(2)], 1)
  cluster.nodes[2].force(:v1)
  expect cluster.perform(:wait(1)) fails Violation { member: 2, rule: :keeps_going }
}

test "the end of a run is audited" {
  var cluster = after([:v1], [:request(:put("a", 1))], 1)
  cluster.nodes = after([:v1], [:request(:put("a", 2))], 1).nodes
  expect cluster.finish() fails Violation { member: 0, rule: :one_log }
}

// ---- Crashes and the network

test "a node that's down does nothing, and installs a release only once it's started" {
  var cluster = after([:v2, :v2, :v2], [:elect(0), :crash(2)], 1)
  before = copy cluster.nodes[2]
  cluster.perform_all([:install(2, :v3), :elect(2), :request(:put("a", 1)), :wait(200)])
  expect (cluster.nodes[2].term, cluster.nodes[2].replica) == (before.term, before.replica)

  cluster.perform(:start(2))
  cluster.perform(:wait(1))
  expect cluster.nodes[2].replica.release == :v3
}

fn actor(event: Event) -> Member? {
  match event {
    :elected(member, _) | :resigned(member) | :retired(member) | :refused(member, _, _, _) => member
    :stopped(member, _, _) | :resumed(member, _, _) | :settled(member, _) => member
    :committed(_, _, _) | :unsent(_, _) | :lost(_) | :undecided(_) | :still_planned(_, _) => none
  }
}

test "no step moves the term, log or store of a node that's down, or tells of it acting" {
  seed = each(0..10)
  scenario = generate(Shape { member_count: 3, step_count: 400, may_force: true }, seed)
  var cluster = Cluster(scenario.releases, scenario.levels, seed)
  for line in scenario.lines {
    sleepers = cluster.nodes.filter(node => cluster.down.has(node.id))
    cluster.perform(line.step)
    events = cluster.take_events()
    for before in sleepers {
      if line.step == :start(before.id) { continue }
      node = cluster.nodes[before.id]
      expect node.term == before.term and node.replica.log == before.replica.log
      expect node.replica.store == before.replica.store
      expect not events.any(((_, event)) => actor(event) == node.id)
    }
  }
}

// In how many of 20 runs a write commits within three ticks.
fn quick_commits(weather: Weather) -> Int {
  steps: List<Step> = [:network(weather), :request(:put("a", 1)), :wait(3)]
  List
    .filled_by(20, seed => events_of(steps, seed))
    .count(events => events is [:committed(_, _, _)])
}

test "the weather reaches the network" {
  expect quick_commits(:calm) == 20
  expect quick_commits(:stormy) < 10
}

// Lets a tick pass, adds what arrives in it to `past`, and sends a few of those again.
fn tick_with_echoes(edit cluster: Cluster, edit past: List<Message>, edit rng: random.Rng) {
  var network = copy cluster.network
  past.append(network.arrivals(cluster.now + 1))
  for _ in 0..3 {
    if rng.choice(past) is some(message) { cluster.network.send(message, cluster.now) }
  }

  cluster.perform(:wait(1))
}

// The network holds a message back for 150 ms at most, and so few are answered in a later term.
test "whenever a message turns up again, and whoever has left by then, no node panics" {
  first = each(0..4) * 50
  for seed in first..first + 50 {
    var rng = random.new(seed), past = List<Message>()
    var cluster = after(List.filled(1 + seed % 5, Release.v2), [], seed)
    for _ in 0..30 {
      anyone = rng.below(cluster.nodes.size)
      steps: List<Step> = match rng.below(8) {
        0 => [:partition([cluster.leader() else anyone]), :join(cluster.nodes.size, :v3)]
        1 => [:force(anyone, Release.all[rng.below(4)])]
        2 => [returning_step(edit rng, cluster)]
        3 => [:heal, :elect(anyone)]
        else => [churning_step(edit rng, cluster)]
      }

      cluster.perform_all(steps)
      for _ in 0..rng.below(20) { tick_with_echoes(edit cluster, edit past, edit rng) }
    }

    expect cluster.finish() succeeds
  }
}

// ---- Changes of members

test "a member that has never declared can be removed, and then blocks nothing" (seed: u8) {
  var cluster = Cluster([:v2, :v2, :v1], Levels {}, seed)
  cluster.perform_all([:crash(2), :request(:remove(2)), :request(:activate(:format, 2)), :wait(10)])
  store = cluster.observer.store
  expect store.declarations[2] is none and store.members == [0, 1] and store.levels.format == 2
}

// What's recorded of each member is what the node of that name says now, or has said since it
// began.
fn are_declarations_their_own(cluster: Cluster) -> Bool {
  store = cluster.observer.store
  store.members.all(id => {
    recorded = store.declarations[id]?.declaration else return true
    latest = cluster.nodes[id].declaration()
    recorded == latest or recorded.serial < latest.serial
  })
}

// The network is calm and whole again, but some nodes may be down.
fn churned(seed: Int, has_returns: Bool) -> Cluster {
  var rng = random.new(seed), cluster = after(List.filled(1 + seed % 5, Release.v2), [], seed)
  for _ in 0..40 {
    cluster.perform(
      if has_returns and rng.below(4) == 0 {
        returning_step(edit rng, cluster)
      } else {
        churning_step(edit rng, cluster)
      }
    )

    cluster.perform(:wait(rng.below(if rng.below(4) == 0 { 60 } else { 4 })))
    expect are_declarations_their_own(cluster)
  }

  cluster.perform(:network(:calm))
  cluster.perform(:heal)
  cluster
}

// With each of the last three, a node that couldn't win once kept its term ahead of one that could.
fn churn_seeds() -> List<Int> {
  first = each(0..4) * 100
  List.filled_by(100, index => first + index) + [3304, 24844, 51831]
}

test "however changes of members race, no node stops, and no outsider unseats the leader" {
  has_returns = each(false, true)
  var returns = 0
  for seed in churn_seeds() {
    var cluster = churned(seed, has_returns)
    returns += cluster.nodes.sum(node => node.life)
    for id in 0..cluster.nodes.size { cluster.perform(:start(id)) }
    cluster.perform(:wait(600))
    expect not cluster.take_events().any(((_, event)) => event is :stopped(_, _, _))

    members = copy cluster.observer.store.members
    for id in 0..cluster.nodes.size {
      if not members.has(id) { cluster.perform(:elect(id)) }
    }

    cluster.perform(:request(:put("a", 1)))
    cluster.perform(:wait(100))
    cluster.finish()
    expect cluster.take_events()
      .all(((_, event)) => event is :committed(_, _, _) | :still_planned(_, _))
    expect members.all(id => cluster.nodes[id].replica.store.value("a") == 1)
  }

  expect (returns > 100) == has_returns
}

// An undecided change needs a majority of the old members and of the new, so those are left out.
test "however changes of members have raced, any bare majority of the members can go on alone" {
  has_returns = each(false, true)
  var tried = 0
  for seed in churn_seeds() {
    var cluster = churned(seed, has_returns), rng = random.new(seed)
    settled = cluster.observer.log.size
    var members = copy cluster.observer.store.members
    if cluster.nodes.any(
      node => node.replica.log.size > settled
        or node.replica.last_term() > cluster.observer.log[settled - 1].term
    ) {
      continue
    }

    rng.shuffle(edit members)
    members.truncate(members.size / 2 + 1)
    for id in 0..cluster.nodes.size {
      cluster.perform(if members.has(id) { :start(id) } else { :crash(id) })
    }

    cluster.perform(:wait(600))
    cluster.perform(:request(:put("a", 1)))
    cluster.perform(:wait(10))
    expect cluster.observer.store.value("a") == 1
    tried += 1
  }

  expect tried > 10
}

// The old n3 is still at it, and has messages under way at one of these delays or another. With n2
// down, the join needs the new n3.
test "whatever the old node was doing, a return commits in three ticks, under the same leader" {
  state: List<Step> = each(
    [],
    [:crash(2)],
    [:force(2, :v1)],
    [:install(2, :v4)],
    [:partition([2])],
    [:partition([2]), :wait(300), :heal],
  )

  (release, is_standing) = (each(Release.v2, :v4), each(false, true))
  levels: List<Step> = [:request(:activate(:format, 2)), :request(:activate(:overflow, 2))]
  var cluster = after([:v2, :v2, :v2], [:elect(0)] + levels + [:request(:remove(2))], 1)
  cluster.perform_all(state)
  for _ in 0..30 {
    cluster.perform(:wait(1))
    var trial = copy cluster
    _ = trial.take_events()
    if is_standing { trial.perform(:elect(2)) }
    trial.perform_all([:join(2, release), :crash(1), :wait(3)])
    expect trial.take_events() is [(_, :committed(_, :join(2, _, _), _))]

    trial.perform(:wait(100))
    trial.finish()
    expect trial.take_events().is_empty() and trial.leader() == 0
    expect trial.nodes[2].replica.store == trial.nodes[0].replica.store
  }
}

// n5 missed the removal, and would take the old n3's term and pass it on.
test "a ballot that a partition was holding back doesn't get out when its sender comes back" {
  steps: List<Step> = [:elect(0), :crash(4), :partition([2]), :request(:remove(2))]
  var cluster = after(List.filled(5, Release.v2), steps, 1)
  term = cluster.nodes[0].term
  cluster.perform_all([:start(4), :elect(2), :join(2, :v2), :wait(100)])
  expect cluster.nodes.all(node => node.term == term) and cluster.observer.store.members.has(2)
}

// ---- Outsiders

// Returns a cluster that n2 can lead, and an outsider whose log is at least as recent as any that's
// up. Either n1 has removed itself and restarted, or it has crashed with a join that only the
// joiner has. In that case, all but n2 are this many writes behind.
fn with_outsider(size: Size, is_joiner: Bool, behind: Size, seed: Int) -> (Cluster, Member) {
  var cluster = after(List.filled(size, Release.v2), [:elect(0)], seed)
  rest = List.filled_by(size - 2, index => Member(index + 2))
  steps: List<Step> = if is_joiner {
    [:partition(rest)]
      + List.filled(behind, Step.request(:put("a", 1)))
      + [:wait(behind / 32), :partition(rest + [1]), :join(size, :v2), :wait(2), :crash(0), :heal]
  } else {
    [:request(:remove(0)), :wait(2), :crash(0), :start(0)]
  }

  cluster.perform_all(steps)
  (cluster, if is_joiner { size } else { 0 })
}

test "whenever an outsider stands, a leader that all the members have just voted for goes on" {
  (size, (is_joiner, behind)) = (each(3..=5), each((false, 0), (true, 0), (true, 320)))
  var kept = 0
  for seed in 0..100 {
    var (cluster, outsider) = with_outsider(size, is_joiner, behind, seed)
    var rng = random.new(seed), led_term: Term? = none
    elected_at = rng.below(3)
    for tick in 0..30 {
      var steps = List.filled(max(rng.below(6) - 3, 0), Step.elect(outsider))
      if tick == elected_at { steps.insert(rng.below(steps.size + 1), :elect(1)) }

      // A follower may be down for a tick, and so miss a batch.
      steps.extend(cluster.down.filter(id => id > 0).map(id => Step.start(id)))
      if led_term is not none and rng.below(3) == 0 { steps.push(:crash(rng.between(2, size - 1))) }
      cluster.perform_all(steps + [:wait(1)])

      leader = cluster.nodes[1]
      if led_term is some(term) { expect leader.is_leader() and leader.term == term }
      if leader.is_leader() and tick <= elected_at + 1 { led_term = leader.term }
    }

    if led_term is not none { kept += 1 }
  }

  expect kept > 30
}

// n3 is down for the election, so it doesn't know of n2. The rest may miss n2's first batches.
test "an outsider that stands later doesn't unseat a leader whose voters hear from it in time" {
  (size, silence, stands_at) = (each(5, 6), each(0..=10), each(0..=12))
  var (cluster, outsider) = with_outsider(size, is_joiner: false, behind: 0, seed: 1)
  cluster.perform_all([:crash(2), :elect(1), :wait(2), :start(2), :partition([1])])
  term = cluster.nodes[1].term
  for tick in 0..30 {
    if tick == silence { cluster.perform(:heal) }
    for _ in 0..if tick == stands_at { 3 } else { 0 } { cluster.perform(:elect(outsider)) }
    cluster.perform(:wait(1))
  }

  expect cluster.leader() == 1 and cluster.nodes[1].term == term
}

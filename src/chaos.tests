import ./audit { Violation }
import ./scenario { parse }
import ./watchdog { Stall }

fn counts_of(shape: Shape, seeds: Size) -> Map<Outcome, Int> {
  var counts = Map<Outcome, Int>()
  for seed in 0..seeds { try_seed(shape, seed, edit counts) }
  counts
}

test "random runs keep the rules, and reach every outcome" {
  counts = counts_of(Shape { member_count: each(3, 5), step_count: 200, may_force: true }, 10)
  expect Outcome.all.filter(outcome => not counts.has(outcome)) == []
}

test "without force no node ever stops, though levels go up and down" {
  counts = counts_of(Shape { member_count: 3, step_count: 200, may_force: false }, 10)
  expect counts.has(:activated) and counts.has(:downgraded)
  expect not counts.has(:stopped)
}

test "a cluster of any size keeps the rules, and recovers" (seed: u32, may_force: Bool) {
  var counts = Map<Outcome, Int>()
  try_seed(Shape { member_count: 1 + Int(seed) % 5, step_count: 40, may_force }, seed, edit counts)
}

test "a generated scenario reads back the same, so that it can be replayed" (seed: u32) {
  scenario = generate(Shape { member_count: 3, step_count: 50, may_force: true }, seed)
  expect parse("{scenario}") == scenario
}

test "a run fails if a rule is broken, or if any one node misses the last write" {
  var counts = Map<Outcome, Int>()
  unrunnable = Scenario { releases: [:v1], levels: Levels { format: 2 }, lines: [] }
  expect try_scenario(unrunnable, 1, edit counts) fails Violation { .. }

  left_behind = parse("cluster v1 v1 v1\ncrash n{each(1..=3)}\nput {last_key} 1")
  expect try_scenario(left_behind, 1, edit counts) fails NoRecovery {}
}

test "a joiner has to get the last write, and a node that isn't a member needn't" {
  var counts = Map<Outcome, Int>()
  (grown, write) = ("cluster v1 v1 v1\njoin n4 v1\ncrash n4\n", "put {last_key} 1")
  expect try_scenario(parse("{grown}{write}"), 1, edit counts) fails NoRecovery {}

  counts.clear()
  try_scenario(parse("{grown}remove n4\njoin n5 v4\nremove n5\n{write}"), 1, edit counts)
  expect (counts[:joined], counts[:removed]) == (1, 1)
}

// The runs above would go on passing if a kind of fault were left out.
test "random scenarios have every kind of request, fault and change of release" {
  // The steps that mend the cluster come after these.
  lines = generate(Shape { member_count: 3, step_count: 3000, may_force: true }, 1).lines[..3000]
  texts = lines.map(line => "{line}")
  kinds = [
    "activate format 2",
    "activate format 3",
    "activate overflow 2",
    "downgrade format 1",
    "downgrade format 2",
    "downgrade overflow 1",
    "put ",
    "add ",
    "delete ",
    "convert 1 a",
    "convert 2 &",
    "join n4 ",
    "remove ",
    "crash ",
    "start ",
    "elect ",
    "heal",
    "network calm",
    "network lossy",
    "network stormy",
    "wait ",
  ]

  expect kinds.filter(kind => not texts.any(text => text.starts_with(kind))) == []
  expect lines.any(line => line.step is :partition([_]))
  expect lines.any(line => line.step is :partition([_, _]))
  for release in Release.all {
    expect lines.any(line => line.step == :install(2, release))
    expect lines.any(line => line.step == :force(2, release))
  }
}

// `generate` mends more than it breaks, and so seldom leaves a stopped node with no leader.
fn stranding_step(edit rng: random.Rng, member_count: Size) -> Step {
  member = rng.below(member_count)
  steps: List<Step> = [
    :request(:activate(:format, 2)),
    :request(:downgrade(:format, 1)),
    :request(:downgrade(:format, 1)),
    :request(:put("a", member)),
    :request(:convert(1, none)),
    :force(member, :v1),
    :force(member, :v2),
    :crash(member),
    :start(member),
    :partition([member, rng.below(member_count)]),
    :heal,
    :network(pick(edit rng, Weather.all)),
  ]

  pick(edit rng, steps)
}

test "however rollbacks race with downgrades and faults, no node stays stopped beside a copy" {
  shape = Shape { member_count: each(3..=5), step_count: 12, may_force: true }
  var counts = Map<Outcome, Int>()
  for seed in 0..100 {
    var rng = random.new(seed)
    var steps: List<Step> = [
      :request(:activate(:format, 2)),
      :wait(rng.below(10)),
      :crash(0),
      :force(0, :v1),
    ]
    for _ in 0..shape.step_count {
      steps.extend([stranding_step(edit rng, shape.member_count), :wait(rng.below(40))])
    }

    lines = (steps + [:start(0)]).map(step => Line { step, is_hurried: true })
      + recovery(shape.member_count)
    releases = List.filled(shape.member_count, Release.v2)
    try_scenario(Scenario { releases, levels: Levels {}, lines }, seed, edit counts)
  }

  expect counts.has(:resumed_from_copy)
}

test "before a scenario starts or upgrades its nodes, it gives the watchdog time to see a stall" {
  lines = generate(Shape { member_count: 3, step_count: 0, may_force: true }, 1).lines
  expect lines[..5].map(line => "{line}")
    == ["network calm", "wait 2060ms", "heal", "wait 2060ms", "start n1"]
}

const stranded = """
  cluster v2 v2 v2
  activate format 2
  force n3 v1
  crash n3
  downgrade format 1
  crash n1
  start n3 &

  """

test "a copy from a node that doesn't lead is counted too" {
  var counts = Map<Outcome, Int>()
  try_scenario(parse("{stranded}wait 1s\nstart n1\nput {last_key} 1"), 1, edit counts)
  expect counts[:resumed_from_copy] == 1
}

// n3 is restarted so often that it never gets to ask.
test "a run fails if a node stayed stopped, even though the cluster recovers in the end" {
  var counts = Map<Outcome, Int>()
  restarts = "force n3 v1 &\nwait 100ms\n".repeat(30)
  scenario = parse("{stranded}{restarts}start n1\ninstall n3 v3\nput {last_key} 1")
  expect try_scenario(scenario, 1, edit counts) fails Stall { member: 2, position: 5, giver: 1 }
}

// `generate` never uses a name twice, so this has a first member leave and come back now and then.
fn with_returns(take scenario: Scenario, step_count: Size, seed: Int) -> Scenario {
  var rng = random.new(seed)
  for index in reverse 0..step_count by 10 {
    member = rng.below(scenario.releases.size)
    join = Line { step: :join(member, random_release(edit rng)), is_hurried: rng.below(2) == 0 }
    scenario.lines.insert(index + rng.below(4), join)
    scenario.lines.insert(index, Line { step: :request(:remove(member)) })
  }

  scenario
}

test "runs in which nodes come back keep the rules and recover, with force or without" {
  shape = Shape { member_count: each(2, 3, 5), step_count: 100, may_force: each(false, true) }
  var counts = Map<Outcome, Int>()
  for seed in 0..20 {
    scenario = with_returns(generate(shape, seed), shape.step_count, seed)
    expect parse("{scenario}") == scenario
    try_scenario(scenario, seed, edit counts)
  }

  expect counts[:joined] > 80 and counts.has(:stopped) == shape.may_force
}

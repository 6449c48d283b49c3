import ./command { Declaration }

// The log of a cluster of one, which claims to run v3 whatever the replica under test runs.
fn entries(commands: [Command], term: Term = 1) -> List<Entry> {
  declare: Command = :declare(0, Declaration { serial: 1, running: Release.v3.support })
  [Entry { term: 1, command: declare }] + commands.map(command => Entry { term, command })
}

fn replica_of(release: Release, log: [Entry], committed: Position) -> Replica {
  var replica = Replica(release, Store(1, Levels {}))
  for entry in log { replica.append(entry) }
  replica.commit(committed)
  replica
}

const upgrade: List<Command> = [:put("a", 1), :activate(:format, 2), :put("b", 2)]

test "only committed entries are applied" {
  replica = replica_of(:v2, entries(upgrade), committed: 2)
  expect replica.store.position == 2
  expect replica.final_store().records["b"].format() == 2
}

test "an old release stops just before the activation, and a newer one goes on from there" {
  var replica = replica_of(:v1, entries(upgrade), committed: 4)
  expect replica.store.position == 2
  expect replica.obstacle() == Obstacle { position: 3, levels: Levels { format: 2 } }

  replica.change_release(:v2)
  expect not replica.is_stopped()

  // The first record keeps the format of its own position.
  expect replica.store.records.values().map(record => record.format()) == [1, 2]
}

test "a release that's rolled back under its own store applies nothing, not even a downgrade" {
  var replica = replica_of(:v2, entries([:activate(:format, 2), :downgrade(:format, 1)]), 2)
  replica.change_release(:v1)
  replica.commit(3)
  expect replica.store.position == 2
  expect replica.obstacle()?.position == 2
}

import ./command { Declaration }

// The log of a cluster of one, which claims to run v3 whatever the replica under test runs.
fn entries(commands: [Command], term: Term = 1) -> List<Entry> {
  declare: Command = :declare(0, Declaration { serial: 1, running: Release.v3.support })
  [Entry { term: 1, command: declare }] + commands.map(command => Entry { term, command })
}

fn replica_of(release: Release, log: [Entry], committed: Position) -> Replica {
  var replica = Replica(release, Store(1, Levels {}))
  for entry in log { replica.append(entry) }
  replica.commit(committed)
  replica
}

const upgrade: List<Command> = [:put("a", 1), :activate(:format, 2), :put("b", 2)]

test "only committed entries are applied" {
  var replica = replica_of(:v2, entries(upgrade), committed: 2)
  expect replica.store.position == 2
  expect replica.take_final_store().records["b"].format() == 2
}

test "an old release stops just before the activation, and a newer one goes on from there" {
  var replica = replica_of(:v1, entries(upgrade), committed: 4)
  expect replica.store.position == 2
  expect replica.obstacle() == Obstacle { position: 3, levels: Levels { format: 2 } }

  replica.change_release(:v2)
  replica.catch_up()
  expect not replica.is_stopped()

  // The first record keeps the format of its own position.
  expect replica.store.records.values().map(record => record.format()) == [1, 2]
}

test "a release that's rolled back under its own store applies nothing, not even a downgrade" {
  var replica = replica_of(:v2, entries([:activate(:format, 2), :downgrade(:format, 1)]), 2)
  replica.change_release(:v1)
  replica.commit(3)
  expect replica.store.position == 2
  expect replica.obstacle()?.position == 2
}

test "a batch that doesn't continue the log is turned down" {
  leader = replica_of(:v2, entries(upgrade, term: 2), committed: 1)
  var follower = replica_of(:v2, entries([:put("x", 1)]), committed: 1)
  expect follower.accept(leader.batch(each(2, 3), 9)) is none
}

test "a conflicting tail is replaced, but a delayed batch takes nothing away" {
  leader = replica_of(:v2, entries(upgrade, term: 2), committed: 3)
  var follower = replica_of(:v2, entries([:put("x", 1)]), committed: 1)
  expect follower.accept(leader.batch(1, 9)) == 4
  expect follower.accept(leader.batch(0, 2)) == 2
  expect follower.log == leader.log
  expect follower.store == leader.store
}

test "an old release declines an activation until it's committed, and then stops" {
  var leader = replica_of(:v2, entries(upgrade), committed: 2)
  var follower = replica_of(:v1, [], committed: 0)
  expect follower.accept(leader.batch(0, 9)) == 2
  expect follower.log.size == 2 and not follower.is_stopped()

  leader.commit(3)
  expect follower.accept(leader.batch(2, 9)) == 3
  expect follower.store.position == 2 and follower.is_stopped()
}

test "a rollback keeps what was acknowledged, and goes on if a new leader replaces that" {
  leader = replica_of(:v2, entries(upgrade), committed: 2)
  var follower = copy leader
  follower.change_release(:v1)
  expect follower.accept(leader.batch(0, 9)) == 2
  expect follower.log == leader.log and follower.is_stopped()

  expect follower.accept(Batch {
    after: 2,
    after_term: 1,
    entries: [Entry { term: 2, command: :open_term }],
    committed: 2,
  }) == 3

  expect not follower.is_stopped()
}

test "a stopped replica takes the copy that a leader offers, but only one that it can read" {
  var leader = replica_of(:v2, entries(upgrade + [:convert(1, none), :downgrade(:format, 1)]), 5)
  var follower = replica_of(:v1, [], committed: 0)
  _ = follower.accept(Batch { ..leader.batch(0, 9), offered_copy: leader.store })
  expect follower.store.position == 2

  leader.commit(6)
  expect follower.accept(Batch { ..leader.batch(5, 9), offered_copy: leader.store }) == 6
  expect follower.store == leader.store and not follower.is_stopped()
}

test "a short batch doesn't commit the stale entries beyond it" {
  leader = replica_of(:v2, entries(upgrade, term: 2), committed: 4)
  var follower = replica_of(:v2, entries([:put("x", 1)]), committed: 0)
  expect follower.accept(leader.batch(0, 1)) == 1
  expect follower.committed == 1
}

test "a delayed copy of the store doesn't take a stopped replica back, or past its commits" {
  log = entries([:put("a", 1), :put("b", 1), :activate(:format, 2), :downgrade(:format, 1)])
  var follower = replica_of(:v1, log[..4], committed: 4)
  store = replica_of(:v2, log, committed: each(2, 5)).store
  _ = follower.accept(Batch { ..follower.batch(4, 0), offered_copy: store })
  expect follower.store.position == 3 and follower.copied_at == 0
}

const up_down_up: List<Command> = [
  :activate(:format, 2),
  :downgrade(:format, 1),
  :put("a", 1),
  :activate(:format, 2),
]

fn copy_at(log: [Entry], position: Position) -> RequestedCopy {
  RequestedCopy { after: 0, entries: log[..position], store: replica_of(:v2, log, position).store }
}

test "a copy is given and taken only if it's readable, and reaches where the taker stopped" {
  (log, position) = (entries(up_down_up), each(0..=5))
  var taker = replica_of(:v1, log[..2], committed: each(1, 2))
  need = taker.need() else panic("it has stopped")
  is_fit = position is 3 | 4
  expect (replica_of(:v2, log, committed: position).copy_for(need) is not none) == is_fit
  expect taker.take_requested_copy(copy_at(log, position)) == is_fit
  expect taker.is_stopped() == not is_fit
}

test "the entries after a copy stay as they were, and one may stop the taker again" {
  (log, committed) = (entries(up_down_up), each(1..=5))
  var taker = replica_of(:v1, log, committed)
  expect taker.take_requested_copy(copy_at(log, 3))
  expect taker.log == log and taker.committed == max(committed, 3)
  expect taker.store.position == committed.clamp(3, 4) and taker.obstacle()?.position == 5
}

test "a late or repeated copy changes nothing, whether the taker has resumed or stopped again" {
  log = entries(up_down_up)
  var taker = replica_of(:v1, log[..each(2, 5)], committed: 2)
  expect taker.take_requested_copy(copy_at(log, 4))

  before = copy taker
  expect not taker.take_requested_copy(copy_at(log, each(3, 4)))
  expect taker == before
}

import ./features { Release }

fn declared(release: Release, serial: Size = 1) -> Declaration {
  Declaration { serial, running: release.support }
}

fn store_of(releases: [Release], commands: [Command] = []) -> Store {
  var store = Store(releases.size, Levels {})
  for member, release in releases { store.apply(:declare(member, declared(release))) }
  for command in commands { store.apply(command) }
  store
}

test "an activation names each member that holds it back" {
  var store = Store(3, Levels {})
  store.apply(:declare(0, declared(:v2)))
  store.apply(:declare(1, declared(:v1)))
  old_member = Objection {
    member: 1,
    recorded: Recorded { declaration: declared(:v1), position: 2 },
  }

  silent_member = Objection { member: 2, recorded: none }
  expect store.refusal(:activate(:format, 2)) == :blocked([old_member, silent_member], [])

  store.apply(:declare(1, declared(:v2, serial: 2)))
  store.apply(:declare(2, declared(:v3)))
  expect store.refusal(:activate(:format, 2)) is none
}

test "a planned rollback holds back an activation, and a delayed declaration can't undo it" {
  plan = Declaration { serial: 2, running: Release.v2.support, planned: Release.v1.support }
  store = store_of([:v2], [:declare(0, plan)])
  expect store.refusal(:activate(:format, 2)) is some(:blocked([_], []))
  expect store.refusal(:declare(0, declared(:v2, serial: each(1, 2)))) == :stale_declaration
}

test "an activation can't lower a level, and a downgrade can't raise one" {
  store = store_of([:v3], [:activate(:format, 2)])
  expect store.refusal(:activate(:format, each(1, 2))) == :not_higher(2)
  expect store.refusal(:downgrade(:format, each(2, 3))) == :not_lower(2)
}

test "a downgrade waits until the last newer record is converted or deleted" {
  var store = store_of([:v2], [:put("old", 1), :activate(:format, 2), :put("a", 2), :add("b", 3)])
  expect store.refusal(:downgrade(:format, 1)) == :blocked([], ["a", "b"])
  store.apply(:convert(1, "a"))
  expect store.refusal(:downgrade(:format, 1)) == :blocked([], ["b"])
  store.apply(:delete("b"))
  expect store.refusal(:downgrade(:format, 1)) is none
  expect store.value("a") == 2
}

test "a write after a conversion blocks the downgrade again" {
  store = store_of([:v2], [:activate(:format, 2), :put("a", 1), :convert(1, none), :add("a", 1)])
  expect store.refusal(:downgrade(:format, 1)) == :blocked([], ["a"])
}

test "a member that has dropped a level blocks a downgrade to it" {
  store = store_of([:v3], [:activate(:format, 2), :declare(0, declared(:v4, serial: 2))])
  expect store.refusal(:downgrade(:format, 1)) is some(:blocked([_], []))
}

test "the same add wraps around before the activation, and stays at the top after it" {
  var store = store_of([:v2], [:put("a", 65535), :put("b", 65535), :add("a", 2)])
  store.apply(:activate(:overflow, 2))
  store.apply(:add("b", 2))
  expect (store.value("a"), store.value("b")) == (1, 65535)
  expect store.refusal(:downgrade(:overflow, 1)) is none
}

// The records, in the order of their keys, each with its value and its format.
fn Store.listing(self) -> List<(Text, Int, Int)> {
  @records.map((key, record) => (key, Int(record.value()), Int(record.format()))).sorted()
}

test "an entry changes just the record that it names, and a conversion never raises a format" {
  var store = store_of([:v3], [:put("a", 1), :activate(:format, 3), :put("b", 2), :put("c", 3)])
  (command, listing): (Command, List<(Text, Int, Int)>) = each(
    (:delete("b"), [("a", 1, 1), ("c", 3, 3)]),
    (:convert(2, "b"), [("a", 1, 1), ("b", 2, 2), ("c", 3, 3)]),
    (:convert(2, "a"), [("a", 1, 1), ("b", 2, 3), ("c", 3, 3)]),
    (:convert(2, none), [("a", 1, 1), ("b", 2, 2), ("c", 3, 2)]),
    (:add("b", 5), [("a", 1, 1), ("b", 7, 3), ("c", 3, 3)]),
    (:add("d", 5), [("a", 1, 1), ("b", 2, 3), ("c", 3, 3), ("d", 5, 3)]),
    (:delete("d"), [("a", 1, 1), ("b", 2, 3), ("c", 3, 3)]),
    (:convert(1, "d"), [("a", 1, 1), ("b", 2, 3), ("c", 3, 3)]),
    (:activate(:overflow, 2), [("a", 1, 1), ("b", 2, 3), ("c", 3, 3)]),
  )

  store.apply(command)
  expect store.listing() == listing
}

test "a removed member's consent isn't needed, and it can't declare or be removed again" {
  var store = store_of([:v2, :v1, :v2])
  expect store.refusal(:activate(:format, 2)) is some(:blocked([_], []))

  store.apply(:remove(1))
  expect store.members == [0, 2] and store.refusal(:activate(:format, 2)) is none
  expect store.refusal(each(:remove(1), :declare(1, declared(:v2, serial: 2)))) == :not_member(1)
}

test "the last member can't be removed" {
  expect store_of([:v1, :v1], [:remove(0)]).refusal(:remove(1)) == :last_member(1)
}

test "a name that joins again keeps its place in the order, and nothing that it had declared" {
  var store = store_of([:v2, :v2, :v2], [:declare(1, declared(:v3, serial: 9)), :remove(1)])
  store.apply(:join(1, :v1, 1))
  expect store.members == [0, 1, 2] and store.lives.get(1) == 1
  expect store.refusal(:activate(:format, 2)) == :blocked(
    [Objection { member: 1, recorded: Recorded { declaration: declared(:v1), position: 6 } }],
    [],
  )

  store.apply(:declare(1, declared(:v2, serial: 2)))
  expect store.refusal(:activate(:format, 2)) is none
}

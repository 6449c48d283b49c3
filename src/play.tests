import ./audit { Violation }
import ./features { Levels }

// The reader would refuse this cluster, since n2 can't run from the start.
test "a broken rule ends the run, and is passed on" {
  scenario = Scenario { releases: [:v2, :v1], levels: Levels { format: 2 }, lines: [] }
  expect narrate(scenario, 1, _ => {}) fails Violation { member: 1, rule: :keeps_going }
}

// The scenarios in scenarios/ do what their comments say, and README.md's prints what it shows.
import ./helpers { expect_told, transcript_of }

const readme: Str = embed "../../README.md"
const upgrade: Str = embed "../../scenarios/upgrade.txt"
const forced_rollback: Str = embed "../../scenarios/forced-rollback.txt"
const lost_activation: Str = embed "../../scenarios/lost-activation.txt"
const rejoin: Str = embed "../../scenarios/rejoin.txt"
const replace_node: Str = embed "../../scenarios/replace.txt"
const replay: Str = embed "../../scenarios/replay.txt"

// The indented lines of README.md that come next after this text.
fn block_after(text: Str) -> Text {
  rest = readme.cut_text(text).1 else panic("README.md has no \"{text}\"")
  block = rest.cut_text("\n\n").0
  block.lines().map(line => "{line.trim_prefix("    ")}\n").join("")
}

test "the scenario in README.md prints all that's shown there, and nothing else" {
  scenario = block_after("<<'END'\n")
  expect transcript_of(scenario.trim_suffix("END\n")) == block_after("an election.\n\n")
}

test "the upgrade example" {
  expect_told(upgrade, each(1..=20), [
    "REFUSES activate format 2\n",
    "- n3 declared format 1 at #",
    "ACTIVATED format 1 -> 2\n",
    "- n3 declared format 1-2 at #",
    "put pears 7: stored 7 in format 2\n",
    "downgrade format 1 is blocked\n",
    "n3 REFUSES to install v1\n",
    "- the log is at format 2, and v1 supports 1\n",
    "REFUSES downgrade format 1\n",
    "- 1 record needs a level above format 1 (pears): try `convert 1`\n",
    "convert 1: rewrote 1 record\n",
    "DOWNGRADED format 2 -> 1\n",
    "n3 restarts on v1\n",
  ])
}

test "the example of a forced rollback" {
  expect_told(forced_rollback, each(1..=20), [
    "ACTIVATED format 1 -> 2\n",
    "n3 STOPS voting and applying at #",
    "n1 steps down",
    "> start n2\n",
    "put pears 7: stored 7 in format 2\n",
    "convert 1: rewrote 2 records\n",
    "DOWNGRADED format 2 -> 1\n",
    "n3 RESUMES, from a copy of the leader's store",
  ])
}

test "the example of a lost activation" {
  expect_told(lost_activation, each(1..=20), [
    "n1 steps down",
    "LOST: activate overflow 2",
    "REFUSES activate overflow 2\n",
  ])
}

test "the example of a replay" {
  expect_told(replay, each(1..=20), [
    "add before 10: stored 9 in format 1 under overflow 1\n",
    "add after 10: stored 65535 in format 1 under overflow 2\n",
    "n3    v2       follower  2     #10  #10      format 1, overflow 2\n",
    "DOWNGRADED overflow 2 -> 1\n",
  ])
}

test "the example of replacing a dead node" {
  expect_told(replace_node, each(1..=20), [
    "REFUSES activate format 2\n",
    "- n3 declared format 1 at #",
    "REMOVED n3\n",
    "JOINED n4 on v2\n",
    "ACTIVATED format 1 -> 2\n",
    "REFUSES join n5 v1\n",
    "not members: n3, n5\n",
    "record apples = 5, in format 1\n",
  ])
}

test "the rejoin example" {
  expect_told(rejoin, each(1..=20), [
    "n3 STOPS",
    "- n3 is already a member\n",
    "REMOVED n3\n",
    "- the log is at format 2, and v1 supports 1\n",
    "JOINED n3 on v2\n            - members: n1, n2, n3\n> status\n",
    "n3    v2       follower",
  ])
}

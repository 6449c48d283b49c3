import ./play { play }
import ./scenario { parse }

// n3 has just started, after that long a wait, and hasn't asked for n2's store yet. Then come the
// steps, which take no time.
fn just_started(wait_ms: Int, steps: Str) -> Cluster {
  stop = "cluster v2 v2 v2\nactivate format 2\nforce n3 v1\ncrash n3\ndowngrade format 1\n"
  play(parse("{stop}crash n1\nwait {wait_ms}ms\nstart n3 &\n{steps}"), 1, (_, _) => {})
}

// Real nodes resume in time, so these tests show the watchdog moments from different runs.
fn stall_in(moments: [Cluster]) -> Stall? {
  var watchdog = Watchdog()
  for cluster in moments { watchdog.look(cluster) }
  watchdog.first_stall
}

test "a node is caught once it has stayed stopped too long with a copy in reach" {
  expect stall_in([just_started(0, ""), just_started(2050, "")]) is none
  expect stall_in([just_started(0, ""), just_started(1000, ""), just_started(2060, "")])
    == Stall { member: 2, position: 5, giver: 1 }
}

test "the time starts again whenever no copy is in reach, or the network isn't calm" {
  excuse = each(
    "crash n2 &",
    "crash n3 &",
    "partition n2 &",
    "force n2 v4 &",
    "force n3 v4 &",
    "network lossy &",
  )

  expect stall_in([just_started(0, ""), just_started(1000, excuse), just_started(5000, "")]) is none
}

test "a partition is no excuse if the giver is on the same side" {
  together = "partition n2 n3 &"
  expect stall_in([just_started(0, together), just_started(5000, together)]) is not none
}

test "a node that has been removed may stay stopped" {
  removal =
    "cluster v2 v2 v2\nactivate format 2\nforce n3 v1\nremove n3\ncrash n3\ndowngrade format 1\n"
  moments = [0, 5].map(wait => play(parse("{removal}wait {wait}s\nstart n3 &"), 1, (_, _) => {}))
  expect moments[1].nodes[2].replica.is_stopped() and stall_in(moments) is none
}

test "a removed node's store counts, unless the taker would only stop again" {
  is_raised_again = each(false, true)
  stop = "cluster v2 v2 v2\nactivate format 2\ncrash n3\nforce n3 v1\ndowngrade format 1\n"
  missed = "{stop}join n4 v2\nremove n2\n{if is_raised_again { "activate format 2" } else { "" }}\n"
  start = if is_raised_again { "start n3" } else { "crash n1\ncrash n4\nstart n3 &" }
  moments = [0, 5].map(wait => play(parse("{missed}wait {wait}s\n{start}"), 1, (_, _) => {}))
  expect moments[1].nodes[2].replica.is_stopped()
  expect stall_in(moments)?.giver == if is_raised_again { none } else { 1 }
}

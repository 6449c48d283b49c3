// Plays a scenario on a simulated cluster, and tells what happens.
import ./cluster { Cluster }
import ./explain { explain }
import ./network { Time, ms_per_tick }
import ./observer { Event }
import ./scenario { Line, Scenario }
import ./status { status }

// How long the cluster runs after a line, unless that's hurried.
const pause_ticks = 100

pub type News = began(Line) | happened(time: Time, event: Event)

// Passes each line to `tell` before it's played, and then the events that followed.
pub fn play(scenario: Scenario, seed: Int, tell: fn(News, Cluster)) -> Cluster {
  // What led up to a broken rule is told too.
  claim after play_lines failed _ { tell_events called }

  var cluster = Cluster(scenario.releases, scenario.levels, seed)
  play_lines(edit cluster, scenario.lines, tell) catch violation {
    tell_events(edit cluster, tell)
    fail violation
  }

  cluster
}

fn play_lines(edit cluster: Cluster, lines: [Line], tell: fn(News, Cluster)) {
  // A run passes only if the audit found nothing wrong, in any step or at the end.
  claim if succeeds { Cluster.perform never failed and Cluster.finish returned _ }

  cluster.perform(:wait(pause_ticks))
  tell_events(edit cluster, tell)
  for line in lines {
    tell(:began(line), cluster)
    cluster.perform(line.step)
    if has_pause(line) { cluster.perform(:wait(pause_ticks)) }
    tell_events(edit cluster, tell)
  }

  cluster.finish()
  tell_events(edit cluster, tell)
}

fn has_pause(line: Line) -> Bool { not line.is_hurried and line.step is not :wait(_) | :status }

fn tell_events(edit cluster: Cluster, tell: fn(News, Cluster)) {
  for (time, event) in cluster.take_events() { tell(:happened(time, event), cluster) }
}

// Plays the scenario, and passes each line of its transcript to `print`.
pub fn narrate(scenario: Scenario, seed: Int, print: fn(Str)) {
  print("> {scenario.heading()}")
  _ = play(scenario, seed, (news, cluster) => match news {
    :began(line) => {
      print("> {line}")
      if line.step is :status {
        for text in status(cluster) { print("          {text}") }
      }
    }
    :happened(time, event) => for index, text in explain(event) {
      print(if index == 0 { "{clock(time).pad_start(8)}  {text}" } else { "            - {text}" })
    }
  })
}

fn clock(time: Time) -> Text {
  ms = time * ms_per_tick
  "{ms / 1000}.{(ms % 1000 / 10).zero_pad(2)}s"
}

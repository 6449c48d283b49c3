// The tests in this folder play a scenario and read what's told of it. Each file has one topic.
import ../play { narrate }
import ../scenario { parse }

pub fn transcript_of(scenario: Str, seed: Int = 1) -> Text {
  var transcript = ""
  narrate(parse(scenario), seed, line => transcript.add("{line}\n"))
  transcript
}

// Expects the transcript to have these phrases in this order.
pub fn expect_told(scenario: Str, seed: Int, phrases: [Str]) {
  transcript = transcript_of(scenario, seed)
  var rest = transcript[..]
  for phrase in phrases {
    rest = rest.cut_text(phrase).1 else panic("no \"{phrase}\" in its place in:\n{transcript}")
  }
}

// Plays the steps that the transcript shows, and expects exactly that transcript.
pub fn expect_transcript(expected: Str) {
  scenario = expected.lines().filter_map(line => line.strip_prefix("> ")).join("\n")
  expect transcript_of(scenario) == "{expected}\n"
}

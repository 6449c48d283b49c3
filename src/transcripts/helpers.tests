// The tests in this folder play a scenario and read what's told of it. Each file has one topic.
import ../play { narrate }
import ../scenario { parse }

pub fn transcript_of(scenario: Str, seed: Int = 1) -> Text {
  var transcript = ""
  narrate(parse(scenario), seed, line => transcript.add("{line}\n"))
  transcript
}

// Expects the transcript to have these phrases in this order.
pub fn expect_told(scenario: Str, seed: Int, phrases: [Str]) {
  transcript = transcript_of(scenario, seed)
  var rest = transcript[..]
  for phrase in phrases {
    rest = rest.cut_text(phrase).1 else panic("no \"{phrase}\" in its place in:\n{transcript}")
  }
}

// Plays the steps that the transcript shows, and expects exactly that transcript. It leaves out the
// election that follows its first line, which has to be as `openings` gives it.
pub fn expect_transcript(expected: Str) {
  scenario = expected.lines().filter_map(line => line.strip_prefix("> ")).join("\n")
  (heading, some(rest)) = expected.cut('\n') else panic("a transcript has a step")
  from_opening = openings.cut_text("{heading}\n").1 else panic("`openings` has no \"{heading}\"")
  expect transcript_of(scenario) == "{heading}\n{from_opening.cut('>').0}{rest}\n"
}

// How each of these clusters begins, with the default seed.
const openings = """
  > cluster v2
     0.35s  n1 leads term 1
     0.35s  #2 n1 declares format 1-2, overflow 1-2
  > cluster v2 v2
     0.20s  n1 leads term 1
     0.22s  #2 n1 declares format 1-2, overflow 1-2
     0.24s  #3 n2 declares format 1-2, overflow 1-2
  > cluster v2 v2 v1
     0.19s  n1 leads term 1
     0.21s  #2 n1 declares format 1-2, overflow 1-2
     0.23s  #3 n2 declares format 1-2, overflow 1-2
     0.23s  #4 n3 declares format 1, overflow 1
  > cluster v2 v2 v2
     0.19s  n1 leads term 1
     0.21s  #2 n1 declares format 1-2, overflow 1-2
     0.23s  #3 n2 declares format 1-2, overflow 1-2
     0.23s  #4 n3 declares format 1-2, overflow 1-2
  > cluster v3 v3 v3
     0.19s  n1 leads term 1
     0.21s  #2 n1 declares format 1-3, overflow 1-2
     0.23s  #3 n2 declares format 1-3, overflow 1-2
     0.23s  #4 n3 declares format 1-3, overflow 1-2
  > cluster v2 v2 v2 v2 v1
     0.19s  n4 leads term 1
     0.21s  #2 n4 declares format 1-2, overflow 1-2
     0.23s  #3 n1 declares format 1-2, overflow 1-2
     0.23s  #4 n2 declares format 1-2, overflow 1-2
     0.23s  #5 n3 declares format 1-2, overflow 1-2
     0.23s  #6 n5 declares format 1, overflow 1
  > cluster v2 v2 v2 v2 v2
     0.19s  n4 leads term 1
     0.21s  #2 n4 declares format 1-2, overflow 1-2
     0.23s  #3 n1 declares format 1-2, overflow 1-2
     0.23s  #4 n2 declares format 1-2, overflow 1-2
     0.23s  #5 n3 declares format 1-2, overflow 1-2
     0.23s  #6 n5 declares format 1-2, overflow 1-2

  """

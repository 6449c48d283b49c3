const every_step = """
  cluster v1 v2 v3
  install n1 v2
  force n3 v4 &
  join n4 v2
  remove n4
  crash n2
  start n2
  elect n1
  partition n1 n3
  heal
  status
  network lossy
  wait 30ms
  activate format 3
  downgrade overflow 1 &
  put a 65535
  add a 0
  delete a
  convert 1
  convert 2 a
  """

test "every step reads back as it's written" { expect "{parse(every_step)}" == every_step }

test "comments, blank lines and extra spaces are ignored" {
  scenario = parse("# A test\n\n cluster  v4 v2 # two nodes\r\n\tcrash n2 &\nwait 2s\n")
  expect scenario.levels == Levels { format: 2, overflow: 2 }
  expect scenario.lines == [Line { step: :crash(1), is_hurried: true }, Line { step: :wait(200) }]
}

fn problem_in(line: Str) -> Problem? {
  _ = parse("cluster v1 v1\n\n{line}") catch mistake {
    expect mistake.line_number == 3
    return mistake.problem
  }

  none
}

test "each mistake is named, with its line" {
  expect parse(each("", "cluster", "heal")) fails Mistake { line_number: 1, problem: :no_cluster }
  expect parse("cluster v1 v4") fails Mistake { line_number: 1, problem: :no_common_level }
  expect problem_in(each("&", "put a", "heal n1", "partition", "cluster v1")) == :unknown_step
  expect problem_in("crash {each("n0", "n3", "1", "n99999999999999999999")}") == :bad_node
}

test "each kind of word has its own range" {
  expect problem_in("force n1 v5") == :bad_release
  expect problem_in("activate speed 2") == :bad_feature
  expect problem_in("network fine") == :bad_weather
  expect problem_in(each("activate format 0", "convert 4")) == :bad_level
  expect problem_in(each("put a 65536", "add a -1")) == :bad_value
  expect problem_in("wait {each("5", "15ms", "-1s", "1.5s", "70000000000000000s")}") == :bad_time
}

test "a damaged scenario is refused, or else reads back the same" (position: u16, byte: u8) {
  var bytes = copy every_step.bytes
  bytes[Int(position) % bytes.size] = byte
  scenario = parse(bytes.utf8_lossy()) catch _ { return }
  expect parse("{scenario}") == scenario
}

test "a joiner takes a used name or the next, and has none until then" {
  expect problem_in("join {each("n4", "n0", "3")} v1") == :bad_joiner
  expect problem_in("join {each("n1", "n2", "n3")} v1") is none
  expect problem_in("{each("remove", "crash", "partition n1")} n3") == :bad_node
  expect problem_in("join n3 v5") == :bad_release
  expect problem_in(each("join n3", "remove")) == :unknown_step
  expect parse("cluster v1\njoin n2 v4\njoin n3 v1 &\nremove n2\ncrash n3").lines.size == 4
}

test "a name that joins again doesn't use up another" {
  expect parse(
    "cluster v1\njoin n2 v1\njoin n2 v1\njoin n1 v1\n{each("join n4 v1", "crash n3")}"
  ) fails Mistake { line_number: 5, .. }
}

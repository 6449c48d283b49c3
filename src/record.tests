test "each format stores a number in its own way" {
  expect Record(258, 1).form == :digits("258")
  expect Record(258, 2).form == :binary(1, 2)
  expect Record(258, 3).form == :checked(1, 2, 3)
}

test "every value reads back from every format" {
  for format in 1..=3 {
    for value in 0..=max_value { expect Record(value, format).value() == value }
  }
}

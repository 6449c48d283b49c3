test "a release supports a span of levels, and none on either side of it" {
  expect Release.v2.support.covers(Levels { format: 2, overflow: 1 })
  expect not Release.v2.support.covers(Levels { format: 3, overflow: 1 })
  expect not Release.v4.support.covers(Levels { format: 2, overflow: 1 })
}

test "a cluster starts at the lowest levels that its members share" {
  expect lowest_common_levels([:v3, :v1]) == Levels { format: 1, overflow: 1 }
  expect lowest_common_levels([:v2, :v4]) == Levels { format: 2, overflow: 2 }
  expect lowest_common_levels([:v1, :v4]) is none
}

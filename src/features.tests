test "a release supports a span of levels, and none on either side of it" {
  expect Release.v2.support.covers(Levels { format: 2, overflow: 1 })
  expect not Release.v2.support.covers(Levels { format: 3, overflow: 1 })
  expect not Release.v4.support.covers(Levels { format: 2, overflow: 1 })
}

test "a cluster starts at the lowest levels that its members share" {
  expect lowest_common_levels([:v3, :v1]) == Levels { format: 1, overflow: 1 }
  expect lowest_common_levels([:v2, :v4]) == Levels { format: 2, overflow: 2 }
  expect lowest_common_levels([:v1, :v4]) is none
}

// A release that includes the running one is installed at once, even if the cluster has no leader.
test "a release includes just those whose every level it supports" {
  included =
    Release.all.map(new => Release.all.filter(running => new.support.includes(running.support)))
  expect included == [[:v1], [:v1, :v2], [:v1, :v2, :v3, :v4], [:v4]]
}

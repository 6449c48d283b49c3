// Features, their levels, and which of those levels each release of the server supports.

pub table Feature | summary: Str {
  format          | "how records are stored: 1 as digits, 2 in binary, 3 in binary with a check byte"
  overflow        | "what `add` does past 65535: 1 wraps around, 2 stays at 65535"
}

pub type Level = Int where 1 <= it <= 3

// A level for each feature, such as those in force at one position of the log.
pub data Levels { format: Level = 1, overflow: Level = 1 }

pub fn Levels.level(self, feature: Feature) -> Level {
  match feature {
    :format => @format
    :overflow => @overflow
  }
}

pub fn Levels.changed(self, feature: Feature, level: Level) -> Levels {
  claim every other: Feature {
    result.level(other) == if other == feature { level } else { @level(other) }
  }

  match feature {
    :format => Levels { ..self, format: level }
    :overflow => Levels { ..self, overflow: level }
  }
}

Levels is Shown {
  fn text(self) -> Text { "format {@format}, overflow {@overflow}" }
}

pub data Span { low: Level, high: Level }

Span is Shown {
  fn text(self) -> Text {
    if @low == @high { "{@low}" } else { "{@low}-{@high}" }
  }
}

// The levels that some software can run under. It can also read records in any older format.
pub data Support { format: Span, overflow: Span }

pub fn Support.span(self, feature: Feature) -> Span {
  match feature {
    :format => @format
    :overflow => @overflow
  }
}

pub fn Support.allows(self, feature: Feature, level: Level) -> Bool {
  claim result == (@span(feature).low <= level and level <= @span(feature).high)

  span = @span(feature)
  span.low <= level <= span.high
}

pub fn Support.covers(self, levels: Levels) -> Bool {
  claim result == (@allows(:format, levels.format) and @allows(:overflow, levels.overflow))

  Feature.all.all(feature => @allows(feature, levels.level(feature)))
}

// Whether this supports every level that `other` does.
pub fn Support.includes(self, other: Support) -> Bool {
  claim if result {
    every levels: Levels { not other.covers(levels) or @covers(levels) }
  }

  // It's false only if a level is really missing, so an upgrade never has to wait.
  claim result
    or not @covers(Levels { format: other.format.low, overflow: other.overflow.low })
    or not @covers(Levels { format: other.format.high, overflow: other.overflow.high })

  Feature.all.all(feature => {
    @span(feature).low <= other.span(feature).low
      and other.span(feature).high <= @span(feature).high
  })
}

Support is Shown {
  fn text(self) -> Text { "format {@format}, overflow {@overflow}" }
}

pub table Release | support: Support {
  v1              | Support { format: Span { low: 1, high: 1 }, overflow: Span { low: 1, high: 1 } }
  v2              | Support { format: Span { low: 1, high: 2 }, overflow: Span { low: 1, high: 2 } }
  v3              | Support { format: Span { low: 1, high: 3 }, overflow: Span { low: 1, high: 2 } }
  v4              | Support { format: Span { low: 2, high: 3 }, overflow: Span { low: 2, high: 2 } }
}

// The levels that a new cluster starts at: the lowest that all of its members support, if any.
pub fn lowest_common_levels(releases: [Release]) -> Levels? {
  claim if result is some(levels) { releases.all(release => release.support.covers(levels)) }
  claim every other: Levels {
    if not releases.is_empty() and releases.all(release => release.support.covers(other)) {
      result is some(levels) and levels.format <= other.format and levels.overflow <= other.overflow
    }
  }

  levels = Levels {
    format: try releases.map(release => release.support.format.low).max(),
    overflow: try releases.map(release => release.support.overflow.low).max(),
  }

  if releases.all(release => release.support.covers(levels)) { levels } else { none }
}

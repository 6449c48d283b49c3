// The levels and the members at each position of a log, and how far each release can run it. A node
// asks about these at every tick, when its log may be far ahead of its store, so it mustn't have to
// search for them.
import ./command { Command, Lives, Member }
import ./features { Levels, Release }
import ./meaning { life_after, members_after }
import ./store { Position, Store }

// What's in force at one position.
pub data Stage { levels: Levels, members: List<Member>, lives: Lives }

pub fn Stage.of(store: Store) -> Stage {
  Stage { levels: store.levels, members: store.members, lives: store.lives }
}

pub spec fn Stage.is_that_of(self, store: Store) -> Bool {
  @levels == store.levels
    and @members == store.members
    and every member: Int { @lives.get(member) == store.lives.get(member) }
}

pub spec fn Stage.leads_to(self, command: Command, next: Stage) -> Bool {
  next.levels == command.levels_after(@levels)
    and next.members == members_after(command, @members)
    and every member: Int {
      next.lives.get(member) == life_after(command, member, @lives.get(member))
    }
}

// Most entries change none of it, and share the stage before them.
fn stage_after(stage: Frozen<Stage>, command: Command) -> Frozen<Stage> {
  claim stage.value.leads_to(command, result.value)

  levels = command.levels_after(stage.levels)
  if levels == stage.levels and not command.changes_members() { return stage }

  var next = Stage { ..stage.value, levels }
  command.change_members(edit next.members)
  command.change_lives(edit next.lives)
  Frozen.of(next)
}

pub type Outline {
  pub readonly stages: List<Frozen<Stage>>,  // By position, from 0.
  pub readonly start: Position = 0,          // Where the store is.
  ends: List<Position>,                      // By release. See `is_end`.
}
  claim @start < @stages.size and @ends.size == Release.all.size
  claim every release: Release { is_end(@stages, @start, release, @ends[Int(release)]) }

// Whether this is the first position from `start` whose levels the release doesn't support, or else
// the one after the last.
spec fn is_end(stages: [Frozen<Stage>], start: Int, release: Release, end: Int) -> Bool {
  start <= end <= stages.size
    and (every position in start..end { release.support.covers(stages[position].levels) })
    and (end == stages.size or not release.support.covers(stages[end].levels))
}

// Whether the release supports the levels from `start` up to `end`, where there are any.
spec fn is_clear(stages: [Frozen<Stage>], start: Int, release: Release, end: Int) -> Bool {
  every position in start..min(end, stages.size) { release.support.covers(stages[position].levels) }
}

// Each end moves on from where it was, so that a position is looked at only once for each release.
fn move_on(edit ends: List<Position>, stages: [Frozen<Stage>], start: Position) {
  proved require start < stages.size and ends.size == Release.all.size
  proved require every release: Release { is_clear(stages, start, release, ends[Int(release)]) }
  claim ends.size == Release.all.size
  claim every release: Release { is_end(stages, start, release, ends[Int(release)]) }

  for index, release in Release.all { ends[index] = end_from(stages, start, release, ends[index]) }
}

fn end_from(
  stages: [Frozen<Stage>],
  start: Position,
  release: Release,
  known: Position,
) -> Position {
  proved require start < stages.size and is_clear(stages, start, release, known)
  claim is_end(stages, start, release, result)

  var end = known.clamp(start, stages.size)
  while end < stages.size and release.support.covers(stages[end].levels) { end += 1 }

  end
}

pub fn Outline.new(store: Store) -> Outline {
  stages: List<Frozen<Stage>> = [Frozen.of(Stage.of(store))]
  var ends = List.filled(Release.all.size, Position(0))
  move_on(edit ends, stages, 0)
  Outline { stages, ends }
}

pub fn Outline.last(self) -> read Stage { @stages[@stages.size - 1].value }

// The first position from the start whose levels this release doesn't support.
pub fn Outline.first_beyond(self, release: Release) -> Position? {
  end = @ends[Int(release)]
  if end < @stages.size { end } else { none }
}

pub fn Outline.push(edit self, command: Command) {
  @stages.push(stage_after(@stages[@stages.size - 1], command))
  move_on(edit @ends, @stages, @start)
}

pub fn Outline.forget_after(edit self, position: Position) {
  proved require position >= @start

  @stages.truncate(position + 1)
  move_on(edit @ends, @stages, @start)
}

pub fn Outline.start_at(edit self, position: Position) {
  proved require @start <= position < @stages.size

  @start = position
  move_on(edit @ends, @stages, @start)
}

// Watches the nodes from outside, and notes what's worth telling. No node ever reads from it.
import ./command { Command, Member }
import ./features { Feature, Level, Levels, Release }
import ./network { Time }
import ./node { Giver, Node, Verdict }
import ./record { Record }
import ./replica { Entry, Obstacle, Term }
import ./store { Position, Recorded, Refusal, Store }

pub type Event =
  | elected(member: Member, term: Term)
  | resigned(Member)
  | retired(Member)
  | committed(position: Position, command: Command, effect: Effect)
  | refused(leader: Member, command: Command, refusal: Refusal, in_force: Levels)
  | unsent(command: Command, standstill: Standstill)
  | lost(Request)
  | undecided(Request)
  | stopped(member: Member, release: Release, obstacle: Obstacle)
  | resumed(member: Member, position: Position, copied_from: Giver?)
  | settled(member: Member, verdict: Verdict)
  | still_planned(member: Member, release: Release)

// What may be keeping a cluster from electing a leader.
pub data Standstill {
  down: List<Member> = [],
  cut_off: List<Member> = [],
  stopped: List<Member> = [],
  // These haven't stopped, but can't vote for the latest log.
  // The rest are up and haven't stopped. Each is in the first of these that fits it.
  lacking_latest_levels: List<Member> = [],    // The levels that the latest log ends in.
  lacking_levels_in_force: List<Member> = [],  // The levels that are committed.
}

// What a committed entry did.
pub type Effect =
  | nothing
  | changed_level(feature: Feature, from: Level, to: Level, consents: List<(Member, Recorded?)>)
  | changed_members(members: List<Member>)
  | wrote(record: Record, levels: Levels)
  | converted(count: Size)

// A command that a leader has appended.
pub data Request { position: Position, entry: Entry }

// A node as it was last seen, or last told of.
type Seen { led_term: Term = 0, is_stopped: Bool = false, copied_at: Position = 0 }

pub type Observer {
  pub readonly log: List<Entry> = [],          // All that any node has committed.
  pub readonly store: Store,                   // What that adds up to.
  pub readonly last_led: Term = 0,             // The latest term that any node has led.
  waiting: Map<Term, Deque<Request>> = Map(),  // Each term's are in order of position.
  seen: List<Seen>,
  events: List<(Time, Event)> = [],
}

pub fn Observer.new(store: Store) -> Observer {
  Observer { store, seen: List.filled(store.declarations.size, Seen {}) }
}

pub fn Observer.note_new_node(edit self) { @seen.push(Seen {}) }

pub fn Observer.note_wiped(edit self, member: Member) { @seen[member] = Seen {} }

pub fn Observer.note(edit self, now: Time, take event: Event) { @events.push((now, event)) }

pub fn Observer.take_events(edit self) -> List<(Time, Event)> { replace(edit @events, []) }

pub fn Observer.follow(edit self, take request: Request) {
  term = request.entry.term
  @waiting.get_or_insert(term, Deque()).push_back(request)
}

// Notes the requests whose fate is still open.
pub fn Observer.finish(edit self, now: Time) {
  for _, requests in replace(edit @waiting, Map()) {
    for request in requests { @note(now, :undecided(request)) }
  }
}

pub fn Observer.look(edit self, now: Time, node: Node) {
  before = @seen[node.id]
  if node.is_leader() and node.term > before.led_term {
    @seen[node.id].led_term = node.term
    @last_led = max(@last_led, node.term)
    @note(now, :elected(node.id, node.term))
  }

  replica = node.replica
  if replica.committed > @log.size {
    for entry in replica.log[@log.size..replica.committed] { @commit(now, entry) }
    @settle_requests(now)
  }

  obstacle = node.obstacle()
  if obstacle is some(found)
      and not before.is_stopped
      and @store.members.has(node.id)
      and node.is_stranded() {
    @seen[node.id].is_stopped = true
    @note(now, :stopped(node.id, replica.release, found))
  }

  if obstacle is none and before.is_stopped and @store.members.has(node.id) {
    @seen[node.id].is_stopped = false
    if replica.copied_at > before.copied_at {
      @note(now, :resumed(node.id, replica.copied_at, node.giver))
    } else {
      @note(now, :resumed(node.id, replica.store.position, none))
    }
  }

  @seen[node.id].copied_at = replica.copied_at
}

fn Observer.commit(edit self, now: Time, entry: Entry) {
  effect = apply(edit @store, entry.command)
  @log.push(entry)
  @note(now, :committed(@log.size, entry.command, effect))
}

fn apply(edit store: Store, command: Command) -> Effect {
  levels = store.levels
  convertible = match command {
    :convert(format, none) => store.records.count((_, record) => record.format() > format)
    :convert(format, some(key)) => if store.records.get(key) is some(record)
        and record.format() > format {
      1
    } else {
      0
    }
    else => 0
  }

  store.apply(command)  // allow(slow-guard): it only loops for a change of level
  match command {
    :open_term | :declare(_, _) | :delete(_) => :nothing
    :join(_, _, _) | :remove(_) => :changed_members(store.members)
    :activate(feature, level) | :downgrade(feature, level) => {
      consents = store.members.map(member => (member, store.declarations[member]))
      :changed_level(feature, levels.level(feature), level, consents)
    }
    :put(key, _) | :add(key, _) => :wrote(store.records[key], levels)
    :convert(_, _) => :converted(convertible)
  }
}

// Terms never fall along a log, so once a later one has committed, a term's requests are all
// decided.
fn Observer.settle_requests(edit self, now: Time) {
  last_term = @log[@log.size - 1].term
  for term, edit requests in @waiting {
    while requests.first() is some(first) and (first.position <= @log.size or term < last_term) {
      if @log.get(first.position - 1)?.term != term { @events.push((now, :lost(first))) }
      _ = requests.pop_front()
    }
  }

  @waiting.retain((_, requests) => not requests.is_empty())
}

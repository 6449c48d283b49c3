// Runs several nodes on the simulated network, a tick at a time. Whatever runs them fails with a
// Violation as soon as the audit sees a rule broken.
import random
import ./audit { Audit }
import ./command { Command, Life, Member }
import ./features { Levels, Release }
import ./message { Message }
import ./network { Network, Time }
import ./node { Node }
import ./observer { Event, Observer, Request, Standstill }
import ./replica { Entry }
import ./step { Step }
import ./store { Store }

// How long a request waits for there to be a leader.
const leader_wait_ticks = 200

// A node that has waited long enough stands for election on one tick in this many.
const ticks_per_turn = 10

pub type Cluster {
  pub readonly nodes: List<Node>,
  pub readonly down: Set<Member> = Set(),
  pub readonly now: Time = 0,
  pub readonly observer: Observer,
  pub readonly network: Network,
  first_store: Store,  // What every node starts from, whenever that is.
  audit: Audit,
  rng: random.Rng,
}

pub fn Cluster.new(releases: [Release], levels: Levels, seed: Int) -> Cluster {
  store = Store(releases.size, levels)
  Cluster {
    nodes: List.filled_by(releases.size, member => Node(member, releases[member], store)),
    observer: Observer(store),
    first_store: store,
    audit: Audit(releases.size, levels),
    network: Network(random.stream(seed, 0)),
    rng: random.stream(seed, 1),
  }
}

// A leader that has been cut off may not know yet that it's been replaced. It gets no requests,
// even if no other node leads now. It would judge them by a log that's out of date, and might have
// a member wiped that it doesn't know has joined.
pub fn Cluster.leader(self) -> Member? {
  @nodes.find_where(node => node.is_leader() and node.term == @observer.last_led)
}

pub fn Cluster.perform(edit self, step: Step) {
  claim before Node.propose(asked, _) { Audit.check_asked(leader: asked) returned _ }

  match step {
    :request(command) => @request(command)
    :join(member, release) => @join(member, release)
    :install(member, release) => {
      @nodes[member].install(release)
      if not @down.has(member) { @finish_turn(member, []) }
    }
    :force(member, release) => {
      @nodes[member].force(release)
      @audit.note_forced(member)
      if not @down.has(member) { @start(member) }
    }
    :crash(member) => {
      @nodes[member].restart()
      @down.add(member)
    }
    :start(member) => @start(member)
    :elect(member) => if not @down.has(member) {
      ballots = @nodes[member].stand()
      @finish_turn(member, ballots)
    }
    :partition(members) => {
      is_everyone = Set.of(members).size == @nodes.size
      @network.partition(if is_everyone { [] } else { members })
    }
    :heal => @network.partition([])
    :network(weather) => @network.set_weather(weather)
    :wait(ticks) => for _ in 0..ticks { @tick() }
    :status => {}
  }
}

// Ends the run, and notes what's left open.
pub fn Cluster.finish(edit self) {
  claim if succeeds { Audit.finish returned _ }

  @audit.finish(@nodes)
  @observer.finish(@now)
  for node in @nodes {
    if node.plan is some(release) { @observer.note(@now, :still_planned(node.id, release)) }
  }
}

pub fn Cluster.take_events(edit self) -> List<(Time, Event)> { @observer.take_events() }

fn Cluster.start(edit self, member: Member) {
  @down.swap_remove(member)
  @nodes[member].catch_up()
  @inspect(member, [])
}

// A new name is used up whatever comes of the request. A node that has the name already is left
// alone until a leader accepts it.
fn Cluster.join(edit self, member: Member, release: Release) {
  require member <= @nodes.size

  if member < @nodes.size {
    return @request(:join(member, release, @nodes[member].life + 1))
  }

  @nodes.push(Node(member, release, @first_store))
  @audit.note_new_node()
  @observer.note_new_node()
  @request(:join(member, release, 0))
}

fn Cluster.wipe(edit self, member: Member, release: Release, life: Life) {
  @audit.note_wiped(@nodes[member])
  @observer.note_wiped(member)
  @nodes[member] = Node(member, release, @first_store, life)
  @down.swap_remove(member)
  @network.reconnect(member)
}

fn Cluster.request(edit self, command: Command) {
  leader = @wait_for_leader(command) else {
    @observer.note(@now, :unsent(command, @standstill()))
    return
  }

  @audit.check_asked(@nodes[leader])
  position = @nodes[leader].propose(command) catch refusal {
    @observer.note(@now, :refused(leader, command, refusal, @observer.store.levels))
    return
  }

  // A used name joins in its next life, which begins only now. A new name's has begun already.
  if command is :join(member, release, life) and life > @nodes[member].life {
    @wipe(member, release, life)
  }

  @observer.follow(Request { position, entry: Entry { term: @nodes[leader].term, command } })
  @finish_turn(leader, [])
}

fn Cluster.wait_for_leader(edit self, command: Command) -> Member? {
  deadline = @now + leader_wait_ticks
  loop {
    if @leader() is some(leader) and @nodes[leader].is_ready_for(command) { return leader }
    if @now >= deadline { return none }
    @tick()
  }
}

fn Cluster.standstill(self) -> Standstill {
  committed = @observer.store.members
  holder = committed.max_by(
    id => (@nodes[id].replica.last_term(), @nodes[id].replica.log.size)
  ) else {
    panic("a cluster has a member")
  }

  // While a change is undecided, an election may need the old members or the new ones.
  latest = @nodes[holder]
  members = Set.of(committed + latest.members()).keys().sorted()
  cut_off = members.filter(id => @network.cut_off.has(id))
  latest_levels = latest.replica.levels_after(latest.replica.log.size)
  var standstill = Standstill { cut_off: if cut_off == members { [] } else { cut_off } }
  for id in members {
    node = @nodes[id]
    if @down.has(node.id) {
      standstill.down.push(node.id)
    } else if node.is_stranded() {
      standstill.stopped.push(node.id)
    } else if not node.replica.release.support.covers(latest_levels) {
      standstill.lacking_latest_levels.push(node.id)
    } else if not node.replica.release.support.covers(@observer.store.levels) {
      standstill.lacking_levels_in_force.push(node.id)
    }
  }

  standstill
}

fn Cluster.tick(edit self) {
  @now += 1
  for message in @network.arrivals(@now) {
    if not @down.has(message.to.member()) { @deliver(message) }
  }

  for member in 0..@nodes.size {
    if not @down.has(member) { @tick_node(member) }
  }
}

fn Cluster.deliver(edit self, message: Message) {
  claim after Node.receive returned _ { Cluster.finish_turn(member: message.to.member()) called }

  member = message.to.member()
  reply = @nodes[member].receive(message)
  @finish_turn(member, if reply is some(sent) { [sent] } else { [] })
}

fn Cluster.tick_node(edit self, member: Member) {
  claim after Node.tick returned _ { Cluster.finish_turn(member: member) called }

  if @nodes[member].take_put_off() is some(ballot) { @deliver(ballot) }
  was_leader = @nodes[member].is_leader()
  sent = @nodes[member].tick(@rng.below(ticks_per_turn) == 0, @nodes.size)
  if was_leader and not @nodes[member].is_leader() { @observer.note(@now, :resigned(member)) }
  @finish_turn(member, sent)
}

// This follows each thing that a running node does.
fn Cluster.finish_turn(edit self, member: Member, take sent: List<Message>) {
  claim if succeeds {
    Cluster.inspect(member: member, sent: old sent) returned _ and Cluster.inspect never failed
  }

  claim after Node.settle_plan returned some(_) { Cluster.inspect(member: member) called }

  @inspect(member, sent)
  for message in take sent { @network.send(message, @now) }
  if @nodes[member].retire() { @observer.note(@now, :retired(member)) }
  if @nodes[member].settle_plan() is some(verdict) {
    @observer.note(@now, :settled(member, verdict))
    @inspect(member, [])
  }
}

fn Cluster.inspect(edit self, member: Member, sent: [Message]) {
  claim if succeeds { Audit.check(member: member, sent: sent) returned _ }

  @audit.check(@nodes, member, sent)
  @observer.look(@now, @nodes[member])
}

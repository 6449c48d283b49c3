// Checks the rules of NOTES.md across the whole cluster, after each thing that a node does.
import ./command { Command, Identity, Member, name }
import ./features { Levels }
import ./message { Message }
import ./model { Cell, Model }
import ./node { Node }
import ./replica { Entry, Replica, Term }
import ./store { Position, Store }

pub table Rule | broken: Str {
  consent      | "changed a level without every member's consent"
  readable     | "downgraded while a record needed the higher level"
  same_meaning | "has a store that isn't what the log adds up to"
  stops        | "voted, led or applied under levels that it doesn't support"
  one_log      | "lost or contradicted a committed entry, or committed one without a majority"
  one_leader   | "leads a term that another node has led"
  not_replaced | "was given a request, though another node has led a later term"
  not_wiped    | "was wiped, though it's a member"
  keeps_going  | "stopped, though its release was never forced"
}

pub data Violation { member: Member, rule: Rule }

pub Violation is Shown {
  fn text(self) -> Text { "{name(@member)} {@rule.broken}" }
}

// How far a node has been checked.
type Checked { model: Model, committed: Position = 0, was_forced: Bool = false }

pub type Audit {
  log: List<Entry> = [],  // All that any node has committed.
  first: Model,           // What every node starts from.
  latest: Model,          // What `log` adds up to.
  leaders: Map<Term, Identity> = Map(),
  last_led: Term = 0,  // The latest of those terms.
  checked: List<Checked>,
}

pub fn Audit.new(member_count: Size, levels: Levels) -> Audit {
  members = Set.of(List.filled_by(member_count, member => Member(member)))
  model = Model { format: levels.format, overflow: levels.overflow, members }
  Audit { first: model, latest: model, checked: List.filled(member_count, Checked { model }) }
}

pub fn Audit.note_new_node(edit self) { @checked.push(Checked { model: @first }) }

// Checks a node for the last time, and then forgets all about it.
pub fn Audit.note_wiped(edit self, node: Node) {
  @check_whole(node.id, node.replica)
  @checked[node.id] = Checked { model: @first }
}

pub fn Audit.note_forced(edit self, member: Member) { @checked[member].was_forced = true }

// Checks a node that has just acted, and the messages that it sent.
pub fn Audit.check(edit self, nodes: [Node], member: Member, sent: [Message]) {
  {
    @check_commits(nodes, member)
    @check_life(nodes[member])
    @check_applied(nodes[member])
    @check_role(nodes[member], sent)
  } catch rule {
    fail Violation { member, rule }
  }
}

// Checks a leader that's about to accept or refuse a request.
pub fn Audit.check_asked(self, leader: Node) {
  if leader.term < @last_led { fail Violation { member: leader.id, rule: :not_replaced } }
}

pub fn Audit.finish(self, nodes: [Node]) {
  for member, node in nodes { @check_whole(member, node.replica) }
}

// Checks what would be too slow to check at every turn.
fn Audit.check_whole(self, member: Member, replica: Replica) {
  if replica.log[..replica.committed] != @log[..replica.committed] {
    fail Violation { member, rule: :one_log }
  }

  if not is_same_store(replica.store, @checked[member].model) {
    fail Violation { member, rule: :same_meaning }
  }
}

fn Audit.check_commits(edit self, nodes: [Node], member: Member) {
  replica = nodes[member].replica
  if replica.committed < @checked[member].committed { fail Rule.one_log }

  known = @log.size
  for index in @checked[member].committed..replica.committed {
    if index == @log.size { @commit(replica.log[index]) }
    if replica.log[index] != @log[index] { fail Rule.one_log }
  }

  // What commits together with a change of members needs a majority of the new ones.
  for index in known..@log.size {
    holders = @latest.members.count(holder => nodes[holder].replica.log.get(index) == @log[index])
    if holders * 2 <= @latest.members.size { fail Rule.one_log }
  }

  @checked[member].committed = replica.committed
}

fn Audit.commit(edit self, entry: Entry) {
  if entry.command is :activate(feature, level) | :downgrade(feature, level) {
    for member in @latest.members {
      if not @latest.has_consent(member, feature, level) { fail Rule.consent }
    }

    if feature == :format and @latest.cells.any((_, cell) => cell.format > level) {
      fail Rule.readable
    }
  }

  @latest.play(entry.command)
  @log.push(entry)
}

fn Audit.check_life(self, node: Node) {
  if node.life > 0 and @latest.members.has(node.id) and @latest.lives.get(node.id) != node.life {
    fail Rule.not_wiped
  }
}

fn Audit.check_applied(edit self, node: Node) {
  replica = node.replica
  store = replica.store
  edit model = @checked[node.id].model
  if store.position < model.position { fail Rule.one_log }

  entries = @log[model.position..store.position]
  has_taken_copy = replica.copied_at > model.position
  for entry in entries {
    could_run = model.can_run_on(replica.release.support)
    model.play(entry.command)
    can_run = model.can_run_on(replica.release.support)
    if model.position > replica.copied_at and not (could_run and can_run) { fail Rule.stops }
  }

  is_same = (store.levels.format, store.levels.overflow) == (model.format, model.overflow)
    and if has_taken_copy {
      is_same_store(store, model)
    } else {
      entries.all(entry => has_same_effect(store, model, entry.command))
    }

  if not is_same { fail Rule.same_meaning }
}

fn Audit.check_role(edit self, node: Node, sent: [Message]) {
  if node.is_leader() {
    if @leaders.get_or_insert(node.term, node.identity()) != node.identity() {
      fail Rule.one_leader
    }

    @last_led = max(@last_led, node.term)
  }

  checked = @checked[node.id]
  is_up_to_date = checked.model.position == checked.committed
  can_run = is_up_to_date and checked.model.can_run_on(node.replica.release.support)

  // The model has only what's committed, and a node can stop at a later entry too.
  if can_run and node.obstacle() is none { return }

  if not checked.was_forced and not @is_catching_up(node) { fail Rule.keeps_going }
  if node.is_leader() or sent.any(message => message.body is not :receipt(_) | :plea(_)) {
    fail Rule.stops
  }
}

// A joiner needn't be able to run what came before its time, but as a member it has to support
// what's in force.
fn Audit.is_catching_up(self, node: Node) -> Bool {
  (node.life > 0 or not @first.members.has(node.id))
    and @checked[node.id].model.lives.get(node.id) != node.life
    and (not @latest.members.has(node.id) or @latest.can_run_on(node.replica.release.support))
}

// Compares just the records or the members that this command could have changed.
fn has_same_effect(store: Store, model: Model, command: Command) -> Bool {
  match command {
    :put(key, _) | :add(key, _) | :delete(key) | :convert(_, some(key)) =>
      has_same_record(store, model, key)
    :convert(_, none) => has_same_records(store, model)
    :join(_, _, _) | :remove(_) => has_same_members(store, model)
    :open_term | :declare(_, _) | :activate(_, _) | :downgrade(_, _) => true
  }
}

fn is_same_store(store: Store, model: Model) -> Bool {
  for member, recorded in store.declarations {
    if recorded?.declaration != model.declarations.get(member) { return false }
    if store.lives.get(member) != (model.lives.get(member) else 0) { return false }
  }

  has_same_members(store, model) and has_same_records(store, model)
}

fn has_same_members(store: Store, model: Model) -> Bool {
  store.members == model.members.keys().sorted()
}

fn has_same_records(store: Store, model: Model) -> Bool {
  store.records.size == model.cells.size
    and model.cells.all((key, _) => has_same_record(store, model, key))
}

fn has_same_record(store: Store, model: Model, key: Str) -> Bool {
  record = store.records.get(key) else return not model.cells.has(key)
  model.cells.get(key) == Cell { value: record.value(), format: record.format() }
}

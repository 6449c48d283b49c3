// Checks that, on a calm network, no member stays stopped while it can reach a running node whose
// store would let it resume. It must not ask a node whether it would give or take a copy.
import ./cluster { Cluster }
import ./command { Member, name }
import ./network { Time }
import ./node { Node }
import ./replica { Replica }
import ./store { Position }

pub data Stall { member: Member, position: Position, giver: Member }

pub Stall is Shown {
  fn text(self) -> Text {
    "{name(@member)} stayed stopped at #{@position}, with {name(@giver)}'s store in reach"
  }
}

// How long a node may take to get a copy. It may have to ask each node in turn.
pub fn grace_ticks(node_count: Size) -> Time { 200 + 2 * node_count }

pub type Watchdog {
  // When each node was first seen stopped at that position, with a copy in reach ever since.
  waiting: Map<(Member, Position), Time> = Map(),
  pub readonly first_stall: Stall? = none,
}

pub fn Watchdog.new() -> Watchdog { Watchdog {} }

// Call this between each step and the next, since any of them may put a copy out of reach.
pub fn Watchdog.look(edit self, cluster: Cluster) {
  earlier = replace(edit @waiting, Map())
  if cluster.network.weather != :calm { return }

  for member in cluster.observer.store.members {
    node = cluster.nodes[member]
    if cluster.down.has(node.id) { continue }
    position = node.obstacle()?.position else continue
    giver = find_giver(cluster, node, position) else continue
    since = earlier.get((node.id, position)) else cluster.now
    @waiting[(node.id, position)] = since
    if @first_stall is none and cluster.now - since >= grace_ticks(cluster.nodes.size) {
      @first_stall = Stall { member: node.id, position, giver }
    }
  }
}

fn find_giver(cluster: Cluster, stopped: Node, position: Position) -> Member? {
  cluster.nodes.find_where(node => {
    not cluster.down.has(node.id)
      and cluster.network.cut_off.has(node.id) == cluster.network.cut_off.has(stopped.id)
      and node.replica.store.position >= position
      and stopped.replica.release.support.covers(node.replica.store.levels)
      and node.obstacle() is none
      and (cluster.observer.store.members.has(node.id)
        or not would_stop_again(node.replica, stopped.replica))
  })
}

// A node that isn't a member keeps the store that it left with. That's no help once the log has
// gone on to levels that would stop the taker again.
fn would_stop_again(giver: Replica, taker: Replica) -> Bool {
  giver.store.position <= taker.committed
    and not taker.release.support.covers(taker.levels_after(taker.committed))
}

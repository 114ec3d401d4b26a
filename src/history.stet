// Follows every block through a run, to learn where it waited and why it was lost. No node knows
// all of this. It keeps a block's details only until the block is settled.
import ./blocks { BlockId, Kind, NodeId, Priority, Tick }
import ./world { Happening }

pub type Cause = discarded_by(NodeId) | crash_of(NodeId) | owner_was_down | stranded_on(NodeId)

// Block numbers in rising order, as runs that include both ends.
pub data Numbers { runs: List<(Int, Int)> = [], count: Int = 0 }

// The stays that one computer's blocks made in one computer's memory.
pub data Waits { stays: Int = 0, total_ticks: Int = 0, longest: Int = 0 }

// The computers that a copy of a block has been through, or none if it went straight to disk.
pub type Route = List<NodeId>

// What became of one computer's blocks.
pub data Account {
  waits: Map<NodeId, Waits> = Map(),
  written: Map<Route, Numbers> = Map(),
  lost: Map<(Kind, Priority, Cause), Numbers> = Map(),
}

type Stay { host: NodeId, since: Tick }

// How a copy got to the last computer on its route, and when.
type Journey { route: Route, arrived_at: Tick }

type Trail {
  kind: Kind,
  priority: Priority,
  journeys: List<Journey> = [],  // of every copy that was ever stored
  stays: List<Stay> = [],        // one for each copy that's in a memory now
  mishap: Cause? = none,         // what last destroyed a copy
}

pub type History {
  pub readonly accounts: List<Account>,
  pub readonly last_settled_at: Tick = 0,
  trails: Map<BlockId, Trail> = Map(),
}

pub fn History.new(node_count: Size) -> History {
  History { accounts: List.filled(node_count, Account {}) }
}

pub fn History.add(edit self, happening: Happening) {
  Happening { now, node, change } = happening
  match change {
    :recorded(block) => @trails[block.id] = Trail { kind: block.kind, priority: block.priority }
    :missed(id) => @trails[id].mishap = :owner_was_down
    :crashed(wiped) => for id in wiped { @end_stay(id, node, now, :crash_of(node)) }
    :restarted | :acted(:sent(_)) => {}
    :acted(:released(id)) => @end_stay(id, node, now, none)
    :acted(:stored(block, from, sent_at)) => @begin_stay(block.id, from, sent_at, node, now)
    :acted(:discarded(block)) => @end_stay(block.id, node, now, :discarded_by(node))
    :acted(:wrote(block, from)) => @add_written(block.id, from, now)
    :acted(:gave_up(id, _)) => @add_lost(id, now)
  }
}

fn History.begin_stay(
  edit self,
  id: BlockId,
  from: NodeId,
  sent_at: Tick?,
  host: NodeId,
  now: Tick,
) {
  edit trail = @trails.get(id) else return  // A spare copy can outlast the block's trail.
  route = trail.route_to(from, sent_at else now) + [host]
  trail.journeys.push(Journey { route, arrived_at: now })
  trail.stays.push(Stay { host, since: now })
}

fn History.end_stay(edit self, id: BlockId, host: NodeId, now: Tick, mishap: Cause?) {
  edit trail = @trails.get(id) else return
  trail.mishap = mishap else trail.mishap

  // A new block that finds the memory full may be discarded with no stay.
  if trail.stays.find_where(stay => stay.host == host) is some(index) {
    @accounts[id.owner].add_wait(trail.stays.remove(index), now)
  }
}

fn History.add_written(edit self, id: BlockId, from: NodeId, now: Tick) {
  trail = @settle(id, now)
  var route = trail.route_to(from, now)
  if from != id.owner { route.push(id.owner) }
  @accounts[id.owner].written.get_or_insert(route, Numbers {}).add(id.number)
}

// How the last copy that this computer had stored by that tick got there. A computer can take
// another copy while its Park is on the way, but never once it has sent the block in an answer.
fn Trail.route_to(self, host: NodeId, time: Tick) -> Route {
  @journeys.last_where(each => each.route.last() == host and each.arrived_at <= time)?.route else []
}

fn History.add_lost(edit self, id: BlockId, now: Tick) {
  trail = @settle(id, now)
  cause: Cause = if trail.stays.first() is some(stay) {
    :stranded_on(stay.host)
  } else {
    trail.mishap else panic("no block is lost without a cause")
  }

  @accounts[id.owner].lost.get_or_insert((trail.kind, trail.priority, cause), Numbers {})
    .add(id.number)
}

fn History.settle(edit self, id: BlockId, now: Tick) -> Trail {
  trail = @trails.swap_remove(id) else panic("a block is settled once, after it's recorded")
  for stay in trail.stays { @accounts[id.owner].add_wait(stay, now) }
  @last_settled_at = now
  trail
}

fn Account.add_wait(edit self, stay: Stay, now: Tick) {
  edit waits = @waits.get_or_insert(stay.host, Waits {})
  waits.stays += 1
  waits.total_ticks += now - stay.since
  waits.longest = max(waits.longest, now - stay.since)
}

pub fn Account.written_count(self) -> Int { @written.map((_, numbers) => numbers.count).sum() }

pub fn Account.lost_count(self, kind: Kind) -> Int {
  @lost.filter_map((key, numbers) => if key.0 == kind { numbers.count } else { none }).sum()
}

fn Numbers.add(edit self, number: Int) {
  @count += 1
  if edit @runs.last() is some(run) and run.1 + 1 == number {
    run.1 = number
  } else {
    @runs.push((number, number))
  }
}

// The audit's record of one block: every copy that was ever in a memory, and how each one ended.
import ./blocks { Block, BlockId, NodeId, Tick }

// A copy is released on the word of another node, whose copies are given by their positions.
pub type Fate = written | destroyed | released(relying_on: List<Int>)

// The routes that a copy may have taken. There's more than one if it was sent more than once.
pub type Routes = List<List<NodeId>>

pub data Stay { host: NodeId, since: Tick, routes: Routes, until: Tick? = none, fate: Fate? = none }

pub type Mishap = missed | discarded(NodeId) | wiped(NodeId)

pub data BlockAudit {
  block: Block,
  stays: List<Stay> = [],
  mishaps: List<Mishap> = [],  // until it was settled
  written_via: Routes = [],
  settled_at: Tick? = none,
  when_settled: List<Stay> = [],  // the stays as they were then
}

pub fn BlockAudit.holders(self) -> List<NodeId> {
  @stays.filter(stay => stay.until is none).map(stay => stay.host)
}

// The copy that this node had when that tick ended.
pub fn BlockAudit.find_on(self, host: NodeId, time: Tick) -> Int? {
  @stays.find_where(
    stay => stay.host == host and stay.since <= time < (stay.until else Int.max_value())
  )
}

pub fn BlockAudit.store(edit self, host: NodeId, now: Tick, take routes: Routes) {
  @stays.push(Stay { host, since: now, routes })
}

// Returns the position of the copy, or none if the node has none.
pub fn BlockAudit.end(edit self, host: NodeId, now: Tick, take fate: Fate) -> Int? {
  index = try @find_on(host, now)
  @stays[index].until = now
  @stays[index].fate = fate
  index
}

// Whether this copy was released for the sake of one that's been destroyed, directly or through
// others. If not, and no copy is left, the nodes were relying on each other in a circle.
pub fn BlockAudit.relied_on_destroyed(self, index: Int) -> Bool {
  var reached: List<Int> = [index], visited = 0
  while visited < reached.size {
    if @stays[reached[visited]].fate is some(:released(others)) {
      for other in others { reached.push_unique(other) }
    }

    visited += 1
  }

  reached.any(each => @stays[each].fate is some(:destroyed))
}

test "only the loss of a copy that was relied on excuses a release" {
  var copies = BlockAudit {
    block: Block { id: BlockId { owner: 0, number: 0 }, kind: :event, recorded_at: 0 },
  }

  for host in 0..5 { copies.store(host, 0, []) }
  _ = copies.end(0, 1, :destroyed)
  _ = copies.end(1, 2, :released([0]))
  _ = copies.end(2, 3, :released([1]))
  expect copies.relied_on_destroyed(2)

  _ = copies.end(3, 4, :released([4]))
  _ = copies.end(4, 5, :released([3]))
  expect copies.holders().is_empty() and not copies.relied_on_destroyed(4)
}

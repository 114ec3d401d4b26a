import random
import ./blocks { Block }
import ./nights { history_of }
import ./node { Action }

fn only(first: Int, last: Int) -> Numbers {
  Numbers { runs: [(first, last)], count: last - first + 1 }
}

test "waits are counted from arrival until the disk takes the block" {
  history = history_of("node A memory=8 disk=1\nburst A rate=4 at=10 for=1")
  account = history.accounts[0]
  expect account.waits[0] == Waits { stays: 3, total_ticks: 1 + 2 + 3, longest: 3 }
  expect account.written.get([]) == only(0, 0) and account.written.get([0]) == only(1, 3)
  expect history.last_settled_at == 13
}

test "a discarded block is listed by its kind" {
  history = history_of("""
    node A memory=2 disk=1
    calibration A rate=3 at=0 for=1
    burst A rate=3 at=0 for=1
    """)
  lost = history.accounts[0].lost
  expect lost[(:calibration, 0, :discarded_by(0))] == only(1, 2)
  expect lost[(:event, 0, :discarded_by(0))] == only(4, 4)
}

test "a crash loses what was in memory, and what's recorded until the restart" {
  history = history_of("""
    node A memory=8 disk=1
    burst A rate=2 at=0 for=6
    crash A at=2 for=2
    """)
  lost = history.accounts[0].lost
  expect lost[(:event, 0, :crash_of(0))] == only(2, 3)
  expect lost[(:event, 0, :owner_was_down)] == only(4, 7)
  expect history.accounts[0].written_count() == 6
}

test "a calibration block can be discarded without ever being stored" {
  account = history_of("node A memory=1 disk=1\ncalibration A rate=3 at=0 for=1").accounts[0]
  expect account.lost[(:calibration, 0, :discarded_by(0))] == only(2, 2)
  expect account.waits[0].stays == 1
}

test "a block that had two copies is lost to the last mishap" {
  // A sends block 8 at tick 2, and B's receipt is dropped, so each has a copy.
  two_copies = """
    node A memory=8 disk=1 reserve=3
    node B memory=20 disk=1
    neighbors A B
    burst A rate=9 at=0 for=1
    cut B at=3 for=2
    """
  (first, last) = each(("A", "B"), ("B", "A"))
  history = history_of("{two_copies}\ncrash {first} at=4 for=9\ncrash {last} at=5 for=9")
  cause = Cause.crash_of(if last == "A" { 0 } else { 1 })
  expect history.accounts[0].lost[(:event, 0, cause)].runs.last()?.1 == 8
}

test "a route leaves out where another copy went while this one was on its way" {
  // C's receipt is cut off, so A sends the same blocks to B at tick 15, and that message is late.
  // Before it arrives, A crashes and fetches some back from C. Then it crashes again, and so the
  // copies that it writes are B's, which have never been to C.
  account = history_of("""
    node A memory=60 disk=1 reserve=50
    node B memory=100 disk=1
    node C memory=100 disk=1
    neighbors A B
    neighbors A C
    timing round_trip=10
    burst A rate=60 at=0 for=1
    cut B at=0 for=13
    cut C at=3 for=13
    faults delay=8 at=15 for=1
    cut B at=16 for=20
    crash A at=16 for=1
    crash A at=25 for=1
    """).accounts[0]
  expect account.written[[0, 1, 0]].runs.first() == (36, 46)
  expect not account.written.has([0, 2, 0, 1, 0])
}

// A copy in a message, which carries its own route.
data Parcel { from: NodeId, to: NodeId, sent_at: Tick, route: Route }

fn History.act(edit self, now: Tick, node: NodeId, action: Action) {
  @add(Happening { now, node, change: :acted(action) })
}

test "each copy has its own route, in any order of sending, arriving and discarding" (seed: u64) {
  block = Block { id: BlockId { owner: 0, number: 0 }, kind: :event, recorded_at: 0 }
  var history = History(4), rng = random.new(seed)
  history.add(Happening { now: 0, node: 0, change: :recorded(block) })
  history.act(0, 0, :stored(block, 0, none))

  var held = Map<NodeId, Route>(), parcels = List<Parcel>()
  held[0] = [0]
  for now in 0..40 {
    node = rng.below(4)
    if rng.below(2) == 0 and now > 0 and held.swap_remove(node) is not none {
      history.act(now, node, :discarded(block))
    }

    // Any message that was ever sent may arrive now, since it can be late or repeated.
    if not held.has(node) and rng.choice(parcels.filter(each => each.to == node)) is some(parcel) {
      held[node] = parcel.route + [node]
      history.act(now, node, :stored(block, parcel.from, parcel.sent_at))
    }

    route = held.get(node) else held.get(0) else continue
    from = route[route.size - 1]
    parcels.push(Parcel { from, to: (from + rng.between(1, 3)) % 4, sent_at: now, route })
  }

  for host, route in held {
    var ended = copy history
    ended.act(40, 0, :wrote(block, host))
    expect ended.accounts[0].written.keys() == [if host == 0 { route } else { route + [0] }]
  }
}

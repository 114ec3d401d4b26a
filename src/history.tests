import random
import ./blocks { Block }
import ./nights { history_of, lost_total }
import ./node { Action }

fn only(first: Int, last: Int) -> Numbers {
  Numbers { runs: [(first, last)], count: last - first + 1 }
}

test "waits are counted from arrival until the disk takes the block" {
  history = history_of("node A memory=8 disk=1\nburst A rate=4 at=10 for=1")
  account = history.accounts[0]
  expect account.waits[0] == Waits { stays: 3, total_ticks: 1 + 2 + 3, longest: 3 }
  expect account.written.get([]) == only(0, 0) and account.written.get([0]) == only(1, 3)
  expect history.last_settled_at == 13
}

test "a discarded block is listed by its kind" {
  history = history_of("""
    node A memory=2 disk=1
    calibration A rate=3 at=0 for=1
    burst A rate=3 at=0 for=1
    """)
  lost = history.accounts[0].lost
  expect lost[(:calibration, 0, :discarded_by(0))] == only(1, 2)
  expect lost[(:event, 0, :discarded_by(0))] == only(4, 4)
}

test "a crash loses what was in memory, and what's recorded until the restart" {
  history = history_of("""
    node A memory=8 disk=1
    burst A rate=2 at=0 for=6
    crash A at=2 for=2
    """)
  lost = history.accounts[0].lost
  expect lost[(:event, 0, :crash_of(0))] == only(2, 3)
  expect lost[(:event, 0, :owner_was_down)] == only(4, 7)
  expect history.accounts[0].written_count() == 6
}

// A's burst leaves a backlog of 60 blocks, and its memory holds 40.
const pair = """
  node A memory=40 disk=1
  node B memory=40 disk=1
  neighbors A B
  burst A rate=4 at=0 for=20
  """

test "a burst that's too large for one memory waits in a neighbor's" {
  history = history_of(pair)
  account = history.accounts[0]
  expect account.written_count() == 80 and account.written[[0, 1, 0]].count == 30

  // The blocks come back early enough that the disk is never idle.
  expect history.last_settled_at == 79
}

test "without the neighbor, the same burst loses blocks" {
  expect history_of(pair.replace("neighbors A B", "")).accounts[0].lost_count(:event) == 20
}

test "faulty messages lose no blocks when there's room to spare" {
  roomy = pair.replace("A memory=40", "A memory=50").replace("B memory=40", "B memory=200")
  account = history_of("{roomy}\nfaults drop=30 repeat=30 delay=1 at=0 for=999").accounts[0]
  expect account.written_count() == 80
}

test "a lender's crash loses the blocks that it held, and no others" {
  account = history_of("{pair}\ncrash B at=22 for=3").accounts[0]
  expect account.lost.keys() == [(:event, 0, :crash_of(1))]
}

test "an owner's parked blocks survive its crash" {
  account = history_of("{pair}\ncrash A at=22 for=3").accounts[0]
  expect account.lost.keys() == [(:event, 0, :crash_of(0))]
  expect account.written[[0, 1, 0]].count == 30
}

// C is B's neighbor but not A's, and B's burst comes while it's full of A's blocks.
const chain = """
  {pair}
  node C memory=200 disk=1
  neighbors B C
  burst B rate=3 at=22 for=15
  """

test "a recall pushes blocks onward, and their owner still finds them" {
  history = history_of(chain)
  expect history.accounts.all(account => account.lost.is_empty())
  expect history.accounts[0].written.has([0, 1, 2, 0])
}

test "blocks that were pushed onward survive a crash of the lender that moved them" {
  account = history_of("{chain}\ncrash B at=40 for=5").accounts[0]
  expect account.written[[0, 1, 2, 0]] == history_of(chain).accounts[0].written[[0, 1, 2, 0]]
}

test "a recall with nowhere to go discards the guests, and not the lender's own blocks" {
  history = history_of(chain.replace("neighbors B C", ""))
  expect history.accounts[0].lost.keys() == [(:event, 0, :discarded_by(1))]
  expect history.accounts[1].lost.is_empty()
}

test "an owner waits out a cut that's shorter than its patience" {
  account = history_of("{pair}\ncut B at=25 for=100").accounts[0]
  expect account.written_count() == 80
}

test "an owner gives up on blocks behind a longer cut, and writes the rest" {
  history = history_of("{pair}\ncut B at=25 for=1000000000")
  expect history.accounts[0].lost.keys() == [(:event, 0, :stranded_on(1))]
  expect history.accounts[0].written_count() == 50 and history.last_settled_at < 200
}

test "a calibration block can be discarded without ever being stored" {
  account = history_of("node A memory=1 disk=1\ncalibration A rate=3 at=0 for=1").accounts[0]
  expect account.lost[(:calibration, 0, :discarded_by(0))] == only(2, 2)
  expect account.waits[0].stays == 1
}

// A parks 163 blocks on B, and first calls for one at tick 111. Its patience runs out at tick 211.
const large_loan = """
  node A memory=100 disk=1
  node B memory=400 disk=1
  neighbors A B
  burst A rate=4 at=10 for=80
  """

test "dropped messages strand blocks if they outlast the owner's patience" {
  account = history_of("{large_loan}\nfaults drop=100 at=100 for=250").accounts[0]
  expect account.lost.keys() == [(:event, 0, :stranded_on(1))] and account.lost_count(:event) == 163

  patient = history_of("{large_loan}\nfaults drop=100 at=100 for=250\ntiming patience=250")
  expect patient.accounts[0].written_count() == 320
}

test "an answer that comes in the last tick of the owner's patience saves every block" {
  expect history_of("{large_loan}\nfaults drop=100 at=100 for=109").accounts[0].lost.is_empty()
  expect not history_of("{large_loan}\nfaults drop=100 at=100 for=110").accounts[0].lost.is_empty()
}

test "a block that had two copies is lost to the last mishap" {
  // A sends block 8 at tick 2, and B's receipt is dropped, so each has a copy.
  two_copies = """
    node A memory=8 disk=1 reserve=3
    node B memory=20 disk=1
    neighbors A B
    burst A rate=9 at=0 for=1
    cut B at=3 for=2
    """
  (first, last) = each(("A", "B"), ("B", "A"))
  history = history_of("{two_copies}\ncrash {first} at=4 for=9\ncrash {last} at=5 for=9")
  cause = Cause.crash_of(if last == "A" { 0 } else { 1 })
  expect history.accounts[0].lost[(:event, 0, cause)].runs.last()?.1 == 8
}

test "a route leaves out where another copy went while this one was on its way" {
  // C's receipt is cut off, so A sends the same blocks to B at tick 15, and that message is late.
  // Before it arrives, A crashes and fetches some back from C. Then it crashes again, and so the
  // copies that it writes are B's, which have never been to C.
  account = history_of("""
    node A memory=60 disk=1 reserve=50
    node B memory=100 disk=1
    node C memory=100 disk=1
    neighbors A B
    neighbors A C
    timing round_trip=10
    burst A rate=60 at=0 for=1
    cut B at=0 for=13
    cut C at=3 for=13
    faults delay=8 at=15 for=1
    cut B at=16 for=20
    crash A at=16 for=1
    crash A at=25 for=1
    """).accounts[0]
  expect account.written[[0, 1, 0]].runs.first() == (36, 46)
  expect not account.written.has([0, 2, 0, 1, 0])
}

// A copy in a message, which carries its own route.
data Parcel { from: NodeId, to: NodeId, sent_at: Tick, route: Route }

fn History.act(edit self, now: Tick, node: NodeId, action: Action) {
  @add(Happening { now, node, change: :acted(action) })
}

test "each copy has its own route, in any order of sending, arriving and discarding" (seed: u64) {
  block = Block { id: BlockId { owner: 0, number: 0 }, kind: :event, recorded_at: 0 }
  var history = History(4), rng = random.new(seed)
  history.add(Happening { now: 0, node: 0, change: :recorded(block) })
  history.act(0, 0, :stored(block, 0, none))

  var held = Map<NodeId, Route>(), parcels = List<Parcel>()
  held[0] = [0]
  for now in 0..40 {
    node = rng.below(4)
    if rng.below(2) == 0 and now > 0 and held.swap_remove(node) is not none {
      history.act(now, node, :discarded(block))
    }

    // Any message that was ever sent may arrive now, since it can be late or repeated.
    if not held.has(node) and rng.choice(parcels.filter(each => each.to == node)) is some(parcel) {
      held[node] = parcel.route + [node]
      history.act(now, node, :stored(block, parcel.from, parcel.sent_at))
    }

    route = held.get(node) else held.get(0) else continue
    from = route[route.size - 1]
    parcels.push(Parcel { from, to: (from + rng.between(1, 3)) % 4, sent_at: now, route })
  }

  for host, route in held {
    var ended = copy history
    ended.act(40, 0, :wrote(block, host))
    expect ended.accounts[0].written.keys() == [if host == 0 { route } else { route + [0] }]
  }
}

const roomy_neighbor = "node B memory=1000000 disk=1\nneighbors A B"

test "a long burst goes on being parked while the disk is busy with fetched blocks" {
  account = history_of("""
    node A memory=100 disk=8
    {roomy_neighbor}
    burst A rate=12 at=0 for=1000
    """).accounts[0]
  expect account.written_count() == 12_000
}

test "a burst that comes in pulses is parked between them" {
  pace = each("rate=7", "rate=14 every=2", "rate=21 every=3", "rate=35 every=5")
  account = history_of("""
    node A memory=60 disk=1
    {roomy_neighbor}
    burst A {pace} at=0 for=90
    """).accounts[0]
  expect account.written_count() == 630
}

// It takes two round trips to free a slot, and as many ticks' worth of blocks are kept for the
// disk.
test "a burst of any pace and length loses nothing, given memory for two round trips" {
  var rng = random.new(each(0..3000))
  (latency, disk) = (rng.between(1, 3), rng.between(1, 6))
  (rate, interval) = (rng.between(1, 30), if rng.below(2) == 0 { 1 } else { rng.between(2, 15) })
  ticks = 4 * latency
  memory = rate * ticks.ceil_div(interval) + disk * ticks + [0, 0, 1, 20, 200][rng.below(5)]
  reserve = [0, memory / 4, rng.between(0, memory)][rng.below(3)]
  account = history_of("""
    node A memory={memory} disk={disk} reserve={reserve}
    {roomy_neighbor}
    timing latency={latency}
    burst A rate={rate} every={interval} at=0 for={rng.between(1, 200)}
    """).accounts[0]
  expect account.lost.is_empty()
}

// A burst that's just a little faster than the disk is given the least room, so most of these are.
test "such a burst loses nothing with any number of other neighbors, large or small" {
  set_time_limit(120s)
  var rng = random.new(each(0..600))
  (latency, disk) = ([1, 1, 1, 2][rng.below(4)], rng.between(1, 10))
  interval = [1, 1, 1, 1, 2, 5][rng.below(6)]
  rate = disk * interval + rng.between(1, disk * interval * [1, 1, 1, 3][rng.below(4)])
  round_trip = 2 * latency + [0, 0, 0, 1][rng.below(4)]
  ticks = 2 * round_trip
  memory = rate * ticks.ceil_div(interval) + disk * ticks + [0, 0, 1, 20][rng.below(4)]
  reserve = [0, memory / 4, rng.between(0, memory)][rng.below(3)]
  copies = [1, 1, 1, 2][rng.below(4)]

  var night = "node A memory={memory} disk={disk} reserve={reserve} copies={copies}\n", names = ""
  count = rng.between(2, 6)
  roomy = rng.below(count)
  for id in 0..count {
    size = if id == roomy or rng.below(2) == 0 { 1_000_000 } else { rng.between(1, memory) }
    night.add("node n{id} memory={size} disk=1\n")
    names.add(" n{id}")
  }

  night.add("neighbors A{names}\ntiming latency={latency} round_trip={round_trip}\n")
  night.add("burst A rate={rate} every={interval} at=0 for={rng.between(20, 80)}")
  expect history_of(night).accounts[0].lost.is_empty()
}

test "a recalled block that comes home is written, even if its owner has just called for it" {
  account = history_of("""
    node A memory=40 disk=1
    node B memory=48 disk=1
    neighbors A B
    timing latency=2
    burst A rate=4 at=0 for=13
    burst B rate=6 at=21 for=8
    """).accounts[0]
  expect account.written_count() == 52
}

test "blocks that were given up don't crowd out a burst long after the cut has ended" {
  // The cut strands 30 blocks, which is all the room that B lends.
  night = "{pair}\nnode C memory=40 disk=1\nneighbors B C\ncut B at=25 for=100000"
  expect lost_total(night) == 30

  later = each("burst A rate=4 for=20", "calibration B rate=2 for=35", "burst C rate=2 for=50")
  expect lost_total("{night}\n{later} at=100500") == 30
}

test "once an outage is over, any computer has room for the bursts that it had before" {
  var rng = random.new(each(0..1000)), network = ""
  names = ["A", "B", "C", "D"]
  for index, name in names {
    network.add("node {name} memory={rng.between(48, 80)} disk=1\n")
    if index > 0 { network.add("neighbors {name} {names[rng.below(index)]}\n") }
  }

  // The second burst may push the first one's blocks onward.
  var night = copy network
  for start in [0, 30] {
    night.add("burst {names[rng.below(4)]} rate=4 at={start} for={rng.between(10, 30)}\n")
  }

  name = names[rng.below(4)]
  outage = ["cut {name}", "crash {name}", "faults drop=100"][rng.below(3)]
  (start, length) = (rng.between(20, 60), 1000 * 10.pow(rng.below(6)))
  night.add("{outage} at={start} for={length}\n")

  // The longest burst, in steps of 10 ticks, that loses nothing with 10 ticks to spare.
  source = "{["burst", "calibration"][rng.below(2)]} {names[rng.below(4)]} rate=2"
  var ticks = 10
  while lost_total("{network}{source} at=0 for={ticks + 20}") == 0 { ticks += 10 }

  // An owner that was down first has to write the blocks that it parked, which are at most 240.
  later = "{source} at={start + length + rng.between(250, 450)} for={ticks}"
  expect lost_total("{night}{later}") == lost_total(night)
}

test "a lender that takes back a promise keeps calibration blocks while the borrower loses events" {
  // B promises 15 slots at tick 1, and fills them at tick 2, while A's blocks are on their way.
  history = history_of("""
    node A memory=20 disk=1
    node B memory=20 disk=1
    neighbors A B
    burst A rate=21 at=0 for=1
    burst A rate=13 at=3 for=1
    calibration B rate=21 at=2 for=1
    """)
  expect history.accounts[0].lost_count(:event) == 10 and history.accounts[1].lost.is_empty()
}

test "an owner waits for the far end of a chain, unless a link is missing from its lines" {
  var night = "{pair}\ncrash B at=22 for=3\nburst A rate=1 at=20 for=300\n", links = List<Text>()
  for id in 0..100 {
    night.add("node n{id} memory=1 disk=1\n")
    links.push("neighbors n{id} {if id == 0 { "B" } else { "n{id - 1}" }}")
  }

  var rng = random.new(each(0..3))
  rng.shuffle(edit links)
  night.add("{each("crash n99", "cut n50", "crash n50")} at=0 for=1000\n")
  expect lost_total(night + links.join("\n")) == 102
  expect lost_total(night + links.filter(link => link != "neighbors n20 n19").join("\n")) == 30
}

test "a block of low priority can sit in a lender while its owner discards a higher one" {
  account = history_of("""
    node A memory=40 disk=1
    node B memory=100 disk=1
    neighbors A B
    burst A rate=3 at=0 for=30
    burst A rate=100 at=35 for=1 priority=9
    """).accounts[0]
  expect account.lost.has((:event, 9, :discarded_by(0))) and account.written.has([0, 1, 0])
}

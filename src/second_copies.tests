// Plays whole nights with `copies=2`, and looks at where the copies are.
import ./blocks { BlockId, Tick }
import ./nights { count_in_trace, history_of, lost_counts, lost_total, play, watch }
import ./world { Machine }

// The names of the computers that have each block when that tick ends, such as "A B".
fn holders_at(text: Str, end: Tick) -> Map<BlockId, Text> {
  var machines = List<Machine>(), holders = Map<BlockId, List<Text>>()
  run = watch(text, (world, _) => { machines = world.machines }, until: end)
  for id, machine in machines {
    for block in machine.node.memory.slots.keys() {
      holders.get_or_insert(block, []).push(run.world.scenario.computers[id].name)
    }
  }

  Map.of_pairs(holders.map((id, names) => (id, names.join(" "))))
}

// Where the first computer's blocks from `first` to `last` are then, without repeats.
fn places_at(text: Str, end: Tick, first: Int, last: Int) -> List<Text> {
  holders = holders_at(text, end)
  places = List.filled_by(
    last - first + 1,
    i => holders.get(BlockId { owner: 0, number: first + i }) else "",
  )
  Set.of(places).keys().sorted().map(place => copy place)
}

// A's burst leaves a backlog of 60 blocks, which fits in its own memory.
const roomy = """
  node A memory=200 disk=1 copies=2
  node B memory=200 disk=1
  node C memory=200 disk=1
  neighbors A B C
  burst A rate=4 at=0 for=20
  """

test "an owner with room keeps its own copy, and one neighbor keeps another until it's settled" {
  expect places_at(roomy, 30, 31, 79) == ["A B", "A C"] and places_at(roomy, 30, 0, 29) == [""]

  account = history_of(roomy).accounts[0]
  expect account.written.keys() == [[], [0]] and account.written_count() == 80
  expect account.waits[1].stays + account.waits[2].stays >= 70
}

test "calibration blocks get no second copy" {
  expect places_at(roomy.replace("burst", "calibration"), 30, 31, 79) == ["A"]
}

test "blocks that the disk will soon take aren't copied" {
  expect history_of(roomy.replace("for=20", "for=1")).accounts[0].waits.keys() == [0]
}

test "a copy that's lost on its way is made again" {
  // B's promise gets through, and nothing after it.
  expect places_at("{roomy}\ncut B at={each(2..12)} for=999", 30, 31, 79)
    .all(place => place == "A B" or place == "A C" or place == "A B C")
}

// B has to take A's blocks, since they don't fit in A, and C is the only place for second copies.
const chain = """
  node A memory=40 disk=1 copies=2
  node B memory=2000 disk=1
  node C memory=2000 disk=1
  neighbors A B
  neighbors B C
  burst A rate=4 at=0 for=200
  """

fn has_two_copies(text: Str, end: Tick, first: Int, last: Int) -> Bool {
  places_at(text, end, first, last).all(place => place.has(' '))
}

test "a lender copies a guest onward if its owner can't" {
  expect has_two_copies(chain, 210, 220, 799)
}

test "a block gets its second copy once its holder's neighbor is back" {
  night = "{chain}\n{each("crash", "cut")} C at=0 for=400"
  expect not has_two_copies(night, 399, 500, 799) and has_two_copies(night, 406, 500, 799)
}

test "a block gets its second copy once there's room, even while its owner is gone for good" {
  // C is down at first, and then its own backlog leaves it nothing to lend until tick 2,500.
  night = """
    {chain}
    crash A at=210 for=1000000000
    crash C at=0 for=300
    burst C rate=1501 at=300 for=1
    burst C rate=1 at=301 for=2200
    """

  // This leaves out the blocks that A had called, and those whose second copy its crash wiped.
  lone = holders_at(night, 209).filter((id, place) => id.number >= 220 and place == "B").keys()
  (before, after) = (holders_at(night, 2490), holders_at(night, 3100))
  expect lone.size > 500 and lone.all(id => before[id] == "B" and after[id] == "B C")
}

test "a long outage costs few messages, whatever is left without a second copy" {
  outage = each("crash A", "crash B", "crash C", "cut A", "cut B", "cut C")
  expect play("{chain}\n{outage} at=100 for=1000000000").world.network.sent < 10_000
}

// B has the second copy of each of A's blocks when its own burst comes.
const recall = """
  node A memory=200 disk=1 copies=2
  node B memory=200 disk=1
  neighbors A B
  burst A rate=100 at=0 for=1
  burst B rate=6 at=10 for=30
  """

test "a recall moves a second copy to a neighbor that lacks the block" {
  night = "{recall}\nnode C memory=200 disk=1\nneighbors B C"
  expect has_two_copies(night, each(8..60), 60, 99)
  expect places_at(night, 50, 60, 99) == ["A C"]
}

test "with no such neighbor, a block goes down to one copy, and nothing is discarded" {
  // B's own backlog peaks at 150 blocks, which is all that it will hold, and then shrinks.
  expect places_at(recall, 42, 60, 94) == ["A"] and count_in_trace(recall, "discards") == 0
  expect history_of(recall).accounts[1].written.keys() == [[], [1]]
  expect has_two_copies(recall, 80, 85, 99)
}

test "a lender never gives way to an owner that is down" {
  night = "{recall.replace("for=30", "for=20")}\ncrash A at=8 for=100"
  expect places_at(night, 100, 8, 99) == ["B"]
  expect history_of(night).accounts[0].written_count() == 100
}

test "second copies yield to another computer's parking in time for its burst" {
  // A's second copies fill B, and D's memory holds just two round trips of its own burst.
  night = """
    node A memory=1000 disk=1 copies=2
    node B memory=200 disk=1
    node D memory=36 disk=1
    neighbors A B
    neighbors B D
    burst A rate=10 at=0 for=60
    burst D rate=8 at=100 for=20
    """
  expect holders_at(night, 99).count((_, place) => place == "A B") >= 140
  expect history_of(night).accounts.all(account => account.lost.is_empty())
}

test "an owner's own copy yields to a neighbor's parking only if it came back as a second copy" {
  // A's backlog fits in its memory, or else goes to B and is sent back as A's memory empties.
  (length, places) = each((18, ["A B"]), (100, ["A B", "B"]))
  night = """
    node A memory=200 disk=1 copies=2
    node B memory=2000 disk=1
    node D memory=40 disk=1
    neighbors A B
    neighbors A D
    cut D at=0 for={length * 9 - 140}
    burst A rate=9 at=0 for={length}
    burst D rate=8 at={length * 9 - 140} for=12
    """
  end = length * 9 - 1
  expect places_at(night, end - 141, end - 100, end) == ["A B"]
  expect places_at(night, end - 122, end - 100, end) == places.map(place => copy place)
}

test "a copy that can't give way goes after calibration, but before an event that has no other" {
  // At tick 40, B has 25 of D's parked blocks, 20 second copies of A's and 5 calibration blocks.
  night = """
    node D memory=40 disk=1
    node A memory=200 disk=1 copies=2
    node B memory=100 disk=1
    neighbors A B
    neighbors B D
    burst A rate=3 at=0 for=20
    burst D rate=4 at=20 for=18
    calibration B rate=7 at=39 for=1
    cut B at=40 for=30
    burst B rate=71 at={each(40, 41)} for=1
    """
  expect lost_counts(night, :event) == [0, 0, 0] and lost_counts(night, :calibration)[2] >= 4
  expect count_in_trace(night, "B discards A:") >= 10
}

test "two holders that are cut off and both overflow discard different blocks" {
  night = """
    node A memory=100 disk=1 copies=2
    node B memory=100 disk=1
    neighbors A B
    burst A rate=3 at=0 for=35
    cut B at=45 for=60
    burst A rate=66 at=45 for=1
    burst B rate=66 at=45 for=1
    """
  expect count_in_trace(night, "A discards A:") >= 20
    and count_in_trace(night, "B discards A:") >= 20
  expect lost_counts(night, :event) == [0, 0]
}

test "a copy that was discarded during a cut is made again afterward" {
  night = "{roomy.replace("A B C", "A B")}\ncut B at=25 for=15\nburst B rate=201 at=26 for=1"
  later = "{night}\nneighbors A C\ncrash C at=0 for=25"
  expect places_at(night, 39, 60, 79) == ["A"] and has_two_copies(later, 46, 60, 79)
}

test "calls that only free settled copies don't use up the owner's patience" {
  // A first needs a block from B at about tick 370, and B is back at tick 420.
  night = """
    node A memory=400 disk=1 copies=2
    node B memory=1000 disk=1
    neighbors A B
    burst A rate=5 at=0 for=100
    cut B at=110 for=310
    """
  expect lost_total(night.replace("copies=2", "")) == 0 and lost_total(night) == 0
}

test "a fast burst's newest blocks don't keep its older ones from being copied" {
  night = """
    node A memory=288 disk=2 reserve=288 copies=2
    node B memory=1000000 disk=1
    node C memory=1000000 disk=1
    neighbors A B
    neighbors A C
    burst A rate=12 at=0 for=100
    timing latency=3
    """
  now = each(4..12) * 8
  expect has_two_copies(night, now, 2 * now + 2, 12 * (now - 24))
}

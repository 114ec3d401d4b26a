// Plays whole nights with `copies=2`, and looks at where the copies are.
import random { Rng }
import ./blocks { Block, BlockId, Tick }
import ./made_up
import ./nights { count_in_trace, history_of, lost_counts, lost_total, play, watch }
import ./world { Machine }

// The names of the computers that have each block when that tick ends, such as "A B".
fn holders_at(text: Str, end: Tick) -> Map<BlockId, Text> {
  var machines = List<Machine>(), holders = Map<BlockId, List<Text>>()
  run = watch(text, (world, _) => { machines = world.machines }, until: end)
  for id, machine in machines {
    for block in machine.node.memory.slots.keys() {
      holders.get_or_insert(block, []).push(run.world.scenario.computers[id].name)
    }
  }

  Map.of_pairs(holders.map((id, names) => (id, names.join(" "))))
}

// Where the first computer's blocks from `first` to `last` are then, without repeats.
fn places_at(text: Str, end: Tick, first: Int, last: Int) -> List<Text> {
  holders = holders_at(text, end)
  places = List.filled_by(
    last - first + 1,
    i => holders.get(BlockId { owner: 0, number: first + i }) else "",
  )
  Set.of(places).keys().sorted().map(place => copy place)
}

// A's burst leaves a backlog of 60 blocks, which fits in its own memory.
const roomy = """
  node A memory=200 disk=1 copies=2
  node B memory=200 disk=1
  node C memory=200 disk=1
  neighbors A B C
  burst A rate=4 at=0 for=20
  """

test "an owner with room keeps its own copy, and one neighbor keeps another until it's settled" {
  expect places_at(roomy, 30, 31, 79) == ["A B", "A C"] and places_at(roomy, 30, 0, 29) == [""]

  account = history_of(roomy).accounts[0]
  expect account.written.keys() == [[], [0]] and account.written_count() == 80
  expect account.waits[1].stays + account.waits[2].stays >= 70
}

test "calibration blocks get no second copy" {
  expect places_at(roomy.replace("burst", "calibration"), 30, 31, 79) == ["A"]
}

test "blocks that the disk will soon take aren't copied" {
  expect history_of(roomy.replace("for=20", "for=1")).accounts[0].waits.keys() == [0]
}

test "a copy that's lost on its way is made again" {
  // B's promise gets through, and nothing after it.
  expect places_at("{roomy}\ncut B at={each(2..12)} for=999", 30, 31, 79)
    .all(place => place == "A B" or place == "A C" or place == "A B C")
}

// B has to take A's blocks, since they don't fit in A, and C is the only place for second copies.
const chain = """
  node A memory=40 disk=1 copies=2
  node B memory=2000 disk=1
  node C memory=2000 disk=1
  neighbors A B
  neighbors B C
  burst A rate=4 at=0 for=200
  """

fn has_two_copies(text: Str, end: Tick, first: Int, last: Int) -> Bool {
  places_at(text, end, first, last).all(place => place.has(' '))
}

test "a lender copies a guest onward if its owner can't" {
  expect has_two_copies(chain, 210, 220, 799)
}

test "a block gets its second copy once its holder's neighbor is back" {
  night = "{chain}\n{each("crash", "cut")} C at=0 for=400"
  expect not has_two_copies(night, 399, 500, 799) and has_two_copies(night, 406, 500, 799)
}

test "a block gets its second copy once there's room, even while its owner is gone for good" {
  // C is down at first, and then its own backlog leaves it nothing to lend until tick 2,500.
  night = """
    {chain}
    crash A at=210 for=1000000000
    crash C at=0 for=300
    burst C rate=1501 at=300 for=1
    burst C rate=1 at=301 for=2200
    """

  // This leaves out the blocks that A had called, and those whose second copy its crash wiped.
  lone = holders_at(night, 209).filter((id, place) => id.number >= 220 and place == "B").keys()
  (before, after) = (holders_at(night, 2490), holders_at(night, 3100))
  expect lone.size > 500 and lone.all(id => before[id] == "B" and after[id] == "B C")
}

test "a long outage costs few messages, whatever is left without a second copy" {
  outage = each("crash A", "crash B", "crash C", "cut A", "cut B", "cut C")
  expect play("{chain}\n{outage} at=100 for=1000000000").world.network.sent < 10_000
}

// B has the second copy of each of A's blocks when its own burst comes.
const recall = """
  node A memory=200 disk=1 copies=2
  node B memory=200 disk=1
  neighbors A B
  burst A rate=100 at=0 for=1
  burst B rate=6 at=10 for=30
  """

test "a recall moves a second copy to a neighbor that lacks the block" {
  night = "{recall}\nnode C memory=200 disk=1\nneighbors B C"
  expect has_two_copies(night, each(8..60), 60, 99)
  expect places_at(night, 50, 60, 99) == ["A C"]
}

test "with no such neighbor, a block goes down to one copy, and nothing is discarded" {
  // B's own backlog peaks at 150 blocks, which is all that it will hold, and then shrinks.
  expect places_at(recall, 42, 60, 94) == ["A"] and count_in_trace(recall, "discards") == 0
  expect history_of(recall).accounts[1].written.keys() == [[], [1]]
  expect has_two_copies(recall, 80, 85, 99)
}

test "a lender never gives way to an owner that is down" {
  night = "{recall.replace("for=30", "for=20")}\ncrash A at=8 for=100"
  expect places_at(night, 100, 8, 99) == ["B"]
  expect history_of(night).accounts[0].written_count() == 100
}

test "second copies yield to another computer's parking in time for its burst" {
  // A's second copies fill B, and D's memory holds just two round trips of its own burst.
  night = """
    node A memory=1000 disk=1 copies=2
    node B memory=200 disk=1
    node D memory=36 disk=1
    neighbors A B
    neighbors B D
    burst A rate=10 at=0 for=60
    burst D rate=8 at=100 for=20
    """
  expect holders_at(night, 99).count((_, place) => place == "A B") >= 140
  expect history_of(night).accounts.all(account => account.lost.is_empty())
}

test "an owner's own copy yields to a neighbor's parking only if it came back as a second copy" {
  // A's backlog fits in its memory, or else goes to B and is sent back as A's memory empties.
  (length, places) = each((18, ["A B"]), (100, ["A B", "B"]))
  night = """
    node A memory=200 disk=1 copies=2
    node B memory=2000 disk=1
    node D memory=40 disk=1
    neighbors A B
    neighbors A D
    cut D at=0 for={length * 9 - 140}
    burst A rate=9 at=0 for={length}
    burst D rate=8 at={length * 9 - 140} for=12
    """
  end = length * 9 - 1
  expect places_at(night, end - 141, end - 100, end) == ["A B"]
  expect places_at(night, end - 122, end - 100, end) == places.map(place => copy place)
}

test "a copy that can't give way goes after calibration, but before an event that has no other" {
  // At tick 40, B has 25 of D's parked blocks, 20 second copies of A's and 5 calibration blocks.
  night = """
    node D memory=40 disk=1
    node A memory=200 disk=1 copies=2
    node B memory=100 disk=1
    neighbors A B
    neighbors B D
    burst A rate=3 at=0 for=20
    burst D rate=4 at=20 for=18
    calibration B rate=7 at=39 for=1
    cut B at=40 for=30
    burst B rate=71 at={each(40, 41)} for=1
    """
  expect lost_counts(night, :event) == [0, 0, 0] and lost_counts(night, :calibration)[2] >= 4
  expect count_in_trace(night, "B discards A:") >= 10
}

test "two holders that are cut off and both overflow discard different blocks" {
  night = """
    node A memory=100 disk=1 copies=2
    node B memory=100 disk=1
    neighbors A B
    burst A rate=3 at=0 for=35
    cut B at=45 for=60
    burst A rate=66 at=45 for=1
    burst B rate=66 at=45 for=1
    """
  expect count_in_trace(night, "A discards A:") >= 20
    and count_in_trace(night, "B discards A:") >= 20
  expect lost_counts(night, :event) == [0, 0]
}

test "a copy that was discarded during a cut is made again afterward" {
  night = "{roomy.replace("A B C", "A B")}\ncut B at=25 for=15\nburst B rate=201 at=26 for=1"
  later = "{night}\nneighbors A C\ncrash C at=0 for=25"
  expect places_at(night, 39, 60, 79) == ["A"] and has_two_copies(later, 46, 60, 79)
}

test "calls that only free settled copies don't use up the owner's patience" {
  // A first needs a block from B at about tick 370, and B is back at tick 420.
  night = """
    node A memory=400 disk=1 copies=2
    node B memory=1000 disk=1
    neighbors A B
    burst A rate=5 at=0 for=100
    cut B at=110 for=310
    """
  expect lost_total(night.replace("copies=2", "")) == 0 and lost_total(night) == 0
}

// A night that meets what the rule about a single crash supposes, with no more reserve than that.
data Night { text: Text, round_trip: Int, recorded_at: List<Tick>, names: List<Text> }

// A's lines, and how many blocks they record in each tick.
data Sources { text: Text = "", counts: List<Int> = List.filled(80, 0) }

fn Sources.add(edit self, kind: Str, rate: Int, start: Tick, length: Int, interval: Int = 1) {
  @text.add("{kind} A rate={rate} every={interval} at={start} for={length}\n")
  for now in start..start + length {
    if (now - start) % interval == 0 { @counts[now] += rate }
  }
}

fn insured_night(edit rng: Rng) -> Night {
  latency = rng.between(1, 3)
  round_trip = 2 * latency + [0, 0, 1, 4][rng.below(4)]
  var sources = Sources {}
  for index in 0..rng.between(1, 3) {
    kind = if index > 0 and rng.below(3) == 0 { "calibration" } else { "burst" }
    (rate, interval) = (rng.between(1, 10), [1, 1, 2, 7][rng.below(4)])
    (start, length) = (rng.below(30), rng.between(1, 50))
    sources.add(kind, rate, start, length, interval)
  }

  night_with(sources, latency, round_trip, edit rng)
}

// Events come and go during a long calibration run, so that some find none before them in memory.
fn fitful_night(edit rng: Rng) -> Night {
  latency = [1, 1, 2][rng.below(3)]
  var sources = Sources {}
  sources.add("burst", rng.between(2, 8), 0, 1)
  sources.add("calibration", rng.between(3, 12), 0, rng.between(15, 40))
  for _ in 0..rng.between(1, 2) {
    sources.add("burst", rng.between(1, 12), rng.between(5, 30), rng.between(1, 8))
  }

  night_with(sources, latency, 2 * latency, edit rng)
}

fn night_with(sources: Sources, latency: Int, round_trip: Int, edit rng: Rng) -> Night {
  var reserve = 0, recorded_at = List<Tick>()
  for now, count in sources.counts {
    reserve = max(reserve, sources.counts[now..].first_items(4 * round_trip).sum())
    recorded_at.grow_by(count, now)
  }

  memory = reserve + [0, 1, 10, 100][rng.below(4)]
  var text = "node A memory={memory} disk={rng.between(1, 3)} reserve={reserve} copies=2\n"
  var names: List<Text> = ["A"]
  for name in ["B", "C", "D"][..rng.between(2, 3)] {
    text.add("node {name} memory=1000000 disk=1\nneighbors A {name}\n")
    names.push(name)
  }

  text.add("node E memory=50 disk=1\nneighbors C E\n{["", "neighbors B C"][rng.below(2)]}\n")
  text.add("{sources.text}timing latency={latency} round_trip={round_trip}\n")
  Night { text, round_trip, recorded_at, names: names + ["E"] }
}

test "a single crash costs no event that was recorded more than four round trips before it" {
  set_time_limit(120s)
  var rng = random.new(each(0..300))
  night = insured_night(edit rng)
  text = if each(true, false) {
    made_up.with_priorities(night.text, night.recorded_at.size)
  } else {
    night.text
  }

  for name in night.names {
    (at, length) = (rng.between(1, 110), [1, 5, 40, 1_000_000_000][rng.below(4)])
    account = history_of("{text}crash {name} at={at} for={length}").accounts[0]
    for (kind, _, _), numbers in account.lost {
      expect kind == :calibration
        or night.recorded_at[numbers.runs[0].0] >= at - 4 * night.round_trip
    }
  }
}

fn expect_two_copies_in_time(night: Night) {
  var waiting = Set<Block>()
  _ = watch(night.text, (world, happenings) => {
    for happening in happenings {
      if happening.change is :recorded(block) and block.kind == :event { waiting.add(block) }
      if happening.change is :acted(:wrote(block, _)) { waiting.swap_remove(block) }
    }

    called = world.machines[0].node.journal.calls.get(0) else 0
    for block in waiting {
      if world.now - block.recorded_at < 4 * night.round_trip { continue }

      // A block that's fetched from two lenders has a third copy until it's written.
      copies = world.machines.count(machine => machine.node.memory.has(block.id))
      expect copies >= 2
        and (copies == 2 or block.id.number < called or world.now < 80 + 4 * night.round_trip)
    }
  })

  expect waiting.is_empty()
}

test "with room, each event is on two computers from four round trips after it's recorded" {
  set_time_limit(120s)
  var rng = random.new(each(0..100))
  expect_two_copies_in_time(insured_night(edit rng))
}

test "each event is on two computers in time, whatever came before it" {
  set_time_limit(120s)
  var rng = random.new(each(0..600))
  expect_two_copies_in_time(fitful_night(edit rng))
}

test "repeated asks don't use up the room of lenders that could each hold the whole burst twice" {
  night = """
    node A memory=192 disk=2 reserve=192 copies=2
    node B memory=532 disk=1
    node C memory=532 disk=1
    neighbors A B
    neighbors A C
    burst A rate=12 at=0 for=16
    timing latency=3
    crash {each("B", "C")} at={each(34, 45)} for=5
    """
  expect lost_total(night) == 0
}

test "a fast burst's newest blocks don't keep its older ones from being copied" {
  night = """
    node A memory=288 disk=2 reserve=288 copies=2
    node B memory=1000000 disk=1
    node C memory=1000000 disk=1
    neighbors A B
    neighbors A C
    burst A rate=12 at=0 for=100
    timing latency=3
    """
  now = each(4..12) * 8
  expect has_two_copies(night, now, 2 * now + 2, 12 * (now - 24))
}

test "with priorities, a single crash still costs no old event, even as a pulse displaces them" {
  // The pulse fills the whole reserve. The disk's next blocks, of priority 0, are in memory only if
  // the first burst has outrun the reserve.
  (rate, displaces) = each((7, false), (8, true))
  night = """
    node A memory=60 disk=2 reserve=60 copies=2
    node B memory=1000 disk=1
    node C memory=1000 disk=1
    neighbors A B
    neighbors A C
    burst A rate={rate} at=0 for=20
    burst A rate=60 at=30 for=1 priority=1
    """
  expect (count_in_trace(night, "A discards") > 0) == displaces and lost_total(night) == 0

  at = each(25..45)
  account = history_of("{night}\ncrash {each("A", "B", "C")} at={at} for=5").accounts[0]
  first_recent = rate * min(at - 8, 20) + if at - 8 > 30 { 60 } else { 0 }
  expect account.lost.values().all(numbers => numbers.runs[0].0 >= first_recent)
}

const two_roomy_lenders = """
  node B memory=100000 disk=1
  node C memory=100000 disk=1
  neighbors A B
  neighbors A C
  """

test "events that follow a spell of calibration get two copies, and outlive a lender's crash" {
  night = """
    node A memory=743 disk=1 reserve=720 copies=2
    {two_roomy_lenders}
    burst A rate=4 at=0 for=1
    burst A rate=40 at=28 for=43
    calibration A rate=40 at=0 for=45
    crash C at={each(100, 1000)} for=1
    """
  expect lost_counts(night, :event) == [0, 0, 0]
}

test "a burst that fills the reserve costs no old event while the disk waits for a crashed lender" {
  (memory, reserve, length, at, crash) =
    each((63, 60, 9, 25, "at=20 for=5"), (60, 54, 13, 26, "at=19 for=10"))
  night = """
    node A memory={memory} disk=1 reserve={reserve} copies=2
    {two_roomy_lenders}
    burst A rate=5 at=0 for={length}
    burst A rate={reserve} at={at} for=1
    calibration A rate=1 at=0 for={length}
    crash B {crash}
    """
  expect lost_counts(night, :event) == [0, 0, 0]
}

test "a single crash can cost an old event if the reserve leaves no room for the disk's next" {
  (memory, lost) = each((252 + 5, 1), (252 + 24, 0))
  night = """
    node A memory={memory} disk=3 reserve=252 copies=2
    {two_roomy_lenders}
    node D memory=100000 disk=1
    neighbors A D
    calibration A rate=2 at=0 for=13
    burst A rate=17 at=0 for=13
    burst A rate=4 at=72 for=8 priority=1
    burst A rate=252 at=101 for=1 priority=1
    timing latency=2
    """
  expect lost_total(night) == 0
  expect lost_counts("{night}\ncrash D at=72 for=1000", :event)[0] == lost
}

// So a burst that the reserve holds would find room in any of those ticks, and displace no old
// event.
test "the reserve is free from four round trips after a burst, whichever computer then crashes" {
  set_time_limit(120s)
  var rng = random.new(each(0..300))
  (latency, disk, length) = (rng.between(1, 2), rng.between(1, 3), rng.between(3, 20))
  (events, calibration) = (rng.between(2 * disk, 6 * disk), rng.between(1, 2 * disk))
  reserve = (events + calibration) * 8 * latency
  room = disk * 4 * latency + [0, 1, 2, 10, 40][rng.below(5)]
  quiet_from = length + 8 * latency
  night = """
    node A memory={reserve + room} disk={disk} reserve={reserve} copies=2
    {two_roomy_lenders}
    timing latency={latency}
    burst A rate={events} at=0 for={length}
    calibration A rate={calibration} every={rng.between(1, 5)} at=0 for={length}
    crash {["A", "B", "C"][rng.below(3)]} at={quiet_from + rng.below(30)} for={rng.between(1, 40)}
    """
  _ = watch(night, (world, _) => {
    expect world.now < quiet_from or world.machines[0].node.memory.slots.size <= room
  })
}

test "blocks that were given up during a cut don't take the promises that a new burst needs" {
  (length, at) = each((800, 1050), (19800, 20300))
  night = """
    node A memory=100 disk=1
    node B memory=100 disk=1 copies=2
    node C memory=2000 disk=1
    neighbors A B
    neighbors B C
    burst B rate=5 at=0 for=200
    cut C at=200 for={length}
    burst A rate=4 at={at} for=50
    """
  expect history_of(night).accounts[0].written_count() == 200
}

// An outage of a thousand ticks or more strands a burst on B and C, and perhaps on D. Its owner is
// B or O. Returns the night's lines, apart from A's, and when the outage ends.
fn stranding_night(edit rng: Rng, latency: Int, room: Int) -> (Text, Tick) {
  reserve = [0, room / 3][rng.below(2)]
  var text = """
    node B memory={room + reserve} disk=1 reserve={reserve} copies=2
    node C memory={[100, 300, 2000][rng.below(3)]} disk=1
    node D memory=50 disk=1
    node O memory=50 disk=1 copies=2
    neighbors A B
    neighbors B C
    timing latency={latency}

    """
  text.add(["", "", "neighbors D B\n", "neighbors D C\n"][rng.below(4)])
  links = ["", "", "neighbors O C", "neighbors O B", "neighbors O B C"][rng.below(5)]
  (owner, length) = (if links.is_empty() { "B" } else { "O" }, [50, 120][rng.below(2)])
  text.add("{links}\nburst {owner} rate={rng.between(4, 5)} at=0 for={length}\n")

  outage = ["cut C", "cut C", "cut B", "cut {owner}", "faults drop=100"][rng.below(5)]
  (start, ticks) = (rng.between(length / 2, length + 20), [1000, 3000][rng.below(2)])
  ("{text}{outage} at={start} for={ticks}\n", start + ticks)
}

// Freeing the room can take a round trip, so the reserve has one tick's blocks more than usual.
test "whatever an outage left behind, a new burst gets the whole of its lender's room" {
  set_time_limit(120s)
  var rng = random.new(each(0..400))
  (latency, room, rate) = ([1, 1, 2][rng.below(3)], rng.between(45, 150), rng.between(2, 7))
  (night, end) = stranding_night(edit rng, latency, room)
  reserve = rate * (4 * latency + 1)
  (at, length) = (end + rng.below([5, 60, 250][rng.below(3)]), room / (rate - 1))
  history = history_of("""
    node A memory={reserve + 4 * latency} disk=1 reserve={reserve}
    {night}
    burst A rate={rate} at={at} for={length}
    """)
  expect history.accounts[0].written_count() == rate * length
}

test "an owner that has given up on blocks is as quick to lend as if they had never existed" {
  set_time_limit(120s)
  history = history_of("""
    node A memory=24 disk=1
    node B memory=200 disk=1 copies=2
    node C memory=2000 disk=1
    neighbors A B
    neighbors B C
    burst B rate=5 at=0 for=200
    cut C at=164 for=1500
    burst A rate=5 at={1664 + each(0..60)} for=33
    """)
  expect history.accounts[0].lost.is_empty()
}

// Second copies cost this night 60 events. It would be more if fetched blocks waited with lenders.
test "an owner whose lenders are full fetches into its reserve, which frees their room" {
  night = """
    node A memory=1000 disk=1
    node B memory=400 disk=1 copies=2
    node C memory=400 disk=4
    node D memory=400 disk=2
    neighbors B A
    neighbors C B
    neighbors D B
    burst A rate=3 at=9 for=120
    burst B rate=12 at=105 for=107
    burst A rate=12 at=141 for=41
    """
  expect lost_total(night) == 60
}

// A long outage neither keeps a run from ending soon, nor leaves blocks in a later burst's way.
import random { Rng }
import ./blocks { Tick }
import ./loans { pair }
import ./made_up
import ./nights { history_of, lost_total, play, watch }
import ./world { World }

test "stranded blocks are cleared away after a long cut, with few calls" {
  world = play("""
    node A memory=40 disk=1
    node B memory=40 disk=1
    neighbors A B
    burst A rate=4 at=0 for=20
    cut B at=25 for=1000000000
    """).world
  expect world.machines[1].node.memory.slots.is_empty() and world.network.sent < 500
}

// Plays a night to its end, and gives up as soon as it's clear that its cost follows the clock.
fn expect_early_end(text: Str) -> World {
  var busy_ticks = 0
  run = watch(text, (world, _) => {
    busy_ticks += 1
    expect busy_ticks < 10_000 and world.network.sent < 50_000
  })

  expect run.world.machines.all(machine => machine.node.memory.slots.is_empty())
  run.world
}

test "a lender that's left crowded by its guests doesn't call in every tick of an outage" {
  two_crashes = """
    node A memory=100 disk=1 copies=2
    node B memory=100 disk=1 copies=2
    node C memory=100 disk=1 copies=2
    neighbors A B C
    burst A rate=10 at=15 for=10
    burst B rate=20 at=15 for=20
    burst C rate=4 at=0 for=5
    crash A at=19 for=1000000000
    crash B at=41 for=1000000000
    """
  one_cut = """
    node n0 memory=186 disk=2 copies=2
    node n2 memory=197 disk=7
    node n4 memory=173 disk=1
    neighbors n2 n0
    neighbors n4 n0
    burst n0 rate=25 at=63 for=37
    calibration n4 rate=25 every=5 at=13 for=28
    cut n4 at=86 for=1000000000
    timing latency=2
    """
  (night, recorded) = each((two_crashes, 520), (one_cut, 1075))
  expect expect_early_end(night).machines.sum(machine => machine.node.journal.ledger.next)
    == recorded
}

test "with second copies, a run ends soon even if its outages are for good" {
  set_time_limit(120s)
  shape = each(0..300)
  lines = made_up.with_copies(made_up.crowded_text(shape).replace(" copies=2", ""), shape)
  outages = "crash n0 at={shape % 60} for=1000000000\ncut n1 at={shape % 47} for=1000000000"
  _ = expect_early_end("{lines}{outages}")
}

test "a run ends soon, whatever state a lender is in when its neighbors go for good" {
  set_time_limit(120s)
  _ = expect_early_end(made_up.deserted_text(each(0..400)))
}

test "blocks that were given up don't crowd out a burst long after the cut has ended" {
  // The cut strands 30 blocks, which is all the room that B lends.
  night = "{pair}\nnode C memory=40 disk=1\nneighbors B C\ncut B at=25 for=100000"
  expect lost_total(night) == 30

  later = each("burst A rate=4 for=20", "calibration B rate=2 for=35", "burst C rate=2 for=50")
  expect lost_total("{night}\n{later} at=100500") == 30
}

test "once an outage is over, any computer has room for the bursts that it had before" {
  var rng = random.new(each(0..1000)), network = ""
  names = ["A", "B", "C", "D"]
  for index, name in names {
    network.add("node {name} memory={rng.between(48, 80)} disk=1\n")
    if index > 0 { network.add("neighbors {name} {names[rng.below(index)]}\n") }
  }

  // The second burst may push the first one's blocks onward.
  var night = copy network
  for start in [0, 30] {
    night.add("burst {names[rng.below(4)]} rate=4 at={start} for={rng.between(10, 30)}\n")
  }

  name = names[rng.below(4)]
  outage = ["cut {name}", "crash {name}", "faults drop=100"][rng.below(3)]
  (start, length) = (rng.between(20, 60), 1000 * 10.pow(rng.below(6)))
  night.add("{outage} at={start} for={length}\n")

  // The longest burst, in steps of 10 ticks, that loses nothing with 10 ticks to spare.
  source = "{["burst", "calibration"][rng.below(2)]} {names[rng.below(4)]} rate=2"
  var ticks = 10
  while lost_total("{network}{source} at=0 for={ticks + 20}") == 0 { ticks += 10 }

  // An owner that was down first has to write the blocks that it parked, which are at most 240.
  later = "{source} at={start + length + rng.between(250, 450)} for={ticks}"
  expect lost_total("{night}{later}") == lost_total(night)
}

test "blocks that were given up during a cut don't take the promises that a new burst needs" {
  (length, at) = each((800, 1050), (19800, 20300))
  night = """
    node A memory=100 disk=1
    node B memory=100 disk=1 copies=2
    node C memory=2000 disk=1
    neighbors A B
    neighbors B C
    burst B rate=5 at=0 for=200
    cut C at=200 for={length}
    burst A rate=4 at={at} for=50
    """
  expect history_of(night).accounts[0].written_count() == 200
}

// An outage of a thousand ticks or more strands a burst on B and C, and perhaps on D. Its owner is
// B or O. Returns the night's lines, apart from A's, and when the outage ends.
fn stranding_night(edit rng: Rng, latency: Int, room: Int) -> (Text, Tick) {
  reserve = [0, room / 3][rng.below(2)]
  var text = """
    node B memory={room + reserve} disk=1 reserve={reserve} copies=2
    node C memory={[100, 300, 2000][rng.below(3)]} disk=1
    node D memory=50 disk=1
    node O memory=50 disk=1 copies=2
    neighbors A B
    neighbors B C
    timing latency={latency}

    """
  text.add(["", "", "neighbors D B\n", "neighbors D C\n"][rng.below(4)])
  links = ["", "", "neighbors O C", "neighbors O B", "neighbors O B C"][rng.below(5)]
  (owner, length) = (if links.is_empty() { "B" } else { "O" }, [50, 120][rng.below(2)])
  text.add("{links}\nburst {owner} rate={rng.between(4, 5)} at=0 for={length}\n")

  outage = ["cut C", "cut C", "cut B", "cut {owner}", "faults drop=100"][rng.below(5)]
  (start, ticks) = (rng.between(length / 2, length + 20), [1000, 3000][rng.below(2)])
  ("{text}{outage} at={start} for={ticks}\n", start + ticks)
}

// Freeing the room can take a round trip, so the reserve has one tick's blocks more than usual.
test "whatever an outage left behind, a new burst gets the whole of its lender's room" {
  set_time_limit(120s)
  var rng = random.new(each(0..400))
  (latency, room, rate) = ([1, 1, 2][rng.below(3)], rng.between(45, 150), rng.between(2, 7))
  (night, end) = stranding_night(edit rng, latency, room)
  reserve = rate * (4 * latency + 1)
  (at, length) = (end + rng.below([5, 60, 250][rng.below(3)]), room / (rate - 1))
  history = history_of("""
    node A memory={reserve + 4 * latency} disk=1 reserve={reserve}
    {night}
    burst A rate={rate} at={at} for={length}
    """)
  expect history.accounts[0].written_count() == rate * length
}

test "an owner that has given up on blocks is as quick to lend as if they had never existed" {
  set_time_limit(120s)
  history = history_of("""
    node A memory=24 disk=1
    node B memory=200 disk=1 copies=2
    node C memory=2000 disk=1
    neighbors A B
    neighbors B C
    burst B rate=5 at=0 for=200
    cut C at=164 for=1500
    burst A rate=5 at={1664 + each(0..60)} for=33
    """)
  expect history.accounts[0].lost.is_empty()
}

// The rule that a single crash costs a `copies=2` computer no old event, and what that rests on.
import random { Rng }
import ./blocks { Block, Tick }
import ./made_up
import ./nights { count_in_trace, history_of, lost_counts, lost_total, watch }

// A night for A, with two or three neighbors that always have room, and no cuts or faults.
data Night { text: Text, round_trip: Int, recorded_at: List<Tick>, names: List<Text> }

// A's lines, and how many blocks they record in each tick.
data Sources { text: Text = "", counts: List<Int> = List.filled(80, 0) }

fn Sources.add(edit self, kind: Str, rate: Int, start: Tick, length: Int, interval: Int = 1) {
  @text.add("{kind} A rate={rate} every={interval} at={start} for={length}\n")
  for now in start..start + length {
    if (now - start) % interval == 0 { @counts[now] += rate }
  }
}

fn insured_night(edit rng: Rng) -> Night {
  latency = rng.between(1, 3)
  round_trip = 2 * latency + [0, 0, 1, 4][rng.below(4)]
  var sources = Sources {}
  for index in 0..rng.between(1, 3) {
    kind = if index > 0 and rng.below(3) == 0 { "calibration" } else { "burst" }
    (rate, interval) = (rng.between(1, 10), [1, 1, 2, 7][rng.below(4)])
    (start, length) = (rng.below(30), rng.between(1, 50))
    sources.add(kind, rate, start, length, interval)
  }

  night_with(sources, latency, round_trip, edit rng)
}

// Events come and go during a long calibration run, so that some find none before them in memory.
fn fitful_night(edit rng: Rng) -> Night {
  latency = [1, 1, 2][rng.below(3)]
  var sources = Sources {}
  sources.add("burst", rng.between(2, 8), 0, 1)
  sources.add("calibration", rng.between(3, 12), 0, rng.between(15, 40))
  for _ in 0..rng.between(1, 2) {
    sources.add("burst", rng.between(1, 12), rng.between(5, 30), rng.between(1, 8))
  }

  night_with(sources, latency, 2 * latency, edit rng)
}

// These nights are often harder than the rule supposes, and are meant to stay so. The reserve holds
// one tick's blocks fewer, since it doesn't count the ticks at both ends of four round trips. And
// the rest of the memory may be less than the disk writes in two round trips, or nothing at all.
fn night_with(sources: Sources, latency: Int, round_trip: Int, edit rng: Rng) -> Night {
  var reserve = 0, recorded_at = List<Tick>()
  for now, count in sources.counts {
    reserve = max(reserve, sources.counts[now..].first_items(4 * round_trip).sum())
    recorded_at.grow_by(count, now)
  }

  memory = reserve + [0, 1, 10, 100][rng.below(4)]
  var text = "node A memory={memory} disk={rng.between(1, 3)} reserve={reserve} copies=2\n"
  var names: List<Text> = ["A"]
  for name in ["B", "C", "D"][..rng.between(2, 3)] {
    text.add("node {name} memory=1000000 disk=1\nneighbors A {name}\n")
    names.push(name)
  }

  text.add("node E memory=50 disk=1\nneighbors C E\n{["", "neighbors B C"][rng.below(2)]}\n")
  text.add("{sources.text}timing latency={latency} round_trip={round_trip}\n")
  Night { text, round_trip, recorded_at, names: names + ["E"] }
}

test "a single crash costs no event that was recorded more than four round trips before it" {
  set_time_limit(120s)
  var rng = random.new(each(0..300))
  night = insured_night(edit rng)
  text = if each(true, false) {
    made_up.with_priorities(night.text, night.recorded_at.size)
  } else {
    night.text
  }

  for name in night.names {
    (at, length) = (rng.between(1, 110), [1, 5, 40, 1_000_000_000][rng.below(4)])
    account = history_of("{text}crash {name} at={at} for={length}").accounts[0]
    for (kind, _, _), numbers in account.lost {
      expect kind == :calibration
        or night.recorded_at[numbers.runs[0].0] >= at - 4 * night.round_trip
    }
  }
}

fn expect_two_copies_in_time(night: Night) {
  var waiting = Set<Block>()
  _ = watch(night.text, (world, happenings) => {
    for happening in happenings {
      if happening.change is :recorded(block) and block.kind == :event { waiting.add(block) }
      if happening.change is :acted(:wrote(block, _)) { waiting.swap_remove(block) }
    }

    called = world.machines[0].node.journal.calls.get(0) else 0
    for block in waiting {
      if world.now - block.recorded_at < 4 * night.round_trip { continue }

      // A block that's fetched from two lenders has a third copy until it's written.
      copies = world.machines.count(machine => machine.node.memory.has(block.id))
      expect copies >= 2
        and (copies == 2 or block.id.number < called or world.now < 80 + 4 * night.round_trip)
    }
  })

  expect waiting.is_empty()
}

test "with room, each event is on two computers from four round trips after it's recorded" {
  set_time_limit(120s)
  var rng = random.new(each(0..100))
  expect_two_copies_in_time(insured_night(edit rng))
}

test "each event is on two computers in time, whatever came before it" {
  set_time_limit(120s)
  var rng = random.new(each(0..600))
  expect_two_copies_in_time(fitful_night(edit rng))
}

test "repeated asks don't use up the room of lenders that could each hold the whole burst twice" {
  night = """
    node A memory=192 disk=2 reserve=192 copies=2
    node B memory=532 disk=1
    node C memory=532 disk=1
    neighbors A B
    neighbors A C
    burst A rate=12 at=0 for=16
    timing latency=3
    crash {each("B", "C")} at={each(34, 45)} for=5
    """
  expect lost_total(night) == 0
}

test "with priorities, a single crash still costs no old event, even as a pulse displaces them" {
  // The pulse fills the whole reserve. The disk's next blocks, of priority 0, are in memory only if
  // the first burst has outrun the reserve.
  (rate, displaces) = each((7, false), (8, true))
  night = """
    node A memory=60 disk=2 reserve=60 copies=2
    node B memory=1000 disk=1
    node C memory=1000 disk=1
    neighbors A B
    neighbors A C
    burst A rate={rate} at=0 for=20
    burst A rate=60 at=30 for=1 priority=1
    """
  expect (count_in_trace(night, "A discards") > 0) == displaces and lost_total(night) == 0

  at = each(25..45)
  account = history_of("{night}\ncrash {each("A", "B", "C")} at={at} for=5").accounts[0]
  first_recent = rate * min(at - 8, 20) + if at - 8 > 30 { 60 } else { 0 }
  expect account.lost.values().all(numbers => numbers.runs[0].0 >= first_recent)
}

const two_roomy_lenders = """
  node B memory=100000 disk=1
  node C memory=100000 disk=1
  neighbors A B
  neighbors A C
  """

test "events that follow a spell of calibration get two copies, and outlive a lender's crash" {
  night = """
    node A memory=743 disk=1 reserve=720 copies=2
    {two_roomy_lenders}
    burst A rate=4 at=0 for=1
    burst A rate=40 at=28 for=43
    calibration A rate=40 at=0 for=45
    crash C at={each(100, 1000)} for=1
    """
  expect lost_counts(night, :event) == [0, 0, 0]
}

test "a burst that fills the reserve costs no old event while the disk waits for a crashed lender" {
  (memory, reserve, length, at, crash) =
    each((63, 60, 9, 25, "at=20 for=5"), (60, 54, 13, 26, "at=19 for=10"))
  night = """
    node A memory={memory} disk=1 reserve={reserve} copies=2
    {two_roomy_lenders}
    burst A rate=5 at=0 for={length}
    burst A rate={reserve} at={at} for=1
    calibration A rate=1 at=0 for={length}
    crash B {crash}
    """
  expect lost_counts(night, :event) == [0, 0, 0]
}

test "a single crash can cost an old event if the reserve leaves no room for the disk's next" {
  (memory, lost) = each((252 + 5, 1), (252 + 24, 0))
  night = """
    node A memory={memory} disk=3 reserve=252 copies=2
    {two_roomy_lenders}
    node D memory=100000 disk=1
    neighbors A D
    calibration A rate=2 at=0 for=13
    burst A rate=17 at=0 for=13
    burst A rate=4 at=72 for=8 priority=1
    burst A rate=252 at=101 for=1 priority=1
    timing latency=2
    """
  expect lost_total(night) == 0
  expect lost_counts("{night}\ncrash D at=72 for=1000", :event)[0] == lost
}

// So a burst that the reserve holds would find room in any of those ticks, and displace no old
// event. As in `night_with`, the reserve can be a tick's blocks short of what the rule supposes.
test "the reserve is free from four round trips after a burst, whichever computer then crashes" {
  set_time_limit(120s)
  var rng = random.new(each(0..300))
  (latency, disk, length) = (rng.between(1, 2), rng.between(1, 3), rng.between(3, 20))
  (events, calibration) = (rng.between(2 * disk, 6 * disk), rng.between(1, 2 * disk))
  reserve = (events + calibration) * 8 * latency
  room = disk * 4 * latency + [0, 1, 2, 10, 40][rng.below(5)]
  quiet_from = length + 8 * latency
  night = """
    node A memory={reserve + room} disk={disk} reserve={reserve} copies=2
    {two_roomy_lenders}
    timing latency={latency}
    burst A rate={events} at=0 for={length}
    calibration A rate={calibration} every={rng.between(1, 5)} at=0 for={length}
    crash {["A", "B", "C"][rng.below(3)]} at={quiet_from + rng.below(30)} for={rng.between(1, 40)}
    """
  _ = watch(night, (world, _) => {
    expect world.now < quiet_from or world.machines[0].node.memory.slots.size <= room
  })
}

// Second copies cost this night 60 events. It would be more if fetched blocks waited with lenders.
test "an owner whose lenders are full fetches into its reserve, which frees their room" {
  night = """
    node A memory=1000 disk=1
    node B memory=400 disk=1 copies=2
    node C memory=400 disk=4
    node D memory=400 disk=2
    neighbors B A
    neighbors C B
    neighbors D B
    burst A rate=3 at=9 for=120
    burst B rate=12 at=105 for=107
    burst A rate=12 at=141 for=41
    """
  expect lost_total(night) == 60
}

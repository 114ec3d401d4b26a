// One burst, with no faults and a neighbor with room, loses nothing.
import random
import ./nights { history_of }

const roomy_neighbor = "node B memory=1000000 disk=1\nneighbors A B"

test "a long burst goes on being parked while the disk is busy with fetched blocks" {
  account = history_of("""
    node A memory=100 disk=8
    {roomy_neighbor}
    burst A rate=12 at=0 for=1000
    """).accounts[0]
  expect account.written_count() == 12_000
}

test "a burst that comes in pulses is parked between them" {
  pace = each("rate=7", "rate=14 every=2", "rate=21 every=3", "rate=35 every=5")
  account = history_of("""
    node A memory=60 disk=1
    {roomy_neighbor}
    burst A {pace} at=0 for=90
    """).accounts[0]
  expect account.written_count() == 630
}

// The least memory for which the rule holds. It takes two round trips to free a slot, and as many
// ticks' worth of blocks are kept for the disk.
fn least_memory(rate: Int, interval: Int, disk: Int, round_trip: Int) -> Int {
  ticks = 2 * round_trip
  rate * ticks.ceil_div(interval) + disk * ticks
}

test "a burst of any pace and length loses nothing, given memory for two round trips" {
  set_time_limit(120s)
  var rng = random.new(each(0..3000))
  (latency, disk) = (rng.between(1, 3), rng.between(1, 6))
  (rate, interval) = (rng.between(1, 30), if rng.below(2) == 0 { 1 } else { rng.between(2, 15) })
  memory = least_memory(rate, interval, disk, 2 * latency) + [0, 0, 1, 20, 200][rng.below(5)]
  reserve = [0, memory / 4, rng.between(0, memory)][rng.below(3)]
  account = history_of("""
    node A memory={memory} disk={disk} reserve={reserve}
    {roomy_neighbor}
    timing latency={latency}
    burst A rate={rate} every={interval} at=0 for={rng.between(1, 200)}
    """).accounts[0]
  expect account.lost.is_empty()
}

// A burst that's just a little faster than the disk is given the least room, so most of these are.
test "such a burst loses nothing with any number of other neighbors, large or small" {
  set_time_limit(120s)
  var rng = random.new(each(0..600))
  (latency, disk) = ([1, 1, 1, 2][rng.below(4)], rng.between(1, 10))
  interval = [1, 1, 1, 1, 2, 5][rng.below(6)]
  rate = disk * interval + rng.between(1, disk * interval * [1, 1, 1, 3][rng.below(4)])
  round_trip = 2 * latency + [0, 0, 0, 1][rng.below(4)]
  memory = least_memory(rate, interval, disk, round_trip) + [0, 0, 1, 20][rng.below(4)]
  reserve = [0, memory / 4, rng.between(0, memory)][rng.below(3)]
  copies = [1, 1, 1, 2][rng.below(4)]

  var night = "node A memory={memory} disk={disk} reserve={reserve} copies={copies}\n", names = ""
  count = rng.between(2, 6)
  roomy = rng.below(count)
  for id in 0..count {
    size = if id == roomy or rng.below(2) == 0 { 1_000_000 } else { rng.between(1, memory) }
    night.add("node n{id} memory={size} disk=1\n")
    names.add(" n{id}")
  }

  night.add("neighbors A{names}\ntiming latency={latency} round_trip={round_trip}\n")
  night.add("burst A rate={rate} every={interval} at=0 for={rng.between(20, 80)}")
  expect history_of(night).accounts[0].lost.is_empty()
}

test "a lone burst loses nothing and is written as soon, with room next door for just one copy" {
  set_time_limit(120s)
  var rng = random.new(each(0..600))
  (latency, disk) = (rng.between(1, 3), rng.between(1, 6))
  (rate, interval) = (rng.between(1, 30), if rng.below(2) == 0 { 1 } else { rng.between(2, 15) })
  length = rng.between(1, 80)
  memory = least_memory(rate, interval, disk, 2 * latency) + [0, 0, 1, 20, 200][rng.below(5)]
  reserve = [0, memory / 4, rng.between(0, memory)][rng.below(3)]

  // B has room for the burst's largest backlog, and no more.
  var backlog = 0, largest = 1
  for now in 0..length {
    backlog = max(backlog + (if now % interval == 0 { rate } else { 0 }) - disk, 0)
    largest = max(largest, backlog)
  }

  night = """
    node A memory={memory} disk={disk} reserve={reserve} copies=2
    node B memory={largest} disk=1 reserve=0
    neighbors A B
    timing latency={latency}
    burst A rate={rate} every={interval} at=0 for={length}
    """
  (two, one) = (history_of(night), history_of(night.replace("copies=2", "")))
  expect two.accounts[0].lost.is_empty() and two.last_settled_at <= one.last_settled_at
}

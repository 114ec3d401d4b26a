fn network_with(lines: Str) -> Network {
  nodes = "node A memory=1 disk=1\nnode B memory=1 disk=1\nnode C memory=1 disk=1"
  Network(scenario.parse("{nodes}\n{lines}"), 1)
}

test "outside a period of faults, a message arrives once, after the latency" {
  var network = network_with("timing latency=3\nfaults drop=100 at=10 for=5")
  expect network.send(0, 1, 9) == [12] and network.send(0, 1, 15) == [18]
  expect network.send(0, 1, 10).is_empty() and network.send(0, 1, 14).is_empty()
}

test "a cut stops the messages that cross it, both ways" {
  var network = network_with("cut A B at=0 for=5")
  expect network.send(0, 2, 0).is_empty() and network.send(2, 1, 4).is_empty()
  expect network.send(0, 1, 0) == [1] and network.send(0, 2, 5) == [6]
}

test "faults happen about as often as the scenario says" {
  var network = network_with("faults drop=20 repeat=50 delay=2 at=0 for=1")
  var arrivals = List<Tick>()
  for _ in 0..10_000 { arrivals.append(network.send(0, 1, 0)) }

  expect 1800 < network.dropped < 2200 and 3800 < network.repeated < 4200
  expect arrivals.size == network.sent - network.dropped + network.repeated
  expect Set.of(arrivals) == Set.of([1, 2, 3])
}

test "where faults overlap, any of them can drop or repeat a message, and the longest delay applies" {
  calm = "faults at=0 for=9"
  stormy = "faults drop=100 at=0 for=1\nfaults repeat=100 delay=2 at=1 for=1"
  var network = network_with(each("{calm}\n{stormy}", "{stormy}\n{calm}"))
  expect network.send(0, 1, 0).is_empty()

  arrivals = List.filled_by(50, _ => network.send(0, 1, 1)).flat_map(times => times)
  expect arrivals.size == 100 and Set.of(arrivals) == Set.of([2, 3, 4])
}

test "a cut drops messages during faults too, and they're counted" {
  var network = network_with("cut A at=0 for=1\nfaults repeat=100 at=0 for=1")
  expect network.send(0, 1, 0).is_empty() and network.dropped == 1 and network.repeated == 0
}

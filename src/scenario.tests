import ./made_up
import ./plain_groups

// What's wrong with a line that follows two nodes, A and B.
fn mistake_in(line: Str) -> Text {
  _ = parse("node A memory=8 disk=1\nnode B memory=8 disk=1\n{line}") catch invalid {
    expect invalid.line_number == 3
    return invalid.message
  }

  "nothing"
}

test "nodes and sources are read, and comments are skipped" {
  scenario = parse("""
    # A quiet day.
    node A memory=8 disk=2

    burst A for=3 at=10 rate=5  # in any order
    calibration A rate=1 every=7 at=0 for=100
    """)

  expect scenario.settings(0).memory == 8 and scenario.settings(0).disk == 2
  expect scenario.sources == [
    Source { computer: 0, kind: :event, rate: 5, period: Period { start: 10, end: 13 } },
    Source {
      computer: 0,
      kind: :calibration,
      rate: 1,
      interval: 7,
      period: Period { start: 0, end: 100 },
    },
  ]
}

test "each mistake in a node or a source is explained" {
  expect mistake_in("nod C") == "a line can't begin with nod"
  expect mistake_in("node A memory=1 disk=1") == "there's already a node named A"
  expect mistake_in("node C D memory=1 disk=1") == "node takes one name"
  expect mistake_in("node C> memory=1 disk=1")
    == "a name can only have ASCII letters, digits, - and _"
  expect mistake_in("node C memory=1") == "node needs disk="
  expect mistake_in("node C memory=1 disk=1 disk=2") == "disk= is given twice"
  expect mistake_in("node C memory=1 disk=1 speed=2") == "node has no option speed="
  expect mistake_in("burst C rate=1 at=0 for=1") == "no node named C comes before this line"
}

test "a number has to be in range" {
  value = each("0", "-1", "", "1.5", "1000000001", "99999999999999999999")
  expect mistake_in("burst A rate={value} at=0 for=1")
    == "rate= must be a whole number from 1 to 1000000000"
}

expect parse("# nothing") fails Invalid { line_number: none, .. }

test "each mistake about the network is explained" {
  expect mistake_in("faults drop=101 at=0 for=1") == "drop= must be a whole number from 0 to 100"
  expect mistake_in("faults A drop=1 at=0 for=1") == "faults takes no names"
  expect mistake_in("cut at=0 for=1") == "cut needs at least 1 name"
  expect mistake_in("cut A A at=0 for=1") == "a name is given twice"
  expect mistake_in("timing latency=0") == "latency= must be a whole number from 1 to 1000000000"
}

test "neighbors lend both ways, and a node's other settings have defaults" {
  scenario = parse("""
    node A memory=9 disk=1
    node B memory=9 disk=1 reserve=0
    node C memory=9 disk=1
    neighbors A B
    neighbors C B A
    timing latency=2
    faults delay=3 at=0 for=1
    """)
  expect scenario.settings(1).neighbors == [0, 2] and scenario.settings(2).neighbors == [1, 0]
  expect scenario.settings(0).reserve == 2 and scenario.settings(1).reserve == 0
  expect scenario.settings(0).round_trip == 10 and scenario.settings(0).patience == 500
  expect mistake_in("neighbors A") == "neighbors needs at least 2 names"
  expect mistake_in("node C memory=4 disk=1 reserve=5")
    == "reserve= must be a whole number from 0 to 4"
}

test "a later timing line replaces only the values that it gives" {
  scenario = parse("""
    node A memory=9 disk=1
    timing latency=2 round_trip=7 patience=30
    timing patience=40
    timing
    """)
  expect scenario.timing == Timing { latency: 2, round_trip: 7, patience: 40 }
  expect scenario.settings(0).round_trip == 7 and scenario.settings(0).patience == 40
}

test "a line can join two groups that earlier lines made, and a lone computer is a group" {
  scenario = parse("""
    node A memory=9 disk=1
    node B memory=9 disk=1
    node Z memory=9 disk=1
    node C memory=9 disk=1
    node D memory=9 disk=1
    neighbors D A
    neighbors B C
    neighbors C D
    """)
  expect scenario.settings(each(0, 1, 3, 4)).group == [0, 1, 3, 4]
  expect scenario.settings(2).group == [2]
}

test "each computer is given the group that a plain search finds" {
  scenario = parse(made_up.racks_text(each(0..1000)))
  for id in 0..scenario.computers.size {
    expect scenario.settings(id).group == plain_groups.group_of(scenario, id)
  }
}

test "a node keeps one copy or two" {
  scenario = parse("""
    node A memory=9 disk=1
    node B memory=9 disk=1 copies=1
    node C memory=9 disk=1 copies=2
    """)
  expect scenario.computers.map(computer => computer.copies) == [1, 1, 2]
  expect mistake_in("node C memory=9 disk=1 copies={each("0", "3", "-1", "", "two")}")
    == "copies= must be a whole number from 1 to 2"
}

test "a source has a priority from 0 to 9, and nothing else has one" {
  line = "{each("burst", "calibration")} A rate=1 at=0 for=1"
  scenario = parse("node A memory=9 disk=1\n{line}\n{line} priority=0\n{line} priority=9")
  expect scenario.sources.map(source => source.priority) == [0, 0, 9]
  expect mistake_in("{line} priority={each("10", "256", "-1", "", "1.5", "high")}")
    == "priority= must be a whole number from 0 to 9"
  expect mistake_in("node C memory=9 disk=1 priority=1") == "node has no option priority="
}

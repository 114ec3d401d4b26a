// What to simulate, and how it's read from text. README.md describes the format.
part groups

import graph { UnionFind }
import ./blocks { Kind, NodeId, Priority, Tick, max_priority }
import ./lines { Line, Mistake }
import ./memory { Capacity }
import ./node { Settings }

pub data Scenario {
  computers: List<Computer> = [],
  sources: List<Source> = [],
  crashes: List<Crash> = [],
  faults: List<Faults> = [],
  cuts: List<Cut> = [],
  timing: Timing = Timing {},
}

pub data Computer {
  name: Text,
  memory: Capacity,
  disk: Int,
  reserve: Int,
  copies: Int,  // of each of its event blocks
  neighbors: List<NodeId> = [],
  group: Int = 0,  // the same for all the computers that a chain of neighbors joins
}

// The ticks from `start` up to, but not including, `end`.
pub data Period { start: Tick, end: Tick }

pub fn Period.has(self, time: Tick) -> Bool { @start <= time < @end }

// The detector hands `rate` blocks to a computer once in every `interval` ticks of the period.
pub data Source {
  computer: NodeId,
  kind: Kind,
  priority: Priority = 0,
  rate: Int,
  interval: Int = 1,
  period: Period,
}

pub data Crash { computer: NodeId, period: Period }

// `drop` and `repeat` are percentages of the messages, and `delay` is the most extra ticks.
pub data Faults { drop: Int, repeat: Int, delay: Int, period: Period }

// No message passes between the computers on this side and the rest.
pub data Cut { side: List<NodeId>, period: Period }

pub data Timing { latency: Int = 1, round_trip: Int? = none, patience: Int? = none }

pub data Invalid { line_number: Int?, message: Text }

pub fn Scenario.settings(self, id: NodeId) -> Settings {
  // A node is told of all the computers in its group, and of no others.
  claim every other: NodeId {
    result.group.has(other)
      == (0 <= other < @computers.size and @computers[other].group == @computers[id].group)
  }

  computer = @computers[id]
  longest_delay = @faults.map(faults => faults.delay).max() else 0
  round_trip = @timing.round_trip else (2 * (@timing.latency + longest_delay))
  Settings {
    id,
    memory: computer.memory,
    disk: computer.disk,
    reserve: computer.reserve,
    copies: computer.copies,
    round_trip,
    patience: @timing.patience else (50 * round_trip),
    neighbors: computer.neighbors,
    group: @group_of(id),
  }
}

pub fn parse(text: Str) -> Scenario {
  claim if succeeds {
    are_groups(result.computers, result.computers.map(each => each.group))
  }

  var scenario = Scenario {}
  for index, line in text.lines() {
    scenario.add_line(line) catch mistake {
      fail Invalid { line_number: index + 1, message: mistake.message }
    }
  }

  if scenario.computers.is_empty() {
    fail Invalid { line_number: none, message: "a scenario needs at least one node" }
  }

  groups = find_groups(scenario.computers)
  for id, edit computer in scenario.computers { computer.group = groups[id] }
  scenario
}

// The command refuses a round trip that no reply can meet. That isn't part of `parse`, since the
// nodes have to keep their rules however late the replies are, and tests make them all late this
// way.
pub fn Scenario.check_round_trip(self) {
  least = 2 * @timing.latency
  if @timing.round_trip is some(ticks) and ticks < least {
    fail Invalid {
      line_number: none,
      message: "round_trip= must be at least {least}, which is twice the latency",
    }
  }
}

fn Scenario.add_line(edit self, text: Str) {
  var line = lines.split(text) else return
  match line.keyword {
    "node" => @add_computer(edit line)
    "neighbors" => @add_neighbors(line)
    "burst" => @add_source(edit line, :event)
    "calibration" => @add_source(edit line, :calibration)
    "crash" =>
      @crashes.push(Crash { computer: @find(only_name(line)), period: read_period(edit line) })
    "faults" => @add_faults(edit line)
    "cut" => @cuts.push(Cut { side: @find_all(line, 1), period: read_period(edit line) })
    "timing" => @set_timing(edit line)
    else => fail Mistake { message: "a line can't begin with {line.keyword}" }
  }

  line.refuse_unread_options()
}

fn Scenario.add_computer(edit self, edit line: Line) {
  name = only_name(line)
  if not name.bytes.all(byte => byte.is_letter() or byte.is_digit() or byte is '-' | '_') {
    fail Mistake { message: "a name can only have ASCII letters, digits, - and _" }
  }

  if @computers.any(computer => computer.name == name) {
    fail Mistake { message: "there's already a node named {name}" }
  }

  memory = line.required("memory", 1)
  reserve = line.optional("reserve", 0, memory) else (memory / 4)
  disk = line.required("disk", 1)
  @computers.push(Computer {
    name,
    memory,
    reserve,
    disk,
    copies: line.optional("copies", 1, 2) else 1,
  })
}

fn Scenario.add_neighbors(edit self, line: Line) {
  named = @find_all(line, 2)
  for id in named {
    for other in named {
      if other != id { @computers[id].neighbors.push_unique(other) }
    }
  }
}

fn Scenario.add_source(edit self, edit line: Line, kind: Kind) {
  @sources.push(Source {
    computer: @find(only_name(line)),
    kind,
    rate: line.required("rate", 1),
    interval: line.optional("every", 1) else 1,
    period: read_period(edit line),
    priority: u8(line.optional("priority", 0, max_priority) else 0),
  })
}

fn Scenario.add_faults(edit self, edit line: Line) {
  refuse_names(line)
  @faults.push(Faults {
    drop: line.optional("drop", 0, 100) else 0,
    repeat: line.optional("repeat", 0, 100) else 0,
    delay: line.optional("delay", 0) else 0,
    period: read_period(edit line),
  })
}

fn Scenario.set_timing(edit self, edit line: Line) {
  refuse_names(line)
  @timing.latency = line.optional("latency", 1) else @timing.latency
  @timing.round_trip = line.optional("round_trip", 1) else @timing.round_trip
  @timing.patience = line.optional("patience", 1) else @timing.patience
}

fn Scenario.find_all(self, line: Line, at_least: Int) -> List<NodeId> {
  if line.names.size < at_least {
    fail Mistake { message: "{line.keyword} needs at least {at_least.with_noun("name", "names")}" }
  }

  if Set.of(line.names).size < line.names.size { fail Mistake { message: "a name is given twice" } }
  line.names.map(name => @find(name))
}

fn Scenario.find(self, name: Str) -> NodeId {
  @computers.find_where(computer => computer.name == name)
    else fail Mistake { message: "no node named {name} comes before this line" }
}

fn only_name(line: Line) -> Text {
  [name] = line.names else fail Mistake { message: "{line.keyword} takes one name" }
  name
}

fn refuse_names(line: Line) {
  if not line.names.is_empty() { fail Mistake { message: "{line.keyword} takes no names" } }
}

fn read_period(edit line: Line) -> Period {
  start = line.required("at", 0)
  Period { start, end: start + line.required("for", 1) }
}

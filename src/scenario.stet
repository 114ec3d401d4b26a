// What to simulate, and how it's read from text. README.md describes the format.
import ./blocks { Kind, NodeId, Tick }
import ./lines { Line, Mistake }
import ./memory { Capacity }
import ./node { Settings }

pub data Scenario {
  computers: List<Computer> = [],
  sources: List<Source> = [],
  crashes: List<Crash> = [],
}

pub data Computer { name: Text, memory: Capacity, disk: Int }

// The ticks from `start` up to, but not including, `end`.
pub data Period { start: Tick, end: Tick }

// The detector hands `rate` blocks to a computer once in every `interval` ticks of the period.
pub data Source { computer: NodeId, kind: Kind, rate: Int, interval: Int = 1, period: Period }

pub data Crash { computer: NodeId, period: Period }

pub data Invalid { line_number: Int?, message: Text }

pub fn Scenario.settings(self, id: NodeId) -> Settings {
  computer = @computers[id]
  Settings { id, memory: computer.memory, disk: computer.disk }
}

pub fn parse(text: Str) -> Scenario {
  var scenario = Scenario {}
  for index, line in text.lines() {
    scenario.add_line(line) catch mistake {
      fail Invalid { line_number: index + 1, message: mistake.message }
    }
  }

  if scenario.computers.is_empty() {
    fail Invalid { line_number: none, message: "a scenario needs at least one node" }
  }

  scenario
}

fn Scenario.add_line(edit self, text: Str) {
  var line = lines.split(text) else return
  match line.keyword {
    "node" => @add_computer(edit line)
    "burst" => @add_source(edit line, :event)
    "calibration" => @add_source(edit line, :calibration)
    "crash" =>
      @crashes.push(Crash { computer: @find(only_name(line)), period: read_period(edit line) })
    else => fail Mistake { message: "a line can't begin with {line.keyword}" }
  }

  line.refuse_unread_options()
}

fn Scenario.add_computer(edit self, edit line: Line) {
  name = only_name(line)
  if not name.bytes.all(byte => byte.is_letter() or byte.is_digit() or byte is '-' | '_') {
    fail Mistake { message: "a name can only have ASCII letters, digits, - and _" }
  }

  if @computers.any(computer => computer.name == name) {
    fail Mistake { message: "there's already a node named {name}" }
  }

  memory = line.required("memory", 1)
  @computers.push(Computer { name, memory, disk: line.required("disk", 1) })
}

fn Scenario.add_source(edit self, edit line: Line, kind: Kind) {
  @sources.push(Source {
    computer: @find(only_name(line)),
    kind,
    rate: line.required("rate", 1),
    interval: line.optional("every", 1) else 1,
    period: read_period(edit line),
  })
}

fn Scenario.find(self, name: Str) -> NodeId {
  @computers.find_where(computer => computer.name == name)
    else fail Mistake { message: "no node named {name} comes before this line" }
}

fn only_name(line: Line) -> Text {
  [name] = line.names else fail Mistake { message: "{line.keyword} takes one name" }
  name
}

fn read_period(edit line: Line) -> Period {
  start = line.required("at", 0)
  Period { start, end: start + line.required("for", 1) }
}

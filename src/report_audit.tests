// Reads a report back, and checks what it says against the audit's own account of the run.
import ./audit { Audit }
import ./blocks { Block, BlockId, NodeId }
import ./block_audit { BlockAudit }
import ./world { World }

pub fn check(report: Str, audit: Audit, world: World) {
  names = world.scenario.computers.map(computer => computer.name)
  [summary, nodes, waits, written, lost, messages] =
    report.trim().split_text("\n\n").list() else panic("a report has six parts")

  check_summary(summary, audit)
  expect rows_of(nodes, 1) == node_rows(audit, world)
  expect rows_of(waits, 2).sorted() == wait_rows(audit, names).sorted()

  written_under = headings_in(written, names)
  lost_under = headings_in(lost, names)
  expect written_under.size + lost_under.size == audit.recorded.size
  for id, block in audit.recorded {
    if audit.was_written[id.owner][id.number] {
      expect block.written_via.map(route => route_of(route, names)).has(written_under[id])
    } else {
      expect lost_under.get(id) == "{sort_of(block.block)} {cause_of(block, names)}"
    }
  }

  (sent, dropped, repeated) = (world.network.sent, world.network.dropped, world.network.repeated)
  expect sent == audit.sent_at.values().sum(times => times.size)
  expect sent - dropped + repeated == audit.delivered
  expect messages
    == "Messages: {sent.with_commas()} sent, {dropped.with_commas()} dropped, {repeated.with_commas()} repeated."
}

fn check_summary(summary: Str, audit: Audit) {
  recorded = audit.recorded.size.with_noun("block", "blocks")
  written = audit.was_written.sum(outcomes => outcomes.count(it => it)).with_commas()
  lost = audit.was_written.sum(outcomes => outcomes.count(it => not it)).with_commas()
  end = audit.recorded.map((_, block) => block.settled_at else 0).max() else 0
  expect summary == "{recorded} recorded, {written} written and {lost} lost, by tick {end}."
}

// A table's rows, with one space between columns and no commas in numbers.
fn rows_of(part: Str, heading_lines: Int) -> List<Text> {
  lines = part.lines()
  lines[min(heading_lines, lines.size)..].map(
    line => line.words().list().join(" ").replace(",", "")
  )
}

fn node_rows(audit: Audit, world: World) -> List<Text> {
  List.filled_by(world.machines.size, owner => {
    computer = world.scenario.computers[owner]
    own = audit.recorded.values().map(each => each.block).filter(block => block.id.owner == owner)
    lost = own.filter(block => not audit.was_written[owner][block.id.number])
    events = lost.count(block => block.kind == :event)
    counts = "{own.size} {own.size - lost.size} {events} {lost.size - events}"
    "{computer.name} {counts} {audit.peaks[owner]}/{computer.memory}"
  })
}

// A block stops waiting when it's settled, even if a spare copy of it stays on.
fn wait_rows(audit: Audit, names: [Text]) -> List<Text> {
  var lengths = Map<(NodeId, NodeId), List<Int>>()
  for id, block in audit.recorded {
    settled_at = block.settled_at else panic("every block is settled")
    for stay in block.stays[..block.when_settled.size] {
      end = min(stay.until else settled_at, settled_at)
      lengths.get_or_insert((id.owner, stay.host), []).push(end - stay.since)
    }
  }

  lengths.map((key, ticks) => {
    mean = F64(ticks.sum()) / F64(ticks.size)
    "{names[key.0]} {names[key.1]} {ticks.size} {mean.to_fixed(1)} {ticks.max() else 0}"
  })
}

fn route_of(route: [NodeId], names: [Text]) -> Text {
  if route.is_empty() { "straight to disk" } else { "via {route.map(id => names[id]).join(" > ")}" }
}

fn sort_of(block: Block) -> Text {
  "{block.kind.name} of priority {block.priority}".trim_suffix(" of priority 0")
}

fn cause_of(block: BlockAudit, names: [Text]) -> Text {
  if block.when_settled.first_where(stay => stay.until is none) is some(stay) {
    return "stranded on {names[stay.host]}, which didn't answer in time"
  }

  match block.mishaps.last() else panic("a lost block has had a mishap") {
    :missed => "recorded while it was down"
    :discarded(host) => "discarded by {names[host]}"
    :wiped(host) => "in {names[host]}'s memory when it crashed"
  }
}

// What each block's heading says of it, apart from the owner, the count and the word "blocks".
// This also checks those counts, and that no block is listed twice.
fn headings_in(part: Str, names: [Text]) -> Map<BlockId, Text> {
  var headings = Map<BlockId, Text>()
  for entry in part.replace("\n    ", "\t").lines()[1..] {
    (heading, some(runs)) = entry.cut('\t') else panic("a heading has numbers below it")
    [name, count, ..] = heading.words().list() else panic("a heading has an owner and a count")
    owner = names.find(name.trim_suffix(",")) else panic("a heading names the owner")
    numbers = runs.words().list().flat_map(run => numbers_in(run))
    expect count == numbers.size.with_commas() and numbers.is_sorted()

    noun = if numbers.size == 1 { "block" } else { "blocks" }
    what = heading.words().list()[2..].filter(word => word != noun).join(" ")
    for number in numbers { expect headings.put(BlockId { owner, number }, what) is none }
  }

  headings
}

fn numbers_in(run: Str) -> List<Int> {
  ends = run.split('-').map(end => end.to_int() else panic("a run is made of numbers"))
  List.filled_by(ends[ends.size - 1] - ends[0] + 1, offset => ends[0] + offset)
}

// Puts a finished run into words.
import unicode { Align }
import unicode/wrapping
import ./blocks { NodeId }
import ./history { Cause, History, Numbers, Route }
import ./network { Network }
import ./world { World }

const list_width = 92.0

pub fn describe(world: World, history: History) -> Text {
  [
    summary(world, history),
    node_table(world, history),
    section("Where blocks waited", wait_table(world, history)),
    section("Written blocks, by route", written_list(world, history)),
    losses(world, history),
    message_counts(world.network),
  ].join("\n")
}

pub fn losses(world: World, history: History) -> Text {
  section("Lost blocks", lost_list(world, history))
}

fn section(title: Str, body: Str) -> Text {
  if body.is_empty() { "{title}: none\n" } else { "{title}:\n{body}" }
}

fn summary(world: World, history: History) -> Text {
  recorded = world.machines.sum(machine => machine.numbered)
  written = history.accounts.sum(account => account.written_count())
  lost =
    history.accounts.sum(account => account.lost_count(:event) + account.lost_count(:calibration))
  outcomes = "{written.with_commas()} written and {lost.with_commas()} lost"
  "{recorded.with_noun("block", "blocks")} recorded, {outcomes}, by tick {history.last_settled_at}.\n"
}

fn message_counts(network: Network) -> Text {
  faults = "{network.dropped.with_commas()} dropped, {network.repeated.with_commas()} repeated"
  "Messages: {network.sent.with_commas()} sent, {faults}.\n"
}

fn node_table(world: World, history: History) -> Text {
  var rows: List<List<Text>> = [
    ["Node", "Recorded", "Written", "Lost events", "Lost calibration", "Peak memory"],
  ]
  for id, machine in world.machines {
    account = history.accounts[id]
    rows.push([
      name(world, id),
      machine.numbered.with_commas(),
      account.written_count().with_commas(),
      account.lost_count(:event).with_commas(),
      account.lost_count(:calibration).with_commas(),
      "{machine.peak_slots}/{machine.node.settings.memory}",
    ])
  }

  alignments: List<Align> = [:left, :right, :right, :right, :right, :right]
  unicode.format_table(rows, alignments)
}

fn wait_table(world: World, history: History) -> Text {
  var rows: List<List<Text>> = [["Owner", "Waited in", "Stays", "Mean ticks", "Longest"]]
  for owner, account in history.accounts {
    for host, waits in account.waits {
      mean = F64(waits.total_ticks) / F64(waits.stays)
      rows.push([
        name(world, owner),
        name(world, host),
        waits.stays.with_commas(),
        mean.to_fixed(1),
        waits.longest.with_commas(),
      ])
    }
  }

  alignments: List<Align> = [:left, :left, :right, :right, :right]
  if rows.size == 1 { "" } else { unicode.format_table(rows, alignments) }
}

fn written_list(world: World, history: History) -> Text {
  var text = ""
  for owner, account in history.accounts {
    for route, numbers in account.written {
      count = numbers.count.with_noun("block", "blocks")
      text.add(entry("{name(world, owner)}, {count} {route_text(world, route)}", numbers))
    }
  }

  text
}

fn lost_list(world: World, history: History) -> Text {
  var text = ""
  for owner, account in history.accounts {
    for (kind, priority, cause), numbers in account.lost {
      count = numbers.count.with_noun("{kind.name} block", "{kind.name} blocks")
      worth = if priority > 0 { " of priority {priority}" } else { "" }
      text.add(entry("{name(world, owner)}, {count}{worth} {cause_text(world, cause)}", numbers))
    }
  }

  text
}

// A heading, and below it every one of the numbers.
fn entry(heading: Str, numbers: Numbers) -> Text {
  runs =
    numbers.runs.map(((first, last)) => if first == last { "{first}" } else { "{first}-{last}" })
  var text = "{heading}\n"
  for row in wrapping.at_spaces(runs.join(" "), list_width, word => F64(word.size)) {
    text.add("    {row}\n")
  }

  text
}

fn route_text(world: World, route: Route) -> Text {
  if route.is_empty() { return "straight to disk" }
  "via {route.map(id => name(world, id)).join(" > ")}"
}

fn cause_text(world: World, cause: Cause) -> Text {
  match cause {
    :discarded_by(id) => "discarded by {name(world, id)}"
    :crash_of(id) => "in {name(world, id)}'s memory when it crashed"
    :owner_was_down => "recorded while it was down"
    :stranded_on(id) => "stranded on {name(world, id)}, which didn't answer in time"
  }
}

fn name(world: World, id: NodeId) -> Text { world.scenario.computers[id].name }

// What happens in one group doesn't depend on the others.
import ./made_up
import ./nights { watch }
import ./plain_groups
import ./scenario
import ./tracing

// A scenario's lines, with only these computers in them.
fn alone(text: Str, names: [Text]) -> Text {
  text.lines()
    .filter_map(line => {
      words = line.words().list()
      kept = words[1..].filter(word => word.has('=') or names.has(word))
      if words[0] == "timing" or names.has(kept.first() else "") {
        "{words[0]} {kept.join(" ")}"
      } else {
        none
      }
    })
    .join("\n")
}

// What the trace and the report say about these computers, without the tables' padding.
fn said_of(text: Str, names: [Text]) -> List<Text> {
  var said = List<Text>()
  run = watch(text, (world, happenings) => {
    for happening in happenings {
      if names.has(world.scenario.computers[happening.node].name) {
        said.push(tracing.line(world.scenario, happening))
      }
    }
  })

  for line in run.report().replace("\n    ", " ").lines() {
    words = line.words().list()
    if words.first() is some(first) and names.has(first.trim_suffix(",")) {
      said.push(words.join(" "))
    }
  }

  said
}

test "with no faults line, each group has the same trace and report as when it's run alone" {
  set_time_limit(120s)
  shape = each(0..650)
  racks = made_up.racks_text(shape)
  text = if shape < 500 { racks } else { made_up.with_copies(racks, shape) }
  whole = scenario.parse(text)
  for id in 0..whole.computers.size {
    group = plain_groups.group_of(whole, id)
    if id != group[0] { continue }
    names = group.map(member => whole.computers[member].name)
    expect said_of(text, names) == said_of(alone(text, names), names)
  }
}

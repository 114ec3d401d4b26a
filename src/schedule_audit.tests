// Checks that a run plays the scenario as it's written, since the other checks take its word for
// what was recorded and when a computer was down.
import ./blocks { Kind, NodeId, Priority, Tick }
import ./scenario { Scenario }
import ./world { Happening }

fn is_down(scenario: Scenario, node: NodeId, now: Tick) -> Bool {
  scenario.crashes.any(
    crash => crash.computer == node and crash.period.start <= now < crash.period.end
  )
}

// The blocks that the detector owes this computer, in order.
fn blocks_due(scenario: Scenario, node: NodeId) -> List<(Tick, Kind, Priority)> {
  var due = List<(Tick, Kind, Priority)>()
  for source in scenario.sources {
    if source.computer != node { continue }
    for now in source.period.start..source.period.end {
      if (now - source.period.start) % source.interval == 0 {
        due.grow_by(source.rate, (now, source.kind, source.priority))
      }
    }
  }

  due.sorted_by(((now, _, _)) => now)
}

pub fn check(scenario: Scenario, run: [Happening]) {
  for node in 0..scenario.computers.size {
    var recorded = List<(Tick, Kind, Priority)>(), missed = List<Int>(), crashed_at = List<Tick>()
    for happening in run {
      if happening.node != node { continue }
      match happening.change {
        :recorded(block) => {
          expect block.id.owner == node and block.id.number == recorded.size
          expect block.recorded_at == happening.now
          recorded.push((happening.now, block.kind, block.priority))
        }
        :missed(id) => missed.push(id.number)
        :crashed(_) => crashed_at.push(happening.now)
        :restarted | :acted(_) => expect not is_down(scenario, node, happening.now)
      }
    }

    expect recorded == blocks_due(scenario, node)
    expect missed == List
      .filled_by(recorded.size, number => number)
      .filter(number => is_down(scenario, node, recorded[number].0))
    expect crashed_at
      == scenario.crashes
        .filter(crash => crash.computer == node)
        .map(crash => crash.period.start)
        .sorted()
  }
}

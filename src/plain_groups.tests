// Works out the groups from their definition, slowly, to check the program against.
import ./blocks { NodeId }
import ./scenario { Scenario }

// This computer and all those that a chain of neighbors joins to it, in the scenario's order.
pub fn group_of(scenario: Scenario, id: NodeId) -> List<NodeId> {
  var group: List<NodeId> = [id], visited = 0
  while visited < group.size {
    for neighbor in scenario.computers[group[visited]].neighbors { group.push_unique(neighbor) }
    visited += 1
  }

  group.sorted()
}

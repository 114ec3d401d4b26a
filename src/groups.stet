// Which computers a chain of neighbors joins. A block can reach any of those, and no others.
part of scenario

// The computers in this one's group, in the order that they were declared.
fn Scenario.group_of(self, id: NodeId) -> List<NodeId> {
  var members = List<NodeId>()
  for other, computer in @computers {
    if computer.group == @computers[id].group { members.push(other) }
  }

  members
}

// A number for each computer, which it shares with just the others in its group.
fn find_groups(computers: [Computer]) -> List<Int> {
  claim are_groups(computers, result)

  var groups = UnionFind()
  for id, computer in computers {
    invariant has_merged_no_strangers(computers, groups)
    invariant every earlier in 0..id {
      every other in computers[earlier].neighbors {
        groups.smallest_in_set(other) == groups.smallest_in_set(earlier)
      }
    }

    for neighbor in computer.neighbors {
      // Joining two neighbors can't put strangers in one group.
      invariant has_merged_no_strangers(computers, groups)

      _ = groups.union(id, neighbor)
    }
  }

  groups.labels(computers.size)
}

// Whether two computers have the same number just when a chain of neighbors joins them.
spec fn are_groups(computers: [Computer], numbers: [Int]) -> Bool {
  numbers.size == computers.size
    and joins_neighbors(computers, numbers)
    and joins_no_strangers(computers, numbers)
}

// A block is only parked on a neighbor, so this keeps it where its owner will call for it.
spec fn joins_neighbors(computers: [Computer], numbers: [Int]) -> Bool {
  every id, computer in computers {
    every other in 0..computers.size {
      if computer.neighbors.has(other) { numbers[other] == numbers[id] }
    }
  }
}

// However the computers are split into two sides, if that parts no neighbors, it parts no group.
spec fn joins_no_strangers(computers: [Computer], numbers: [Int]) -> Bool {
  every side: Set<NodeId> {
    if parts_no_neighbors(computers, side) {
      every a in 0..numbers.size {
        every b in 0..numbers.size {
          if numbers[a] == numbers[b] { side.has(a) == side.has(b) }
        }
      }
    }
  }
}

spec fn parts_no_neighbors(computers: [Computer], side: Set<NodeId>) -> Bool {
  every id, computer in computers {
    every neighbor in computer.neighbors { side.has(neighbor) == side.has(id) }
  }
}

// The same as joins_no_strangers, partway through the search.
spec fn has_merged_no_strangers(computers: [Computer], groups: UnionFind) -> Bool {
  every side: Set<NodeId> {
    if parts_no_neighbors(computers, side) {
      every id: NodeId { side.has(groups.smallest_in_set(id)) == side.has(id) }
    }
  }
}

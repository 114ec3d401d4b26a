import ./blocks { Kind }
import ./ledger { Record }

fn block(owner: NodeId, number: Int, kind: Kind = :event) -> Block {
  Block { id: BlockId { owner, number }, kind, recorded_at: 0 }
}

fn Node.record(edit self, now: Tick, kinds: [Kind]) -> List<Action> {
  recorded = List.filled_by(kinds.size, i => block(@settings.id, @numbered + i, kinds[i]))
  @step(Input { now, numbered: @numbered + kinds.size, recorded })
}

fn Node.drain(edit self) {
  while @wake_time() is some(now) { _ = @record(now, []) }
}

test "blocks that the disk can take at once need no memory" {
  var node = Node(Settings { id: 0, memory: 1, disk: 2 })
  expect node.record(0, [:event, :event]) == [:wrote(block(0, 0)), :wrote(block(0, 1))]
  expect node.wake_time() is none
}

test "a discarded block gets a loss record when its turn comes" {
  var node = Node(Settings { id: 0, memory: 2, disk: 1 })
  _ = node.record(0, [:event, :event, :calibration, :event])
  node.drain()

  expect node.journal.ledger.records == [
    Record { first: 0, end: 2, outcome: :written },
    Record { first: 2, end: 3, outcome: :lost(:never_parked) },
    Record { first: 3, end: 4, outcome: :written },
  ]
}

test "after a restart, what was in memory and what was missed are both named" {
  var node = Node(Settings { id: 0, memory: 5, disk: 1 })
  _ = node.record(0, [:event, :event, :event])
  var restarted = Node(node.settings, node.journal)
  _ = restarted.step(Input { now: 9, recorded: [block(0, 5)], numbered: 6 })

  expect restarted.journal.ledger.records == [
    Record { first: 0, end: 1, outcome: :written },
    Record { first: 1, end: 5, outcome: :lost(:never_parked) },
    Record { first: 5, end: 6, outcome: :written },
  ]
}

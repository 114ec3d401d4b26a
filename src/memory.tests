import ./blocks { Kind }

fn own(number: Int, kind: Kind) -> Block {
  Block { id: BlockId { owner: 0, number }, kind, recorded_at: 0 }
}

fn filled_with(kinds: [Kind]) -> Memory {
  var memory = Memory(kinds.size)
  for number, kind in kinds { expect memory.admit(own(number, kind), 0, none) is none }
  memory
}

test "calibration goes first, even if the caller would rather lose an event" {
  var memory = filled_with([:event, :calibration, :event])
  expect memory.admit(own(3, :event), 0, own(0, :event).id) == own(1, :calibration)
  expect memory.admit(own(4, :event), 0, own(0, :event).id) == own(0, :event)
  expect memory.admit(own(5, :event), 0, none) == own(4, :event)
}

test "a new calibration block displaces nothing" {
  var memory = filled_with([:event])
  expect memory.admit(own(1, :calibration), 0, none) == own(1, :calibration)
  expect memory.has(own(0, :event).id)
}

test "a full memory keeps as many event blocks as it can" (kinds: List<Kind>) {
  var memory = Memory(3)
  for number, kind in kinds { _ = memory.admit(own(number, kind), 0, none) }

  events_kept = memory.slots.values().count(slot => slot.block.kind == :event)
  expect memory.slots.size == min(kinds.size, 3)
  expect events_kept == min(kinds.count(kind => kind == :event), 3)
}

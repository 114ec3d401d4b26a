import ./blocks { Kind, Priority }

fn own(number: Int, kind: Kind, priority: Priority = 0) -> Block {
  Block { id: BlockId { owner: 0, number }, kind, recorded_at: 0, priority }
}

fn filled_with(kinds: [Kind]) -> Memory {
  var memory = Memory(kinds.size)
  for number, kind in kinds { expect memory.admit(own(number, kind), 0, none) is none }
  memory
}

test "calibration goes first, even if the caller would rather lose an event" {
  var memory = filled_with([:event, :calibration, :event])
  expect memory.admit(own(3, :event), 0, own(0, :event).id) == own(1, :calibration)
  expect memory.admit(own(4, :event), 0, own(0, :event).id) == own(0, :event)
  expect memory.admit(own(5, :event), 0, none) == own(4, :event)
}

test "a new calibration block never displaces an event, whatever its priority" {
  var memory = filled_with([:event])
  block = own(1, :calibration, each(0, 9))
  expect memory.admit(block, 0, none) == block
  expect memory.has(own(0, :event).id)
}

test "the calibration block of the lowest priority goes, and a new one loses a tie" {
  var memory = Memory(3)
  for number, priority in [2, 1, 9] { memory.store(own(number, :calibration, u8(priority)), 0) }
  expect memory.admit(own(3, :calibration, 1), 0, none)?.id.number == 3
  expect memory.admit(own(4, :calibration, 3), 0, none)?.id.number == 1

  // Even the highest goes before an event of priority 0.
  for number, gone in [0, 4, 2] {
    expect memory.admit(own(5 + number, :event), 0, none)?.id.number == gone
  }
}

test "the event block of the lowest priority goes, and a new one wins a tie" {
  var memory = Memory(4)
  for number, priority in [1, 0, 1, 9] { memory.store(own(number, :event, u8(priority)), 0) }

  // The caller only chooses among those that tie.
  expect memory.admit(own(4, :event, 1), 0, own(0, :event).id)?.id.number == 1
  expect memory.admit(own(5, :event, 1), 0, own(0, :event).id)?.id.number == 0
  expect memory.admit(own(6, :event, 2), 0, own(3, :event).id)?.id.number == 5
  expect memory.admit(own(7, :event, 0), 0, own(2, :event).id)?.id.number == 7
}

test "a full memory keeps the best of all that it was given" (given: List<(Kind, Priority)>) {
  var memory = Memory(3)
  for number, (kind, priority) in given { _ = memory.admit(own(number, kind, priority), 0, none) }

  kept = memory.slots.values().map(slot => (slot.block.kind == :event, slot.block.priority))
  expect kept.sorted()
    == given.map(((kind, priority)) => (kind == :event, priority)).sorted().last_items(3)
}

test "a full memory keeps as many event blocks as it can" (kinds: List<Kind>) {
  var memory = Memory(3)
  for number, kind in kinds { _ = memory.admit(own(number, kind), 0, none) }

  events_kept = memory.slots.values().count(slot => slot.block.kind == :event)
  expect memory.slots.size == min(kinds.size, 3)
  expect events_kept == min(kinds.count(kind => kind == :event), 3)
}

test "a promise can be redeemed once, by its borrower, until it expires" {
  var memory = Memory(9)
  memory.promise(Promise { borrower: 1, made_at: 5, slots: 2 })
  memory.promise(Promise { borrower: 1, made_at: 6, slots: 3 })
  expect memory.free_slots() == 4

  memory.expire_promises(6)
  expect memory.redeem(1, 5) == 0 and memory.redeem(2, 6) == 0
  expect memory.redeem(1, 6) == 3 and memory.redeem(1, 6) == 0
  expect memory.free_slots() == 9
}

test "promised room is taken back before a block is discarded" {
  var memory = Memory(3)
  memory.promise(Promise { borrower: 1, made_at: 0, slots: 2 })
  for number in 0..2 {
    expect memory.admit(own(number, :calibration), 0, none) is none
  }

  expect memory.redeem(1, 0) == 1
}

import ./blocks { Kind }

fn own(number: Int, kind: Kind) -> Block {
  Block { id: BlockId { owner: 0, number }, kind, recorded_at: 0 }
}

fn filled_with(kinds: [Kind]) -> Memory {
  var memory = Memory(kinds.size)
  for number, kind in kinds { expect memory.admit(own(number, kind), 0, none) is none }
  memory
}

test "calibration goes first, even if the caller would rather lose an event" {
  var memory = filled_with([:event, :calibration, :event])
  expect memory.admit(own(3, :event), 0, own(0, :event).id) == own(1, :calibration)
  expect memory.admit(own(4, :event), 0, own(0, :event).id) == own(0, :event)
  expect memory.admit(own(5, :event), 0, none) == own(4, :event)
}

test "a new calibration block displaces nothing" {
  var memory = filled_with([:event])
  expect memory.admit(own(1, :calibration), 0, none) == own(1, :calibration)
  expect memory.has(own(0, :event).id)
}

test "a full memory keeps as many event blocks as it can" (kinds: List<Kind>) {
  var memory = Memory(3)
  for number, kind in kinds { _ = memory.admit(own(number, kind), 0, none) }

  events_kept = memory.slots.values().count(slot => slot.block.kind == :event)
  expect memory.slots.size == min(kinds.size, 3)
  expect events_kept == min(kinds.count(kind => kind == :event), 3)
}

test "a promise can be redeemed once, by its borrower, until it expires" {
  var memory = Memory(9)
  memory.promise(Promise { borrower: 1, made_at: 5, slots: 2 })
  memory.promise(Promise { borrower: 1, made_at: 6, slots: 3 })
  expect memory.free_slots() == 4

  memory.expire_promises(6)
  expect memory.redeem(1, 5) == 0 and memory.redeem(2, 6) == 0
  expect memory.redeem(1, 6) == 3 and memory.redeem(1, 6) == 0
  expect memory.free_slots() == 9
}

test "promised room is taken back before a block is discarded" {
  var memory = Memory(3)
  memory.promise(Promise { borrower: 1, made_at: 0, slots: 2 })
  for number in 0..2 {
    expect memory.admit(own(number, :calibration), 0, none) is none
  }

  expect memory.redeem(1, 0) == 1
}

// The blocks of data that the detector records, and the units that every module shares.

pub type Tick = Int    // a moment of simulated time
pub type NodeId = Int  // a computer's position in the scenario

pub type Kind = calibration | event

// Of two blocks of one kind, the one with the lower priority is discarded first.
pub const max_priority = 9
pub type Priority = u8 where it <= max_priority

// The detector numbers each computer's blocks from 0, in the order that they have to be written.
pub data BlockId { owner: NodeId, number: Int }

pub BlockId is Ordered

// An insured block is kept on two computers, whenever there's room, until it's settled.
pub data Block {
  id: BlockId,
  kind: Kind,
  recorded_at: Tick,
  priority: Priority = 0,
  is_insured: Bool = false,
}

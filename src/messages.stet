// What the nodes say to each other. Any message may be lost, late or repeated.
//
// To move blocks, a node sends `ask`, gets `promise`, sends `park` and gets `parked`.
// If it also wants room for second copies, it sends `ask_with_spare`. Those need no `parked`.
// To go down to one copy, it sends `give_way` to the other holder, and gets `parked`.
// The two holders of a block send each other `news` of their copies.
// To fetch its blocks from wherever they've gone, an owner sends `call` and gets `answer`.
// A lender that's short of room sends `remind` to the owners of its guests, in case a call is due.
import ./blocks { Block, BlockId, NodeId, Tick }

pub data Envelope { from: NodeId, to: NodeId, message: Message }

pub type Message =
  | ask(slots: Size)
  | ask_with_spare(needed: Size, spare: Size)
  | promise(made_at: Tick, slots: Size)
  | park(Park)
  | give_way(Handover)
  | parked(Receipt)
  | news(News)
  | call(Call)
  | answer(Answer)
  | remind

// Uses up a promise. It may have fewer blocks than were promised, or none.
// `twins` gives the other copy of each insured block. If that's the sender's, it's keeping it.
pub data Park { promised_at: Tick, sent_at: Tick, blocks: List<Block>, twins: List<Location> = [] }

// "I think that you have these too. Keep them, so that I can let mine go."
pub data Handover { sent_at: Tick, blocks: List<Block> }

// Where a copy of a block is, or none if there's no such copy.
pub data Location { id: BlockId, host: NodeId? }

// "This is where my copies of these blocks are." The reply says the same of the receiver's copies.
pub data News { sent_at: Tick, copies: List<Location>, replies_to: Tick? = none }

// The blocks that were accepted, from the Park or Handover that was sent at that tick.
pub data Receipt { sent_at: Tick, accepted: List<BlockId> }

// "Of my blocks numbered under `below`, send me these, drop the rest, and accept no more."
// But an insured block that isn't under `settled` is dropped only if its room is needed.
pub data Call { below: Int, wanted: List<Int>, settled: Int = 0 }

// "These are all that I have of your blocks under `below`, and I'll never have another."
// `kept` has the numbers of the insured blocks that weren't wanted, and are still here.
pub data Answer { below: Int, blocks: List<Block>, kept: List<Int> = [] }

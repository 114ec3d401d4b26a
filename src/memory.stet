// One computer's memory, counted in slots of one block each.
import sorted { SortedMap }
import ./blocks { Block, BlockId, NodeId, Priority, Tick }
import ./lineup { Lineup }

pub type Capacity = Int where it >= 1

// `stored_at` is the last time that this computer was handed the block.
pub data Slot { block: Block, stored_at: Tick }

// Slots that are kept empty for a neighbor's blocks.
pub data Promise { borrower: NodeId, made_at: Tick, slots: Size }

// Sorts blocks from the highest priority to the lowest, and then by id.
data Rank { lowness: Int, id: BlockId }

Rank is Ordered

fn rank(priority: Priority, id: BlockId) -> Rank { Rank { lowness: -Int(priority), id } }

fn ranks_of(slots: SortedMap<BlockId, Slot>) -> SortedMap<Rank, ()> {
  proved require slots.is_valid()
  claim result.is_valid()
  claim every key: Rank { result.has(key) == is_rank_in(slots, key) }

  var ranks = SortedMap.new<Rank, ()>()
  ids = slots.keys()
  for done, id in ids {
    invariant ranks.is_valid()
    invariant every key: Rank {
      ranks.has(key) == (is_rank_in(slots, key) and ids[..done].has(key.id))
    }

    slot = slots.get(id) else panic("a key has a value")
    _ = ranks.put(rank(slot.block.priority, id), ())
  }

  ranks
}

spec fn is_rank_in(slots: SortedMap<BlockId, Slot>, key: Rank) -> Bool {
  slots.get(key.id) is some(slot) and key == rank(slot.block.priority, key.id)
}

pub type Memory {
  pub readonly capacity: Capacity,
  pub readonly slots: SortedMap<BlockId, Slot> = SortedMap.new(),
  calibration: Lineup = Lineup(),  // lets a discard find a calibration block without a search
  pub readonly promises: List<Promise> = [],  // oldest first
  pub readonly promised: Int = 0,

  // Finds the lowest priority without a search. It's left empty until one above 0 calls for it.
  ranks: SortedMap<Rank, ()> = SortedMap.new(),
}
  // Its own blocks, its neighbors' blocks and its outstanding promises never exceed the memory.
  claim @slots.size + @promises.sum(promise => promise.slots) <= @capacity

  claim @promised == @promises.sum(promise => promise.slots)
  claim every promise in @promises { promise.slots > 0 }

  claim @slots.is_valid()
  claim every id: BlockId {
    if @slots.get(id) is some(slot) { slot.block.id == id }
  }
  claim every id: BlockId {
    @calibration.priorities.has(id) == is_calibration(@slots.get(id))
  }
  claim every id: BlockId {
    if @calibration.priorities.get(id) is some(priority) {
      @slots.get(id)?.block.priority == priority
    }
  }

  claim @ranks.is_valid()
  claim every id: BlockId {
    if @slots.get(id) is some(slot) {
      if @ranks.size == 0 {
        slot.block.priority == 0
      } else {
        @ranks.has(rank(slot.block.priority, id))
      }
    }
  }
  claim every key: Rank {
    if @ranks.has(key) { is_rank_in(@slots, key) }
  }

spec fn is_calibration(slot: Slot?) -> Bool {
  slot is some(filled) and filled.block.kind == :calibration
}

// Whether the slot has a block of the same kind as this one, and of a lower priority.
spec fn is_lower(slot: Slot?, block: Block) -> Bool {
  slot is some(filled)
    and filled.block.kind == block.kind
    and filled.block.priority < block.priority
}

// Whether every slot holds a block, and none of those should be discarded before this one.
pub spec fn is_full_of_better(memory: Memory, gone: Block) -> Bool {
  memory.slots.size == memory.capacity
    and (gone.kind == :calibration
      or every id: BlockId { not is_calibration(memory.slots.get(id)) })
    and every id: BlockId { not is_lower(memory.slots.get(id), gone) }
}

pub fn Memory.new(capacity: Capacity) -> Memory { Memory { capacity } }

pub fn Memory.has(self, id: BlockId) -> Bool { @slots.has(id) }

pub fn Memory.free_slots(self) -> Int { @capacity - @slots.size - @promised }

pub fn Memory.promise(edit self, promise: Promise) {
  require 0 < promise.slots <= @free_slots()

  @promises.push(promise)
  @promised += promise.slots
}

// Ends a promise, so that the borrower's blocks can be stored. Returns how many slots that frees,
// which is 0 if the promise was already used, has expired or was taken back.
pub fn Memory.redeem(edit self, borrower: NodeId, made_at: Tick) -> Size {
  claim @free_slots() == old @free_slots() + result
  claim if (old @promises).any(each => each.borrower == borrower and each.made_at == made_at) {
    (old @promises).has(Promise { borrower, made_at, slots: result })
  }

  index = @promises.find_where(
    promise => promise.borrower == borrower and promise.made_at == made_at
  ) else return 0
  promise = @promises.remove(index)
  @promised -= promise.slots
  promise.slots
}

pub fn Memory.expire_promises(edit self, made_before: Tick) {
  @promises.retain(promise => promise.made_at >= made_before)
  @promised = @promises.sum(promise => Int(promise.slots))
}

// Shrinks the newest promise by one slot.
fn Memory.take_back_slot(edit self) {
  require @promised > 0
  claim @promised == old @promised - 1

  newest = @promises.pop() else panic("a promised slot belongs to a promise")
  if newest.slots > 1 {
    @promises.push(Promise { ..newest, slots: newest.slots - 1 })
  }

  @promised -= 1
}

// Stores a block in a free slot, or over another copy of itself.
pub fn Memory.store(edit self, block: Block, now: Tick) {
  proved require @has(block.id) or @free_slots() > 0
  claim @slots.get(block.id) == Slot { block, stored_at: now }
  claim every id: BlockId { id == block.id or @slots.get(id) == (old @slots).get(id) }

  replaced = @slots.put(block.id, Slot { block, stored_at: now })
  if not @ranks.is_empty() {
    if replaced is some(slot) { _ = @ranks.remove(rank(slot.block.priority, block.id)) }
    _ = @ranks.put(rank(block.priority, block.id), ())
  } else if block.priority > 0 {
    @ranks = ranks_of(@slots)
  }

  match block.kind {
    :calibration => @calibration.put(block.id, block.priority)
    :event => @calibration.remove(block.id)
  }
}

pub fn Memory.remove(edit self, id: BlockId) -> Block? {
  claim result == (old @slots).get(id)?.block and not @has(id)
  claim every other: BlockId { other == id or @slots.get(other) == (old @slots).get(other) }

  @calibration.remove(id)
  gone = try @slots.remove(id)
  if not @ranks.is_empty() { _ = @ranks.remove(rank(gone.block.priority, id)) }
  gone.block
}

pub fn Memory.priority_of(self, id: BlockId) -> Priority {
  if @ranks.is_empty() { return 0 }
  (@slots.get(id) else panic("a block that's picked is in memory")).block.priority
}

// Of the blocks that have the lowest priority, the one with the highest id.
fn Memory.last_of_lowest(self) -> BlockId {
  claim @slots.get(result) is some(lowest) and every id: BlockId {
    if @slots.get(id) is some(slot) { lowest.block.priority <= slot.block.priority }
  }

  if @ranks.last() is some(last) { return last.key.id }
  (@slots.last() else panic("a full memory has a block")).key
}

// The priority of the event block that would go to make room for another, or none if none would.
pub fn Memory.priority_at_risk(self) -> Priority? {
  if @slots.size < @capacity or not @calibration.priorities.is_empty() { return none }
  @priority_of(@last_of_lowest())
}

pub fn Memory.newest_of(self, owner: NodeId, priority: Priority) -> BlockId? {
  (first, end) = (BlockId { owner, number: 0 }, BlockId { owner: owner + 1, number: 0 })
  if @ranks.is_empty() and priority == 0 {
    return @slots.iter().at_least(first).less_than(end).descending().first()?.key
  }

  @ranks.iter()
    .at_least(rank(priority, first))
    .less_than(rank(priority, end))
    .descending()
    .first()?.key.id
}

// Takes in a new block from the detector, which can't wait. If the memory is full, it returns the
// block that it discarded, which may be the new one. That's a calibration block if there is one,
// and it has the lowest priority of its kind. Among event blocks that tie, it's `least_needed`,
// which the caller picks from those in memory, or else the one with the highest id.
// discarding.stet gives the whole order.
pub fn Memory.admit(edit self, block: Block, now: Tick, least_needed: BlockId?) -> Block? {
  require not @has(block.id)

  // Nothing is discarded while a slot is empty, even one that has been promised.
  claim (result is not none) == (old @slots.size == @capacity)

  // An event block is discarded only when there's no calibration block, old or new.
  claim if result is some(gone) and gone.kind == :event {
    block.kind == :event and every id: BlockId { not is_calibration((old @slots).get(id)) }
  }

  // No block of its kind, old or new, has a lower priority than the one that's discarded.
  claim if result is some(gone) {
    (block.kind != gone.kind or block.priority >= gone.priority)
      and every id: BlockId { not is_lower((old @slots).get(id), gone) }
  }

  // What it keeps is never worse than this discard, or than an earlier one.
  claim if result is some(gone) { is_full_of_better(self, gone) }
  claim every earlier: Block {
    if is_full_of_better(old self, earlier) { is_full_of_better(self, earlier) }
  }

  // The block that's returned was really here, and it's the only one that's gone.
  claim if result is some(gone) { gone == block or (old @slots).get(gone.id)?.block == gone }
  claim every id: BlockId {
    @slots.get(id)?.block
      == if result?.id == id {
        none
      } else if id == block.id {
        block
      } else {
        (old @slots).get(id)?.block
      }
  }

  // Only the new block is given a time.
  claim every id: BlockId {
    if @slots.get(id) is some(slot) {
      if id == block.id { slot.stored_at == now } else { (old @slots).get(id) == slot }
    }
  }

  if @slots.size < @capacity {
    if @free_slots() == 0 { @take_back_slot() }
    @store(block, now)
    return none
  }

  victim = if @calibration.next() is some(id) {
    if block.kind == :calibration and block.priority <= @calibration.priorities[id] { return block }
    id
  } else {
    last = @last_of_lowest()
    lowest = @priority_of(last)
    if block.kind == :calibration or block.priority < lowest { return block }
    if least_needed is some(id) and @priority_of(id) == lowest { id } else { last }
  }

  gone = @remove(victim) else panic("the block to discard is in memory")
  @store(block, now)
  gone
}

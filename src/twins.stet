// What a computer thinks about the other copy of each insured block in its memory. That's only a
// guide to what to copy, move or discard, and no copy is ever released on the strength of it.
import sorted { Members, SortedSet }
import ./blocks { BlockId, NodeId, Priority }

// A block's other copy. It's confirmed once its host has said that it has it.
pub data Twin { host: NodeId, is_confirmed: Bool = false }

type Filed { twin: Twin, priority: Priority }

// A block that's thought to have no twin is called lone.
pub type Twins {
  by_block: Map<BlockId, Filed> = Map(),
  // lets a node choose blocks without a search
  pub readonly by_twin: Map<Twin, Map<Priority, SortedSet<BlockId>>> = Map(),
  pub readonly lone: SortedSet<BlockId> = SortedSet.new(),
}

pub fn Twins.new() -> Twins { Twins {} }

pub fn Twins.is_empty(self) -> Bool { @by_block.is_empty() and @lone.is_empty() }

pub fn Twins.has(self, id: BlockId) -> Bool { @by_block.has(id) or @lone.has(id) }

pub fn Twins.get(self, id: BlockId) -> Twin? { @by_block.get(id)?.twin }

pub fn Twins.host_of(self, id: BlockId) -> NodeId? { @by_block.get(id)?.twin.host }

pub fn Twins.put(edit self, id: BlockId, priority: Priority, twin: Twin?) {
  @remove(id)
  if twin is some(known) {
    @by_block[id] = Filed { twin: known, priority }
    _ = @by_twin.get_or_insert(known, Map()).get_or_insert(priority, SortedSet.new()).add(id)
  } else {
    _ = @lone.add(id)
  }
}

pub fn Twins.remove(edit self, id: BlockId) {
  if @is_empty() { return }  // This shortcut only saves time.
  if @by_block.swap_remove(id) is some(Filed { twin, priority }) {
    edit by_priority = @by_twin[twin]
    _ = by_priority[priority].remove(id)
    if by_priority[priority].is_empty() { _ = by_priority.swap_remove(priority) }
    if by_priority.is_empty() { _ = @by_twin.swap_remove(twin) }
  } else {
    _ = @lone.remove(id)
  }
}

// Those of the blocks that have this owner, numbered from `first` up to, but not including, `end`.
pub fn owned_by(
  ids: SortedSet<BlockId>,
  owner: NodeId,
  first: Int,
  end: Int = Int.max_value(),
) -> Members<BlockId> {
  ids.iter().at_least(BlockId { owner, number: first }).less_than(BlockId { owner, number: end })
}

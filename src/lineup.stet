// The blocks that are in line to be discarded. Each joins at the end, and when one leaves, the last
// moves into its place. The next to go is the last of those that have the lowest priority.
import sorted { SortedMap }
import ./blocks { BlockId, Priority }

pub type Lineup {
  pub readonly priorities: Map<BlockId, Priority> = Map(),  // in the order of the line
  turns: SortedMap<(Int, Int), ()> = SortedMap.new(),       // finds the next without a search
}

// Sorts a block by its priority, and then by how near it is to the end of the line.
fn turn(priority: Priority, place: Int) -> (Int, Int) { (Int(priority), -place) }

pub fn Lineup.new() -> Lineup { Lineup {} }

// A block that's already in line keeps its place.
pub fn Lineup.put(edit self, id: BlockId, priority: Priority) {
  place = @priorities.position_or_insert(id, priority)
  _ = @turns.remove(turn(@priorities.value_at(place), place))
  @priorities.value_at(place) = priority
  _ = @turns.put(turn(priority, place), ())
}

pub fn Lineup.remove(edit self, id: BlockId) {
  place = @priorities.position(id) else return
  last = @priorities.size - 1
  _ = @turns.remove(turn(@priorities.value_at(place), place))
  if place < last {
    _ = @turns.remove(turn(@priorities.value_at(last), last))
    _ = @turns.put(turn(@priorities.value_at(last), place), ())
  }

  @priorities.swap_remove(id)
}

pub fn Lineup.next(self) -> BlockId? {
  first = try @turns.first()
  @priorities.key_at(-first.key.1)
}

// The blocks that are in line to be discarded. Each joins at the end, and when one leaves, the last
// moves into its place. The next to go is the last of those that have the lowest priority.
import sorted { SortedMap }
import ./blocks { BlockId, Priority }

pub type Lineup {
  pub readonly priorities: Map<BlockId, Priority> = Map(),  // in the order of the line

  // Finds the next without a search. It's left empty until a priority above 0 calls for it.
  turns: SortedMap<(Int, Int), ()> = SortedMap.new(),
}
  claim @turns.is_valid()
  claim every place in 0..@priorities.size {
    if @turns.size == 0 {
      @priorities.value_at(place) == 0
    } else {
      @turns.has((Int(@priorities.value_at(place)), -place))
    }
  }
  claim every key: (Int, Int) {
    if @turns.has(key) {
      0 <= -key.1 < @priorities.size and @priorities.value_at(-key.1) == key.0
    }
  }

// Sorts a block by its priority, and then by how near it is to the end of the line.
fn turn(priority: Priority, place: Int) -> (Int, Int) { (Int(priority), -place) }

pub fn Lineup.new() -> Lineup { Lineup {} }

// A block that's already in line keeps its place.
pub fn Lineup.put(edit self, id: BlockId, priority: Priority) {
  claim @priorities.get(id) == priority
  claim every other: BlockId {
    other == id or @priorities.get(other) == (old @priorities).get(other)
  }

  place = @priorities.position_or_insert(id, priority)
  if @turns.is_empty() {
    if priority == 0 { return }
    for done in 0..@priorities.size {
      invariant @turns.is_valid()
      invariant every key: (Int, Int) {
        @turns.has(key) == (0 <= -key.1 < done and @priorities.value_at(-key.1) == key.0)
      }

      _ = @turns.put(turn(@priorities.value_at(done), done), ())
    }
  }

  _ = @turns.remove(turn(@priorities.value_at(place), place))
  @priorities.value_at(place) = priority
  _ = @turns.put(turn(priority, place), ())
}

pub fn Lineup.remove(edit self, id: BlockId) {
  claim not @priorities.has(id)
  claim every other: BlockId {
    other == id or @priorities.get(other) == (old @priorities).get(other)
  }

  if not @turns.is_empty() and @priorities.position(id) is some(place) {
    last = @priorities.size - 1
    _ = @turns.remove(turn(@priorities.value_at(place), place))
    if place < last {
      _ = @turns.remove(turn(@priorities.value_at(last), last))
      _ = @turns.put(turn(@priorities.value_at(last), place), ())
    }
  }

  @priorities.swap_remove(id)
}

pub fn Lineup.next(self) -> BlockId? {
  claim (result is none) == @priorities.is_empty()
  claim if result is some(id) {
    @priorities.get(id) is some(lowest) and every _, priority in @priorities { lowest <= priority }
  }

  if @priorities.is_empty() { return none }
  @priorities.key_at(
    if @turns.first() is some(first) { -first.key.1 } else { @priorities.size - 1 }
  )
}

type Small = Int where 0 <= it <= 5

type Edit = put(Small, Priority) | remove(Small) | remove_next

test "the next block is the one that a plain search of the line finds" (edits: List<Edit>) {
  var lineup = Lineup(), model = Map<BlockId, Priority>()
  for each_edit in edits {
    match each_edit {
      :put(number, priority) => {
        lineup.put(BlockId { owner: 0, number }, priority % 3)
        model[BlockId { owner: 0, number }] = priority % 3
      }
      :remove(number) => {
        lineup.remove(BlockId { owner: 0, number })
        model.swap_remove(BlockId { owner: 0, number })
      }
      :remove_next => if lineup.next() is some(id) {
        lineup.remove(id)
        model.swap_remove(id)
      }
    }

    lowest = model.values().min()
    expect lineup.next() == model.keys().last_where(id => model[id] == lowest)
  }
}

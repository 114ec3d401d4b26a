type Small = Int where 0 <= it <= 2

type Edit = put(Small, Small?, Bool, Priority) | remove(Small)

test "each block is listed once, under the twin and priority that it was last given" (
  edits: List<Edit>,
) {
  var twins = Twins(), model = Map<BlockId, (Twin?, Priority)>()
  for each_edit in edits {
    match each_edit {
      :put(number, host, is_confirmed, priority) => {
        twin = host.map(it => Twin { host: it, is_confirmed })
        twins.put(BlockId { owner: 0, number }, priority, twin)
        model[BlockId { owner: 0, number }] = (twin, priority)
      }
      :remove(number) => {
        twins.remove(BlockId { owner: 0, number })
        _ = model.swap_remove(BlockId { owner: 0, number })
      }
    }
  }

  expect twins.is_empty() == model.is_empty()
  expect twins.lone.size()
      + twins.by_twin.values().flat_map(sets => sets.values()).sum(ids => ids.size())
    == model.size
  for id, (twin, priority) in model {
    expect twins.has(id) and twins.host_of(id) == twin?.host
    expect if twin is some(known) {
      twins.by_twin[known][priority].has(id)
    } else {
      twins.lone.has(id)
    }
  }
}

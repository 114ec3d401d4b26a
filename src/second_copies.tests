// Plays whole nights with `copies=2`, and looks at where the copies are.
import ./blocks { BlockId, Tick }
import ./history { History }
import ./scenario
import ./world { World }

// The names of the computers that have each block when that tick ends, such as "A B".
fn holders_at(text: Str, end: Tick) -> Map<BlockId, Text> {
  var world = World(scenario.parse(text)), holders = Map<BlockId, List<Text>>()
  var machines = copy world.machines
  while world.step() is not none and world.now <= end { machines = world.machines }
  for id, machine in machines {
    for block in machine.node.memory.slots.keys() {
      holders.get_or_insert(block, []).push(world.scenario.computers[id].name)
    }
  }

  Map.of_pairs(holders.map((id, names) => (id, names.join(" "))))
}

// Where the first computer's blocks from `first` to `last` are then, without repeats.
fn places_at(text: Str, end: Tick, first: Int, last: Int) -> List<Text> {
  holders = holders_at(text, end)
  places = List.filled_by(
    last - first + 1,
    i => holders.get(BlockId { owner: 0, number: first + i }) else "",
  )
  Set.of(places).keys().sorted().map(place => copy place)
}

fn history_of(text: Str) -> History {
  var world = World(scenario.parse(text)), history = History(world.machines.size)
  while world.step() is some(happenings) {
    for happening in happenings { history.add(happening) }
  }

  history
}

// A's burst leaves a backlog of 60 blocks, which fits in its own memory.
const roomy = """
  node A memory=200 disk=1 copies=2
  node B memory=200 disk=1
  node C memory=200 disk=1
  neighbors A B C
  burst A rate=4 at=0 for=20
  """

test "an owner with room keeps its own copy, and one neighbor keeps another until it's settled" {
  expect places_at(roomy, 30, 31, 79) == ["A B", "A C"] and places_at(roomy, 30, 0, 29) == [""]

  account = history_of(roomy).accounts[0]
  expect account.written.keys() == [[], [0]] and account.written_count() == 80
  expect account.waits[1].stays + account.waits[2].stays >= 70
}

test "calibration blocks get no second copy" {
  expect places_at(roomy.replace("burst", "calibration"), 30, 31, 79) == ["A"]
}

test "blocks that the disk will soon take aren't copied" {
  expect history_of(roomy.replace("for=20", "for=1")).accounts[0].waits.keys() == [0]
}

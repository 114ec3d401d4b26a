// Plays whole nights, for the tests in other files.
import ./blocks { Kind, Tick }
import ./history { History }
import ./report
import ./scenario
import ./tracing
import ./world { Happening, World }

pub data Run { world: World, history: History }

pub fn Run.report(self) -> Text { report.describe(@world, @history) }

// Calls `after_tick` after each busy tick, up to and including `until`.
pub fn watch(
  text: Str,
  after_tick: fn(World, [Happening]),
  seed: u64 = 1,
  until: Tick = Int.max_value(),
) -> Run {
  var world = World(scenario.parse(text), seed), history = History(world.machines.size)
  while world.step() is some(happenings) and world.now <= until {
    for happening in happenings { history.add(happening) }
    after_tick(world, happenings)
  }

  Run { world, history }
}

pub fn play(text: Str, seed: u64 = 1) -> Run {
  watch(text, (_, _) => {}, seed)
}

pub fn history_of(text: Str, seed: u64 = 1) -> History { play(text, seed).history }

// How many blocks of this kind each computer loses.
pub fn lost_counts(text: Str, kind: Kind, seed: u64 = 1) -> List<Int> {
  history_of(text, seed).accounts.map(account => account.lost_count(kind))
}

pub fn lost_total(text: Str) -> Int {
  history_of(text).accounts.sum(account => account.lost.values().sum(numbers => numbers.count))
}

// How many lines of the trace have this phrase.
pub fn count_in_trace(text: Str, phrase: Str) -> Int {
  var count = 0
  _ = watch(text, (world, happenings) => {
    count += happenings.count(happening => tracing.line(world.scenario, happening).contains(phrase))
  })

  count
}

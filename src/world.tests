// Tests the simulation itself, and then audits every rule in each tick of whole nights.
import ./audit { Audit }
import ./ledger { Record }
import ./made_up
import ./nights { lost_counts, play, watch }
import ./report_audit
import ./schedule_audit

fn World.records(self, id: NodeId) -> List<Record> { @machines[id].node.journal.ledger.records }

fn written(first: Int, end: Int) -> Record { Record { first, end, outcome: :written } }

test "a burst that fits in memory is all written" {
  world = play("node A memory=8 disk=1\nburst A rate=3 at=5 for=4").world
  expect world.records(0) == [written(0, 12)]
  expect world.machines[0].peak_slots == 8 and world.now == 16
}

test "peak memory includes promised room, even if it's never used" {
  // B promises 8 slots at tick 1, and the cut drops that promise.
  world = play("""
    node A memory=8 disk=1
    node B memory=20 disk=1
    neighbors A B
    burst A rate=9 at=0 for=1
    cut B at=1 for=99
    """).world
  expect world.machines[1].peak_slots == 8
}

test "quiet ticks are skipped" {
  world =
    play("node A memory=1 disk=1\ncalibration A rate=1 every=100000000 at=0 for=1000000000").world
  expect world.records(0) == [written(0, 10)] and world.now == 900_000_000
}

test "sources that fire together are numbered in the order of their lines" {
  night = """
    node A memory=8 disk=2
    calibration A rate=1 at=0 for=2
    burst A rate=1 at=1 for=1
    """
  var kinds = List<blocks.Kind>()
  _ = watch(night, (_, happenings) => {
    for happening in happenings {
      if happening.change is :acted(:wrote(block, _)) { kinds.push(block.kind) }
    }
  })

  expect kinds == [:calibration, :calibration, :event]
}

test "a node is down until the last of its overlapping crashes is over" {
  second = each("at=3 for=7", "at=5 for=5", "at=2 for=8")
  world = play("""
    node A memory=8 disk=1
    burst A rate=1 at=0 for=12
    crash A {second}
    crash A at=2 for=3
    """).world
  missed = Record { first: 2, end: 10, outcome: :lost(:never_parked) }
  expect world.records(0) == [written(0, 2), missed, written(10, 12)]
}

const recall_example: [u8] = embed "../examples/recall.txt"
const bad_night_example: [u8] = embed "../examples/bad-night.txt"

// Plays a scenario, checks every rule on the way, and returns the report.
fn audited_report(text: Str, seed: u64) -> Text {
  var audit = Audit(scenario.parse(text).computers.size)
  var all_happenings = List<Happening>(), previous = -1, mail = List<Envelope>()
  run = watch(text, (world, happenings) => {
    audit.check_tick(world, world.now, mail, happenings)
    all_happenings.extend(happenings)
    expect previous < world.now < 1_000_000  // Every run ends.
    previous = world.now
    mail = world.agenda.first()?.value.mail else []  // for the next tick
  }, seed)

  // A block moves only between neighbors, except when it's called home.
  for owner, account in run.history.accounts {
    for route, _ in account.written {
      for hop in 1..route.size {
        expect route[hop] == owner
          or run.world.scenario.settings(route[hop - 1]).neighbors.has(route[hop])
      }
    }
  }

  printed = run.report()
  schedule_audit.check(run.world.scenario, all_happenings)
  audit.check_end(run.world)
  report_audit.check(printed, audit, run.world)
  printed
}

test "every rule holds in any scenario, and a run can be repeated" (shape: u32, seed: u64) {
  text = if each(true, false) {
    made_up.scenario_text(shape)
  } else {
    made_up.long_night_text(shape)
  }

  expect audited_report(text, seed) == audited_report(text, seed)
}

test "every rule holds in a thousand scenarios, which lose blocks in every way" {
  set_time_limit(120s)
  reports = List.filled_by(1000, shape => audited_report(made_up.scenario_text(shape), 1))
  for phrase in ["discarded by", "when it crashed", "was down", "stranded on"] {
    expect reports.count(printed => printed.contains(phrase)) >= 10
  }

  // Blocks are pushed onward too.
  expect reports.count(printed => printed.lines().any(line => line.count(">") >= 3)) >= 10
}

test "every rule holds in a thousand long nights, with one loan after another" {
  set_time_limit(120s)
  reports = List.filled_by(1000, shape => audited_report(made_up.long_night_text(shape), 1))
  expect reports.count(printed => printed.contains("stranded on")) >= 100
}

test "every rule holds in several racks, with or without faults" {
  set_time_limit(120s)
  reports = List.filled_by(500, shape => {
    faults = if shape % 2 == 0 { "" } else { "faults drop=15 repeat=15 delay=1 at=0 for=150" }
    audited_report("{made_up.racks_text(shape)}{faults}", u64(shape))
  })

  // Some blocks come home after three hops or more.
  expect reports.count(printed => printed.lines().any(line => line.count(">") >= 4)) >= 10
}

test "every rule holds with second copies" {
  set_time_limit(120s)
  shape = each(0..400)
  text = match each(0..3) {
    0 => made_up.scenario_text(shape)
    1 => made_up.long_night_text(shape)
    else => made_up.racks_text(shape)
  }

  _ = audited_report(made_up.with_copies(text, shape), u64(shape))
}

test "every rule holds with priorities" {
  set_time_limit(120s)
  shape = each(0..1000)
  _ = audited_report(made_up.with_priorities(made_up.mixed_text(shape), shape), u64(shape))
}

// The audit checks each release, so this needs only to make holders give way at the same time.
test "holders that are crowded together never rely on each other, whatever their messages do" {
  set_time_limit(120s)
  _ = audited_report(made_up.crowded_text(each(0..300)), 1)
}

test "the examples keep the rules, and show what their comments say" {
  recall = audited_report(recall_example.utf8_lossy(), 1)
  expect recall.starts_with("180 blocks recorded, 180 written and 0 lost, by tick 219.")
  expect recall.contains("A, 14 blocks via A > B > C > A")

  bad_night = audited_report(bad_night_example.utf8_lossy(), 1)
  expect bad_night.contains("via east > north > west > east")
  expect bad_night.contains("event blocks in south's memory when it crashed")
}

test "the bad night keeps the rules with second copies too" {
  night = bad_night_example.utf8_lossy()
  printed = audited_report(night.replace("disk=4", "disk=4 copies=2"), 1)
  expect printed.starts_with("59,440 blocks recorded, 59,402 written and 38 lost,")
}

// The faults are drawn in the order that messages are sent, so a change in that order shows here.
test "each seed's faults hit a fixed number of the bad night's messages" {
  (seed, counts) = each(
    (1, "1,662 sent, 173 dropped, 68 repeated"),
    (2, "1,639 sent, 162 dropped, 72 repeated"),
    (7, "1,613 sent, 170 dropped, 61 repeated"),
  )
  expect audited_report(bad_night_example.utf8_lossy(), u64(seed))
    .ends_with("Messages: {counts}.\n")
}

// README.md gives these totals as means.
test "second copies save most of the events that the bad night loses, over seeds 1 to 20" {
  set_time_limit(120s)
  (insured, expected) = each(("east  memory=400", 266), ("memory=400", 854))
  night = bad_night_example.utf8_lossy().replace(insured, "{insured} copies=2")
  var lost = 0
  for seed in 1..=20 { lost += lost_counts(night, :event, u64(seed)).sum() }
  expect lost == expected
}

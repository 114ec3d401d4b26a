// Makes up small scenarios.
import random { Rng }

fn period(edit rng: Rng, longest: Int) -> Text {
  "at={rng.below(60)} for={rng.between(1, longest)}"
}

// Gives `copies=2` to about two thirds of a scenario's computers.
pub fn with_copies(text: Str, seed: Int) -> Text {
  var rng = random.new(seed + 1), changed = ""
  for line in text.lines() {
    changed.add(
      if line.starts_with("node ") and rng.below(3) > 0 { "{line} copies=2\n" } else { "{line}\n" }
    )
  }

  changed
}

// Gives each source one of a few priorities, so that there are ties too.
pub fn with_priorities(text: Str, seed: Int) -> Text {
  var rng = random.new(seed + 2), changed = ""
  levels = [0, rng.below(10), rng.below(10)]
  for line in text.lines() {
    is_source = line.starts_with("burst ") or line.starts_with("calibration ")
    changed.add(if is_source { "{line} priority={levels[rng.below(3)]}\n" } else { "{line}\n" })
  }

  changed
}

// Everything happens at once, in a hundred ticks or so.
pub fn scenario_text(seed: Int) -> Text {
  var rng = random.new(seed), text = ""
  count = rng.between(2, 5)
  for id in 0..count {
    memory = if rng.below(8) == 0 { rng.between(1, 4) } else { rng.between(8, 50) }
    reserve = if rng.below(3) == 0 { "reserve={rng.between(0, memory)}" } else { "" }
    text.add("node n{id} memory={memory} disk={rng.between(1, 2)} {reserve}\n")
    for other in 0..id {
      if rng.below(3) > 0 { text.add("neighbors n{id} n{other}\n") }
    }
  }

  for _ in 0..rng.between(1, 5) {
    text.add("burst n{rng.below(count)} rate={rng.between(2, 9)} {period(edit rng, 25)}\n")
  }

  for _ in 0..rng.below(4) {
    pace = "rate={rng.between(1, 3)} every={rng.between(1, 5)}"
    text.add("calibration n{rng.below(count)} {pace} {period(edit rng, 60)}\n")
  }

  for _ in 0..rng.below(3) {
    text.add("crash n{rng.below(count)} {period(edit rng, 30)}\n")
  }

  for _ in 0..rng.below(2) { text.add("cut n{rng.below(count)} {period(edit rng, 90)}\n") }
  for _ in 0..rng.below(3) {
    faults = "drop={rng.below(50)} repeat={rng.below(80)} delay={rng.below(12)}"
    text.add("faults {faults} {period(edit rng, 150)}\n")
  }

  // Short timers make messages arrive after the node has stopped expecting them.
  text.add("timing latency={rng.between(1, 2)}\n")
  if rng.below(2) == 0 {
    text.add("timing round_trip={rng.between(1, 8)} patience={rng.between(1, 40)}\n")
  }

  text
}

// Neighbors take turns to borrow, so that blocks can come back while old messages are still on
// their way. There are long cuts between bursts too, so that a lender can fall silent between two
// loans.
pub fn long_night_text(seed: Int) -> Text {
  var rng = random.new(seed), text = "", names = ""
  count = rng.between(2, 3)
  for id in 0..count {
    memory = rng.between(12, 40)
    text.add("node n{id} memory={memory} disk=1 reserve={rng.between(2, memory / 2)}\n")
    names.add(" n{id}")
  }

  text.add("neighbors{names}\n")
  var now = 0
  for _ in 0..rng.between(6, 12) {
    pace = "rate={rng.between(2, 4)} for={rng.between(5, 15)}"
    text.add("burst n{rng.below(count)} {pace} at={now}\n")
    now += rng.between(4, 15)
    match rng.below(8) {
      0 => text.add("crash n{rng.below(count)} at={now} for={rng.between(1, 30)}\n")
      1..=3 => {
        length = rng.between(20, 200)
        text.add("cut n{rng.below(count)} at={now} for={length}\n")
        now += length
      }
      else => {}
    }
  }

  // A few ticks' messages are very late, while the rest are prompt.
  for _ in 0..now / 8 {
    text.add("faults repeat=80 delay={rng.between(5, 40)} at={rng.below(now)} for=1\n")
  }

  text.add("faults drop={rng.below(30)} at=0 for={now + 100}\n")
  text.add("timing round_trip={rng.between(2, 3)} patience={rng.between(3, 40)}\n")
  text
}

// Up to three racks, whose computers are declared in a mixed order. Each rack is joined up by lines
// in any order, often as one long chain. A cut may cross several racks, and there are no `faults`.
pub fn racks_text(seed: Int) -> Text {
  var rng = random.new(seed), text = "", racks = List.filled(3, List<Text>())
  count = rng.between(3, 12)
  for id in 0..count {
    text.add("node n{id} memory={rng.between(30, 80)} disk={rng.between(1, 2)}\n")
    racks[rng.below(3)].push("n{id}")
  }

  var lines = List<Text>()
  for edit rack in racks {
    rng.shuffle(edit rack)
    for at in 1..rack.size {
      earlier = match rng.below(6) {
        0 => rack[rng.below(at)]
        1 => rack[..at].last_items(2).join(" ")
        else => rack[at - 1]
      }

      lines.push("neighbors {rack[at]} {earlier}")
    }

    // A wave of bursts down the rack pushes the first one's blocks ahead of it.
    if rng.below(2) == 0 {
      for at, name in rack { lines.push("burst {name} rate=4 at={at * 10} for=20") }
    }
  }

  for _ in 0..rng.between(1, count) {
    kind = if rng.below(4) == 0 { "calibration" } else { "burst" }
    lines.push("{kind} n{rng.below(count)} rate={rng.between(2, 5)} {period(edit rng, 30)}")
  }

  for _ in 0..rng.between(1, 4) {
    lines.push("crash n{rng.below(count)} {period(edit rng, 200)}")
  }

  for _ in 0..rng.below(3) {
    side = Set.of(List.filled_by(3, _ => "n{rng.below(count)}")).keys()
    lines.push("cut {side.join(" ")} {period(edit rng, 200)}")
  }

  if rng.below(2) == 0 {
    lines.push("timing latency={rng.between(1, 2)} patience={rng.between(1, 60)}")
  }

  rng.shuffle(edit lines)
  "{text}{lines.join("\n")}\n"
}

// Second copies fill a few neighbors. Then all of them need their room back at about the same time,
// while many messages are lost, late or repeated.
pub fn crowded_text(seed: Int) -> Text {
  var rng = random.new(seed), text = "", names = ""
  count = rng.between(2, 4)
  for id in 0..count {
    memory = rng.between(30, 60)
    text.add(
      "node n{id} memory={memory} disk=1 reserve={rng.between(memory / 4, memory / 2)} copies=2\n"
    )
    text.add(
      "burst n{id} rate={rng.between(2, 3)} at={rng.between(16, 20)} for={rng.between(5, 20)}\n"
    )
    names.add(" n{id}")
  }

  text.add("neighbors{names}\nburst n0 rate=4 at=0 for={rng.between(8, 16)}\n")
  faults = "drop={rng.below(30)} repeat={rng.below(80)} delay={rng.below(6)}"
  text.add("faults {faults} at=14 for=60\ntiming round_trip={rng.between(2, 5)}\n")
  text
}

// n0 has a short burst, and then lends to longer ones. In the middle of those, all of its neighbors
// go out of reach for good, and leave it with whatever it has taken from them.
pub fn deserted_text(seed: Int) -> Text {
  var rng = random.new(seed), text = "", names = ""
  (count, at) = (rng.between(3, 4), rng.between(15, 34))
  for id in 0..count {
    text.add("node n{id} memory={rng.between(20, 40)} disk=1 copies=2\n")
    names.add(" n{id}")
  }

  text.add("neighbors{names}\nburst n0 rate=4 at=0 for={rng.between(2, 9)}\n")
  for id in 1..count {
    pace = "rate={rng.between(3, 6)} for={rng.between(5, 20)}"
    text.add("burst n{id} {pace} at={rng.between(5, 19)}\n")
    text.add("{["crash", "cut"][rng.below(2)]} n{id} at={at + rng.below(10)} for=1000000000\n")
  }

  text
}

// One of four kinds of night, most of them with second copies.
pub fn mixed_text(seed: Int) -> Text {
  match seed % 4 {
    0 => scenario_text(seed)
    1 => with_copies(scenario_text(seed), seed)
    2 => with_copies(long_night_text(seed), seed)
    else => crowded_text(seed)
  }
}

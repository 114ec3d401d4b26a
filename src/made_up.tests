// Makes up small, stormy scenarios.
import random { Rng }

fn period(edit rng: Rng, longest: Int) -> Text {
  "at={rng.below(60)} for={rng.between(1, longest)}"
}

pub fn scenario_text(seed: Int) -> Text {
  var rng = random.new(seed), text = ""
  count = rng.between(2, 5)
  for id in 0..count {
    memory = if rng.below(8) == 0 { rng.between(1, 4) } else { rng.between(8, 50) }
    reserve = if rng.below(3) == 0 { "reserve={rng.between(0, memory)}" } else { "" }
    text.add("node n{id} memory={memory} disk={rng.between(1, 2)} {reserve}\n")
    for other in 0..id {
      if rng.below(3) > 0 { text.add("neighbors n{id} n{other}\n") }
    }
  }

  for _ in 0..rng.between(1, 5) {
    text.add("burst n{rng.below(count)} rate={rng.between(2, 9)} {period(edit rng, 25)}\n")
  }

  for _ in 0..rng.below(4) {
    pace = "rate={rng.between(1, 3)} every={rng.between(1, 5)}"
    text.add("calibration n{rng.below(count)} {pace} {period(edit rng, 60)}\n")
  }

  for _ in 0..rng.below(3) {
    text.add("crash n{rng.below(count)} {period(edit rng, 30)}\n")
  }

  for _ in 0..rng.below(2) { text.add("cut n{rng.below(count)} {period(edit rng, 90)}\n") }
  for _ in 0..rng.below(3) {
    faults = "drop={rng.below(50)} repeat={rng.below(80)} delay={rng.below(12)}"
    text.add("faults {faults} {period(edit rng, 150)}\n")
  }

  // Short timers make messages arrive after the node has stopped expecting them.
  text.add("timing latency={rng.between(1, 2)}\n")
  if rng.below(2) == 0 {
    text.add("timing round_trip={rng.between(1, 8)} patience={rng.between(1, 40)}\n")
  }

  text
}

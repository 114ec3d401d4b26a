// Decides what happens to each message: whether it arrives, when, and how many times.
import random { Rng }
import ./blocks { NodeId, Tick }
import ./scenario { Cut, Faults, Scenario }

pub type Network {
  latency: Int,
  faults: List<Faults>,
  cuts: List<Cut>,
  rng: Rng,
  pub readonly sent: Int = 0,
  pub readonly dropped: Int = 0,
  pub readonly repeated: Int = 0,
}

pub fn Network.new(scenario: Scenario, seed: u64) -> Network {
  Network {
    latency: scenario.timing.latency,
    faults: scenario.faults,
    cuts: scenario.cuts,
    rng: random.new(seed),
  }
}

// Returns the ticks at which a message that's sent now will arrive.
pub fn Network.send(edit self, from: NodeId, to: NodeId, now: Tick) -> List<Tick> {
  @sent += 1
  var is_dropped = @cuts.any(cut => cut.period.has(now) and separates(cut, from, to))
  var is_repeated = false, max_delay = 0
  for faults in @faults {
    if not faults.period.has(now) { continue }
    if @rng.below(100) < faults.drop { is_dropped = true }
    if @rng.below(100) < faults.repeat { is_repeated = true }
    max_delay = max(max_delay, faults.delay)
  }

  if is_dropped {
    @dropped += 1
    return []
  }

  if is_repeated { @repeated += 1 }
  List.filled_by(if is_repeated { 2 } else { 1 }, _ => now + @latency + @rng.between(0, max_delay))
}

fn separates(cut: Cut, from: NodeId, to: NodeId) -> Bool { cut.side.has(from) != cut.side.has(to) }

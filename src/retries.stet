// How often a node repeats a message to one that may be gone for good.
import ./blocks { Tick }

// Each pause is this many times shorter than the quiet that came before it. So an outage of a
// billion ticks costs under a hundred tries, and its end is noticed at most a quarter late.
const quiet_per_pause = 4

// When to try again, if the last try was at `tried_at` and nothing has happened since `quiet_from`.
pub fn next_try(tried_at: Tick, quiet_from: Tick) -> Tick {
  tried_at + 1 + (tried_at - quiet_from) / quiet_per_pause
}

test next_try {
  10, 10  => 11
  13, 10  => 14
  14, 10  => 16
  110, 10 => 136
}

test "an outage of a billion ticks costs under a hundred tries" {
  var now = 0
  for _ in 1..100 { now = next_try(now, 0) }
  expect now > 1_000_000_000
}

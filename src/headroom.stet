// How much of its memory a node tries to keep free, which is its headroom. A node whose blocks eat
// into that is crowded, and what's free beyond it can be lent.
part of node

// How many blocks have to leave, beyond those that are already on their way.
fn Node.excess(self) -> Int {
  @memory.slots.size - @handoffs.size - (@settings.memory - @headroom)
}

fn Node.lendable(self) -> Int { @memory.free_slots() - @headroom }

// The free room that one tick's new blocks called for.
type HeadroomNeed { at: Tick, slots: Int }

// The room to keep free is the most that the node has needed in the last round trip, so that it
// still uses a promise that arrives between two pulses of a burst.
fn Node.plan_headroom(edit self, recorded: Int) {
  slots = @headroom_needed(recorded)
  oldest = @now - @settings.round_trip
  @headroom_needs.retain(need => need.at >= oldest and need.slots > slots)
  @headroom_needs.push(HeadroomNeed { at: @now, slots })
  @headroom = @headroom_needs[0].slots
}

// A block's slot is only freed two round trips after the node asks for room, so in a fast burst it
// needs enough for what will pile up in the meantime. While it's calling blocks home, those keep
// the disk busy, and every new block piles up.
fn Node.headroom_needed(self, recorded: Int) -> Int {
  is_fetching = @journal.ledger.next < @journal.called_below(@settings.id)
  growth = if is_fetching { recorded } else { recorded - @settings.disk }
  var slots = max(@settings.reserve, growth * 2 * @settings.round_trip)

  // It may begin to call at the end of this tick. Then a tick's worth of the disk's blocks come
  // home before it can use any room that it asks for in the next, so it has to allow for them now.
  if growth > 0 and not is_fetching and not @journal.parked.is_empty() {
    slots = max(slots, growth * (@settings.round_trip + 1) + @settings.disk)
  }

  min(slots, @settings.memory)
}

// Whether an owner keeps fetched blocks out of its reserve.
//
// Blocks go on coming home while a crash holds up the disk. If they took up the reserve, a burst
// could displace an event whose other copy that crash has wiped. So they stay with their lenders,
// which send them in every tick. But that keeps a lender's room, and a lost answer idles the disk.
// So an owner does it only while the rule about a single crash, in NOTES.md, seems to cover it.
part of node

// What an owner has seen, since it last started, of the things that the rule supposes.
type ReserveWatch {
  recent: Deque<Recording> = Deque(),  // oldest first
  was_reserve_too_small: Bool = false,
  was_neighbor_short: Bool = false,
}

// A tick in which the detector recorded blocks, and the number of the first.
type Recording { at: Tick, first: Int }

fn Node.keeps_fetches_out_of_reserve(self) -> Bool {
  @settings.copies > 1
    and @settings.neighbors.size >= 2
    and not @copies.watch.was_reserve_too_small
    and not @copies.watch.was_neighbor_short
}

// Whether a block that has come in an answer has to stay with its lender.
fn Node.must_wait_away(self, id: BlockId) -> Bool {
  @keeps_fetches_out_of_reserve()
    and not @memory.has(id)
    and @memory.free_slots() <= @settings.reserve
}

// The rule supposes that the reserve holds what's recorded in four round trips, counting the ticks
// at both ends. This counts one tick fewer, and so errs toward keeping the reserve free. Every
// owner that the rule covers passes, and so does one whose reserve is just its rate times four
// round trips.
fn Node.watch_pace(edit self, recorded: Int) {
  if recorded == 0 or not @keeps_fetches_out_of_reserve() { return }
  edit watch = @copies.watch
  watch.recent.push_back(Recording { at: @now, first: @numbered - recorded })
  while watch.recent[0].at <= @now - 4 * @settings.round_trip { _ = watch.recent.pop_front() }
  if @numbered - watch.recent[0].first > @settings.reserve { watch.was_reserve_too_small = true }
}

// The rule supposes that every neighbor always has room to lend, and only one that lacks room sends
// a reminder.
fn Node.watch_reminder(edit self, from: NodeId) {
  if @keeps_fetches_out_of_reserve() and @settings.neighbors.has(from) {
    @copies.watch.was_neighbor_short = true
  }
}

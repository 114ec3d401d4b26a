// What a node keeps only for second copies, and the work that keeps it up to date.
part of node

// A crash wipes all of this.
type CopyState {
  twins: Twins = Twins(),  // has each insured block in memory
  yielding: Set<BlockId> = Set(),  // the handoffs that are giving way, not moving
  sent_back: SortedSet<BlockId> = SortedSet.new(),  // its own that came home as second copies
  moved_to: SortedMap<BlockId, NodeId> = SortedMap.new(),  // where it has moved insured blocks
  partners: Map<NodeId, Partner> = Map(),
  wishes: Map<NodeId, Size> = Map(),  // the spare room that each neighbor has asked for and not had
  leftovers: List<Leftover> = [],  // oldest first
  hindered_parking_at: Tick? = none,  // when copies were last in a borrower's way
  stirred_at: Tick = 0,  // when it last had work of its own, a call, or a change to its copies
  reviewed_at: Tick = 0,
  watch: ReserveWatch = ReserveWatch {},
}

// Whether `tend_copies` has to run. Anything that it keeps up to date has to count here, or it
// would be stale when insured blocks come again, and that can lose events. The pattern names every
// field, so a new one won't compile until it's been given a place.
fn CopyState.needs_tending(self) -> Bool {
  CopyState {
    twins,
    partners,
    wishes,
    leftovers,

    // These are empty whenever `twins` is.
    yielding: _,
    sent_back: _,

    // These only record what has happened, so they can't go stale.
    moved_to: _,
    hindered_parking_at: _,
    stirred_at: _,
    reviewed_at: _,
    watch: _,
  } = self

  not (twins.is_empty() and partners.is_empty() and wishes.is_empty() and leftovers.is_empty())
}

fn CopyState.set_wish(edit self, borrower: NodeId, slots: Int) {
  if slots > 0 { @wishes[borrower] = slots } else { _ = @wishes.swap_remove(borrower) }
}

fn CopyState.forget(edit self, id: BlockId) {
  @twins.remove(id)
  _ = @moved_to.remove(id)
  _ = @sent_back.remove(id)
}

// Forgets where it moved the blocks that their owner has settled.
fn CopyState.forget_moves(edit self, owner: NodeId, settled: Int) {
  if @moved_to.is_empty() { return }  // This shortcut only saves time.
  @moved_to.remove_range(BlockId { owner, number: 0 }, BlockId { owner, number: settled })
}

// Ask this where the answer decides something. A bare `twins.is_empty()` is kept for shortcuts,
// which are marked as such, and could go without changing what the node does.
fn Node.holds_insured_blocks(self) -> Bool { not @copies.twins.is_empty() }

fn Node.tend_copies(edit self, mail: [Envelope]) {
  claim drops_nothing(old self, self)
  claim if backs_promises(old @memory, old @actions, @now) {
    backs_promises(@memory, @actions, @now)
  }

  @relieve_crowding()
  @grant_wishes()
  if @now >= @next_review() { @review() }
  @reply_to_news(mail)
}

// The rules for a crowded node: asking its neighbors for room, and moving blocks there.
part of node

// It asks again in every tick, so a lost message needs no timer. Asking for too much does no harm,
// since the reply to each promise gives back what isn't used.
fn Node.ask_for_room(edit self) {
  claim drops_nothing(old self, self)
  claim promises_nothing(old self, self)

  // Room for a copy that could give way isn't needed, though it's wanted.
  excess = @excess()
  yieldable = @yieldable_count(excess)
  (needed, spare) = (max(excess - yieldable, 0), @lone_count() + yieldable)
  if needed == 0 and spare == 0 { return }
  message: Message = if spare == 0 { :ask(needed) } else { :ask_with_spare(needed, spare) }
  for neighbor in copy @settings.neighbors { @send(neighbor, message) }
}

// The node keeps each block that it moves until it has a receipt for it. A lone block is copied
// first, and can then move to the next lender or give way, even in the same tick.
fn Node.hand_off(edit self, lender: NodeId, promised_at: Tick, slots: Size) {
  claim drops_nothing(old self, self)
  claim promises_nothing(old self, self)

  var park = Park { promised_at, sent_at: @now, blocks: [] }

  // Its newest blocks mustn't keep taking the room that it asked for to copy older ones.
  for id in @blocks_to_copy([@settings.id], slots - @overdue(), @now - @settings.round_trip) {
    @add_copy(edit park, id, lender)
  }

  for id in @blocks_to_move(lender, slots - park.blocks.size) {
    if @copies.twins.lone.has(id) {
      @add_copy(edit park, id, lender)
    } else {
      @add_move(edit park, id)
    }
  }

  // The lender may have those already, while it lacks others that could make room instead.
  @add_twinned(edit park, lender, slots)

  for id in @blocks_to_copy([@settings.id] + @guest_owners(), slots - park.blocks.size, @now) {
    @add_copy(edit park, id, lender)
  }

  @send(lender, :park(park))
}

fn Node.add_twinned(edit self, edit park: Park, lender: NodeId, slots: Size) {
  if @copies.twins.is_empty() { return }  // This shortcut only saves time.
  for owner in @owners_in_turn() {
    count = min(slots - park.blocks.size, @excess())
    if count <= 0 { break }
    for id in @pick_twinned(owner, @first_movable(owner), count, twin => twin.host != lender) {
      @add_move(edit park, id)
    }
  }
}

fn Node.add_move(edit self, edit park: Park, id: BlockId) {
  @add_block(edit park, id, @copies.twins.host_of(id))
  @handoffs[id] = @now
}

fn Node.add_copy(edit self, edit park: Park, id: BlockId, lender: NodeId) {
  @add_block(edit park, id, @settings.id)
  @expect_twin(id, lender)
}

fn Node.add_block(edit self, edit park: Park, id: BlockId, twin_host: NodeId?) {
  block = @held(id).block
  park.blocks.push(block)
  if block.is_insured { park.twins.push(Location { id, host: twin_host }) }
  if id.owner == @settings.id { @note_parked(id.number) }
}

// Of the blocks that have to leave, up to `slots` that this lender lacks. Each owner's newest go
// first, since its disk needs those last. The lender may be a guest's owner.
fn Node.blocks_to_move(self, lender: NodeId, slots: Int) -> List<BlockId> {
  var ids = List<BlockId>(), leaving = @excess()
  for owner in @owners_in_turn() {
    for entry in @blocks_of(owner, @first_movable(owner)).descending() {
      if ids.size >= slots or leaving <= 0 { return ids }
      if @handoffs.has(entry.key) { continue }
      leaving -= 1
      if @copies.twins.host_of(entry.key) != lender { ids.push(entry.key) }
    }
  }

  ids
}

// No other node will accept a block that has been called, and an owner keeps those that its disk
// will soon need.
fn Node.first_movable(self, owner: NodeId) -> Int {
  called = @journal.called_below(owner)
  if owner == @settings.id { max(called, @journal.ledger.next + @fetch_window()) } else { called }
}

fn Node.take_receipt(edit self, lender: NodeId, receipt: Receipt) {
  claim only_releases(old self, self)
  claim every id: BlockId {
    if @actions.has(:released(id)) {
      (old @actions).has(:released(id)) or is_good_receipt(old self, receipt, id)
    }
  }

  for id in receipt.accepted {
    if not @may_let_go(id, receipt.sent_at) { continue }
    is_move = @copies.twins.has(id) and @copies.twins.host_of(id) != lender
    @tell_twin(id)
    @release(id)
    if is_move { _ = @copies.moved_to.put(id, lender) }
  }
}

// Whether a receipt still means that this node's copy isn't needed.
fn Node.may_let_go(self, id: BlockId, sent_at: Tick) -> Bool {
  slot = @memory.slots.get(id) else return false

  // If the block has come back since, whoever sent it is relying on this copy.
  if slot.stored_at > sent_at { return false }

  // Once a receipt is overdue, the node tells the block's other holder that this copy is staying.
  if slot.block.is_insured and @handoffs.get(id) != sent_at { return false }

  // If a call has covered it, the lender has been told that it can drop its copy.
  not (id.owner == @settings.id and id.number < @journal.called_below(id.owner))
}

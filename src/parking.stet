// The rules for a crowded node: asking its neighbors for room, and moving blocks there.
part of node

// It asks again in every tick, so a lost message needs no timer. Asking for too much does no harm,
// since the reply to each promise gives back what isn't used.
fn Node.ask_for_room(edit self) {
  claim drops_nothing(old self, self)
  claim promises_nothing(old self, self)

  // Room for a copy that could give way isn't needed, though it's wanted.
  excess = @excess()
  yieldable = @yieldable_count(excess)
  (needed, spare) = (max(excess - yieldable, 0), @lone_count() + yieldable)
  if needed == 0 and spare == 0 { return }
  message: Message = if spare == 0 { :ask(needed) } else { :ask_with_spare(needed, spare) }
  for neighbor in copy @settings.neighbors { @send(neighbor, message) }
}

// The Park that's being filled for a lender's promise of this many slots.
type Load { lender: NodeId, slots: Size, park: Park }

fn Load.room(self) -> Int { @slots - @park.blocks.size }

// Uses a promise. Each pass gets the room that the earlier ones have left, and without second
// copies only `move_excess` finds any blocks.
fn Node.hand_off(edit self, lender: NodeId, promised_at: Tick, slots: Size) {
  claim drops_nothing(old self, self)
  claim promises_nothing(old self, self)

  var load = Load { lender, slots, park: Park { promised_at, sent_at: @now, blocks: [] } }
  @copy_old_blocks(edit load)
  @move_excess(edit load)
  @move_substitutes(edit load)
  @copy_other_blocks(edit load)
  @send(lender, :park(load.park))
}

// Sends the blocks that have to leave. A lone block is copied first, and can then move to the next
// lender or give way, even in the same tick.
fn Node.move_excess(edit self, edit load: Load) {
  for id in @blocks_to_move(load.lender, load.room()) {
    if @copies.twins.lone.has(id) { @add_copy(edit load, id) } else { @add_move(edit load, id) }
  }
}

// Of the blocks that have to leave, up to `slots` that this lender lacks. Each owner's newest go
// first, since its disk needs those last. The lender may be a guest's owner.
fn Node.blocks_to_move(self, lender: NodeId, slots: Int) -> List<BlockId> {
  var ids = List<BlockId>(), leaving = @excess()
  for owner in @owners_in_turn() {
    for entry in @blocks_of(owner, @first_movable(owner)).descending() {
      if ids.size >= slots or leaving <= 0 { return ids }
      if @handoffs.has(entry.key) { continue }
      leaving -= 1
      if @copies.twins.host_of(entry.key) != lender { ids.push(entry.key) }
    }
  }

  ids
}

// The lender may already have some of the blocks that have to leave. Others that it lacks, and that
// have a twin elsewhere, can make the room instead.
fn Node.move_substitutes(edit self, edit load: Load) {
  if @copies.twins.is_empty() { return }  // This shortcut only saves time.
  for owner in @owners_in_turn() {
    count = min(load.room(), @excess())
    if count <= 0 { break }
    ids = @pick_twinned(owner, @first_movable(owner), count, twin => twin.host != load.lender)
    for id in ids { @add_move(edit load, id) }
  }
}

// The node keeps each block that it moves until it has a receipt for it.
fn Node.add_move(edit self, edit load: Load, id: BlockId) {
  @add_block(edit load, id, @copies.twins.host_of(id))
  @handoffs[id] = @now
}

fn Node.add_block(edit self, edit load: Load, id: BlockId, twin_host: NodeId?) {
  block = @held(id).block
  load.park.blocks.push(block)
  if block.is_insured { load.park.twins.push(Location { id, host: twin_host }) }
  if id.owner == @settings.id { @note_parked(id.number) }
}

// No other node will accept a block that has been called, and an owner keeps those that its disk
// will soon need.
fn Node.first_movable(self, owner: NodeId) -> Int {
  called = @journal.called_below(owner)
  if owner == @settings.id { max(called, @journal.ledger.next + @fetch_window()) } else { called }
}

fn Node.take_receipt(edit self, lender: NodeId, receipt: Receipt) {
  claim only_releases(old self, self)
  claim every id: BlockId {
    if @actions.has(:released(id)) {
      (old @actions).has(:released(id)) or is_good_receipt(old self, receipt, id)
    }
  }

  for id in receipt.accepted {
    if not @may_let_go(id, receipt.sent_at) { continue }
    is_move = @copies.twins.has(id) and @copies.twins.host_of(id) != lender
    @tell_twin(id)
    @release(id)
    if is_move { _ = @copies.moved_to.put(id, lender) }
  }
}

// Whether a receipt still means that this node's copy isn't needed.
fn Node.may_let_go(self, id: BlockId, sent_at: Tick) -> Bool {
  slot = @memory.slots.get(id) else return false

  // If the block has come back since, whoever sent it is relying on this copy.
  if slot.stored_at > sent_at { return false }

  // Once a receipt is overdue, the node tells the block's other holder that this copy is staying.
  if slot.block.is_insured and @handoffs.get(id) != sent_at { return false }

  // If a call has covered it, the lender has been told that it can drop its copy.
  not (id.owner == @settings.id and id.number < @journal.called_below(id.owner))
}

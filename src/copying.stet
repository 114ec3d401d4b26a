// The rules for making second copies. Whoever holds the only copy of an insured block, its owner or
// a lender, asks its own neighbors for spare room, and sends the block there without letting it go.
part of node

// The disk takes the blocks in the fetch window within two round trips, unless it's waiting for
// one. No other node will accept a block that a call has covered.
fn Node.first_to_copy(self, owner: NodeId) -> Int {
  if @is_away(@journal.ledger.next) { @journal.called_below(owner) } else { @first_movable(owner) }
}

// How many blocks need a second copy.
fn Node.lone_count(self) -> Int {
  if @copies.twins.lone.is_empty() { return 0 }  // This shortcut only saves time.
  owners = [@settings.id] + @guest_owners()
  @copies.twins.lone.size()
    - owners.sum(owner => owned_by(@copies.twins.lone, owner, 0, @first_to_copy(owner)).count())
}

// Up to `count` of those that were stored by that tick. Each owner's oldest go first, since they've
// been at risk for longest.
fn Node.blocks_to_copy(self, owners: [NodeId], count: Int, stored_by: Tick) -> List<BlockId> {
  var ids = List<BlockId>()
  if @copies.twins.lone.is_empty() { return ids }  // This shortcut only saves time.
  for owner in owners {
    for id in owned_by(@copies.twins.lone, owner, @first_to_copy(owner)) {
      if ids.size >= count { return ids }
      if @held(id).stored_at > stored_by { break }
      if not @handoffs.has(id) { ids.push(id) }
    }
  }

  ids
}

// Copies its own blocks that have been here for a round trip. They go before the blocks that have
// to leave, or its newest would keep taking the room that it asked for to copy older ones. But room
// is left for any that are overdue to leave.
fn Node.copy_old_blocks(edit self, edit load: Load) {
  stored_by = @now - @settings.round_trip
  for id in @blocks_to_copy([@settings.id], load.room() - @overdue(), stored_by) {
    @add_copy(edit load, id)
  }
}

// Fills what's left of a promise with copies of any lone blocks, its own first.
fn Node.copy_other_blocks(edit self, edit load: Load) {
  if @copies.twins.lone.is_empty() { return }  // This shortcut only saves time.
  for id in @blocks_to_copy([@settings.id] + @guest_owners(), load.room(), @now) {
    @add_copy(edit load, id)
  }
}

fn Node.add_copy(edit self, edit load: Load, id: BlockId) {
  @add_block(edit load, id, @settings.id)
  @expect_twin(id, load.lender)
}

// Notes where the other copy is, of each insured block that has just come in this Park.
fn Node.meet_twins(edit self, sender: NodeId, park: Park) {
  for Location { id, host } in park.twins {
    is_new = @memory.has(id) and not @copies.twins.has(id)
    has_twin_left = @copies.twins.host_of(id) == sender and host != sender
    if is_new and id.owner == @settings.id and host == sender { _ = @copies.sent_back.add(id) }
    if is_new or has_twin_left {
      @copies.stirred_at = @now
      @expect_twin(id, host)
      @owe_news(sender, id, @now)
    }
  }
}

// Supposes that the block's other copy is on that host, if that's another node. It checks
// after a round trip, by when a copy that's on its way there has arrived.
fn Node.expect_twin(edit self, id: BlockId, host: NodeId?) {
  if host is some(other) and other != @settings.id {
    @copies.twins.put(id, @memory.priority_of(id), Twin { host: other })
    @owe_news(other, id, @now + @settings.round_trip)
  } else {
    @copies.twins.put(id, @memory.priority_of(id), none)
    _ = @copies.sent_back.remove(id)
  }
}

// The lender's rules: promising room, accepting blocks and handing them back.
part of node

// One promise covers the room that a borrower needs, and then any spare room that it has wished
// for.
fn Node.lend(edit self, borrower: NodeId, asked_for: Size) {
  claim drops_nothing(old self, self)
  claim if backs_promises(old @memory, old @actions, @now) {
    backs_promises(@memory, @actions, @now)
  }

  @make_room(borrower, asked_for)

  // Copies that are giving way will be gone by the time that the borrower's blocks arrive, so their
  // slots can stand in for as much of the room that the node is keeping free.
  room = min(@lendable() + @copies.yielding.size, @memory.free_slots())
  @promise_room(borrower, min(asked_for, room) + @use_wish(borrower, asked_for))
}

// Promises the spare room that neighbors have wished for, as far as there is any.
fn Node.grant_wishes(edit self) {
  claim drops_nothing(old self, self)
  claim if backs_promises(old @memory, old @actions, @now) {
    backs_promises(@memory, @actions, @now)
  }

  for borrower in @copies.wishes.keys() { @promise_room(borrower, @use_wish(borrower)) }
}

fn Node.promise_room(edit self, borrower: NodeId, slots: Int) {
  claim drops_nothing(old self, self)
  claim if backs_promises(old @memory, old @actions, @now) {
    backs_promises(@memory, @actions, @now)
  }

  if slots <= 0 { return }
  @memory.promise(Promise { borrower, made_at: @now, slots })
  @send(borrower, :promise(@now, slots))
}

// A borrower repeats its ask in every tick, and with second copies to ask for too, promising it all
// each time could tie up the whole memory. So its promises stop at half of the room, or at twice
// what it's asking for if that's more.
fn Node.take_wish(edit self, borrower: NodeId, needed: Size, spare: Size) {
  claim drops_nothing(old self, self)
  claim if backs_promises(old @memory, old @actions, @now) {
    backs_promises(@memory, @actions, @now)
  }

  promised = @memory.promises.sum(promise => if promise.borrower == borrower {
    Int(promise.slots)
  } else {
    0
  })

  limit = max(2 * (needed + spare), (@lendable() + promised) / 2)
  unmet = max(limit - promised, 0)

  // A silent borrower may want the room for blocks that this node has given up, so it has to answer
  // a call first.
  has_lost_patience = @peers.get(borrower) is some(peer) and @has_lost_patience_with(peer)
  @copies.set_wish(borrower, if has_lost_patience { 0 } else { min(unmet - needed, spare) })
  if has_lost_patience { @peers[borrower].end_pause() }

  // A wish alone waits until the others' parking has been seen to.
  if needed > 0 { @lend(borrower, min(needed, unmet)) }
}

// The room for second copies. It would only have to give way again if a neighbor were still waiting
// to park blocks, or if the node's own were fetched into it.
fn Node.spare_room(self) -> Int {
  if @copies.hindered_parking_at is some(time) and @now - time <= @settings.round_trip { return 0 }
  @lendable() - @wanted().size
}

// Returns how much room the borrower gets for second copies, beyond what it has asked for. It goes
// on wishing for the rest, so that it needn't keep asking.
fn Node.use_wish(edit self, borrower: NodeId, asked_for: Size = 0) -> Int {
  wished = @copies.wishes.get(borrower) else return 0
  room = @spare_room() - asked_for
  if room <= 0 { return 0 }
  @copies.set_wish(borrower, wished - room)
  min(wished, room)
}

fn Node.accept(edit self, sender: NodeId, park: Park) {
  // The sender may have discarded these blocks, so a promise that's still held is honored in full.
  claim if fits_promise(old @memory, sender, park) {
    every block in park.blocks {
      @memory.slots.has(block.id) or is_too_late(old self, block.id)
    }
  }

  claim drops_nothing(old self, self)
  claim promises_nothing(old self, self)
  claim every promise: Promise {
    promise.made_at == park.promised_at
      or @memory.promises.count_of(promise) == (old @memory.promises).count_of(promise)
  }

  copies = Set.of(park.twins.filter(twin => twin.host == sender).map(twin => twin.id))
  var room = @memory.redeem(sender, park.promised_at), accepted = List<BlockId>()
  for done, block in park.blocks {
    invariant drops_nothing(old self, self)
    invariant every id in accepted { is_handed_at(@memory, id, @now) }
    invariant 0 <= room <= @memory.free_slots()
    invariant if fits_promise(old @memory, sender, park) {
      room >= park.blocks.size - done and every each in park.blocks[..done] {
        @memory.slots.has(each.id) or is_too_late(old self, each.id)
      }
    }

    if @refuses(block.id) or room == 0 { continue }
    if @store(block, sender, park.sent_at) {
      room -= 1
      if not copies.has(block.id) { accepted.push(block.id) }
    }
  }

  if not accepted.is_empty() {
    @send(sender, :parked(Receipt { sent_at: park.sent_at, accepted }))
  }
}

// Once a node has answered a call, it never accepts a block that the call covered. Otherwise a
// block that was on the move could slip past, with each node in turn truly saying that it has no
// copy. No block can slip past its owner, which takes it until it's settled.
fn Node.refuses(self, id: BlockId) -> Bool {
  if id.owner == @settings.id { return @is_settled(id) }
  id.number < @journal.called_below(id.owner)
}

// Whether the node is crowded, or has been asked for room and has none left to lend.
fn Node.should_remind_owners(self, mail: [Envelope]) -> Bool {
  @excess() > 0
    or (@memory.free_slots() <= @headroom
      and mail.any(envelope => envelope.message is :ask(_) | :ask_with_spare(_, _)))
}

// Whether second copies are in the way of its own blocks, or of those that a neighbor has to park.
fn Node.are_copies_in_the_way(self, mail: [Envelope]) -> Bool {
  @holds_insured_blocks()
    and (@excess() > 0 or mail.any(envelope => @asks_beyond_lendable(envelope)))
}

fn Node.asks_beyond_lendable(self, envelope: Envelope) -> Bool {
  envelope.message is :ask(slots) | :ask_with_spare(slots, _) and slots > max(@lendable(), 0)
}

// A guest may have been settled while this node was out of reach. Only a call will free it, and
// its owner may not try again for a long time.
fn Node.remind_owners(edit self) {
  claim drops_nothing(old self, self)
  claim promises_nothing(old self, self)

  for owner in @guest_owners() { @send(owner, :remind) }
}

// The node keeps what it sends, until a later call no longer wants it. It keeps an insured block
// until that's settled, as the second copy of the one that its owner has, unless it needs the room.
fn Node.answer(edit self, owner: NodeId, call: Call, are_copies_in_the_way: Bool) {
  claim only_releases(old self, self)
  claim every id: BlockId {
    if @actions.has(:released(id)) {
      (old @actions).has(:released(id))
        or (id.owner == owner and id.number < call.below and not call.wanted.has(id.number))
    }
  }

  @journal.note_call(owner, call.below)
  @copies.stirred_at = @now
  @copies.forget_moves(owner, call.settled)

  wanted = Set.of(call.wanted)
  var blocks = List<Block>(), kept = List<Int>()
  for block in @called_blocks(owner, call.below) {
    invariant only_releases(old self, self)  // The proof is slow without this.

    if wanted.has(block.id.number) {
      blocks.push(block)
    } else if not block.is_insured or block.id.number < call.settled {
      @release(block.id)
    } else if are_copies_in_the_way {
      @tell_twin(block.id)
      @release(block.id)
    } else {
      kept.push(block.id.number)
      @learn(owner, Location { id: block.id, host: owner })
    }
  }

  @send(owner, :answer(Answer { below: call.below, blocks, kept }))
}

// The blocks here that a call covers.
fn Node.called_blocks(self, owner: NodeId, below: Int) -> List<Block> {
  claim every block in result { block.id.owner == owner and block.id.number < below }

  @blocks_of(owner, 0, below).map((_, slot) => slot.block)
}

// The rules for going down to one copy. A node sends the block to the host of its twin, and lets go
// on a receipt, just as if it had parked it there. The host then knows that its copy is the only
// one.
part of node

// Of a block's two holders, the one that gives way if both want to: the owner, or else the first.
fn Node.goes_first(self, owner: NodeId, host: NodeId) -> Bool {
  owner == @settings.id or (owner != host and @settings.id < host)
}

// An owner's blocks of one priority, from `first` on, that have this twin. Two holders start from
// opposite ends, so that they seldom pick the same block, even if they're cut off and both have to
// discard.
fn Node.shared_with(
  self,
  twin: Twin,
  priority: Priority,
  owner: NodeId,
  first: Int,
) -> sorted.Members<BlockId> {
  rising = owned_by(@copies.twins.by_twin[twin][priority], owner, first)
  if @goes_first(owner, twin.host) { rising.descending() } else { rising }
}

// Up to `count` of an owner's blocks, from `first` on, that have a suitable twin and aren't
// leaving.
fn Node.pick_twinned(
  self,
  owner: NodeId,
  first: Int,
  count: Int,
  suits: fn(Twin) -> Bool,
) -> List<BlockId> {
  var ids = List<BlockId>()
  for twin, by_priority in @copies.twins.by_twin {
    if not suits(twin) { continue }
    start = ids.size
    for priority, _ in by_priority {
      end = ids.size + count
      for id in @shared_with(twin, priority, owner, first) {
        if ids.size >= end { break }
        if not @handoffs.has(id) { ids.push(id) }
      }
    }

    // Priority has no say here, so it keeps the first of them all, from this holder's end.
    if ids.size > start + count {
      ids[start..].sort()
      if @goes_first(owner, twin.host) { ids[start..].reverse() }
      ids.truncate(start + count)
    }
  }

  ids.sort_by(id => -id.number)
  ids.truncate(count)
  ids
}

// Up to `count` of these owners' blocks that another node could be asked to take over.
fn Node.blocks_to_yield(
  self,
  owners: [NodeId],
  count: Int,
  except: NodeId? = none,
) -> List<BlockId> {
  var ids = List<BlockId>()
  for owner in owners {
    if ids.size >= count { break }
    first = if owner == @settings.id { @first_movable(owner) } else { 0 }
    picked = @pick_twinned(
      owner,
      first,
      count - ids.size,
      twin => twin.host != except and not @is_silent(twin.host),
    )
    ids.append(picked)
  }

  ids
}

// How many blocks could give way, up to `count`.
fn Node.yieldable_count(self, count: Int) -> Int {
  if @copies.twins.is_empty() { return 0 }  // This shortcut only saves time.
  @blocks_to_yield(@owners_in_turn(), count).size
}

// A crowded node would rather move its copies, so it gives its neighbors a round trip to promise
// room. But there's no time for that once guests have taken half of the room that it wants free.
fn Node.relieve_crowding(edit self) {
  claim drops_nothing(old self, self)
  claim promises_nothing(old self, self)

  // The wait for room starts afresh with the next insured block.
  if not @holds_insured_blocks() {
    @copies.leftovers.clear()
    return
  }

  @give_way(@blocks_to_yield(@guest_owners(), @excess() - @headroom / 2))
  @give_way(@blocks_to_yield(@owners_in_turn(), min(@overdue(), @movable_excess())))
  @update_leftovers()
}

// How many of the blocks that had to leave at that tick are still here.
type Leftover { since: Tick, blocks: Int }

// Of the leftovers that are overdue, only the latest matters.
fn Node.update_leftovers(edit self) {
  (sent_off, excess) = (@sent_off(), @movable_excess())
  for edit leftover in @copies.leftovers {
    leftover.blocks = min(leftover.blocks - sent_off, excess)
  }

  @copies.leftovers.push(Leftover { since: @now, blocks: excess })
  oldest = @overdue_leftover()?.since else 0
  @copies.leftovers.retain(leftover => leftover.blocks > 0 and leftover.since >= oldest)
}

fn Node.overdue_leftover(self) -> Leftover? {
  @copies.leftovers.last_where(leftover => leftover.since <= @now - @settings.round_trip)
}

// How many of the blocks that had to leave a round trip ago have still found nowhere to go.
fn Node.overdue(self) -> Int {
  leftover = @overdue_leftover() else return 0
  max(leftover.blocks - @sent_off(), 0)
}

// How many blocks it has begun to hand off in this tick.
fn Node.sent_off(self) -> Int { @handoffs.count((_, sent_at) => sent_at == @now) }

// The blocks that the disk will soon need have to stay, however much room the neighbors have.
fn Node.movable_excess(self) -> Int {
  excess = @excess()
  if excess <= 0 { return 0 }
  staying = @blocks_of(@settings.id, 0, @first_movable(@settings.id)).count()
  min(excess, @memory.slots.size - @handoffs.size - staying)
}

// Second copies yield to a neighbor that has blocks to park. An owner yields only as many of its
// own as it took back because there was room. If the borrower has the other copy, it's quicker for
// it to give way itself, or to call the block.
fn Node.make_room(edit self, borrower: NodeId, asked_for: Size) {
  claim drops_nothing(old self, self)
  claim promises_nothing(old self, self)

  if asked_for <= max(@lendable(), 0) { return }

  // Room that's promised for copies is in the way too, and would be again if they never arrived.
  has_promised = @memory.promises.any(promise => promise.borrower != borrower)
  if has_promised or @holds_insured_blocks() { @copies.hindered_parking_at = @now }

  if @copies.twins.is_empty() { return }  // This shortcut only saves time.
  shortfall = asked_for - @lendable() - @copies.yielding.size
  var ids = @blocks_to_yield(@guest_owners(), shortfall, except: borrower)
  own_count = min(shortfall - ids.size, @copies.sent_back.size())
  for id in @blocks_to_yield([@settings.id], own_count, except: borrower) {
    if not @copies.sent_back.remove(id) { _ = @copies.sent_back.pop_last() }
    ids.push(id)
  }

  @give_way(ids)
}

fn Node.give_way(edit self, ids: [BlockId]) {
  claim drops_nothing(old self, self)
  claim promises_nothing(old self, self)

  var by_host = Map<NodeId, List<Block>>()
  for id in ids {
    host = @copies.twins.host_of(id) else panic("only a block with a twin gives way")
    by_host.get_or_insert(host, []).push(@held(id).block)
    @handoffs[id] = @now
    @copies.yielding.add(id)
  }

  for host, blocks in by_host {
    @await_reply(host)
    @send(host, :give_way(Handover { sent_at: @now, blocks }))
  }
}

// If no receipt has come, the host has to be told that this copy is staying after all.
fn Node.expire_yields(edit self) {
  if @copies.yielding.is_empty() { return }  // This shortcut only saves time.
  for id in @copies.yielding.filter(id => not @handoffs.has(id)).keys() {
    @copies.yielding.swap_remove(id)
    @tell_twin(id)
  }
}

// Storing a block again renews its time, which voids any receipt that this node is waiting for
// itself. So of two nodes that give way to each other, at most one lets go.
fn Node.take_over(edit self, sender: NodeId, handover: Handover) {
  claim drops_nothing(old self, self)
  claim promises_nothing(old self, self)

  edit partner = @copies.partners.get_or_insert(sender, Partner {})
  partner.latest_news = max(partner.latest_news, handover.sent_at)

  var accepted = List<BlockId>()
  for block in handover.blocks {
    invariant drops_nothing(old self, self)
    invariant every id in accepted { is_handed_at(@memory, id, @now) }

    if @will_take_over(sender, block.id) and @store(block, sender, handover.sent_at) {
      accepted.push(block.id)
      @copies.stirred_at = @now
      @end_handoff(block.id)

      // Any other twin may be the very copy that has moved to the sender, so it's checked again.
      has_other =
        @copies.twins.get(block.id) is some(twin) and twin.is_confirmed and twin.host != sender
      @expect_twin(block.id, if has_other { @copies.twins.host_of(block.id) } else { none })
    } else {
      @owe_news(sender, block.id, @now)
    }
  }

  if not accepted.is_empty() {
    @send(sender, :parked(Receipt { sent_at: handover.sent_at, accepted }))
  }
}

// If its copy has been wiped, or never came, it takes the block like any that a neighbor parks.
fn Node.will_take_over(self, sender: NodeId, id: BlockId) -> Bool {
  if @memory.has(id) {
    return not (@handoffs.has(id) and @goes_first(id.owner, sender))
  }

  @settings.neighbors.has(sender) and @lendable() > 0 and not @refuses(id)
}

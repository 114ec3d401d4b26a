// What a node discards when a new block finds every slot full. This is the whole order.
//
// 1. A calibration block goes before any event block, counting the new block too.
// 2. Of that kind, one of the lowest priority goes.
// 3. If calibration blocks tie, the new one goes, or else the last in their Lineup.
// 4. If event blocks tie, the new one stays. The first of these goes:
//    a. one whose twin is confirmed, on a host that isn't silent
//    b. one that has been sent off, and awaits a receipt
//    c. one with any other twin
//    d. a guest
//    e. the node's own newest
//
// Steps 4a to 4d need what only a node knows, and are in this file. Memory.admit takes what they
// pick and does the rest, so that 1 and 2 are proved whatever that is.
part of node

fn Node.admit(edit self, block: Block, edit search: Search) {
  claim settles_nothing(old self, self)
  claim is_own_work(old self, self)
  claim accounts_for(@memory, @actions, block)
  claim stays_excused(old self, self)
  claim discard_count(@actions) <= discard_count(old @actions) + 1

  // allow(slow-guard): checking that the block is new is one binary search
  discarded = @memory.admit(block, @now, @least_needed(edit search))
  if @memory.has(block.id) {
    @actions.push(:stored(block, @settings.id, none))
    if block.is_insured { @copies.twins.put(block.id, block.priority, none) }
  }

  if discarded is some(gone) {
    @tell_twin(gone.id)
    @forget(gone.id)
    @actions.push(:discarded(gone))
  }
}

// Steps 4a to 4d. A block that has a twin or has been sent off will probably survive anyway.
fn Node.least_needed(self, edit search: Search) -> BlockId? {
  priority = try @memory.priority_at_risk()
  @first_twinned(priority, twin => twin.is_confirmed and not @is_silent(twin.host))
    else @first_sent_off(priority, edit search)
    else @first_twinned(priority, _ => true)
    else @newest_guest(priority)
}

// The first block to part with, of those that have this priority and a suitable twin. An owner
// can't count on the twin of a block that it has called, since the call lets that rely on this
// copy.
fn Node.first_twinned(self, priority: Priority, suits: fn(Twin) -> Bool) -> BlockId? {
  suitable = @copies.twins.by_twin.keys()
    .filter(twin => suits(twin) and @copies.twins.by_twin[twin].has(priority))
  if suitable.is_empty() { return none }  // This shortcut only saves time.
  for owner in @owners_in_turn() {
    first = if owner == @settings.id { @journal.called_below(owner) } else { 0 }
    firsts = suitable.filter_map(
      twin => @shared_with(twin, priority, owner, first).first().map(id => copy id)
    )
    if firsts.max() is some(id) { return id }
  }

  none
}

// How far one tick's discards have looked through the handoffs, for a block of that priority.
type Search { priority: Priority = 0, passed: Size = 0 }

// The handoffs that a search has passed have a higher priority, so discards leave them where they
// are, and the next search can go on from there.
fn Node.first_sent_off(self, priority: Priority, edit search: Search) -> BlockId? {
  if search.priority != priority { search = Search { priority } }
  while search.passed < @handoffs.size {
    id = @handoffs.key_at(search.passed)
    if @memory.priority_of(id) == priority { return id }
    search.passed += 1
  }

  none
}

// Of the first owner that has a guest of this priority, the one that its disk needs last.
fn Node.newest_guest(self, priority: Priority) -> BlockId? {
  @guest_owners().filter_map(owner => @memory.newest_of(owner, priority)).first().map(id => copy id)
}

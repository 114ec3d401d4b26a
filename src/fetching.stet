// The owner's rules: calling its blocks home in time for the disk, and deciding that one is lost.
//
// An owner doesn't track where its blocks are, since a lender may move them or crash. It calls
// every other node of its group, and a block is lost when each has either said that it has no copy,
// or been silent for too long.
part of node

// What an owner knows about another node, from that node's latest answer.
type Peer {
  below: Int = 0,
  holding: Set<Int> = Set(),   // all that it has of the blocks under `below`
  silent_since: Tick? = none,  // when it was first called after it last answered
  paused_until: Tick? = none,  // when to call it again, unless that's urgent
}

fn Peer.may_hold(self, number: Int) -> Bool { number >= @below or @holding.has(number) }

// A silent peer is called less and less often.
fn Peer.pause(edit self, called_at: Tick) {
  @paused_until = @silent_since.map(since => next_try(called_at, since))
}

// Has the peer called at once. It still counts as silent, so the owner's patience runs on.
fn Peer.end_pause(edit self) { @paused_until = none }

// The same, but the owner's patience starts afresh too.
fn Peer.end_silence(edit self) {
  @silent_since = none
  @end_pause()
}

// How many blocks ahead of the disk to fetch: enough to keep it busy, with room left for a burst.
fn Node.fetch_window(self) -> Int {
  max(min(@settings.disk * 2 * @settings.round_trip, @settings.memory / 2), 1)
}

fn Node.note_parked(edit self, number: Int) {
  // A peer may have come back since it was last called, so each new loan starts the wait afresh.
  if @journal.parked.is_empty() {
    for _, edit peer in @peers { peer.end_silence() }
  }

  _ = @journal.parked.add(number)
}

// For a block that's next for the disk and isn't here. Returns none while it may still turn up.
fn Node.loss_reason(self, number: Int) -> LossReason? {
  if not @journal.parked.has(number) { return :never_parked }
  var reason = LossReason.nobody_has_it
  for _, peer in @peers {
    if not peer.may_hold(number) { continue }
    if not @has_lost_patience_with(peer) { return none }
    reason = :no_answer
  }

  reason
}

fn Node.has_lost_patience_with(self, peer: Peer) -> Bool {
  peer.silent_since is some(since) and @now - since >= @settings.patience
}

fn Node.take_answer(edit self, from: NodeId, answer: Answer) {
  edit peer = @peers[from]
  peer.end_silence()
  if answer.below < peer.below { return }
  peer.below = answer.below
  peer.holding = Set.of(answer.blocks.map(block => block.id.number))
  peer.holding.extend(answer.kept)
}

// While it has blocks parked, the node doesn't pause between calls, and its patience runs on.
fn Node.take_reminder(edit self, from: NodeId) {
  if @journal.parked.is_empty() { @peers[from].end_silence() }
  @watch_reminder(from)
}

// Extends the call to the last block that the disk will soon need and that isn't here. A crowded
// node also calls those that have a twin, so that its lenders can use that room if they need it.
fn Node.extend_call(edit self) {
  if @journal.parked.is_empty() { return }
  window = @fetch_window()
  var upcoming = List<Int>()
  for number in @journal.parked.iter() {
    if upcoming.size == window { break }
    upcoming.push(number)
  }

  for index, entry in @blocks_of(@settings.id, 0) {
    if index == window { break }
    upcoming.push(entry.key.number)
  }

  upcoming.sort()
  upcoming.dedup()
  is_crowded = @excess() > 0
  last = upcoming.first_items(window)
      .last_where(number => @is_away(number) or (is_crowded and @keeps_with_twin(@own_id(number))))
    else return

  // The call lets a lender rely on these copies, so none of them is on its way out any longer.
  for number in upcoming {
    if number <= last and @copies.twins.has(@own_id(number)) { @end_handoff(@own_id(number)) }
  }

  @journal.note_call(@settings.id, last + 1)
}

fn Node.keeps_with_twin(self, id: BlockId) -> Bool {
  @copies.twins.host_of(id) is not none and not @handoffs.has(id)
}

fn Node.is_away(self, number: Int) -> Bool { not @memory.has(@own_id(number)) }

// The blocks that it has called for, and doesn't yet have.
fn Node.wanted(self) -> List<Int> {
  @journal.parked.iter()
    .less_than(@journal.called_below(@settings.id))
    .filter(number => @is_away(number))
    .map(number => copy number)
}

// A peer is called until it says that it has none of the blocks that the call covers. That also
// clears away the spare copies that lost receipts leave behind.
fn Node.next_call(self, peer: Peer) -> Tick? {
  if peer.below >= @journal.called_below(@settings.id) and peer.holding.is_empty() { return none }
  paused_until = peer.paused_until else return @now
  if @is_call_urgent() { @now } else { paused_until }
}

// There's no pause if a block depends on the answer, or if this node needs the room that the call
// may free. Either ends once its own blocks are settled. Guests alone can keep it crowded for as
// long as their owners are gone.
fn Node.is_call_urgent(self) -> Bool {
  not @journal.parked.is_empty() or (@has_unsettled_blocks() and @excess() > 0)
}

// Each peer that has to be called, and when. Most nodes never borrow, and skip the search.
fn Node.planned_calls(self) -> List<(NodeId, Tick)> {
  if @journal.called_below(@settings.id) == 0 { return [] }
  @peers.filter_map((id, peer) => @next_call(peer).map(time => (id, time)))
}

fn Node.call_peers(edit self) {
  claim drops_nothing(old self, self)
  claim promises_nothing(old self, self)

  @extend_call()
  var due = @planned_calls()
  due.retain(((_, time)) => time <= @now)
  if due.is_empty() { return }

  below = @journal.called_below(@settings.id)
  wanted = @wanted()

  // With second copies, a node calls from the start of a burst just to free those that are settled.
  // That mustn't use up its patience before it needs a block.
  is_tidying = @settings.copies > 1 and wanted.is_empty() and not @journal.parked.is_empty()
  for (id, _) in due {
    edit peer = @peers[id]
    if not is_tidying { peer.silent_since = peer.silent_since else @now }
    peer.pause(@now)
    @send(id, :call(Call { below, wanted, settled: @journal.ledger.next }))
  }
}

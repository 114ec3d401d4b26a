// The rules that each computer follows. A node knows nothing of the simulation: it's given the
// time and its input, and returns what it did.
part copy_state
part copying
part discarding
part fetching
part giving_way
part guarantees
part headroom
part lending
part news
part parking
part reserve_watch
part step_proof

import sorted { SortedMap, SortedSet }
import ./blocks { Block, BlockId, NodeId, Priority, Tick }
import ./ledger { Ledger, LossReason, Outcome, says }
import ./memory { Capacity, Memory, Promise, Slot, is_full_of_better }
import ./messages { Answer, Call, Envelope, Handover, Location, Message, News, Park, Receipt }
import ./retries { next_try }
import ./twins { Twin, Twins, owned_by }

pub data Settings {
  id: NodeId,
  memory: Capacity,
  disk: Int,                     // blocks written in a tick
  reserve: Int = 0,              // slots that it tries to keep free for a burst
  copies: Int = 1,               // of each of its event blocks
  round_trip: Int = 2,           // the most ticks that it expects to wait for a reply
  patience: Int = 100,           // how long it calls a silent node before it gives up on a block
  neighbors: List<NodeId> = [],  // the nodes that it may ask for room
  group: List<NodeId> = [],      // all the nodes that its blocks can reach, in the order to call
}

pub data Input {
  now: Tick,
  recorded: List<Block> = [],  // what the detector has recorded in this tick
  numbered: Int,               // how many blocks it has ever numbered for this node
  mail: List<Envelope> = [],
}

// `from` is the node that handed the block over, which is this one for a block that was already
// here. If it came in a Park or a Handover, `sent_at` is that message's.
pub type Action =
  | stored(block: Block, from: NodeId, sent_at: Tick?)
  | released(BlockId)  // dropped because it's no longer needed here
  | discarded(Block)   // dropped for lack of room
  | wrote(block: Block, from: NodeId)
  | gave_up(BlockId, LossReason)
  | sent(Envelope)

type Arrival { block: Block, from: NodeId }

// What a node keeps on its disk, and so still has after a crash.
pub data Journal {
  ledger: Ledger = Ledger(),
  parked: SortedSet<Int> = SortedSet.new(),  // its unsettled blocks that it has ever sent off
  calls: Map<NodeId, Int> = Map(),           // for each owner, the highest `below` in its calls
}

fn Journal.called_below(self, owner: NodeId) -> Int { @calls.get(owner) else 0 }

fn Journal.note_call(edit self, owner: NodeId, below: Int) {
  @calls[owner] = max(@called_below(owner), below)
}

pub type Node {
  pub readonly settings: Settings,
  pub readonly journal: Journal,
  pub readonly memory: Memory,
  peers: Map<NodeId, Peer>,
  handoffs: Map<BlockId, Tick> = Map(),  // blocks in memory that await a receipt, and since when
  headroom: Int = 0,  // the room that it's trying to keep free: its reserve, or more in a burst
  headroom_needs: List<HeadroomNeed> = [],  // those that could still set it, largest first
  copies: CopyState = CopyState {},
  now: Tick = 0,
  numbered: Int = 0,
  actions: List<Action> = [],  // what it has done so far in this tick
}
  // The limit that the memory keeps to is the one that the node was given, which never changes.
  claim @memory.capacity == @settings.memory
  claim every method { identical(@settings, old @settings) }

  // The nodes that it calls and waits for are always the others in its group.
  claim every id: NodeId {
    @peers.has(id) == (@settings.group.has(id) and id != @settings.id)
  }

// Starts a node with an empty memory. After a crash, pass the journal that it had.
pub fn Node.new(take settings: Settings, take journal: Journal = Journal {}) -> Node {
  var peers = Map<NodeId, Peer>()
  for id in settings.group {
    if id != settings.id { peers[id] = Peer {} }
  }

  Node { memory: Memory(settings.memory), settings, journal, peers }
}

// Does one tick's work.
pub fn Node.step(edit self, input: Input) -> List<Action> {
  // The blocks that it says it wrote or gave up are exactly those that its ledger settled, in the
  // same order and with the same outcomes. What the ledger said before stays as it was.
  claim lists_settled(settlements(result), @settings.id, old @journal.ledger.next, @journal.ledger)
  claim keeps_records(old @journal.ledger, @journal.ledger)

  // Each promise that it sends has room set aside for that borrower when the step ends.
  claim if is_causal(input.mail, input.now) { backs_promises(@memory, result, input.now) }

  // A block that was in memory, or has just been recorded, is in memory afterward, unless the step
  // says that it wrote, released or discarded it.
  claim every block: Block {
    if holds(old @memory, block) { accounts_for(@memory, result, block) }
  }

  claim every block in input.recorded {
    if block.id.number >= old @journal.ledger.next { accounts_for(@memory, result, block) }
  }

  // It releases a block only on a good receipt for it, or on its owner's call that doesn't want it.
  claim every id: BlockId {
    if result.has(:released(id)) {
      input.mail.any(envelope => permits_release(old self, envelope, id))
    }
  }

  // It discards at most one block for each that's recorded, and only if every slot still holds a
  // block when the step ends. If it discards an event block, none of those is a calibration block.
  // And none is of the same kind as a block that it discards, with a lower priority.
  claim discard_count(result) <= input.recorded.size
  claim excuses_discards(@memory, result)

  // It sends a receipt only for blocks that are in its memory when the step ends. Those then count
  // as handed to it now, and no such time is ever put back. So once another node may rely on this
  // copy, no receipt is good for a message that this node sent before.
  claim backs_receipts(@memory, result, input.now)
  claim keeps_times(old @memory, @memory, input.now)

  // It never gives up a block that arrives in this tick, or one in its memory that it hasn't
  // released.
  claim every id: BlockId {
    if gives_up(result, id) {
      not brings(input, id) and (not (old @memory).has(id) or result.has(:released(id)))
    }
  }

  @actions.clear()  // It's already empty, but the claims can't assume that.
  @now = input.now
  @numbered = input.numbered
  @plan_headroom(input.recorded.size)
  @watch_pace(input.recorded.size)
  if @has_unsettled_blocks() { @copies.stirred_at = @now }

  expired_before = @now - @settings.round_trip
  @memory.expire_promises(expired_before)
  @handoffs.retain((_, sent_at) => sent_at >= expired_before)
  @expire_yields()

  returned = @collect_returns(input.mail)
  @write_and_keep(input.recorded, returned)
  @arrange_loans(input.mail)
  @call_peers()
  replace(edit @actions, [])
}

// The next tick at which the node has work to do even if nothing arrives.
pub fn Node.wake_time(self) -> Tick? {
  if @has_unsettled_blocks() { return @now + 1 }
  var times = @planned_calls().map(((_, time)) => time)
  if @memory.promises.first() is some(oldest) {
    times.push(oldest.made_at + @settings.round_trip + 1)
  }

  if @needs_review() { times.push(@next_review()) }
  times.min()
}

// Handles the messages that can free memory or feed the disk. Returns its blocks that came home.
fn Node.collect_returns(edit self, mail: [Envelope]) -> List<Arrival> {
  claim only_releases(old self, self)
  claim every id: BlockId {
    if @actions.has(:released(id)) {
      (old @actions).has(:released(id))
        or mail.any(envelope => permits_release(old self, envelope, id))
    }
  }

  claim every id: BlockId {
    if mail.any(envelope => brings_home(envelope, id)) {
      result.any(arrival => arrival.block.id == id)
    }
  }

  are_copies_in_the_way = @are_copies_in_the_way(mail)
  var returned = List<Arrival>()
  for done, envelope in mail {
    invariant every id: BlockId {
      if mail[..done].any(each => brings_home(each, id)) {
        returned.any(arrival => arrival.block.id == id)
      }
    }

    if edit @copies.partners.get(envelope.from) is some(partner) { partner.silent_since = none }
    match envelope.message {
      :parked(receipt) => @take_receipt(envelope.from, receipt)
      :news(news) => @take_news(envelope.from, news)
      :call(call) => @answer(envelope.from, call, are_copies_in_the_way)
      :answer(answer) => {
        @take_answer(envelope.from, answer)
        returned.append(answer.blocks.map(block => Arrival { block, from: envelope.from }))
      }
      :remind => @take_reminder(envelope.from)
      :ask(_) | :ask_with_spare(_, _) | :promise(_, _) | :park(_) | :give_way(_) => {}
    }
  }

  returned
}

// The disk goes first, so a block that it can take at once needs no memory. That's also why a full
// memory can't keep out the block that the disk is waiting for.
fn Node.write_and_keep(edit self, recorded: [Block], returned: [Arrival]) {
  proved require settlements(@actions).is_empty() and discard_count(@actions) == 0
  claim reports_settled(old self, self)
  claim is_own_work(old self, self)
  claim every block in recorded {
    (old self).is_settled(block.id) or accounts_for(@memory, @actions, block)
  }

  claim every id: BlockId {
    if gives_up(@actions, id) {
      not (old @memory).has(id)
        and not recorded.any(block => block.id == id)
        and not returned.any(arrival => arrival.block.id == id)
    }
  }

  claim discard_count(@actions) <= recorded.size and excuses_discards(@memory, @actions)

  var in_hand = Map.of(recorded, block => (block.id, Arrival { block, from: @settings.id }))
  for arrival in returned { in_hand[arrival.block.id] = arrival }
  prove every block in recorded { in_hand.has(block.id) }
  @write_in_sequence(in_hand)

  var search = Search {}
  for done, block in recorded {
    invariant every at, each in recorded {
      if at < done or @is_settled(each.id) {
        (old self).is_settled(each.id) or accounts_for(@memory, @actions, each)
      }
    }

    if not @is_settled(block.id) { @admit(block, edit search) }
  }

  // If there's no room, the lender still has the block, and the next call asks for it again.
  for arrival in returned {
    if not @is_settled(arrival.block.id) and not @must_wait_away(arrival.block.id) {
      @take_back(arrival)
    }
  }
}

// This comes late in a tick, so that loans are made from the room that its own blocks have left.
fn Node.arrange_loans(edit self, mail: [Envelope]) {
  proved require promises_sent(@actions).is_empty()
  claim drops_nothing(old self, self)
  claim if is_causal(mail, @now) { backs_promises(@memory, @actions, @now) }

  for envelope in mail {
    match envelope.message {
      :ask(slots) => @lend(envelope.from, slots)
      :ask_with_spare(needed, spare) => @take_wish(envelope.from, needed, spare)
      :promise(made_at, slots) => @hand_off(envelope.from, made_at, slots)
      :park(park) => {
        @accept(envelope.from, park)
        @meet_twins(envelope.from, park)
      }
      :give_way(handover) => @take_over(envelope.from, handover)
      :parked(_) | :news(_) | :call(_) | :answer(_) | :remind => {}
    }
  }

  // A node with no copies to tend asks in every tick. One with any asks when it reviews them.
  if @copies.needs_tending() { @tend_copies(mail) } else { @ask_for_room() }
  if @should_remind_owners(mail) { @remind_owners() }
}

// Writes what the disk can take in a tick, from memory or from the blocks that have just arrived.
// Loss records are small, and don't count against that.
fn Node.write_in_sequence(edit self, in_hand: Map<BlockId, Arrival>) {
  proved require every id, arrival in in_hand { arrival.block.id == id }
  proved require settlements(@actions).is_empty()
  claim reports_settled(old self, self)
  claim is_own_work(old self, self)
  claim every block: Block {
    if in_hand.has(block.id) and @is_settled(block.id) {
      (old self).is_settled(block.id) or accounts_for(@memory, @actions, block)
    }
  }

  claim every id: BlockId {
    if gives_up(@actions, id) { not in_hand.has(id) and not (old @memory).has(id) }
  }

  claim discards_nothing(old self, self)

  var disk_left = @settings.disk
  while @has_unsettled_blocks() {
    invariant reports_settled(old self, self)  // The proof is slow without this.
    invariant is_own_work(old self, self)
    invariant every other: BlockId {
      @is_settled(other) or @memory.has(other) == (old @memory).has(other)
    }

    id = @own_id(@journal.ledger.next)
    available = @memory.slots.get(id).map(slot => Arrival { block: slot.block, from: @settings.id })
      else in_hand.get(id)
    if available is some(Arrival { block, from }) {
      if disk_left == 0 { return }
      disk_left -= 1
      @settle(block.id, :written)
      @actions.push(:wrote(block, from))
    } else {
      reason = @loss_reason(id.number) else return
      @settle(id, :lost(reason))
      @actions.push(:gave_up(id, reason))
    }
  }
}

fn Node.settle(edit self, id: BlockId, outcome: Outcome) {
  @journal.ledger.settle(id.number, outcome)
  _ = @memory.remove(id)
  @forget(id)

  // Other nodes may still have copies, and only a call will free those.
  if @journal.parked.remove(id.number) { @journal.note_call(id.owner, id.number + 1) }
}

fn Node.own_id(self, number: Int) -> BlockId { BlockId { owner: @settings.id, number } }

fn Node.has_unsettled_blocks(self) -> Bool { @journal.ledger.next < @numbered }

fn Node.is_settled(self, id: BlockId) -> Bool {
  id.owner == @settings.id and id.number < @journal.ledger.next
}

// Stores a block that came in an answer. It counts as lone, since the lender may not keep its copy.
fn Node.take_back(edit self, arrival: Arrival) {
  Arrival { block, from } = arrival
  if @store(block, from, none) and block.is_insured and not @copies.twins.has(block.id) {
    @copies.twins.put(block.id, block.priority, none)
  }
}

// Stores a block that another node sent. Returns false if there's no room for it. If the block is
// already here, only its time is renewed.
fn Node.store(edit self, block: Block, from: NodeId, sent_at: Tick?) -> Bool {
  claim drops_nothing(old self, self)
  claim is_own_work(old self, self)
  claim if result { is_handed_at(@memory, block.id, @now) } else { old @memory.free_slots() <= 0 }
  claim @memory.free_slots() >= old @memory.free_slots() - 1
  claim every id: BlockId {
    if (old @memory).has(id) { @memory.has(id) }
  }

  claim every id: BlockId {
    if is_handed_at(old @memory, id, @now) { is_handed_at(@memory, id, @now) }
  }

  had = @memory.slots.get(block.id)?.block
  if had is none and @memory.free_slots() <= 0 { return false }
  @memory.store(had else block, @now)
  if had is none { @actions.push(:stored(block, from, sent_at)) }
  true
}

fn Node.release(edit self, id: BlockId) {
  _ = @memory.remove(id)
  @forget(id)
  @actions.push(:released(id))
}

// Call this for each block that leaves the memory.
fn Node.forget(edit self, id: BlockId) {
  @end_handoff(id)
  @copies.forget(id)
}

fn Node.end_handoff(edit self, id: BlockId) {
  @handoffs.swap_remove(id)
  @copies.yielding.swap_remove(id)
}

fn Node.send(edit self, to: NodeId, take message: Message) {
  @actions.push(:sent(Envelope { from: @settings.id, to, message }))
}

// The blocks in memory that have this owner, numbered from `first` up to, but not including, `end`.
fn Node.blocks_of(
  self,
  owner: NodeId,
  first: Int,
  end: Int = Int.max_value(),
) -> sorted.Iter<BlockId, Slot> {
  @memory.slots.iter()
    .at_least(BlockId { owner, number: first })
    .less_than(BlockId { owner, number: end })
}

fn Node.held(self, id: BlockId) -> Slot {
  @memory.slots.get(id) else panic("a block that's picked is in memory")
}

// The other nodes that have blocks here.
fn Node.guest_owners(self) -> List<NodeId> {
  var owners = List<NodeId>(), rest = @memory.slots.iter()
  while rest.next() is some(entry) {
    owner = entry.key.owner
    if owner != @settings.id { owners.push(owner) }
    rest = rest.at_least(BlockId { owner: owner + 1, number: 0 })
  }

  owners
}

// A crowded lender recalls its loans before it parks any blocks of its own.
fn Node.owners_in_turn(self) -> List<NodeId> { @guest_owners() + [@settings.id] }

// The rules that each computer follows. A node knows nothing of the simulation: it's given the
// time and its input, and returns what it did.
part lending

import sorted
import ./blocks { Block, BlockId, NodeId, Tick }
import ./ledger { Ledger, LossReason }
import ./memory { Capacity, Memory, Promise, Slot }
import ./messages { Answer, Call, Envelope, Message, Park, Receipt }

pub data Settings {
  id: NodeId,
  memory: Capacity,
  disk: Int,            // blocks written in a tick
  reserve: Int = 0,     // slots that it tries to keep free for a burst
  round_trip: Int = 2,  // the most ticks that it expects to wait for a reply
}

pub data Input {
  now: Tick,
  recorded: List<Block> = [],  // what the detector has recorded in this tick
  numbered: Int,               // how many blocks it has ever numbered for this node
  mail: List<Envelope> = [],
}

pub type Action =
  | stored(Block)
  | released(BlockId)   // dropped because it's no longer needed here
  | discarded(BlockId)  // dropped for lack of room
  | wrote(Block)
  | gave_up(BlockId, LossReason)
  | sent(Envelope)

// What a node keeps on its disk, and so still has after a crash.
pub data Journal {
  ledger: Ledger = Ledger(),
  calls: Map<NodeId, Int> = Map(),  // for each owner, the highest `below` in its calls
}

fn Journal.called_below(self, owner: NodeId) -> Int { @calls.get(owner) else 0 }

fn Journal.note_call(edit self, owner: NodeId, below: Int) {
  @calls[owner] = max(@called_below(owner), below)
}

pub type Node {
  pub readonly settings: Settings,
  pub readonly journal: Journal,
  pub readonly memory: Memory,
  now: Tick = 0,
  numbered: Int = 0,
  actions: List<Action> = [],  // what it has done so far in this tick
}

// Starts a node with an empty memory. After a crash, pass the journal that it had.
pub fn Node.new(take settings: Settings, take journal: Journal = Journal {}) -> Node {
  Node { memory: Memory(settings.memory), settings, journal }
}

// Does one tick's work. The disk goes first, so that a block that it can take needs no memory.
pub fn Node.step(edit self, input: Input) -> List<Action> {
  @now = input.now
  @numbered = input.numbered
  @memory.expire_promises(@now - @settings.round_trip)

  // First come the messages that can free memory or feed the disk.
  var in_hand = Map.of(input.recorded, block => (block.id, block))
  for envelope in input.mail {
    if envelope.message is :call(call) { @answer(envelope.from, call) }
  }

  @write_in_sequence(edit in_hand)
  for block in input.recorded {
    if in_hand.has(block.id) { @admit(block) }
  }

  // Loans are made only from the room that its own blocks have left.
  for envelope in input.mail {
    match envelope.message {
      :ask(slots) => @lend(envelope.from, slots)
      :park(park) => @accept(envelope.from, park)
      :promise(_, _) | :parked(_) | :call(_) | :answer(_) => {}
    }
  }

  replace(edit @actions, [])
}

// The next tick at which the node has work to do even if nothing arrives.
pub fn Node.wake_time(self) -> Tick? {
  if @journal.ledger.next < @numbered { return @now + 1 }
  @memory.promises.first().map(oldest => oldest.made_at + @settings.round_trip + 1)
}

fn Node.own_id(self, number: Int) -> BlockId { BlockId { owner: @settings.id, number } }

// Writes what the disk can take in a tick, from memory or from the blocks that have just arrived.
// Loss records are small, and don't count against that.
fn Node.write_in_sequence(edit self, edit in_hand: Map<BlockId, Block>) {
  var disk_left = @settings.disk
  while @journal.ledger.next < @numbered {
    id = @own_id(@journal.ledger.next)
    available = in_hand.get(id) else @memory.slots.get(id)?.block
    if available is some(block) {
      if disk_left == 0 { return }
      disk_left -= 1
      @journal.ledger.settle(block.id.number, :written)
      @actions.push(:wrote(block))
      in_hand.swap_remove(id)
      _ = @memory.remove(id)
    } else {
      @journal.ledger.settle(id.number, :lost(:never_parked))
      @actions.push(:gave_up(id, :never_parked))
    }
  }
}

fn Node.admit(edit self, block: Block) {
  discarded = @memory.admit(block, @now, none)
  if @memory.has(block.id) { @actions.push(:stored(block)) }
  if discarded is some(gone) { @actions.push(:discarded(gone.id)) }
}

// Stores a block that another node sent. Returns false if there's no room for it.
fn Node.store(edit self, block: Block) -> Bool {
  is_new = not @memory.has(block.id)
  if is_new and @memory.free_slots() <= 0 { return false }
  @memory.store(block, @now)
  if is_new { @actions.push(:stored(block)) }
  true
}

fn Node.release(edit self, id: BlockId) {
  _ = @memory.remove(id)
  @actions.push(:released(id))
}

fn Node.send(edit self, to: NodeId, take message: Message) {
  @actions.push(:sent(Envelope { from: @settings.id, to, message }))
}

// The blocks in memory that have this owner, numbered from `first` up to, but not including, `end`.
fn Node.blocks_of(self, owner: NodeId, first: Int, end: Int) -> sorted.Iter<BlockId, Slot> {
  @memory.slots.iter()
    .at_least(BlockId { owner, number: first })
    .less_than(BlockId { owner, number: end })
}

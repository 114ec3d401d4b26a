// The rules that each computer follows. A node knows nothing of the simulation: it's given the
// time and its input, and returns what it did.
import ./blocks { Block, BlockId, NodeId, Tick }
import ./ledger { Ledger, LossReason }
import ./memory { Capacity, Memory }

pub data Settings {
  id: NodeId,
  memory: Capacity,
  disk: Int,  // blocks written in a tick
}

pub data Input {
  now: Tick,
  recorded: List<Block> = [],  // what the detector has recorded in this tick
  numbered: Int,               // how many blocks it has ever numbered for this node
}

pub type Action = stored(Block) | discarded(BlockId) | wrote(Block) | gave_up(BlockId, LossReason)

// What a node keeps on its disk, and so still has after a crash.
pub data Journal { ledger: Ledger = Ledger() }

pub type Node {
  pub readonly settings: Settings,
  pub readonly journal: Journal,
  pub readonly memory: Memory,
  now: Tick = 0,
  numbered: Int = 0,
  actions: List<Action> = [],  // what it has done so far in this tick
}

// Starts a node with an empty memory. After a crash, pass the journal that it had.
pub fn Node.new(take settings: Settings, take journal: Journal = Journal {}) -> Node {
  Node { memory: Memory(settings.memory), settings, journal }
}

// Does one tick's work. The disk goes first, so that a block that it can take needs no memory.
pub fn Node.step(edit self, input: Input) -> List<Action> {
  @now = input.now
  @numbered = input.numbered

  var in_hand = Map.of(input.recorded, block => (block.id, block))
  @write_in_sequence(edit in_hand)
  for block in input.recorded {
    if in_hand.has(block.id) { @admit(block) }
  }

  replace(edit @actions, [])
}

// The next tick at which the node has work to do even if nothing arrives.
pub fn Node.wake_time(self) -> Tick? {
  if @journal.ledger.next < @numbered { @now + 1 } else { none }
}

fn Node.own_id(self, number: Int) -> BlockId { BlockId { owner: @settings.id, number } }

// Writes what the disk can take in a tick, from memory or from the blocks that have just arrived.
// Loss records are small, and don't count against that.
fn Node.write_in_sequence(edit self, edit in_hand: Map<BlockId, Block>) {
  var disk_left = @settings.disk
  while @journal.ledger.next < @numbered {
    id = @own_id(@journal.ledger.next)
    available = in_hand.get(id) else @memory.slots.get(id)?.block
    if available is some(block) {
      if disk_left == 0 { return }
      disk_left -= 1
      @journal.ledger.settle(block.id.number, :written)
      @actions.push(:wrote(block))
      in_hand.swap_remove(id)
      _ = @memory.remove(id)
    } else {
      @journal.ledger.settle(id.number, :lost(:never_parked))
      @actions.push(:gave_up(id, :never_parked))
    }
  }
}

fn Node.admit(edit self, block: Block) {
  discarded = @memory.admit(block, @now, none)
  if @memory.has(block.id) { @actions.push(:stored(block)) }
  if discarded is some(gone) { @actions.push(:discarded(gone.id)) }
}

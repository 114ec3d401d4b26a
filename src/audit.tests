// Watches a whole run and checks the rules in NOTES.md, with its own plain account of every block.
import ./blocks { Block, BlockId, NodeId, Tick }
import ./messages { Envelope }
import ./world { Happening, World }

pub type Audit {
  recorded: Map<BlockId, Block> = Map(),
  held: List<Set<BlockId>>,                          // by each node
  harmed: Set<BlockId> = Set(),                      // a copy was discarded, wiped or missed
  answered_at: Map<(NodeId, NodeId), Tick> = Map(),  // when an owner last got a peer's answer
  arrived: Set<(NodeId, BlockId)> = Set(),           // in this tick
  writes: Map<NodeId, Int> = Map(),                  // in this tick
  pub readonly was_written: List<List<Bool>>,        // by owner and number
}

pub fn Audit.new(node_count: Size) -> Audit {
  Audit { held: List.filled(node_count, Set()), was_written: List.filled(node_count, []) }
}

// `mail` is what the network delivered in this tick.
pub fn Audit.check_tick(
  edit self,
  world: World,
  now: Tick,
  mail: [Envelope],
  happenings: [Happening],
) {
  @arrived.clear()
  @writes.clear()
  for envelope in mail {
    if envelope.message is :answer(answer) {
      @answered_at[(envelope.to, envelope.from)] = now
      for block in answer.blocks { @arrived.add((envelope.to, block.id)) }
    }
  }

  for happening in happenings { @check(world, happening) }

  for id, machine in world.machines {
    memory = machine.node.memory
    computer = world.scenario.computers[id]
    expect Set.of(memory.slots.keys()) == @held[id]
    expect @held[id].size + memory.promises.sum(promise => Int(promise.slots)) <= computer.memory
    expect (@writes.get(id) else 0) <= computer.disk
  }
}

fn Audit.check(edit self, world: World, happening: Happening) {
  Happening { now, node, change } = happening
  match change {
    :recorded(block) => {
      @recorded[block.id] = block
      @arrived.add((node, block.id))
    }
    :missed(id) => @harmed.add(id)
    :crashed(_) => {
      @harmed.add_all(@held[node])
      @held[node].clear()
    }
    :restarted | :acted(:sent(_)) => {}
    :acted(:stored(block, _)) => expect @held[node].add(block.id)
    :acted(:released(id)) => {
      expect @held[node].swap_remove(id)
      expect @held.any(ids => ids.has(id)) or @harmed.has(id) or @is_settled(id)
    }
    :acted(:discarded(id)) => @check_discard(node, id, world.scenario.computers[node].memory)
    :acted(:wrote(block, _)) => {
      expect block == @recorded[block.id]
      expect @held[node].swap_remove(block.id) or @arrived.has((node, block.id))
      @writes.increment(node)
      @settle(node, block.id, true)
    }
    :acted(:gave_up(id, reason)) => {
      holders = List.filled_by(@held.size, index => index).filter(holder => @held[holder].has(id))
      expect if holders.is_empty() { @harmed.has(id) } else { reason == :no_answer }
      for holder in holders {
        expect holder != node
        if @answered_at.get((node, holder)) is some(time) {
          expect now - time >= world.scenario.settings(node).patience
        }
      }

      @settle(node, id, false)
    }
  }
}

fn Audit.check_discard(edit self, node: NodeId, id: BlockId, capacity: Int) {
  @held[node].swap_remove(id)
  @harmed.add(id)
  expect @held[node].size == capacity
  if @recorded[id].kind == :event {
    expect @held[node].all(kept => @recorded[kept].kind == :event)
  }
}

fn Audit.is_settled(self, id: BlockId) -> Bool { id.number < @was_written[id.owner].size }

fn Audit.settle(edit self, node: NodeId, id: BlockId, was_written: Bool) {
  expect id == BlockId { owner: node, number: @was_written[node].size }
  @was_written[node].push(was_written)
}

pub fn Audit.check_end(self, world: World) {
  expect @recorded.all((id, _) => @is_settled(id))
  for id, machine in world.machines {
    expect machine.node.memory.slots.is_empty() and machine.node.memory.promises.is_empty()

    var on_disk = List<Bool>()
    for record in machine.node.journal.ledger.records {
      on_disk.grow_by(record.end - record.first, record.outcome == :written)
    }

    expect on_disk == @was_written[id]
  }
}

// Reads the numbers back out of the report, and checks that each block is listed once, and rightly.
pub fn Audit.check_report(self, world: World, report: Str) {
  (_, some(lists)) = report.cut_text("Written blocks") else panic("the report lists written blocks")
  var listed = Set<BlockId>(), is_written = true, heading = ""
  for line in lists.lines() {
    if line.starts_with("Lost blocks") { is_written = false }
    if not line.starts_with(" ") {
      heading = line
      continue
    }

    owner = world.scenario.computers.find_where(computer => heading.starts_with("{computer.name},"))
      else panic("a heading names the owner")
    for run in line.words() {
      ends = run.split('-').map(end => end.to_int() else panic("a run is made of numbers"))
      for number in ends[0]..=ends[ends.size - 1] {
        id = BlockId { owner, number }
        expect listed.add(id) and @was_written[owner][number] == is_written
        expect is_written or heading.contains(" {@recorded[id].kind.name} block")
      }
    }
  }

  expect listed.size == @recorded.size
}

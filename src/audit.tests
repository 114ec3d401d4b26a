// Watches a whole run and checks the rules in NOTES.md, with its own plain account of every block.
import ./blocks { Block, BlockId, NodeId, Tick }
import ./block_audit { BlockAudit, Mishap, Routes }
import ./ledger { LossReason }
import ./messages { Envelope }
import ./plain_groups
import ./world { Happening, World }

// An owner called a peer in every tick from `first` to `last`, and has had no answer.
data Calls { first: Tick, last: Tick }

pub type Audit {
  pub readonly recorded: Map<BlockId, BlockAudit> = Map(),
  held: List<Set<BlockId>>,                                 // by each node
  pub readonly sent_at: Map<Envelope, List<Tick>> = Map(),  // every time that this was sent
  unanswered: Map<(NodeId, NodeId), Calls> = Map(),         // from an owner to a peer
  arrived: Set<(NodeId, BlockId)> = Set(),                  // in this tick
  writes: Map<NodeId, Int> = Map(),                         // in this tick
  pub readonly delivered: Int = 0,                          // messages
  pub readonly peaks: List<Int>,                            // by node
  pub readonly was_written: List<List<Bool>>,               // by owner and number
}

pub fn Audit.new(node_count: Size) -> Audit {
  Audit {
    held: List.filled(node_count, Set()),
    peaks: List.filled(node_count, 0),
    was_written: List.filled(node_count, []),
  }
}

// `mail` is what the network delivered in this tick.
pub fn Audit.check_tick(
  edit self,
  world: World,
  now: Tick,
  mail: [Envelope],
  happenings: [Happening],
) {
  @arrived.clear()
  @writes.clear()
  @delivered += mail.size
  for envelope in mail {
    if envelope.message is :answer(answer) {
      @unanswered.swap_remove((envelope.to, envelope.from))
      for block in answer.blocks { @arrived.add((envelope.to, block.id)) }
    }
  }

  for happening in happenings { @check(world, mail, happening) }

  for id, machine in world.machines {
    memory = machine.node.memory
    computer = world.scenario.computers[id]
    expect Set.of(memory.slots.keys()) == @held[id]
    used = @held[id].size + memory.promises.sum(promise => Int(promise.slots))
    expect used <= computer.memory
    @peaks[id] = max(@peaks[id], used)
    expect (@writes.get(id) else 0) <= computer.disk
  }
}

fn Audit.check(edit self, world: World, mail: [Envelope], happening: Happening) {
  Happening { now, node, change } = happening
  match change {
    :recorded(block) => {
      @recorded[block.id] = BlockAudit { block }
      @arrived.add((node, block.id))
    }
    :missed(id) => @recorded[id].mishaps.push(:missed)
    :crashed(wiped) => {
      expect Set.of(wiped) == @held[node]
      for id in wiped { @destroy(node, id, now, :wiped(node)) }
    }
    :restarted => {}
    :acted(:sent(envelope)) => {
      @sent_at.get_or_insert(envelope, []).push(now)
      if envelope.message is :call(_) { @note_call(node, envelope.to, now) }
    }
    :acted(:stored(block, from, sent_at)) => {
      expect @held[node].add(block.id)
      expect from == node or mail.any(envelope => hands_over(envelope, block, from, node, sent_at))
      routes: Routes = if from == node {
        [[node]]
      } else {
        @routes_by_mail(block, from, node, mail)
      }

      expect from != node or block.recorded_at == now
      @recorded[block.id].store(node, now, routes)
    }
    :acted(:released(id)) => @check_release(node, id, now, mail)
    :acted(:discarded(block)) =>
      @check_discard(node, block.id, now, world.scenario.computers[node].memory)
    :acted(:wrote(block, from)) => {
      expect block == @recorded[block.id].block
      expect @held[node].swap_remove(block.id) or @arrived.has((node, block.id))
      stay = @recorded[block.id].end(node, now, :written)
      @recorded[block.id].written_via = if stay is some(index) {
        @recorded[block.id].stays[index].routes
      } else if from == node {
        [[]]
      } else {
        @routes_by_mail(block, from, node, mail)
      }

      @writes.increment(node)
      @settle(node, block.id, now, true)
    }
    :acted(:gave_up(id, reason)) => {
      @check_loss(id, reason, now, world.scenario.settings(node).patience)
      @settle(node, id, now, false)
    }
  }
}

// How the block came to `to`, given that it's in this tick's mail from `from`.
fn Audit.routes_by_mail(self, block: Block, from: NodeId, to: NodeId, mail: [Envelope]) -> Routes {
  copies = @recorded[block.id]
  var routes: Routes = []
  for envelope in mail {
    if envelope.from != from or envelope.to != to or not carries(envelope, block) { continue }
    for time in @sent_at[envelope] {
      // An answer is sent early in a tick, so its copy may be gone by the end.
      sent = copies.find_on(from, if envelope.message is :answer(_) { time - 1 } else { time })
        else panic("a node sends only the blocks that it has")
      for route in copies.stays[sent].routes { routes.push_unique(route + [to]) }
    }
  }

  expect not routes.is_empty()
  routes
}

fn carries(envelope: Envelope, block: Block) -> Bool {
  match envelope.message {
    :park(park) => park.blocks.has(block)
    :give_way(handover) => handover.blocks.has(block)
    :answer(answer) => answer.blocks.has(block)
    else => false
  }
}

fn hands_over(envelope: Envelope, block: Block, from: NodeId, to: NodeId, sent_at: Tick?) -> Bool {
  parked_at: Tick? = match envelope.message {
    :park(park) => park.sent_at
    :give_way(handover) => handover.sent_at
    else => none
  }

  envelope.from == from and envelope.to == to and carries(envelope, block) and parked_at == sent_at
}

fn Audit.note_call(edit self, owner: NodeId, peer: NodeId, now: Tick) {
  edit calls = @unanswered.get_or_insert((owner, peer), Calls { first: now, last: now })
  if calls.last < now - 1 { calls.first = now }
  calls.last = now
}

// A block that still exists is given up only after each of its holders has been called in vain in
// every one of the last `patience` ticks, whether or not it has ever answered.
fn Audit.check_loss(self, id: BlockId, reason: LossReason, now: Tick, patience: Int) {
  expect not @arrived.has((id.owner, id))
  holders = @recorded[id].holders()
  expect if holders.is_empty() {
    not @recorded[id].mishaps.is_empty()
  } else {
    reason == :no_answer
  }

  for holder in holders {
    expect @unanswered.get((id.owner, holder)) is some(calls)
      and calls.first <= now - patience
      and calls.last == now - 1
  }
}

// A release needs a message from a node that had the block when it spoke. If it drops the last
// copy, the one that it relied on has to have been destroyed since.
fn Audit.check_release(edit self, node: NodeId, id: BlockId, now: Tick, mail: [Envelope]) {
  expect @held[node].swap_remove(id)
  grounds = mail.filter(envelope => envelope.to == node and frees(envelope, id))
  expect not grounds.is_empty()

  // Messages that are alike can't be told apart, so any of them may be the one that has arrived.
  relying_on = grounds.flat_map(
    envelope => @sent_at[envelope].filter_map(time => @recorded[id].find_on(envelope.from, time))
  )
  index = @recorded[id].end(node, now, :released(relying_on)) else panic("the node has a copy")
  if @is_settled(id) { return }
  expect not relying_on.is_empty()
  expect not @recorded[id].holders().is_empty() or @recorded[id].relied_on_destroyed(index)
}

fn frees(envelope: Envelope, id: BlockId) -> Bool {
  match envelope.message {
    :parked(receipt) => receipt.accepted.has(id)
    :call(call) =>
      envelope.from == id.owner and id.number < call.below and not call.wanted.has(id.number)
    else => false
  }
}

fn Audit.destroy(edit self, node: NodeId, id: BlockId, now: Tick, mishap: Mishap) {
  @held[node].swap_remove(id)
  if not @is_settled(id) { @recorded[id].mishaps.push(mishap) }
  _ = @recorded[id].end(node, now, :destroyed)
}

fn Audit.check_discard(edit self, node: NodeId, id: BlockId, now: Tick, capacity: Int) {
  @destroy(node, id, now, :discarded(node))
  expect @held[node].size == capacity
  gone = @recorded[id].block
  kept = @held[node].map(other => @recorded[other].block)
  if gone.kind == :event { expect kept.all(block => block.kind == :event) }
  expect kept.all(block => block.kind != gone.kind or block.priority >= gone.priority)
}

fn Audit.is_settled(self, id: BlockId) -> Bool { id.number < @was_written[id.owner].size }

fn Audit.settle(edit self, node: NodeId, id: BlockId, now: Tick, was_written: Bool) {
  expect id == BlockId { owner: node, number: @was_written[node].size }
  @was_written[node].push(was_written)
  @recorded[id].settled_at = now
  @recorded[id].when_settled = @recorded[id].stays
}

pub fn Audit.check_end(self, world: World) {
  expect @recorded.all((id, _) => @is_settled(id))
  for id, machine in world.machines {
    expect machine.node.memory.slots.is_empty() and machine.node.memory.promises.is_empty()

    var on_disk = List<Bool>()
    for record in machine.node.journal.ledger.records {
      on_disk.grow_by(record.end - record.first, record.outcome == :written)
    }

    expect on_disk == @was_written[id]
    @check_contacts(id, plain_groups.group_of(world.scenario, id))
  }
}

// No message leaves a group, and an owner that calls at all calls every other computer in it.
fn Audit.check_contacts(self, node: NodeId, group: [NodeId]) {
  var called = Set<NodeId>()
  for envelope, _ in @sent_at {
    if envelope.from != node { continue }
    expect group.has(envelope.to)
    if envelope.message is :call(_) { called.add(envelope.to) }
  }

  expect called.is_empty() or called == Set.of(group.filter(other => other != node))
}

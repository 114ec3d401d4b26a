// The terms in which the claims of Node.step and Node.accept are written. None of this runs.
part of node

// The actions that say that a block was written or given up.
spec fn settlements(actions: [Action]) -> [Action] {
  actions.filter(action => action is :wrote(_, _) | :gave_up(_, _))
}

// Whether the action is about this block, and the ledger gives the block the same outcome.
spec fn agrees(action: Action, owner: NodeId, number: Int, ledger: Ledger) -> Bool {
  match action {
    :wrote(block, _) => block.id.owner == owner
      and block.id.number == number
      and says(ledger.records, number, :written)
    :gave_up(id, reason) =>
      id.owner == owner and id.number == number and says(ledger.records, number, :lost(reason))
    else => false
  }
}

// Whether these are the blocks that the ledger has settled from `first` on, each once and in order.
spec fn lists_settled(settled: [Action], owner: NodeId, first: Int, ledger: Ledger) -> Bool {
  ledger.next == first + settled.size
    and every i in 0..settled.size { agrees(settled[i], owner, first + i, ledger) }
}

// Whether the later ledger says the same of every block that the earlier one had settled.
spec fn keeps_records(earlier: Ledger, later: Ledger) -> Bool {
  every number in 0..earlier.next {
    every outcome: Outcome {
      says(later.records, number, outcome) == says(earlier.records, number, outcome)
    }
  }
}

spec fn gives_up(actions: [Action], id: BlockId) -> Bool {
  settlements(actions).any(action => action is :gave_up(lost, _) and lost == id)
}

// Whether the block has just been recorded, or has come home in an answer.
spec fn brings(input: Input, id: BlockId) -> Bool {
  input.recorded.any(block => block.id == id)
    or input.mail.any(envelope => brings_home(envelope, id))
}

spec fn brings_home(envelope: Envelope, id: BlockId) -> Bool {
  envelope.message is :answer(answer) and answer.blocks.any(block => block.id == id)
}

spec fn holds(memory: Memory, block: Block) -> Bool { memory.slots.get(block.id)?.block == block }

spec fn takes_away(action: Action, block: Block) -> Bool {
  match action {
    :wrote(written, _) => written.id == block.id
    :released(id) => id == block.id
    :discarded(gone) => gone == block
    else => false
  }
}

// Whether the block is in the memory, or an action says that it was written, released or discarded.
spec fn accounts_for(memory: Memory, actions: [Action], block: Block) -> Bool {
  holds(memory, block) or actions.any(action => takes_away(action, block))
}

// Whether this is a receipt for the block, for a message that the node sent no earlier than it was
// last handed the block. It's no good for a block of its own that it has called.
spec fn is_good_receipt(node: Node, receipt: Receipt, id: BlockId) -> Bool {
  receipt.accepted.has(id)
    and node.memory.slots.get(id) is some(slot)
    and slot.stored_at <= receipt.sent_at
    and (id.owner != node.settings.id or id.number >= (node.journal.calls.get(id.owner) else 0))
}

// Whether this is a good receipt for the block, or a call from its owner that doesn't want it.
spec fn permits_release(node: Node, envelope: Envelope, id: BlockId) -> Bool {
  match envelope.message {
    :parked(receipt) => is_good_receipt(node, receipt, id)
    :call(call) =>
      envelope.from == id.owner and id.number < call.below and not call.wanted.has(id.number)
    else => false
  }
}

spec fn discard_count(actions: [Action]) -> Int { actions.count(action => action is :discarded(_)) }

spec fn excuses_discards(memory: Memory, actions: [Action]) -> Bool {
  every action in actions {
    if action is :discarded(gone) { is_full_of_better(memory, gone) }
  }
}

spec fn promise_in(action: Action) -> Promise? {
  if action is :sent(envelope) and envelope.message is :promise(made_at, slots) {
    Promise { borrower: envelope.to, made_at, slots }
  } else {
    none
  }
}

spec fn promises_sent(actions: [Action]) -> [Promise] {
  actions.filter_map(action => promise_in(action))
}

// Whether each promise that was sent is dated `now`, and has its own room set aside in the memory.
spec fn backs_promises(memory: Memory, actions: [Action], now: Tick) -> Bool {
  (every promise in promises_sent(actions) { promise.made_at == now }) and every promise: Promise {
    promises_sent(actions).count_of(promise) <= memory.promises.count_of(promise)
  }
}

// Whether no Park uses up a promise in the very tick when it's made. Messages take at least a tick,
// so this is true of all the mail in a simulation.
spec fn is_causal(mail: [Envelope], now: Tick) -> Bool {
  every envelope in mail {
    not (envelope.message is :park(park) and park.promised_at == now)
  }
}

// Whether the memory holds the promise that this Park names, with room for all of its blocks. A
// repeated ask can leave two promises with one name, and then it has to fit either.
spec fn fits_promise(memory: Memory, sender: NodeId, park: Park) -> Bool {
  memory.promises.any(each => each.borrower == sender and each.made_at == park.promised_at)
    and every each in memory.promises {
      if each.borrower == sender and each.made_at == park.promised_at {
        each.slots >= park.blocks.size
      }
    }
}

// Whether the node has settled this block of its own, or has answered a call that covers this
// guest.
spec fn is_too_late(node: Node, id: BlockId) -> Bool {
  if id.owner == node.settings.id {
    id.number < node.journal.ledger.next
  } else {
    id.number < (node.journal.calls.get(id.owner) else 0)
  }
}

spec fn has_receipt(actions: [Action], id: BlockId) -> Bool {
  actions.any(
    action => action is :sent(envelope)
      and envelope.message is :parked(receipt)
      and receipt.accepted.has(id)
  )
}

// Whether the memory has every block that a receipt was sent for, as one that was handed to it now.
spec fn backs_receipts(memory: Memory, actions: [Action], now: Tick) -> Bool {
  every id: BlockId {
    if has_receipt(actions, id) { is_handed_at(memory, id, now) }
  }
}

spec fn is_handed_at(memory: Memory, id: BlockId, time: Tick) -> Bool {
  memory.slots.get(id) is some(slot) and slot.stored_at == time
}

// Whether each block in the later memory is as it was, or else was handed to it now.
spec fn keeps_times(earlier: Memory, later: Memory, now: Tick) -> Bool {
  every id: BlockId {
    later.slots.get(id) is none
      or later.slots.get(id) == earlier.slots.get(id)
      or is_handed_at(later, id, now)
  }
}

// What each part of a step leaves alone. The helpers claim these, so that Node.step's own claims
// can be proved a part at a time. None of this runs.
part of node

// For the parts of a step that handle receipts and calls.
spec fn only_releases(before: Node, after: Node) -> Bool {
  settles_nothing(before, after)
    and promises_nothing(before, after)
    and hides_no_drop(before, after)
    and discards_nothing(before, after)
    and sends_no_receipt(before, after)
    and only_forgets(before, after)
    and every id: BlockId {
      if before.memory.slots.has(id) or before.actions.has(:released(id)) {
        after.memory.slots.has(id) or after.actions.has(:released(id))
      }
    }
}

// For the parts of a step that write, admit and store blocks, and send nothing.
spec fn is_own_work(before: Node, after: Node) -> Bool {
  promises_nothing(before, after)
    and sends_no_receipt(before, after)
    and releases_nothing(before, after)
    and hides_no_drop(before, after)
    and keeps_times(before.memory, after.memory, before.now)
}

// For the parts of a step that only store blocks and send messages.
spec fn drops_nothing(before: Node, after: Node) -> Bool {
  settles_nothing(before, after)
    and releases_nothing(before, after)
    and hides_no_drop(before, after)
    and discards_nothing(before, after)
    and stays_excused(before, after)
    and keeps_times(before.memory, after.memory, before.now)
    and (not backs_receipts(before.memory, before.actions, before.now)
      or backs_receipts(after.memory, after.actions, before.now))
}

// For a part of a step that begins with nothing settled yet.
spec fn reports_settled(before: Node, after: Node) -> Bool {
  lists_settled(
    settlements(after.actions),
    after.settings.id,
    before.journal.ledger.next,
    after.journal.ledger,
  ) and keeps_records(before.journal.ledger, after.journal.ledger)
}

// Whether no block was stored or renewed, and no call was forgotten.
spec fn only_forgets(before: Node, after: Node) -> Bool {
  after.journal.called_below(after.settings.id) >= before.journal.called_below(before.settings.id)
    and every id: BlockId {
      after.memory.slots.get(id) is none
        or after.memory.slots.get(id) == before.memory.slots.get(id)
    }
}

spec fn settles_nothing(before: Node, after: Node) -> Bool {
  identical(after.journal.ledger, before.journal.ledger)
    and identical(settlements(after.actions), settlements(before.actions))
}

spec fn promises_nothing(before: Node, after: Node) -> Bool {
  promises_sent(after.actions) == promises_sent(before.actions)
}

spec fn sends_no_receipt(before: Node, after: Node) -> Bool {
  every id: BlockId {
    has_receipt(after.actions, id) == has_receipt(before.actions, id)
  }
}

spec fn releases_nothing(before: Node, after: Node) -> Bool {
  every id: BlockId {
    after.actions.has(:released(id)) == before.actions.has(:released(id))
  }
}

spec fn discards_nothing(before: Node, after: Node) -> Bool {
  discard_count(after.actions) == discard_count(before.actions)
}

spec fn hides_no_drop(before: Node, after: Node) -> Bool {
  every block: Block {
    if accounts_for(before.memory, before.actions, block) {
      accounts_for(after.memory, after.actions, block)
    }
  }
}

spec fn stays_excused(before: Node, after: Node) -> Bool {
  if excuses_discards(before.memory, before.actions) {
    excuses_discards(after.memory, after.actions)
  } else {
    true
  }
}

import ./blocks { Kind }
import ./ledger { Record }
import ./made_up
import ./nights { watch }

fn block(owner: NodeId, number: Int, kind: Kind = :event) -> Block {
  Block { id: BlockId { owner, number }, kind, recorded_at: 0 }
}

fn Node.record(edit self, now: Tick, kinds: [Kind]) -> List<Action> {
  recorded = List.filled_by(kinds.size, i => block(@settings.id, @numbered + i, kinds[i]))
  @step(Input { now, numbered: @numbered + kinds.size, recorded })
}

fn Node.drain(edit self) {
  while @wake_time() is some(now) { _ = @record(now, []) }
}

test "blocks that the disk can take at once need no memory" {
  var node = Node(Settings { id: 0, memory: 1, disk: 2 })
  expect node.record(0, [:event, :event]) == [:wrote(block(0, 0), 0), :wrote(block(0, 1), 0)]
  expect node.wake_time() is none
}

test "a discarded block gets a loss record when its turn comes" {
  var node = Node(Settings { id: 0, memory: 2, disk: 1 })
  _ = node.record(0, [:event, :event, :calibration, :event])
  node.drain()

  expect node.journal.ledger.records == [
    Record { first: 0, end: 2, outcome: :written },
    Record { first: 2, end: 3, outcome: :lost(:never_parked) },
    Record { first: 3, end: 4, outcome: :written },
  ]
}

test "after a restart, what was in memory and what was missed are both named" {
  var node = Node(Settings { id: 0, memory: 5, disk: 1 })
  _ = node.record(0, [:event, :event, :event])
  var restarted = Node(node.settings, node.journal)
  _ = restarted.step(Input { now: 9, recorded: [block(0, 5)], numbered: 6 })

  expect restarted.journal.ledger.records == [
    Record { first: 0, end: 1, outcome: :written },
    Record { first: 1, end: 5, outcome: :lost(:never_parked) },
    Record { first: 5, end: 6, outcome: :written },
  ]
}

// Delivers one message, and returns the messages that the node sends in that tick.
fn Node.hear(edit self, now: Tick, from: NodeId, message: Message) -> List<Message> {
  mail: List<Envelope> = [Envelope { from, to: @settings.id, message }]
  messages_in(@step(Input { now, numbered: @numbered, mail }))
}

fn messages_in(actions: [Action]) -> List<Message> {
  actions.filter_map(action => if action is :sent(envelope) { envelope.message } else { none })
}

fn Node.numbers(self) -> List<Int> { @memory.slots.keys().map(id => id.number) }

fn park(promised_at: Tick, owner: NodeId, numbers: [Int]) -> Message {
  :park(Park {
    promised_at,
    sent_at: promised_at + 1,
    blocks: numbers.map(number => block(owner, number)),
  })
}

fn receipt(sent_at: Tick, owner: NodeId, numbers: [Int]) -> Message {
  :parked(Receipt { sent_at, accepted: numbers.map(number => BlockId { owner, number }) })
}

fn answer(below: Int, owner: NodeId, numbers: [Int]) -> Message {
  :answer(Answer { below, blocks: numbers.map(number => block(owner, number)) })
}

fn lender() -> Node { Node(Settings { id: 1, memory: 8, disk: 1, reserve: 2 }) }

test "a lender promises what it can spare, until the promise expires" {
  var node = lender()
  expect node.hear(0, 0, :ask(4)) == [:promise(0, 4)]
  expect node.hear(1, 2, :ask(4)) == [:promise(1, 2)]
  expect node.hear(2, 2, :ask(4)).is_empty()
  expect node.wake_time() == 3
  expect node.hear(3, 2, :ask(9)) == [:promise(3, 4)]
}

test "a lender accepts only what it promised, and only once" {
  var node = lender()
  _ = node.hear(0, 0, :ask(2))
  expect node.hear(2, 0, park(0, 0, [7, 8, 9])) == [receipt(1, 0, [7, 8])]
  expect node.hear(2, 0, park(0, 0, [5])).is_empty()
  expect node.numbers() == [7, 8]
}

test "a call is answered with what's wanted, and frees what isn't" {
  var node = lender()
  _ = node.hear(0, 0, :ask(3))
  _ = node.hear(2, 0, park(0, 0, [7, 8, 9]))
  expect node.hear(3, 0, :call(Call { below: 9, wanted: [6, 8] })) == [answer(9, 0, [8])]
  expect node.numbers() == [8, 9]
}

test "a block that a node said it lacks is refused from then on, even after a crash" {
  var node = lender()
  _ = node.hear(0, 0, :call(Call { below: 8, wanted: [7] }))
  node = Node(node.settings, node.journal)
  _ = node.hear(5, 2, :ask(2))
  expect node.hear(7, 2, park(5, 0, [7, 8])) == [receipt(6, 0, [8])]
}

// Node 0 of three, at tick 1. It has written blocks 0 and 1, and has sent 7 and 8 to node 1.
fn borrower() -> Node {
  var node =
    Node(Settings { id: 0, memory: 8, disk: 1, reserve: 3, neighbors: [1], group: [0, 1, 2] })
  expect messages_in(node.record(0, List.filled(9, Kind.event))) == [:ask(8)]
  expect node.hear(1, 1, :promise(0, 2)) == [park(0, 0, [8, 7]), :ask(5)]
  node
}

// The same node at tick 9, with a receipt for both blocks, and nothing else left to write.
fn waiting_borrower() -> Node {
  var node = borrower()
  _ = node.hear(2, 1, receipt(1, 0, [7, 8]))
  for now in 3..=9 { _ = node.record(now, []) }
  node
}

test "a block stays in memory until its receipt comes" {
  var node = borrower()
  expect node.numbers() == [2, 3, 4, 5, 6, 7, 8]
  _ = node.hear(2, 1, receipt(1, 0, [8]))
  expect node.numbers() == [3, 4, 5, 6, 7]
}

test "a late receipt is ignored once a call has told the lender to drop that block" {
  var node = borrower()
  _ = node.hear(2, 1, receipt(1, 0, [8]))
  for now in 3..=4 { _ = node.record(now, []) }
  expect node.hear(5, 1, receipt(1, 0, [7])).has(:call(Call { below: 9, wanted: [8], settled: 6 }))
  expect node.numbers() == [6, 7]
}

test "parked blocks are written in sequence, whichever comes home first" {
  var node = waiting_borrower()
  _ = node.hear(10, 2, answer(9, 0, [8]))
  expect node.journal.ledger.next == 7
  _ = node.hear(11, 1, answer(9, 0, [7]))
  _ = node.hear(12, 1, answer(9, 0, [7]))
  expect node.journal.ledger.records == [Record { first: 0, end: 9, outcome: :written }]
}

test "a parked block is given up only when every other node of the group lacks it" {
  var node = waiting_borrower()
  _ = node.hear(10, 1, answer(9, 0, []))
  expect node.journal.ledger.next == 7
  _ = node.hear(11, 2, answer(9, 0, []))
  expect node.journal.ledger.records.last()
    == Record { first: 7, end: 9, outcome: :lost(:nobody_has_it) }
  expect node.wake_time() is none
}

test "a lender with its own burst moves its guests first" {
  var node = lender()
  _ = node.hear(0, 0, :ask(2))
  _ = node.hear(2, 0, park(0, 0, [7, 8]))
  _ = node.record(3, List.filled(7, Kind.event))
  moved: List<Block> = [block(0, 8), block(0, 7), block(1, 6)]
  expect node.hear(4, 2, :promise(3, 3))
    == [:park(Park { promised_at: 3, sent_at: 4, blocks: moved }), :remind]
}

test "a full lender discards calibration first, then guests, and its own events last" {
  var node = Node(Settings { id: 1, memory: 3, disk: 1 })
  _ = node.hear(0, 2, :ask(1))
  _ = node.hear(2, 2, park(0, 2, [7]))
  discarded = node.record(3, [:event, :calibration, :event, :event, :event, :event])
    .filter_map(action => if action is :discarded(gone) {
      (gone.id.owner, gone.id.number)
    } else {
      none
    })

  expect discarded == [(1, 1), (2, 7), (1, 4)]
}

test "a late receipt is ignored if the block has come back since" {
  var node = lender()
  _ = node.hear(0, 0, :ask(2))
  _ = node.hear(2, 0, park(0, 0, [7, 8]))
  _ = node.record(3, List.filled(7, Kind.event))
  _ = node.hear(4, 2, :promise(3, 1))

  // Node 2 took block 8, but now sends it back, and will drop it on hearing that it's here.
  for now in 5..9 { _ = node.record(now, []) }
  _ = node.hear(9, 2, :ask(1))
  expect node.hear(11, 2, park(9, 0, [8])) == [receipt(10, 0, [8])]
  _ = node.hear(12, 2, receipt(4, 0, [8]))
  expect node.numbers() == [7, 8]
}

// Lets the node run with no mail, until just before `end`.
fn Node.run_until(edit self, end: Tick) {
  while @wake_time() is some(now) and now < end { _ = @record(now, []) }
}

test "a node that has never answered is waited for until the patience runs out, and no longer" {
  var node = waiting_borrower()

  // The first call was at tick 3.
  node.run_until(103)
  expect node.journal.ledger.next == 7
  node.run_until(104)
  expect node.journal.ledger.records.last()
    == Record { first: 7, end: 9, outcome: :lost(:no_answer) }
}

test "a new loan starts the wait for a silent node afresh" {
  var node = waiting_borrower()
  node.run_until(1000)
  expect node.journal.ledger.next == 9

  // Node 1 still hasn't answered a call, but it's back, and takes blocks 16 and 17.
  _ = node.record(1000, List.filled(9, Kind.event))
  expect node.hear(1001, 1, :promise(1000, 2)).has(park(1000, 0, [17, 16]))
  _ = node.hear(1002, 1, receipt(1001, 0, [16, 17]))
  node.run_until(1101)
  expect node.journal.ledger.next == 16
  node.run_until(1102)
  expect node.journal.ledger.records.last()
    == Record { first: 16, end: 18, outcome: :lost(:no_answer) }
}

test "adding to a loan doesn't put off giving up on a silent node" {
  var node = waiting_borrower()
  _ = node.record(10, List.filled(7, Kind.event))
  expect node.hear(11, 1, :promise(10, 1)).has(park(10, 0, [15]))
  node.run_until(104)
  expect node.journal.ledger.next > 8
}

fn discarded_in(actions: [Action]) -> List<BlockId> {
  actions.filter_map(action => if action is :discarded(gone) { gone.id } else { none })
}

test "a full borrower first discards the blocks that it has sent off" {
  var node = borrower()
  discarded = discarded_in(node.record(2, List.filled(4, Kind.event)))
  expect discarded.map(id => id.number).sorted() == [7, 8]
}

test "a full lender discards the guest that its owner needs last" {
  var node = Node(Settings { id: 1, memory: 2, disk: 1 })
  _ = node.hear(0, 0, :ask(2))
  _ = node.hear(2, 0, park(0, 0, [7, 8]))
  expect discarded_in(node.record(3, [:event, :event])) == [block(0, 8).id]
}

test "a block is sent again once its receipt is overdue, and not before" {
  var node = Node(Settings { id: 1, memory: 20, disk: 1, reserve: 18 })
  _ = node.record(0, List.filled(12, Kind.event))
  expect node.hear(1, 0, :promise(0, 1)) == [park(0, 1, [11])]
  expect node.hear(3, 0, :promise(2, 1)) == [park(2, 1, [10])]
  expect node.hear(4, 0, :promise(3, 1)) == [park(3, 1, [11])]
}

test "a late answer doesn't undo what a newer one said" {
  var node = waiting_borrower()
  _ = node.hear(10, 1, answer(9, 0, []))
  _ = node.hear(11, 1, answer(7, 0, []))
  _ = node.hear(12, 2, answer(9, 0, []))
  expect node.journal.ledger.next == 9
}

test "a receipt is ignored if the block came back even one tick after it was sent" {
  var node = lender()
  _ = node.hear(0, 2, :ask(1))
  _ = node.hear(2, 2, park(0, 0, [8]))
  _ = node.hear(3, 2, receipt(1, 0, [8]))
  expect node.numbers() == [8]
  _ = node.hear(4, 2, receipt(2, 0, [8]))
  expect node.numbers().is_empty()
}

test "a node keeps the room that a pulse needed for one round trip, and then lends it again" {
  var node = Node(Settings { id: 1, memory: 20, disk: 1, reserve: 2 })
  _ = node.record(0, List.filled(5, Kind.event))
  _ = node.record(1, [])
  expect node.hear(2, 0, :ask(20)) == [:promise(2, 2)]
  expect node.hear(3, 0, :ask(20)) == [:promise(3, 15)]
}

test "once a burst is over, a node parks only what's in its reserve" {
  var node = Node(Settings { id: 1, memory: 20, disk: 1, reserve: 12 })
  _ = node.record(0, List.filled(14, Kind.event))
  node.run_until(3)
  expect node.hear(3, 0, :promise(2, 5)) == [park(2, 1, [13, 12])]
}

test "a lender reminds the owners of its guests only when it's short of room" {
  var node = lender()
  _ = node.hear(0, 0, :ask(2))
  _ = node.hear(2, 0, park(0, 0, [7, 8]))
  expect node.hear(3, 2, :ask(3)) == [:promise(3, 3)]
  expect node.hear(4, 2, :ask(3)) == [:promise(4, 1), :remind]
  expect node.record(5, []).is_empty()
  expect node.record(6, List.filled(3, Kind.event))
    .has(:sent(Envelope { from: 1, to: 0, message: :remind }))
}

test "a reminder ends the pause between calls, but doesn't renew the owner's patience" {
  var node = waiting_borrower()
  _ = node.hear(10, 1, :remind)
  node.run_until(104)
  expect node.journal.ledger.next == 9

  node.run_until(1000)
  expect node.hear(1000, 1, :ask(0)).is_empty()
  expect node.hear(1001, 1, :remind) == [:call(Call { below: 9, wanted: [], settled: 9 })]
}

test "a recall moves every owner's guests, apart from those that have been called" {
  var node = lender()
  _ = node.hear(0, 0, :ask(2))
  _ = node.hear(1, 2, :ask(1))
  _ = node.hear(2, 0, park(0, 0, [7, 8]))
  _ = node.hear(3, 2, park(1, 2, [5]))
  _ = node.hear(4, 0, :call(Call { below: 8, wanted: [7] }))
  _ = node.record(5, List.filled(6, Kind.event))

  moved: List<Block> = [block(0, 8), block(2, 5)]
  expect node.hear(6, 3, :promise(5, 3)).first()
    == :park(Park { promised_at: 5, sent_at: 6, blocks: moved })
}

fn insured(owner: NodeId, number: Int) -> Block {
  Block { ..block(owner, number), is_insured: true }
}

test "a lender keeps an insured block that has been fetched, until it's settled" {
  var node = lender()
  _ = node.hear(0, 0, :ask(3))
  blocks: List<Block> = [insured(0, 6), insured(0, 7), block(0, 8)]
  _ = node.hear(2, 0, :park(Park { promised_at: 0, sent_at: 1, blocks }))
  expect node.hear(3, 0, :call(Call { below: 9, wanted: [], settled: 7 }))
    == [:answer(Answer { below: 9, blocks: [], kept: [7] })]
  expect node.numbers() == [7]
}

test "an owner waits for a block that a lender has said it's keeping" {
  var node = waiting_borrower()
  _ = node.hear(10, 1, :answer(Answer { below: 9, blocks: [], kept: [7] }))
  _ = node.hear(11, 2, answer(9, 0, []))
  expect node.journal.ledger.next == 7
}

// Node 1 or 2, which has block 7 of node 0, and has just asked the other to take it over.
fn giving_way(id: NodeId) -> Node {
  var node = Node(Settings { id, memory: 4, disk: 1, reserve: 3 })
  _ = node.hear(0, 0, :ask(1))
  twins: List<Location> = [Location { id: insured(0, 7).id, host: 3 - id }]
  _ = node.hear(2, 0, :park(Park { promised_at: 0, sent_at: 1, blocks: [insured(0, 7)], twins }))
  expect messages_in(node.record(3, List.filled(4, Kind.event))).has(handover(3))
  node
}

fn handover(sent_at: Tick) -> Message { :give_way(Handover { sent_at, blocks: [insured(0, 7)] }) }

test "of two nodes that give way to each other, just one lets go" {
  var first = giving_way(1), second = giving_way(2)
  expect not first.hear(4, 2, handover(3)).has(receipt(3, 0, [7]))
  expect second.hear(4, 1, handover(3)).has(receipt(3, 0, [7]))

  _ = first.hear(5, 2, receipt(3, 0, [7]))
  _ = second.hear(5, 1, receipt(3, 0, [7]))  // Even if there had been one, it would be void.
  expect not first.numbers().has(7) and second.numbers().has(7)
}

test "a copy stays if the receipt for giving way is overdue" {
  var node = giving_way(1)
  _ = node.hear(6, 2, receipt(3, 0, [7]))
  expect node.numbers().has(7)
}

test "a lender that needs the room drops a fetched block on its owner's call" {
  var node = lender()
  _ = node.hear(0, 0, :ask(6))
  blocks = List.filled_by(6, i => insured(0, 3 + i))
  twins = blocks.map(each => Location { id: each.id, host: none })
  _ = node.hear(2, 0, :park(Park { promised_at: 0, sent_at: 1, blocks, twins }))
  call = Envelope { from: 0, to: 1, message: :call(Call { below: 6, wanted: [5], settled: 3 }) }
  _ = node.step(Input { now: 3, numbered: 0, mail: [call] })
  expect node.numbers() == [3, 4, 5, 6, 7, 8]

  mail: List<Envelope> = [call, Envelope { from: 2, to: 1, message: :ask(1) }]
  _ = node.step(Input { now: 4, numbered: 0, mail })
  expect node.numbers() == [5, 6, 7, 8]
}

test "a node stops giving way to one that turns out to have no copy" {
  var node = giving_way(1)
  copies: List<Location> = [Location { id: insured(0, 7).id, host: none }]
  _ = node.hear(5, 2, :ask(0))

  // It tries again, and checks at the same time.
  sent = messages_in(node.record(6, [:event, :event]))
  expect sent.has(handover(6)) and sent.has(:news(News { sent_at: 6, copies }))
  _ = node.hear(8, 2, :news(News { sent_at: 7, copies, replies_to: 6 }))
  expect node.copies.twins.lone.has(insured(0, 7).id) and node.numbers().has(7)
}

// The order for discarding events that discarding.stet gives, by a plain search.
fn Node.plain_discard(self, new: Block) -> BlockId {
  blocks = @memory.slots.values().map(slot => slot.block)
  lowest = (blocks + [new]).map(each => each.priority).min()
  tied = blocks.filter(each => each.priority == lowest).map(each => each.id)
  guests = tied.filter(id => id.owner != @settings.id)
  choices: List<BlockId?> = [
    @plain_twinned(tied, twin => twin.is_confirmed and not @is_silent(twin.host)),
    @handoffs.keys().filter(id => tied.has(id)).first().map(id => copy id),
    @plain_twinned(tied, _ => true),
    guests.min_by(id => (id.owner, -id.number)).map(id => copy id),
    tied.max(),
  ]
  choices.filter_map(choice => choice).first() else new.id
}

// Guests go first. Each twin offers the block at this holder's end, and the newest of those goes.
fn Node.plain_twinned(self, tied: [BlockId], suits: fn(Twin) -> Bool) -> BlockId? {
  var offers = Map<(NodeId, Twin), BlockId>()
  for id in tied {
    is_called = id.owner == @settings.id and id.number < @journal.called_below(id.owner)
    if not is_called and @copies.twins.get(id) is some(twin) and suits(twin) {
      if @goes_first(id.owner, twin.host) or not offers.has((id.owner, twin)) {
        offers[(id.owner, twin)] = id
      }
    }
  }

  offers.values().min_by(id => (id.owner == @settings.id, id.owner, -id.number)).map(id => copy id)
}

// Floods a copy of the node with event blocks, as if they had all been recorded in one tick.
fn check_flood(original: Node) {
  var node = copy original, search = Search {}
  for i in 0..2 * node.settings.memory {
    new = Block { ..block(node.settings.id, node.numbered + i), priority: u8(i * 7 % 10) }
    is_events_turn = node.memory.slots.size == node.settings.memory
      and node.memory.slots.values().all(slot => slot.block.kind == :event)
    expected: BlockId? = if is_events_turn { node.plain_discard(new) } else { none }
    node.actions.clear()
    node.admit(new, edit search)
    if expected is some(id) { expect discarded_in(node.actions) == [id] }
  }
}

test "event blocks that tie are discarded in order, in any state that a node gets into" {
  set_time_limit(120s)
  shape = each(0..100)
  text = if shape % 2 == 0 {
    made_up.crowded_text(shape)
  } else {
    made_up.with_copies(made_up.scenario_text(shape), shape)
  }

  _ = watch(made_up.with_priorities(text, shape), (world, _) => {
    if world.now % 7 != shape % 7 { return }
    for machine in world.machines { check_flood(machine.node) }
  }, until: 69)
}

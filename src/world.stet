// The simulation: it plays a scenario against the nodes, and skips the ticks when nothing happens.
import sorted { SortedMap }
import ./blocks { Block, BlockId, NodeId, Tick }
import ./messages { Envelope }
import ./network { Network }
import ./node { Action, Input, Node }
import ./scenario { Crash, Scenario }

pub data Happening { now: Tick, node: NodeId, change: Change }

pub type Change =
  | recorded(Block)         // the detector handed the node a new block
  | missed(BlockId)         // but the node was down
  | crashed(List<BlockId>)  // with these blocks in its memory
  | restarted
  | acted(Action)

pub data Machine {
  node: Node,
  numbered: Int = 0,  // The detector keeps this count, so a crash doesn't affect it.
  down_until: Tick? = none,
  peak_slots: Int = 0,
}

// What's due in one tick. Sources are positions in the scenario.
type Due {
  crashes: List<Crash> = [],
  sources: List<Int> = [],
  mail: List<Envelope> = [],
  wakeups: Set<NodeId> = Set(),
}

pub type World {
  pub readonly scenario: Scenario,
  pub readonly machines: List<Machine>,
  pub readonly network: Network,
  agenda: SortedMap<Tick, Due> = SortedMap.new(),
  pub readonly now: Tick = 0,
  happenings: List<Happening> = [],  // so far in this tick
}

pub fn World.new(scenario: Scenario, seed: u64 = 1) -> World {
  machines =
    List.filled_by(scenario.computers.size, id => Machine { node: Node(scenario.settings(id)) })
  var world = World { scenario, machines, network: Network(scenario, seed) }
  for index, source in scenario.sources { world.due_at(source.period.start).sources.push(index) }
  for crash in scenario.crashes { world.due_at(crash.period.start).crashes.push(crash) }
  world
}

// Plays the next tick at which anything is due. Returns none when the run is over.
pub fn World.step(edit self) -> List<Happening>? {
  entry = try @agenda.pop_first()
  due = entry.value
  @now = entry.key

  for crash in due.crashes { @crash(crash) }

  var inputs = SortedMap.new<NodeId, Input>()
  for id in due.wakeups { _ = inputs.get_or_insert(id, @empty_input(id)) }
  for envelope in due.mail {
    inputs.get_or_insert(envelope.to, @empty_input(envelope.to)).mail.push(envelope)
  }

  // Sources that fire together are numbered in the order of their lines.
  for index in due.sources.sorted() {
    id = @scenario.sources[index].computer
    @record(index, edit inputs.get_or_insert(id, @empty_input(id)))
  }

  for (id, input) in inputs.pairs() { @run_node(id, input) }
  replace(edit @happenings, [])
}

fn World.due_at(edit self, time: Tick) -> edit Due { @agenda.get_or_insert(time, Due {}) }

fn World.empty_input(self, id: NodeId) -> Input {
  Input { now: @now, numbered: @machines[id].numbered }
}

fn World.note(edit self, node: NodeId, take change: Change) {
  @happenings.push(Happening { now: @now, node, change })
}

// A crash takes everything but the journal. If two overlap, the node is down until both are over.
fn World.crash(edit self, crash: Crash) {
  edit machine = @machines[crash.computer]
  wiped = machine.node.memory.slots.keys()
  machine.node = Node(machine.node.settings, machine.node.journal)
  machine.down_until = max(machine.down_until else @now, crash.period.end)
  @due_at(crash.period.end).wakeups.add(crash.computer)
  @note(crash.computer, :crashed(wiped))
}

fn World.record(edit self, index: Int, edit input: Input) {
  source = @scenario.sources[index]
  owner = source.computer
  for _ in 0..source.rate {
    block = Block {
      id: BlockId { owner, number: input.numbered },
      kind: source.kind,
      recorded_at: @now,
      priority: source.priority,
      is_insured: source.kind == :event and @scenario.computers[owner].copies == 2,
    }

    input.recorded.push(block)
    input.numbered += 1
    @note(owner, :recorded(block))
  }

  @machines[owner].numbered = input.numbered
  again = @now + source.interval
  if again < source.period.end { @due_at(again).sources.push(index) }
}

fn World.run_node(edit self, id: NodeId, input: Input) {
  if @machines[id].down_until is some(restart) {
    if @now < restart {
      for block in input.recorded { @note(id, :missed(block.id)) }
      return
    }

    @machines[id].down_until = none
    @note(id, :restarted)
  }

  edit machine = @machines[id]
  actions = machine.node.step(input)
  machine.peak_slots =
    max(machine.peak_slots, machine.node.memory.slots.size + machine.node.memory.promised)
  if machine.node.wake_time() is some(time) { @due_at(time).wakeups.add(id) }
  for action in take actions {
    if action is :sent(envelope) { @post(envelope) }
    @note(id, :acted(action))
  }
}

fn World.post(edit self, envelope: Envelope) {
  for arrival in @network.send(envelope.from, envelope.to, @now) {
    @due_at(arrival).mail.push(envelope)
  }
}

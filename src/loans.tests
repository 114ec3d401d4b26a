// Plays whole nights in which neighbors lend, recall, crash and fall silent, with one copy.
import random
import ./nights { history_of, lost_total }

// A's burst leaves a backlog of 60 blocks, and its memory holds 40.
pub const pair = """
  node A memory=40 disk=1
  node B memory=40 disk=1
  neighbors A B
  burst A rate=4 at=0 for=20
  """

test "a burst that's too large for one memory waits in a neighbor's" {
  history = history_of(pair)
  account = history.accounts[0]
  expect account.written_count() == 80 and account.written[[0, 1, 0]].count == 30

  // The blocks come back early enough that the disk is never idle.
  expect history.last_settled_at == 79
}

test "without the neighbor, the same burst loses blocks" {
  expect history_of(pair.replace("neighbors A B", "")).accounts[0].lost_count(:event) == 20
}

test "faulty messages lose no blocks when there's room to spare" {
  roomy = pair.replace("A memory=40", "A memory=50").replace("B memory=40", "B memory=200")
  account = history_of("{roomy}\nfaults drop=30 repeat=30 delay=1 at=0 for=999").accounts[0]
  expect account.written_count() == 80
}

test "a lender's crash loses the blocks that it held, and no others" {
  account = history_of("{pair}\ncrash B at=22 for=3").accounts[0]
  expect account.lost.keys() == [(:event, 0, :crash_of(1))]
}

test "an owner's parked blocks survive its crash" {
  account = history_of("{pair}\ncrash A at=22 for=3").accounts[0]
  expect account.lost.keys() == [(:event, 0, :crash_of(0))]
  expect account.written[[0, 1, 0]].count == 30
}

// C is B's neighbor but not A's, and B's burst comes while it's full of A's blocks.
const chain = """
  {pair}
  node C memory=200 disk=1
  neighbors B C
  burst B rate=3 at=22 for=15
  """

test "a recall pushes blocks onward, and their owner still finds them" {
  history = history_of(chain)
  expect history.accounts.all(account => account.lost.is_empty())
  expect history.accounts[0].written.has([0, 1, 2, 0])
}

test "blocks that were pushed onward survive a crash of the lender that moved them" {
  account = history_of("{chain}\ncrash B at=40 for=5").accounts[0]
  expect account.written[[0, 1, 2, 0]] == history_of(chain).accounts[0].written[[0, 1, 2, 0]]
}

test "a recall with nowhere to go discards the guests, and not the lender's own blocks" {
  history = history_of(chain.replace("neighbors B C", ""))
  expect history.accounts[0].lost.keys() == [(:event, 0, :discarded_by(1))]
  expect history.accounts[1].lost.is_empty()
}

test "an owner waits out a cut that's shorter than its patience" {
  account = history_of("{pair}\ncut B at=25 for=100").accounts[0]
  expect account.written_count() == 80
}

test "an owner gives up on blocks behind a longer cut, and writes the rest" {
  history = history_of("{pair}\ncut B at=25 for=1000000000")
  expect history.accounts[0].lost.keys() == [(:event, 0, :stranded_on(1))]
  expect history.accounts[0].written_count() == 50 and history.last_settled_at < 200
}

// A parks 163 blocks on B, and first calls for one at tick 111. Its patience runs out at tick 211.
const large_loan = """
  node A memory=100 disk=1
  node B memory=400 disk=1
  neighbors A B
  burst A rate=4 at=10 for=80
  """

test "dropped messages strand blocks if they outlast the owner's patience" {
  account = history_of("{large_loan}\nfaults drop=100 at=100 for=250").accounts[0]
  expect account.lost.keys() == [(:event, 0, :stranded_on(1))] and account.lost_count(:event) == 163

  patient = history_of("{large_loan}\nfaults drop=100 at=100 for=250\ntiming patience=250")
  expect patient.accounts[0].written_count() == 320
}

test "an answer that comes in the last tick of the owner's patience saves every block" {
  expect history_of("{large_loan}\nfaults drop=100 at=100 for=109").accounts[0].lost.is_empty()
  expect not history_of("{large_loan}\nfaults drop=100 at=100 for=110").accounts[0].lost.is_empty()
}

test "a recalled block that comes home is written, even if its owner has just called for it" {
  account = history_of("""
    node A memory=40 disk=1
    node B memory=48 disk=1
    neighbors A B
    timing latency=2
    burst A rate=4 at=0 for=13
    burst B rate=6 at=21 for=8
    """).accounts[0]
  expect account.written_count() == 52
}

test "a lender that takes back a promise keeps calibration blocks while the borrower loses events" {
  // B promises 15 slots at tick 1, and fills them at tick 2, while A's blocks are on their way.
  history = history_of("""
    node A memory=20 disk=1
    node B memory=20 disk=1
    neighbors A B
    burst A rate=21 at=0 for=1
    burst A rate=13 at=3 for=1
    calibration B rate=21 at=2 for=1
    """)
  expect history.accounts[0].lost_count(:event) == 10 and history.accounts[1].lost.is_empty()
}

test "an owner waits for the far end of a chain, unless a link is missing from its lines" {
  var night = "{pair}\ncrash B at=22 for=3\nburst A rate=1 at=20 for=300\n", links = List<Text>()
  for id in 0..100 {
    night.add("node n{id} memory=1 disk=1\n")
    links.push("neighbors n{id} {if id == 0 { "B" } else { "n{id - 1}" }}")
  }

  var rng = random.new(each(0..3))
  rng.shuffle(edit links)
  night.add("{each("crash n99", "cut n50", "crash n50")} at=0 for=1000\n")
  expect lost_total(night + links.join("\n")) == 102
  expect lost_total(night + links.filter(link => link != "neighbors n20 n19").join("\n")) == 30
}

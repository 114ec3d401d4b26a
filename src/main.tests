// These tests run the real main on a simulated machine.
import random
import server/scenarios { CommandResult, run_command }

const alone = """
  node A memory=2 disk=1
  calibration A rate=3 at=0 for=1
  burst A rate=3 at=0 for=1
  """

fn with_tool(scene: fn()) {
  scenarios.run(main, autostart: false, files: [("alone", alone)], scene)
}

fn refusal(message: Str) -> CommandResult {
  CommandResult { exit_code: 2, stderr: "bursts: {message}\n" }
}

test "the whole report for one overloaded node" with scenarios {
  expected = """
    6 blocks recorded, 3 written and 3 lost, by tick 2.

    Node  Recorded  Written  Lost events  Lost calibration  Peak memory
    A            6        3            1                 2          2/2

    Where blocks waited:
    Owner  Waited in  Stays  Mean ticks  Longest
    A      A              5         0.6        2

    Written blocks, by route:
    A, 1 block straight to disk
        0
    A, 2 blocks via A
        3 5

    Lost blocks:
    A, 2 calibration blocks discarded by A
        1-2
    A, 1 event block discarded by A
        4

    Messages: 0 sent, 0 dropped, 0 repeated.

    """
  with_tool(() => {
    expect run_command("alone") == CommandResult { stdout: expected }
    expect run_command("", input: alone) == CommandResult { stdout: expected }
  })
}

test "input that can't be used is refused with exit code 2" with scenarios {
  with_tool(() => {
    expect run_command("x") == refusal("\"x\": no such file or folder")
    expect run_command("", input: "") == refusal("a scenario needs at least one node")
    expect run_command("", input: "\nnode A disk=1") == refusal("line 2: node needs memory=")
  })
}

const lending = """
  node A memory=8 disk=1
  node B memory=20 disk=1
  neighbors A B
  burst A rate=2 at=0 for=10
  """

test "--trace prints each step of a loan, and then the same report" with scenarios {
  with_tool(() => {
    traced = run_command("--trace", input: lending).stdout
    expect traced.starts_with(
      "0 A records event block A:0\n0 A records event block A:1\n0 A writes A:0\n"
    )
    expect traced.contains("\n4 A to B: asks for room for 1 block\n")
    expect traced.contains("\n5 B to A: promises room for 1 block\n")
    expect traced.contains("\n7 B stores A:13\n7 B to A: has accepted 1 block\n")
    expect traced.ends_with(run_command("", input: lending).stdout)
  })
}

test "--seed chooses which messages the faults hit" with scenarios {
  input = "{lending}\nfaults drop=30 at=0 for=99"
  with_tool(() => {
    expect run_command("", input: input) == run_command("--seed 1", input: input)
    expect run_command("", input: input).stdout != run_command("--seed 2", input: input).stdout
  })
}

test "--trace names each block that's lost, and how" with scenarios {
  input = "node A memory=1 disk=1\nburst A rate=3 at=0 for=2\ncrash A at=1 for=1"
  expected = """
    0 A discards A:1
    1 A crashes with 1 block in memory
    1 A records event block A:3
    1 A records event block A:4
    1 A records event block A:5
    1 A is down, and misses A:3
    1 A is down, and misses A:4
    1 A is down, and misses A:5
    2 A restarts
    2 A writes a loss record for A:1: it was never parked
    """
  with_tool(() => expect run_command("--trace", input: input).stdout.contains(expected))
}

// B's crash loses 30 of A's blocks. Z is nobody's neighbor.
const lender_crash = """
  node A memory=40 disk=1
  node B memory=40 disk=1
  node Z memory=1 disk=1
  neighbors A B
  burst A rate=4 at=0 for=20
  burst A rate=1 at=20 for=300
  crash B at=22 for=3
  """

test "an outage outside an owner's group costs it nothing" with scenarios {
  input = "{lender_crash}\n{each("crash", "cut")} Z at=0 for=1000"
  expected = """
    380 blocks recorded, 350 written and 30 lost, by tick 361.

    Node  Recorded  Written  Lost events  Lost calibration  Peak memory
    A          380      350           30                 0        40/40
    B            0        0            0                 0        30/40
    Z            0        0            0                 0          0/1

    Where blocks waited:
    Owner  Waited in  Stays  Mean ticks  Longest
    A      A            463        22.7       42
    A      B            114        30.4       40

    Written blocks, by route:
    A, 1 block straight to disk
        0
    A, 265 blocks via A
        1-42 60-62 64-67 80-102 109-110 112-116 122-142 149-152 154-156 162-182 189-194 196 202-222
        229-236 243-262 269-276 283-302 309-316 323-342 349-356 363-379
    A, 84 blocks via A > B > A
        103-108 111 117-121 143-148 153 157-161 183-188 195 197-201 223-228 237-242 263-268 277-282
        303-308 317-322 343-348 357-362

    Lost blocks:
    A, 30 event blocks in B's memory when it crashed
        43-59 63 68-79

    Messages: 601 sent, 0 dropped, 0 repeated.

    """
  with_tool(() => expect run_command("", input: input) == CommandResult { stdout: expected })
}

test "an owner waits for a silent computer that a later line joins to its group" with scenarios {
  input = "{lender_crash}\ncrash Z at=0 for=1000\nneighbors Z B"
  expected = """
    380 blocks recorded, 278 written and 102 lost, by tick 386.

    Node  Recorded  Written  Lost events  Lost calibration  Peak memory
    A          380      278          102                 0        40/40
    B            0        0            0                 0        30/40
    Z            0        0            0                 0          0/1

    Where blocks waited:
    Owner  Waited in  Stays  Mean ticks  Longest
    A      A            424        31.1      139
    A      B            129        67.7      138

    Written blocks, by route:
    A, 1 block straight to disk
        0
    A, 178 blocks via A
        1-42 60-62 64-67 80-102 133-141 206-212 218-240 274-310 314 318 343-370
    A, 99 blocks via A > B > A
        103-132 244-273 311-313 315-317 319-342 371-379

    Lost blocks:
    A, 30 event blocks in B's memory when it crashed
        43-59 63 68-79
    A, 72 event blocks discarded by A
        142-205 213-217 241-243

    Messages: 1,475 sent, 0 dropped, 0 repeated.

    """
  with_tool(() => expect run_command("", input: input) == CommandResult { stdout: expected })
}

test "two groups share one report, and each loses only to its own crash" with scenarios {
  input = """
    node A memory=40 disk=1
    node Y memory=30 disk=1
    node B memory=40 disk=1
    node Z memory=60 disk=1
    neighbors Y Z
    neighbors A B
    burst A rate=4 at=0 for=20
    burst A rate=1 at=20 for=300
    crash B at=22 for=3
    burst Y rate=3 at=0 for=20
    calibration Z rate=1 every=50 at=0 for=300
    crash Z at=21 for=400
    """
  expected = """
    446 blocks recorded, 397 written and 49 lost, by tick 421.

    Node  Recorded  Written  Lost events  Lost calibration  Peak memory
    A          380      350           30                 0        40/40
    Y           60       46           14                 0        30/30
    B            0        0            0                 0        30/40
    Z            6        1            0                 5        22/60

    Where blocks waited:
    Owner  Waited in  Stays  Mean ticks  Longest
    A      A            463        22.7       42
    A      B            114        30.4       40
    Y      Y             59        25.0      122
    Y      Z             14         4.9        7

    Written blocks, by route:
    A, 1 block straight to disk
        0
    A, 265 blocks via A
        1-42 60-62 64-67 80-102 109-110 112-116 122-142 149-152 154-156 162-182 189-194 196 202-222
        229-236 243-262 269-276 283-302 309-316 323-342 349-356 363-379
    A, 84 blocks via A > B > A
        103-108 111 117-121 143-148 153 157-161 183-188 195 197-201 223-228 237-242 263-268 277-282
        303-308 317-322 343-348 357-362
    Y, 1 block straight to disk
        0
    Y, 45 blocks via Y
        1-37 48 51-57
    Z, 1 block straight to disk
        0

    Lost blocks:
    A, 30 event blocks in B's memory when it crashed
        43-59 63 68-79
    Y, 14 event blocks in Z's memory when it crashed
        38-47 49-50 58-59
    Z, 5 calibration blocks recorded while it was down
        1-5

    Messages: 741 sent, 0 dropped, 0 repeated.

    """
  with_tool(() => expect run_command("", input: input) == CommandResult { stdout: expected })
}

test "an owner waits for its blocks two hops away, and not for another group" with scenarios {
  input = """
    node A memory=60 disk=1
    node B memory=80 disk=1
    node C memory=80 disk=1
    node Z memory=1 disk=1
    neighbors A B
    neighbors B C
    burst A rate=4 at=100 for=30
    burst B rate=4 at=132 for=15
    crash B at=160 for=40
    cut C at=170 for=45
    crash Z at=0 for=1000
    """
  expected = """
    180 blocks recorded, 133 written and 47 lost, by tick 261.

    Node  Recorded  Written  Lost events  Lost calibration  Peak memory
    A          120      105           15                 0        57/60
    B           60       28           32                 0        72/80
    C            0        0            0                 0        16/80
    Z            0        0            0                 0          0/1

    Where blocks waited:
    Owner  Waited in  Stays  Mean ticks  Longest
    A      A            147        30.9      126
    A      B             44        25.8       42
    A      C             14        93.2      118
    B      B             59        14.5       21

    Written blocks, by route:
    A, 1 block straight to disk
        0
    A, 75 blocks via A
        1-64 80 84-88 104 108-111
    A, 14 blocks via A > B > C > A
        81-82 89-93 95-97 105-106 116-117
    A, 15 blocks via A > B > A
        83 94 98-103 107 112-115 118-119
    B, 1 block straight to disk
        0
    B, 27 blocks via B
        1-27

    Lost blocks:
    A, 15 event blocks in B's memory when it crashed
        65-79
    B, 32 event blocks in B's memory when it crashed
        28-59

    Messages: 314 sent, 14 dropped, 0 repeated.

    """
  with_tool(() => expect run_command("", input: input) == CommandResult { stdout: expected })
}

test "--trace shows no message to another group" with scenarios {
  input = """
    node A memory=8 disk=1 reserve=6
    node Z memory=8 disk=1
    node B memory=20 disk=1
    neighbors A B
    burst A rate=9 at=0 for=1
    """
  expected = """
    0 A records event block A:0
    0 A records event block A:1
    0 A records event block A:2
    0 A records event block A:3
    0 A records event block A:4
    0 A records event block A:5
    0 A records event block A:6
    0 A records event block A:7
    0 A records event block A:8
    0 A writes A:0
    0 A stores A:1
    0 A stores A:2
    0 A stores A:3
    0 A stores A:4
    0 A stores A:5
    0 A stores A:6
    0 A stores A:7
    0 A stores A:8
    0 A to B: asks for room for 8 blocks
    1 A writes A:1
    1 A to B: asks for room for 7 blocks
    1 B to A: promises room for 8 blocks
    2 A writes A:2
    2 A to B: parks 2 blocks
    2 A to B: asks for room for 4 blocks
    2 B to A: promises room for 7 blocks
    3 A writes A:3
    3 A to B: parks 0 blocks
    3 A to B: asks for room for 1 block
    3 B stores A:8
    3 B stores A:7
    3 B to A: has accepted 2 blocks
    3 B to A: promises room for 4 blocks
    4 A releases A:8
    4 A releases A:7
    4 A writes A:4
    4 A to B: parks 0 blocks
    4 A to B: calls for 2 blocks below 9
    4 B to A: promises room for 1 block
    5 A writes A:5
    5 A to B: parks 0 blocks
    5 A to B: calls for 2 blocks below 9
    5 B to A: answers with 2 blocks below 9
    6 A writes A:6
    6 A stores A:7
    6 A stores A:8
    6 A to B: calls for 0 blocks below 9
    6 B to A: answers with 2 blocks below 9
    7 A writes A:7
    7 A to B: calls for 0 blocks below 9
    7 B releases A:7
    7 B releases A:8
    7 B to A: answers with 0 blocks below 9
    8 A writes A:8
    8 B to A: answers with 0 blocks below 9
    9 blocks recorded, 9 written and 0 lost, by tick 8.

    Node  Recorded  Written  Lost events  Lost calibration  Peak memory
    A            9        9            0                 0          8/8
    Z            0        0            0                 0          0/8
    B            0        0            0                 0        15/20

    Where blocks waited:
    Owner  Waited in  Stays  Mean ticks  Longest
    A      A             10         3.2        6
    A      B              2         4.0        4

    Written blocks, by route:
    A, 1 block straight to disk
        0
    A, 6 blocks via A
        1-6
    A, 2 blocks via A > B > A
        7-8

    Lost blocks: none

    Messages: 21 sent, 0 dropped, 0 repeated.

    """
  with_tool(() => expect run_command("--trace", input: input) == CommandResult { stdout: expected })
}

test "--losses prints the report's lost blocks alone, after any trace" with scenarios {
  input = each(alone, lending, lender_crash)
  with_tool(() => {
    whole = run_command("", input: input).stdout
    section = "{whole.split_text("\n\n").list()[4]}\n"
    expect section.starts_with("Lost blocks:")
    expect run_command("--losses", input: input) == CommandResult { stdout: section }

    traced = run_command("--trace", input: input).stdout.trim_suffix(whole)
    expect run_command("--losses --trace", input: input).stdout == traced + section
  })
}

// Expects this from --losses, whether the scenario is piped in or named as a file.
fn expect_losses(input: Str, expected: Str) {
  scenarios.run(main, autostart: false, files: [("night.txt", input)], () => {
    expect run_command("--losses", input: input) == CommandResult { stdout: expected }
    expect run_command("night.txt --losses") == CommandResult { stdout: expected }
  })
}

const two_lenders = """
  node A memory=80 disk=1 reserve=32 copies=2
  node B memory=400 disk=1
  node C memory=400 disk=1
  neighbors A B
  neighbors A C
  burst A rate=4 at=0 for=50
  """

test "with one copy, a lender's crash loses what it held" with scenarios {
  expect_losses(
    "{two_lenders.replace("copies=2", "copies=1")}\ncrash B at=70 for=5",
    """
      Lost blocks:
      A, 79 event blocks in B's memory when it crashed
          73-79 81-83 88-89 93-99 101-103 108-109 113-119 121-123 128-129 133-139 141-143 148-149
          153-159 161-163 168-169 173-179 181-183 188-189 193-199

      """,
  )
}

test "after its own crash, an owner fetches the copies of its events" with scenarios {
  input = """
    node A memory=200 disk=1 copies=2
    node B memory=200 disk=1
    neighbors A B
    burst A rate=3 at=0 for=20
    calibration A rate=1 at=0 for=20
    crash A at=40 for=10
    burst A rate=1 at=48 for=5
    """
  expect_losses(input, """
    Lost blocks:
    A, 10 calibration blocks in A's memory when it crashed
        43 47 51 55 59 63 67 71 75 79
    A, 2 event blocks recorded while it was down
        80-81

    """)
}

test "a block whose copies are both wiped is lost once, to the later crash" with scenarios {
  input = """
    node A memory=200 disk=1 copies=2
    node B memory=200 disk=1
    neighbors A B
    burst A rate=4 at=0 for=20
    crash A at=40 for=30
    crash B at=50 for=5
    """
  expect_losses(
    input,
    "Lost blocks:\nA, 40 event blocks in B's memory when it crashed\n    40-79\n",
  )
}

test "a third copy is refused" with scenarios {
  with_tool(() => {
    expect run_command("", input: "node A memory=40 disk=1\nnode B memory=40 disk=1 copies=3\n")
      == refusal("line 2: copies= must be a whole number from 1 to 2")
  })
}

test "with two copies, a lender's crash loses nothing" with scenarios {
  links = each("neighbors A C", "neighbors B C")
  expect_losses(
    "{two_lenders.replace("neighbors A C", links)}\ncrash B at=70 for=5",
    "Lost blocks: none\n",
  )
}

test "an owner doesn't wait for a silent computer when another has the block" with scenarios {
  input = """
    {two_lenders}
    burst A rate=1 at=50 for=3000
    cut B at=70 for=5000
    timing patience=1000
    """
  expect_losses(input, "Lost blocks: none\n")
}

test "second copies give way to parked blocks, and to a lender's own burst" with scenarios {
  input = """
    # There's room for one copy of A's burst, but not for two.
    node A memory=60 disk=1 copies=2
    node B memory=80 disk=1
    neighbors A B
    burst A rate=4 at=0 for=30
    # D needs its memory back for a burst of its own.
    node C memory=100 disk=1 copies=2
    node D memory=100 disk=1
    neighbors C D
    burst C rate=4 at=0 for=20
    burst D rate=8 at=24 for=12
    """
  expect_losses(input, "Lost blocks: none\n")
}

test "a priority above 9 is refused" with scenarios {
  input = "node A memory=40 disk=1\nburst A rate=2 at=0 for=5 priority=10\n"
  with_tool(() => {
    expect run_command("", input: input)
      == refusal("line 2: priority= must be a whole number from 0 to 9")
  })
}

test "each priority has its own entries, for every cause" with scenarios {
  input = """
    node A memory=20 disk=1
    burst A rate=2 at=0 for=6 priority=9
    calibration A rate=1 at=0 for=6 priority=0
    burst A rate=1 at=0 for=6 priority=4
    crash A at=3 for=1
    """
  expect_losses(input, """
    Lost blocks:
    A, 3 event blocks of priority 4 in A's memory when it crashed
        3 7 11
    A, 4 event blocks of priority 9 in A's memory when it crashed
        4-5 8-9
    A, 2 calibration blocks in A's memory when it crashed
        6 10
    A, 2 event blocks of priority 9 recorded while it was down
        12-13
    A, 1 calibration block recorded while it was down
        14
    A, 1 event block of priority 4 recorded while it was down
        15

    """)
}

test "one priority for every line shows only in the lost blocks' headings" with scenarios {
  input = """
    node A memory=20 disk=1
    node B memory=24 disk=1
    neighbors A B
    calibration A rate=1 at=0 for=12 every=2 priority=3
    burst A rate=4 at=2 for=12 priority=3
    burst B rate=9 at=12 for=2 priority=3
    faults drop=20 at=0 for=30
    """
  expected = """
    72 blocks recorded, 54 written and 18 lost, by tick 42.

    Node  Recorded  Written  Lost events  Lost calibration  Peak memory
    A           54       36           14                 4        20/20
    B           18       18            0                 0        24/24

    Where blocks waited:
    Owner  Waited in  Stays  Mean ticks  Longest
    A      A             57         7.7       29
    A      B             17         7.6       19
    B      B             17         8.5       16

    Written blocks, by route:
    A, 2 blocks straight to disk
        0-1
    A, 25 blocks via A
        2-9 14-18 20-22 29 46-53
    A, 9 blocks via A > B > A
        11-13 24-27 31-32
    B, 1 block straight to disk
        0
    B, 17 blocks via B
        1-17

    Lost blocks:
    A, 4 calibration blocks of priority 3 discarded by A
        10 19 28 37
    A, 6 event blocks of priority 3 discarded by A
        23 30 41-44
    A, 8 event blocks of priority 3 discarded by B
        33-36 38-40 45

    Messages: 85 sent, 14 dropped, 0 repeated.

    """
  with_tool(
    () => expect run_command("--seed 3", input: input) == CommandResult { stdout: expected }
  )
}

test "a source run outlasts the routine pulser" with scenarios {
  input = """
    node A memory=10 disk=1
    calibration A rate=6 at=0 for=1
    calibration A rate=6 at=1 for=1 priority=1
    calibration A rate=2 at=2 for=1 priority=1
    burst A rate=2 at=2 for=1 priority=2
    """
  expect_losses(input, """
    Lost blocks:
    A, 3 calibration blocks discarded by A
        3-5

    """)
}

test "calibration goes before events, even if its priority is higher" with scenarios {
  input = """
    node A memory=4 disk=1
    calibration A rate=3 at=0 for=1 priority=9
    burst A rate=4 at=0 for=1
    calibration A rate=1 at=0 for=1 priority=9
    """
  expect_losses(
    input,
    "Lost blocks:\nA, 3 calibration blocks of priority 9 discarded by A\n    1-2 7\n",
  )
}

test "the real burst is kept, and the noise is discarded" with scenarios {
  input = """
    node A memory=100 disk=1
    burst A rate=3 at=0 for=50
    burst A rate=5 at=50 for=20 priority=1
    """
  expect_losses(input, """
    Lost blocks:
    A, 80 event blocks discarded by A
        70-149

    """)
}

test "a new event block goes only if everything in memory outranks it" with scenarios {
  input = """
    node A memory=10 disk=1
    burst A rate=6 at=0 for=1 priority=1
    burst A rate=6 at=1 for=1 priority=2
    burst A rate=3 at=2 for=1
    burst A rate=5 at=3 for=1 priority=2
    burst A rate=2 at=3 for=1 priority=1
    """
  expect_losses(input, """
    Lost blocks:
    A, 4 event blocks of priority 1 discarded by A
        4-5 20-21
    A, 3 event blocks discarded by A
        12-14
    A, 1 event block of priority 2 discarded by A
        18

    """)
}

test "a lender discards its own blocks before guests of higher priority" with scenarios {
  input = """
    node A memory=40 disk=1
    node B memory=100 disk=1
    neighbors A B
    burst A rate=3 at=0 for=30 priority=1
    burst B rate=100 at=36 for=1
    """
  expect_losses(input, """
    Lost blocks:
    B, 28 event blocks discarded by B
        71-98

    """)
}

test "a lower priority goes even if a higher one has a second copy" with scenarios {
  input = """
    node A memory=40 disk=1 copies=2
    node B memory=100 disk=1
    neighbors A B
    burst A rate=3 at=0 for=12 priority=5
    burst B rate=100 at=18 for=1 priority=4
    """
  expect_losses(input, """
    Lost blocks:
    B, 17 event blocks of priority 4 discarded by B
        82-98

    """)
}

const steady_loan = """
  node A memory=100 disk=1
  node B memory=4000 disk=1
  neighbors A B
  burst A rate=2 at=0 for=300
  """

fn refusal_of_round_trip(least: Int) -> CommandResult {
  refusal("round_trip= must be at least {least}, which is twice the latency")
}

test "a round trip that no reply can meet is refused" with scenarios {
  (timing, least) =
    each(("timing latency=2 round_trip=3", 4), ("timing round_trip=5\ntiming latency=3", 6))
  with_tool(() => {
    expect run_command("", input: "{steady_loan}\n{timing}") == refusal_of_round_trip(least)
  })
}

test "a later line can mend a round trip, and a delay may exceed it" with scenarios {
  timing = each(
    "timing latency=2 round_trip=3\ntiming round_trip=4",
    "faults delay=20 at=1000000 for=1\ntiming round_trip=2",
  )
  expect_losses("{steady_loan}\n{timing}", "Lost blocks: none\n")
}

test "a scenario runs just if a prompt reply is in time, whatever its timing lines" with scenarios {
  var rng = random.new(each(0..200)), input = "{alone}\nfaults delay={rng.below(4)} at=0 for=9\n"
  var latency = 1, round_trip: Int? = none
  for _ in 0..rng.below(4) {
    input.add("timing")
    if rng.below(2) == 0 {
      latency = rng.between(1, 4)
      input.add(" latency={latency}")
    }

    if rng.below(2) == 0 {
      ticks = rng.between(1, 9)
      round_trip = ticks
      input.add(" round_trip={ticks}")
    }

    input.add("\n")
  }

  with_tool(() => {
    result = run_command("--trace", input: input)
    if round_trip is some(ticks) and latency + latency > ticks {
      expect result == refusal_of_round_trip(2 * latency)
    } else {
      expect result == run_command("--trace alone")
    }
  })
}

test "a lone burst loses nothing beside several neighbors" with scenarios {
  input = each(
    """
      node A memory=97 disk=8
      node B memory=100000 disk=1
      node C memory=100000 disk=1
      neighbors A B C
      burst A rate=14 at=0 for=50
      """,
    """
      node A memory=230 disk=20 reserve=23
      node B memory=100000 disk=1
      node C memory=230 disk=1
      neighbors A C B
      burst A rate=30 at=0 for=100
      """,
    """
      node A memory=70 disk=4 reserve=8
      node B memory=100000 disk=1
      node C memory=6 disk=1
      neighbors A B C
      burst A rate=6 at=0 for=50
      """,
    """
      node A memory=32 disk=3
      node B memory=100000 disk=1
      node C memory=100000 disk=1
      node D memory=100000 disk=1
      neighbors A B C D
      burst A rate=5 at=0 for=83
      """,
  )
  expect_losses(input, "Lost blocks: none\n")
}

test "a source run of the highest priority gives way to the lowest burst" with scenarios {
  input = """
    node A memory=10 disk=1
    calibration A rate=10 at=0 for=1 priority=9
    burst A rate=10 at=1 for=1
    """
  expect_losses(input, """
    Lost blocks:
    A, 8 calibration blocks of priority 9 discarded by A
        2-9

    """)
}

test "overlapping crashes are reported as one outage" with scenarios {
  input = """
    node A memory=8 disk=1
    burst A rate=2 at=0 for=8
    crash A at=2 for=3
    crash A at=4 for=2
    """
  expected = """
    16 blocks recorded, 6 written and 10 lost, by tick 9.

    Node  Recorded  Written  Lost events  Lost calibration  Peak memory
    A           16        6           10                 0          2/8

    Where blocks waited:
    Owner  Waited in  Stays  Mean ticks  Longest
    A      A              6         1.2        2

    Written blocks, by route:
    A, 2 blocks straight to disk
        0 12
    A, 4 blocks via A
        1 13-15

    Lost blocks:
    A, 2 event blocks in A's memory when it crashed
        2-3
    A, 8 event blocks recorded while it was down
        4-11

    Messages: 0 sent, 0 dropped, 0 repeated.

    """
  with_tool(() => expect run_command("", input: input) == CommandResult { stdout: expected })
}

test "blocks behind a cut for good are reported as stranded" with scenarios {
  input = """
    node A memory=40 disk=1
    node B memory=40 disk=1
    neighbors A B
    burst A rate=4 at=0 for=20
    cut B at=25 for=1000000000
    """
  expect_losses(input, """
    Lost blocks:
    A, 30 event blocks stranded on B, which didn't answer in time
        43-59 63 68-79

    """)
}

test "--trace shows a second copy being made, and giving way" with scenarios {
  input = """
    node A memory=8 disk=1 copies=2
    node B memory=6 disk=1
    neighbors A B
    burst A rate=9 at=0 for=1
    burst B rate=4 at=4 for=1
    """
  expected = """
    0 A records event block A:0
    0 A records event block A:1
    0 A records event block A:2
    0 A records event block A:3
    0 A records event block A:4
    0 A records event block A:5
    0 A records event block A:6
    0 A records event block A:7
    0 A records event block A:8
    0 A writes A:0
    0 A stores A:1
    0 A stores A:2
    0 A stores A:3
    0 A stores A:4
    0 A stores A:5
    0 A stores A:6
    0 A stores A:7
    0 A stores A:8
    1 A writes A:1
    1 A to B: asks for room for 7 blocks, and 3 more if it's spare
    2 A writes A:2
    2 A to B: asks for room for 6 blocks, and 2 more if it's spare
    2 B to A: promises room for 5 blocks
    3 A writes A:3
    3 A to B: parks 1 block
    4 B records event block B:0
    4 B records event block B:1
    4 B records event block B:2
    4 B records event block B:3
    4 A writes A:4
    4 B writes B:0
    4 B stores B:1
    4 B stores B:2
    4 B stores B:3
    4 B stores A:8
    4 B to A: wants to give way on 1 block
    4 B to A: asks for room for 3 blocks
    4 B to A: has news of 1 block
    4 B to A: still has some of its blocks
    5 A writes A:5
    5 A to B: has accepted 1 block
    5 A to B: promises room for 3 blocks
    5 A to B: has news of 1 block
    5 A to B: replies with news of 1 block
    5 B writes B:1
    5 B to A: asks for room for 2 blocks
    5 B to A: has news of 1 block
    5 B to A: still has some of its blocks
    6 A writes A:6
    6 A to B: promises room for 1 block
    6 A to B: has news of 1 block
    6 A to B: replies with news of 1 block
    6 B releases A:8
    6 B writes B:2
    6 B to A: parks 0 blocks
    6 B to A: asks for room for 1 block
    6 B to A: has news of 1 block
    6 B to A: replies with news of 1 block
    7 A writes A:7
    7 A to B: promises room for 1 block
    7 A to B: replies with news of 1 block
    7 B writes B:3
    7 B to A: parks 0 blocks
    7 B to A: promises room for 2 blocks
    7 B to A: has news of 1 block
    7 B to A: replies with news of 1 block
    8 A writes A:8
    8 A to B: parks 0 blocks
    8 A to B: replies with news of 1 block
    8 A to B: calls for 0 blocks below 9
    8 B to A: parks 0 blocks
    9 A to B: calls for 0 blocks below 9
    9 B to A: answers with 0 blocks below 9
    10 B to A: answers with 0 blocks below 9
    13 blocks recorded, 13 written and 0 lost, by tick 8.

    Node  Recorded  Written  Lost events  Lost calibration  Peak memory
    A            9        9            0                 0          8/8
    B            4        4            0                 0          5/6

    Where blocks waited:
    Owner  Waited in  Stays  Mean ticks  Longest
    A      A              8         4.5        8
    A      B              1         2.0        2
    B      B              3         2.0        3

    Written blocks, by route:
    A, 1 block straight to disk
        0
    A, 8 blocks via A
        1-8
    B, 1 block straight to disk
        0
    B, 3 blocks via B
        1-3

    Lost blocks: none

    Messages: 35 sent, 0 dropped, 0 repeated.

    """
  with_tool(() => expect run_command("--trace", input: input) == CommandResult { stdout: expected })
}

test "a burst that fills the reserve after a lender's crash costs no event" with scenarios {
  input = """
    node A memory=63 disk=1 reserve=60 copies=2
    node B memory=100000 disk=1
    node C memory=100000 disk=1
    neighbors A B
    neighbors A C
    burst A rate=5 at=0 for=9
    burst A rate=60 at=25 for=1
    calibration A rate=1 at=0 for=9
    crash B at=20 for=5
    """
  expected = """
    114 blocks recorded, 109 written and 5 lost, by tick 111.

    Node  Recorded  Written  Lost events  Lost calibration  Peak memory
    A          114      109            0                 5        63/63
    B            0        0            0                 0   246/100000
    C            0        0            0                 0   268/100000

    Where blocks waited:
    Owner  Waited in  Stays  Mean ticks  Longest
    A      A            195         3.1       23
    A      B            104        35.9       83
    A      C             99        41.4       83

    Written blocks, by route:
    A, 1 block straight to disk
        0
    A, 8 blocks via A
        1-8
    A, 39 blocks via A > C > A
        9-16 18-22 24-28 30-34 36-40 42-52
    A, 61 blocks via A > B > A
        17 54-113

    Lost blocks:
    A, 5 calibration blocks in B's memory when it crashed
        23 29 35 41 53

    Messages: 623 sent, 0 dropped, 0 repeated.

    """
  with_tool(() => expect run_command("", input: input) == CommandResult { stdout: expected })
}

test "a burst after a long cut gets its lender's room" with scenarios {
  input = """
    node A memory=40 disk=1
    node B memory=40 disk=1 copies=2
    node C memory=200 disk=1
    neighbors A B
    neighbors B C
    burst B rate=4 at=0 for=30
    cut C at=30 for=800
    burst A rate=3 at=850 for=25
    """
  expected = """
    195 blocks recorded, 167 written and 28 lost, by tick 924.

    Node  Recorded  Written  Lost events  Lost calibration  Peak memory
    A           75       75            0                 0        38/40
    B          120       92           28                 0        40/40
    C            0        0            0                 0      105/200

    Where blocks waited:
    Owner  Waited in  Stays  Mean ticks  Longest
    A      A             93        12.6       45
    A      B             19        38.8       48
    B      B            150        20.4      128
    B      A             50        52.5      127
    B      C            101        74.1      127

    Written blocks, by route:
    A, 1 block straight to disk
        0
    A, 55 blocks via A
        1-49 60 63-67
    A, 19 blocks via A > B > A
        50-59 61-62 68-74
    B, 1 block straight to disk
        0
    B, 55 blocks via B
        1-23 28-29 36-37 41-47 56-58 60-62 64-66 68-69 72-73 76-77 80 84 88 116-117 119
    B, 36 blocks via B > A > B
        24-27 30-35 38-40 48-55 59 63 67 71 75 91-92 95 99 103 107 111-112 115 118

    Lost blocks:
    B, 28 event blocks stranded on C, which didn't answer in time
        70 74 78-79 81-83 85-87 89-90 93-94 96-98 100-102 104-106 108-110 113-114

    Messages: 1,590 sent, 549 dropped, 0 repeated.

    """
  with_tool(() => expect run_command("", input: input) == CommandResult { stdout: expected })
}

test "the whole report for second copies under faults" with scenarios {
  input = """
    node A memory=60 disk=1 copies=2
    node B memory=50 disk=1
    node C memory=50 disk=1 copies=2
    neighbors A B C
    calibration B rate=1 every=3 at=0 for=60
    burst A rate=4 at=0 for=20
    burst C rate=12 at=24 for=6 priority=2
    faults drop=10 repeat=20 delay=1 at=0 for=80
    crash B at=45 for=1000000000
    """
  expected = """
    172 blocks recorded, 132 written and 40 lost, by tick 1000000045.

    Node  Recorded  Written  Lost events  Lost calibration  Peak memory
    A           80       69           11                 0        59/60
    B           20       15            0                 5        50/50
    C           72       48           24                 0        50/50

    Where blocks waited:
    Owner  Waited in  Stays  Mean ticks  Longest
    A      A             91        34.1      237
    A      B             46        17.3       29
    A      C             54        37.7      217
    C      C             83        48.9      232
    C      B             27         9.0       12
    C      A             25       149.2      234

    Written blocks, by route:
    A, 1 block straight to disk
        0
    A, 56 blocks via A
        1-48 51-54 76-79
    A, 2 blocks via A > B > A
        49-50
    A, 6 blocks via A > B > C > A
        55-60
    A, 4 blocks via A > C > A
        72-75
    B, 15 blocks straight to disk
        0-14
    C, 1 block straight to disk
        0
    C, 35 blocks via C
        1-30 37-39 50-51
    C, 12 blocks via C > A > C
        31 40-47 52-54

    Lost blocks:
    A, 11 event blocks in B's memory when it crashed
        61-71
    B, 5 calibration blocks recorded while it was down
        15-19
    C, 19 event blocks of priority 2 in B's memory when it crashed
        32-36 48-49 60-71
    C, 5 event blocks of priority 2 discarded by C
        55-59

    Messages: 1,832 sent, 107 dropped, 172 repeated.

    """
  with_tool(
    () => expect run_command("--seed 5", input: input) == CommandResult { stdout: expected }
  )
}

test "a misspelled option is refused" with scenarios {
  input = """
    # A misspelled option isn't ignored.
    node A memory=8 disk=1
    burst A rate=2 at=0 for=4 evry=2
    """
  with_tool(() => {
    expect run_command("", input: input) == refusal("line 3: burst has no option evry=")
  })
}

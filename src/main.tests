// These tests run the real main on a simulated machine.
import server/scenarios { CommandResult, run_command }

const alone = """
  node A memory=2 disk=1
  calibration A rate=3 at=0 for=1
  burst A rate=3 at=0 for=1
  """

fn with_tool(scene: fn()) {
  scenarios.run(main, autostart: false, files: [("alone", alone)], scene)
}

fn refusal(message: Str) -> CommandResult {
  CommandResult { exit_code: 2, stderr: "bursts: {message}\n" }
}

test "the whole report for one overloaded node" with scenarios {
  expected = """
    6 blocks recorded, 3 written and 3 lost, by tick 2.

    Node  Recorded  Written  Lost events  Lost calibration  Peak memory
    A            6        3            1                 2          2/2

    Where blocks waited:
    Owner  Waited in  Stays  Mean ticks  Longest
    A      A              5         0.6        2

    Written blocks, by route:
    A, 1 block straight to disk
        0
    A, 2 blocks via A
        3 5

    Lost blocks:
    A, 2 calibration blocks discarded by A
        1-2
    A, 1 event block discarded by A
        4

    Messages: 0 sent, 0 dropped, 0 repeated.

    """
  with_tool(() => {
    expect run_command("alone") == CommandResult { stdout: expected }
    expect run_command("", input: alone) == CommandResult { stdout: expected }
  })
}

test "input that can't be used is refused with exit code 2" with scenarios {
  with_tool(() => {
    expect run_command("x") == refusal("\"x\": no such file or folder")
    expect run_command("", input: "") == refusal("a scenario needs at least one node")
    expect run_command("", input: "\nnode A disk=1") == refusal("line 2: node needs memory=")
  })
}

const lending = """
  node A memory=8 disk=1
  node B memory=20 disk=1
  neighbors A B
  burst A rate=2 at=0 for=10
  """

test "--trace prints each step of a loan, and then the same report" with scenarios {
  with_tool(() => {
    traced = run_command("--trace", input: lending).stdout
    expect traced.starts_with(
      "0 A records event block A:0\n0 A records event block A:1\n0 A writes A:0\n"
    )
    expect traced.contains("\n4 A to B: asks for room for 1 block\n")
    expect traced.contains("\n5 B to A: promises room for 1 block\n")
    expect traced.contains("\n7 B stores A:13\n7 B to A: has accepted 1 block\n")
    expect traced.ends_with(run_command("", input: lending).stdout)
  })
}

test "--seed chooses which messages the faults hit" with scenarios {
  input = "{lending}\nfaults drop=30 at=0 for=99"
  with_tool(() => {
    expect run_command("", input: input) == run_command("--seed 1", input: input)
    expect run_command("", input: input).stdout != run_command("--seed 2", input: input).stdout
  })
}

test "--trace names each block that's lost, and how" with scenarios {
  input = "node A memory=1 disk=1\nburst A rate=3 at=0 for=2\ncrash A at=1 for=1"
  expected = """
    0 A discards A:1
    1 A crashes with 1 block in memory
    1 A records event block A:3
    1 A records event block A:4
    1 A records event block A:5
    1 A is down, and misses A:3
    1 A is down, and misses A:4
    1 A is down, and misses A:5
    2 A restarts
    2 A writes a loss record for A:1: it was never parked
    """
  with_tool(() => expect run_command("--trace", input: input).stdout.contains(expected))
}

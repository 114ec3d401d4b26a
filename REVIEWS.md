# Reviews

## 2027-01-09, after priorities (4f232e1)
Four bugs, worst first. Each input is a whole scenario for `tmp/main`.

### 1. A single crash costs a `copies=2` computer an old event
    node A memory=63 disk=1 reserve=60 copies=2
    node B memory=100000 disk=1
    node C memory=100000 disk=1
    neighbors A B
    neighbors A C
    burst A rate=5 at=0 for=9
    burst A rate=60 at=25 for=1
    calibration A rate=1 at=0 for=9
    crash B at=20 for=5

**Right:** A:36 is written. It's an event from tick 6, seven round trips before the crash, and all
that rule 10 of NOTES.md supposes is so: no cuts or faults, two neighbors with room, and a reserve
that holds any four round trips' blocks.

**Seen:** `A, 1 event block discarded by A`, which is 36. Its second copy is wiped at tick 20, and A
discards the other at tick 25. Without the `crash` line, nothing is lost. The build from before
priorities does the same. It's rare: one of 3,000 nights aimed at it, each with 20 crashes tried.

### 2. With `copies=2`, a run with outages for good can take over 20 minutes
    node A memory=100 disk=1 copies=2
    node B memory=100 disk=1 copies=2
    node C memory=100 disk=1 copies=2
    neighbors A B C
    burst A rate=10 at=15 for=10
    burst B rate=20 at=15 for=20
    burst C rate=4 at=0 for=5
    crash A at=19 for=1000000000
    crash B at=41 for=1000000000

**Right:** a report at once, for these 520 blocks. README.md says "A run ends soon even if its outages
are for good", and NOTES.md has a silent computer called less and less often.

**Seen:** no output in 5 minutes, when I stopped it. C sends three messages in every tick of the
outage. Outages of 1,000,000 ticks take 1.7 s, and of 10,000,000 take 14 s and 30 million messages,
so this input would take about 24 minutes. Without `copies=2` it takes 5 ms and 433 messages. One
outage is enough, as here, which I stopped after 30 s. A cut of 1,000,000 ticks costs it 3 million
messages.

    node n0 memory=186 disk=2 copies=2
    node n2 memory=197 disk=7
    node n4 memory=173 disk=1
    neighbors n2 n0
    neighbors n4 n0
    burst n0 rate=25 at=63 for=37
    calibration n4 rate=25 every=5 at=13 for=28
    cut n4 at=86 for=1000000000
    timing latency=2

### 3. A lone burst loses events when there's a second, smaller neighbor
    node A memory=230 disk=20 reserve=23
    node B memory=100000 disk=1
    node C memory=230 disk=1
    neighbors A C B
    burst A rate=30 at=0 for=100

**Right:** nothing is lost. README.md promises that for one burst with no faults and a neighbor with
room, if the memory holds what's recorded and what's written in two round trips. That's 120 + 80
blocks here.

**Seen:** `A, 10 event blocks discarded by A`, which are 949-958. With C taken out, nothing is lost.
A smaller case is `memory=70 disk=4 reserve=8` for A, `memory=6` for C, `neighbors A B C` and
`rate=6 at=0 for=50`, which loses block 298. I saw it only with a reserve below the default.

### 4. A `round_trip` under twice the latency makes the time grow as the square of the burst
    node A memory=100000 disk=1 copies=2
    node B memory=400000 disk=1
    neighbors A B
    burst A rate=5 at=0 for=12000
    timing latency=2 round_trip=2

**Right:** a second or so. It's 60,000 blocks, and none of README.md's three costly cases. Without
`round_trip=2` it takes 0.4 s.

**Seen:** 126 s, with nothing lost. `for=2000` takes 3 s, and `for=4000` takes 13 s. Without
`copies=2`, `for=25000` takes 14 s, against 0.4 s with the default `round_trip`.

### For the owner to decide
These gaps are documented, and each loses data. Below, A and B are neighbors with `disk=1`.
- **A source run goes before noise** (the open question in NOTES.md). With `memory=10`,
  `calibration A rate=10 at=0 for=1 priority=9` and `burst A rate=10 at=1 for=1` lose 8 blocks of
  priority 9, and no noise. That follows SPEC.md, but not the ticket's "the lowest priority goes".
- **A lender's blocks outrank any of its neighbor's.** With memories of 40 and 100,
  `burst A rate=10 at=0 for=8` loses nothing. Add `calibration B rate=101 at=0 for=1`, and A discards
  32 events while B keeps its calibration. Likewise, `burst A rate=3 at=0 for=30` and
  `burst A rate=60 at=30 for=1 priority=9` lose 20 blocks of priority 9, while B keeps noise.
- **Both holders can discard one block.** With memories of 100 and `copies=2` on A, run
  `burst A rate=3 at=0 for=20`, and then `rate=100 at=25 for=1 priority=1` on each. It loses 33 of
  the first burst's events, and the report blames B alone.
- **A wiped copy isn't replaced.** With three neighbors of `memory=200`, `copies=2` on A and
  `burst A rate=100 at=0 for=1`, one-tick crashes of B at tick 20 and of A at tick 60 lose 40 events,
  though there was room for 40 ticks between them.
- **Message faults alone strand blocks.** With memories of 40 and 100, `burst A rate=3 at=0 for=30`
  and `faults drop=100 at=35 for=200` lose 29 events that B still has.

### Tried, with nothing else found
- 10,000 drawn nights with priorities, copies, crashes, cuts and faults. A separate checker followed
  each trace for the order of writes, what was discarded, and the report's numbers and causes.
- 3,000 nights against the build from before priorities, with no priority and with one on every line.
  The traces and reports matched.
- About 120,000 nights with outages for good (bug 2), 23,000 for the rule about a single crash
  (bug 1), and 19,000 lone bursts (bug 3). None panicked.
- Bad and odd priorities, CRLF, a byte order mark, nodes named like keywords, empty input, a folder
  as the scenario, and a full disk for the output.
- Nights of up to 950,000 blocks (bug 4), and the bad night's events lost and messages in README.md.

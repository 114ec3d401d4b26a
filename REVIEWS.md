# Reviews

## 2027-01-09, a second look (bd05066)
Four more bugs, worst first. The code hasn't changed since the review below, so bugs 1 to 4 stand,
and these are numbered after them. Each input is a whole scenario for `tmp/main`.

### 5. After a cut is over, blocks that were given up keep a new burst out of an empty lender
    node A memory=100 disk=1
    node B memory=100 disk=1 copies=2
    node C memory=2000 disk=1
    neighbors A B
    neighbors B C
    burst B rate=5 at=0 for=200
    cut C at=200 for=800
    burst A rate=4 at=1050 for=50

**Right:** A loses nothing. Its burst comes 50 ticks after the cut has ended, when all of B's blocks
are settled and B's memory holds none. README.md says "Once an outage is over, the blocks that it
left behind give way to a new burst", and NOTES.md has second copies yield to parking.

**Seen:** `A, 50 event blocks discarded by A`, a quarter of its burst. B promises its room again and
again to C, which offers it blocks that B has given up, and promises A none until tick 1103. A loses
nothing without `copies=2`, or without the cut. The danger can last longer after a longer cut: with
`for=19800`, a burst at tick 20,300 loses 50 too.

### 6. With `copies=2`, events are left with one copy for good, and a single crash loses them
    node A memory=743 disk=1 reserve=720 copies=2
    node B memory=100000 disk=1
    node C memory=100000 disk=1
    neighbors A B
    neighbors A C
    burst A rate=4 at=0 for=1
    burst A rate=40 at=28 for=43
    calibration A rate=40 at=0 for=45
    crash C at=100 for=1

**Right:** no event is lost, by rule 10 of NOTES.md. There are no cuts or faults, both neighbors
always have room, and A records at most 720 blocks in any nine ticks.

**Seen:** `A, 40 event blocks in C's memory when it crashed`, which are 1124-1163, from tick 28. That's
36 round trips before the crash. With the crash at tick 1000, 21 of them are still lost. Unlike in
bug 1, nothing is discarded: A releases its copies at tick 30, though B has room, and C's stay the
only ones. Without the crash nothing is lost. It's rare: one of 140,000 drawn nights showed it, and
this input was made from that one. I saw it only with a reserve of most of the memory.

### 7. A lone burst loses events with the default reserve, and with every neighbor roomy
    node A memory=97 disk=8
    node B memory=100000 disk=1
    node C memory=100000 disk=1
    neighbors A B C
    burst A rate=14 at=0 for=50

**Right:** nothing is lost, by the same sentence of README.md as in bug 3. It asks for 56 + 32 slots.

**Seen:** `A, 2 event blocks discarded by A`, which are 347-348. With C taken out, nothing is lost. So
the fault isn't limited to a small reserve or a small neighbor, as it seemed in bug 3. It showed in
142 of 30,000 bursts with two to four such neighbors, and cost at most 5 events.

### 8. Copying holds up the disk for a few ticks
    node A memory=100 disk=10 copies=2
    node B memory=100000 disk=1
    neighbors A B
    burst A rate=12 at=0 for=40
    timing latency=2

**Right:** all is written by tick 47, as it is without `copies=2`. NOTES.md says "Copying never holds
up the disk", whatever the memory.

**Seen:** `by tick 49`, with nothing lost. The most that I saw was 5 ticks. With one burst, it took a
memory too small for README.md's promise about a lone burst.

### For the owner to decide
These follow from documented rules, lose data, and aren't in the list below.
- **A `faults` line that hits no message can lose events.** Take neighbors A and B, with `disk=1` and
  memories of 40 and 1000. `burst A rate=10 at=0 for=50` and `burst B rate=10 at=0 for=20` lose
  nothing. Add `faults delay=20 at=1000000 for=1`, long after the last write, and 319 events are lost,
  since it raises the default `round_trip`. README.md warns only that this makes a run slow.
- **Second copies can cost events with no fault at all.** Take A with `memory=1000 disk=1`, and B, C
  and D with `memory=400` and disks of 1, 4 and 2. Declare `neighbors B A`, `C B` and `D B`, and run
  `burst A rate=3 at=9 for=120`, `burst B rate=12 at=105 for=107` and `burst A rate=12 at=141 for=41`.
  Nothing is lost, but with `copies=2` on B, it discards 60 events.
- **An owner waits for a computer that never held a block.** Take A with `memory=40`, and B, C and D
  with 100, all with `disk=1`, and `neighbors A B` and `neighbors B C D`. With
  `burst A rate=5 at=0 for=100` and `crash B at=10 for=1`, A loses 288 events. Add
  `crash D at=0 for=1000`, and it loses 350.

### Tried, with nothing else found
- 20,000 harsh nights, with up to 8 computers, 10 crashes, 10 cuts and 15 spells of faults. A separate
  checker found no last copy released, no block given up while a computer that answered had it, no
  memory left in use, and no panic.
- About 140,000 nights for rule 10, many with several owners, and with crashes aimed at the ticks when
  an old event had one copy (bug 6). 60,000 lone bursts (bug 7).
- 67,000 bursts after an outage, each against the same burst alone (bug 5). 48,000 nights with and
  without `copies=2` (bug 8).
- 20,000 recalls with a roomy neighbor, 8,000 nights for catching up on a second copy, and 40,000 long
  outages, looking for endless traffic other than bug 2's.
- Time: 700 nights at several scales, 900 large ones, a burst of 1,500,000 blocks, and 3,000 computers
  that are all neighbors. A night with 10,000 `cut` lines took 10 s, against 1 s with none.
- A scenario through a link or a pipe, cut short or given twice, the report piped back in, closed input
  and output, odd numbers and spaces, and seeds at their limits.

## 2027-01-09, after priorities (4f232e1)
Four bugs, worst first. Each input is a whole scenario for `tmp/main`.

### 1. A single crash costs a `copies=2` computer an old event
    node A memory=63 disk=1 reserve=60 copies=2
    node B memory=100000 disk=1
    node C memory=100000 disk=1
    neighbors A B
    neighbors A C
    burst A rate=5 at=0 for=9
    burst A rate=60 at=25 for=1
    calibration A rate=1 at=0 for=9
    crash B at=20 for=5

**Right:** A:36 is written. It's an event from tick 6, seven round trips before the crash, and all
that rule 10 of NOTES.md supposes is so: no cuts or faults, two neighbors with room, and a reserve
that holds any four round trips' blocks.

**Seen:** `A, 1 event block discarded by A`, which is 36. Its second copy is wiped at tick 20, and A
discards the other at tick 25. Without the `crash` line, nothing is lost. The build from before
priorities does the same. It's rare: one of 3,000 nights aimed at it, each with 20 crashes tried.

### 2. With `copies=2`, a run with outages for good can take over 20 minutes
    node A memory=100 disk=1 copies=2
    node B memory=100 disk=1 copies=2
    node C memory=100 disk=1 copies=2
    neighbors A B C
    burst A rate=10 at=15 for=10
    burst B rate=20 at=15 for=20
    burst C rate=4 at=0 for=5
    crash A at=19 for=1000000000
    crash B at=41 for=1000000000

**Right:** a report at once, for these 520 blocks. README.md says "A run ends soon even if its outages
are for good", and NOTES.md has a silent computer called less and less often.

**Seen:** no output in 5 minutes, when I stopped it. C sends three messages in every tick of the
outage. Outages of 1,000,000 ticks take 1.7 s, and of 10,000,000 take 14 s and 30 million messages,
so this input would take about 24 minutes. Without `copies=2` it takes 5 ms and 433 messages. One
outage is enough, as here, which I stopped after 30 s. A cut of 1,000,000 ticks costs it 3 million
messages.

    node n0 memory=186 disk=2 copies=2
    node n2 memory=197 disk=7
    node n4 memory=173 disk=1
    neighbors n2 n0
    neighbors n4 n0
    burst n0 rate=25 at=63 for=37
    calibration n4 rate=25 every=5 at=13 for=28
    cut n4 at=86 for=1000000000
    timing latency=2

### 3. A lone burst loses events when there's a second, smaller neighbor
    node A memory=230 disk=20 reserve=23
    node B memory=100000 disk=1
    node C memory=230 disk=1
    neighbors A C B
    burst A rate=30 at=0 for=100

**Right:** nothing is lost. README.md promises that for one burst with no faults and a neighbor with
room, if the memory holds what's recorded and what's written in two round trips. That's 120 + 80
blocks here.

**Seen:** `A, 10 event blocks discarded by A`, which are 949-958. With C taken out, nothing is lost.
A smaller case is `memory=70 disk=4 reserve=8` for A, `memory=6` for C, `neighbors A B C` and
`rate=6 at=0 for=50`, which loses block 298. I saw it only with a reserve below the default.

### 4. A `round_trip` under twice the latency makes the time grow as the square of the burst
    node A memory=100000 disk=1 copies=2
    node B memory=400000 disk=1
    neighbors A B
    burst A rate=5 at=0 for=12000
    timing latency=2 round_trip=2

**Right:** a second or so. It's 60,000 blocks, and none of README.md's three costly cases. Without
`round_trip=2` it takes 0.4 s.

**Seen:** 126 s, with nothing lost. `for=2000` takes 3 s, and `for=4000` takes 13 s. Without
`copies=2`, `for=25000` takes 14 s, against 0.4 s with the default `round_trip`.

### For the owner to decide
These gaps are documented, and each loses data. Below, A and B are neighbors with `disk=1`.
- **A source run goes before noise** (the open question in NOTES.md). With `memory=10`,
  `calibration A rate=10 at=0 for=1 priority=9` and `burst A rate=10 at=1 for=1` lose 8 blocks of
  priority 9, and no noise. That follows SPEC.md, but not the ticket's "the lowest priority goes".
- **A lender's blocks outrank any of its neighbor's.** With memories of 40 and 100,
  `burst A rate=10 at=0 for=8` loses nothing. Add `calibration B rate=101 at=0 for=1`, and A discards
  32 events while B keeps its calibration. Likewise, `burst A rate=3 at=0 for=30` and
  `burst A rate=60 at=30 for=1 priority=9` lose 20 blocks of priority 9, while B keeps noise.
- **Both holders can discard one block.** With memories of 100 and `copies=2` on A, run
  `burst A rate=3 at=0 for=20`, and then `rate=100 at=25 for=1 priority=1` on each. It loses 33 of
  the first burst's events, and the report blames B alone.
- **A wiped copy isn't replaced.** With three neighbors of `memory=200`, `copies=2` on A and
  `burst A rate=100 at=0 for=1`, one-tick crashes of B at tick 20 and of A at tick 60 lose 40 events,
  though there was room for 40 ticks between them.
- **Message faults alone strand blocks.** With memories of 40 and 100, `burst A rate=3 at=0 for=30`
  and `faults drop=100 at=35 for=200` lose 29 events that B still has.

### Tried, with nothing else found
- 10,000 drawn nights with priorities, copies, crashes, cuts and faults. A separate checker followed
  each trace for the order of writes, what was discarded, and the report's numbers and causes.
- 3,000 nights against the build from before priorities, with no priority and with one on every line.
  The traces and reports matched.
- About 120,000 nights with outages for good (bug 2), 23,000 for the rule about a single crash
  (bug 1), and 19,000 lone bursts (bug 3). None panicked.
- Bad and odd priorities, CRLF, a byte order mark, nodes named like keywords, empty input, a folder
  as the scenario, and a full disk for the output.
- Nights of up to 950,000 blocks (bug 4), and the bad night's events lost and messages in README.md.

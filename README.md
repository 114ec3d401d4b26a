# Borrowed Memory for Bursts

An underground physics experiment records quietly for hours, and then one readout computer gets a
burst of data that's faster than its disk. This program simulates a way to save that data: the
computer parks numbered blocks in its neighbors' spare memory, and fetches them back to write them
in order. You describe the computers, the bursts, the crashes and the network's faults in a
scenario. The program reports where blocks waited, and exactly which were lost.

## Running it
From the top of the project, build the program and give it a scenario:

    stet build
    tmp/main examples/recall.txt

That scenario has three computers in a row:

    # A's burst spills into B. Then B gets a burst of its own, and pushes A's blocks onward to C.
    node A memory=60 disk=1
    node B memory=80 disk=1
    node C memory=80 disk=1
    neighbors A B
    neighbors B C

    burst A rate=4 at=100 for=30
    burst B rate=4 at=132 for=15

The program prints this report:

    180 blocks recorded, 180 written and 0 lost, by tick 219.

    Node  Recorded  Written  Lost events  Lost calibration  Peak memory
    A          120      120            0                 0        57/60
    B           60       60            0                 0        72/80
    C            0        0            0                 0        16/80

    Where blocks waited:
    Owner  Waited in  Stays  Mean ticks  Longest
    A      A            163        21.4       84
    A      B             44        29.5       58
    A      C             14        51.1       76
    B      B             59        22.9       45

    Written blocks, by route:
    A, 1 block straight to disk
        0
    A, 75 blocks via A
        1-64 80 84-88 104 108-111
    A, 30 blocks via A > B > A
        65-79 83 94 98-103 107 112-115 118-119
    A, 14 blocks via A > B > C > A
        81-82 89-93 95-97 105-106 116-117
    B, 1 block straight to disk
        0
    B, 59 blocks via B
        1-59

    Lost blocks: none

    Messages: 292 sent, 0 dropped, 0 repeated.

Nothing was lost, though 14 of A's blocks went through B and C on their way to A's disk. The numbers
under each route are those of the blocks that took it. A stay is one visit of a block to a memory,
and peak memory includes room that was promised to a neighbor. Any lost blocks are listed by number
under their owner, kind, priority and cause. A block can be discarded, wiped by a crash, recorded
while its owner was down, or stranded on a computer that didn't answer.

There are three options, and the scenario can also come from standard input:

    tmp/main examples/bad-night.txt --seed 7    # other messages are hit by the faults
    tmp/main examples/bad-night.txt --losses    # just the report's "Lost blocks" section
    tmp/main --trace < examples/recall.txt      # every step, and then the report

The program exits with 0 even if blocks were lost, with 2 if it can't use the scenario, and with 3
if it can't print all of its output.

## The words used here
- A **block** is a numbered piece of data, and takes one slot of memory. **Event** blocks come from
  bursts, and matter more than the routine **calibration** blocks.
- A **node** is one computer, and a **night** is one run of a scenario. Time passes in **ticks**.
- A block's **owner** is the computer that recorded it, and the only one that can write it.
- An owner **parks** a block by moving it to a neighbor. That neighbor is a **lender**, and the block
  is a **guest** in its memory.
- A block is **settled** once its owner has written it, or has given it up and named it in a loss
  record.
- A computer's **reserve** is the memory that it tries to keep free for a burst. It's **crowded**
  when blocks take up room that it wants free.
- A **round trip** is the longest that a computer expects to wait for a reply.
- A **group** is a computer and all those that a chain of neighbors joins to it. A computer with no
  neighbors is a group by itself.

## Writing a scenario
Times are in ticks, and sizes in blocks. `#` begins a comment, and a node has to be declared before
it's named. Numbers go up to 1,000,000,000. What's in brackets is optional.

| Line | Meaning |
|-|-|
| `node NAME memory=N disk=N [reserve=N] [copies=N]` | This declares a computer that writes `disk` blocks a tick. It tries to keep `reserve` slots free, by default a quarter of its memory. With `copies=2`, in place of 1, its event blocks get second copies. |
| `neighbors NAME NAME…` | Each of these lends to the others. |
| `burst NAME rate=N at=T for=T [every=T] [priority=N]` | `rate` event blocks arrive in each tick of that period, or once in `every` ticks. Their `priority` is from 0, the default, to 9. |
| `calibration NAME rate=N at=T for=T [every=T] [priority=N]` | This is the same, for calibration blocks. |
| `crash NAME at=T for=T` | The computer loses its memory, and misses blocks and messages until it restarts. |
| `cut NAME… at=T for=T` | Messages between these computers and the rest are dropped. |
| `faults at=T for=T [drop=%] [repeat=%] [delay=T]` | Those percentages of messages are dropped or repeated, and each is up to `delay` ticks late. |
| `timing [latency=T] [round_trip=T] [patience=T]` | A message takes `latency` ticks, by default 1. A promise or a wait for a receipt lasts for `round_trip`, by default twice the latency plus twice the longest delay. An owner waits `patience` ticks for a silent computer, by default 50 round trips. Once every line has been read, a `round_trip` under twice the latency is refused. |

The `neighbors` lines may come in any order, and the groups that they make are fixed for the whole
run, so a crash or a cut never splits one. No message passes between groups, and an outage in one
costs another nothing. But `faults` and `timing` lines apply to the whole scenario, and which
messages a seed's faults hit may depend on the other groups' traffic.

## What each computer does
- **It parks** (src/parking.stet). When its blocks eat into its reserve, or soon will, it asks its
  neighbors for room. It sends its newest blocks, and keeps each until it has a receipt.
- **It lends** (src/lending.stet). It promises only the room that's free beyond what it wants for
  itself (src/headroom.stet).
- **It recalls loans.** A crowded lender moves its guests before its own blocks, to any neighbor with
  room. When it's short of room it also reminds their owners, whose calls free any that are settled.
- **It fetches** (src/fetching.stet). Shortly before the disk needs a parked block, the owner calls
  every computer of its group for it, since it may have been pushed any number of hops. One that has
  answered never accepts that block afterward, so a block that's on the move can't be missed. The
  owner gives the block up once each has said no, or has been silent for `patience` ticks.
- **It discards** (src/discarding.stet). If a new block finds every slot full, a calibration block
  goes. If there's none, an event block does. Either way, it has the lowest priority of its kind. Of
  event blocks that tie, it's one that's thought to have a second copy or has been sent off, or else
  a guest, or else the computer's own newest.

src/node.stet joins these, and knows nothing of the simulation in src/world.stet.

### Priorities
A line's blocks keep its `priority` wherever they go. A full computer discards one of the lowest,
out of the new block and all those in its memory, whoever owns them, and even if a higher one has
been sent off or has a second copy. In this scenario, A discards 80 blocks of noise, and keeps the
real burst:

    node A memory=100 disk=1
    burst A rate=3 at=0 for=50               # a sparking channel
    burst A rate=5 at=50 for=20 priority=1   # the real burst

In "Lost blocks", each priority above 0 has its own entries for every cause, such as
`A, 3 event blocks of priority 2 discarded by A`.

### Second copies
With `copies=2` on its `node` line, each of a computer's waiting event blocks is kept on two computers
until it's settled, whenever there's room. Lenders need no setting. The code calls such a block
insured, and its other copy its twin. src/copy_state.stet has all that a node keeps for this.

- **A holder copies** (src/copying.stet). Whoever has the only copy, the owner or a lender, asks its
  own neighbors for spare room, and sends the block there without letting it go.
- **The two holders keep track** (src/news.stet). They tell each other when a copy moves or goes.
- **A copy moves, or gives way** (src/giving_way.stet). A crowded computer gives its neighbors a round
  trip to promise room, and moves its copy to one that lacks the block. Otherwise it gives way: it
  asks the other holder to take the block over, and lets go on its receipt. A lender does that at
  once for a neighbor that has blocks to park. `--trace` shows this as a release, and not a discard.
  If there's no time for a receipt, the computer discards in the order above.
- **The reserve stays free** (src/reserve_watch.stet). An owner that the rule below covers doesn't
  fetch blocks into its reserve. They wait with their lenders, and the disk takes each from the
  answer to a call.

That gives **the rule about a single crash**. With no cuts or faults, a single crash of any computer
costs the owner no event that was recorded more than four round trips before it. The rule supposes
four things:
- Replies come within `round_trip`.
- The owner's reserve holds all that it records in four round trips, counting the ticks at both ends.
- Its reserve leaves room for the blocks that the disk needs next: `memory` less `reserve` is at
  least what the disk writes in two round trips. Otherwise a burst that fills the reserve may
  displace the last copy of one of those.
- It has two or more neighbors, all of which always have room to lend. Promised room isn't free to
  lend, so allow each of them two or three times the burst.

This table shows what second copies do for examples/bad-night.txt. Its figures are means over seeds
1 to 20.

| `copies=2` on | Events lost | In south's crash | Discarded | Calibration lost | Messages | Peak memory: north, east, south, west |
|-|-:|-:|-:|-:|-:|-|
| none | 238 | 165 | 73 | 12 | 1,676 | 374, 400, 300, 296 |
| east | 13 | 10 | 3 | 14 | 6,424 | 398, 400, 396, 331 |
| all four | 43 | 40 | 3 | 13 | 6,939 | 400, 400, 396, 330 |

So copies save over four fifths of those events, for four times the messages, fuller memories and one
or two more calibration blocks. What's still lost had one copy for lack of room, and north's copies
compete with east's.

## Limits
### Faults and timing
- Message faults alone can lose a block in two ways. They can hold up a loan until a memory overflows,
  and the block is discarded. Or they can keep every answer from an owner for `patience` ticks, and it
  gives up the block as stranded, though the lender is running and still has it. To ride out a longer
  spell of faults, raise `patience`.
- A `delay` on any `faults` line, even one that hits no message, raises the default `round_trip` for
  the whole run, and with it the default `patience`. In a burst, computers then try to keep more
  room free, and lend less. That can lose events as well as time, unless a `timing` line gives
  `round_trip`.

### Priorities
- Calibration goes before events, whatever their priorities, as SPEC.md asks. So calibration
  of priority 9 outlasts routine calibration, but not a burst of priority 0.
- Priority decides nothing about numbering, writing, parking, lending or copying. So a block of low
  priority can sit safely in a lender while its owner discards a higher one.
- Priorities can cost more blocks in all. A block's only copy may be discarded to keep a higher one
  that would have survived elsewhere, or that's only a spare copy of one already written.

### Second copies
- There's no second copy of a calibration block, or of one that was only just recorded. Nothing is
  recorded while the owner is down.
- Where room is short, blocks go down to one copy. Only a holder's own neighbors are asked, so memory
  that's further off can stay empty. With one neighbor, a block that the owner has no room for has one
  copy until that lender passes it on.
- A copy that a crash wiped usually isn't replaced, so a second crash can lose the block, even much
  later.
- A block that its owner has called for gets no new copy. That's at most two round trips of the disk's
  work, but it lasts for as long as the owner is down or waiting.
- If a block has a third copy and one of the three is discarded, the last holder may never learn that
  it's alone.
- Giving way takes a round trip, and needs the other holder to answer. A burst that's too sudden for
  that discards calibration blocks that would otherwise have fitted, and so can a cut.
- In a small memory, copying can hold up the disk by a few ticks.
- Copies can cost events that one copy would have saved. A lone burst may need up to a few ticks'
  worth more room next door than the least that it needs with one copy. A lender with no reserve is
  a round trip late in making room for parking. And a second copy that has become the only one no
  longer yields.

### Time and memory
Quiet ticks are skipped, so a run's cost depends on its blocks and busy ticks. Two million blocks on
150 computers take about 15 seconds, and each unsettled block takes about 500 bytes. A large run with
`copies=2` everywhere takes three or four times as long, and about twice the memory. Four things can
make a small scenario costly:
- An owner that's waiting for a block is busy in every tick. Ten million ticks of `patience` take
  about 2 seconds.
- A busy tick costs more the further ahead an owner fetches, which is two round trips. So one long
  `delay` can slow the whole run.
- A `round_trip` that a `delay` exceeds is allowed, but such a run can be slow, since blocks are sent
  again whenever a promise or a receipt is late.
- Each computer keeps a record of every other in its group, so one group of 3,000 takes about
  1.8 GB. In racks of four, they take about 20 MB.

## What's proved, and what's only tested
`stet prove` checks the proofs, and `stet test --scripts` runs the tests. Most of the proofs are
about one tick on one computer, whatever its mail (`Node.step` in src/node.stet), and suppose that
the tick finishes without a panic. How the computers work together is only tested.

The main test is **the audit** (src/audit.tests), which checks every tick of 5,000 made-up nights.
Of those, 2,250 have second copies and 1,000 have priorities. To make every reply late, some have a
`round_trip` that the command would refuse.

### Every block is written once in sequence, or named in a loss record
These are proved:
- A disk's records run in sequence from block 0 with no gap, and name each block up to there exactly
  once, as written or lost. Adding a block never changes what they say of an earlier one.
- The blocks that a computer says it wrote or gave up in a tick are exactly those that its disk's
  records gain, in the same order and with the same outcomes.

It's checked on every call that a block is settled only in its turn, and that a new block isn't
already in memory. It's only tested, by the audit, that every block does get settled, and that what's
written is what was recorded.

### A computer's blocks, guests and promises never exceed its memory
These are proved:
- They never exceed the memory that its settings give it. That counts the promises that it still
  holds. It takes one back rather than discard a block, and the borrower isn't told.
- Each promise that it sends has its own room set aside when the tick ends. This supposes that no
  message uses a promise in the tick when it's made, which a latency of at least 1 rules out.
- When it takes in parked blocks (`Node.accept` in src/lending.stet), and still holds a promise with
  room for them all, it stores each one. The exceptions are a block of its own that's already
  settled, and a guest that it has answered a call for.

It's only tested that a computer ever lends or copies anything, and how long it keeps a promise.

### Calibration is discarded before events, and lower priorities before higher
These are proved:
- A newly recorded block causes a discard only if every slot holds a block, and then just one goes.
  Counting the new block, that's a calibration block if there is one, and it has the lowest priority
  of its kind.
- In a tick, a computer discards at most one block for each that's recorded, and only if its memory
  is full of blocks when the tick ends. It never discards an event block and keeps a calibration
  block, or discards a block and keeps one of the same kind with a lower priority.

These are only tested, each on a hundred or more made-up nights:
- Event blocks that tie go in the order given above (src/node.tests).
- A run is the same as it is without priorities, until it spares a block by discarding a lower one
  (src/priorities.tests).
- With the same priority on every line, only the headings of the lost blocks differ from a run with
  none (src/pinned.tests).

### The computers never drop every copy of a block between them
These are proved, of one tick on one computer:
- A block that was in its memory, or that's newly recorded, is in its memory afterward, unless it
  says that it wrote, released or discarded that block.
- It releases a block only on a receipt for it, or on its owner's call that covers it and doesn't
  want it. A receipt never frees a block of its own that it had called.
- It sends a receipt only for blocks that are in its memory when the tick ends. From then on, no
  receipt with an earlier date can make it release them.

The rule itself is only tested, since the proofs take calls and receipts at their word. They don't
show that a call asks for every block that its owner lacks, or that a receipt bears the date of the
message that it answers. The audit checks that a block's last copy is released only if the block is
settled, or if the copy that the release relied on has been discarded or wiped.

### A block isn't given up while a computer that answers has it
It's proved that an owner never gives up a block that has just been recorded or has come in an
answer, or one in its memory that it hasn't released.

It's only tested that it waits for a parked block. The audit checks that a block that still exists is
given up only after each computer that has it was called in vain for `patience` ticks in a row.

### Groups don't affect each other
These are proved:
- In a scenario that's been read, two computers are in one group just when a chain of neighbors joins
  them, and each computer's settings list exactly its own group (src/groups.stet).
- The computers that a node keeps track of, to call and wait for, are always exactly the others in
  that list.

These are only tested:
- No message leaves its group, and an owner that calls at all calls every other computer in it. The
  audit checks both.
- On 650 made-up nights with no `faults` line, each group's part of the trace and of the report is
  the same as when that group is run alone (src/separate_groups.tests).

### A lone burst loses nothing
This is only tested, on a few thousand made-up bursts (src/lone_bursts.tests). With no faults and a
neighbor with room, one burst of any pace or length loses nothing, if the memory holds all that's
recorded in two round trips and all that the disk writes in as long. It may have any number of other
neighbors, of any size. Bursts that overlap can still overflow a small `reserve`.

On a few hundred of them, the burst has second copies, and its neighbor has room for just one copy of
its backlog. It still loses nothing, and is written as soon.

### A single crash costs a `copies=2` computer no old event
This is only tested, on a few hundred made-up nights, with and without priorities
(src/single_crash.tests). As many nights test that each event has two copies within four round trips,
and that the reserve is then free again, and stays so through the crash.

Moving a second copy, making one that had to wait for room, and yielding to another computer's
parking with no outage are tested by examples alone (src/second_copies.tests).

### Loans end, and an outage leaves nothing in the way
These are only tested:
- All memory is free at the end of a run, which the audit checks.
- A run ends soon even if its outages are for good. That's tested on a few hundred made-up nights
  with second copies (src/outages.tests).
- Once an outage is over, the blocks that it left behind give way to a new burst, with or without
  second copies. That's tested on over a thousand made-up nights, in the same file. Giving way can
  take a round trip, which can cost a fast burst about a tick's blocks, unless its `reserve` holds
  what's recorded in two round trips and a tick.

### The run follows the scenario, and the report is right
It's checked on every call that a lost block has a known cause. The rest is only tested:
- The audit checks that blocks are recorded, and computers are down, just when the scenario says, and
  that each block has its line's priority and keeps it. It also shows that ticks finish without a
  panic.
- The audit checks each block's number and its route, or its priority and cause of loss, and the
  report's counts, peak memory and waits. Of dropped and repeated messages, it checks only that they
  explain how many arrived.
- A run can be repeated, and digests pin the whole trace and report of 500 made-up nights
  (src/pinned.tests).
- The refusal of a short `round_trip` is tested on 200 made-up sets of `timing` lines. The rest of
  reading a scenario, the network's faults, `--trace` and `--losses` are tested by examples alone.

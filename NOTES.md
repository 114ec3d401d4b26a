# Notes

There are no open questions about the spec. README.md explains the words that are used here.

## Rules that must always hold
1. Every block is written once, in sequence, or is named in a loss record. It's never both.
2. A computer's own blocks, its guests and its outstanding promises never exceed its memory.
3. A computer discards nothing while its memory has an empty slot. It never discards an event block while it has a calibration block, whatever their priorities, or any block while it keeps one of the same kind with a lower priority. That counts the new block and all those in its memory, whoever owns them.
4. Lost, late and repeated messages never make the computers drop every copy of a block between them, so two holders never both let go, each relying on the other. This doesn't cover discards: faults can hold up a loan until a memory overflows, and two full holders may each discard a block that they share.
5. A block is never given up while a computer that answers has a copy, however many hops away that is. This rule stops at `patience`: if an owner calls for that many ticks and no answer gets through, it gives up the blocks on that computer as stranded, even if the only fault was in the messages.
6. Every loan ends: once the bursts and faults are over, all memory is free again.
7. The report names exactly the blocks that were lost, and the same scenario and seed always give the same report.
8. No message is sent from one group to another, and an owner never waits for a computer outside its group. So with no `faults` line, a group's blocks have the same fates, routes and waits, and its computers the same peak memory, as when that group is run alone.
9. With no cuts or faults, a single crash of any computer costs a `copies=2` computer no event that was recorded more than four round trips before it. This supposes that replies come within `round_trip`, that its reserve holds all that it records in four round trips, counting the ticks at both ends, that the rest of its memory holds what its disk writes in two, and that it has two or more neighbors, every one of which always has room to lend.
10. If all lines have the same priority, every block's fate is what it would be with none.
11. An outage for good never keeps a run from ending soon.
12. With no faults and a neighbor with room, a lone burst loses nothing, however many other neighbors there are. This supposes that the memory holds all that's recorded in two round trips, and all that the disk writes in as long.
13. Settled blocks that an outage left behind never keep a new burst out of a lender, whether they're in its memory or are being offered to it as second copies. Making the room can take a round trip.

## Other rules
### Recording and discarding
- Each computer's blocks are numbered from 0 by the detector, which goes on numbering while the computer is down. Sources that fire in the same tick are numbered in the order of their lines.
- A block that the disk takes in the tick when it arrives needs no memory.
- When rule 3 leaves a tie, a new calibration block goes before an old one, and an old event block goes before a new one. An owner doesn't count on the other copy of a block that it has called for.

### Lending
- In a burst, a computer tries to keep free what would pile up in two round trips at that pace, if that's more than its reserve. With blocks parked, it also allows for the first that it will fetch. It goes by the fastest tick of the last round trip. It can't foresee a rise in the pace, so its reserve has to absorb that.
- A lender doesn't lend the room that it's trying to keep free, so a borrower may have to discard while a neighbor has empty slots. But it promises that room for parking in place of second copies that are giving way.
- A lender may take back promised room that's still empty, rather than discard a block. It doesn't tell the borrower, which may then lose blocks, even events, while the lender uses that room for calibration blocks.
- Turning away a block that another computer sent isn't a discard, since the sender is still responsible for it.
- A lost receipt leaves an extra copy of a block. It takes up memory until the owner's call covers it, or with `copies=2` until the block is settled. A block is lost only if every copy is.

### Calling
- Any two computers of a group can exchange messages directly, of any size, even if those between them are down. An owner calls the others in the order that they were declared.
- An owner's patience runs from its first unanswered call to that computer. It starts afresh when the owner restarts, and when it parks a block after every one that it parked before has been settled. With `copies=2`, a call that wants no block doesn't start it while any are parked or copied.
- An owner can't tell a crash from a cut, and its disk is idle while it waits.
- Once none of its blocks are parked, an owner calls a silent computer less and less often, so settled blocks can stay there long after an outage. It calls at once when it needs room while blocks of its own are waiting, or when that computer reminds it, which takes a round trip.

### Crashes, faults and timing
- A small journal on the disk survives a crash: the ledger, the numbers of the blocks that were sent off, and how far each owner has called. Writing it, or a loss record, takes none of the disk's time.
- A crash takes effect at the start of its tick. A computer is down until the last of its overlapping crashes ends.
- Every crash ends. A long one stands for a computer that's gone for good. Only an owner writes its loss records, so until it's back, none are written and its parked blocks keep their lenders' room.
- Faults and cuts apply to a message at the tick when it's sent. Where periods of faults overlap, each gets its chance to drop or repeat it, and the longest delay applies.
- A later `timing` line replaces just the values that it gives, for the whole run.

### The report
- In "Lost blocks", an owner's entries are in the order of their first blocks. A lost block that's still in some memory is reported as stranded there. Any other is reported with the last mishap to one of its copies.
- A block is counted once, with the route of the copy that was written. Each copy counts in peak memory and in the table of waits.
- In the table of waits, every stay ends when its block is settled, even if a spare copy stays on.
- Peak memory is measured at the end of each tick.
- The count of dropped messages includes cuts, but not messages that reach a computer while it's down.

### With `copies=2`
- An event block keeps its two copies even after it's been fetched, and the owner keeps its own unless it needs the room. A block that's written within four round trips needs no second copy.
- A block that has one copy for lack of room gets its second once a neighbor of its holder has room.
- A lender that hears nothing from a block's owner asks for that room less and less often. A neighbor that heard it offers room as soon as it has any, but one that was down or cut off may not be asked for a while.
- An owner that has lost patience with a neighbor promises it no room for second copies until it answers a call. It calls as soon as that neighbor asks for any.
- Second copies yield to a computer's own burst, and to blocks that need parking, and so do promises of room for them. An owner's own copies yield to another's parking only as far as it took copies back because it had room.
- A lender doesn't wait a round trip for room to move its copies to, once guests have taken half of the room that it's trying to keep free.
- A copy gives way only on the other holder's receipt, or on its owner's call that doesn't want it. If both holders try at once, the owner lets go, or else the one that was declared first.
- An owner with two or more neighbors keeps fetched blocks out of its reserve, so its disk can be idle for a tick when an answer is lost. It stops, until it next restarts, once a neighbor reminds it for lack of room, or once it records more than its reserve in 4 × `round_trip` ticks in a row. That's one tick fewer than rule 9 counts.
- The owner writes whichever copy it gets first, and doesn't wait for a silent computer when another has the block. After its own crash, it fetches the copies of what it held.

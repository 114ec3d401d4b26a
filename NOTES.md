# Notes

## Open questions
1. Is it soon enough for settled blocks to give way within a round trip (rule 17)? A lender can't know that its guests are settled until their owner answers, and calling in every tick would break rule 15. So a burst whose reserve is under what it records in two round trips and a tick can lose about a tick's blocks meanwhile. We left that, since asking for room a tick sooner would change the old cases.
2. Do the "four round trips" that a reserve has to hold (rule 10) count the ticks at both ends? We took it that they do, as REVIEWS.md does: nine ticks for a round trip of 2. With one tick fewer, a lender's crash just as a pulse is sent to it can leave the next pulse short of room. If that has the higher priority, it can displace an old event's last copy.

## Rules that must always hold
1. Every block is written once, in sequence, or is named in a loss record. It's never both.
2. A computer's own blocks, the blocks that it holds for others and its outstanding promises never exceed its memory.
3. Calibration goes before events, whatever their priorities: an event block is never discarded while that computer has a calibration block, whoever owns it.
4. Nothing is discarded while that computer's memory has an empty slot.
5. Lost, late and repeated messages never make the computers drop every copy of a block between them, and a block is never given up while a computer that answers has a copy, however many hops away that is. This rule stops at `patience`: if an owner calls for that many ticks and no answer gets through, it gives up the blocks on that computer as stranded, even if the only fault was in the messages. Nor does it cover a block that's discarded because faults held up a loan.
6. Every loan ends: once the bursts and faults are over, all memory is free again.
7. The report names exactly the blocks that were lost, and the same scenario always gives the same report.
8. No message is sent from one group to another, and an owner never waits for a computer outside its group. So with no `faults` line, a group's blocks have the same fates, routes and waits, and its computers the same peak memory, as when that group is run alone.
9. In a scenario that's all one group, grouping changes nothing in the report or the trace, for any seed: an owner calls every other computer, in the order that they were declared.
10. With no cuts or faults, a single crash of any computer costs a `copies=2` computer no event that was recorded more than four round trips before it. This supposes that replies come within `round_trip`, that its reserve holds all that it records in four round trips, that the rest of its memory holds what its disk writes in two, and that it has two or more neighbors, every one of which always has room to lend.
11. Two computers never both give up their copies of a block, each relying on the other, whatever happens to their messages. This covers giving way, and not discards: two full holders may each discard a block that they share.
12. In a scenario without `copies=2`, second copies change nothing in the report or the trace, for any seed.
13. A computer never discards a burst's block while it keeps one from a burst of lower priority.
14. If all lines have the same priority, every block's fate is what it would be with none. With no priority above 0, priorities change nothing in the report or the trace, for any seed.
15. An outage for good never keeps a run from ending soon.
16. With no faults and a neighbor with room, a lone burst loses nothing, however many other neighbors there are. This supposes that the memory holds all that's recorded in two round trips, and all that the disk writes in as long.
17. Settled blocks that an outage left behind never keep a new burst out of a lender, whether they're in its memory or are being offered to it as second copies. Making the room can take a round trip.

## Other rules
- A block has its line's priority, from 0 to 9, wherever it goes. Priority decides only what's discarded, and not numbering, writing, parking, lending or copying.
- A full computer discards a calibration block if it has one, and otherwise an event block, counting the new block too. Of that kind, one of the lowest priority goes, whoever owns it, and even if a higher one has been sent off or has a second copy.
- Ties go in the order that holds without priorities, passing over the higher blocks. So a new calibration block loses a tie, and a new event block wins one.
- In "Lost blocks", each priority has its own entries, for every cause. An owner's entries are in the order of their first blocks.
- Each computer's blocks are numbered from 0 by the detector, which goes on numbering while the computer is down. Sources that fire in the same tick are numbered in the order of their lines.
- A small journal on the disk survives a crash: the ledger, the numbers of the blocks that were sent off, and how far each owner has called. Writing it, or a loss record, takes none of the disk's time.
- Any two computers of a group can exchange messages directly, of any size, even if those between them are down. Only neighbors are asked for room.
- A block that the disk takes in the tick when it arrives needs no memory.
- Turning away a block that another computer sent isn't a discard, since the sender is still responsible for it.
- A lost receipt leaves an extra copy of a block. It takes up memory until the owner's call covers it, or with `copies=2` until the block is settled. A block is lost only if every copy is.
- An owner gives up on a silent computer of its group after `patience` ticks, and records the loss even though the block may still exist. It can't tell a crash from a cut, and its disk is idle while it waits.
- An owner's patience runs from its first unanswered call to that computer. It starts afresh when the owner restarts, and when it parks a block after every one that it parked before has been settled. With `copies=2`, a call that wants no block doesn't start it while any are parked or copied.
- Once none of its blocks are parked, an owner calls a silent computer less and less often, so settled blocks can stay there long after an outage. It calls at once when it needs room while blocks of its own are waiting, or when that computer reminds it, which takes a round trip.
- A lost block that's still in some memory is reported as stranded there. Any other is reported with the last mishap to one of its copies.
- In the table of waits, every stay ends when its block is settled, even if a spare copy stays on.
- Peak memory is measured at the end of each tick.
- In a burst, a computer tries to keep free what would pile up in two round trips at that pace, if that's more than its reserve. With blocks parked, it also allows for the first that it will fetch. It goes by the fastest tick of the last round trip. It can't foresee a rise in the pace, so its reserve has to absorb that.
- A lender doesn't lend the room that it's trying to keep free, so a borrower may have to discard while a neighbor has empty slots. But it promises that room for parking in place of second copies that are giving way.
- A lender may take back promised room that's still empty, rather than discard a block. It doesn't tell the borrower, which may then lose blocks, even events, while the lender uses that room for calibration blocks.
- Every crash ends. A long one stands for a computer that's gone for good. Only an owner writes its loss records, so until it's back, none are written and its parked blocks keep their lenders' room.
- A crash takes effect at the start of its tick. A computer is down until the last of its overlapping crashes ends.
- Faults and cuts apply to a message at the tick when it's sent. Where periods of faults overlap, each gets its chance to drop or repeat it, and the longest delay applies. The report's count of dropped messages includes cuts, but not messages that reach a computer while it's down.
- A later `timing` line replaces just the values that it gives, for the whole run.

## Other rules, with `copies=2`
- Whenever room allows, each of that computer's waiting event blocks is kept on two computers until it's settled, even after it's been fetched. Calibration blocks get no second copy, and one that's written within four round trips needs none. Copying never holds up the disk.
- An owner with two or more neighbors doesn't store fetched blocks in its reserve, so long as, since it last started, that has held all that it recorded in any four round trips, and no neighbor has reminded it for lack of room. They wait with their lenders instead, so its disk can be idle for a tick when an answer is lost.
- The owner keeps its own copy unless it needs the room. A lender copies a guest onward, to its own neighbors, if the owner can't.
- A computer that needs its room back moves its copy to a neighbor that has room and lacks the block, if there's time. Otherwise the block goes down to one copy, which isn't a discard.
- There's time to move a copy if a neighbor promises room within a round trip. A lender doesn't wait for that once guests have taken half of the room that it's trying to keep free.
- A copy gives way only on the other holder's receipt, or on its owner's call that doesn't want it. If both holders try at once, the owner lets go, or else the one that was declared first.
- Second copies yield to a computer's own burst, and to blocks that need parking, and so do promises of room for them. An owner's own copies yield to another's parking only as far as it took copies back because it had room.
- If a copy can't safely be given up in time, calibration is still discarded first. Then, of the events of the lowest priority, one that's thought to have another copy goes before one that isn't. An owner doesn't count on the other copy of a block that it has called for.
- A block that has one copy for lack of room gets its second once a neighbor of its holder has room. A copy that a crash wiped needn't be replaced.
- A block that its owner has called for gets no new copy, since a computer that has answered a call never accepts that block afterward.
- A lender that hears nothing from a block's owner asks for that room less and less often. A neighbor that heard it offers room as soon as it has any, but one that was down or cut off may not be asked for a while.
- An owner that has lost patience with a neighbor promises it no room for second copies until it answers a call. It calls as soon as that neighbor asks for any.
- The owner writes whichever copy it gets first, and doesn't wait for a silent computer when another has the block. After its own crash, it fetches the copies of what it held.
- The report counts a block once, and gives the route of the copy that was written. Each copy counts in peak memory and in the table of waits.

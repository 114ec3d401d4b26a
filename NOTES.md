# Notes

## Open questions
- **Can a computer stay down for good?** Here every crash ends, however long it lasts, because only a block's owner writes its loss record.
- **May a lender take back room that it has promised?** Here it may, while the room is still empty, rather than discard a block. The borrower keeps each block until it hears that the block was stored, so that loses nothing.
- **Does "calibration goes first" cover other computers' blocks?** Here it covers every block on the node, so a lender discards its own calibration block before a neighbor's event block.
- **How long should an owner wait for a computer that doesn't answer?** It can't tell a crash from a cut cable, and its disk is idle while it waits. Here it waits for `patience` ticks and then records the loss, even though the block may still exist.

## Rules that must always hold
1. Every block is written once, in sequence, or is named in a loss record. It's never both.
2. A computer's own blocks, the blocks that it holds for others and its outstanding promises never exceed its memory.
3. An event block is never discarded while that computer has a calibration block.
4. Nothing is discarded while that computer's memory has an empty slot.
5. Lost, late and repeated messages never destroy a block, and a block is never given up while a computer that answers has a copy.
6. Every loan ends: once the bursts and faults are over, all memory is free again.
7. The report names exactly the blocks that were lost, and the same scenario always gives the same report.

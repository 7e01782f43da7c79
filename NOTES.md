# Notes

## Open questions
- **Should `static` and `aware` move data that isn't cold?** SPEC.md doesn't define the policies. These two move the least worn block's data onto a worn block, however much of it has gone stale. When writes are spread evenly, that wears the weak blocks faster. With `--hot-writes 20 --variation 80 --pages-per-block 64`, `aware` loses its first block after 16.4 million writes, and `greedy` after 18.8 million. Moving only full blocks helps on such a workload, but halves what both achieve on the default one. A policy that tracks the age of data might do well on both.
- **Should a drive keep more blocks free, so as to outlast a run of losses?** It can wear out with spare blocks left, and then the table may have no tenth loss. With `--spare 0.5`, `aware` wears out after losing 9 of its 11. A larger reserve should put that off, at the cost of more write amplification.
- **Is the wafer one drive, or is each die its own?** SPEC.md has one write stream, and one first and tenth loss for each policy. So all the blocks of all the dies are one drive.
- **At what moment is remaining life drawn?** SPEC.md doesn't say. Each policy is drawn when it loses its tenth block, which shows the life that it left unused. A stream of a fixed length draws them all at the same write.

## Rules that must always hold
1. A block is retired exactly when its erase count reaches its limit.
2. A retired block is never erased again.
3. Every block's limit lies between the configured minimum and maximum.
4. A block of better quality never has a lower limit.
5. At every moment, each logical page lives in exactly one live block.
6. The comparison is fair: every policy gets the same blocks and the same writes, and the same options give the same results.
7. The table and the maps show what happened in the replay.

## Other rules
- Only whole dies are made. The grid is centered on a die or between two, along each axis, whichever fits the most.
- A block's limit is rounded toward the nominal one, so a very low endurance shows little variation. A die's mean limit is rounded down.
- The default minimum limit, half the nominal one, is rounded up. The default maximum, twice the nominal one, stops at a billion.
- Blocks are numbered across the dies: the first block of every die, then the second, and so on. The lowest number breaks any tie that's left.
- The drive starts unworn and full. The logical pages fill the lowest blocks, hot pages first, and that costs no writes or erases.
- The host's writes and the pages that garbage collection moves go to separate open blocks. Each opens the least worn free block.
- When the host needs a block, the drive collects garbage until more than its reserve is free, or nothing more can be collected. The reserve is a quarter of the live spare blocks, and at least two.
- It collects the closed block with the fewest valid pages, and of those the least worn, if that block isn't full of valid pages and they fit elsewhere.
- The drive is worn out when the host needs a block and garbage collection can't leave two free. Its pages can still be read. Several losses in a row can cause that while spare blocks remain.
- Under `static` and `aware`, a block that was just collected takes over the data of the least worn closed block (of those, the one with the most valid pages), if that has any and their wear differs by more than the gap. It's then closed, full or not, and the other is erased.
- A loss is dated by the number of host writes that were finished before it. One write can lose several blocks, so a replay that stops at the tenth loss may have retired more.
- The numbers of data blocks and of hot pages are rounded down. A drive with no data block or fewer than three spare ones is refused, and so are writes for hot or cold pages when there are none.
- A retired block that's under 16 pixels wide or high also gets a red mark of 3 pixels, over any label or outline. When there are many, the marks shrink to cover about 1% of the wafer.
- The table is printed before the maps are saved. If it can't be, as into a closed pipe, no map is saved.
- A map replaces a file of the same name. Other files in the folder are left alone, including maps of policies that this run didn't compare.
- Lengths and the percentages of blocks, pages and writes have up to two decimal places. So that the arithmetic is exact, a length is at most 10,000 mm, an endurance at most a billion, and a wafer has at most 4,294,967,295 pages.

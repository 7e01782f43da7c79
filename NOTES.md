# Notes

## Open questions
None.

## Rules that must always hold
1. A block is retired exactly when its erase count reaches its limit.
2. A retired block is never erased again.
3. Every block's limit lies between the configured minimum and maximum.
4. A block of better quality never has a lower limit.
5. At every moment, each logical page lives in exactly one live block.
6. The comparison is fair: every policy gets the same blocks and the same writes, and the same options give the same results.
7. The table and the maps show what happened in the replay.
8. Two host writes go to the same logical page exactly when they touch the same page of the trace.
9. Every policy gets the trace's page writes in order, pass after pass, with none dropped or added.
10. Every policy starts from the same used drive.
11. `--initial-erases` never changes a block's limit.
12. `first loss` and `tenth loss` count only blocks that were live when the replay began, and `retired` is those that started retired plus those that the replay lost.
13. A trace is never replayed with a write hidden by a line ending: it's refused, or every write in it is used.

## Other rules
- Each policy is drawn as it is when it stops.
- Only whole dies are made. The grid is centered on a die or between two, along each axis, whichever fits the most.
- A block's limit is rounded toward the nominal one, so a very low endurance shows little variation. A die's mean limit is rounded down.
- The default minimum limit, half the nominal one, is rounded up. The default maximum, twice the nominal one, stops at a billion.
- Blocks are numbered across the dies: the first block of every die, then the second, and so on. The lowest number breaks any tie that's left.
- The drive starts full. The logical pages fill the lowest live blocks, hot pages first, and that costs no writes or erases.
- Each block starts with `--initial-erases` erases, or retired at its limit if that's no higher. Those that start retired come out of the spare blocks, so the number of logical pages stays the same. The drive may then start with fewer than three live spare blocks, or none.
- The host's writes and the pages that garbage collection moves go to separate open blocks. Each opens the least worn free block.
- When the host needs a block, the drive collects garbage until more than its reserve is free, or nothing more can be collected. The reserve is a quarter of the live spare blocks, and at least two.
- It collects the closed block with the fewest valid pages, and of those the least worn, if that block isn't full of valid pages and they fit elsewhere.
- The drive is worn out when the host needs a block and garbage collection can't leave two free. Its pages can still be read. Several losses in a row can cause that while spare blocks remain.
- Under `static` and `aware`, a block that was just collected takes over the data of the least worn closed block (of those, the one with the most valid pages), if that has any and their wear differs by more than the gap. It's then closed, full or not, and the other is erased.
- A loss is dated by the number of host writes that were finished before it. One write can lose several blocks, so a replay that stops at the tenth loss may have retired more.
- The numbers of data blocks and of hot pages are rounded down. A drive with no data block or fewer than three spare ones is refused, and so, without a trace, are writes for hot or cold pages when there are none.
- A trace's line has exactly three fields. Only spaces may stand around them or before a `#`, so a tab there is malformed, but a line of any white space is blank. A comment may hold any bytes but a CR that isn't part of a CRLF ending, even at the very end of the file. A number may have leading zeros, and a UTF-8 byte-order mark at the start of the file is skipped.
- The limit of 10^15 is on the offset and on the length, and not on their sum.
- The distinct pages that a trace writes become the lowest logical pages, in order of address, with no gaps. The whole trace is read and has to fit the drive, however few writes `--writes` asks for.
- A replay of a trace begins again after the last line, and may stop within a line. Its passes are rounded down to two places.
- A retired block that's under 16 pixels wide or high also gets a red mark of 3 pixels, over any label or outline. When there are many, the marks shrink to cover about 1% of the wafer.
- With initial erases, the comparison describes the wafer and the workload on two lines, where it otherwise joins them in one.
- In every picture, the lines on the wafer and the workload are whole, and clear of the wafer and of other text. A picture grows to the right if a line under its title needs the room.
- The table is printed before the maps are saved. If it can't be, as into a closed pipe, no map is saved.
- A map replaces a file of the same name. Other files in the folder are left alone, including maps of policies that this run didn't compare.
- Lengths and the percentages of blocks, pages and writes have up to two decimal places. So that the arithmetic is exact, a length is at most 10,000 mm, an endurance at most a billion, and a wafer has at most 4,294,967,295 pages.

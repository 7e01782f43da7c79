# Notes

## Rules that must always hold
1. A block is retired exactly when its erase count reaches its limit, and it's never erased after that.
2. Every block's limit lies between the configured minimum and maximum, and a block of better quality never has a lower one.
3. `--initial-erases` never changes a block's limit.
4. At every moment, each logical page lives in exactly one live block.
5. The comparison is fair: every policy starts from the same drive, new or used, and gets the same writes. The same options give the same results.
6. The table and the maps show what happened in the replay. `first loss` and `tenth loss` count only blocks that were live when it began, and `retired` is those that started retired plus those that it lost.
7. A trace is either refused, or every policy gets its page writes in order, pass after pass, with none dropped, added or hidden by a line ending.
8. Two host writes go to the same logical page exactly when they touch the same page of the trace.

## Other rules
### The wafer
- Only whole dies are made. The grid is centered on a die or between two, along each axis, whichever fits the most.
- A block's limit is rounded toward the nominal one, so a very low endurance shows little variation.
- The default minimum limit is rounded up, and the default maximum stops at a billion.
- Lengths and the percentages of blocks, pages and writes have up to two decimal places. So that the arithmetic is exact, a length is at most 10,000 mm, an endurance at most a billion, and a wafer has at most 4,294,967,295 pages.

### The drive
- Blocks are numbered across the dies: the first block of every die, then the second, and so on. The lowest number breaks any tie that's left.
- The numbers of data blocks and of hot pages are rounded down. A drive with no data block or fewer than three spare ones is refused, and so, without a trace, are writes for hot or cold pages when there are none.
- The logical pages start in the lowest live blocks, hot pages first, and that costs no writes or erases.
- Blocks that start retired come out of the spare ones, and not out of the logical pages. So a used drive may start with fewer than three live spare blocks, or none.
- The host's writes and the pages that garbage collection moves go to separate open blocks. Each opens the least worn free block.
- When the host needs a block, the drive collects garbage until more than its reserve is free, or nothing more can be collected. The reserve is a quarter of the live spare blocks, and at least two.
- It collects the closed block with the fewest valid pages, and of those the least worn, if that block isn't full of valid pages and they fit elsewhere.
- Under `static` and `aware`, a block that was just collected takes over the data of the least worn closed block (of those, the one with the most valid pages), if that has any and their wear differs by more than the gap. It's then closed, full or not, and the other is erased.
- One write can lose several blocks, so a replay that stops at the tenth loss may have lost more.
- The drive is worn out when the host needs a block and garbage collection can't leave two free. Its pages can still be read. Several losses in a row can cause that while spare blocks remain.

### A trace
- A line has exactly three fields. Only spaces may stand around them or before a `#`, so a tab there is malformed, but a line of any white space is blank.
- A comment may hold any bytes but a CR that isn't part of a CRLF ending, even at the very end of the file.
- A number may have leading zeros, and a UTF-8 byte-order mark at the start of the file is skipped.
- The whole trace is read and has to fit the drive, however few writes `--writes` asks for. A replay may stop within a line.

### The pictures
- Each policy is drawn as it is when it stops. In the map of limits, a die's mean is rounded down.
- A retired block that's under 16 pixels wide or high also gets a red mark of 3 pixels, over any label or outline. When there are many, the marks shrink to cover about 1% of the wafer.
- With initial erases, the comparison describes the wafer and the workload on two lines, where it otherwise joins them in one.
- In every picture, the lines on the wafer and the workload are whole, and clear of the wafer and of other text. A picture grows to the right if a line under its title needs the room.
- The table is printed before the maps are saved. If it can't be, as into a closed pipe, no map is saved.

# Reviews

## 2027-01-07, of b9dd30b
**No bug found.**

### What was tried
- 826 random wafers and traces, new and used, against a separate model written from NOTES.md, with the dies counted by brute force. Every policy's row and tooltips agreed. The model took its limits from limits.svg, and the order in which a block's pages move from the project's own model.
- 1,500 random drives with hot and cold pages, and the edges of the options. None panicked. README.md's three tables came out as printed there.
- Traces with odd line endings, byte-order marks, NULs and numbers past 64 bits, of a million lines, and through a link, a slow pipe and the program's own output.
- An `--out` that's a file or a link, or holds a link or the trace. A full and a closed standard output, and four runs saving to one folder at once.
- Up to 434,511 dies, 200,000 blocks on a die and 6.7 million logical pages. The slowest took 15 s, and the two whose memory was measured were within README.md's figures.
- Three sets of pictures in Chromium, with long numbers and used drives. No text was cut off or overlapped.

### For the owner to decide
README.md or NOTES.md describes each of these, but they could hurt a user.

1. **Blocks that the bench retires use up the ten losses** (NOTES.md's open question). On the default wafer:

   | `--initial-erases` | What happens |
   |-|-|
   | 653 | No block starts retired. The tenth loss is at 437,584 writes under `static`, and 4,331,664 under `aware`. |
   | 654 to 675 | Every policy's first loss is 0. At 675 the tenth is at 32,608 and 46,704, so `aware`'s tenfold lead has all but gone. |
   | 676 to 837 | Every policy stops at 0 writes, with the same row, and the exit code is 0. |
   | 838 to 999 | It's refused, though the ticket allows any N below 1,000. |

   Those drives can still be compared: with `--initial-erases 800 --writes 1000000`, `aware` takes every write, and the others wear out before 200,000. Should the first and the tenth loss count only the replay's own? The output doesn't say how many blocks started retired, either.

2. **An earlier run's maps stay beside the new ones.** Run `--out maps`, and then `--out maps --initial-erases 300 -p aware`. greedy.svg, dynamic.svg and static.svg are still those of the unworn drive, with no warning. A policy's own map names neither the initial erases nor the workload, so it doesn't show that it's from another run. Should it, or should such maps be removed?

A drive can also wear out before its tenth loss with many spare blocks left: 19 of 28 under `static`, with `--blocks-per-die 16 --pages-per-block 64 --endurance 5 --spare 3 --wafer-seed 33 --initial-erases 3`. The trace's ticket settled that the reserve stays, so that isn't asked again.

## 2027-01-07, of 61a8490
**No bug found.** This review looked where the one above didn't. That one's two questions are still open.

### What was tried
- The maps of 792 random drives, new and used, read back block by block. Each die is inside the rim, and its blocks fill it with no overlap. The limits and the erases that the colors stand for agree with the labels, the tooltips and the table, and the comparison has the same colors and rows. The erases also account for the pages that were written.
- The same drives, with one thing changed. A policy alone on one core gives the same row and map. `--writes` set to a loss's date stops just before that loss. A trace gives the same replay when it's given twice over, moved up by 400 TB, or cut into single pages.
- Workloads with a known answer. A trace that writes the whole drive in order has a write amp of 1.00, and `dynamic` loses its first block after about 654 erases of every block. One more byte is refused.
- Odd spellings of numbers and policies, repeated options, and seeds up to 2^64 - 1. An endurance of 1 and of a billion, gaps of 0 and 100, spares from 0.15% to 90%, 200,000 pages in a block, and dies 0.01 mm wide.
- Traces in UTF-16, with CR alone for an ending, with offsets in large powers of two, of 30 million lines, and replaced while they were read. Each run saw one whole version.
- 28 spellings of `--out`, with `.`, `..`, links and bytes that aren't UTF-8. Runs that were interrupted, killed, or over a limit on file size. No map was left half written.
- 10,064 blocks of 64 pages at 1,000 erases took two minutes, in line with README.md. Two more comparisons looked right in Chromium, one with 92,800 blocks and one with long, thin dies.

### For the owner to decide
Both are small, and neither breaks a rule.

1. **A comment can hide writes that end in CR alone.** NOTES.md lets a comment hold any bytes, so `W,0,4096\n# h\rW,4096,4096\rW,8192,4096\r` replays one write of the three, with no warning. It takes a file with mixed endings, since one with only CRs is refused. Should a CR inside a comment be refused too?
2. **README.md's memory figures leave out the trace.** With four policies, it takes about 90 bytes a line. On the default wafer, which needs 17 MB, a trace of 30 million lines (600 MB) took 2.7 GB, even with `--writes 1000`. Should README.md say so?

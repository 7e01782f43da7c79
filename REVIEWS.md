# Reviews

## 2027-01-07, of b9dd30b
**No bug found.**

### What was tried
- 826 random wafers and traces, new and used, against a separate model written from NOTES.md, with the dies counted by brute force. Every policy's row and tooltips agreed. The model took its limits from limits.svg, and the order in which a block's pages move from the project's own model.
- 1,500 random drives with hot and cold pages, and the edges of the options. None panicked. README.md's three tables came out as printed there.
- Traces with odd line endings, byte-order marks, NULs and numbers past 64 bits, of a million lines, and through a link, a slow pipe and the program's own output.
- An `--out` that's a file or a link, or holds a link or the trace. A full and a closed standard output, and four runs saving to one folder at once.
- Up to 434,511 dies, 200,000 blocks on a die and 6.7 million logical pages. The slowest took 15 s, and the two whose memory was measured were within README.md's figures.
- Three sets of pictures in Chromium, with long numbers and used drives. No text was cut off or overlapped.

### For the owner to decide
README.md or NOTES.md describes each of these, but they could hurt a user.

1. **Blocks that the bench retires use up the ten losses** (NOTES.md's open question). On the default wafer:

   | `--initial-erases` | What happens |
   |-|-|
   | 653 | No block starts retired. The tenth loss is at 437,584 writes under `static`, and 4,331,664 under `aware`. |
   | 654 to 675 | Every policy's first loss is 0. At 675 the tenth is at 32,608 and 46,704, so `aware`'s tenfold lead has all but gone. |
   | 676 to 837 | Every policy stops at 0 writes, with the same row, and the exit code is 0. |
   | 838 to 999 | It's refused, though the ticket allows any N below 1,000. |

   Those drives can still be compared: with `--initial-erases 800 --writes 1000000`, `aware` takes every write, and the others wear out before 200,000. Should the first and the tenth loss count only the replay's own? The output doesn't say how many blocks started retired, either.

2. **An earlier run's maps stay beside the new ones.** Run `--out maps`, and then `--out maps --initial-erases 300 -p aware`. greedy.svg, dynamic.svg and static.svg are still those of the unworn drive, with no warning. A policy's own map names neither the initial erases nor the workload, so it doesn't show that it's from another run. Should it, or should such maps be removed?

A drive can also wear out before its tenth loss with many spare blocks left: 19 of 28 under `static`, with `--blocks-per-die 16 --pages-per-block 64 --endurance 5 --spare 3 --wafer-seed 33 --initial-erases 3`. The trace's ticket settled that the reserve stays, so that isn't asked again.

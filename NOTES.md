# Notes

## Open questions
- **Is the wafer one drive, or is each die its own?** SPEC.md has one write stream, and one first and tenth loss for each policy. So all the blocks of all the dies are one drive.
- **At what moment is remaining life drawn?** SPEC.md doesn't say. Each policy is drawn when it loses its tenth block, which shows the life that it left unused. A stream of a fixed length draws them all at the same write.

## Rules that must always hold
1. A block is retired exactly when its erase count reaches its limit.
2. A retired block is never erased again.
3. Every block's limit lies between the configured minimum and maximum.
4. A block of better quality never has a lower limit.
5. At every moment, each logical page lives in exactly one live block.
6. The comparison is fair: every policy gets the same blocks and the same writes, and the same options give the same results.
7. The table and the maps show what happened in the replay.

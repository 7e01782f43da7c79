#!/bin/sh
# Runs the built program, $PROGRAM, on its default wafer. It starts in an empty folder.
set -eu

"$PROGRAM" > table
grep -q '^57 dies, 2,052 blocks' table

# Each policy loses its first block later than the one before it.
tail -n 4 table | tr -d , | awk '$2 <= previous { exit 1 } { previous = $2 }'

# The policies run on several cores, which mustn't change the results.
"$PROGRAM" > again
cmp table again

code=0
"$PROGRAM" --wafer 10 2> err || code=$?
[ "$code" = 2 ]
grep -q 'no whole die fits' err

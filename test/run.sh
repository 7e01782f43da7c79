#!/bin/sh
# Runs the built program, $PROGRAM, on its default wafer. It starts in an empty folder.
set -eu

"$PROGRAM" --out maps --endurance 200 > table
grep -q '^57 dies, 2,052 blocks' table

# Each policy loses its first block later than the one before it.
tail -n 4 table | tr -d , | awk '$2 <= previous { exit 1 } { previous = $2 }'

# Every map is well-formed XML.
python3 -c 'import sys, xml.dom.minidom as dom; [dom.parse(name) for name in sys.argv[1:]]' maps/*.svg

# The policies run on several cores, which mustn't change the results.
"$PROGRAM" --out maps-again --endurance 200 > table-again
cmp table table-again
diff -r maps maps-again

code=0
"$PROGRAM" --out maps --wafer 10 2> err || code=$?
[ "$code" = 2 ]
grep -q 'no whole die fits' err

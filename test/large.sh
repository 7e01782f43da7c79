#!/bin/sh
# Runs the built program, $PROGRAM, on a full 300 mm wafer, and on the largest numbers it accepts.
# slow/full_wafer.sh runs it with many more blocks and pages.
set -eu

blocks=${BLOCKS_PER_DIE:-16}
pages=${PAGES_PER_BLOCK:-4}

"$PROGRAM" --out maps --wafer 300 --die-width 10 --die-height 10 --blocks-per-die "$blocks" \
  --pages-per-block "$pages" --endurance 10 > table
tr -d , < table | grep -q "^621 dies $((621 * blocks)) blocks"
[ "$(grep -c 'tenth loss$' table)" = 4 ]

# For each block that the table says was retired, the map has a red block and a red mark over it.
# It has one more red square in its legend.
for policy in greedy dynamic static aware; do
  retired=$(awk -v policy="$policy" '$1 == policy { print $5 }' table)
  [ "$(grep -c 'fill="#ff3b30"' "maps/$policy.svg")" = $((2 * retired + 1)) ]
done

"$PROGRAM" --out maps --wafer 10000 --die-width 1000 --die-height 1000 --endurance 1000000000 \
  --min-endurance 1 --variation 100 --wear-gap 0 --writes 500000 > table
[ "$(grep -c 'end of stream$' table)" = 4 ]

# The most initial erases. They retire every block that's weaker than the nominal one.
"$PROGRAM" --out maps --wafer 300 --die-width 10 --die-height 10 --blocks-per-die "$blocks" \
  --pages-per-block "$pages" --endurance 1000000000 --initial-erases 999999999 --spare 80 \
  --writes 1000 > table
retired=$(awk '$1 == "greedy" { print $5 }' table)
grep -q "to 1,000,000,000, starting at 999,999,999 erases with $retired blocks retired$" table
[ "$(grep -c "^[a-z]*  *-  *-  *1,000  *$retired .*end of stream$" table)" = 4 ]

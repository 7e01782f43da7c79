#!/bin/sh
# Runs the built program, $PROGRAM, on traces of a million lines. It starts in an empty folder.
set -eu

# Writes of two pages each, in a scattered order, to 10,000 places that are a gigabyte apart.
python3 -c 'for n in range(10**6): print(f"W,{n * 7919 % 10000 * 2**30},8192")' > day.csv
"$PROGRAM" --out maps --trace day.csv --writes 30001 > table
grep -q 'with a trace of 2,000,000 page writes going to 20,000 of them$' table
[ "$(grep -c ' 30,001  *0\.01 .*end of stream$' table)" = 4 ]
python3 -c 'import xml.dom.minidom as dom; dom.parse("maps/comparison.svg")'

# Each line writes the whole drive, which is too many page writes to list. It comes through a pipe.
yes W,0,107544576 | head -n 1000000 | "$PROGRAM" --out maps --trace /dev/stdin --writes 10 > table
grep -q 'with a trace of 26,256,000,000 page writes going to 26,256 of them$' table

# The longest writes and the smallest pages. Their page writes add up to more than 64 bits hold.
python3 -c 'for n in range(10**6): print(f"W,{10**15 - n},{10**15}")' > huge.csv
code=0
"$PROGRAM" --out refused --trace huge.csv --page-size 1 > table 2> err || code=$?
[ "$code" = 2 ]
[ ! -s table ]
[ ! -e refused ]
grep -q '1,000,000,000,999,999 distinct pages.* 26,256 logical pages' err

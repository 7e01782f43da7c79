#!/bin/sh
# Runs test/large.sh with 158,976 blocks and 2 million pages, on the built program, $PROGRAM. Start
# it in an empty folder. It needs an optimized build, since a development build checks all of an
# IdMap each time that a value is added.
set -eu

BLOCKS_PER_DIE=256 PAGES_PER_BLOCK=16 sh "$(dirname "$0")/../test/large.sh"

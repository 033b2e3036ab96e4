#!/bin/sh
# Takes the built program, $PROGRAM, through a small survey. It runs in an empty folder.
set -e

"$PROGRAM" --help | grep -q usage
"$PROGRAM" init survey --seed 7 --capacity 4
test -s survey/manifest

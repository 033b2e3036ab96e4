#!/bin/sh
# Runs a long tow, and one huge picture, through each command of the built program, $PROGRAM.
set -eu

"$PROGRAM" init long --seed 1 --capacity 200
awk 'BEGIN { for (frame = 1; frame <= 1000000; frame++) printf "%d %d 4\nreef", frame, frame % 40 }' |
  "$PROGRAM" record long
"$PROGRAM" report long | grep -q '1000000 seen, 200 kept'
[ "$("$PROGRAM" list long | awk -F , 'NR > 1 { total += $8 } END { print total }')" = 1000000 ]
"$PROGRAM" verify long

"$PROGRAM" init huge --seed 1 --capacity 1
{ echo 1 5 100000000; head -c 100000000 /dev/zero; } | "$PROGRAM" record huge
[ "$(wc -c < huge/pictures/00000001.jpg)" = 100000000 ]
"$PROGRAM" verify huge

"$PROGRAM" init checked --seed 1 --capacity 1
checksum=$(sha256sum < huge/pictures/00000001.jpg | cut -c 1-64)
{ echo 1 5 100000000 "$checksum"; head -c 100000000 /dev/zero; } | "$PROGRAM" record checked
diff -r huge checked

#!/bin/sh
# Runs a long tow, and one huge picture, through each command of the built program, $PROGRAM.
set -eu
. "$(dirname "$0")/helpers.sh"

"$PROGRAM" init long --seed 1 --capacity 200
awk 'BEGIN { for (frame = 1; frame <= 1000000; frame++) printf "%d %d 4\nreef", frame, frame % 40 }' |
  "$PROGRAM" record long
"$PROGRAM" report long | grep -q '1000000 seen, 200 kept'
[ "$("$PROGRAM" list long | awk -F , 'NR > 1 { total += $8 } END { print total }')" = 1000000 ]
"$PROGRAM" verify long

# The same with limits and filling. Half the pictures are in 60 bands, and a few have no depth.
"$PROGRAM" init filled --seed 1 --capacity 200 --band-width 0.5 --min-depth 10 --max-depth 40 --fill
awk 'BEGIN { for (frame = 1; frame <= 1000000; frame++)
  printf "%d %s 4\nreef", frame, frame % 1000 ? frame % 120 / 2 : "?" }' | "$PROGRAM" record filled
"$PROGRAM" report filled > report
grep -q '1000000 seen, 200 kept' report
grep -q '^set aside: 1000 with no depth$' report
[ "$("$PROGRAM" list filled | wc -l)" = 201 ]
"$PROGRAM" verify filled

# Both can be cut to a picture for each band.
"$PROGRAM" resize long --capacity 8
"$PROGRAM" report long | grep -q 'capacity 8: 1000000 seen, 8 kept'
"$PROGRAM" resize filled --capacity 60
[ "$(ls -A filled/pictures | wc -l)" = 60 ]
"$PROGRAM" verify filled

"$PROGRAM" init huge --seed 1 --capacity 1
{ echo 1 5 100000000; head -c 100000000 /dev/zero; } | "$PROGRAM" record huge
[ "$(wc -c < huge/pictures/00000001.jpg)" = 100000000 ]
"$PROGRAM" verify huge

"$PROGRAM" init checked --seed 1 --capacity 1
checksum=$(sha256sum < huge/pictures/00000001.jpg | cut -c 1-64)
{ echo 1 5 100000000 "$checksum"; head -c 100000000 /dev/zero; } | "$PROGRAM" record checked
diff -r huge checked

# It can also replace a file that has its name, which a try that's cut short leaves alone.
"$PROGRAM" init replaced --seed 1 --capacity 1
mkdir replaced/pictures
echo mine > replaced/pictures/00000001.jpg
{ echo 1 5 100000000; head -c 99999999 /dev/zero; } | expect_exit 1 "$PROGRAM" record replaced
[ "$(cat replaced/pictures/00000001.jpg)" = mine ]
{ echo 1 5 100000000; head -c 100000000 /dev/zero; } | "$PROGRAM" record replaced
diff -r huge replaced

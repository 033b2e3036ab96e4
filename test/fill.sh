#!/bin/sh
# Records a six-hour tow with limits and filling on the built program, $PROGRAM, with and without
# real kills, and then resizes it.
set -eu
. "$(dirname "$0")/helpers.sh"

# A picture a second: on deck, down through the shallows, over three bands of reef, and on deck
# again. A few readings are strays, and a few are missing.
awk 'BEGIN {
  stray[5000] = 22; stray[9000] = 27.5; stray[13000] = 30; stray[17000] = 655.35
  for (frame = 1; frame <= 21600; frame++) {
    if (frame <= 600 || frame > 20979) depth = frame % 2 ? -0.1 : 0.1
    else if (frame <= 613) depth = 4
    else if (frame in stray) depth = stray[frame]
    else if (frame % 2200 == 0) depth = "?"
    else depth = 5 + int(frame / 7200) * 5 + frame % 5
    printf "%d %s 5\n%05d", frame, depth, frame
  }
}' > tow

start_filling() { "$PROGRAM" init "$1" --seed 7 --capacity "$2" --min-depth 3 --max-depth 30 --fill; }

start_filling calm 600
"$PROGRAM" record calm < tow
"$PROGRAM" report calm > report
diff - report <<END
seed 7, capacity 600: 21600 seen, 600 kept
depth (m)  seen  kept  each represents
3 to 5       13    13                1
5 to 10    6582   195        33.753846
10 to 15   7195   195        36.897436
15 to 20   6576   195        33.723077
20 to 25      1     1                1
25 to 30      1     1                1
set aside: 1221 shallower than 3 m
set aside: 2 at 30 m or deeper
set aside: 9 with no depth
END

# Each run is killed soon after its hundredth save, and gets the whole tow again.
start_filling killed 600
for _ in $(seq 10); do record_and_kill killed 100; done
[ "$kills" -gt 0 ] || fail "no run was killed"
"$PROGRAM" record killed < tow
diff -r calm killed

# A resize that's killed at any point leaves a whole survey, and ends as if the capacity had always
# been 100.
start_filling small 100
"$PROGRAM" record small < tow
for delay in 0.001 0.002 0.004 0.008 0.016 0.032; do
  expect_exit '0 137' timeout --foreground --preserve-status -s KILL "$delay" \
    "$PROGRAM" resize killed --capacity 100
  "$PROGRAM" verify killed > /dev/null
done
"$PROGRAM" resize killed --capacity 100
diff -r small killed

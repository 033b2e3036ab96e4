#!/bin/sh
# Runs README.md's example, with the example feeder, on the built program, $PROGRAM.
set -eu
. "$(dirname "$0")/helpers.sh"

feed() { "$(dirname "$0")/../examples/feed.sh" < tow.log; }

mkdir camera
for n in $(seq 300); do
  echo "picture $n" > "camera/$n.jpg"
  echo "$((n / 25)).5 camera/$n.jpg"
done > tow.log

"$PROGRAM" init survey --seed 7 --capacity 12 --band-width 5
feed | "$PROGRAM" record survey
"$PROGRAM" report survey > report
diff - report <<END
seed 7, capacity 12: 300 seen, 12 kept
depth (m)  seen  kept  each represents
0 to 5      124     4               31
5 to 10     125     4            31.25
10 to 15     51     4            12.75
END

"$PROGRAM" verify survey > handover
mkdir labelers
"$PROGRAM" list survey > labelers/sample.csv
tail -n +2 labelers/sample.csv | while IFS=, read -r file frame _; do
  cp "survey/pictures/$file" labelers
  cmp "labelers/$file" "camera/$frame.jpg"
done
head -n 3 labelers/sample.csv >> handover
diff - handover <<END
every survivor is intact
file,frame,depth_m,band_from_m,band_to_m,band_seen,band_kept,represents
00000004.jpg,4,0.5,0,5,124,4,31
00000071.jpg,71,2.5,0,5,124,4,31
END

# The feeder sends checksums, so a picture that changes on the way is refused until it comes whole.
"$PROGRAM" init garbled --seed 7 --capacity 12 --band-width 5
feed | sed 's/^picture 42$/picture 24/' > garbled.tow
expect_exit 1 "$PROGRAM" record garbled < garbled.tow
expect_message 'frame 42 .*checksum'
feed | "$PROGRAM" record garbled
diff -r survey garbled

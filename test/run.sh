#!/bin/sh
# Tries the built program, $PROGRAM, against the real kernel: kills, a failing write, the lock and a
# signal. It runs in an empty folder.
set -eu

fail() { echo "$*"; exit 1; }

# Runs a command, saves its standard error in the file err, and checks its exit code.
expect_exit() {
  expected=$1
  shift
  code=0
  "$@" 2> err || code=$?
  [ "$code" = "$expected" ] || fail "$*: expected exit code $expected, but got $code: $(cat err)"
}

start_survey() { "$PROGRAM" init "$1" --seed 7 --capacity 40; }

# 600 pictures on the way down through four bands. Frame 7, which ranks well, is the only large one.
for frame in $(seq 600); do
  size=$((frame == 7 ? 200000 : 100 + frame))
  printf "%d %d %d\n%0${size}d" "$frame" $(((frame - 1) / 30)) "$size" "$frame"
done > tow

start_survey calm
"$PROGRAM" record calm < tow
"$PROGRAM" verify calm

# The survivors are the ten in each band that sha256sum ranks best.
for first in 1 151 301 451; do
  for frame in $(seq "$first" $((first + 149))); do
    printf '%s %08d.jpg\n' "$(printf '7:%d' "$frame" | sha256sum | cut -c 1-16)" "$frame"
  done | LC_ALL=C sort | head -n 10 | cut -d ' ' -f 2
done | sort > expected
ls -A calm/pictures | diff expected -

# A list that can't be written isn't passed off as complete.
expect_exit 3 sh -c '"$PROGRAM" list calm > /dev/full'

# Input that can't be read, as a folder can't, isn't taken for a wrong stream.
expect_exit 3 "$PROGRAM" record calm < .

# Each run is killed soon after it has saved something new, and gets the whole tow again.
start_survey killed
mkfifo acknowledgments
kills=0
for _ in $(seq 600); do
  if "$PROGRAM" report killed | grep -q '600 seen'; then break; fi
  "$PROGRAM" record killed --acknowledge < tow > acknowledgments &
  recorder=$!
  { read -r _; read -r _; kill -KILL "$recorder" || true; } < acknowledgments
  wait "$recorder" 2> /dev/null || kills=$((kills + 1))
  "$PROGRAM" verify killed > /dev/null
done
[ "$kills" -gt 0 ] || fail "no run was killed"
"$PROGRAM" record killed < tow
diff -r calm killed

# The kernel's limit on a file's size lets every picture through but the large one.
start_survey limited
(ulimit -f 100; expect_exit 3 "$PROGRAM" record limited < tow)
grep -q 'resume at frame 7' err || fail "unexpected message: $(cat err)"
"$PROGRAM" report limited | grep -q ' 6 seen' || fail "intake went on after a failed write"
"$PROGRAM" record limited < tow
diff -r calm limited

# A survivor that's linked to a place outside the survey is judged by what's there. Frame 1 is later
# evicted, which removes only the link.
start_survey linked
head -c 109 tow | "$PROGRAM" record linked
mv linked/pictures/00000001.jpg original
ln -s "$PWD/moved" linked/pictures/00000001.jpg
expect_exit 1 "$PROGRAM" record linked < tow
head -c 100 original > moved
expect_exit 1 "$PROGRAM" record linked < tow
grep -q '00000001.jpg has only 100 of its 101 bytes' err || fail "unexpected message: $(cat err)"
expect_exit 1 "$PROGRAM" verify linked
cp original moved
"$PROGRAM" verify linked
"$PROGRAM" record linked < tow
diff -r calm linked
cmp original moved

# A survivor may be a link to another disk, or a hard link, but not a link to another frame's file.
"$PROGRAM" init merged --seed 7 --capacity 4
printf '1 1 4\nreef2 2 4\nreef3 7 4\nreef4 3 4\nreef' | "$PROGRAM" record merged
mv merged/pictures/00000003.jpg third
ln -s "$PWD/third" merged/pictures/00000003.jpg
ln -sf 00000002.jpg merged/pictures/00000004.jpg
for command in 'resize merged --capacity 2' 'record merged'; do
  expect_exit 1 "$PROGRAM" $command < /dev/null
  grep -q 'may need merged/pictures/00000002.jpg' err || fail "unexpected message: $(cat err)"
done
ln -f merged/pictures/00000002.jpg merged/pictures/00000004.jpg.new
mv merged/pictures/00000004.jpg.new merged/pictures/00000004.jpg
"$PROGRAM" resize merged --capacity 2
"$PROGRAM" verify merged

# The whole folder may be moved and linked to, but pictures/ alone may not leave it.
mv merged/pictures moved-pictures
ln -s "$PWD/moved-pictures" merged/pictures
for command in 'resize merged --capacity 3' 'record merged'; do
  expect_exit 1 "$PROGRAM" $command < /dev/null
  grep -q 'link.*move the whole folder' err || fail "unexpected message: $(cat err)"
done
"$PROGRAM" verify merged
rm merged/pictures
mv moved-pictures merged/pictures
mv merged moved-survey
ln -s "$PWD/moved-survey" merged
printf '5 1 4\nreef6 1 4\nreef7 1 4\nreef' | "$PROGRAM" record merged
"$PROGRAM" verify merged

# A link to a device isn't a picture, even an empty one.
start_survey empty
echo 1 5 0 | "$PROGRAM" record empty
for device in /dev/null /dev/zero; do
  ln -sf "$device" empty/pictures/00000001.jpg
  expect_exit 1 timeout 10 "$PROGRAM" verify empty
done

# A recorder that's waiting on a pipe keeps another out, and ends by the signal that stops it.
start_survey live
mkfifo camera
"$PROGRAM" record live --acknowledge < camera > acknowledgments &
recorder=$!
exec 3> camera 4< acknowledgments
cat tow >&3
while read -r line <&4 && [ "$line" != 'saved 600' ]; do :; done
expect_exit 1 "$PROGRAM" record live < tow
grep -q 'another recorder' err || fail "unexpected message: $(cat err)"
kill -TERM "$recorder"
expect_exit 143 wait "$recorder"
diff -r calm live

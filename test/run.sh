#!/bin/sh
# Tries the built program, $PROGRAM, against the real kernel: streams that fail, kills, a failing
# write, the lock and a signal.
set -eu
. "$(dirname "$0")/helpers.sh"

print_descent > tow
start_survey calm
"$PROGRAM" record calm < tow
"$PROGRAM" verify calm

# The survivors are the ten in each band that sha256sum ranks best.
for first in 1 151 301 451; do
  for frame in $(seq "$first" $((first + 149))); do
    printf '%s %08d.jpg\n' "$(printf '7:%d' "$frame" | sha256sum | cut -c 1-16)" "$frame"
  done | LC_ALL=C sort | head -n 10 | cut -d ' ' -f 2
done | sort > expected
ls -A calm/pictures | diff expected -

# A list that can't be written isn't passed off as complete.
expect_exit 3 sh -c '"$PROGRAM" list calm > /dev/full'

# Input that can't be read, as a folder can't, isn't taken for a wrong stream.
expect_exit 3 "$PROGRAM" record calm < .

# Each run is killed soon after it has saved something new, and gets the whole tow again.
start_survey killed
for _ in $(seq 600); do
  if "$PROGRAM" report killed | grep -q '600 seen'; then break; fi
  record_and_kill killed 2
  [ "$(wc -l < saves)" = 2 ] || fail "a run saved nothing new"
done
[ "$kills" -gt 0 ] || fail "no run was killed"
"$PROGRAM" record killed < tow
diff -r calm killed

# The kernel's limit on a file's size lets every picture through but the large one.
start_survey limited
(ulimit -f 100; expect_exit 3 "$PROGRAM" record limited < tow)
expect_message 'resume at frame 7'
"$PROGRAM" report limited | grep -q ' 6 seen' || fail "intake went on after a failed write"
"$PROGRAM" record limited < tow
diff -r calm limited

# A recorder that's waiting on a pipe keeps another out, and ends by the signal that stops it.
start_survey live
mkfifo camera replies
"$PROGRAM" record live --acknowledge < camera > replies &
recorder=$!
exec 3> camera 4< replies
cat tow >&3
while read -r line <&4 && [ "$line" != 'saved 600' ]; do :; done
expect_exit 1 "$PROGRAM" record live < tow
expect_message 'another recorder'
kill -TERM "$recorder"
expect_exit 143 wait "$recorder"
diff -r calm live

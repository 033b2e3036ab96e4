#!/bin/sh
# Turns a tow's log into the stream that `reef record` reads. The log comes on standard input, and
# each of its lines is a depth in meters, or ? for no reading, a space, and a picture's path.
set -e

frame=0
while read -r depth path || [ -n "$depth" ]; do
  frame=$((frame + 1))
  size=$(wc -c < "$path")
  checksum=$(sha256sum < "$path")
  echo "$frame $depth $size ${checksum%% *}"
  cat < "$path"
done

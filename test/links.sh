#!/bin/sh
# Tries the built program, $PROGRAM, on survivors and folders that are real links.
set -eu
. "$(dirname "$0")/helpers.sh"

print_descent > tow
start_survey calm
"$PROGRAM" record calm < tow

# A survivor that's linked to a place outside the survey is judged by what's there. Frame 1 is later
# evicted, which removes only the link.
start_survey linked
head -c 109 tow | "$PROGRAM" record linked
mv linked/pictures/00000001.jpg original
ln -s "$PWD/moved" linked/pictures/00000001.jpg
expect_exit 1 "$PROGRAM" record linked < tow
head -c 100 original > moved
expect_exit 1 "$PROGRAM" record linked < tow
expect_message '00000001.jpg has only 100 of its 101 bytes'
expect_exit 1 "$PROGRAM" verify linked
cp original moved
"$PROGRAM" verify linked
"$PROGRAM" record linked < tow
diff -r calm linked
cmp original moved

# A survivor may be a link to another disk, or a hard link, but not a link to another frame's file.
"$PROGRAM" init merged --seed 7 --capacity 4
printf '1 1 4\nreef2 2 4\nreef3 7 4\nreef4 3 4\nreef' | "$PROGRAM" record merged
mv merged/pictures/00000003.jpg third
ln -s "$PWD/third" merged/pictures/00000003.jpg
ln -sf 00000002.jpg merged/pictures/00000004.jpg
for command in 'resize merged --capacity 2' 'record merged'; do
  expect_exit 1 "$PROGRAM" $command < /dev/null
  expect_message 'may need merged/pictures/00000002.jpg'
done
ln -f merged/pictures/00000002.jpg merged/pictures/00000004.jpg.new
mv merged/pictures/00000004.jpg.new merged/pictures/00000004.jpg
"$PROGRAM" resize merged --capacity 2
"$PROGRAM" verify merged

# The whole folder may be moved and linked to, but pictures/ alone may not leave it.
mv merged/pictures moved-pictures
ln -s "$PWD/moved-pictures" merged/pictures
for command in 'resize merged --capacity 3' 'record merged'; do
  expect_exit 1 "$PROGRAM" $command < /dev/null
  expect_message 'link.*move the whole folder'
done
"$PROGRAM" verify merged
rm merged/pictures
mv moved-pictures merged/pictures
mv merged moved-survey
ln -s "$PWD/moved-survey" merged
printf '5 1 4\nreef6 1 4\nreef7 1 4\nreef' | "$PROGRAM" record merged
"$PROGRAM" verify merged

# A link to a device isn't a picture, even an empty one.
start_survey empty
echo 1 5 0 | "$PROGRAM" record empty
for device in /dev/null /dev/zero; do
  ln -sf "$device" empty/pictures/00000001.jpg
  expect_exit 1 timeout 10 "$PROGRAM" verify empty
done

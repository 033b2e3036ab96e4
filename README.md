# reef

A towed camera takes more pictures of a reef than anyone can keep or label. reef keeps a fair sample
of a fixed number of them. It gives each picture a repeatable random rank, keeps the best-ranked ones
in each band of depth, and says how many pictures each of these survivors represents. Kills, power
cuts and full disks don't change which ones survive.

## Record a tow

On Linux, build the program with `stet release -o out/reef`. Then run this from the same folder. It
makes up a tow, starts a survey that keeps 12 pictures, and records the tow into it.

```sh
# A made-up tow: 300 pictures, and a log with each one's depth and path.
mkdir -p tmp/camera
for n in $(seq 300); do
  echo "picture $n" > tmp/camera/$n.jpg
  echo "$((n / 25)).5 tmp/camera/$n.jpg"
done > tmp/tow.log

out/reef init tmp/survey --seed 7 --capacity 12 --band-width 5
examples/feed.sh < tmp/tow.log | out/reef record tmp/survey
out/reef report tmp/survey
```
```
seed 7, capacity 12: 300 seen, 12 kept
depth (m)  seen  kept  each represents
0 to 5      124     4               31
5 to 10     125     4            31.25
10 to 15     51     4            12.75
```

The survivors are now in tmp/survey/pictures, and the file tmp/survey/manifest lists them with the
counts. examples/feed.sh is a feeder, which turns a camera's pictures into [the stream](#the-stream)
that `record` reads. If a recording stops early, send the same stream again, and it goes on.

## Hand the sample to labelers

Check the sample with `verify`, and then copy the survivors that `list` names.

```sh
out/reef verify tmp/survey
mkdir -p tmp/labelers
out/reef list tmp/survey > tmp/labelers/sample.csv
for file in $(tail -n +2 tmp/labelers/sample.csv | cut -d , -f 1); do
  cp tmp/survey/pictures/$file tmp/labelers
done
head -n 3 tmp/labelers/sample.csv
```
```
every survivor is intact
file,frame,depth_m,band_from_m,band_to_m,band_seen,band_kept,represents
00000004.jpg,4,0.5,0,5,124,4,31
00000071.jpg,71,2.5,0,5,124,4,31
```

The last column is the picture's weight, so what's found in the first picture counts 31 times in an
estimate for the whole tow. Label copies, since `verify` takes a changed picture for a damaged one.

If pictures/ has other files that are named like a frame's picture, `verify` lists them after any
damage, in frame order, as "not in the sample". They don't change its exit code. During a recording,
they may be pictures on their way in or out.

## Commands

| Command | What it does |
|-|-|
| `init FOLDER --seed N --capacity N` | Starts a survey in an empty folder. By default, `--band-width` is 5 meters and `--extension`, which is at most 32 letters and digits, is jpg. |
| `record FOLDER` | Takes in pictures from standard input. |
| `resize FOLDER --capacity N` | Changes the capacity, between recordings. |
| `report FOLDER` | Shows what each band has seen and kept, and how many pictures were set aside. |
| `list FOLDER` | Prints a CSV row for each survivor. |
| `verify FOLDER` | Checks that each survivor's file is as it was recorded. |

The last three can run during a recording. The exit code is 1 for refused input, a refused change or
a damaged survey, 2 for a wrong command line, and 3 if something couldn't be read or written.
`verify` gives 1 if it found any damage, even beside a file that it couldn't read.

### Spending the capacity

By default, every depth that's seen opens a band, and the bands get equal shares. So time on deck and
stray readings cost the reef places for good, and a sparse band leaves some empty. Intake stops at a
band that the capacity has no place for. These options of `init` help, and can't be changed later.

- **`--min-depth METERS` and `--max-depth METERS`** limit the depths to survey. The minimum is inside,
  and the maximum is outside. A picture outside them is set aside, as is any with no depth, which
  means that it's counted but never written. Bands are still measured from the surface, and are shown
  cut to the limits. Given both, `init` exits with 2 unless the minimum is less than the maximum, and
  the capacity has a place for each band that they reach into.
- **`--fill`** deals the places like cards. Each round gives one to every band that has seen more
  pictures than it has places, shallowest first. So at capacity 8, bands that have seen 9, 1, 9 and 9
  keep 3, 1, 2 and 2. A sparse band that grows takes its places back.

### Changing the capacity

`resize` leaves the sample that the survey would have had with the new capacity from the start, and
removes the pictures that no longer fit. It needs room for a second manifest before it frees any. If
it's cut short, run it again. `init` then refuses the old capacity, so update any boot script.

**If in doubt, start high, since a capacity can't always be raised.** Any raise works until a band has
dropped a picture. After that none does with `--fill`, and otherwise only one that's too small to
increase the bands' share. The refusal names the highest capacity that works. `resize` also refuses
fewer places than the survey has bands, or than its two limits reach into, and it refuses whenever
`record` wouldn't start.

### The stream

Each picture is a line, `FRAME DEPTH SIZE CHECKSUM`, and then exactly SIZE bytes. Frames count up
from 1 over the whole survey. A depth is in meters, with at most three decimal places, or is `?` for
no reading. CHECKSUM is the SHA-256 of the picture, in hexadecimal of either case. A picture's rank
is the first 8 bytes of the SHA-256 of `SEED:FRAME`, and lower is better, so anyone can check a
selection with `printf 7:42 | sha256sum`.

When a write fails or a picture doesn't match its checksum, intake stops and says where to resume.
Replay the stream from that frame or any earlier one, and the frames that were counted are skipped. A
stream that starts later is refused, since dropping a picture that didn't fit would favor small ones.

A feeder that can't hold the whole tow passes `--acknowledge`. `record` then prints `saved N` at the
start and after each save, and the feeder can forget frames 1 to N. A kept picture is saved at once.
Counts are saved between pictures, a second after they change, and on SIGINT, SIGTERM or SIGHUP.

## Warnings and limits

- **A tow that's numbered from 1 needs a new folder.** In an old one, its feeder is told that its
  first pictures are already saved, so it forgets them, and the rest are mixed into the old sample.
- **A picture without a checksum is taken on trust.** Any header may leave it out, even in a replay.
  But if the feeder restarts inside that picture, or its SIZE is wrong, the wrong bytes can be kept
  and acknowledged. `verify` then calls them intact, and a true replay is refused as another tow.
- **Move your own files out of pictures/ if they're named like frames,** as 20270108.jpg is. Such a
  file is replaced or removed, without a word, once its frame arrives whole. A picture that replaces
  one has to fit in memory. `record` and `resize` also remove unfinished files, and the files of
  counted frames that aren't in the sample.
- **`record` won't start while a survivor is missing, too short or not a file.** It names the file
  and removes nothing, and putting it back lets it go on. A longer file will do, as it may hold labels.
- **A survivor may be a link, even to another disk, but not to another frame's picture.** A tool that
  merges duplicates may leave such a symbolic link, and `record` and `resize` refuse until it's a copy
  or a hard link. They check only as they start, so a link that's made later can lose a survivor.
- **To use another disk, move the whole folder,** which may then be a link. `record` and `resize`
  refuse a pictures/ link that dangles or leads out of the folder, though the other commands follow it.
- **Stop a recording before you move its folder.** `record` checks for a move just before each write,
  but if another survey takes the name in the few system calls between, that write goes to it.
- **After one of those three signals, `record` has 5 seconds to stop.** It's then killed, as it is at
  a second Ctrl-C. On a slow card, that can leave spare pictures until the next `record` or `resize`.
- **To survive a power cut, the disk needs a journal,** as ext4 has. On FAT or exFAT, a power cut can
  lose the manifest.
- **The disk needs room for one picture more than the capacity, and two manifests.** The manifest is
  rewritten for each kept picture, which suits a capacity of up to some tens of thousands.
- **Don't go back to an earlier version during a survey.** This one reads their manifests, but they
  may call its own damaged.

## What's proved

These hold for any plan and stream. The sample here means the manifest's list of survivors.

**The sample is fair.**
- After each picture, every band has the right count, and exactly the best-ranked of all the pictures
  that it has seen. So a stream has only one possible sample.
- Only the next frame is counted, a repeat changes nothing, and a gap is refused. The counts add up to
  the frames seen.
- The sample never exceeds the capacity, and every band has a picture in it. Without `--fill`, each
  band keeps an equal share, or all that it has seen if that's fewer.
- With `--fill`, no place is empty once a picture has been dropped. No band has more places than one
  that has dropped a picture, except that a shallower band may have one more.
- A picture is set aside exactly when it has no depth or is outside the limits. It's then counted
  under its reason, is never written or kept, and changes no band.
- If two limits reach into no more bands than the capacity has places, no band is ever one too many.
- A weight is the band's count divided by its survivors, to the nearest millionth, and a band's borders
  enclose exactly the depths that go to it.

**Resizing keeps it fair.**
- It gives the sample that the new capacity would have given from the start, and changes no count and
  nothing else in the plan.
- A capacity is ruled out only if it's too low for the bands or the limits, or is a raise that comes
  too late, as described above.
- `resize` writes no picture, and saves the manifest at most once, with that sample.

**Files change in a safe order.**
- `init`, `record` and `resize` take a lock before they read the manifest. The last two take in and
  remove nothing until they've found every survivor at full size, and have run the check of links.
- A run starts from the manifest that it read, only taking in a picture or resizing changes the sample,
  and a manifest reads back as it was written.
- A picture joins the sample only once its file is stored, and a survivor is never stored again. A file
  is evicted only after a manifest that counts its frame, and doesn't list it, has been saved. Both
  touch only that frame's file, and no two frames share a name.
- Unfinished files apart, the only other file that's ever removed is one that already had a frame's
  name, once that frame has arrived and matched its header.
- A picture is counted, evicts another or passes as a repeat only if the bytes that were read have its
  header's size and any checksum. One whose file can't be written isn't counted. After a mismatch, or a
  failed write of a picture or the manifest, the run takes in no other picture, and fails.
- `saved N` is printed only after a manifest that counts N frames has been saved.

The proofs begin once the command line and a header have been parsed, and end at the library's calls
to read, save and remove a file, whose saves they trust to be whole and durable. None spans a crash.
They assume that no signal cancels the work, and that a path always leads to the same folder.

As it runs, the program also checks that a manifest is undamaged and adds up, that each frame follows
the one before it, and that the folder hasn't been moved.

## What's only tested

- The sample and its files are the same with or without kills, power cuts, failing disks, checksums
  and garbled tries. A `resize` that's cut short leaves the old sample or the new, and the same one
  finishes it. These faults are simulated, and the built program also gets real kills and a real failed
  write, but no real power cut.
- The files, `list` and `report` match a plain model, for generated plans, depths and resizes. Ranks
  follow the formula above, and give every frame the same chance.
- A kept file has just the bytes that were sent. A picture that loses or is refused leaves no file,
  and a garbled try doesn't write over one.
- Pictures that lose their places are really removed, even after a signal if there's time to stop. A
  replay needs no more room than the first try did, and a signal doesn't hide a failed write.
- The lock keeps other runs out, and the check of links finds those that could lose a survivor, and
  takes others. A refused `resize` leaves pictures/ untouched, and names the right highest capacity.
- `init` refuses limits that don't fit, and pictures can be stored with any extension that it takes.
  A survey's folder is the same with or without a final `/.`.
- Good input is taken at all, and the stream and earlier versions' manifests are read correctly. The
  program tells pictures by their names, and a replay from another tow. Unfinished files are cleared
  up, counts are saved on time, and `verify` and the exit codes are as described.

NOTES.md has the rules that must always hold, and the finer points. The tests of whole commands are in
src/scenes/, a file to a subject, and the scripts in test/ try the built program.

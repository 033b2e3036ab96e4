# reef

A recorder for a towed camera that takes more pictures than anyone can keep. It gives each picture a
repeatable random rank, keeps the best-ranked ones in each depth band, and says how many pictures
each survivor represents. Kills, power cuts and full disks don't change which ones survive.
For power cuts, that takes a file system with a journal, such as ext4, and not FAT or exFAT.

## Try it

On Linux, build it with `stet release -o out/reef`. Then, from this folder:

```sh
# A made-up tow: 300 pictures, and a log with each one's depth and path.
mkdir -p tmp/camera
for n in $(seq 300); do
  echo "picture $n" > tmp/camera/$n.jpg
  echo "$((n / 25)).5 tmp/camera/$n.jpg"
done > tmp/tow.log

out/reef init tmp/survey --seed 7 --capacity 12 --band-width 5
examples/feed.sh < tmp/tow.log | out/reef record tmp/survey
out/reef report tmp/survey
```
```
seed 7, capacity 12: 300 seen, 12 kept
depth (m)  seen  kept  each represents
0 to 5      124     4               31
5 to 10     125     4            31.25
10 to 15     51     4            12.75
```

| Command | What it does |
|-|-|
| `init FOLDER --seed N --capacity N` | Starts a survey in an empty folder. `--band-width` is 5 meters and `--extension` is jpg by default. An extension is at most 32 letters and digits. `--min-depth`, `--max-depth` and `--fill` are described below. |
| `record FOLDER` | Takes in pictures from standard input, and keeps the sample in FOLDER/pictures. |
| `resize FOLDER --capacity N` | Changes the capacity, between recordings. |
| `report FOLDER` | Shows what each band has seen and kept, and how many pictures were set aside. |
| `list FOLDER` | Prints a CSV row for each survivor, with its file, depth and weight. |
| `verify FOLDER` | Checks that each survivor's file is as it was recorded, and names the pictures that aren't in the sample. |

The last three can run during a recording. The exit code is 1 for refused input, a refused change
or a damaged survey, 2 for a wrong command line, and 3 if a file, the input or the output couldn't be
read or written.
`verify` gives 1 if it found any damage, even beside a file that it couldn't read.

Before you hand pictures/ to labelers, run `verify`. After any lines about survivors, it prints one
such as `s/pictures/00000005.jpg: not in the sample` for each other file that's named like a frame's
picture, in frame order. These don't change the exit code. During a recording, they may name a
picture on its way in or out.

## Spending the capacity

Every depth that's seen opens a band, and by default the bands get equal shares. So time on deck and
stray readings take places, and a sparse band leaves some empty. `init` has options for both, which
are part of the survey's plan and can't be changed later.

**`--min-depth METERS` and `--max-depth METERS`,** either or both, limit the depths to survey. The
minimum is inside, and the maximum is outside. Bands are still measured from the surface, but their
borders are shown cut to the limits, as in `3 to 5`. Given both, `init` exits with 2 unless the
minimum is less than the maximum, and the capacity has a place for each band that they reach into.

A picture outside the limits is set aside, and so is one with no depth. It's counted, but never
written, and opens no band. `report` includes these in its total, and ends with a line for each kind
that there is:

```
set aside: 1221 shallower than 3 m
set aside: 2 at 30 m or deeper
set aside: 9 with no depth
```

**`--fill`** deals the places like cards. Each round gives one to every band that has seen more
pictures than it has places, shallowest first, until the capacity is spent or every picture has a
place. So at capacity 8, bands that have seen 9, 1, 9 and 9 keep 3, 1, 2 and 2. That holds after
every frame, so a sparse band that grows takes its places back.

## Changing the capacity

`resize` leaves the sample that the survey would have had with the new capacity from the start. A
band with too many pictures gives up its worst-ranked ones, and their files are removed. The counts
and the rest of the plan stay, and `record` goes on from the next frame. `init` then takes the new
capacity, and refuses the old one, so update any boot script.

**If in doubt, start high, since a capacity can't always be raised.** A band that has dropped a
picture can't be given another place, as the picture that deserves it is gone, and a later and worse
one would get it. So any raise works while every band still keeps all the pictures that it has seen.
After that none does with `--fill`, and otherwise only one that's too small to increase the bands'
share, which may still make room for more bands. The refusal names the highest capacity that works.

`resize` also refuses, with exit code 1 and no change:
- a capacity with fewer places than the survey has bands, or than its two limits reach into
- whenever `record` wouldn't start, as during a recording, or while a survivor is lost or links to
  another frame's file

After a kill, a power cut or a failed write, the survey has its old capacity and sample or its new
ones. Run the same `resize` again to finish. It needs room for a second manifest before it frees any.

## The stream

Each picture is a line, `FRAME DEPTH SIZE CHECKSUM`, and then exactly SIZE bytes. Frames count up
from 1 over the whole survey. A depth is in meters, with at most three decimal places, or is `?` for
no reading. A picture's rank is the first 8 bytes of the SHA-256 of `SEED:FRAME`, and lower is
better, so anyone can check a selection with `printf 7:42 | sha256sum`.

CHECKSUM is the SHA-256 of the picture's bytes, as 64 hexadecimal digits in either case. Each one is
checked, even if its picture would lose or is a repeat. If it doesn't match, intake stops with exit
code 1 and says where to resume. The frames before it are saved, and that picture changes nothing.

Any header may leave CHECKSUM out, and a replay may add or drop it. But a picture without one is
taken on trust. If its feeder restarts inside it, or its SIZE is wrong, the wrong bytes can be kept
and acknowledged. `verify` then calls them intact, and a true replay is refused as another tow.

## When it stops

After a crash or a failed write, run `record` again, and replay the stream from the first frame that
wasn't saved, or from any earlier one. Frames that were counted are skipped. A stream that starts
any later is refused, since dropping the picture that didn't fit would favor small ones.

`record` and `resize` clear up unfinished files, and the pictures of counted frames that aren't in the
sample. They leave alone a file that's named for a later frame, whether a kill left it, an older
manifest was put back, or it's your own 20270108.jpg. **But it's only safe until that frame arrives.**
It's then replaced if the picture is kept, and otherwise removed, without a word, so move away any
that you want. A try that's garbled or cut short leaves it alone, since a picture that replaces such
a file waits in memory until it's whole.

`record` refuses to start, with exit code 1, while a survivor's file is missing, is shorter than was
recorded or isn't a file. It names the file and removes nothing, and putting it back lets it go on. A
file of the same size or longer will do, as labels may have been written into it. A link is judged by
what it leads to, even on another disk, and `verify` follows it too.

`record` and `resize` also refuse while a survivor is a symbolic link to the same file as any other
frame's picture in pictures/, as a tool that merges duplicates may leave, whether or not either would
go. The message names both. Replace the link with a copy or a hard link. **They check only as they
start,** so a link that's made during a recording can still lose a survivor.

A feeder that can't hold the whole tow passes `--acknowledge` and reads the recorder's output. It
prints `saved N` at the start and after each save, and the feeder can then forget frames 1 to N. A
kept picture is saved at once. Counts are saved between pictures, a second after they change, and on
SIGINT, SIGTERM or SIGHUP.

**A tow that's numbered from 1 needs a new folder.** In an old one, its feeder is told that its first
pictures are already saved, so it forgets them, and the rest are mixed into the old tow's sample.

After SIGINT, SIGTERM or SIGHUP, `record` has 5 seconds to stop, and is then killed, as it is at a
second Ctrl-C. On a slow card, that can leave pictures that it was evicting. `verify` names them, and
the next `record` or `resize` removes them.

Besides any files that you've put there, the disk needs room for one picture more than the capacity,
and for two copies of FOLDER/manifest, which holds the counts and the selection. It's rewritten for
each kept picture, which suits a capacity of up to some tens of thousands. This version reads earlier
versions' manifests, but they call any that it has saved damaged, so don't go back to one during a
survey.

To use another disk, move the whole folder, which may then be a link. `record` and `resize` refuse,
with exit code 1 and no change, if just pictures/ is a link that dangles or leads out of the folder.
The commands that only read still follow it.

Stop a recording before you move its folder. `record` checks for a move just before each write, but
if another survey takes the folder's name in the few system calls between, that write goes to it.

## How sure it is

**Proved, for any plan and stream.** The selection is the manifest's list of survivors.

Which pictures are selected:
- After each picture, every band has the right count, and exactly the best-ranked of all the
  pictures that it has seen, however its places have changed. So no picture is dropped for a worse
  one in its band, and a stream has only one possible sample.
- Only the next frame is counted: a repeat changes nothing, and a gap is refused. The counts of
  the bands and of the pictures set aside add up to the frames seen.
- The selection never exceeds the capacity, and every band has a picture in it.
- Without `--fill`, each band keeps an equal share, or all that it has seen if that's fewer.
- With `--fill`, the sample holds as many pictures as the capacity, or all that weren't set aside if
  those are fewer. No band has more places than one that has dropped a picture, except that a
  shallower band may have one more.
- A picture is set aside exactly when it has no depth or is outside the limits. It's then counted
  once under its reason, is never written or kept, and changes no band.
- If two limits reach into no more bands than the capacity has places, intake never stops for lack
  of a place for a new band. That `init` refuses other pairs of limits is only tested.
- A weight is the band's count divided by its survivors, to the nearest millionth, and a band's
  borders, cut to the limits, enclose exactly the depths that go to it. Putting those numbers, and
  the counts set aside, in `report` and `list` is only tested.

Resizing:
- It gives the selection that the new capacity would have given from the start. It changes no count
  and nothing else in the plan, and only takes a band's worst pictures away.
- A capacity is ruled out in just two cases. One is that it's too low for the bands or the limits.
  The other is that a band has dropped a picture, and the capacity would increase the bands' share
  or, with `--fill`, is any higher. The highest capacity that a refusal names is only tested.
- `resize` writes no picture. It saves the manifest at most once, and only with that selection. It
  changes nothing until it has found every survivor and checked their links. It's only tested that
  a refused capacity leaves pictures/ untouched.

Files and failures:
- The selection that's saved is the one described above. A run starts from the manifest that it
  read, only taking in a picture or resizing changes the selection, and a manifest reads back as it
  was written.
- A picture is selected only once its file has been stored, and a survivor is never stored again. A
  file is evicted only after a manifest that counts its frame, and doesn't select it, has been saved.
  Storing or evicting a frame touches only that frame's file, and no two frames have the same file
  name.
- Unfinished files apart, the only other file that's ever removed is one that already had a frame's
  name, once that frame has arrived and matched its header. That a garbled try doesn't write over
  such a file is only tested.
- `record`, `resize` and `init` take a lock before they read the manifest. That it keeps other runs
  out of the survey until they end is only tested.
- `record` takes in and removes nothing until it has found that each survivor is, or leads to, a
  file of at least its recorded size, and has checked their links. It looks only once, at the start.
- `saved N` is printed only after a manifest that counts N frames has been saved.
- A picture whose file can't be written isn't counted. Once a picture or the manifest couldn't be
  written, that run takes in no other picture, and the recording fails.
- A picture is counted, evicts another or passes as a repeat only if the bytes that were read for it
  have its header's size, and its checksum if it has one. After one that doesn't, that run takes in
  no other picture, and the recording fails. That a kept file has just those bytes, and that a
  refused picture leaves no file, is only tested.

**Where the proofs stop.** They begin once the command line and a header have been parsed, and end at
the library's calls to read, save and remove a file, whose saves they trust to be whole and durable.
Each is about one step, such as opening a survey, taking in a picture, resizing or saving. None spans
a crash, so it's only tested that the next run finds on the disk what the last one left there. They
assume that no signal cancels the work, and that a path always leads to the same folder. They go by
files' names, so it's only tested that the check of links finds those that could lose a survivor. And
they say when a file may be removed, but not that it is, so the room that pictures/ takes is only
tested.

**Checked at run time:** that a manifest matches its checksum, and its counts and places add up, that
each frame of a stream follows the one before it, and, just before each write, that the survey's
folder hasn't been moved.

**Only tested:**
- The sample is the same with or without kills, power cuts and disk failures. They're simulated at
  the file operations, also while a new band evicts several pictures, while a place changes bands,
  and while `record` clears up after a kill. The built program gets real kills and a real failed
  write, but no real power cut.
- A `resize` that's cut short leaves the old sample or the new, and the same one finishes it. The
  files that it gives up are gone when it ends, and it refuses a raise only if that needs a picture
  which was dropped.
- After a replay, pictures/ holds the same files with or without kills, and the replay needs no more
  room on the disk than the first try did.
- `record` and `resize` refuse the links described above, change nothing when they do, and take other
  links. A folder is the same however it's spelled.
- The sample is the same with or without checksums, and after any number of garbled tries.
- Each length of extension that `init` takes can be stored, and a survey with a longer one opens.
- A signal at any sync leaves no picture that has lost in pictures/, if there's time to stop, and
  doesn't hide a write that failed.
- Ranks follow the formula above, and give every frame the same chance.
- The files, `list` and `report` match a plain model, for generated plans, limits, depths and
  resizes. With `--fill`, the model deals from the start, a card at a time.
- Reading the stream, reading earlier versions' manifests, telling a picture by its name, clearing
  up unfinished files, telling a replay from another tow, how soon counts are saved, that a picture
  which loses isn't written, that good input is taken at all, `verify`, and the exit codes.

# reef

A recorder for a towed camera that takes more pictures than anyone can keep. It gives each picture a
repeatable random rank, keeps the best-ranked ones in each depth band, and says how many pictures
each survivor represents. Kills, power cuts and full disks don't change which ones survive.

## Try it

On Linux, build it with `stet release -o out/reef`. Then, from this folder:

```sh
# A made-up tow: 300 pictures, and a log with each one's depth and path.
mkdir -p tmp/camera
for n in $(seq 300); do
  echo "picture $n" > tmp/camera/$n.jpg
  echo "$((n / 25)).5 tmp/camera/$n.jpg"
done > tmp/tow.log

out/reef init tmp/survey --seed 7 --capacity 12 --band-width 5
examples/feed.sh < tmp/tow.log | out/reef record tmp/survey
out/reef report tmp/survey
```
```
seed 7, capacity 12: 300 seen, 12 kept
depth (m)  seen  kept  each represents
0 to 5      124     4               31
5 to 10     125     4            31.25
10 to 15     51     4            12.75
```

| Command | What it does |
|-|-|
| `init FOLDER --seed N --capacity N` | Starts a survey in an empty folder. `--band-width` is 5 meters and `--extension` is jpg by default. |
| `record FOLDER` | Takes in pictures from standard input, and keeps the sample in FOLDER/pictures. |
| `report FOLDER` | Shows what each band has seen and kept. |
| `list FOLDER` | Prints a CSV row for each survivor, with its file, depth and weight. |
| `verify FOLDER` | Checks each survivor's file against its checksum. |

The last three can run during a recording. The exit code is 1 for refused input or a damaged survey,
2 for a wrong command line, and 3 if a file or the output couldn't be read or written.

## The stream

Each picture is a line, `FRAME DEPTH SIZE`, and then exactly SIZE bytes. Frames count up from 1 over
the whole survey. A depth is in meters, with at most three decimal places. A picture's rank is the
first 8 bytes of the SHA-256 of `SEED:FRAME`, and lower is better, so anyone can check a selection
with `printf 7:42 | sha256sum`.

## When it stops

After a crash or a failed write, run `record` again, and replay the stream from the first frame that
wasn't saved, or from any earlier one. Frames that were counted are skipped. A stream that starts
any later is refused, since dropping the picture that didn't fit would favor small ones.

A feeder that can't hold the whole tow passes `--acknowledge` and reads the recorder's output. It
prints `saved N` at the start and after each save, and the feeder can then forget frames 1 to N. A
kept picture is saved at once. Counts are saved between pictures, a second after they change, and on
SIGINT, SIGTERM or SIGHUP.

The disk needs room for one picture more than the capacity, and for two copies of FOLDER/manifest,
which holds the counts and the selection. It's rewritten for each kept picture, which suits a
capacity of up to some tens of thousands.

## How sure it is

**Proved, for any stream:**
- Adding a picture to the selection leaves each band with the right count, and with exactly the
  best-ranked of all the pictures that it has seen, even after its share has shrunk.
- The selection never exceeds the capacity, and every band has a picture in it.
- A picture is selected only once its file has been stored. A file is evicted only after a manifest
  that doesn't select it has been saved. This trusts the library and the disk to make saves durable.
- A picture whose file can't be written isn't counted, and that run takes in no other after it.

**Checked at run time:** that frames are counted in order with no gap, that the manifest is
undamaged, and that every survivor has a file when recording starts.

**Only tested:**
- The sample is the same with or without kills, power cuts and disk failures. They're simulated at
  the file operations, and the built program also gets real kills and a real failed write.
- Ranks follow the formula above, and give every frame the same chance.
- Reading the stream, the manifest's format, file names, replays, acknowledgments, signals, the
  lock, `verify`, and the weights that `report` and `list` print.

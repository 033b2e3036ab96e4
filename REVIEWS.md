# Reviews

## 2027-01-08: after `resize` was added (bab9060)

Two bugs were found, both in reaching a survey's folders. Neither loses a file or biases a sample.

**Tried on the built program, with nothing wrong:**
- 1,500 random surveys of 12 recordings and resizes each, against a separate model, with and without
  `--fill`, limits, checksums and replays. Files, `list`, totals and exit codes all matched.
- 3,132 runs of `resize` and `record` with a kill, an I/O error or a full disk at one file system
  call. Each left every survivor intact, and the same command then finished the job.
- Odd capacities, folder names and stray files, a linked survey folder, a manifest that's linked, cut
  short or missing, closed input, piping reef into itself, and `nohup`.
- A 4.4 GB picture, and capacities up to 30,000. `resize` took under a second. In memory-backed
  storage, 100,000 frames at that capacity took 110 s to record.

Not tried: a real power cut, FAT, a folder swapped in the middle of a write, earlier versions' surveys.

### Bug 1: if pictures/ is a link to another disk, `resize` cuts the sample and can never finish
Someone whose card is filling up may well move the pictures, and leave a link.

```sh
reef init s --seed 7 --capacity 2
printf '1 1 1\nA2 1 1\nB' | reef record s
mv s/pictures elsewhere && ln -s "$PWD/elsewhere" s/pictures
reef verify s                  # every survivor is intact
reef record s < /dev/null      # exit 0
reef resize s --capacity 1     # exit 3, however often it's run
```

**Right:** either remove frame 1's file and exit with 0, or say why not, exit with 1 and change
nothing. The disk is sound and writable, and rule 13 says that the same `resize` finishes the job.
Nothing says that pictures/ can't be a link, while the survey's folder and each survivor can.

**Seen:** the capacity becomes 1 and frame 1 leaves the sample for good, but both files stay. It
prints "access is denied", and advice to edit package.stet, which a user doesn't have. From then on
`record` exits with 3 as it starts, and going back to capacity 2 is refused. Moving the folder back
lets `resize` finish. Even without a resize, `record` starts on such a survey, and then stops with the
same message at the first picture that it would keep.

### Bug 2 (small): `init`, `record` and `resize` fail on a folder that's written as `s/.`
**Input:** `reef resize s/. --capacity 2` or `reef record s/.` on a sound survey, or
`reef init new/. --seed 7 --capacity 2`.

**Right:** the same as for `s`, since it's the same folder. `report s/.` and `verify s/.` work, and so
does `resize` with `.`, `s/./` or `s/pictures/..`.

**Seen:** exit 3, which blames the disk, and `"(an invalid path, such as one with a name that's empty,
. or .., or contains a slash)": the path or the operation is invalid`. `init` leaves an empty new/.

### For the owner to decide
These follow README.md or NOTES.md, but could hurt a user. Each was seen.

1. **A capacity can rarely be raised,** though the ticket asks for it. This is the open question in
   NOTES.md. After 20 frames in two bands at capacity 4, `resize` to 8 is refused: it "can't go above
   5". It can also strand a tow. With `--fill` at capacity 2, depths 1, 1, 6 and 11 stop intake at
   frame 4 as a band too many, and `resize` to 3 is refused.
2. **Lowering can't be undone, and gives no warning.** A slip such as 2 for 20 removes the pictures at
   once, even those with labels written into them. README.md's advice to start high leads people here.
3. **`record` can lose a survivor that's a link to another frame's file,** where `resize` would refuse.
   At seed 7 and capacity 2, record equal pictures at 1 m and 6 m, and link frame 2's file to frame
   1's. Frame 3, at 1 m, then evicts frame 1. It's acknowledged with exit 0, and frame 2 is gone.
4. **Somebody's own file can pass for a frame.** Even a `resize` to the same capacity silently removed
   pictures/20270108.jpg, named for a date, from a survey that had seen only 20 frames.
5. **`resize` can't free a completely full card,** since it first needs room for a manifest. When
   that write failed, it exited with 3 and removed nothing. Deleting a survivor by hand to make room
   gets it refused.
6. **Damage to a survivor can go unnoticed until `verify`.** One that was deleted during a recording
   didn't stop it. One that was overwritten with longer junk didn't stop `resize`, which kept it and
   removed its intact runners-up.
7. **Without checksums, a feeder that restarts inside a picture gets wrong bytes acknowledged.** After
   `1 1 8\nAA1 1 8\nAAAAAAAA`, `verify` calls frame 1 intact, and the true replay is refused.
8. **One stray depth, or another tow that starts at the next frame, shrinks the sample for good.** At
   capacity 8 with two bands, one frame at 40 m cut it from 8 pictures to 5. No `resize` undoes that.

## 2027-01-08: a second look, where the review above didn't go (fc419e2)

No new bug was found. The code hasn't changed, and bugs 1 and 2 above are still there.

**Tried on the built program, with nothing wrong:**
- 600 random surveys begun by builds of five earlier commits, then upgraded, resized and replayed.
  Each had the same files, `list` and `report` as one that this version recorded from the start.
- A folder swapped, a link to it repointed, and the unfinished file deleted, each in mid-picture.
- 22,000 runs of `report`, `list` and `verify` beside busy recordings and resizes.
- Signals inside a header, a picture and a 50 GB picture. Input from a socket, a terminal, a
  nonblocking pipe and the middle of a file. Closed and full outputs.
- An old kernel, and a disk without modes, attributes or locks, imitated by failing those calls.
- Odd numbers in headers and options, `link/../s`, a survey inside another's pictures/, a copy made
  of hard links, editors' and labelers' side files, and other programs' locks on the files.
- 100 million frames, past the eight digits of a name, in 52 s and 14 MB. 4,000 bands with `--fill`.

Still not tried: a real power cut, a real FAT disk.

### More for the owner to decide
README.md and NOTES.md allow these, but they could hurt a user. Each was seen, at seed 7.

9. **With `--acknowledge`, a new tow in an old folder loses its start, and nothing says so.** After a
   tow of 20 frames, a boot script's `init` keeps the survey, and `record` prints `saved 20`. A feeder
   with 30 new pictures forgets 1 to 20, as README.md says it may, so none is compared as a replay.
   All exit with 0, and `report` shows 30 seen of the 50 taken, in one sample that mixes both tows.
   So gap 8 needs no coincidence. Likewise, other pictures sent as frames 13 and 14, which the
   manifest doesn't remember at capacity 4, were dropped as repeats with exit 0.
10. **Putting back an older manifest removes the newer pictures.** At capacity 8, copy the manifest
    after frame 1, record to frame 4, and put the copy back, as one might for a damaged manifest.
    `verify` passes, and even `resize` to the same capacity silently removes frames 2 to 4.
11. **The lock doesn't notice a folder's contents being swapped.** During a recording, another
    survey's manifest and pictures/ were moved into the folder. The next frame overwrote that survey's
    manifest and first picture, with exit 0. And with pictures/ moved out in mid-picture and an empty
    one made, as when offloading, the frame was acknowledged though it wasn't in the survey.
12. **Labeling a picture in place makes it look damaged, and doesn't protect it.** `verify` says the
    same of it as of a corrupt one, and `record` evicts it like any other, labels and all.
13. **A replay can't put back a lost survivor.** With frame 1's file gone, `record` refuses even a
    stream that holds that very picture. It has to be cut out of the stream by hand.
14. **"Start high" wears the card.** For 30,000 one-byte frames, reef wrote 83 MB at capacity 1,000,
    3.4 GB at 10,000, and 9.4 GB at 1,000,000, which took 53 s even in memory-backed storage.
15. **A feeder that waits for each acknowledgment gets about a frame a second,** since counts are
    saved a second late. At capacity 4, 100 frames took 87 s, against 0.03 s without waiting.
16. **On a slow card, SIGTERM can leave losers in pictures/.** `record` has 5 s to stop, which isn't
    documented. With each removal slowed to 20 ms as a new band evicted 500, it left 715 files for
    501 survivors. `verify` doesn't mention extra files, so whoever labels the folder, and not `list`,
    gets the wrong sample until the next `record` or `resize`.

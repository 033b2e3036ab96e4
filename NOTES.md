# Notes

## Open questions
- Has a frame "arrived" if it's garbled or cut short? It's taken that it hasn't, so such a try leaves
  a file with that frame's name alone (rule 15). Since the disk needn't have room for both, a picture
  that replaces such a file is held in memory until it's whole. If pictures can outgrow the memory,
  the file would have to go as soon as the header comes.

## Rules that must always hold
1. Each band keeps exactly the best-ranked of the pictures that it has seen, however its places have
   changed, and a picture's size or contents never affect its chance.
2. The sample never exceeds the capacity, and no band that has been seen is left without a picture.
3. Every picture is counted exactly once, whatever is replayed.
4. The same seed and input give the same sample, with or without kills and power cuts.
5. No picture is removed until its replacement, and the selection that names it, are durable.
6. When a write fails, intake stops and says so, and no later picture gets ahead of the failed one.
7. A picture that doesn't match the checksum in its header is never counted, kept or acknowledged,
   never costs a survivor its place, and no later picture gets ahead of it.
8. The same pictures give the same sample with or without checksums, however many garbled tries were
   refused on the way.
9. `record` takes in nothing if it starts with a survivor that's missing or cut short.
10. A picture that's set aside is counted exactly once, is never written or kept, and its arrival
    changes no band's count, survivors or weight.
11. With `--fill`, after every frame, the sample holds as many pictures as the capacity, or all that
    weren't set aside if those are fewer.
12. Resizing changes no count, and no file of a picture that stays. One that's refused changes nothing.
13. After a kill, a power cut or a failed write in `resize`, the survey has either its old capacity
    and sample or its new ones, with every survivor's file in place. The same `resize` then finishes
    the job.
14. A resized survey has the sample that it would have had with that capacity from the start. So a
    capacity that would add a place to a band that has dropped a picture is refused.
15. No file that's named for an uncounted frame is removed or written over before that frame arrives.
16. Once the stream has been replayed, pictures/ holds the same files with or without kills.
17. No eviction loses a survivor through a link that was there when the command started.

## Other rules
- Pictures come on standard input, so any camera needs only a small feeder.
- A stream that skips a frame is refused. If that frame is gone for good, the sample so far stands,
  and the rest of the tow needs a new survey.
- The bound is in pictures, since one in bytes would favor small ones.
- Intake stops at the first picture of a band that the capacity has no place for, even with `--fill`.
- A stray depth that the limits don't rule out opens a band, even above the surface. Without
  `--fill`, the others' shares then shrink, and what they drop is gone for good.
- A picture that's set aside is otherwise a frame like any other. It's numbered in order, checked
  against its checksum, saved in the counts, acknowledged, and skipped in a replay.
- A limit is a depth, so it may be negative, but not `?`. Given only one, `init` doesn't count the
  bands, and takes even a limit that leaves no depth inside.
- A header doesn't name its tow, so another tow that starts at exactly the next frame is taken for
  the rest of this one.
- FAT and exFAT are allowed, though a power cut there can lose the manifest.
- Without `--fill`, bands get equal shares: the capacity divided by the number of bands, rounded
  down. A sparse band's spare places aren't lent to the others.
- A depth on the border of two bands belongs to the deeper one.
- If two ranks tie, the earlier picture wins.
- A depth has to be `?` or within 11,000 m of the surface, whatever the limits, and a header's line
  at most 256 bytes with its checksum and newline. A picture may be empty, and its bytes are never
  interpreted.
- Of a survey's plan, which includes its limits and `--fill`, only the capacity can change. `init`
  with the plan as it now is keeps the survey, and another is refused.
- `resize` needs every survivor in place, even one that it would give up. It clears up pictures/ as
  `record` does, even if the capacity stays the same, but not if it refuses.
- For rule 17, `record` and `resize` also refuse while a survivor is a symbolic link to an unfinished
  file in pictures/. And they take no survivor that's a symbolic link while a frame's name, or an
  unfinished one, leads to a folder, since the link might lead through it.
- `init` refuses an extension of over 32 characters even if the survey already has that one.
- To `init`, a folder with lost+found isn't empty, so a survey on a new disk needs a subfolder.
- A `record`, `resize` or `init` on a survey that's being recorded or resized is refused, and doesn't
  wait.
- If a survey's folder is moved during a recording, intake stops at the next write, with exit code 1.
  A swap in the few system calls between that check and the write goes unnoticed.
- While the stream stalls inside a picture or its header, unsaved counts wait for it to go on.
- Within one run's stream, each frame has to follow the one before it. A replay needs a new run.
- A replay is refused if frame 1, a survivor or the last counted frame differs in depth, size or
  contents. Other frames aren't remembered, so they aren't compared. Nor is frame 1 in a survey that
  reef's first version began. A frame that was set aside is compared by the depth that it came with,
  and `?` differs from every number.
- A picture that fails its checksum is reported as that, and not as another tow or a band too many.
  If the input ends inside a picture, that's what is reported, with or without a checksum.
- `record` looks at the survivors only as it starts, and names the first bad one. A link that dangles
  or loops counts as missing. A survivor that can't be looked up stops it with exit code 3.
- A pictures/ link that loops counts as one that dangles. One that ends inside the survey's folder
  works, whatever way it takes.
- `verify` follows a survivor's link wherever it leads. One that dangles, loops or leads to
  anything but a file is damage.
- `verify` goes by a name alone to call something "not in the sample", even a folder or a link that
  dangles. If it can't list pictures/, it says so, and exits with 3 unless it found damage.
- Evicting a survivor that's a link removes only the link.
- In pictures/, `record` removes unfinished files, and any file that's named for a counted frame but
  isn't in the sample. It stops if it can't remove a picture, whole or unfinished. It leaves files
  with other kinds of names alone.
- A file that's named for an uncounted frame goes when that frame arrives, even if the picture is set
  aside, but not if it's refused as a band too many. If it's a link, only the link goes.
- `record` lists pictures/ only as it starts. So a file that's put there during a recording, for a
  frame that then loses, stays until the next `record` or `resize`.
- A weight is rounded to the nearest millionth, and a tie to the even one. `list` also gives the two
  exact counts behind it.

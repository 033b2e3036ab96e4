# Notes

## Rules that must always hold
1. Each band keeps exactly the best-ranked of the pictures that it has seen, however its places have
   changed, and a picture's size or contents never affect its chance.
2. The sample never exceeds the capacity, and no band that has been seen is left without a picture.
   With `--fill`, after every frame, it holds as many pictures as the capacity, or all that weren't
   set aside if those are fewer.
3. Every picture is counted exactly once, whatever is replayed. One that's set aside is never written
   or kept, and changes no band's count, survivors or weight.
4. The same seed and pictures give the same sample, and after a replay the same files in pictures/,
   with or without kills, power cuts, checksums and garbled tries.
5. No picture is removed until its replacement, and the selection that names it, are durable. No
   eviction loses a survivor through a link that was there when the command started.
6. When a write fails, or a picture doesn't match its header, intake stops and says so, and no later
   picture gets ahead of that one. A picture that doesn't match is never counted, kept or
   acknowledged, and never costs a survivor its place.
7. `record` takes in nothing if it starts with a survivor that's missing or cut short.
8. A resized survey has the sample that it would have had with that capacity from the start, so a
   capacity that would add a place to a band that has dropped a picture is refused. Resizing changes
   no count, and no file of a picture that stays. One that's refused changes nothing.
9. After a kill, a power cut or a failed write in `resize`, the survey has either its old capacity
   and sample or its new ones, with every survivor's file in place. The same `resize` then finishes
   the job.
10. No file that's named for an uncounted frame is removed or written over before that frame arrives.
    A frame that's garbled or cut short hasn't arrived.

## Other rules
### The plan
- Of a survey's plan, only the capacity can change. `init` with the plan as it now is keeps the
  survey, and another is refused, as is an extension of over 32 characters that it already has.
- To `init`, a folder with lost+found isn't empty, so a survey on a new disk needs a subfolder.
- A limit is a depth, so it may be negative, but not `?`. Given only one, `init` doesn't count the
  bands, and takes even a limit that leaves no depth inside.

### The sample
- A depth on the border of two bands belongs to the deeper one, and there are bands above the
  surface too.
- An equal share is the capacity divided by the number of bands, rounded down.
- If two ranks tie, the earlier picture wins.
- A weight that's halfway between two millionths is rounded to the even one.

### The stream
- A depth has to be `?` or within 11,000 m of the surface, whatever the limits, and a header's line
  at most 256 bytes with its checksum and newline. A picture may be empty, and its bytes are never
  interpreted.
- Within one run's stream, each frame has to follow the one before it, so a replay needs a new run.
  If a frame is gone for good, the sample so far stands, and the rest of the tow needs a new survey.
- A picture that's set aside is numbered, checked against its checksum, acknowledged and skipped in a
  replay like any other. `report` includes it in the total, and has a line for each reason there is.
- A replay is refused if frame 1, a survivor or the last counted frame differs in size, contents or
  depth, and `?` differs from every number. Other frames aren't remembered, so they aren't compared.
  Nor is frame 1 in a survey that reef's first version began.
- Another tow that starts at exactly the next frame is taken for the rest of this one.
- A picture that fails its checksum is reported as that, and not as another tow or a band too many.
  If the input ends inside a picture, that's what is reported, with or without a checksum.
- While the stream stalls inside a picture or its header, unsaved counts wait for it to go on.

### The folder
- A `record`, `resize` or `init` on a survey that's being recorded or resized is refused, and doesn't
  wait.
- If a survey's folder is moved during a recording, intake stops at the next write, with exit code 1.
- A final `/.` on a folder's name is ignored, except that the root, written as `/.`, is an invalid
  path, with exit code 3.
- `record` and `resize` look at the survivors and list pictures/ only as they start. So a file that's
  put there during a recording, for a frame that then loses, stays until the next of them.
- They name the first bad survivor, even one that `resize` would give up. One that can't be looked up
  stops them with exit code 3.
- They stop if they can't remove a picture, whole or unfinished, and leave files with other kinds of
  names alone. `resize` clears up even if the capacity stays the same.
- A file that's named for an uncounted frame goes when that frame arrives, even if the picture is set
  aside, but not if it's refused as a band too many.
- `verify` goes by a name alone to call something "not in the sample", even a folder or a link that
  dangles. If it can't list pictures/, it says so, and exits with 3 unless it found damage.

### Links
- Removing a link from pictures/ removes only the link.
- Every command that looks at a survivor judges a link by what it leads to. One that dangles or loops
  counts as missing, and to `verify`, one that leads to anything but a file is damage.
- A pictures/ link that loops counts as one that dangles. One that ends inside the survey's folder
  works, whatever way it takes.
- For rule 5, `record` and `resize` refuse a survivor that's a symbolic link in three cases, and name
  both files. It leads to the same file as another frame's picture, whether or not either would go.
  It leads to an unfinished file in pictures/. Or a frame's name, or an unfinished one, leads to a
  folder, since any link might go through that.

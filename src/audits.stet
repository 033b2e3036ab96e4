// Checks pictures/ against the manifest. It takes no lock, so it can run during a tow.
import crc
import error
import io
import ./bands { Picture }
import ./layout { picture_path, stored_frames }
import ./manifest
import ./plans { Frame }

// A file that only couldn't be read isn't damage, since it may well be intact.
data Finding { frame: Frame, problem: Text, is_damage: Bool }

// Both lists are in the order of their frames.
pub type Audit {
  findings: List<Finding>,   // for each survivor that isn't what the camera sent, or can't be read
  extras: List<Path>,        // what's named like a frame's picture, but isn't in the sample
  listing_error: io.Error?,  // why the extras couldn't be looked for
}

pub data Unreadable { count: Int }

pub Unreadable is Shown {
  fn text(self) -> LogLine { "{@count} of the survivors couldn't be read" }
}

pub fn audit(folder: Path) -> Audit {
  sample = manifest.load(folder)
  findings = sample.survivors().filter_map(picture => {
    inspect(picture_path(folder, sample.plan, picture.frame), picture)
  })

  var listing_error: io.Error? = none
  stored = stored_frames(folder, sample.plan) catch e {
    // What isn't a folder, or is a link that loops, holds no files.
    if e.reason is not :not_folder | :invalid { listing_error = e }
    Set<Frame>()
  }

  // A recorder may have evicted some pictures meanwhile, and kept others.
  still_kept = manifest.load(folder).kept_frames()
  extras = stored.difference(sample.kept_frames()).difference(still_kept).keys().sorted()
  Audit {
    findings: findings
      .filter(finding => still_kept.has(finding.frame))
      .sorted_by(finding => finding.frame),
    extras: extras.map(frame => picture_path(folder, sample.plan, frame)),
    listing_error,
  }
}

// What `verify` prints, whether or not the survey passes.
pub fn Audit.lines(self) -> List<Text> {
  var lines = @findings.map(finding => finding.problem)
  for extra in @extras { lines.push("{extra.display()}: not in the sample") }
  if @findings.is_empty() and @listing_error is none { lines.push("every survivor is intact") }
  lines
}

// Fails unless the survey passes, which extras don't prevent. Damage comes before a survivor that
// couldn't be read, and that comes before a listing that failed, which is then only logged.
pub fn Audit.judge(self) {
  if @listing_error is some(cause) {
    if @findings.is_empty() { fail cause }
    Log.line("reef: {cause}")
  }

  if @findings.any(finding => finding.is_damage) {
    fail error.other("the check failed for {@findings.size} of the survivors")
  }

  if not @findings.is_empty() { fail Unreadable { count: @findings.size } }
}

fn inspect(path: Path, picture: Picture) -> Finding? {
  frame = picture.frame
  is_whole = has_contents_of(path, picture) catch e {
    // Links that form a loop are `invalid`, and lead to nothing.
    is_damage = e.reason is :missing | :invalid | :not_file | :is_folder | :not_folder
    return Finding { frame, problem: e.unquoted(), is_damage }
  }

  if is_whole { return none }
  Finding { frame, problem: "{path.display()}: it differs from what was recorded", is_damage: true }
}

fn has_contents_of(path: Path, picture: Picture) -> Bool {
  // A survivor may be a link to another disk. But then `open` also takes a device, which may pass
  // for an empty picture, or never end.
  target = path.any_links()
  if io.stat(target) is some(found) and not (found.kind is :file | :folder) {
    fail io.error(path, :not_file)
  }

  file = io.open(target)
  if file.size() != picture.size { return false }

  var crc32c: u32 = 0
  file.read_with(piece => { crc32c = crc.crc32c(crc32c, piece) })
  crc32c == picture.crc32c
}

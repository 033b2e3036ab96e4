// Checks the survivors' files against the manifest. It takes no lock, so it can run during a tow.
import crc
import io
import ./bands { Picture }
import ./manifest
import ./plans { Frame }
import ./surveys

// A file that only couldn't be read isn't damage, since it may well be intact.
pub data Finding { frame: Frame, problem: Text, is_damage: Bool }

// Returns a finding for each survivor whose file isn't what the camera sent, or can't be read.
pub fn audit(top: Path) -> List<Finding> {
  sample = manifest.load(top)
  findings = sample.survivors().filter_map(picture => {
    inspect(surveys.picture_path(top, sample.plan, picture.frame), picture)
  })

  // A recorder may have evicted some of them meanwhile.
  still_kept = manifest.load(top).kept_frames()
  findings.filter(finding => still_kept.has(finding.frame)).sorted_by(finding => finding.frame)
}

fn inspect(path: Path, picture: Picture) -> Finding? {
  frame = picture.frame
  is_whole = has_contents_of(path, picture) catch e {
    // Links that form a loop are `invalid`, and lead to nothing.
    is_damage = e.reason is :missing | :invalid | :not_file | :is_folder | :not_folder
    return Finding { frame, problem: e.unquoted(), is_damage }
  }

  if is_whole { return none }
  Finding { frame, problem: "{path.display()}: it differs from what was recorded", is_damage: true }
}

fn has_contents_of(path: Path, picture: Picture) -> Bool {
  // A survivor may be a link to another disk. But then `open` also takes a device, which may pass
  // for an empty picture, or never end.
  target = path.any_links()
  if io.stat(target) is some(found) and not (found.kind is :file | :folder) {
    fail io.error(path, :not_file)
  }

  file = io.open(target)
  if file.size() != picture.size { return false }

  var checksum: u32 = 0
  file.read_with(piece => { checksum = crc.crc32c(checksum, piece) })
  checksum == picture.checksum
}

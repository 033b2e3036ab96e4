// Checks the survivors' files against the manifest. It takes no lock, so it can run during a tow.
import crc
import io
import ./bands { Picture }
import ./manifest
import ./plans { Frame }
import ./surveys

pub data Finding { frame: Frame, problem: Text }

// Returns a finding for each survivor whose file isn't what the camera sent.
pub fn audit(top: Path) -> List<Finding> {
  sample = manifest.load(top)
  findings = sample.survivors().filter_map(picture => {
    path = surveys.picture_path(top, sample.plan, picture.frame)
    problem_with(path, picture).map(problem => Finding { frame: picture.frame, problem })
  })

  // A recorder may have evicted some of them meanwhile.
  still_kept = manifest.load(top).kept_frames()
  findings.filter(finding => still_kept.has(finding.frame)).sorted_by(finding => finding.frame)
}

fn problem_with(path: Path, picture: Picture) -> Text? {
  is_whole = has_contents_of(path, picture) catch e { return e.unquoted() }
  if is_whole { none } else { "{path.display()}: it differs from what was recorded" }
}

fn has_contents_of(path: Path, picture: Picture) -> Bool {
  file = io.open(path)
  if file.size() != picture.size { return false }

  var checksum: u32 = 0
  file.read_with(piece => { checksum = crc.crc32c(checksum, piece) })
  checksum == picture.checksum
}

// Tells a replay from another tow's stream, whose first pictures would otherwise be taken for
// repeats, and go uncounted. The manifest only remembers the survivors, and the first and last
// frames that were counted, so those are the frames that are compared.
import error
import ./bands { Picture }
import ./feeds { Feed, Header }
import ./plans { Frame }
import ./samples { Sample }

pub type Replay { known: Map<Frame, Picture> }

pub fn Replay.of(sample: Sample) -> Replay {
  var known = Map.of(sample.survivors(), picture => (picture.frame, picture))
  if sample.first is some(oldest) { known[oldest.frame] = oldest }
  if sample.last is some(newest) { known[newest.frame] = newest }
  Replay { known }
}

// Reads past a picture that an earlier run counted.
pub fn Replay.skip(self, header: Header, edit feed: Feed) {
  crc32c = feed.read_body(header, _ => {})
  original = @known.get(header.frame) else return
  if (header.depth, header.size, crc32c) != (original.depth, original.size, original.crc32c) {
    fail error.other(
      "this isn't a replay, since frame {header.frame} differs from the recorded one"
    )
  }
}

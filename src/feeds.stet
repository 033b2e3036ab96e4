// Reads the camera's stream. Each picture is a line, FRAME DEPTH SIZE with an optional CHECKSUM,
// and then SIZE bytes. DEPTH is ? if there was no reading.
import codec
import crc
import io
import sha256
import tasks
import ./plans { Depth, Frame, Meters }

// Far more than any header needs. Without it, a wrong SIZE could make a line of a whole picture.
const max_header_bytes = 256

// The SHA-256 of a picture's bytes, as the feeder knew them.
pub type Checksum = List<u8> where it.size == 32

pub data Header { frame: Frame, depth: Depth?, size: Size, checksum: Checksum? }

spec fn Header.describes(self, picture: [u8]) -> Bool {
  picture.size == @size and if @checksum is some(checksum) { sha256.sha256_of(picture) == checksum }
}

pub type Feed { input: io.Reader, previous: Frame? = none }

// What can be wrong with a stream. A read that fails is an io.Error.
pub type FeedError =
  | bad_header(offset: Int)
  | out_of_order(frame: Frame, previous: Frame)
  | cut_short(frame: Frame)
  | garbled(frame: Frame)

pub FeedError is Shown {
  fn text(self) -> LogLine {
    match self {
      :bad_header(offset) => "expected FRAME DEPTH SIZE, as in `1 12.345 80000`, at byte {offset}; only a SHA-256 may follow"
      :out_of_order(frame, previous) => "frame {frame} can't follow frame {previous}"
      :cut_short(frame) => "the input ends inside frame {frame}"
      :garbled(frame) => "frame {frame} doesn't match the checksum in its header"
    }
  }
}

pub fn Feed.new(take input: io.Reader) -> Feed { Feed { input } }

// Returns false if the time runs out before any more input arrives, or its end.
pub fn Feed.wait_for_input(edit self, limit: Duration) -> Bool {
  _ = tasks.limit_waits(limit, () => @input.fill(1)) catch e {
    if e.reason is :busy | :canceled { return false }
    fail e
  }

  true
}

// Returns none at the end of the input.
pub fn Feed.read_header(edit self) -> Header? {
  offset = @input.position()
  next_line = @input.read_until('\n', max_header_bytes) catch e {
    if e.reason is :too_large { fail FeedError.bad_header(offset) }
    fail e
  }

  line = try next_line

  // A header that the end of the input cut off may still look like one.
  has_newline = @input.position() - offset > line.size
  if not has_newline { fail FeedError.bad_header(offset) }
  header = parse_header(line) else fail FeedError.bad_header(offset)
  if @previous is some(previous) and header.frame != previous + 1 {
    fail FeedError.out_of_order(header.frame, previous)
  }

  @previous = header.frame
  header
}

// Passes on the picture that follows `header` a piece at a time, and returns its CRC-32C. Until
// it returns, the pieces may turn out to be garbled.
pub fn Feed.read_body<E>(edit self, header: Header, add: fn([u8]) fails E) -> u32 {
  // It succeeds only if the stream's next bytes are the picture that the header describes.
  claim every stream: List<u8> {
    if succeeds and io.holds(@input.name, stream) {
      header.describes(stream.slice((old @input).position(), @input.position()) else [])
    }
  }

  var remaining = header.size, crc32c: u32 = 0, hash = sha256.Sha256()
  spec start = @input.position()
  spec var passed: [u8] = []
  while remaining > 0 {
    invariant passed.size == header.size - remaining and @input.position() == start + passed.size
    invariant header.checksum is none or hash.has_input(passed)
    invariant every stream: List<u8> {
      if io.holds(@input.name, stream) {
        passed == (stream.slice(start, @input.position()) else [])
      }
    }

    if @input.fill(1) == 0 { fail FeedError.cut_short(header.frame) }
    piece = @input.buffered().first_items(remaining)
    add(piece)
    crc32c = crc.crc32c(crc32c, piece)
    if header.checksum is not none {
      spec was = hash
      hash.add(piece)
      proof hash.add_appends_input(was, passed, piece)
    }

    spec passed = passed + piece
    remaining -= piece.size
    @input.skip(piece.size)
  }

  if header.checksum is some(checksum) {
    proof hash.digest_matches_spec(passed)
    if hash.digest() != checksum { fail FeedError.garbled(header.frame) }
  }

  crc32c
}

fn parse_header(line: [u8]) -> Header? {
  fields = (try line.utf8()).words().list()
  [frame, depth, size, ..] = fields else return none
  Header {
    frame: try Frame.of(try frame.to_int()),
    depth: if depth == "?" { none } else { try Depth.of(try Meters.read(depth)) },
    size: try Size.of(try size.to_int()),
    checksum: match fields[3..] {
      [] => none
      [digits] => try Checksum.of(try codec.from_hex(digits))
      else => return none
    },
  }
}

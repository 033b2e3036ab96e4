import system { FakeDisk, FakeStdin }

with Fs, Disk, FileInfo, FileControl = FakeDisk.new(), Stdin = FakeStdin.new([])

// Describes each picture as "FRAME DEPTH CONTENTS".
fn read_all(stream: [u8]) -> List<Text> {
  Stdin.input = stream
  var feed = Feed(io.stdin()), pictures = List<Text>()
  while feed.read_header() is some(header) {
    var body = List<u8>()
    crc32c = feed.read_body(header, piece => body.extend(piece))
    expect body.size == header.size and crc32c == crc.crc32c(0, body)
    depth = if header.depth is some(meters) { "{meters}" } else { "none" }
    pictures.push("{header.frame} {depth} {body.utf8_lossy()}")
  }

  pictures
}

test "pictures may hold any bytes, or none" {
  expect read_all("").is_empty()
  expect read_all("8 1.5 3\na\nb9 -0.02 0\r\n10 11000 1\nc")
    == ["8 1.500 a\nb", "9 -0.020 ", "10 11000.000 c"]
}

test "a depth may be a question mark" {
  expect read_all("1 ? 1\na2 ? 3 {sum_abc}\nabc3 0 0\n") == ["1 none a", "2 none abc", "3 0.000 "]
}

test "a picture may be larger than one read" {
  body = "0123456789".repeat(20_000)
  expect read_all("1 2 {body.size}\n{body}2 2 1\nx") == ["1 2.000 {body}", "2 2.000 x"]
}

test "a bad header is refused with its offset" {
  too_long = "2".repeat(300)
  header: Str = each(
    "\n",
    "2 3\n",
    "2 3 1 1\n",
    "0 3 1\n",
    "2 nan 1\n",
    "2 11000.001 1\n",
    "2 -11000.001 1\n",
    "2 3.0001 1\n",
    "2 ?? 1\n",
    "2 -? 1\n",
    "2 3? 1\n",
    "? 3 1\n",
    "2 3 ?\n",
    "2 3 -1\n",
    "2 3 9223372036854775807\n",
    "2 3 0",
    too_long,
  )
  expect read_all("1 3 1\nx{header}") fails :bad_header(7)
}

// What sha256sum gives for abc, and for no bytes.
const sum_abc = "ba7816bf8f01cfea414140de5dae2223b00361a396177a9cb410ff61f20015ad"
const sum_empty = "e3b0c44298fc1c149afbf4c8996fb92427ae41e4649b934ca495991b7852b855"

test "a header may end with a checksum, in either case" {
  spellings: List<Text> = [sum_abc, sum_abc.upper_ascii(), sum_abc.replace("a", "A")]
  expect read_all("1 2 3 {each(spellings)}\nabc2 2 1\nx3 2 0 {sum_empty}\r\n")
    == ["1 2.000 abc", "2 2.000 x", "3 2.000 "]
}

test "a fourth field that isn't a checksum, or a fifth, makes a bad header" {
  endings: List<Text> = [
    "-",
    sum_abc[1..],
    sum_abc[2..],
    "{sum_abc}0",
    "{sum_abc}00",
    "g{sum_abc[1..]}",
    "+{sum_abc[1..]}",
    "0x{sum_abc[2..]}",
    "é{sum_abc[2..]}",
    "{sum_abc[..32]} {sum_abc[32..]}",
    "{sum_abc} -",
    "{sum_abc} {sum_abc}",
  ]
  expect read_all("1 3 1\nx2 3 3 {each(endings)}\nabc") fails :bad_header(7)
}

test "every digit of a checksum counts, even for an empty picture" {
  at = each(0..64)
  other_digit = if sum_empty[at] == '0' { "1" } else { "0" }
  expect read_all("1 2 0 {sum_empty[..at]}{other_digit}{sum_empty[at + 1..]}\n") fails :garbled(1)
}

test "a checksum covers all of a picture that's larger than one read" {
  middle = "reef".repeat(100_000)
  header = "1 2 {middle.size + 2} {codec.hex(sha256.sha256("<{middle}>"))}\n"
  expect read_all("{header}<{middle}>") == ["1 2.000 <{middle}>"]
  expect read_all("{header}({middle}>") fails :garbled(1)
  expect read_all("{header}<{middle})") fails :garbled(1)
}

test "a header's line may have 256 bytes with its newline, and no more" {
  expect read_all("{"1 3 1".pad_end(255)}\nx") == ["1 3.000 x"]
  expect read_all("{"1 3 1".pad_end(256)}\nx") fails :bad_header(0)
}

test "frames can't be skipped, repeated or reordered" {
  frame = each(4, 5, 7)
  expect read_all("5 3 1\nx{frame} 3 1\nx") fails :out_of_order(_, 5)
}

test "half a picture is refused" { expect read_all("1 3 4\nab") fails :cut_short(1) }

test "damaged input never panics" (position: u8, byte: u8) {
  var stream = copy "1 2.5 3\nabc2 -7 10\n0123456789".bytes
  stream[Int(position) % stream.size] = byte
  _ = read_all(stream) catch FeedError(_) {}
}

fn Feed.drain(edit self, waits: Bool) fails io.Error | FeedError {
  loop {
    if waits { _ = @wait_for_input(1s) }
    header = @read_header() else return
    _ = @read_body(header, _ => {})
  }
}

test "wherever a read fails, the stream isn't blamed, or taken to have ended" {
  waits = each(true, false)
  for at, byte in "1 2 2\nab2 7 0\n".bytes { Stdin.after(1ms * at, [byte]) }
  var feed = Feed(io.stdin())
  simulate(() => feed.drain(waits)) catch io.Error(_) { return }
  expect feed.previous == 2
}

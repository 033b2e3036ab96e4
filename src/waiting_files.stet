// A file in pictures/ may be named for a frame that's still to come, whether a kill left it, an
// older manifest was put back, or it's somebody's own. It waits there until that frame has arrived
// whole, and then goes, even if the picture loses.
part of surveys

fn Survey.has_waiting_file(self, frame: Frame) -> Bool {
  frame > @sample.seen() and @stored.has(frame)
}

// Takes in the next picture, when a file is waiting under its name. The claims on `take_in`, which
// is its only caller, cover this too.
fn Survey.take_over_name(edit self, header: Header, rank: u64, edit feed: Feed) {
  proved require header.frame == @sample.seen() + 1
  claim if io.save_with failed _ { fails and identical(@sample, old @sample) }

  if @sample.would_keep(header.depth, rank) {
    // The file mustn't be lost to a garbled try, and the disk needn't have room for both. So the
    // picture is held in memory until it's whole.
    var whole = List<u8>()
    crc32c = feed.read_body(header, piece => whole.extend(piece))
    @displace(header.frame)
    @store(header.frame, add => add(whole))
    @sample.add(picture_of(header, rank, crc32c))
    @commit()
  } else {
    // The picture is counted first, since one that's refused as a band too many leaves the file.
    crc32c = feed.read_body(header, _ => {})
    @sample.add(picture_of(header, rank, crc32c))
    @displace(header.frame)
  }
}

// Removes the file that had a frame's name before that frame arrived.
fn Survey.displace(edit self, frame: Frame) {
  // The manifest on the disk hasn't counted that frame, so it can't name this file.
  proved require frame > @saved and not @selects(frame)
  claim never uses files except [Survey.remove_picture]
  claim before Survey.remove_picture(_, removed) { removed == frame }

  @remove_picture(frame)
}

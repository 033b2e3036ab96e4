fn band_of_ranks(ranks: [u64], share: Share) -> Band {
  var band = Band()
  for index, rank in ranks {
    band.add(Picture { frame: index + 1, depth: 0, rank, size: 0, crc32c: 0 }, share)
  }

  band
}

fn Band.frames(self) -> List<Int> { @kept.map(picture => Int(picture.frame)) }

test "a better picture replaces the worst, and a worse one is only counted" {
  band = band_of_ranks([50, 30, 10, 90], 2)
  expect band.frames() == [3, 2] and band.seen == 4
}

test "the earlier picture wins a tie" { expect band_of_ranks([5, 5, 5], 2).frames() == [1, 2] }

test "shrinking drops the worst, and keeps the count" {
  var band = band_of_ranks([50, 10, 30], 3)
  band.shrink_to(1)
  expect band.frames() == [2] and band.seen == 3
}

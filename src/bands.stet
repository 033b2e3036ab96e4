// One depth band: how many pictures it has seen, and the best-ranked of them.
import bytes { Bytes }
import ./plans { Depth, Frame, Share }

// What's known of a picture, apart from its bytes. `depth` is none if there was no reading.
pub data Picture { frame: Frame, depth: Depth?, rank: u64, size: Size, crc32c: u32 }

// Manifests have always had the CRC under this name, though it isn't the checksum in a header.
pub Picture is Bytes { crc32c as "checksum" }

pub fn Picture.banded_depth(self) -> Depth {
  @depth else panic("a picture with no depth belongs to no band")
}

pub type Band { pub readonly seen: Size = 0, pub readonly kept: List<Picture> = [] }
  claim every i in 1..@kept.size { @kept[i - 1].rank <= @kept[i].rank }

pub Band is Bytes

pub fn Band.new() -> Band { Band {} }

// Whether this band is what you'd get by storing all of `arrivals`, and then choosing the best.
pub spec fn Band.is_sample_of(self, arrivals: [Picture], share: Int) -> Bool {
  share >= 0 and @seen == arrivals.size and @kept == by_rank(arrivals)[..min(share, arrivals.size)]
}

// Sorts the pictures, best first. Those that tie stay in the order of their arrival.
spec fn by_rank(arrivals: [Picture]) -> [Picture] {
  claim result.size == arrivals.size and is_permutation(result, arrivals)
  claim every i in 1..result.size { result[i - 1].rank <= result[i].rank }

  newest = arrivals.last() else return []
  others = by_rank(arrivals[..arrivals.size - 1])
  at = others.find_where(other => other.rank > newest.rank) else others.size
  others[..at] + [newest] + others[at..]
}

// How many of the kept pictures a newcomer of this rank would come after.
pub fn Band.place_of(self, rank: u64) -> Size { @kept.partition_point(other => other.rank <= rank) }

pub fn Band.add(edit self, picture: Picture, share: Share) {
  claim every arrivals: [Picture] {
    if (old self).is_sample_of(arrivals, share) { @is_sample_of(arrivals + [picture], share) }
  }

  claim every survivor in @kept {
    (old @kept).has(survivor) or (survivor == picture and (old self).place_of(picture.rank) < share)
  }

  place = @place_of(picture.rank)
  @seen += 1
  @kept.insert(place, picture)
  @kept.truncate(share)
}

// This is for good. A larger share couldn't be filled fairly, as the runners-up are gone.
pub fn Band.shrink_to(edit self, share: Share) { @kept.truncate(share) }

// Whether these are the same bands with the same counts, less some of their worst pictures.
pub spec fn are_cut_from(by_index: Map<Int, Band>, before: Map<Int, Band>) -> Bool {
  by_index.keys() == before.keys() and every index, band in by_index {
    before.get(index) is some(was)
      and band.seen == was.seen
      and band.kept.size <= was.kept.size
      and band.kept == was.kept[..band.kept.size]
  }
}

pub proof fn keeps_the_best(band: Band, arrivals: [Picture], share: Int) {
  require band.is_sample_of(arrivals, share)
  claim every survivor in band.kept { arrivals.has(survivor) }
  claim every other in arrivals {
    band.kept.has(other) or every survivor in band.kept { survivor.rank <= other.rank }
  }

  spec ranked = by_rank(arrivals)
  prove every j in 0..ranked.size {
    every i in 0..j { ranked[i].rank <= ranked[j].rank }
  }
}

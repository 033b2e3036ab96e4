// What's decided before a survey starts, and the three things that follow from it: a picture's
// rank, its band, and each band's share of the sample.
import sha256

pub type Meters = Decimal(3)

// No sea is deeper than this. A sensor near the surface may read below zero.
pub type Depth = Meters where -11_000 <= it <= 11_000
pub type BandWidth = Meters where 0 < it <= 11_000
pub type Capacity = Size where it >= 1

// A picture's place in the survey's stream.
pub type Frame = Size where it >= 1

pub data Plan { seed: u64, capacity: Capacity, band_width: BandWidth }

// A lower rank is better. Changing this would change the sample of every survey that's under way.
pub fn Plan.rank_of(self, frame: Frame) -> u64 {
  sha256.sha256("{@seed}:{frame}").be64(0) else panic("a digest has 32 bytes")
}

// Band 0 starts at the surface.
pub fn Plan.band_of(self, depth: Depth) -> Int {
  claim result * @band_width.units <= depth.units < (result + 1) * @band_width.units

  depth.units.floor_div(@band_width.units)
}

// How many pictures each band may keep.
pub fn Plan.share(self, band_count: Int) -> Size {
  require band_count >= 1
  claim result * band_count <= @capacity < (result + 1) * band_count

  @capacity / band_count
}

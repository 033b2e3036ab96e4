// What's decided before a survey starts, and what follows from it: a picture's rank, band and file
// name, and each band's share of the sample.
import sha256

pub type Meters = Decimal(3)

// No sea is deeper than this. A sensor near the surface may read below zero.
pub type Depth = Meters where -11_000 <= it <= 11_000
pub type BandWidth = Meters where 0 < it <= 11_000
pub type Capacity = Int where it >= 1
pub type Share = Int where it >= 0

// A picture's place in the survey's stream.
pub type Frame = Size where it >= 1

// What the pictures' file names end with, after the dot.
pub type Extension = Text
  where not it.is_empty() and it.bytes.all(byte => byte.is_letter() or byte.is_digit()),
    "must be letters and digits"

pub data Plan {
  seed: u64,
  capacity: Capacity,
  band_width: BandWidth,
  extension: Extension = "jpg",
  min_depth: Depth? = none,
  max_depth: Depth? = none,
  fills: Bool = false,  // whether places are dealt, and not shared equally
}

// A lower rank is better. Changing this would change the sample of every survey that's under way.
pub fn Plan.rank_of(self, frame: Frame) -> u64 {
  sha256.sha256("{@seed}:{frame}").be64(0) else panic("a digest has 32 bytes")
}

// Why a picture is set aside, which means that it's counted, but belongs to no band.
pub type Reason = too_shallow | too_deep | no_depth

pub type Destination = band(Int) | aside(Reason)

pub fn Plan.destination_of(self, reading: Depth?) -> Destination {
  claim (result == :aside(:no_depth)) == (reading is none)
  claim if reading is some(depth) {
    is_shallow = @min_depth is some(minimum) and depth < minimum
    is_deep = @max_depth is some(maximum) and maximum <= depth
    (result == :band(@band_of(depth))) == not (is_shallow or is_deep)
      and (if result == :aside(:too_shallow) { is_shallow })
      and (if result == :aside(:too_deep) { is_deep })
  }

  depth = reading else return :aside(:no_depth)
  if @min_depth is some(limit) and depth < limit { return :aside(:too_shallow) }
  if @max_depth is some(limit) and depth >= limit { return :aside(:too_deep) }
  :band(@band_of(depth))
}

// How many bands the depths from `min_depth` to just above `max_depth` reach into.
pub fn bands_reached(min_depth: Depth, max_depth: Depth, band_width: BandWidth) -> Int {
  claim result
    == (max_depth.units - 1).floor_div(band_width.units)
      - min_depth.units.floor_div(band_width.units)
      + 1

  max_depth.units.ceil_div(band_width.units) - min_depth.units.floor_div(band_width.units)
}

// Band 0 starts at the surface.
pub fn Plan.band_of(self, depth: Depth) -> Int {
  claim result * @band_width.units <= depth.units < (result + 1) * @band_width.units

  depth.units.floor_div(@band_width.units)
}

// The depth at which a band begins, which is where the one above it ends.
pub fn Plan.top_of(self, band: Int) -> Meters { Meters.units(band * @band_width.units) }

// Before they're cut, the borders of a picture's band enclose its depth, and are one band apart.
// Only this says where a border beyond 11,000 m is, since `borders_are_exact` has no depth there.
pub proof fn borders_enclose(plan: Plan, depth: Depth) {
  spec band = plan.band_of(depth)
  claim plan.top_of(band) <= depth < plan.top_of(band + 1)
  claim plan.top_of(band + 1).units - plan.top_of(band).units == plan.band_width.units
}

// Where a band begins and ends, cut to the limits.
pub fn Plan.borders_of(self, band: Int) -> (Meters, Meters) {
  (top, bottom) = (@top_of(band), @top_of(band + 1))
  (max(top, @min_depth else top), min(bottom, @max_depth else bottom))
}

// Those are the borders of exactly the depths that go to that band.
pub proof fn borders_are_exact(plan: Plan, band: Int, depth: Depth) {
  require -11_000_000 <= band <= 11_000_000  // Even a band of a millimeter is one of these.
  claim (plan.destination_of(depth) == :band(band))
    == (plan.borders_of(band).0 <= depth < plan.borders_of(band).1)
}

// How many pictures each band may keep, unless the plan fills the capacity.
pub fn Plan.share(self, band_count: Int) -> Share {
  require band_count >= 1
  claim result * band_count <= @capacity < (result + 1) * band_count

  @capacity / band_count
}

pub fn Plan.file_name(self, frame: Frame) -> Text { "{frame.zero_pad(8)}.{@extension}" }

// So storing or evicting one frame can't touch another's file.
pub proof fn names_differ(plan: Plan, one: Frame, other: Frame) {
  claim if one != other { plan.file_name(one) != plan.file_name(other) }
}

// Returns none unless `name` is exactly what `file_name` gives for some frame.
pub fn Plan.frame_named(self, name: Str) -> Frame? {
  (digits, _) = name.cut('.')
  frame = try Frame.of(try digits.to_int())
  if name == @file_name(frame) { frame } else { none }
}

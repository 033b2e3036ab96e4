// Made-up tows for the tests, and a plain model of what should survive one and be printed about it.
// The model is written from README.md and NOTES.md, and calls none of the program's code.
import codec
import sha256

pub data Shot { frame: Int, depth_mm: Int?, contents: Text, checksum: Text? = none }

// What a survey is started with.
pub data Setup {
  seed: u64 = 7,
  capacity: Int = 4,
  band_mm: Int = 5000,
  extension: Text = "jpg",
  min_mm: Int? = none,
  max_mm: Int? = none,
  fills: Bool = false,
}

data ModelBand { top_mm: Int, bottom_mm: Int, seen: Int, kept: List<Shot> }

// A tow at depths in whole meters.
pub fn tow(depths: [Int]) -> List<Shot> { tow_in_mm(depths.map(meters => meters * 1000)) }

// The same tow, but with no depth reading for those frames.
pub fn without_depths(shots: [Shot], frames: [Int]) -> List<Shot> {
  shots.map(shot => if frames.has(shot.frame) { Shot { ..shot, depth_mm: none } } else { shot })
}

pub fn tow_in_mm(depths: [Int]) -> List<Shot> { tow_of_readings(depths.map(depth => some(depth))) }

// Each picture has other contents, and another size, than its neighbors.
pub fn tow_of_readings(depths: [Int?]) -> List<Shot> {
  List.filled_by(depths.size, index => {
    Shot {
      frame: index + 1,
      depth_mm: depths[index],
      contents: "<{index + 1}>".repeat(1 + index % 3),
    }
  })
}

pub fn Shot.with_checksum(self) -> Shot {
  Shot { ..self, checksum: codec.hex(sha256.sha256(@contents)) }
}

pub fn Shot.header(self) -> Text {
  ending = if @checksum is some(digits) { " {digits}" } else { "" }
  "{@frame} {@depth()} {@contents.size}{ending}\n"
}

fn Shot.depth(self) -> Text { in_meters(@depth_mm else return "?") }

pub fn stream(shots: [Shot]) -> Text { shots.map(shot => shot.header() + shot.contents).join("") }

pub fn Setup.options(self) -> Text {
  width = in_meters(@band_mm)
  var options =
    "--seed {@seed} --capacity {@capacity} --band-width {width} --extension {@extension}"
  if @min_mm is some(limit) { options.add(" --min-depth {in_meters(limit)}") }
  if @max_mm is some(limit) { options.add(" --max-depth {in_meters(limit)}") }
  if @fills { options.add(" --fill") }
  options
}

fn Setup.is_too_shallow(self, shot: Shot) -> Bool {
  shot.depth_mm is some(depth_mm) and @min_mm is some(limit) and depth_mm < limit
}

fn Setup.is_too_deep(self, shot: Shot) -> Bool {
  shot.depth_mm is some(depth_mm) and @max_mm is some(limit) and depth_mm >= limit
}

// The files that a survey should have, by name.
pub fn fair_sample(shots: [Shot], setup: Setup = Setup {}) -> Map<Text, Text> {
  var files = Map<Text, Text>()
  for band in model_bands(shots, setup) {
    for shot in band.kept { files[file_name(shot.frame, setup)] = shot.contents }
  }

  files
}

// What `list` should print.
pub fn fair_list(shots: [Shot], setup: Setup = Setup {}) -> Text {
  var output = "file,frame,depth_m,band_from_m,band_to_m,band_seen,band_kept,represents\n"
  for band in model_bands(shots, setup) {
    for shot in band.kept {
      output.add("{file_name(shot.frame, setup)},{shot.frame},{shot.depth()},")
      output.add("{in_meters(band.top_mm)},{in_meters(band.bottom_mm)},")
      output.add("{band.seen},{band.kept.size},{weight(band)}\n")
    }
  }

  output
}

// The lines that `report` should print, with one space between columns.
pub fn fair_report(shots: [Shot], setup: Setup) -> List<Text> {
  kept = fair_sample(shots, setup).size
  var lines: List<Text> = [
    "seed {setup.seed}, capacity {setup.capacity}: {shots.size} seen, {kept} kept",
    "depth (m) seen kept each represents",
  ]
  for band in model_bands(shots, setup) {
    depths = "{in_meters(band.top_mm)} to {in_meters(band.bottom_mm)}"
    lines.push("{depths} {band.seen} {band.kept.size} {weight(band)}")
  }

  if setup.min_mm is some(limit) {
    shallow = shots.count(shot => setup.is_too_shallow(shot))
    if shallow != 0 {
      lines.push("set aside: {shallow} shallower than {in_meters(limit)} m")
    }
  }

  if setup.max_mm is some(limit) {
    deep = shots.count(shot => setup.is_too_deep(shot))
    if deep != 0 {
      lines.push("set aside: {deep} at {in_meters(limit)} m or deeper")
    }
  }

  unread = shots.count(shot => shot.depth_mm is none)
  if unread != 0 { lines.push("set aside: {unread} with no depth") }
  lines
}

// The bands from the shallowest down, each with its survivors in the order of their frames.
fn model_bands(shots: [Shot], setup: Setup) -> List<ModelBand> {
  var by_top = Map<Int, List<Shot>>()
  for shot in shots {
    depth_mm = shot.depth_mm else continue
    if setup.is_too_shallow(shot) or setup.is_too_deep(shot) { continue }
    by_top.get_or_insert(depth_mm - depth_mm.floor_mod(setup.band_mm), []).push(shot)
  }

  dealt =
    deal(Map.of_pairs(by_top.map((top_mm, in_band) => (top_mm, Int(in_band.size)))), setup.capacity)
  bands = by_top.map((top_mm, in_band) => {
    ranked = in_band.sorted_by(shot => codec.hex(sha256.sha256("{setup.seed}:{shot.frame}")))
    places = if setup.fills { dealt[top_mm] } else { setup.capacity / by_top.size }
    kept = ranked.first_items(places).sorted_by(shot => shot.frame)
    ModelBand {
      top_mm: max(top_mm, setup.min_mm else Int.min_value()),
      bottom_mm: min(top_mm + setup.band_mm, setup.max_mm else Int.max_value()),
      seen: in_band.size,
      kept,
    }
  })

  bands.sorted_by(band => band.top_mm)
}

// Deals from the start, a card at a time. Both Maps are by band, and lower keys are shallower.
pub fn deal(seen: Map<Int, Int>, capacity: Int) -> Map<Int, Int> {
  var places = Map.of(seen.keys(), band => (band, 0)), left = capacity
  while left > 0 and places != seen {
    for band in seen.keys().sorted() {
      if left > 0 and seen[band] > places[band] {
        places.increment(band)
        left -= 1
      }
    }
  }

  places
}

pub fn file_name(frame: Int, setup: Setup = Setup {}) -> Text {
  "{frame.zero_pad(8)}.{setup.extension}"
}

// A tie needs at least 128 survivors in a band, so that's left to reports.tests.
fn weight(band: ModelBand) -> Text {
  with_places((band.seen * 1_000_000 + band.kept.size / 2) / band.kept.size, 6)
}

fn in_meters(millimeters: Int) -> Text { with_places(millimeters, 3) }

fn with_places(units: Int, places: Int) -> Text {
  sign = if units < 0 { "-" } else { "" }
  digits = units.abs().zero_pad(places + 1)
  point = digits.size - places
  var text = "{sign}{digits[..point]}.{digits[point..]}"
  while text.ends_with("0") { _ = text.pop() }
  text.trim_suffix(".")
}

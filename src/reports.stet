// What's printed about a sample: a summary for people, and a CSV of the survivors for analysis.
import unicode
import ./bands { Band }
import ./samples { Sample }

type Weight = Decimal(6)

// A table with a row for each band, shallowest first, and then a line for each kind that was set
// aside.
pub fn summary(sample: Sample) -> Text {
  plan = sample.plan
  var rows: List<List<Text>> = [["depth (m)", "seen", "kept", "each represents"]]
  for (index, band) in by_depth(sample) {
    (top, bottom) = plan.borders_of(index)
    depths = "{brief(top)} to {brief(bottom)}"
    rows.push([depths, "{band.seen}", "{band.kept.size}", brief(weight(band))])
  }

  kept = sample.survivors().size
  heading = "seed {plan.seed}, capacity {plan.capacity}: {sample.seen()} seen, {kept} kept\n"
  heading + unicode.format_table(rows, [:left, :right, :right, :right]) + aside_lines(sample)
}

fn aside_lines(sample: Sample) -> Text {
  aside = sample.aside
  var lines = ""
  if aside.too_shallow > 0 and sample.plan.min_depth is some(limit) {
    lines.add("set aside: {aside.too_shallow} shallower than {brief(limit)} m\n")
  }

  if aside.too_deep > 0 and sample.plan.max_depth is some(limit) {
    lines.add("set aside: {aside.too_deep} at {brief(limit)} m or deeper\n")
  }

  if aside.no_depth > 0 { lines.add("set aside: {aside.no_depth} with no depth\n") }
  lines
}

// A row for each survivor, by band and then by frame. No cell can hold anything that needs quoting.
pub fn survivors_csv(sample: Sample) -> Text {
  plan = sample.plan
  var output = "file,frame,depth_m,band_from_m,band_to_m,band_seen,band_kept,represents\n"
  for (index, band) in by_depth(sample) {
    (top, bottom) = plan.borders_of(index)
    depths = "{brief(top)},{brief(bottom)}"
    counts = "{band.seen},{band.kept.size},{brief(weight(band))}"
    for picture in band.kept.sorted_by(picture => picture.frame) {
      file = plan.file_name(picture.frame)
      output.add("{file},{picture.frame},{brief(picture.banded_depth())},{depths},{counts}\n")
    }
  }

  output
}

// How many of the band's pictures each of its survivors represents, itself included.
fn weight(band: Band) -> Weight {
  // It's within half a millionth of the exact ratio.
  claim -band.kept.size
    <= 2 * (result.units * band.kept.size - band.seen * 1_000_000)
    <= band.kept.size

  // No survivor counts for less than itself, or for more than its whole band.
  claim if band.kept.size <= band.seen { 1_000_000 <= result.units <= band.seen * 1_000_000 }

  Weight.from_ratio(band.seen, band.kept.size, :half_even)
    else panic("a sample's band has a survivor, and fewer than a trillion pictures")
}

fn by_depth(sample: Sample) -> List<(Int, Band)> {
  sample.bands.map((index, band) => (index, band)).sorted_by(((index, _)) => index)
}

fn brief<D: Decimal>(number: D) -> Text { number.text().without_trailing_zeros() }

import ./bands { Picture }
import ./plans { Plan }

// The weight of a sample with one band, which has to be the same in the summary and in every row.
fn printed_weight(seen: Int, kept: Int) -> Text {
  var sample = Sample(Plan { seed: 7, capacity: kept, band_width: 5 })
  for frame in 1..=seen {
    sample.add(Picture { frame, depth: 1, rank: 0, size: 0, crc32c: 0 })
  }

  printed = summary(sample).words().last() else panic("a summary has words")
  rows = survivors_csv(sample).lines()[1..]
  expect rows.size == kept and rows.all(row => row.ends_with(",{seen},{kept},{printed}"))
  printed
}

test printed_weight {
  3, 3     => "1"
  100, 1   => "100"
  4, 3     => "1.333333"
  5, 3     => "1.666667"
  129, 128 => "1.007812"  // exactly 1.0078125
  131, 128 => "1.023438"  // exactly 1.0234375
}

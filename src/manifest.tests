import ./bands { Picture }
import ./plans { Plan }

fn example() -> Sample {
  var sample = Sample(Plan { seed: 7, capacity: 4, band_width: 5 })
  sample.add(Picture { frame: 1, depth: 3.2, rank: 900, size: 10, checksum: 1 })
  sample.add(Picture { frame: 2, depth: -0.1, rank: 400, size: 20, checksum: 2 })
  sample
}

test "a sample reads back as it was written" { expect decode(encode(example())) == example() }

test "any flipped bit or missing end is noticed" {
  whole = encode(example())
  for at in 0..whole.size {
    expect decode(whole[..at]) is none
    for bit in 0..8 {
      var damaged = copy whole
      damaged[at] ^= u8(1) << bit
      expect decode(damaged) is none
    }
  }
}

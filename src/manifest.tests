import codec
import ./bands { Picture }
import ./plans { BandWidth, Capacity, Depth, Meters, Plan }

fn example() -> Sample {
  var sample = Sample(Plan { seed: 7, capacity: 4, band_width: 5 })
  sample.add(Picture { frame: 1, depth: 3.2, rank: 900, size: 10, crc32c: 1 })
  sample.add(Picture { frame: 2, depth: -0.1, rank: 400, size: 20, crc32c: 2 })
  sample
}

test "a sample reads back as it was written" { expect decode(encode(example())) == example() }

data Arrival { depth: Depth?, rank: u64, size: Size, crc32c: u32 }

test "a sample that's read back after every picture equals one that never was" (
  seed: u64,
  capacity: Capacity,
  band_width: BandWidth,
  min_depth: Depth?,
  max_depth: Depth?,
  fills: Bool,
  arrivals: List<Arrival>,
) {
  plan = Plan { seed, capacity, band_width, extension: "CR2", min_depth, max_depth, fills }
  var calm = Sample(plan), restarted = copy calm
  for Arrival { depth, rank, size, crc32c } in arrivals {
    picture = Picture { frame: calm.seen() + 1, depth, rank, size, crc32c }
    calm.add(picture) catch samples.TooManyBands(_) { continue }
    restarted.add(picture)
    restarted = decode(encode(restarted)) else panic("the manifest doesn't read back")
    expect restarted == calm
  }
}

test "an empty sample reads back, and so does one with every number at its limit" {
  var sample = Sample(Plan { seed: u64.max_value(), capacity: Int.max_value(), band_width: 0.001 })
  expect decode(encode(sample)) == sample

  sample.add(Picture { frame: 1, depth: -11_000, rank: 0, size: 0, crc32c: 0 })
  (rank, crc32c) = (u64.max_value(), u32.max_value())
  sample.add(Picture { frame: 2, depth: 11_000, rank, size: 1 << 56, crc32c })
  expect decode(encode(sample)) == sample
}

fn recorded(plan: Plan, shots: [(Depth, Str)]) -> Sample {
  var sample = Sample(plan)
  for (depth, contents) in shots {
    frame = sample.seen() + 1
    crc32c = crc.crc32c(0, contents)
    sample.add(Picture { frame, depth, rank: plan.rank_of(frame), size: contents.size, crc32c })
  }

  sample
}

// The first version of reef wrote this. A survey that's under way has to survive an upgrade.
const first_version =
  "83d355d970f8bb6401822f9638af02a105bc329f60aca387abfcfa1fb7d2cfc09f301c111987130300002082"
    + "2f9638af01a105bc329f60aca387abfcfa1f0cb9748175a38e8d3863021baf8145d60284164591a545b8e9ec"
    + "19c4090343706e670785bc329f60aca387abfcfa1fb7d2cfc09f301c1119871303000033048c91"

test "a manifest from the first version is still read as it was meant" {
  plan = Plan { seed: 7, capacity: 3, band_width: 2.5, extension: "png" }
  sample = recorded(plan, [(3.2, "a"), (-0.1, "bb"), (4.999, "")])
  contents = codec.from_hex(first_version) else panic("that isn't hex")
  loaded = decode(contents) else panic("the manifest isn't read")
  expect (loaded.plan, loaded.bands, loaded.last) == (plan, sample.bands, sample.last)
  expect loaded.first is none
}

// The last version that set no picture aside wrote this.
const before_setting_aside =
  "84d355d970c090f8bb6400822f9638af02a105bc329f60aca387abfcfa1fb7d2cfc09f301c1119c309030000"
    + "20822f9638af01a105bc329f60aca387abfcfa1f0cb9748175a38e8d3863021baf8145d60284164591a545b8"
    + "e9ec19c4090343706e670785bc329f60aca387abfcfa1fe3b01eb6e7cea0d700011b3043d0c10185bc329f60"
    + "aca387abfcfa1fb7d2cfc09f301c1119c30903000081eed7c7"

test "a manifest from before pictures could be set aside is still read as it was meant" {
  plan = Plan { seed: 7, capacity: 3, band_width: 2.5, extension: "png" }
  sample = recorded(plan, [(0, "a"), (-0.1, "bb"), (2.499, "")])
  contents = codec.from_hex(before_setting_aside) else panic("that isn't hex")
  expect decode(contents) == sample
}

test "any flipped bit or missing end is noticed" {
  whole = encode(example())
  for at in 0..whole.size {
    expect decode(whole[..at]) is none
    for bit in 0..8 {
      var damaged = copy whole
      damaged[at] ^= u8(1) << bit
      expect decode(damaged) is none
    }
  }
}

test "a manifest whose counts or places don't add up is refused, even with the right CRC" {
  plan = Plan { seed: 7, capacity: 3, band_width: 5, max_depth: 10, fills: true }
  body = bytes.encode(recorded(plan, [(1, "a"), (1, "b"), (1, "c"), (7, "d"), (12, "e")]))
  step = each(u8(1), 255)
  for at in 0..body.size {
    var changed = copy body
    changed[at] +%= step
    changed.put_be32(crc.crc32c(0, changed))
    sample = decode(changed) else continue
    in_bands = sample.bands.values().sum(band => Int(band.seen))
    expect in_bands + sample.aside.total() == sample.seen()
    expect sample.survivors().size == min(sample.plan.capacity, in_bands) or not sample.plan.fills
  }
}

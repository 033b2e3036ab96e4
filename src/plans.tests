import codec

const example = Plan { seed: 7, capacity: 10, band_width: 2.5 }

test "a rank is the start of what sha256sum gives for SEED:FRAME" {
  expect example.rank_of(1) == 0xd7a0cee7b61eb0e3
  expect example.rank_of(42) == 0x6fb44d7d504d375b
  expect Plan { ..example, seed: 8 }.rank_of(1) == 0xd24bf172c29e6cc8
  expect Plan { ..example, seed: u64.max_value() }.rank_of(1 << 56) == 0x7fe395c53a5482a4
}

test "a rank is the start of the SHA-256 of SEED:FRAME, for any plan and frame" (
  plan: Plan,
  frame: Frame,
) {
  expect plan.rank_of(frame).hex(16) == codec.hex(sha256.sha256("{plan.seed}:{frame}"))[..16]
}

test "a depth on a border belongs to the deeper band" {
  expect example.band_of(-0.001) == -1
  expect example.band_of(0) == 0
  expect example.band_of(2.499) == 0
  expect example.band_of(2.5) == 1
}

test "the minimum depth is inside the limits, and the maximum is outside" {
  plan = Plan { ..example, min_depth: 3, max_depth: 12 }
  expect plan.destination_of(2.999) == :aside(:too_shallow)
  expect plan.destination_of(3) == :band(1)
  expect plan.destination_of(11.999) == :band(4)
  expect plan.destination_of(12) == :aside(:too_deep)
  expect plan.destination_of(none) == :aside(:no_depth)
}

test bands_reached {
  5, 10, 5               => 1
  4.999, 10, 5           => 2
  4.999, 10.001, 5       => 3
  -5, 0, 5               => 1
  -5.001, -0.001, 5      => 2
  -11_000, 11_000, 0.001 => 22_000_000
}

test "shares are equal, and rounded down" {
  expect [1, 2, 3, 10].map(band_count => example.share(band_count)) == [10, 5, 3, 1]
}

test "a file's name gives back its frame" (frame: Frame) {
  expect example.frame_named(example.file_name(frame)) == frame
}

test "a name that isn't exactly a frame's gives no frame" {
  expect example.frame_named(each("42.jpg", "00000042.json", "00000042.jpg.xmp", "notes")) is none
}

test "over many seeds, each frame is about as likely as another to be among the best" {
  frames = List.filled_by(20, index => index + 1)
  var times_kept = Map<Int, Int>()
  for seed in 0..2000 {
    plan = Plan { ..example, seed: u64(seed) }
    ranked = frames.sorted_by(frame => plan.rank_of(frame))
    for frame in ranked.first_items(5) { times_kept.increment(frame) }
  }

  // The mean is 500, and the standard deviation is about 19.
  for frame in frames {
    expect times_kept.get(frame) is some(times) and 425 <= times <= 575
  }
}

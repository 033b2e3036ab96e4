// Few depths and ranks, so that bands fill up and ranks tie.
data Arrival { meters: Small, rank: Small }
type Small = Int where 0 <= it <= 5
type SmallCapacity = Int where 1 <= it <= 12

fn Sample.next_picture(self, arrival: Arrival) -> Picture {
  depth = plans.Meters.units(arrival.meters * 1000)
  Picture { frame: @seen() + 1, depth, rank: u64(arrival.rank), size: 0, checksum: 0 }
}

fn sample_of(capacity: Int, arrivals: [(Int, Int)]) -> Sample {
  var sample = Sample(Plan { seed: 0, capacity, band_width: 1 })
  for (meters, rank) in arrivals { sample.add(sample.next_picture(Arrival { meters, rank })) }
  sample
}

test "a new band shrinks the others' shares" {
  shallow: List<(Int, Int)> = [(0, 4), (0, 1), (0, 3), (0, 2)]
  expect sample_of(4, shallow).survivors().map(picture => Int(picture.frame)) == [2, 4, 3, 1]
  expect sample_of(4, shallow + [(3, 5)]).survivors().map(picture => Int(picture.frame))
    == [2, 4, 5]
}

test "a band that would have no place is refused" {
  expect sample_of(2, [(0, 0), (1, 0), (0, 0), (2, 0)]) fails TooManyBands { frame: 4, .. }
}

test "matches sorting all of each band's pictures" (
  capacity: SmallCapacity,
  arrivals: List<Arrival>,
) {
  var sample = sample_of(capacity, []), all = Map<Int, List<Picture>>()
  for arrival in arrivals {
    picture = sample.next_picture(arrival)
    is_wanted = sample.would_keep(picture.depth, picture.rank)
    if all.size == capacity and not all.has(arrival.meters) {
      expect sample.add(picture) fails TooManyBands { .. }
    } else {
      sample.add(picture)
      all.get_or_insert(arrival.meters, []).push(picture)
    }

    expect sample.survivors().has(picture) == is_wanted
  }

  expect sample.bands.size == all.size and sample.survivors().size <= capacity
  for meters, pictures in all {
    ranked = pictures.sorted_by(picture => (picture.rank, picture.frame))
    expect sample.bands.get(meters) is some(band)
      and band.seen == pictures.size
      and band.kept == ranked.first_items(capacity / all.size)
  }
}

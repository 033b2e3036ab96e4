import ./tows

// Few depths and ranks, so that bands fill up and ranks tie.
data Arrival { meters: Small, rank: Small }
type Small = Int where 0 <= it <= 5
type SmallCapacity = Int where 1 <= it <= 12

fn Sample.next_picture(self, arrival: Arrival) -> Picture {
  depth = plans.Meters.units(arrival.meters * 1000)
  Picture { frame: @seen() + 1, depth, rank: u64(arrival.rank), size: 0, crc32c: 0 }
}

fn sample_of(capacity: Int, arrivals: [(Int, Int)], fills: Bool = false) -> Sample {
  var sample = Sample(Plan { seed: 0, capacity, band_width: 1, fills })
  for (meters, rank) in arrivals { sample.add(sample.next_picture(Arrival { meters, rank })) }
  sample
}

test "a new band shrinks the others' shares" {
  shallow: List<(Int, Int)> = [(0, 4), (0, 1), (0, 3), (0, 2)]
  expect sample_of(4, shallow).survivors().map(picture => Int(picture.frame)) == [2, 4, 3, 1]
  expect sample_of(4, shallow + [(3, 5)]).survivors().map(picture => Int(picture.frame))
    == [2, 4, 5]
}

test "a band that would have no place is refused" {
  expect sample_of(2, [(0, 0), (1, 0), (0, 0), (2, 0)], each(false, true)) fails TooManyBands {
    frame: 4,
    ..,
  }
}

// The places of bands that have seen that many pictures, a band at a time.
fn dealt_places(capacity: Int, seen: [Int]) -> List<Int> {
  var arrivals = List<(Int, Int)>()
  for meters, count in seen { arrivals.grow_by(count, (meters, 0)) }
  sample = sample_of(capacity, arrivals, fills: true)
  expect sample.bands.values().map(band => Int(band.seen)) == seen
  sample.bands.values().map(band => Int(band.kept.size))
}

test dealt_places {
  8, [9, 1, 9, 9] => [3, 1, 2, 2]
  8, [9, 2, 9, 9] => [2, 2, 2, 2]
  8, [1, 9, 9, 9] => [1, 3, 2, 2]
  8, [2, 1, 3]    => [2, 1, 3]
  3, [9, 9, 9]    => [1, 1, 1]
}

test "with filling, a sparse band that grows takes its places back" {
  arrivals: List<(Int, Int)> = [(1, 3), (1, 1), (1, 2), (1, 0), (0, 5), (0, 5), (0, 5)]
  frames = [4, 5, 6, 7].map(count => {
    sample_of(4, arrivals[..count], fills: true).survivors().map(picture => Int(picture.frame))
  })

  expect frames == [[4, 2, 3, 1], [4, 2, 3, 5], [4, 2, 5, 6], [4, 2, 5, 6]]
}

test "matches sorting all of each band's pictures" (
  capacity: SmallCapacity,
  fills: Bool,
  arrivals: List<Arrival>,
) {
  var sample = sample_of(capacity, [], fills), all = Map<Int, List<Picture>>()
  for arrival in arrivals {
    picture = sample.next_picture(arrival)
    is_wanted = sample.would_keep(picture.depth, picture.rank)
    if all.size == capacity and not all.has(arrival.meters) {
      expect sample.add(picture) fails TooManyBands { .. }
    } else {
      sample.add(picture)
      all.get_or_insert(arrival.meters, []).push(picture)
    }

    expect sample.survivors().has(picture) == is_wanted
    sample.expect_best_of(all)
  }
}

fn Sample.frames(self) -> List<Int> { @survivors().map(picture => Int(picture.frame)) }

test "a lower capacity costs the bands their worst pictures" {
  arrivals: List<(Int, Int)> = [(1, 3), (1, 1), (1, 2), (0, 5), (0, 4), (0, 4)]
  var equal = sample_of(9, arrivals), filled = sample_of(9, arrivals, fills: true)
  equal.resize(3)
  filled.resize(3)
  expect equal.frames() == [2, 5] and filled.frames() == [2, 5, 6]
  expect filled.resize(1) fails :fewer_than_bands(2)
}

test "a capacity can't be too low for the bands that two limits reach into" {
  var sample =
    Sample(Plan { seed: 0, capacity: 9, band_width: 5, min_depth: 4.999, max_depth: 10.001 })
  expect sample.resize(2) fails :fewer_than_reached(3)
  sample.resize(3)
}

test "once a picture has been dropped, a higher capacity can't give its band a place" {
  arrivals: List<(Int, Int)> = [(0, 1), (0, 2), (0, 3), (0, 4), (1, 0)]
  var equal = sample_of(4, arrivals), filled = sample_of(4, arrivals, fills: true)
  expect filled.resize(5) fails :too_late_to_grow(4)
  expect equal.resize(6) fails :too_late_to_grow(5)
  equal.resize(5)
  expect equal.frames() == [1, 2, 5]
}

test "until a picture has been dropped, any higher capacity will do" {
  var sample = sample_of(2, each([], [(0, 1), (1, 2)]), each(false, true))
  frames = sample.frames()
  sample.resize(Int.max_value())
  expect sample.frames() == frames and sample.plan.capacity == Int.max_value()
}

type Event = arrive(Arrival) | resize(SmallCapacity)

test "resizing gives what that capacity would have from the start, unless that needs a lost picture" (
  capacity: SmallCapacity,
  fills: Bool,
  events: List<Event>,
) {
  var sample = sample_of(capacity, [], fills), arrivals = List<(Int, Int)>()
  for event in events {
    match event {
      :arrive(arrival) => {
        sample.add(sample.next_picture(arrival)) catch TooManyBands(_) { continue }
        arrivals.push((arrival.meters, arrival.rank))
      }
      :resize(wanted) => {
        before = copy sample
        if wanted < Set.of(arrivals.map(arrival => arrival.0)).size {
          expect sample.resize(wanted) fails :fewer_than_bands(_)
          expect sample == before
        } else if sample_of(wanted, arrivals, fills)
            .frames()
            .all(frame => before.frames().has(frame)) {
          sample.resize(wanted)
          expect sample.plan.capacity == wanted
        } else {
          expect sample.resize(wanted) fails :too_late_to_grow(_)
          expect sample == before
        }
      }
    }

    expect sample == sample_of(sample.plan.capacity, arrivals, fills)
  }
}

fn Sample.expect_best_of(self, all: Map<Int, List<Picture>>) {
  capacity = @plan.capacity
  expect @bands.size == all.size and @survivors().size <= capacity
  if @plan.fills { expect @survivors().size == min(capacity, @seen()) }

  dealt = tows.deal(Map.of(all.keys(), meters => (meters, Int(all[meters].size))), capacity)
  for meters, pictures in all {
    ranked = pictures.sorted_by(picture => (picture.rank, picture.frame))
    expect @bands.get(meters) is some(band)
      and band.seen == pictures.size
      and band.kept
        == ranked.first_items(if @plan.fills { dealt[meters] } else { capacity / all.size })
  }
}

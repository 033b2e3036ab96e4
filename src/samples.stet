// The selection across all bands. It decides what to keep, and knows nothing of files.
part proofs/samples

import bytes { Bytes }
import ./bands { Band, Picture, are_cut_from }
import ./deals
import ./plans { Capacity, Depth, Frame, Plan, Reason, Share }

// `first` and `last` are the oldest and newest pictures that have been counted, whether or not they
// were kept. A survey whose first picture was counted by reef's first version has no `first`.
pub type Sample {
  pub readonly plan: Plan,
  pub readonly bands: Map<Int, Band> = Map(),
  pub readonly first: Picture? = none,
  pub readonly last: Picture? = none,
  pub readonly aside: Aside = Aside {},
}
  claim @bands.size <= @plan.capacity

  // Every band is represented.
  claim every _, band in @bands { 1 <= band.kept.size <= band.seen }

  // Without filling, it has its full share if it has seen that many.
  claim if not @plan.fills {
    every _, band in @bands {
      band.kept.size == min(band.seen, @plan.capacity / @bands.size)
    }
  }

  // With filling, places have been dealt in turn until the capacity or the pictures ran out.
  claim if @plan.fills {
    deals.are_in_turn(@bands)
      and deals.total_kept(@bands) == min(@plan.capacity, deals.total_seen(@bands))
  }

  // The counts add up to the frames seen, and every survivor is one of those frames.
  claim deals.total_seen(@bands) + @aside.total() == (@last?.frame else 0)
  claim every _, band in @bands {
    every picture in band.kept { picture.frame <= (@last?.frame else 0) }
  }

pub Sample is Bytes { is_saved = true }

// How many pictures have been set aside, for each reason.
pub data Aside { too_shallow: Size = 0, too_deep: Size = 0, no_depth: Size = 0 }

pub fn Aside.total(self) -> Int { @too_shallow + @too_deep + @no_depth }

fn Aside.add(edit self, reason: Reason) {
  match reason {
    :too_shallow => @too_shallow += 1
    :too_deep => @too_deep += 1
    :no_depth => @no_depth += 1
  }
}

pub data TooManyBands { frame: Frame, depth: Depth }

pub TooManyBands is Shown {
  fn text(self) -> LogLine {
    "frame {@frame}, at {@depth} m, would open more bands than the capacity has places"
  }
}

// Why a sample can't have some capacity, with the bound that it's beyond.
pub type WrongCapacity = fewer_than_bands(Int) | fewer_than_reached(Int) | too_late_to_grow(Int)

pub WrongCapacity is Shown {
  fn text(self) -> LogLine {
    match self {
      :fewer_than_bands(count) => "the survey has {count} bands, and each needs a place"
      :fewer_than_reached(count) =>
        "the depth limits reach into {count} bands, and each needs a place"
      :too_late_to_grow(most) => "the capacity can't go above {most}, since the pictures that would deserve the new places have been dropped"
    }
  }
}

pub fn Sample.new(plan: Plan) -> Sample {
  claim result.plan == plan and result.is_sample_of([])

  Sample { plan }
}

// Whether every band has the best of its pictures in `stream`, as if it had had today's places from
// the start, and the other pictures have been counted as set aside. The claims on Sample say how
// many places that is.
pub spec fn Sample.is_sample_of(self, stream: [Picture]) -> Bool {
  @seen() == stream.size
    and @aside.too_shallow == count_aside(stream, @plan, :too_shallow)
    and @aside.too_deep == count_aside(stream, @plan, :too_deep)
    and @aside.no_depth == count_aside(stream, @plan, :no_depth)
    and are_samples_of(@bands, stream, @plan)
}

spec fn in_band(stream: [Picture], plan: Plan, index: Int) -> [Picture] {
  stream.filter(picture => plan.destination_of(picture.depth) == :band(index))
}

spec fn count_aside(stream: [Picture], plan: Plan, reason: Reason) -> Int {
  stream.count(picture => plan.destination_of(picture.depth) == :aside(reason))
}

spec fn are_samples_of(by_index: Map<Int, Band>, stream: [Picture], plan: Plan) -> Bool {
  (every picture in stream {
    if plan.destination_of(picture.depth) is :band(index) { by_index.has(index) }
  })
    and every index, band in by_index {
      band.is_sample_of(in_band(stream, plan, index), band.kept.size)
    }
}

// How many pictures have been counted. They're the frames from 1 to that number.
pub fn Sample.seen(self) -> Size { @last?.frame else 0 }

pub spec fn Sample.keeps(self, picture: Picture) -> Bool {
  any _, band in @bands { band.kept.has(picture) }
}

pub fn Sample.survivors(self) -> List<Picture> {
  claim result.size <= @plan.capacity
  claim if @plan.fills { result.size == min(@plan.capacity, @seen() - @aside.total()) }
  claim every picture: Picture { result.has(picture) == @keeps(picture) }

  var survivors = List<Picture>()
  for _, band in @bands {
    invariant @plan.fills
      or @bands.is_empty()
      or survivors.size <= (@bands.size - _rest.size()) * @plan.share(@bands.size)

    // The bands that are left aren't a Map, so `deals.total_kept` can't take them.
    invariant survivors.size + _rest.entry_list().sum(entry => entry.value.kept.size)
      == deals.total_kept(@bands)

    survivors.extend(band.kept)
  }

  survivors
}

pub fn Sample.kept_frames(self) -> Set<Frame> { Set.of(@survivors().map(picture => picture.frame)) }

// Whether `add` would keep the next picture. It's decided before any of its bytes are read.
pub fn Sample.would_keep(self, depth: Depth?, rank: u64) -> Bool {
  :band(index) = @plan.destination_of(depth) else return false
  band = @bands.get(index) else return has_room_for(@bands, @plan, index)
  band.place_of(rank) < next_share(@bands, @plan, index)
}

pub fn Sample.add(edit self, picture: Picture) {
  require picture.frame == @seen() + 1
  claim @plan == old @plan
  claim fails
    == (@plan.destination_of(picture.depth) is :band(index)
      and old @bands.size == @plan.capacity
      and not (old @bands).has(index))
  claim if fails { identical(self, old self) } else { @last == picture }
  claim if succeeds {
    @first == if picture.frame == 1 { picture } else { old @first }
  }

  claim every stream: [Picture] {
    if succeeds and (old self).is_sample_of(stream) { @is_sample_of(stream + [picture]) }
  }

  // Nothing joins the selection but this picture, and only if `would_keep` said that it would.
  claim every kept: Picture {
    if @keeps(kept) and not (old self).keeps(kept) {
      kept == picture and (old self).would_keep(picture.depth, picture.rank)
    }
  }

  // A picture that's set aside changes no band.
  claim if @plan.destination_of(picture.depth) is :aside(_) { identical(@bands, old @bands) }

  match @plan.destination_of(picture.depth) {
    :aside(reason) => @aside.add(reason)
    :band(index) => {
      if not has_room_for(@bands, @plan, index) {
        fail TooManyBands { frame: picture.frame, depth: picture.banded_depth() }
      }

      admit(edit @bands, @plan, index, picture)
    }
  }

  if picture.frame == 1 { @first = picture }
  @last = picture
}

// Makes this the sample that it would have been with that capacity from the start.
pub fn Sample.resize(edit self, capacity: Capacity) {
  claim fails == not (old self).can_have(capacity)
  claim if fails { identical(self, old self) } else { @is_resized(old self, capacity) }

  if @objection_to(capacity) is some(objection) { fail objection }

  plan = Plan { ..@plan, capacity }
  if plan.fills {
    // A raise gets this far only if nothing was dropped, so the deal already fits it.
    proof deals.drops_show(@bands)
    deals.take_back_places(edit @bands, capacity)
  } else if not @bands.is_empty() {
    shrink_all(edit @bands, plan.share(@bands.size))
  }

  @plan = plan
}

// Whether this is `was` with another capacity, the same counts and no picture that `was` lacks. If
// `was` is the sample of a stream, this is too.
pub spec fn Sample.is_resized(self, was: Sample, capacity: Capacity) -> Bool {
  @plan == Plan { ..was.plan, capacity }
    and (@first, @last, @aside) == (was.first, was.last, was.aside)
    and are_cut_from(@bands, was.bands)
    and every stream: [Picture] {
      if was.is_sample_of(stream) { @is_sample_of(stream) }
    }
}

// Whether every band would have a place, and none that has dropped a picture would gain one.
spec fn Sample.can_have(self, capacity: Capacity) -> Bool {
  @bands.size <= capacity
    and (if @plan.min_depth is some(minimum) and @plan.max_depth is some(maximum) {
      plans.bands_reached(minimum, maximum, @plan.band_width) <= capacity
    })
    and every _, band in @bands {
      band.kept.size == band.seen
        or if @plan.fills {
          capacity <= @plan.capacity
        } else {
          capacity / @bands.size <= band.kept.size
        }
    }
}

fn Sample.objection_to(self, capacity: Capacity) -> WrongCapacity? {
  claim (result is none) == @can_have(capacity)

  if capacity < @bands.size { return :fewer_than_bands(@bands.size) }
  if @plan.min_depth is some(minimum) and @plan.max_depth is some(maximum) {
    reached = plans.bands_reached(minimum, maximum, @plan.band_width)
    if capacity < reached { return :fewer_than_reached(reached) }
  }

  // A band that has dropped a picture can't gain a place, since a later and worse one would get it.
  if @bands.all((_, band) => band.kept.size == band.seen) { return none }
  most = if @plan.fills { @plan.capacity } else { (@plan.share(@bands.size) + 1) * @bands.size - 1 }
  if capacity > most { :too_late_to_grow(most) } else { none }
}

// What the claims on Sample say of its bands' sizes.
spec fn have_their_places(by_index: Map<Int, Band>, plan: Plan) -> Bool {
  by_index.size <= plan.capacity
    and if plan.fills {
      deals.is_deal(by_index, plan.capacity)
    } else {
      every _, band in by_index {
        band.kept.size >= 1 and band.kept.size == min(band.seen, plan.capacity / by_index.size)
      }
    }
}

// Every band needs a place.
fn has_room_for(by_index: Map<Int, Band>, plan: Plan, index: Int) -> Bool {
  by_index.has(index) or by_index.size < plan.capacity
}

// How many pictures a band may keep once it has seen one more.
fn next_share(by_index: Map<Int, Band>, plan: Plan, index: Int) -> Share {
  proved require have_their_places(by_index, plan) and has_room_for(by_index, plan, index)

  if plan.fills {
    places = deals.places_of(by_index, index)
    if deals.extra_place(by_index, plan.capacity, index) is none { places } else { places + 1 }
  } else {
    plan.share(if by_index.has(index) { by_index.size } else { by_index.size + 1 })
  }
}

// Adds a picture to its band, after taking from the others any places that they lose to it.
fn admit(edit by_index: Map<Int, Band>, plan: Plan, index: Int, picture: Picture) {
  proved require plan.destination_of(picture.depth) == :band(index)
  proved require have_their_places(by_index, plan) and has_room_for(by_index, plan, index)
  claim have_their_places(by_index, plan)
  claim deals.total_seen(by_index) == deals.total_seen(old by_index) + 1
  claim every stream: [Picture] {
    if are_samples_of(old by_index, stream, plan) {
      are_samples_of(by_index, stream + [picture], plan)
    }
  }

  claim gains_at_most(by_index, old by_index, index, picture, next_share(old by_index, plan, index))

  share = next_share(by_index, plan, index)
  if plan.fills {
    // At most one place changes bands, which gives what a new deal would.
    source = deals.extra_place(by_index, plan.capacity, index)
    deals.free_place(edit by_index, source)
    proof cutting_keeps_samples(old by_index, by_index, plan)
    add_to_band(edit by_index, plan, index, picture, share)
    proof deals.deal_goes_on(old by_index, by_index, plan.capacity, index, source)
  } else {
    // Only a new band changes the share.
    if not by_index.has(index) { shrink_all(edit by_index, share) }
    proof cutting_keeps_samples(old by_index, by_index, plan)
    add_to_band(edit by_index, plan, index, picture, share)

    // That share is the right one for the bands that there are now, and each of them has it.
    prove share >= 1 and share == plan.capacity / by_index.size
    prove every _, band in by_index { band.kept.size == min(band.seen, share) }
  }
}

fn add_to_band(
  edit by_index: Map<Int, Band>,
  plan: Plan,
  index: Int,
  picture: Picture,
  share: Share,
) {
  proved require plan.destination_of(picture.depth) == :band(index)

  // A band can only gain a place if it has dropped nothing.
  proved require if by_index.get(index) is some(band) { band.kept.size == min(band.seen, share) }

  claim has_one_more(by_index, old by_index, index, share)
  claim gains_at_most(by_index, old by_index, index, picture, share)
  claim every stream: [Picture] {
    if are_samples_of(old by_index, stream, plan) {
      are_samples_of(by_index, stream + [picture], plan)
    }
  }

  // A band that's new has had no picture of the stream.
  prove every stream: [Picture] {
    if are_samples_of(by_index, stream, plan) and not by_index.has(index) {
      in_band(stream, plan, index) == []
    }
  }

  // So, new or not, it's the sample of its pictures with `share` places, as `Band.add` needs.
  spec target = by_index.get(index) else Band()
  prove every stream: [Picture] {
    if are_samples_of(by_index, stream, plan) {
      target.is_sample_of(in_band(stream, plan, index), share)
    }
  }

  by_index.get_or_insert(index, Band()).add(picture, share)

  // It's now the sample of one more picture, and no other band has changed.
  prove every stream: [Picture] {
    if are_samples_of(old by_index, stream, plan) {
      by_index[index].is_sample_of(in_band(stream, plan, index) + [picture], share)
    }
  }
}

fn shrink_all(edit by_index: Map<Int, Band>, share: Share) {
  claim by_index.keys() == (old by_index).keys()
  claim deals.total_seen(by_index) == deals.total_seen(old by_index)
  claim every index, was in old by_index {
    by_index.get(index) is some(band)
      and band.seen == was.seen
      and band.kept == was.kept.first_items(share)
  }

  for _, edit band in by_index { band.shrink_to(share) }
}

// Whether just that band has seen one more picture than in `before`, and keeps up to `share`.
spec fn has_one_more(
  by_index: Map<Int, Band>,
  before: Map<Int, Band>,
  index: Int,
  share: Int,
) -> Bool {
  by_index.has(index)
    and by_index.size == before.size + (if before.has(index) { 0 } else { 1 })
    and deals.total_seen(by_index) == deals.total_seen(before) + 1
    and deals.total_kept(by_index) - by_index[index].kept.size
      == deals.total_kept(before) - deals.places_of(before, index)
    and every at, band in by_index {
      was = before.get(at) else Band()
      if at == index {
        band.seen == was.seen + 1 and band.kept.size == min(band.seen, share)
      } else {
        before.has(at) and band == was
      }
    }
}

// Whether the bands keep nothing new but this picture, in that band, if it ranks within `share`.
spec fn gains_at_most(
  by_index: Map<Int, Band>,
  before: Map<Int, Band>,
  index: Int,
  picture: Picture,
  share: Int,
) -> Bool {
  every at, band in by_index {
    was = before.get(at) else Band()
    every kept in band.kept {
      was.kept.has(kept) or (kept == picture and at == index and was.place_of(picture.rank) < share)
    }
  }
}

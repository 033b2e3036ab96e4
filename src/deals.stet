// Fills the capacity by dealing its places like cards. Each round gives one to every band that has
// seen more pictures than it has places, shallowest first.
//
// Nothing is dealt again from the start. A picture only adds one turn to the deal, which can only
// push out the last. So a band that has ever missed a turn never gains a place, which it couldn't
// fill fairly, as its runners-up are gone.
part proofs/deals

import ./bands { Band, are_cut_from }
import ./plans { Capacity }

// A round and a band, so that turns compare in the order that they come.
pub type Turn = (Int, Int)

// Where a band gets one more place from.
pub type Source = spare | taken_from(Int)

// Whether the bands have the places that dealing gives them.
pub spec fn is_deal(by_index: Map<Int, Band>, capacity: Int) -> Bool {
  (every _, band in by_index { 1 <= band.kept.size <= band.seen })
    and nobody_is_skipped(by_index)
    and total_kept(by_index) == min(capacity, total_seen(by_index))
}

// While a band could use another place, only a shallower one has more, and then only one more.
spec fn nobody_is_skipped(by_index: Map<Int, Band>) -> Bool {
  every index, band in by_index {
    every other_index, other in by_index {
      band.kept.size == band.seen
        or other.kept.size <= band.kept.size + if other_index < index { 1 } else { 0 }
    }
  }
}

pub spec fn total_kept(by_index: Map<Int, Band>) -> Int {
  by_index.values().sum(band => band.kept.size)
}

pub spec fn total_seen(by_index: Map<Int, Band>) -> Int { by_index.values().sum(band => band.seen) }

// Code can't call a spec function, so this adds up `total_kept` again.
fn count_kept(by_index: Map<Int, Band>) -> Int {
  claim result == total_kept(by_index)

  by_index.map((_, band) => band.kept.size).sum()
}

// Each manifest that's read is tested by this, so it doesn't compare every pair of bands.
pub fn are_in_turn(by_index: Map<Int, Band>) -> Bool {
  claim result == nobody_is_skipped(by_index)

  last = last_turn(by_index) else return true
  by_index.all((index, band) => band.kept.size == band.seen or last < (band.kept.size + 1, index))
}

// Returns none if that band's next picture won't earn it a place.
pub fn extra_place(by_index: Map<Int, Band>, capacity: Capacity, index: Int) -> Source? {
  proved require is_deal(by_index, capacity) and (by_index.has(index) or by_index.size < capacity)
  claim is_source(result, by_index, capacity, index)

  // This is the answer for most pictures, which so needn't look at the other bands.
  if by_index.get(index) is some(band) and band.kept.size < band.seen { return none }
  if count_kept(by_index) < capacity { return :spare }

  last = last_turn(by_index) else panic("a full sample has a band")

  // A new band always gets a place, since the others have more than one each between them.
  prove if not by_index.has(index) { last.0 >= 2 }

  if (places_of(by_index, index) + 1, index) < last { :taken_from(last.1) } else { none }
}

// Takes the place away from its holder, if it has one.
pub fn free_place(edit by_index: Map<Int, Band>, source: Source?) {
  claim are_cut_from(by_index, old by_index) and total_seen(by_index) == total_seen(old by_index)
  claim is_freed(by_index, old by_index, source)

  if source is some(:taken_from(holder)) { drop_worst(edit by_index, holder) }
}

// Undoes the deal's last turns, until it fits the capacity.
pub fn take_back_places(edit by_index: Map<Int, Band>, capacity: Capacity) {
  proved require by_index.size <= capacity
  proved require is_deal(by_index, max(capacity, total_kept(by_index)))
  claim is_deal(by_index, capacity) and are_cut_from(by_index, old by_index)
  claim total_seen(by_index) == total_seen(old by_index)

  var kept = count_kept(by_index)
  while kept > capacity {
    invariant kept == total_kept(by_index) and is_deal(by_index, max(capacity, kept))
    invariant are_cut_from(by_index, old by_index)
    invariant total_seen(by_index) == total_seen(old by_index)

    (round, holder) = last_turn(by_index) else panic("a sample with a picture has a band")

    // There are more pictures than bands, so this isn't that band's only one.
    prove round >= 2 by {
      if round < 2 { sum_bounds(by_index.values(), band => band.kept.size, 1, 1) }
    }

    drop_worst(edit by_index, holder)
    kept -= 1
  }
}

fn drop_worst(edit by_index: Map<Int, Band>, index: Int) {
  claim total_kept(by_index) == total_kept(old by_index) - 1

  edit band = by_index[index]
  band.shrink_to(band.kept.size - 1)
}

pub fn places_of(by_index: Map<Int, Band>, index: Int) -> Size {
  by_index.get(index)?.kept.size else 0
}

// The last turn that got a place.
pub fn last_turn(by_index: Map<Int, Band>) -> Turn? {
  claim (result is none) == by_index.is_empty()
  claim if result is some((round, holder)) {
    by_index.has(holder) and by_index[holder].kept.size == round and every index, band in by_index {
      band.kept.size < round or (band.kept.size == round and index <= holder)
    }
  }

  by_index.map((index, band) => (Int(band.kept.size), index)).max()
}

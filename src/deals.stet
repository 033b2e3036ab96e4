// Fills the capacity by dealing its places like cards. Each round gives one to every band that has
// seen more pictures than it has places, shallowest first.
//
// Nothing is dealt again from the start. A picture only adds one turn to the deal, which can only
// push out the last. So a band that has ever missed a turn never gains a place, which it couldn't
// fill fairly, as its runners-up are gone.
import ./bands { Band }
import ./plans { Capacity }

// A round and a band, so that turns compare in the order that they come.
type Turn = (Int, Int)

// Where a band gets one more place from.
pub type Source = spare | taken_from(Int)

// Whether no band has been passed over for a turn that comes after its own.
pub fn are_in_turn(by_index: Map<Int, Band>) -> Bool {
  last = last_turn(by_index) else return true
  by_index.all((index, band) => band.kept.size == band.seen or last < (band.kept.size + 1, index))
}

// Returns none if that band's next picture won't earn it a place.
pub fn extra_place(by_index: Map<Int, Band>, capacity: Capacity, index: Int) -> Source? {
  // This is the answer for most pictures, which so needn't look at the other bands.
  if by_index.get(index) is some(band) and band.kept.size < band.seen { return none }
  if by_index.map((_, band) => band.kept.size).sum() < capacity { return :spare }

  last = last_turn(by_index) else panic("a full sample has a band")
  if (places_of(by_index, index) + 1, index) < last { :taken_from(last.1) } else { none }
}

pub fn places_of(by_index: Map<Int, Band>, index: Int) -> Size {
  by_index.get(index)?.kept.size else 0
}

// The last turn that got a place.
fn last_turn(by_index: Map<Int, Band>) -> Turn? {
  by_index.map((index, band) => (Int(band.kept.size), index)).max()
}

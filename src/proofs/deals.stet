// Why moving one place at a time gives the same deal as dealing again from the start.
part of deals

// What `extra_place` has found out, for each of its answers.
pub spec fn is_source(
  source: Source?,
  by_index: Map<Int, Band>,
  capacity: Int,
  index: Int,
) -> Bool {
  places = places_of(by_index, index)
  has_dropped_none = places == (by_index.get(index)?.seen else 0)
  match source {
    some(:spare) => total_kept(by_index) < capacity
      and every _, band in by_index { band.kept.size == band.seen }
    some(:taken_from(holder)) => total_kept(by_index) == capacity
      and has_dropped_none
      and holder != index
      and by_index.get(holder) is some(loser)
      and loser.kept.size >= 2
      and not is_before(loser.kept.size, holder, places + 1, index)
      and every at, band in by_index { not is_before(loser.kept.size, holder, band.kept.size, at) }
    none => total_kept(by_index) == capacity
      and by_index.has(index)
      and every at, band in by_index { is_before(band.kept.size, at, places + 1, index) }
  }
}

spec fn is_before(round: Int, index: Int, other_round: Int, other_index: Int) -> Bool {
  round < other_round or (round == other_round and index < other_index)
}

// Whether the bands have the places of `before`, less the one that `source` takes, if it takes one.
pub spec fn is_freed(by_index: Map<Int, Band>, before: Map<Int, Band>, source: Source?) -> Bool {
  total_kept(by_index) == total_kept(before) - (if source is some(:taken_from(_)) { 1 } else { 0 })
    and every at, band in by_index {
      band.kept.size == places_of(before, at) - if source == some(:taken_from(at)) { 1 } else { 0 }
    }
}

// If a band has dropped a picture, the sample keeps fewer than it has seen.
pub proof fn drops_show(by_index: Map<Int, Band>) {
  require every _, band in by_index { band.kept.size <= band.seen }
  claim total_kept(by_index) <= total_seen(by_index)
  claim (total_kept(by_index) == total_seen(by_index))
    == every _, band in by_index { band.kept.size == band.seen }
}

// Counting a picture, and moving the place that `extra_place` names, gives what a new deal would.
pub proof fn deal_goes_on(
  was: Map<Int, Band>,
  now: Map<Int, Band>,
  capacity: Int,
  index: Int,
  source: Source?,
) {
  require is_deal(was, capacity), is_source(source, was, capacity, index)
  require total_seen(now) == total_seen(was) + 1
  require total_kept(now) == total_kept(was) + if source is some(:spare) { 1 } else { 0 }
  require every at, band in now {
    if at == index {
      band.seen == (was.get(at)?.seen else 0) + 1
        and band.kept.size == places_of(was, at) + if source is none { 0 } else { 1 }
    } else {
      was.has(at)
        and band.seen == was[at].seen
        and band.kept.size
          == was[at].kept.size - if source == some(:taken_from(at)) { 1 } else { 0 }
    }
  }

  claim is_deal(now, capacity)
}

// There's only one deal for the same counts.
pub proof fn counts_decide(one: Map<Int, Band>, other: Map<Int, Band>, capacity: Int) {
  require is_deal(one, capacity), is_deal(other, capacity)
  require every index: Int { one.get(index)?.seen == other.get(index)?.seen }
  claim every index, band in one { band.kept.size == other[index].kept.size }

  sums_compare(one.entry_list(), other.entry_list(), band => band.seen)
  sums_compare(other.entry_list(), one.entry_list(), band => band.seen)
  prove total_kept(one) == total_kept(other)
  if every index, band in one { band.kept.size <= other[index].kept.size } {
    sums_compare(one.entry_list(), other.entry_list(), band => band.kept.size)
  } else {
    prove every index, band in other { band.kept.size <= one[index].kept.size }
    sums_compare(other.entry_list(), one.entry_list(), band => band.kept.size)
  }
}

// If no band has more of something than its match, then nor has the total, which is only the same
// if each band's is.
proof fn sums_compare(
  less: [MapEntry<Int, Band>],
  more: [MapEntry<Int, Band>],
  f: fn(Band) -> Size,
) {
  require less.all_distinct(entry => entry.key)
  require every entry in less {
    any other in more { other.key == entry.key and f(entry.value) <= f(other.value) }
  }

  claim less.sum(entry => f(entry.value)) <= more.sum(entry => f(entry.value))
  claim if less.sum(entry => f(entry.value)) == more.sum(entry => f(entry.value)) {
    every entry in less {
      any other in more { other.key == entry.key and f(entry.value) == f(other.value) }
    }
  }

  if less.last() is some(entry) {
    spec at =
      more.find_where(other => other.key == entry.key and f(entry.value) <= f(other.value)) else 0
    sums_compare(less[..less.size - 1], more.without(at), f)
  }
}

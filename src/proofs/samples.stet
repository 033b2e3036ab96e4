// The lemmas of samples.stet: one that `admit` uses, and then what its claims mean for any stream.
part of samples

// A band that gives up its worst pictures is as it would be had it always had so few places.
proof fn cutting_keeps_samples(before: Map<Int, Band>, cut: Map<Int, Band>, plan: Plan) {
  require are_cut_from(cut, before)
  claim every stream: [Picture] {
    if are_samples_of(before, stream, plan) { are_samples_of(cut, stream, plan) }
  }
}

// A sample depends only on its plan and its stream, and not on where its runs began and ended.
pub proof fn stream_decides(one: Sample, other: Sample, stream: [Picture]) {
  require one.plan == other.plan, one.is_sample_of(stream), other.is_sample_of(stream)
  claim one.seen() == other.seen() and one.aside == other.aside
  claim every index: Int { one.bands.get(index) == other.bands.get(index) }

  has_bands_of(one, other, stream)
  has_bands_of(other, one, stream)
  if one.plan.fills {
    deals.counts_decide(one.bands, other.bands, one.plan.capacity)
  }
}

proof fn has_bands_of(one: Sample, other: Sample, stream: [Picture]) {
  require one.plan == other.plan, one.is_sample_of(stream), other.is_sample_of(stream)
  claim every index, _ in other.bands { one.bands.has(index) }
  claim other.bands.size <= one.bands.size
}

// No picture is dropped for a worse one from its own band.
pub proof fn no_worse_survives(sample: Sample, stream: [Picture], kept: Picture, dropped: Picture) {
  require sample.is_sample_of(stream), sample.keeps(kept)
  require stream.has(dropped), not sample.keeps(dropped)
  require sample.plan.destination_of(kept.depth) == sample.plan.destination_of(dropped.depth)
  claim kept.rank <= dropped.rank

  prove every index, band in sample.bands {
    if band.kept.has(kept) { kept.rank <= dropped.rank }
  } by {
    spec arrivals = in_band(stream, sample.plan, index)
    bands.keeps_the_best(band, arrivals, band.kept.size)
  }
}

// Every survivor is in the band of its depth, so none is a picture that was set aside.
pub proof fn survivors_belong(sample: Sample, stream: [Picture]) {
  require sample.is_sample_of(stream)
  claim every index, band in sample.bands {
    every kept in band.kept { sample.plan.destination_of(kept.depth) == :band(index) }
  } by {
    bands.keeps_the_best(band, in_band(stream, sample.plan, index), band.kept.size)
  }
}

// Between two limits that `init` takes, no depth can stop intake as a band too many.
pub proof fn limits_leave_room(
  sample: Sample,
  stream: [Picture],
  minimum: Depth,
  maximum: Depth,
  depth: Depth,
) {
  spec plan = sample.plan

  require sample.is_sample_of(stream), plan.min_depth == minimum, plan.max_depth == maximum
  require minimum < maximum, plans.bands_reached(minimum, maximum, plan.band_width) <= plan.capacity

  claim if plan.destination_of(depth) is :band(index) { has_room_for(sample.bands, plan, index) }

  spec first = plan.band_of(minimum)
  spec end = first + plans.bands_reached(minimum, maximum, plan.band_width)
  survivors_belong(sample, stream)
  prove every index, band in sample.bands { first <= index < end } by {
    prove plan.destination_of(band.kept[0].depth) == :band(index)
  }

  if plan.destination_of(depth) is :band(newest) and not sample.bands.has(newest) {
    pigeonhole_in_range(sample.bands.keys() + [newest], index => index, first, end)
  }
}

// Says what a volume is, for the claims: it's a number of spots. Nothing here is compiled.

import ./region { Span, exact_volume, is_inside }

// Lists each spot of a region once. `lists_every_spot` shows that none is missing, and so by the
// list's size none is repeated.
pub spec fn spots_of(spans: [Span]) -> [List<Int>] {
  opaque

  claim result.size == exact_volume(spans)
  claim every spot in result { is_inside(spot, spans) }

  last = spans.last() else return [[]]
  stacked(spots_of(spans[..spans.size - 1]), last.from, last.to)
}

// Gives the spots of `base` one more axis, and repeats them at each position on it.
spec fn stacked(base: [List<Int>], from: Int, to: Int) -> [List<Int>] {
  decreases to - from
  claim result.size == base.size * max(to - from, 0)
  claim every spot in result {
    spot.size > 0 and base.has(spot[..spot.size - 1]) and from <= spot[spot.size - 1] < to
  }

  if to <= from { return [] }
  stacked(base, from, to - 1) + base.map(spot => spot + [to - 1])
}

pub proof fn lists_every_spot(spans: [Span], spot: [Int]) {
  require is_inside(spot, spans)
  claim spots_of(spans).has(spot)

  if spans.last() is some(last) {
    axis = spans.size - 1
    lists_every_spot(spans[..axis], spot[..axis])
    stacked_has(spots_of(spans[..axis]), last.from, last.to, spot[..axis], spot[axis])
  }
}

proof fn stacked_has(base: [List<Int>], from: Int, to: Int, spot: [Int], at: Int) {
  require base.has(spot), from <= at < to
  claim stacked(base, from, to).has(spot + [at])
}

pub spec fn is_part_of(part: [Span], whole: [Span]) -> Bool {
  part.size == whole.size
    and every axis, span in part { whole[axis].from <= span.from and span.to <= whole[axis].to }
}

pub spec fn meets(box: [Span], cell: [Span]) -> Bool {
  box.size == cell.size
    and every axis, side in cell { max(box[axis].from, side.from) < min(box[axis].to, side.to) }
}

// The spots of a part of a region can be picked out of the whole region's.
pub proof fn spots_of_part(part: [Span], whole: [Span]) {
  require is_part_of(part, whole)
  claim spots_of(part) == spots_of(whole).filter(spot => is_inside(spot, part))

  if whole.last() is some(last) {
    axis = whole.size - 1
    spots_of_part(part[..axis], whole[..axis])
    stacked_part(spots_of(whole[..axis]), last.from, last.to, part)
  }
}

proof fn stacked_part(base: [List<Int>], from: Int, to: Int, part: [Span]) {
  require part.size > 0, from <= part[part.size - 1].from
  decreases to - from

  spec axis = part.size - 1
  claim stacked(base, from, to).filter(spot => is_inside(spot, part)) == stacked(
    base.filter(spot => is_inside(spot, part[..axis])),
    part[axis].from,
    min(to, part[axis].to),
  )

  if from < to {
    stacked_part(base, from, to - 1, part)
    slice_part(base, to - 1, part)
  }
}

proof fn slice_part(base: [List<Int>], at: Int, part: [Span]) {
  require part.size > 0

  spec axis = part.size - 1
  claim base.map(spot => spot + [at]).filter(spot => is_inside(spot, part))
    == if part[axis].from <= at < part[axis].to {
      base.filter(spot => is_inside(spot, part[..axis])).map(spot => spot + [at])
    } else {
      []
    }

  if base.last() is some(last) {
    slice_part(base[..base.size - 1], at, part)
    prove is_inside(last + [at], part)
      == (is_inside(last, part[..axis]) and part[axis].from <= at < part[axis].to)
  }
}

// Spots that fail a test make no difference to its count.
pub proof fn rest_adds_nothing(part: [Span], whole: [Span], wanted: fn([Int]) -> Bool) {
  require is_part_of(part, whole)
  require every spot in spots_of(whole) { is_inside(spot, part) or not wanted(spot) }

  claim spots_of(part).count(spot => wanted(spot)) == spots_of(whole).count(spot => wanted(spot))

  spots_of_part(part, whole)
}

// A cut neither loses a spot nor repeats one.
pub proof fn cut_adds_up(
  whole: [Span],
  axis: Int,
  lower: Span,
  upper: Span,
  wanted: fn([Int]) -> Bool,
) {
  require 0 <= axis < whole.size
  require lower.from == whole[axis].from, lower.to == upper.from, upper.to == whole[axis].to
  claim spots_of(whole).count(spot => wanted(spot))
    == spots_of(whole.with_item_at(axis, lower)).count(spot => wanted(spot))
      + spots_of(whole.with_item_at(axis, upper)).count(spot => wanted(spot))

  low = whole.with_item_at(axis, lower)
  high = whole.with_item_at(axis, upper)
  spots_of_part(low, whole)
  spots_of_part(high, whole)
  permutation_partition(
    spots_of(whole),
    spot => is_inside(spot, low),
    spot => is_inside(spot, high),
  )
  prove is_permutation(spots_of(low) + spots_of(high), spots_of(whole))
}

// If a test asks one thing of the last axis and another of the earlier ones, their counts multiply.
pub proof fn axes_multiply(
  spans: [Span],
  axis: Int,
  whole: fn([Int]) -> Bool,
  earlier: fn([Int]) -> Bool,
  latest: fn(Int) -> Bool,
) {
  require 0 <= axis < spans.size
  require every spot in spots_of(spans[..axis]) {
    every at in spans[axis].from..spans[axis].to {
      whole(spot + [at]) == (earlier(spot) and latest(at))
    }
  }

  claim spots_of(spans[..axis + 1]).count(spot => whole(spot))
    == spots_of(spans[..axis]).count(spot => earlier(spot))
      * range_list(spans[axis].from, spans[axis].to).count(latest)

  stacked_multiplies(
    spots_of(spans[..axis]),
    spans[axis].from,
    spans[axis].to,
    whole,
    earlier,
    latest,
  )
}

proof fn stacked_multiplies(
  base: [List<Int>],
  from: Int,
  to: Int,
  whole: fn([Int]) -> Bool,
  earlier: fn([Int]) -> Bool,
  latest: fn(Int) -> Bool,
) {
  require every spot in base {
    every at in from..to { whole(spot + [at]) == (earlier(spot) and latest(at)) }
  }

  decreases to - from
  claim stacked(base, from, to).count(spot => whole(spot))
    == base.count(spot => earlier(spot)) * range_list(from, to).count(latest)

  if from < to {
    stacked_multiplies(base, from, to - 1, whole, earlier, latest)
    prove base.map(spot => spot + [to - 1]).count(spot => whole(spot))
      == base.count(spot => whole(spot + [to - 1]))
    prove base.count(spot => whole(spot + [to - 1]))
      == if latest(to - 1) { base.count(spot => earlier(spot)) } else { 0 }
  }
}

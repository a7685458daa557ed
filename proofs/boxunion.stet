// Steps toward the public calls' claims. Nothing here is compiled.

part of boxunion

proof fn gap_is_what_is_left(gap: List<Int>?, boxes: [LabeledBox], within: Region) {
  require is_right_about_gaps(gap, boxes, within)

  claim (gap is none) == (union_of(boxes, within) == exact_volume(within.spans))

  regions = regions_of(boxes)
  if gap is some(spot) {
    lists_every_spot(within.spans, spot)
    prove depth_at(spot, regions) == 0
  } else {
    prove every spot in spots_of(within.spans) { depth_at(spot, regions) > 0 }
  }
}

// On one axis, the side reaches as far as the boxes do, and no further.
spec fn is_tight(side: Span, boxes: [Region], axis: Int) -> Bool {
  (every box in boxes {
    box.spans.get(axis) is some(span) and side.from <= span.from and span.to <= side.to
  })
    and (any box in boxes { box.spans.get(axis)?.from == side.from })
    and any box in boxes { box.spans.get(axis)?.to == side.to }
}

// Steps toward the public calls' claims. Nothing here is compiled.

part of boxunion

proof fn gap_is_what_is_left(gap: List<Int>?, boxes: [LabeledBox], within: Region) {
  require is_right_about_gaps(gap, boxes, within)

  claim (gap is none) == (union_of(boxes, within) == exact_volume(within.spans))

  regions = regions_of(boxes)
  if gap is some(spot) {
    lists_every_spot(within.spans, spot)
    prove depth_at(spot, regions) == 0
  } else {
    prove every spot in spots_of(within.spans) { depth_at(spot, regions) > 0 }
  }
}

spec fn boxes_meeting(patch: [Span], boxes: [LabeledBox]) -> [Int] {
  those_meeting(range_list(0, boxes.size), regions_of(boxes), patch)
}

proof fn sorting_restores_the_order(indexes: [Int], patch: [Span], boxes: [LabeledBox]) {
  spec in_order = boxes_meeting(patch, boxes)

  require is_permutation(indexes, in_order), indexes.sorted((a, b) => a < b)

  claim indexes == in_order

  prove every at in 1..in_order.size { in_order[at - 1] < in_order[at] }
}

// All of a patch's spots have the same boxes, which are those that overlap it.
proof fn naming(request: Request, patch: Patch) {
  spec (spans, regions) = (patch.bounds.spans, regions_of(request.boxes))

  require is_patch(spans, regions, request.within), request.wants(corner_of(spans))
  require are_names_of(patch.boxes, boxes_meeting(spans, request.boxes), request.boxes)

  claim request.has_patch(patch)

  prove every spot: List<Int> {
    if is_inside(spot, spans) {
      request.wants(spot) and boxes_at(spot, request.boxes) == boxes_meeting(spans, request.boxes)
    }
  } by {
    from_any_spot(spans, regions, request.within, spot)
    prove every box in regions { meets(box.spans, spans) == is_inside(spot, box.spans) } by {
      if meets(box.spans, spans) {
        shared = range_list(0, spans.size).map(axis => max(spans[axis].from, box.spans[axis].from))
        prove is_inside(shared, spans) and is_inside(shared, box.spans)
        from_any_spot(spans, regions, request.within, shared)
      }
    }
  }
}

proof fn answering(request: Request, wanted: Depths, found: [Region], list: PatchList) {
  spec regions = regions_of(request.boxes)
  spec most = request.limit else Int.max_value()

  require request.boxes.size <= 1 << 48, found.size <= 1 << 48, most >= 0
  require wanted.least == request.least_depth,
    wanted.greatest == (request.greatest_depth else Int.max_value())
  require every patch in found {
    is_patch(patch.spans, regions, request.within)
      and is_wanted(corner_of(patch.spans), regions, request.within, wanted)
  }

  require is_rising(found)
  require every spot: List<Int> {
    if is_wanted(spot, regions, request.within, wanted) {
      is_covered(spot, found) or is_ruled_out(spot, corners_of(found), most)
    }
  }

  require list.has_more == (found.size > most), list.patches.size == min(found.size, most)
  require every at, patch in list.patches {
    patch.bounds == found[at]
      and are_names_of(patch.boxes, boxes_meeting(found[at].spans, request.boxes), request.boxes)
  }

  claim request.is_answered_by(list)

  kept = found[..list.patches.size]

  prove every spot: List<Int> { is_listed(spot, list.patches) == is_covered(spot, kept) }

  prove every at, patch in list.patches { request.has_patch(patch) } by {
    prove is_wanted(corner_of(found[at].spans), regions, request.within, wanted)
    naming(request, patch)
  }

  prove every spot: List<Int> {
    if request.wants(spot) and not is_listed(spot, list.patches) {
      list.has_more and every patch in list.patches { corner_of(patch.bounds.spans) < spot }
    }
  } by {
    prove every at, patch in list.patches { corner_of(patch.bounds.spans) < spot } by {
      has_its_corner(found[at].spans, regions, request.within)
      comes_before(found, most, at, spot)
    }
  }

  if list.has_more {
    next = found[most]
    corner = next.corner()
    prove every at, patch in kept { not is_inside(corner, patch.spans) } by {
      if is_inside(corner, patch.spans) {
        only_one_patch(patch.spans, next.spans, regions, request.within, corner)
      }
    }
  }
}

// A spot that the limit leaves out comes no earlier than any corner that it keeps.
proof fn comes_before(found: [Region], limit: Int, at: Int, spot: [Int]) {
  require 0 <= at < limit < found.size, is_rising(found), not is_covered(spot, found[..limit])
  require is_covered(spot, found) or is_ruled_out(spot, corners_of(found), limit)

  claim corner_of(found[at].spans) <= spot

  corners = corners_of(found)
  if found.find_where(patch => is_inside(spot, patch.spans)) is some(other) {
    prove corner_of(found[other].spans) <= spot
  } else if spot < corners[at] {
    prove every other in at..corners.size { spot < corners[other] }

    prove count_up_to(spot, corners[at..]) == 0
  }
}

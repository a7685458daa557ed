// Steps toward the rules about lists of patches. Nothing here is compiled.

part of proved

spec fn times_listed(spot: [Int], patches: [Patch]) -> Int {
  patches.count(patch => is_inside(spot, patch.bounds.spans))
}

proof fn listed_once(request: Request, list: PatchList, spot: List<Int>) {
  require request.limit is none, request.is_answered_by(list)

  claim times_listed(spot, list.patches) == Int(request.wants(spot))

  at_most_once(request, list, list.patches.size, spot)
}

proof fn at_most_once(request: Request, list: PatchList, count: Int, spot: [Int]) {
  require request.is_answered_by(list), 0 <= count <= list.patches.size

  claim times_listed(spot, list.patches[..count]) <= 1

  if count == 0 { return }

  last = list.patches[count - 1]
  at_most_once(request, list, count - 1, spot)
  if is_inside(spot, last.bounds.spans) {
    prove every at, patch in list.patches[..count - 1] {
      not is_inside(spot, patch.bounds.spans)
    } by {
      in_order_apart(request, list, at, count - 1, spot)
    }
  }
}

proof fn in_order_apart(request: Request, list: PatchList, earlier: Int, later: Int, spot: [Int]) {
  require request.is_answered_by(list), 0 <= earlier < later < list.patches.size

  spec (a, b) = (list.patches[earlier].bounds.spans, list.patches[later].bounds.spans)
  claim corner_of(a) < corner_of(b) and not (is_inside(spot, a) and is_inside(spot, b))

  if is_inside(spot, a) and is_inside(spot, b) {
    only_one_patch(a, b, regions_of(request.boxes), request.within, spot)
  }
}

// A patch's corner is its first spot, and is wanted.
proof fn at_its_corner(request: Request, patch: Patch) {
  require request.has_patch(patch)

  spec corner = patch.bounds.corner()
  claim corner == corner_of(patch.bounds.spans) and is_inside(corner, patch.bounds.spans)
  claim request.wants(corner)
    and are_names_of(patch.boxes, boxes_at(corner, request.boxes), request.boxes)

  has_its_corner(patch.bounds.spans, regions_of(request.boxes), request.within)
}

spec fn differ_only_in_limit(a: Request, b: Request) -> Bool {
  a.boxes == b.boxes
    and a.within == b.within
    and a.least_depth == b.least_depth
    and a.greatest_depth == b.greatest_depth
}

// If two lists agree before `at`, the second one's next patch isn't passed over by the first.
proof fn not_passed_over(a: Request, first: PatchList, b: Request, second: PatchList, at: Int) {
  require differ_only_in_limit(a, b), a.is_answered_by(first), b.is_answered_by(second)
  require 0 <= at <= first.patches.size, at < second.patches.size
  require every earlier in 0..at { first.patches[earlier] == second.patches[earlier] }

  spec corner = second.patches[at].bounds.corner()
  claim if at < first.patches.size {
    corner_of(first.patches[at].bounds.spans) <= corner
  } else {
    first.has_more
  }

  at_its_corner(b, second.patches[at])
  prove every earlier in 0..at { not is_inside(corner, first.patches[earlier].bounds.spans) } by {
    in_order_apart(b, second, earlier, at, corner)
  }

  if first.patches.find_where(patch => is_inside(corner, patch.bounds.spans)) is some(other) {
    if at < other { in_order_apart(a, first, at, other, corner) }
  }
}

proof fn start_alike(a: Request, first: PatchList, b: Request, second: PatchList, count: Int) {
  require differ_only_in_limit(a, b), a.is_answered_by(first), b.is_answered_by(second)
  require 0 <= count <= min(first.patches.size, second.patches.size)
  decreases count

  claim every at in 0..count { first.patches[at] == second.patches[at] }

  if count == 0 { return }

  at = count - 1
  start_alike(a, first, b, second, at)
  not_passed_over(a, first, b, second, at)
  not_passed_over(b, second, a, first, at)
  (mine, other) = (first.patches[at], second.patches[at])
  at_its_corner(b, other)
  only_one_patch(
    mine.bounds.spans,
    other.bounds.spans,
    regions_of(a.boxes),
    a.within,
    mine.bounds.corner(),
  )
}

proof fn is_the_start(unlimited: Request, full: PatchList, limited: Request, start: PatchList) {
  require differ_only_in_limit(unlimited, limited), unlimited.limit is none
  require unlimited.is_answered_by(full), limited.is_answered_by(start)

  claim not full.has_more and start.patches.size <= full.patches.size
  claim start.patches == full.patches[..start.patches.size]
  claim start.has_more == (start.patches.size < full.patches.size)

  shared = min(full.patches.size, start.patches.size)
  start_alike(unlimited, full, limited, start, shared)
  if shared < start.patches.size { not_passed_over(unlimited, full, limited, start, shared) }
  if shared < full.patches.size { not_passed_over(limited, start, unlimited, full, shared) }
}

proof fn volumes_add_up(request: Request, patches: [Patch]) {
  require every patch in patches { request.has_patch(patch) }
  decreases patches.size

  claim total_volume(patches) == spots_of(request.within).sum(spot => times_listed(spot, patches))

  last = patches.last() else return
  rest = patches[..patches.size - 1]
  volumes_add_up(request, rest)
  lies_within(request, last)
  spots_of_part(last.bounds.spans, request.within)
  prove exact_volume(last.bounds.spans)
    == spots_of(request.within).count(spot => is_inside(spot, last.bounds.spans))
  prove every spot in spots_of(request.within) {
    times_listed(spot, patches)
      == times_listed(spot, rest) + Int(is_inside(spot, last.bounds.spans))
  }
}

proof fn lies_within(request: Request, patch: Patch) {
  require request.has_patch(patch)

  claim is_part_of(patch.bounds.spans, request.within)

  at_its_corner(request, patch)
  highest = patch.bounds.spans.map(span => span.to - 1)
  prove is_inside(highest, patch.bounds.spans)
  prove is_inside(highest, request.within)
}

// The patches that name a box have just those of the listed spots that are in it.
proof fn listed_with_box(request: Request, patches: [Patch], spot: List<Int>, index: Int) {
  require every patch in patches { request.has_patch(patch) }
  require 0 <= index < request.boxes.size

  spec is_in_box = is_inside(spot, request.boxes[index].bounds.spans)
  claim times_listed(spot, patches.filter(patch => patch.boxes.any(box => box.index == index)))
    == if is_in_box { times_listed(spot, patches) } else { 0 }

  indexes = boxes_at(spot, request.boxes)
  prove range_list(0, request.boxes.size)[index] == index
  prove every patch in patches {
    if is_inside(spot, patch.bounds.spans) {
      patch.boxes.any(box => box.index == index) == is_in_box
    }
  } by {
    prove are_names_of(patch.boxes, indexes, request.boxes)
  }
}

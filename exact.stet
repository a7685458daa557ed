// The answers that the claims hold the code to. Each is a plain count of spots, which would be far
// too slow to run. Nothing here is compiled.

import ./region { Region, Span, exact_volume, is_inside }
import ./spots { is_part_of, lists_every_spot, spots_of, spots_of_part }

// The number of boxes that cover a spot.
pub spec fn depth_at(spot: [Int], boxes: [read Region]) -> Int {
  boxes.count(box => is_inside(spot, box.spans))
}

pub spec fn exact_union(boxes: [read Region], within: [Span]) -> Int {
  spots_of(within).count(spot => depth_at(spot, boxes) > 0)
}

// The volume that exactly `depth` boxes cover. At a depth of 0, that's what is left uncovered.
pub spec fn exact_layer(boxes: [read Region], within: [Span], depth: Int) -> Int {
  spots_of(within).count(spot => depth_at(spot, boxes) == depth)
}

pub spec fn exact_share(boxes: [read Region], within: [Span], index: Int) -> Int {
  spots_of(within).count(spot => is_alone_at(spot, boxes, index))
}

// Whether the box at `index` covers a spot, and no other box does.
pub spec fn is_alone_at(spot: [Int], boxes: [read Region], index: Int) -> Bool {
  0 <= index < boxes.size and is_inside(spot, boxes[index].spans) and depth_at(spot, boxes) == 1
}

pub proof fn removal_loses_share(boxes: [read Region], within: [Span], index: Int) {
  require 0 <= index < boxes.size
  claim exact_union(boxes.without(index), within)
    == exact_union(boxes, within) - exact_share(boxes, within, index)

  prove every spot in spots_of(within) {
    depth_at(spot, boxes.without(index))
      == depth_at(spot, boxes) - Int(is_inside(spot, boxes[index].spans))
  }
}

pub proof fn layers_add_up(boxes: [read Region], within: [Span], deepest: Int) {
  require deepest >= 0
  claim range_list(0, deepest).sum(at => exact_layer(boxes, within, at + 1))
    == spots_of(within).count(spot => 0 < depth_at(spot, boxes) <= deepest)

  if deepest > 0 { layers_add_up(boxes, within, deepest - 1) }
}

pub proof fn union_leaves_the_rest(boxes: [read Region], within: [Span]) {
  claim exact_union(boxes, within) + exact_layer(boxes, within, 0) == exact_volume(within)
}

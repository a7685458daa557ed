// The answers that the claims hold the code to. Each is a plain count of spots, which would be far
// too slow to run. Nothing here is compiled.

import ./region { Region, Span, exact_volume, is_inside }
import ./spots { is_part_of, lists_every_spot, rest_adds_nothing, spots_of }

// The number of boxes that cover a spot.
pub spec fn depth_at(spot: [Int], boxes: [Region]) -> Int {
  boxes.count(box => is_inside(spot, box.spans))
}

pub spec fn exact_union(boxes: [Region], within: [Span]) -> Int {
  spots_of(within).count(spot => depth_at(spot, boxes) > 0)
}

// The volume that exactly `depth` boxes cover. At a depth of 0, that's what is left uncovered.
pub spec fn exact_layer(boxes: [Region], within: [Span], depth: Int) -> Int {
  spots_of(within).count(spot => depth_at(spot, boxes) == depth)
}

pub spec fn exact_share(boxes: [Region], within: [Span], index: Int) -> Int {
  spots_of(within).count(spot => is_alone_at(spot, boxes, index))
}

// Whether the box at `index` covers a spot, and no other box does.
pub spec fn is_alone_at(spot: [Int], boxes: [Region], index: Int) -> Bool {
  0 <= index < boxes.size and is_inside(spot, boxes[index].spans) and depth_at(spot, boxes) == 1
}

// A region that no box can reach beyond.
pub spec fn all_of_space(dimensions: Int) -> [Span] {
  range_list(0, dimensions).map(_ => Span { from: Int.min_value(), to: Int.max_value() })
}

// An empty box covers nothing, so it can be anywhere.
pub spec fn is_around(region: [Span], boxes: [Region]) -> Bool {
  every box in boxes {
    exact_volume(box.spans) == 0 or is_part_of(box.spans, region)
  }
}

// Each of the region's bounds is that of some box with a volume. If there's no such box, the region
// has no volume either.
pub spec fn has_no_room_to_spare(region: [Span], boxes: [Region]) -> Bool {
  solid = boxes.filter(box => exact_volume(box.spans) > 0)
  if solid.is_empty() { return exact_volume(region) == 0 }

  every axis, side in region {
    (any box in solid { box.spans.get(axis)?.from == side.from })
      and any box in solid { box.spans.get(axis)?.to == side.to }
  }
}

pub spec fn measure_alike(boxes: [Region], a: [Span], b: [Span]) -> Bool {
  exact_union(boxes, a) == exact_union(boxes, b)
    and (every depth: Int {
      depth < 1 or exact_layer(boxes, a, depth) == exact_layer(boxes, b, depth)
    })
    and every index in 0..boxes.size {
      exact_share(boxes, a, index) == exact_share(boxes, b, index)
    }
}

pub proof fn nothing_is_left_out(boxes: [Region], region: [Span]) {
  require is_around(region, boxes)

  spec space = all_of_space(region.size)
  claim measure_alike(boxes, region, space)

  prove is_part_of(region, space)
  prove every spot in spots_of(space) { is_inside(spot, region) or depth_at(spot, boxes) == 0 }
  rest_adds_nothing(region, space, spot => depth_at(spot, boxes) > 0)
  prove every depth: Int {
    depth < 1 or exact_layer(boxes, region, depth) == exact_layer(boxes, space, depth)
  } by {
    rest_adds_nothing(region, space, spot => depth_at(spot, boxes) == depth)
  }

  prove every index in 0..boxes.size {
    exact_share(boxes, region, index) == exact_share(boxes, space, index)
  } by {
    rest_adds_nothing(region, space, spot => is_alone_at(spot, boxes, index))
  }
}

pub proof fn removal_loses_share(boxes: [Region], within: [Span], index: Int) {
  require 0 <= index < boxes.size
  claim exact_union(boxes.without(index), within)
    == exact_union(boxes, within) - exact_share(boxes, within, index)

  prove every spot in spots_of(within) {
    depth_at(spot, boxes.without(index))
      == depth_at(spot, boxes) - Int(is_inside(spot, boxes[index].spans))
  }
}

pub proof fn layers_add_up(boxes: [Region], within: [Span], deepest: Int) {
  require deepest >= 0
  claim range_list(0, deepest).sum(at => exact_layer(boxes, within, at + 1))
    == spots_of(within).count(spot => 0 < depth_at(spot, boxes) <= deepest)

  if deepest > 0 { layers_add_up(boxes, within, deepest - 1) }
}

pub proof fn union_leaves_the_rest(boxes: [Region], within: [Span]) {
  claim exact_union(boxes, within) + exact_layer(boxes, within, 0) == exact_volume(within)
}

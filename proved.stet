// The rules in NOTES.md that relate one answer to another, stated of the calls that a user makes.
// This file is only here for its proofs, and the package's users can't import it.

import ./boxunion {
  LabeledBox, Overflow, Region, measure, regions_of, scope_of, sole_shares, union_of, union_volume,
}
import ./exact {
  depth_at, exact_layer, exact_share, exact_union, layers_add_up, removal_loses_share,
  union_leaves_the_rest,
}
import ./region { is_inside }
import ./spots { spots_of }

// With no region given, this holds even though the default one may shrink.
pub proof fn removing_a_box_loses_its_share(boxes: [LabeledBox], within: Region?, index: Int) {
  require 0 <= index < boxes.size

  claim if sole_shares(boxes, within) returns shares {
    union_volume(boxes.without(index), within) == union_volume(boxes, within) - shares[index].volume
  }

  others = boxes.without(index)
  prove regions_of(others) == regions_of(boxes).without(index)
  removal_loses_share(regions_of(boxes), scope_of(boxes, within), index)
  prove if others.is_empty() {
    union_of(others, within) == 0 and exact_union(regions_of(others), scope_of(boxes, within)) == 0
  }
}

pub proof fn the_calls_agree(boxes: [LabeledBox], within: Region?) {
  claim if measure(boxes, within) returns report {
    report.union == union_volume(boxes, within) and report.shares == sole_shares(boxes, within)
  }
}

pub proof fn the_layers_add_up_to_the_union(boxes: [LabeledBox], within: Region?) {
  claim if measure(boxes, within) returns report {
    report.layers.sum(layer => layer.volume) == report.union
  }

  if measure(boxes, within) returns report {
    regions = regions_of(boxes)
    scope = scope_of(boxes, within)
    deepest = report.layers.size
    layers_add_up(regions, scope, deepest)
    prove report.layers.map(layer => layer.volume)
      == range_list(0, deepest).map(at => exact_layer(regions, scope, at + 1))
    prove every spot in spots_of(scope) { depth_at(spot, regions) <= deepest } by {
      prove exact_layer(regions, scope, depth_at(spot, regions)) > 0
    }
  }
}

// `uncovered_volume` is the number of the region's spots that are in no box, and the region is
// declared covered just when that's 0.
pub proof fn covered_means_nothing_is_left(boxes: [LabeledBox], within: Region?) {
  claim if measure(boxes, within) returns report {
    left = exact_layer(regions_of(boxes), report.within.spans, 0)
    report.is_covered() == (left == 0)
      and if left > Int.max_value() {
        report.uncovered_volume() fails Overflow
      } else {
        report.uncovered_volume() == left
      }
  }

  if measure(boxes, within) returns report {
    union_leaves_the_rest(regions_of(boxes), report.within.spans)
  }
}

// Whether, on some axis, one box ends before the other begins or just where it does.
spec fn at_most_touch(a: Region, b: Region) -> Bool {
  any axis in 0..min(a.spans.size, b.spans.size) {
    a.spans[axis].to <= b.spans[axis].from or b.spans[axis].to <= a.spans[axis].from
  }
}

pub proof fn touching_boxes_are_never_two_deep(boxes: [LabeledBox], within: Region?) {
  require every later, box in boxes {
    every earlier in boxes[..later] { at_most_touch(earlier.bounds, box.bounds) }
  }

  claim if measure(boxes, within) returns report { report.layers.size <= 1 }

  if measure(boxes, within) returns report {
    prove every spot in spots_of(scope_of(boxes, within)) {
      depth_at(spot, regions_of(boxes)) <= 1
    } by {
      at_most_one_is_there(regions_of(boxes), spot)
    }

    prove report.layers.size < 2
      or exact_layer(regions_of(boxes), scope_of(boxes, within), report.layers.size) == 0
  }
}

proof fn at_most_one_is_there(boxes: [Region], spot: [Int]) {
  require every later, box in boxes {
    every earlier in boxes[..later] { at_most_touch(earlier, box) }
  }

  claim depth_at(spot, boxes) <= 1

  if boxes.last() is some(last) {
    rest = boxes[..boxes.size - 1]
    at_most_one_is_there(rest, spot)
  }
}

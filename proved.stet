// The rules in NOTES.md that relate one answer to another, stated of the calls that a user makes.
// This file is only here for its proofs, and the package's users can't import it.

part proofs/proved

import ./boxunion {
  LabeledBox, Overflow, Patch, PatchList, Region, Request, Span, are_names_of, boxes_at, is_listed,
  list_patches, measure, region_to_measure, regions_of, scope_of, sole_shares, union_of,
  union_volume,
}
import ./exact {
  depth_at, exact_layer, exact_share, exact_union, is_alone_at, layers_add_up, removal_loses_share,
  union_leaves_the_rest,
}
import ./joining { corner_of, has_its_corner, only_one_patch }
import ./region { exact_volume, is_inside }
import ./spots { is_part_of, spots_of, spots_of_part }

// With no region given, this holds even though the default one may shrink.
pub proof fn removing_a_box_loses_its_share(boxes: [LabeledBox], within: Region?, index: Int) {
  require 0 <= index < boxes.size

  claim if sole_shares(boxes, within) returns shares {
    union_volume(boxes.without(index), within) == union_volume(boxes, within) - shares[index].volume
  }

  others = boxes.without(index)
  prove regions_of(others) == regions_of(boxes).without(index)
  removal_loses_share(regions_of(boxes), scope_of(boxes, within), index)
  prove if others.is_empty() {
    union_of(others, within) == 0 and exact_union(regions_of(others), scope_of(boxes, within)) == 0
  }
}

pub proof fn the_calls_agree(boxes: [LabeledBox], within: Region?) {
  claim if measure(boxes, within) returns report {
    report.union == union_volume(boxes, within) and report.shares == sole_shares(boxes, within)
  }
}

pub proof fn the_layers_add_up_to_the_union(boxes: [LabeledBox], within: Region?) {
  claim if measure(boxes, within) returns report {
    report.layers.sum(layer => layer.volume) == report.union
  }

  if measure(boxes, within) returns report {
    regions = regions_of(boxes)
    scope = scope_of(boxes, within)
    deepest = report.layers.size
    layers_add_up(regions, scope, deepest)
    prove report.layers.map(layer => layer.volume)
      == range_list(0, deepest).map(at => exact_layer(regions, scope, at + 1))
    prove every spot in spots_of(scope) { depth_at(spot, regions) <= deepest } by {
      prove exact_layer(regions, scope, depth_at(spot, regions)) > 0
    }
  }
}

// `uncovered_volume` is the number of the region's spots that are in no box, and the region is
// declared covered just when that's 0.
pub proof fn covered_means_nothing_is_left(boxes: [LabeledBox], within: Region?) {
  claim if measure(boxes, within) returns report {
    left = exact_layer(regions_of(boxes), report.within.spans, 0)
    report.is_covered() == (left == 0)
      and if left > Int.max_value() {
        report.uncovered_volume() fails Overflow
      } else {
        report.uncovered_volume() == left
      }
  }

  if measure(boxes, within) returns report {
    union_leaves_the_rest(regions_of(boxes), report.within.spans)
  }
}

// The true figure is 100 * covered / whole, so both sides are multiplied by `whole`.
pub proof fn the_percentage_is_less_than_a_point_off(boxes: [LabeledBox], within: Region?) {
  claim if measure(boxes, within) returns report {
    covered = exact_union(regions_of(boxes), report.within.spans)
    whole = exact_volume(report.within.spans)
    percent = report.percent_covered()
    if whole == 0 { percent == 100 } else { -whole < percent * whole - 100 * covered < whole }
  }
}

// The box may be added anywhere in the list.
pub proof fn adding_a_box_never_lowers_the_percentage(
  boxes: [LabeledBox],
  within: Region,
  added: Int,
) {
  require 0 <= added < boxes.size

  claim if measure(boxes.without(added), within) returns before
      and measure(boxes, within) returns after {
    before.percent_covered() <= after.percent_covered()
  }

  prove regions_of(boxes.without(added)) == regions_of(boxes).without(added)

  removal_loses_share(regions_of(boxes), within.spans, added)
}

pub proof fn fully_covered_means_nothing_is_left(boxes: [LabeledBox], within: Region?) {
  claim if measure(boxes, within) returns report {
    left = exact_layer(regions_of(boxes), report.within.spans, 0)
    (report.percent_covered() == 100) == (left == 0)
      and (report.status_line() == "fully covered") == (left == 0)
  }

  if measure(boxes, within) returns report {
    union_leaves_the_rest(regions_of(boxes), report.within.spans)
  }
}

// Whether, on some axis, one box ends before the other begins or just where it does.
spec fn at_most_touch(a: Region, b: Region) -> Bool {
  any axis in 0..min(a.spans.size, b.spans.size) {
    a.spans[axis].to <= b.spans[axis].from or b.spans[axis].to <= a.spans[axis].from
  }
}

pub proof fn touching_boxes_are_never_two_deep(boxes: [LabeledBox], within: Region?) {
  require every later, box in boxes {
    every earlier in boxes[..later] { at_most_touch(earlier.bounds, box.bounds) }
  }

  claim if measure(boxes, within) returns report { report.layers.size <= 1 }

  if measure(boxes, within) returns report {
    prove every spot in spots_of(scope_of(boxes, within)) {
      depth_at(spot, regions_of(boxes)) <= 1
    } by {
      at_most_one_is_there(regions_of(boxes), spot)
    }

    prove report.layers.size < 2
      or exact_layer(regions_of(boxes), scope_of(boxes, within), report.layers.size) == 0
  }
}

proof fn at_most_one_is_there(boxes: [Region], spot: [Int]) {
  require every later, box in boxes {
    every earlier in boxes[..later] { at_most_touch(earlier, box) }
  }

  claim depth_at(spot, boxes) <= 1

  if boxes.last() is some(last) {
    rest = boxes[..boxes.size - 1]
    at_most_one_is_there(rest, spot)
  }
}

pub proof fn each_wanted_spot_is_in_one_patch(
  boxes: [LabeledBox],
  within: Region?,
  least: Int,
  greatest: Int?,
  spot: List<Int>,
) {
  claim if list_patches(boxes, within, least, greatest) returns list
      and region_to_measure(boxes, within) returns space {
    depth = depth_at(spot, regions_of(boxes))
    list.patches.count(patch => is_inside(spot, patch.bounds.spans))
      == Int(is_inside(spot, space.spans) and least <= depth <= (greatest else depth))
  }

  if list_patches(boxes, within, least, greatest) returns list
      and region_to_measure(boxes, within) returns space {
    listed_once(
      Request {
        boxes,
        within: space.spans,
        least_depth: least,
        greatest_depth: greatest,
        limit: none,
      },
      list,
      spot,
    )
  }
}

pub proof fn a_limit_keeps_the_start(
  boxes: [LabeledBox],
  within: Region?,
  least: Int,
  greatest: Int?,
  limit: Int,
) {
  claim if list_patches(boxes, within, least, greatest) returns full
      and list_patches(boxes, within, least, greatest, limit) returns start {
    start.patches == full.patches[..min(limit, full.patches.size)]
      and start.has_more == (full.patches.size > limit)
      and not full.has_more
  }

  if list_patches(boxes, within, least, greatest) returns full
      and list_patches(boxes, within, least, greatest, limit) returns start
      and region_to_measure(boxes, within) returns space {
    request = Request {
      boxes,
      within: space.spans,
      least_depth: least,
      greatest_depth: greatest,
      limit: none,
    }

    is_the_start(request, full, Request { ..request, limit }, start)
  }
}

spec fn total_volume(patches: [Patch]) -> Int {
  patches.sum(patch => exact_volume(patch.bounds.spans))
}

// At a depth of 0, they add up to what the union leaves of the region.
pub proof fn the_patches_add_up_to_a_layer(boxes: [LabeledBox], within: Region?, depth: Int) {
  claim if measure(boxes, within) returns report
      and list_patches(boxes, within, depth, depth) returns list {
    total_volume(list.patches)
      == if depth == 0 {
        exact_volume(report.within.spans) - report.union
      } else {
        report.layers.get(depth - 1)?.volume else 0
      }
  }

  if measure(boxes, within) returns report
      and list_patches(boxes, within, depth, depth) returns list {
    space = report.within.spans
    request = Request {
      boxes,
      within: space,
      least_depth: depth,
      greatest_depth: depth,
      limit: none,
    }

    prove every spot in spots_of(space) {
      times_listed(spot, list.patches) == Int(depth_at(spot, regions_of(boxes)) == depth)
    } by {
      listed_once(request, list, spot)
    }

    volumes_add_up(request, list.patches)
    prove total_volume(list.patches) == exact_layer(regions_of(boxes), space, depth)
    union_leaves_the_rest(regions_of(boxes), space)
  }
}

pub proof fn the_patches_add_up_to_a_share(boxes: [LabeledBox], within: Region?, index: Int) {
  require 0 <= index < boxes.size

  claim if measure(boxes, within) returns report
      and list_patches(boxes, within, 1, 1) returns list {
    total_volume(list.patches.filter(patch => patch.boxes.any(box => box.index == index)))
      == report.shares[index].volume
  }

  if measure(boxes, within) returns report and list_patches(boxes, within, 1, 1) returns list {
    space = report.within.spans
    request = Request { boxes, within: space, least_depth: 1, greatest_depth: 1, limit: none }
    own = list.patches.filter(patch => patch.boxes.any(box => box.index == index))
    prove every spot in spots_of(space) {
      times_listed(spot, own) == Int(is_alone_at(spot, regions_of(boxes), index))
    } by {
      listed_once(request, list, spot)
      listed_with_box(request, list.patches, spot, index)
    }

    volumes_add_up(request, own)
    prove total_volume(own) == exact_share(regions_of(boxes), space, index)
  }
}

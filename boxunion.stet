// Measures the exact union of boxes in several dimensions. The calls are:
// - `measure`, for a `Report` of everything;
// - `union_volume`, `sole_shares` and `find_gap`, for just one part of that;
// - `list_patches`, for the places that are free or that clash.
//
// A box has its lower bounds but not its upper ones, so boxes that merely touch don't overlap. Each
// measurement takes a region, `within`, and ignores what's outside it. Where that can be left out,
// it's the smallest box around all the boxes that have any volume.
//
// Each call begins with its claims, which are what it's proved to do. Their terms are in
// definitions.stet. A `Region` and its methods are in region.stet.

pub module

part answers, arguments, definitions, proofs/boxunion

import ./box_tree { BoxTree, those_meeting }
import ./division
import ./exact {
  all_of_space, depth_at, exact_layer, exact_share, exact_union, has_no_room_to_spare, is_around,
  measure_alike, nothing_is_left_out, union_leaves_the_rest,
}
import ./gaps { is_covered }
import ./hull { hull_of }
import ./joining { Kind, corner_of, from_any_spot, has_its_corner, is_patch, only_one_patch }
import ./listing { Depths, corners_of, is_rising, is_wanted }
import ./region { exact_volume, is_inside }
import ./shortlist { count_up_to, is_ruled_out }
import ./spots { lists_every_spot, meets, spots_of }

pub type Span = region.Span
pub type Region = region.Region

// A label is only for the caller's use. Two boxes that share one are still two boxes.
pub data LabeledBox { label: Text, bounds: Region }

// Makes a box from a (from, to) pair for each axis.
pub fn LabeledBox.new(take label: Text, bounds: [(Int, Int)]) -> LabeledBox fails InvalidBounds {
  claim fails == (Region.new(bounds) fails)
  claim if succeeds {
    result.label == label and result.bounds == Region.new(bounds)
  }

  LabeledBox { label, bounds: Region.new(bounds) }
}

// Works out everything. If you only need a part of it, the functions below can be much faster.
pub fn measure(boxes: [LabeledBox], within: Region? = none) -> Report
    fails MixedDimensions | Overflow {
  claim (fails MixedDimensions) == are_mixed(boxes, within)
  claim (fails Overflow)
    == (not are_mixed(boxes, within) and union_of(boxes, within) > Int.max_value())

  // Every volume is exact, and there's a gap just when some spot is uncovered.
  claim if succeeds { result.union == union_of(boxes, within) }
  claim if succeeds { are_layers_of(result.layers, boxes, within) }
  claim if succeeds { are_shares_of(result.shares, boxes, within) }
  claim if succeeds { is_right_about_gaps(result.gap, boxes, result.within) }

  // The report names the region that it measured, and the default one leaves nothing out.
  claim if succeeds { result.within.spans.size == scope_of(boxes, within).size }
  claim if succeeds and within is some(given) { result.within == given }
  claim if succeeds and within is none { is_smallest_around(result.within, boxes) }
  claim if succeeds { result.within == region_to_measure(boxes, within) }
  claim if succeeds { result.union == union_of(boxes, result.within) }
  claim if succeeds {
    result.is_covered() == (result.union == exact_volume(result.within.spans))
  }

  claim never panics except ["deep recursion"]
  claim terminates

  space = region_to_measure(boxes, within)
  totals = division.measure(bounds_of(boxes), space, depth_limit: Int.max_value())
  gap = find_gap(boxes, space)
  proof gap_is_what_is_left(gap, boxes, space)

  Report {
    within: space,
    union: totals.union,
    layers: number_layers(totals.by_depth),
    shares: label_shares(boxes, totals.shares),
    gap,
  }
}

// Returns the volume that at least one box covers.
pub fn union_volume(boxes: [LabeledBox], within: Region? = none) -> Int
    fails MixedDimensions | Overflow {
  claim (fails MixedDimensions) == are_mixed(boxes, within)
  claim (fails Overflow)
    == (not are_mixed(boxes, within) and union_of(boxes, within) > Int.max_value())
  claim if succeeds { result == union_of(boxes, within) }
  claim never panics except ["deep recursion"]
  claim terminates

  division.measure(bounds_of(boxes), region_to_measure(boxes, within), depth_limit: 1).union
}

// Returns what each box covers alone, in the order of the boxes. It fails if the union overflows.
pub fn sole_shares(boxes: [LabeledBox], within: Region? = none) -> List<Share>
    fails MixedDimensions | Overflow {
  claim (fails MixedDimensions) == are_mixed(boxes, within)
  claim (fails Overflow)
    == (not are_mixed(boxes, within) and union_of(boxes, within) > Int.max_value())
  claim if succeeds { are_shares_of(result, boxes, within) }
  claim never panics except ["deep recursion"]
  claim terminates

  totals = division.measure(bounds_of(boxes), region_to_measure(boxes, within), depth_limit: 2)
  label_shares(boxes, totals.shares)
}

// Returns a spot in the region that no box covers, or none if the boxes cover it all. A spot is a
// unit cube, which is named by its lowest corner.
pub fn find_gap(boxes: [LabeledBox], within: Region) -> List<Int>? fails MixedDimensions {
  claim fails == boxes.any(box => box.bounds.spans.size != within.spans.size)
  claim if succeeds { is_right_about_gaps(result, boxes, within) }
  claim never panics except ["deep recursion"]
  claim terminates

  check_dimensions(boxes, within.dimensions())
  gaps.search(bounds_of(boxes), within)
}

// Lists the places that from `least_depth` to `greatest_depth` boxes cover, both included. So 0 to
// 0 lists what's free, and 2 upward lists the clashes.
//
// Spots with the same boxes are joined along the first axis, as far as they go. Then, along each
// later axis in turn, pieces are joined if they have the same boxes and the same other bounds. The
// patches are sorted by their lowest corners. A limit keeps the first ones, and spares the work of
// finding the rest.
pub fn list_patches(
  boxes: [LabeledBox],
  within: Region? = none,
  least_depth: Int,
  greatest_depth: Int? = none,
  limit: Int? = none,
) -> PatchList fails InvalidRequest | MixedDimensions {
  spec is_invalid = least_depth < 0
    or (greatest_depth is some(depth) and depth < least_depth)
    or (limit is some(count) and count < 0)
  claim (fails InvalidRequest) == is_invalid
  claim (fails MixedDimensions) == (not is_invalid and are_mixed(boxes, within))
  claim if succeeds and region_to_measure(boxes, within) returns space {
    Request { boxes, within: space.spans, least_depth, greatest_depth, limit }.is_answered_by(
      result
    )
  }

  claim never panics except ["deep recursion"]
  claim terminates

  greatest = greatest_depth else Int.max_value()
  if least_depth < 0 { fail InvalidRequest.negative_least_depth }
  if greatest < 0 { fail InvalidRequest.negative_greatest_depth }
  if greatest < least_depth { fail InvalidRequest.reversed_depths }

  most = limit else Int.max_value()
  if most < 0 { fail InvalidRequest.negative_limit }

  space = region_to_measure(boxes, within)
  regions = bounds_of(boxes)
  tree = BoxTree(regions, space.dimensions())
  wanted = Depths { least: least_depth, greatest }
  found = listing.search(tree, space, wanted, most)
  list = PatchList {
    patches: name_boxes(found.first_items(most), boxes, tree),
    has_more: found.size > most,
  }

  proof answering(
    Request { boxes, within: space.spans, least_depth, greatest_depth, limit },
    wanted,
    found,
    list,
  )
  list
}

// What `measure` returns.

// The volume that one box covers and no other does, which the union would lose without it.
pub data Share { label: Text, volume: Int }

// The volume that exactly `depth` boxes cover.
pub data Layer { depth: Int, volume: Int }

pub data Report {
  // The region that was measured.
  within: Region,
  // The volume that at least one box covers.
  union: Int,
  // One for each depth from 1 to the deepest that there is, in order.
  layers: List<Layer>,
  // One for each box, in the order of the boxes.
  shares: List<Share>,
  // A spot in the region that no box covers, as `find_gap` gives it.
  gap: List<Int>?,
}

// Whether every spot of the region is in some box.
pub fn Report.is_covered(self) -> Bool { @gap is none }

// Returns the volume of the region that no box covers. This isn't a field, as it may overflow when
// nothing else in the report does.
pub fn Report.uncovered_volume(self) -> Int fails Overflow {
  require @union >= 0

  spec left = exact_volume(@within.spans) - @union
  claim if succeeds { result == left } else { left > Int.max_value() }

  whole = @within.wide_volume() else fail Overflow {}
  Int.of(whole - @union) else fail Overflow {}
}

// Returns the union as a percentage of the region. It's rounded to the nearest, and a half upward,
// except that it's only 100 when no volume is left over.
pub fn Report.percent_covered(self) -> Int {
  require @union >= 0

  claim is_percentage(result, @union, exact_volume(@within.spans))
  claim never panics
  claim terminates

  // A union fits in an Int, so it's far below half a percent of a region that's this large.
  whole = @within.wide_volume() else return 0
  if @union >= whole { return 100 }

  nearest = (100 * i128(@union) + whole / 2) / whole
  min(Int(nearest), 99)
}

// Returns a line that's ready to show, such as "88% covered", or "fully covered" at 100.
pub fn Report.status_line(self) -> Text {
  require @union >= 0

  claim result
    == if @percent_covered() == 100 { "fully covered" } else { "{@percent_covered()}% covered" }
  claim never panics
  claim terminates

  percent = @percent_covered()
  if percent == 100 { "fully covered" } else { "{percent}% covered" }
}

// What `list_patches` returns.

// A box, by its position in the caller's list and its label.
pub data NamedBox { index: Int, label: Text }

// A part of the region whose spots are all covered by just these boxes, which are in the order of
// the caller's list.
pub data Patch { bounds: Region, boxes: List<NamedBox> }

pub data PatchList {
  patches: List<Patch>,
  // Whether the limit left any out.
  has_more: Bool,
}

// The ways that a call can fail.

pub type InvalidBounds = region.InvalidBounds
pub type Overflow = region.Overflow

// The box at `index` doesn't have as many axes as the region, or as the first box if no region was
// given.
pub data MixedDimensions { index: Int, found: Int, expected: Int }

MixedDimensions is Shown {
  fn text(self) -> Text {
    "box {@index} has {@found.with_noun("axis", "axes")}, not {@expected}"
  }
}

// What's wrong with the depths or the limit that `list_patches` was given.
pub type InvalidRequest =
  | negative_least_depth
  | negative_greatest_depth
  | reversed_depths
  | negative_limit

InvalidRequest is Shown {
  fn text(self) -> Text {
    match self {
      :negative_least_depth => "the least depth is negative"
      :negative_greatest_depth => "the greatest depth is negative"
      :reversed_depths => "the greatest depth is below the least"
      :negative_limit => "the limit is negative"
    }
  }
}

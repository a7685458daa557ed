// Measures the exact union of boxes in several dimensions.
//
// A box has its lower bounds but not its upper ones, so boxes that merely touch don't overlap. Each
// measurement takes a region, `within`, and ignores what's outside it. Where that can be left out,
// it's the smallest box around all the boxes.

pub module

part proofs/boxunion

import ./box_tree { BoxTree, those_meeting }
import ./division
import ./exact {
  all_of_space, depth_at, exact_layer, exact_share, exact_union, has_no_room_to_spare, is_around,
  measure_alike, nothing_is_left_out, union_leaves_the_rest,
}
import ./gaps { is_covered }
import ./hull { hull_of }
import ./joining { Kind, corner_of, from_any_spot, has_its_corner, is_patch, only_one_patch }
import ./listing { Depths, corners_of, is_rising, is_wanted }
import ./region { exact_volume, is_inside }
import ./shortlist { count_up_to, is_ruled_out }
import ./spots { lists_every_spot, meets, spots_of }

pub type Span = region.Span
pub type Region = region.Region
pub type InvalidBounds = region.InvalidBounds
pub type Overflow = region.Overflow

// A label is only for the caller's use. Two boxes that share one are still two boxes.
pub data LabeledBox { label: Text, bounds: Region }

// The box at `index` doesn't have as many axes as the region, or as the first box if no region was
// given.
pub data MixedDimensions { index: Int, found: Int, expected: Int }

MixedDimensions is Shown {
  fn text(self) -> Text {
    "box {@index} has {@found.with_noun("axis", "axes")}, not {@expected}"
  }
}

// Makes a box from a (from, to) pair for each axis.
pub fn LabeledBox.new(take label: Text, bounds: [(Int, Int)]) -> LabeledBox fails InvalidBounds {
  claim fails == (Region.new(bounds) fails)
  claim if succeeds {
    result.label == label and result.bounds == Region.new(bounds)
  }

  LabeledBox { label, bounds: Region.new(bounds) }
}

// The volume that one box covers and no other does, which the union would lose without it.
pub data Share { label: Text, volume: Int }

// The volume that exactly `depth` boxes cover.
pub data Layer { depth: Int, volume: Int }

pub data Report {
  // The region that was measured.
  within: Region,
  // The volume that at least one box covers.
  union: Int,
  // One for each depth from 1 to the deepest that there is, in order.
  layers: List<Layer>,
  // One for each box, in the order of the boxes.
  shares: List<Share>,
  // A spot in the region that no box covers, as `find_gap` gives it.
  gap: List<Int>?,
}

pub fn Report.is_covered(self) -> Bool { @gap is none }

// Returns the volume of the region that no box covers. This isn't a field, as it may overflow when
// nothing else in the report does.
pub fn Report.uncovered_volume(self) -> Int fails Overflow {
  require @union >= 0

  spec left = exact_volume(@within.spans) - @union
  claim if succeeds { result == left } else { left > Int.max_value() }

  whole = @within.wide_volume() else fail Overflow {}
  Int.of(whole - @union) else fail Overflow {}
}

// Returns the union as a percentage of the region. It's rounded to the nearest, and a half upward,
// except that it's only 100 when no volume is left over.
pub fn Report.percent_covered(self) -> Int {
  require @union >= 0

  claim is_percentage(result, @union, exact_volume(@within.spans))
  claim never panics
  claim terminates

  // A union fits in an Int, so it's far below half a percent of a region that's this large.
  whole = @within.wide_volume() else return 0
  if @union >= whole { return 100 }

  nearest = (100 * i128(@union) + whole / 2) / whole
  min(Int(nearest), 99)
}

// Returns a line that's ready to show, such as "88% covered", or "fully covered" at 100.
pub fn Report.status_line(self) -> Text {
  require @union >= 0

  claim result
    == if @percent_covered() == 100 { "fully covered" } else { "{@percent_covered()}% covered" }
  claim never panics
  claim terminates

  percent = @percent_covered()
  if percent == 100 { "fully covered" } else { "{percent}% covered" }
}

// Works out everything. If you only need a part of it, the functions below can be much faster.
pub fn measure(boxes: [LabeledBox], within: Region? = none) -> Report
    fails MixedDimensions | Overflow {
  claim (fails MixedDimensions) == are_mixed(boxes, within)
  claim (fails Overflow)
    == (not are_mixed(boxes, within) and union_of(boxes, within) > Int.max_value())
  claim if succeeds { result.union == union_of(boxes, within) }
  claim if succeeds { are_layers_of(result.layers, boxes, within) }
  claim if succeeds { are_shares_of(result.shares, boxes, within) }
  claim if succeeds { is_right_about_gaps(result.gap, boxes, result.within) }
  claim if succeeds { result.within.spans.size == scope_of(boxes, within).size }
  claim if succeeds and within is some(given) { result.within == given }
  claim if succeeds and within is none { is_smallest_around(result.within, boxes) }
  claim if succeeds { result.within == region_to_measure(boxes, within) }
  claim if succeeds { result.union == union_of(boxes, result.within) }
  claim if succeeds {
    result.is_covered() == (result.union == exact_volume(result.within.spans))
  }

  claim never panics except ["deep recursion"]
  claim terminates

  space = region_to_measure(boxes, within)
  totals = division.measure(bounds_of(boxes), space, depth_limit: Int.max_value())
  gap = find_gap(boxes, space)
  proof gap_is_what_is_left(gap, boxes, space)

  Report {
    within: space,
    union: totals.union,
    layers: number_layers(totals.by_depth),
    shares: label_shares(boxes, totals.shares),
    gap,
  }
}

// Returns the volume that at least one box covers.
pub fn union_volume(boxes: [LabeledBox], within: Region? = none) -> Int
    fails MixedDimensions | Overflow {
  claim (fails MixedDimensions) == are_mixed(boxes, within)
  claim (fails Overflow)
    == (not are_mixed(boxes, within) and union_of(boxes, within) > Int.max_value())
  claim if succeeds { result == union_of(boxes, within) }
  claim never panics except ["deep recursion"]
  claim terminates

  division.measure(bounds_of(boxes), region_to_measure(boxes, within), depth_limit: 1).union
}

// Returns what each box covers alone, in the order of the boxes. It fails if the union overflows.
pub fn sole_shares(boxes: [LabeledBox], within: Region? = none) -> List<Share>
    fails MixedDimensions | Overflow {
  claim (fails MixedDimensions) == are_mixed(boxes, within)
  claim (fails Overflow)
    == (not are_mixed(boxes, within) and union_of(boxes, within) > Int.max_value())
  claim if succeeds { are_shares_of(result, boxes, within) }
  claim never panics except ["deep recursion"]
  claim terminates

  totals = division.measure(bounds_of(boxes), region_to_measure(boxes, within), depth_limit: 2)
  label_shares(boxes, totals.shares)
}

// Returns a spot in the region that no box covers, or none if the boxes cover it all. A spot is a
// unit cube, which is named by its lowest corner.
pub fn find_gap(boxes: [LabeledBox], within: Region) -> List<Int>? fails MixedDimensions {
  claim fails == boxes.any(box => box.bounds.spans.size != within.spans.size)
  claim if succeeds { is_right_about_gaps(result, boxes, within) }
  claim never panics except ["deep recursion"]
  claim terminates

  check_dimensions(boxes, within.dimensions())
  gaps.search(bounds_of(boxes), within)
}

// A box, by its position in the caller's list and its label.
pub data NamedBox { index: Int, label: Text }

// A part of the region whose spots are all covered by just these boxes, which are in the order of
// the caller's list.
pub data Patch { bounds: Region, boxes: List<NamedBox> }

pub data PatchList {
  patches: List<Patch>,
  // Whether the limit left any out.
  has_more: Bool,
}

// What's wrong with the depths or the limit that `list_patches` was given.
pub type InvalidRequest =
  | negative_least_depth
  | negative_greatest_depth
  | reversed_depths
  | negative_limit

InvalidRequest is Shown {
  fn text(self) -> Text {
    match self {
      :negative_least_depth => "the least depth is negative"
      :negative_greatest_depth => "the greatest depth is negative"
      :reversed_depths => "the greatest depth is below the least"
      :negative_limit => "the limit is negative"
    }
  }
}

// Lists the places that from `least_depth` to `greatest_depth` boxes cover, both included. So 0 to
// 0 lists what's free, and 2 upward lists the clashes.
//
// Spots with the same boxes are joined along the first axis, as far as they go. Then, along each
// later axis in turn, pieces are joined if they have the same boxes and the same other bounds. The
// patches are sorted by their lowest corners. A limit keeps the first ones, and spares the work of
// finding the rest.
pub fn list_patches(
  boxes: [LabeledBox],
  within: Region? = none,
  least_depth: Int,
  greatest_depth: Int? = none,
  limit: Int? = none,
) -> PatchList fails InvalidRequest | MixedDimensions {
  spec is_invalid = least_depth < 0
    or (greatest_depth is some(depth) and depth < least_depth)
    or (limit is some(count) and count < 0)
  claim (fails InvalidRequest) == is_invalid
  claim (fails MixedDimensions) == (not is_invalid and are_mixed(boxes, within))
  claim if succeeds and region_to_measure(boxes, within) returns space {
    Request { boxes, within: space.spans, least_depth, greatest_depth, limit }.is_answered_by(
      result
    )
  }

  claim never panics except ["deep recursion"]
  claim terminates

  greatest = greatest_depth else Int.max_value()
  if least_depth < 0 { fail InvalidRequest.negative_least_depth }
  if greatest < 0 { fail InvalidRequest.negative_greatest_depth }
  if greatest < least_depth { fail InvalidRequest.reversed_depths }

  most = limit else Int.max_value()
  if most < 0 { fail InvalidRequest.negative_limit }

  space = region_to_measure(boxes, within)
  regions = bounds_of(boxes)
  tree = BoxTree(regions, space.dimensions())
  wanted = Depths { least: least_depth, greatest }
  found = listing.search(tree, space, wanted, most)
  list = PatchList {
    patches: name_boxes(found.first_items(most), boxes, tree),
    has_more: found.size > most,
  }

  proof answering(
    Request { boxes, within: space.spans, least_depth, greatest_depth, limit },
    wanted,
    found,
    list,
  )
  list
}

// A box that overlaps a patch covers all of it.
fn name_boxes(patches: [Region], boxes: [LabeledBox], tree: BoxTree) -> List<Patch> {
  proved require tree.boxes == regions_of(boxes)
  proved require every patch in patches { patch.spans.size == tree.dimensions() }

  claim result.size == patches.size and every at, patch in result {
    patch.bounds == patches[at]
      and are_names_of(patch.boxes, boxes_meeting(patches[at].spans, boxes), boxes)
  }

  patches.map(bounds => Patch { bounds, boxes: names_in(bounds, boxes, tree) })
}

fn names_in(patch: Region, boxes: [LabeledBox], tree: BoxTree) -> List<NamedBox> {
  proved require tree.boxes == regions_of(boxes), patch.spans.size == tree.dimensions()

  claim are_names_of(result, boxes_meeting(patch.spans, boxes), boxes)

  var indexes = tree.overlapping(patch)
  indexes.sort()
  proof sorting_restores_the_order(indexes, patch.spans, boxes)
  indexes.map(index => NamedBox { index, label: boxes[index].label })
}

fn bounds_of(boxes: [LabeledBox]) -> List<read Region> {
  claim result == regions_of(boxes)

  boxes.map(box => box.bounds)
}

fn number_layers(volumes: [Int]) -> List<Layer> {
  claim never panics

  List.filled_by(volumes.size, at => Layer { depth: at + 1, volume: volumes[at] })
}

fn label_shares(boxes: [LabeledBox], volumes: [Int]) -> List<Share> {
  proved require volumes.size == boxes.size

  claim never panics

  List.filled_by(boxes.size, at => Share { label: boxes[at].label, volume: volumes[at] })
}

// Also checks that every box has that region's dimensions.
internal fn region_to_measure(boxes: [LabeledBox], within: Region?) -> Region
    fails MixedDimensions {
  claim fails == are_mixed(boxes, within)
  claim if succeeds { result.spans.size == scope_of(boxes, within).size }
  claim if succeeds {
    every box in boxes { box.bounds.spans.size == result.spans.size }
  }

  claim if succeeds {
    if within is some(given) { result == given } else { is_smallest_around(result, boxes) }
  }

  claim if succeeds {
    measure_alike(regions_of(boxes), result.spans, scope_of(boxes, within))
  }

  expected = within?.dimensions() else boxes.first()?.bounds.dimensions() else 1
  check_dimensions(boxes, expected)
  if within is some(given) { return given }

  around = default_region(boxes, expected)
  proof nothing_is_left_out(regions_of(boxes), around.spans)
  around
}

fn check_dimensions(boxes: [LabeledBox], expected: Int) fails MixedDimensions {
  for index, box in boxes {
    found = box.bounds.dimensions()
    if found != expected { fail MixedDimensions { index, found, expected } }
  }
}

// An empty box covers nothing, so it doesn't stretch the region. If no box has any volume, the
// region has none either.
fn default_region(boxes: [LabeledBox], dimensions: Int) -> Region {
  proved require 0 < dimensions <= 1 << 48,
    every box in boxes { box.bounds.spans.size == dimensions }

  claim result.spans.size == dimensions and is_smallest_around(result, boxes)

  solid = bounds_of(boxes).filter(box => not box.is_empty())
  prove solid == regions_of(boxes).filter(box => exact_volume(box.spans) > 0)
  hull_of(solid, dimensions)
}

// The claims are written in terms of these definitions, and those in exact.stet.

pub spec fn regions_of(boxes: [LabeledBox]) -> [Region] { boxes.map(box => box.bounds) }

// With no region given, the volumes are those in all of space.
pub spec fn scope_of(boxes: [LabeledBox], within: Region?) -> [Span] {
  if within is some(given) { return given.spans }
  all_of_space(boxes.first()?.bounds.spans.size else 1)
}

pub spec fn are_mixed(boxes: [LabeledBox], within: Region?) -> Bool {
  any box in boxes { box.bounds.spans.size != scope_of(boxes, within).size }
}

pub spec fn union_of(boxes: [LabeledBox], within: Region?) -> Int {
  exact_union(regions_of(boxes), scope_of(boxes, within))
}

// The layers run from depth 1 to the deepest that has any volume.
pub spec fn are_layers_of(layers: [Layer], boxes: [LabeledBox], within: Region?) -> Bool {
  layers.last()?.volume != 0
    and (every at, layer in layers { layer.depth == at + 1 })
    and every depth: Int {
      depth < 1
        or exact_layer(regions_of(boxes), scope_of(boxes, within), depth)
          == (layers.get(depth - 1)?.volume else 0)
    }
}

pub spec fn are_shares_of(shares: [Share], boxes: [LabeledBox], within: Region?) -> Bool {
  shares.size == boxes.size and every index, share in shares {
    share.label == boxes[index].label
      and share.volume == exact_share(regions_of(boxes), scope_of(boxes, within), index)
  }
}

pub spec fn is_smallest_around(space: Region, boxes: [LabeledBox]) -> Bool {
  is_around(space.spans, regions_of(boxes)) and has_no_room_to_spare(space.spans, regions_of(boxes))
}

// A spot that's given is in the region and in no box. If none is given, there's no such spot.
pub spec fn is_right_about_gaps(gap: List<Int>?, boxes: [LabeledBox], within: Region) -> Bool {
  if gap is some(spot) {
    is_inside(spot, within.spans) and every box in boxes { not is_inside(spot, box.bounds.spans) }
  } else {
    every spot: List<Int> {
      if is_inside(spot, within.spans) {
        any box in boxes { is_inside(spot, box.bounds.spans) }
      }
    }
  }
}

// It's 100 just when the part is all there is. Otherwise the true figure is at most half a point
// below it, and less than half a point above it unless it's been held at 99.
pub spec fn is_percentage(percent: Int, part: Int, whole: Int) -> Bool {
  if part >= whole { return percent == 100 }

  0 <= percent <= 99
    and (2 * percent - 1) * whole <= 200 * part
    and (percent == 99 or 200 * part < (2 * percent + 1) * whole)
}

// What `list_patches` was asked for, once its region is known.
pub spec data Request {
  boxes: [LabeledBox],
  within: [Span],
  least_depth: Int,
  greatest_depth: Int?,
  limit: Int?,
}

pub spec fn Request.wants(self, spot: [Int]) -> Bool {
  depth = depth_at(spot, regions_of(@boxes))
  is_inside(spot, @within) and @least_depth <= depth <= (@greatest_depth else depth)
}

pub spec fn Request.is_answered_by(self, list: PatchList) -> Bool {
  (every patch in list.patches { @has_patch(patch) })
    and are_in_order(list.patches)
    and @skips_nothing(list.patches)
    and list.has_more
      == (any spot: List<Int> { @wants(spot) and not is_listed(spot, list.patches) })
    and (if list.has_more {
      @limit == list.patches.size
    } else {
      list.patches.size <= (@limit else list.patches.size)
    })
}

// It has the shape that joining gives, and each of its spots is wanted and has just those boxes.
pub spec fn Request.has_patch(self, patch: Patch) -> Bool {
  is_patch(patch.bounds.spans, regions_of(@boxes), @within) and every spot: List<Int> {
    if is_inside(spot, patch.bounds.spans) {
      @wants(spot) and are_names_of(patch.boxes, boxes_at(spot, @boxes), @boxes)
    }
  }
}

// A wanted spot that isn't listed comes after the corners of all the patches that are.
pub spec fn Request.skips_nothing(self, patches: [Patch]) -> Bool {
  every spot: List<Int> {
    if @wants(spot) and not is_listed(spot, patches) {
      every patch in patches { corner_of(patch.bounds.spans) < spot }
    }
  }
}

pub spec fn is_listed(spot: [Int], patches: [Patch]) -> Bool {
  any patch in patches { is_inside(spot, patch.bounds.spans) }
}

pub spec fn are_in_order(patches: [Patch]) -> Bool {
  every later, patch in patches {
    every earlier in 0..later {
      corner_of(patches[earlier].bounds.spans) < corner_of(patch.bounds.spans)
    }
  }
}

// The positions of the boxes that cover a spot, in order.
pub spec fn boxes_at(spot: [Int], boxes: [LabeledBox]) -> [Int] {
  range_list(0, boxes.size)
    .filter(index => 0 <= index < boxes.size and is_inside(spot, boxes[index].bounds.spans))
}

pub spec fn are_names_of(names: [NamedBox], indexes: [Int], boxes: [LabeledBox]) -> Bool {
  names.size == indexes.size and every at, name in names {
    name.index == indexes[at] and boxes.get(name.index)?.label == name.label
  }
}

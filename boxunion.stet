// Measures the exact union of boxes in several dimensions.
//
// A box has its lower bounds but not its upper ones, so boxes that merely touch don't overlap. Each
// measurement takes a region, `within`, and ignores what's outside it. Where that can be left out,
// it's the smallest box around all the boxes.

pub module

import ./division
import ./gaps
import ./region { exact_volume, is_inside }

pub type Span = region.Span
pub type Region = region.Region
pub type InvalidBounds = region.InvalidBounds
pub type Overflow = region.Overflow

// A label is only for the caller's use. Two boxes that share one are still two boxes.
pub data LabeledBox { label: Text, bounds: Region }

// The box at `index` doesn't have as many axes as the region, or as the first box if no region was
// given.
pub data MixedDimensions { index: Int, found: Int, expected: Int }

MixedDimensions is Shown {
  fn text(self) -> Text {
    "box {@index} has {@found.with_noun("axis", "axes")}, not {@expected}"
  }
}

// Makes a box from a (from, to) pair for each axis.
pub fn LabeledBox.new(take label: Text, bounds: [(Int, Int)]) -> LabeledBox fails InvalidBounds {
  LabeledBox { label, bounds: Region.new(bounds) }
}

// The volume that one box covers and no other does, which the union would lose without it.
pub data Share { label: Text, volume: Int }

// The volume that exactly `depth` boxes cover.
pub data Layer { depth: Int, volume: Int }

pub data Report {
  // The region that was measured.
  within: Region,
  // The volume that at least one box covers.
  union: Int,
  // One for each depth from 1 to the deepest that there is, in order.
  layers: List<Layer>,
  // One for each box, in the order of the boxes.
  shares: List<Share>,
  // A spot in the region that no box covers, as `find_gap` gives it.
  gap: List<Int>?,
}

pub fn Report.is_covered(self) -> Bool { @gap is none }

// Returns the volume of the region that no box covers. This isn't a field, as it may overflow when
// nothing else in the report does.
pub fn Report.uncovered_volume(self) -> Int fails Overflow {
  require @union >= 0

  spec left = exact_volume(@within.spans) - @union
  claim if succeeds { result == left } else { left > Int.max_value() }

  whole = @within.wide_volume() else fail Overflow {}
  Int.of(whole - @union) else fail Overflow {}
}

// Works out everything. If you only need a part of it, the functions below can be much faster.
pub fn measure(boxes: [LabeledBox], within: Region? = none) -> Report
    fails MixedDimensions | Overflow {
  claim if succeeds { is_right_about_gaps(result.gap, boxes, result.within) }
  claim if succeeds and within is some(given) { result.within == given }

  space = region_to_measure(boxes, within)
  totals = division.measure(bounds_of(boxes), space, depth_limit: Int.max_value())
  gap = find_gap(boxes, space)
  if (gap is none) != (space.wide_volume() == i128(totals.union)) {
    panic("a region has no gap just when the union fills it")
  }

  Report {
    within: space,
    union: totals.union,
    layers: List.filled_by(totals.by_depth.size, at => Layer {
      depth: at + 1,
      volume: totals.by_depth[at],
    }),
    shares: label_shares(boxes, totals.sole),
    gap,
  }
}

// Returns the volume that at least one box covers.
pub fn union_volume(boxes: [LabeledBox], within: Region? = none) -> Int
    fails MixedDimensions | Overflow {
  division.measure(bounds_of(boxes), region_to_measure(boxes, within), depth_limit: 1).union
}

// Returns what each box covers alone, in the order of the boxes. It fails if the union overflows.
pub fn sole_shares(boxes: [LabeledBox], within: Region? = none) -> List<Share>
    fails MixedDimensions | Overflow {
  totals = division.measure(bounds_of(boxes), region_to_measure(boxes, within), depth_limit: 2)
  label_shares(boxes, totals.sole)
}

// Returns a spot in the region that no box covers, or none if the boxes cover it all. A spot is a
// unit cube, which is named by its lowest corner.
pub fn find_gap(boxes: [LabeledBox], within: Region) -> List<Int>? fails MixedDimensions {
  claim fails == boxes.any(box => box.bounds.spans.size != within.spans.size)
  claim if succeeds { is_right_about_gaps(result, boxes, within) }

  check_dimensions(boxes, within.dimensions())
  gaps.search(bounds_of(boxes), within)
}

// A spot that's given is in the region and in no box. If none is given, there's no such spot.
pub spec fn is_right_about_gaps(gap: List<Int>?, boxes: [LabeledBox], within: Region) -> Bool {
  if gap is some(spot) {
    is_inside(spot, within.spans) and every box in boxes { not is_inside(spot, box.bounds.spans) }
  } else {
    every spot: List<Int> {
      if is_inside(spot, within.spans) {
        any box in boxes { is_inside(spot, box.bounds.spans) }
      }
    }
  }
}

fn bounds_of(boxes: [LabeledBox]) -> List<read Region> { boxes.map(box => box.bounds) }

fn label_shares(boxes: [LabeledBox], volumes: [Int]) -> List<Share> {
  List.filled_by(boxes.size, at => Share { label: boxes[at].label, volume: volumes[at] })
}

// Also checks that every box has that region's dimensions.
fn region_to_measure(boxes: [LabeledBox], within: Region?) -> Region fails MixedDimensions {
  expected = within?.dimensions() else boxes.first()?.bounds.dimensions() else 1
  check_dimensions(boxes, expected)
  within else bounding_region(boxes, expected)
}

fn check_dimensions(boxes: [LabeledBox], expected: Int) fails MixedDimensions {
  for index, box in boxes {
    found = box.bounds.dimensions()
    if found != expected { fail MixedDimensions { index, found, expected } }
  }
}

// A flat box covers nothing, so it doesn't stretch the region. If no box has any volume, the region
// has none either.
fn bounding_region(boxes: [LabeledBox], dimensions: Int) -> Region {
  solid = boxes.filter(box => not box.bounds.is_empty())
  if solid.is_empty() {
    return Region { spans: List.filled(dimensions, Span { from: 0, to: 0 }) }
  }

  var around = copy solid[0].bounds
  for box in solid {
    for axis, span in box.bounds.spans {
      side = around.spans[axis]
      around.spans[axis] = Span { from: min(side.from, span.from), to: max(side.to, span.to) }
    }
  }

  around
}

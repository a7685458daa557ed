// Measures the exact union of boxes in several dimensions.
//
// A box has its lower bounds but not its upper ones, so boxes that merely touch don't overlap. Each
// measurement takes a region, `within`, and ignores what's outside it. If that's left out, it's the
// smallest box around all the boxes.

pub module

import ./division
import ./region

pub type Span = region.Span
pub type Region = region.Region
pub type InvalidBounds = region.InvalidBounds
pub type Overflow = region.Overflow

// A label is only for the caller's use. Two boxes that share one are still two boxes.
pub data LabeledBox { label: Text, bounds: Region }

// The box at `index` doesn't have as many axes as the region, or as the first box if no region was
// given.
pub data MixedDimensions { index: Int, found: Int, expected: Int }

MixedDimensions is Shown {
  fn text(self) -> Text {
    "box {@index} has {@found.with_noun("axis", "axes")}, not {@expected}"
  }
}

// Makes a box from a (from, to) pair for each axis.
pub fn LabeledBox.new(take label: Text, bounds: [(Int, Int)]) -> LabeledBox fails InvalidBounds {
  LabeledBox { label, bounds: Region.new(bounds) }
}

// Returns the volume that at least one box covers.
pub fn union_volume(boxes: [LabeledBox], within: Region? = none) -> Int
    fails MixedDimensions | Overflow {
  division.union_volume(boxes.map(box => box.bounds), region_to_measure(boxes, within))
}

// Also checks that every box has that region's dimensions.
fn region_to_measure(boxes: [LabeledBox], within: Region?) -> Region fails MixedDimensions {
  expected = within?.dimensions() else boxes.first()?.bounds.dimensions() else 1
  for index, box in boxes {
    found = box.bounds.dimensions()
    if found != expected { fail MixedDimensions { index, found, expected } }
  }

  within else bounding_region(boxes, expected)
}

// A flat box covers nothing, so it doesn't stretch the region. If no box has any volume, the region
// has none either.
fn bounding_region(boxes: [LabeledBox], dimensions: Int) -> Region {
  solid = boxes.filter(box => not box.bounds.is_empty())
  if solid.is_empty() {
    return Region { spans: List.filled(dimensions, Span { from: 0, to: 0 }) }
  }

  var around = copy solid[0].bounds
  for box in solid {
    for axis, span in box.bounds.spans {
      side = around.spans[axis]
      around.spans[axis] = Span { from: min(side.from, span.from), to: max(side.to, span.to) }
    }
  }

  around
}

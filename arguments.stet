// Turns a caller's boxes and region into what the searches take.

part of boxunion

fn bounds_of(boxes: [LabeledBox]) -> List<read Region> {
  claim result == regions_of(boxes)

  boxes.map(box => box.bounds)
}

// Returns the region that was given, or else the default one. It also checks that every box has
// that region's dimensions.
internal fn region_to_measure(boxes: [LabeledBox], within: Region?) -> Region
    fails MixedDimensions {
  claim fails == are_mixed(boxes, within)
  claim if succeeds { result.spans.size == scope_of(boxes, within).size }
  claim if succeeds {
    every box in boxes { box.bounds.spans.size == result.spans.size }
  }

  claim if succeeds {
    if within is some(given) { result == given } else { is_smallest_around(result, boxes) }
  }

  claim if succeeds {
    measure_alike(regions_of(boxes), result.spans, scope_of(boxes, within))
  }

  expected = within?.dimensions() else boxes.first()?.bounds.dimensions() else 1
  check_dimensions(boxes, expected)
  if within is some(given) { return given }

  around = default_region(boxes, expected)
  proof nothing_is_left_out(regions_of(boxes), around.spans)
  around
}

fn check_dimensions(boxes: [LabeledBox], expected: Int) fails MixedDimensions {
  for index, box in boxes {
    found = box.bounds.dimensions()
    if found != expected { fail MixedDimensions { index, found, expected } }
  }
}

// An empty box covers nothing, so it doesn't stretch the region. If no box has any volume, the
// region has none either.
fn default_region(boxes: [LabeledBox], dimensions: Int) -> Region {
  proved require 0 < dimensions <= 1 << 48,
    every box in boxes { box.bounds.spans.size == dimensions }

  claim result.spans.size == dimensions and is_smallest_around(result, boxes)

  solid = bounds_of(boxes).filter(box => not box.is_empty())
  prove solid == regions_of(boxes).filter(box => exact_volume(box.spans) > 0)
  hull_of(solid, dimensions)
}

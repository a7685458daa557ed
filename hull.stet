// Finds the hull of some boxes, which is the smallest box around them all.

import ./region { Region, Span }

// With no boxes, it returns an empty region. An empty box stretches a hull like any other, so leave
// those out first.
pub fn hull_of(boxes: [read Region], dimensions: Int) -> Region {
  proved require 0 < dimensions <= 1 << 48, every box in boxes { box.spans.size == dimensions }

  claim result.spans.size == dimensions
  claim every axis, side in result.spans {
    if boxes.is_empty() { side.is_empty() } else { is_tight(side, boxes, axis) }
  }

  claim never panics

  if boxes.is_empty() {
    return Region { spans: List.filled(dimensions, Span { from: 0, to: 0 }) }
  }

  Region { spans: List.filled_by(dimensions, axis => side_around(boxes, axis)) }
}

fn side_around(boxes: [read Region], axis: Int) -> Span {
  proved require boxes.size > 0, every box in boxes { 0 <= axis < box.spans.size }

  claim is_tight(result, boxes, axis)

  var from = boxes[0].spans[axis].from, to = boxes[0].spans[axis].to
  for box in boxes {
    span = box.spans[axis]
    (from, to) = (min(from, span.from), max(to, span.to))
  }

  Span { from, to }
}

// On one axis, the side reaches as far as the boxes do, and no further.
pub spec fn is_tight(side: Span, boxes: [Region], axis: Int) -> Bool {
  (every box in boxes {
    box.spans.get(axis) is some(span) and side.from <= span.from and span.to <= side.to
  })
    and (any box in boxes { box.spans.get(axis)?.from == side.from })
    and any box in boxes { box.spans.get(axis)?.to == side.to }
}

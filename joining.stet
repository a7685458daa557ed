// Says what a patch is, for the claims: it's what joining spots along each axis in turn gives.
// Nothing here is compiled.

part proofs/joining

import ./region { Region, Span, is_inside }
import ./spots { is_part_of }

// The spots of a region that have the very same boxes as one sample spot.
pub spec data Kind { within: [Span], boxes: [Region], sample: [Int] }

pub spec fn Kind.has(self, spot: [Int]) -> Bool {
  is_inside(spot, @within)
    and every box in @boxes { is_inside(spot, box.spans) == is_inside(@sample, box.spans) }
}

// Whether joining spots of this kind along the first `piece.size` axes gives a piece with those
// bounds, at the place that `spot` has on the later axes. On its last axis, it's a run of equal
// smaller pieces, and there isn't another at either end.
pub spec fn Kind.gives(self, piece: [Span], spot: [Int]) -> Bool {
  opaque

  run = piece.last() else return @has(spot)
  axis = piece.size - 1
  axis < spot.size
    and run.from < run.to
    and (every at in run.from..run.to { @gives(piece[..axis], spot.with_item_at(axis, at)) })
    and not @gives(piece[..axis], spot.with_item_at(axis, run.from - 1))
    and not @gives(piece[..axis], spot.with_item_at(axis, run.to))
}

pub spec fn corner_of(spans: [Span]) -> [Int] { spans.map(span => span.from) }

pub spec fn is_patch(bounds: [Span], boxes: [Region], within: [Span]) -> Bool {
  corner = corner_of(bounds)
  bounds.size == within.size and Kind { within, boxes, sample: corner }.gives(bounds, corner)
}

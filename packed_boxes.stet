// Keeps the spans of every box in one list, one box after another.

import ./region { Region, Span }

pub type PackedBoxes {
  spans: List<Span>,
  pub readonly size: Int,
  pub readonly dimensions: Int,
  pub readonly all: ProofOnly<List<Region>>,
}
  claim every box in @all { box.spans.size == @dimensions }
  claim @size == @all.size
  claim is_packed(@spans, @all, @dimensions)

pub fn PackedBoxes.new(boxes: [read Region], dimensions: Int) -> PackedBoxes {
  proved require every box in boxes { box.spans.size == dimensions }

  claim result.all == boxes and result.dimensions == dimensions

  PackedBoxes {
    spans: boxes.flat_map(box => box.spans),
    size: boxes.size,
    dimensions,
    all: proof_only(boxes),
  }
}

pub fn PackedBoxes.span(self, box: Int, axis: Int) -> Span {
  proved require 0 <= box < @size, 0 <= axis < @dimensions

  claim result == @all[box].spans[axis]
  claim never panics

  @spans[box * @dimensions + axis]
}

pub inline fn PackedBoxes.spans_of(self, box: Int) -> [Span] {
  proved require 0 <= box < @size

  claim result == @all[box].spans
  claim never panics

  @spans[box * @dimensions..(box + 1) * @dimensions]
}

// A closure that a claim calls has to have an answer for any arguments, so it can't use `span`.
pub fn PackedBoxes.get(self, box: Int, axis: Int) -> Span? {
  claim result == @all.get(box)?.spans.get(axis)
  claim never panics

  if 0 <= box < @size and 0 <= axis < @dimensions { @span(box, axis) } else { none }
}

spec fn is_packed(spans: [Span], boxes: [Region], dimensions: Int) -> Bool {
  opaque

  spans.size == boxes.size * dimensions and every index, box in boxes {
    every axis, span in box.spans { spans.get(index * dimensions + axis) == span }
  }
}

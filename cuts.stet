// Cuts a cell in two, and finds the median face to cut at. choose_cut.stet says which cut to make.

import sorted
import ./region { Region, Span }

pub data Cut { axis: Int, at: Int }

pub spec fn Cut.is_inside(self, cell: [Span]) -> Bool {
  0 <= @axis < cell.size and cell[@axis].from < @at < cell[@axis].to
}

pub fn Cut.halves(self, cell: Region) -> (Region, Region) {
  proved require @is_inside(cell.spans)

  claim never panics

  (lower, upper) = @split(cell.spans[@axis])
  (cell.with_span(@axis, lower), cell.with_span(@axis, upper))
}

// The two halves of the cell's side on the cut's own axis.
pub fn Cut.split(self, side: Span) -> (Span, Span) {
  proved require side.from < @at < side.to

  (Span { from: side.from, to: @at }, Span { from: @at, to: side.to })
}

// The axis whose turn it is to be cut in each half.
pub fn Cut.next_turn(self, cell: Region) -> Int {
  proved require 0 <= @axis < cell.spans.size

  claim 0 <= result < cell.spans.size

  (@axis + 1) % cell.dimensions()
}

// The sum of a cell's sides, which each cut makes smaller.
pub spec fn girth(cell: [Span]) -> Int { cell.sum(side => side.to - side.from) }

pub spec fn has_face_inside(span: Span?, side: Span) -> Bool {
  span is some(faces) and (side.from < faces.from < side.to or side.from < faces.to < side.to)
}

// Cuts at the median face, on the first axis from `turn` that has any inside the cell. Each cut
// halves the faces on its axis, so a recursion is only about log2(boxes) deep for each axis.
// `span_of` gives a box's span on an axis, or none to leave that box out.
pub fn at_median<T>(boxes: [T], cell: Region, turn: Int, span_of: fn(T, Int) -> Span?) -> Cut {
  proved require 0 <= turn < cell.spans.size
  proved require any box in boxes {
    any axis, side in cell.spans { has_face_inside(span_of(box, axis), side) }
  }

  claim 0 <= result.axis < cell.spans.size
  claim cell.spans[result.axis].from < result.at < cell.spans[result.axis].to

  for step in 0..cell.dimensions() {
    invariant every axis, side in cell.spans {
      if step_of(axis, turn, cell.spans.size) < step {
        every box in boxes { not has_face_inside(span_of(box, axis), side) }
      }
    }

    axis = (turn + step) % cell.dimensions()
    if at_median_on(boxes, cell, axis, span_of) is some(cut) { return cut }
  }

  panic("a box that overlaps a cell without spanning it has a face inside it")
}

// Cuts at the median face on just one axis, if that has any inside the cell.
pub fn at_median_on<T>(boxes: [T], cell: Region, axis: Int, span_of: fn(T, Int) -> Span?) -> Cut? {
  proved require 0 <= axis < cell.spans.size

  claim if result is some(cut) {
    cut.is_inside(cell.spans)
  } else {
    every box in boxes { not has_face_inside(span_of(box, axis), cell.spans[axis]) }
  }

  side = cell.spans[axis]
  var faces = List<Int>()
  faces.reserve(2 * boxes.size)
  for box in boxes {
    span = span_of(box, axis) else continue
    if side.from < span.from < side.to { faces.push(span.from) }
    if side.from < span.to < side.to { faces.push(span.to) }
  }

  if faces.is_empty() { return none }

  middle = faces.size / 2
  sorted.select_nth(edit faces, middle, (a, b) => a < b)
  Cut { axis, at: faces[middle] }
}

// The step on which `at_median` looks at an axis.
spec fn step_of(axis: Int, turn: Int, dimensions: Int) -> Int {
  if axis >= turn { axis - turn } else { axis - turn + dimensions }
}

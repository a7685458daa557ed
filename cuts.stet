// Chooses where to cut a cell in two.

import sorted
import ./region { Region, Span }

pub data Cut { axis: Int, at: Int }

pub spec fn Cut.is_inside(self, cell: [Span]) -> Bool {
  0 <= @axis < cell.size and cell[@axis].from < @at < cell[@axis].to
}

pub fn Cut.halves(self, cell: Region) -> (Region, Region) {
  proved require @is_inside(cell.spans)

  claim never panics

  (lower, upper) = @split(cell.spans[@axis])
  (cell.with_span(@axis, lower), cell.with_span(@axis, upper))
}

// The two halves of the cell's side on the cut's own axis.
pub fn Cut.split(self, side: Span) -> (Span, Span) {
  proved require side.from < @at < side.to

  (Span { from: side.from, to: @at }, Span { from: @at, to: side.to })
}

// The sum of a cell's sides, which each cut makes smaller.
pub spec fn girth(cell: [Span]) -> Int { cell.sum(side => side.to - side.from) }

pub spec fn has_face_inside(span: Span?, side: Span) -> Bool {
  span is some(faces) and (side.from < faces.from < side.to or side.from < faces.to < side.to)
}

// Cuts at the median face, on the first axis from `start` that has any inside the cell. Each cut
// halves the faces on its axis, so a recursion is only about log2(boxes) deep for each axis.
// `span_of` gives a box's span on an axis, or none to leave that box out.
pub fn at_median<T>(boxes: [T], cell: Region, start: Int, span_of: fn(T, Int) -> Span?) -> Cut {
  proved require 0 <= start <= cell.spans.size
  proved require any box in boxes {
    any axis, side in cell.spans { has_face_inside(span_of(box, axis), side) }
  }

  claim 0 <= result.axis < cell.spans.size
  claim cell.spans[result.axis].from < result.at < cell.spans[result.axis].to

  for turn in 0..cell.dimensions() {
    invariant every axis, side in cell.spans {
      if turn_of(axis, start, cell.spans.size) < turn {
        every box in boxes { not has_face_inside(span_of(box, axis), side) }
      }
    }

    axis = (start + turn) % cell.dimensions()
    if at_median_on(boxes, cell, axis, span_of) is some(cut) { return cut }
  }

  panic("a box that overlaps a cell without spanning it has a face inside it")
}

// Cuts at the median face on just one axis, if that has any inside the cell.
pub fn at_median_on<T>(boxes: [T], cell: Region, axis: Int, span_of: fn(T, Int) -> Span?) -> Cut? {
  proved require 0 <= axis < cell.spans.size

  claim if result is some(cut) {
    cut.is_inside(cell.spans)
  } else {
    every box in boxes { not has_face_inside(span_of(box, axis), cell.spans[axis]) }
  }

  side = cell.spans[axis]
  var faces = List<Int>()
  faces.reserve(2 * boxes.size)
  for box in boxes {
    span = span_of(box, axis) else continue
    if side.from < span.from < side.to { faces.push(span.from) }
    if side.from < span.to < side.to { faces.push(span.to) }
  }

  if faces.is_empty() { return none }

  middle = faces.size / 2
  sorted.select_nth(edit faces, middle, (a, b) => a < b)
  Cut { axis, at: faces[middle] }
}

// In two dimensions, returns a median cut that passes between nearly all the boxes, if there is
// one. It tries the second axis first, since patches run along the first, and a cut on that one may
// cross them all. Cutting each axis in turn would divide about the square root of the boxes anyway.
pub fn between_boxes(boxes: [read Region], cell: Region) -> Cut? {
  proved require every box in boxes { box.spans.size == cell.spans.size }

  claim if result is some(cut) { cut.is_inside(cell.spans) }
  claim never panics

  if cell.dimensions() != 2 { return none }

  for axis in reverse 0..2 {
    cut = at_median_on(boxes, cell, axis, (box, on) => box.spans.get(on)) else continue
    divided = boxes.count(box => box.spans[axis].from < cut.at < box.spans[axis].to)
    if divided <= boxes.size.isqrt() { return cut }
  }

  none
}

// The turn on which `at_median` looks at an axis.
spec fn turn_of(axis: Int, start: Int, dimensions: Int) -> Int {
  if axis >= start { axis - start } else { axis - start + dimensions }
}

// In trials, a lower limit slowed down piles of boxes, whose search often ends at a slab.
const most_stripes_per_box = 4

// More than this make a grid however many other boxes there are. Those may well be the rest of the
// grid, which one cut along a margin would turn into slabs.
const most_stripes_in_all = 16

// Whether the slabs form a grid around the cell's other boxes. A search then has to cut only at the
// faces of those others, or it would divide each of their edges into all the grid's cells.
//
// A slab at one end of the cell makes no grid, as a cut along it leaves one half covered. And with
// two axes there are only corners, which can't be divided.
pub fn is_grid<T>(
  boxes: [T],
  cell: Region,
  is_slab: fn(T) -> Bool,
  span_of: fn(T, Int) -> Span?,
) -> Bool {
  if cell.dimensions() <= 2 { return false }

  others = boxes.count(box => not is_slab(box))
  most_stripes = min(most_stripes_per_box * others, most_stripes_in_all)
  if boxes.size - others <= most_stripes { return false }

  // A stripe is a slab that reaches neither end of the cell.
  var stripes = 0
  for box in boxes {
    if not is_slab(box) { continue }

    for axis, side in cell.spans {
      span = span_of(box, axis) else continue
      if side.from < span.from and span.to < side.to {
        stripes += 1
        break
      }
    }
  }

  stripes > most_stripes
}

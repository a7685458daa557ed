// Finds what the boxes leave uncovered of a cell: `search` stops at the first spot, and `list_all`
// lists everything. They divide space as measuring does, but work out no volumes, so they can't
// overflow.
//
// Both narrow a cell, and then cut it and go on in each half. They differ in when they have an
// answer, and in where they cut.

import ./choose_cut
import ./cuts { girth }
import ./region { Region, Span, is_inside }
import ./slabs { is_slab_on }

pub spec fn is_covered(spot: [Int], boxes: [read Region]) -> Bool {
  any box in boxes { is_inside(spot, box.spans) }
}

// Returns an uncovered spot in the cell, or none if it's all covered. `turn` is the axis whose
// turn it is to be cut.
// allow(deep-input): each cut halves the faces on its axis.
pub fn search(boxes: [read Region], cell: Region, turn: Int = 0) -> List<Int>? {
  proved require every box in boxes { box.spans.size == cell.spans.size }
  proved require 0 <= turn < cell.spans.size

  claim if result is some(spot) { is_inside(spot, cell.spans) and not is_covered(spot, boxes) }
  claim if result is none {
    every spot: List<Int> {
      if is_inside(spot, cell.spans) { is_covered(spot, boxes) }
    }
  }

  claim never panics except ["deep recursion"]
  claim terminates
  decreases girth(cell.spans)

  (rest, near) = try narrow(boxes, cell)

  // One spot will do, so there's no need to wait for a cell that no box overlaps.
  corner = rest.corner()
  if not near.any(box => box.has(corner)) { return corner }

  cut = choose_cut.for_one_gap(near, rest, turn)
  (lower, upper) = cut.halves(rest)
  search(near, lower, cut.next_turn(rest)) else search(near, upper, cut.next_turn(rest))
}

// Returns all that the boxes leave uncovered of the cell, in parts.
// allow(deep-input): each cut halves the faces on its axis, or goes along a box that holds most.
pub fn list_all(boxes: [read Region], cell: Region, turn: Int = 0) -> List<Region> {
  proved require every box in boxes { box.spans.size == cell.spans.size }
  proved require 0 <= turn < cell.spans.size

  claim every part in result { part.spans.size == cell.spans.size }
  claim every spot: List<Int> {
    is_covered(spot, result) == (is_inside(spot, cell.spans) and not is_covered(spot, boxes))
  }

  claim never panics except ["deep recursion"]
  claim terminates
  decreases girth(cell.spans)

  (rest, near) = narrow(boxes, cell) else return []
  if near.is_empty() { return [rest] }

  cut = choose_cut.for_all_gaps(near, rest, turn)
  (lower, upper) = cut.halves(rest)
  list_all(near, lower, cut.next_turn(rest)) + list_all(near, upper, cut.next_turn(rest))
}

// Returns the part of the cell that may still have a gap, and the boxes that overlap that part.
// Returns none if the cell is plainly covered.
fn narrow(boxes: [read Region], cell: Region) -> (Region, List<read Region>)? {
  proved require every box in boxes { box.spans.size == cell.spans.size }

  rest = trim_slabs(boxes, cell)
  if rest.is_empty() { return none }

  near = boxes.filter(box => box.overlaps(rest))
  if near.any(box => box.covers(rest)) { return none }

  (rest, near)
}

// Raises each of the cell's lower bounds past the slabs that cover it. If every box is a slab, then
// what's left is empty or its lowest corner is uncovered, so a grid of slabs is never cut up.
fn trim_slabs(boxes: [read Region], cell: Region) -> Region {
  proved require every box in boxes { box.spans.size == cell.spans.size }

  claim result.spans.size == cell.spans.size
  claim is_only_trimmed(cell, result, boxes)
  claim girth(result.spans) <= girth(cell.spans)

  var rest = copy cell
  for axis in 0..cell.dimensions() { rest = trim_axis(boxes, rest, axis) }

  rest
}

// What's left is a part of the cell, and all that was taken off is covered.
spec fn is_only_trimmed(cell: Region, rest: Region, boxes: [read Region]) -> Bool {
  every spot: List<Int> {
    if is_inside(spot, rest.spans) {
      is_inside(spot, cell.spans)
    } else if is_inside(spot, cell.spans) {
      is_covered(spot, boxes)
    } else {
      true
    }
  }
}

fn trim_axis(boxes: [read Region], take cell: Region, axis: Int) -> Region {
  proved require 0 <= axis < cell.spans.size
  proved require every box in boxes { box.spans.size == cell.spans.size }

  claim result.spans.size == (old cell).spans.size
  claim is_only_trimmed(old cell, result, boxes)
  claim girth(result.spans) <= girth(old cell.spans)

  var slabs = boxes.filter(box => is_slab_on(box, cell, axis))
  slabs.sort_by(slab => slab.spans[axis].from)

  side = cell.spans[axis]
  var from = side.from
  for slab in slabs {
    invariant side.from <= from <= side.to
    invariant every spot: List<Int> {
      if is_inside(spot, cell.spans) and spot[axis] < from { is_covered(spot, boxes) }
    }

    span = slab.spans[axis]
    if span.has(from) { from = min(span.to, side.to) }
  }

  cell.with_span(axis, Span { from, to: side.to })
}

// Finds what the boxes leave uncovered of a cell: `search` stops at the first spot, and `list_all`
// lists everything. They divide space as measuring does, but work out no volumes, so they can't
// overflow.
//
// Both narrow a cell, and then cut it and go on in each half. They differ in when they have an
// answer, and in where they cut.

import ./cuts { girth }
import ./region { Region, Span, is_inside }
import ./slabs { is_slab, is_slab_on }
import ./spots { meets }

pub spec fn is_covered(spot: [Int], boxes: [read Region]) -> Bool {
  any box in boxes { is_inside(spot, box.spans) }
}

// Returns an uncovered spot in the cell, or none if it's all covered. If the cell has to be cut,
// it's the turn of axis `start`.
// allow(deep-input): each cut halves the faces on its axis.
pub fn search(boxes: [read Region], cell: Region, start: Int = 0) -> List<Int>? {
  proved require every box in boxes { box.spans.size == cell.spans.size }
  proved require 0 <= start <= cell.spans.size

  claim if result is some(spot) { is_inside(spot, cell.spans) and not is_covered(spot, boxes) }
  claim if result is none {
    every spot: List<Int> {
      if is_inside(spot, cell.spans) { is_covered(spot, boxes) }
    }
  }

  claim never panics except ["deep recursion"]
  claim terminates
  decreases girth(cell.spans)

  (rest, near) = try narrow(boxes, cell)

  // One spot will do, so there's no need to wait for a cell that no box overlaps.
  corner = rest.corner()
  if not near.any(box => box.has(corner)) { return corner }

  cut_along = boxes_to_cut_along(near, rest)
  cut = cuts.at_median(cut_along, rest, start, (box, axis) => box.spans.get(axis))
  (lower, upper) = cut.halves(rest)
  search(near, lower, cut.axis + 1) else search(near, upper, cut.axis + 1)
}

// Returns all that the boxes leave uncovered of the cell, in parts.
// allow(deep-input): each cut halves the faces on its axis, or goes along a box that holds most.
pub fn list_all(boxes: [read Region], cell: Region, start: Int = 0) -> List<Region> {
  proved require every box in boxes { box.spans.size == cell.spans.size }
  proved require 0 <= start <= cell.spans.size

  claim every part in result { part.spans.size == cell.spans.size }
  claim every spot: List<Int> {
    is_covered(spot, result) == (is_inside(spot, cell.spans) and not is_covered(spot, boxes))
  }

  claim never panics except ["deep recursion"]
  claim terminates
  decreases girth(cell.spans)

  (rest, near) = narrow(boxes, cell) else return []
  if near.is_empty() { return [rest] }

  // The boxes that are inside another would only break up the gaps around it.
  cut_along: List<read Region> = if holder_of_most(near, rest) is some(holder) {
    [holder]
  } else {
    boxes_to_cut_along(near, rest)
  }

  cut = cuts.at_median(cut_along, rest, start, (box, axis) => box.spans.get(axis))
  (lower, upper) = cut.halves(rest)
  list_all(near, lower, cut.axis + 1) + list_all(near, upper, cut.axis + 1)
}

// Returns the part of the cell that may still have a gap, and the boxes that overlap that part.
// Returns none if the cell is plainly covered.
fn narrow(boxes: [read Region], cell: Region) -> (Region, List<read Region>)? {
  proved require every box in boxes { box.spans.size == cell.spans.size }

  rest = trim_slabs(boxes, cell)
  if rest.is_empty() { return none }

  near = boxes.filter(box => box.overlaps(rest))
  if near.any(box => box.covers(rest)) { return none }

  (rest, near)
}

// Returns the box that covers the most of the cell, if there it holds more than half of the boxes.
// Each of them has to overlap the cell.
fn holder_of_most(boxes: [read Region], cell: Region) -> read Region? {
  proved require every box in boxes { meets(box.spans, cell.spans) }

  claim if result is some(holder) { boxes.has(holder) }
  claim never panics

  largest = try boxes.max_by(box => rough_overlap(box, cell))
  held = boxes.count(box => cell.dimensions().all_below(axis => {
    largest.spans[axis].covers(box.spans[axis].clipped_to(cell.spans[axis]))
  }))

  if held > boxes.size / 2 { largest } else { none }
}

// The volume that they share, as a float so that it can't overflow. It only guides the cuts.
fn rough_overlap(box: Region, cell: Region) -> F64 {
  var volume = 1.0
  for axis, side in cell.spans {
    span = box.spans[axis].clipped_to(side)
    volume *= F64(i128(span.to) - span.from)
  }

  volume
}

// Leaves out the slabs if they form a grid around other boxes.
pub fn boxes_to_cut_along(boxes: [read Region], cell: Region) -> List<read Region> {
  proved require every box in boxes { box.spans.size == cell.spans.size }

  claim result.is_empty() == boxes.is_empty() and every box in result { boxes.has(box) }
  claim never panics

  if cuts.is_grid(boxes, cell, box => is_slab(box, cell), (box, axis) => box.spans.get(axis)) {
    others = boxes.filter(box => not is_slab(box, cell))
    if not others.is_empty() { return others }
  }

  copy boxes
}

// Raises each of the cell's lower bounds past the slabs that cover it. If every box is a slab, then
// what's left is empty or its lowest corner is uncovered, so a grid of slabs is never cut up.
fn trim_slabs(boxes: [read Region], cell: Region) -> Region {
  proved require every box in boxes { box.spans.size == cell.spans.size }

  claim result.spans.size == cell.spans.size
  claim is_only_trimmed(cell, result, boxes)
  claim girth(result.spans) <= girth(cell.spans)

  var rest = copy cell
  for axis in 0..cell.dimensions() { rest = trim_axis(boxes, rest, axis) }

  rest
}

// What's left is a part of the cell, and all that was taken off is covered.
spec fn is_only_trimmed(cell: Region, rest: Region, boxes: [read Region]) -> Bool {
  every spot: List<Int> {
    if is_inside(spot, rest.spans) {
      is_inside(spot, cell.spans)
    } else if is_inside(spot, cell.spans) {
      is_covered(spot, boxes)
    } else {
      true
    }
  }
}

fn trim_axis(boxes: [read Region], take cell: Region, axis: Int) -> Region {
  proved require 0 <= axis < cell.spans.size
  proved require every box in boxes { box.spans.size == cell.spans.size }

  claim result.spans.size == (old cell).spans.size
  claim is_only_trimmed(old cell, result, boxes)
  claim girth(result.spans) <= girth(old cell.spans)

  var slabs = boxes.filter(box => is_slab_on(box, cell, axis))
  slabs.sort_by(slab => slab.spans[axis].from)

  side = cell.spans[axis]
  var from = side.from
  for slab in slabs {
    invariant side.from <= from <= side.to
    invariant every spot: List<Int> {
      if is_inside(spot, cell.spans) and spot[axis] < from { is_covered(spot, boxes) }
    }

    span = slab.spans[axis]
    if span.has(from) { from = min(span.to, side.to) }
  }

  cell.with_span(axis, Span { from, to: side.to })
}

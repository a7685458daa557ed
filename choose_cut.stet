// Chooses where each search cuts a cell. Any cut inside the cell would give a right answer, so this
// is all for speed, though it also decides which uncovered spot is found first.
//
// The usual cut is at the median face of the cell's boxes, on the axis whose turn it is. Each
// search has a function here that lists its exceptions. The reasons follow under four headings:
// grids, holders, limits and planes.

import ./cuts { Cut, at_median, at_median_on, has_face_inside }
import ./hull { hull_of }
import ./region { Region, Span }
import ./shortlist { Shortlist }
import ./slabs
import ./spots { is_part_of, meets }

// For measuring, where some box isn't a slab. A cell that has only slabs is measured as it is, so a
// cut along one only pays if it may leave a half at the depth limit, and never in a grid.
// It's inline because a call here made measuring a deep pile 3% slower.
pub inline fn for_volumes<T>(
  boxes: [T],
  cell: Region,
  turn: Int,
  may_reach_depth_limit: Bool,
  is_slab: fn(T) -> Bool,
  span_of: fn(T, Int) -> Span?,
) -> Cut {
  proved require 0 <= turn < cell.spans.size
  proved require any box in boxes {
    not is_slab(box) and any axis, side in cell.spans { has_face_inside(span_of(box, axis), side) }
  }

  claim result.is_inside(cell.spans)

  cuts_slabs = may_reach_depth_limit and not is_grid(boxes, cell, is_slab, span_of)
  at_median(boxes, cell, turn, (box, axis) => {
    if cuts_slabs or not is_slab(box) { span_of(box, axis) } else { none }
  })
}

// For finding one uncovered spot.
pub fn for_one_gap(boxes: [read Region], cell: Region, turn: Int) -> Cut {
  proved require boxes.size > 0, are_partial(boxes, cell), 0 <= turn < cell.spans.size

  claim result.is_inside(cell.spans)

  sparing_a_grid(boxes, cell, turn)
}

// For listing all that's uncovered.
pub fn for_all_gaps(boxes: [read Region], cell: Region, turn: Int) -> Cut {
  proved require boxes.size > 0, are_partial(boxes, cell), 0 <= turn < cell.spans.size

  claim result.is_inside(cell.spans)

  if holder_of_most(boxes, cell) is some(holder) { return usual_cut([holder], cell, turn) }

  sparing_a_grid(boxes, cell, turn)
}

// For listing patches. `patches` are the positions in `found` of those that overlap the cell.
pub fn for_patches(
  boxes: [read Region],
  patches: [Int],
  found: [Region],
  cell: Region,
  turn: Int,
  shortlist: Shortlist,
) -> Cut {
  proved require are_partial(boxes, cell), 0 <= turn < cell.spans.size
  proved require boxes.size > 0 or any patch in patches {
    0 <= patch < found.size and covers_a_part(found[patch], cell)
  }

  proved require every corner in shortlist.added { corner.size == cell.spans.size }

  claim result.is_inside(cell.spans)

  if shortlist.cutoff() is some(cutoff) and toward(cutoff, cell) is some(cut) { return cut }

  // A cell whose spots all have the same boxes can still be in several patches.
  if boxes.is_empty() {
    return at_median(patches, cell, turn, (patch, axis) => found.get(patch)?.spans.get(axis))
  }

  if is_plane(cell.dimensions())
      and sparing_patches(boxes, patches, found, cell, turn, shortlist.limit) is some(cut) {
    return cut
  }

  sparing_a_grid(boxes, cell, turn)
}

// For the tree, which halves its list of boxes and not a cell, and so only needs an axis.
pub fn axis_for_tree(indexes: [Int], boxes: [read Region], dimensions: Int, turn: Size) -> Int {
  proved require turn < dimensions <= 1 << 48
  proved require every box in boxes { box.spans.size == dimensions }
  proved require every index in indexes { 0 <= index < boxes.size }

  claim 0 <= result < dimensions
  claim never panics

  if not is_plane(dimensions) { return turn }

  members: List<read Region> = indexes.map(index => boxes[index])
  between_boxes(members, hull_of(members, dimensions))?.axis else turn
}

fn usual_cut(boxes: [read Region], cell: Region, turn: Int) -> Cut {
  proved require 0 <= turn < cell.spans.size, any box in boxes { covers_a_part(box, cell) }

  claim result.is_inside(cell.spans)

  at_median(boxes, cell, turn, (box, axis) => box.spans.get(axis))
}

// A box that overlaps a cell without spanning it has a face to cut along.
spec fn covers_a_part(box: Region, cell: Region) -> Bool {
  meets(box.spans, cell.spans) and not is_part_of(cell.spans, box.spans)
}

spec fn are_partial(boxes: [Region], cell: Region) -> Bool {
  every box in boxes { covers_a_part(box, cell) }
}

// Grids. Where slabs form a grid around a cell's other boxes, a search has to cut only at the faces
// of those others, or it would divide each of their edges into all the grid's cells.

fn sparing_a_grid(boxes: [read Region], cell: Region, turn: Int) -> Cut {
  proved require boxes.size > 0, are_partial(boxes, cell), 0 <= turn < cell.spans.size

  claim result.is_inside(cell.spans)
  claim never panics

  if is_grid(boxes, cell, box => slabs.is_slab(box, cell), (box, axis) => box.spans.get(axis)) {
    others = boxes.filter(box => not slabs.is_slab(box, cell))
    if not others.is_empty() { return usual_cut(others, cell, turn) }
  }

  usual_cut(boxes, cell, turn)
}

// In trials, a lower number slowed down piles of boxes, whose search often ends at a slab.
const most_stripes_per_box = 4

// More than this make a grid however many other boxes there are. Those may well be the rest of the
// grid, which one cut along a margin would turn into slabs.
const most_stripes_in_all = 16

// It takes enough stripes to make a grid. A slab at one end of the cell doesn't count, as a cut
// along it leaves one half covered. And with two axes there are only corners, which can't be
// divided.
fn is_grid<T>(
  boxes: [T],
  cell: Region,
  is_slab: fn(T) -> Bool,
  span_of: fn(T, Int) -> Span?,
) -> Bool {
  if cell.dimensions() <= 2 { return false }

  others = boxes.count(box => not is_slab(box))
  most_stripes = min(most_stripes_per_box * others, most_stripes_in_all)
  if boxes.size - others <= most_stripes { return false }

  // A stripe is a slab that reaches neither end of the cell.
  var stripes = 0
  for box in boxes {
    if not is_slab(box) { continue }

    for axis, side in cell.spans {
      span = span_of(box, axis) else continue
      if side.from < span.from and span.to < side.to {
        stripes += 1
        break
      }
    }
  }

  stripes > most_stripes
}

// Holders. The boxes that are inside another would only break up the gaps around it, so a list of
// gaps is shorter if the cuts follow that one.

// Returns the box that covers the most of the cell, if there it holds more than half of the boxes.
// Each of them has to overlap the cell.
fn holder_of_most(boxes: [read Region], cell: Region) -> read Region? {
  proved require every box in boxes { meets(box.spans, cell.spans) }

  claim if result is some(holder) { boxes.has(holder) }
  claim never panics

  largest = try boxes.max_by(box => rough_overlap(box, cell))
  held = boxes.count(box => cell.dimensions().all_below(axis => {
    largest.spans[axis].covers(box.spans[axis].clipped_to(cell.spans[axis]))
  }))

  if held > boxes.size / 2 { largest } else { none }
}

// The volume that they share, as a float so that it can't overflow. It only guides the cuts.
fn rough_overlap(box: Region, cell: Region) -> F64 {
  var volume = 1.0
  for axis, side in cell.spans {
    span = box.spans[axis].clipped_to(side)
    volume *= F64(i128(span.to) - span.from)
  }

  volume
}

// Limits. Once a limit has left a patch out, only the spots before the shortlist's cutoff matter.
// Halving a cell on each axis in turn would search most of it before those spots were set apart.

// Returns a cut toward parting the spots before the cutoff from the rest, if the cell has both.
fn toward(cutoff: [Int], cell: Region) -> Cut? {
  proved require cutoff.size == cell.spans.size

  claim if result is some(cut) { cut.is_inside(cell.spans) }
  claim never panics

  for axis, side in cell.spans {
    at = cutoff[axis]
    if not side.has(at) { return none }
    if side.from < at { return Cut { axis, at } }
    if at + 1 < side.to { return Cut { axis, at: at + 1 } }
  }

  none
}

// Planes. Patches run along the first axis, and can be as long as the region, so one cut on that
// axis may cross them all. With the usual cuts, the listing would meet each patch in hundreds of
// cells, and a search along a patch would visit much of the tree. So in two dimensions, both take a
// cut out of turn if it crosses little. In more, parting the patches first made trade-offs several
// times as slow.

fn is_plane(dimensions: Int) -> Bool { dimensions == 2 }

const first_axis = 0
const second_axis = 1

fn sparing_patches(
  boxes: [read Region],
  patches: [Int],
  found: [Region],
  cell: Region,
  turn: Int,
  limit: Int,
) -> Cut? {
  proved require is_plane(cell.spans.size), are_partial(boxes, cell)

  claim if result is some(cut) { cut.is_inside(cell.spans) }

  // Where patches outnumber the boxes, the first axis gives up its turn to a cut that parts them.
  // The second axis keeps its own turn, or the boxes might never be halved on it.
  if turn == first_axis and patches.size > boxes.size {
    parting = at_median_on(patches, cell, second_axis, (patch, axis) => {
      found.get(patch)?.spans.get(axis)
    })

    if parting is some(cut) { return cut }
  }

  // The list is in order of the first axis, so a search for just its start needs the cuts on that.
  wants_just_the_start = limit < boxes.size
  if wants_just_the_start { none } else { between_boxes(boxes, cell) }
}

// Returns a median cut that passes between nearly all the boxes, if there is one. The usual cuts
// would divide about the square root of them anyway.
fn between_boxes(boxes: [read Region], cell: Region) -> Cut? {
  proved require is_plane(cell.spans.size), every box in boxes { box.spans.size == cell.spans.size }

  claim if result is some(cut) { cut.is_inside(cell.spans) }
  claim never panics

  for axis in [second_axis, first_axis] {
    cut = at_median_on(boxes, cell, axis, (box, on) => box.spans.get(on)) else continue
    divided = boxes.count(box => box.spans[axis].from < cut.at < box.spans[axis].to)
    if divided <= boxes.size.isqrt() { return cut }
  }

  none
}

// Lists patches by dividing space, until a cell has no wanted depth or lies in one patch.
//
// A lower half is always searched before its upper half, so the first spot of a patch that the
// search meets is its lowest corner. The patch is grown whole from there, whatever the cuts.

import ./box_tree { BoxTree }
import ./cuts { Cut }
import ./gaps
import ./growth
import ./region { Region }
import ./shortlist { Shortlist }
import ./slabs { Slabs }

// Both ends are included.
pub data Depths { least: Int, greatest: Int }

// A part of the region that's still to be searched.
type Cell {
  bounds: Region,
  // The number of boxes that span the cell.
  depth: Int,
  // The positions of the boxes that cover only a part of it.
  partial: List<Int>,
  // The positions of the patches that overlap it, among the first `patches_seen` that were found.
  patches: List<Int>,
  patches_seen: Int,
  // The axis whose turn it is to be cut.
  turn: Int,
}

// Returns the bounds of the patches, in order. Where there are more than `limit`, it returns the
// first `limit` of them and then at least one of the others.
pub fn search(tree: BoxTree, within: Region, wanted: Depths, limit: Int) -> List<Region> {
  boxes = tree.boxes
  var found = List<Region>(), shortlist = Shortlist(limit)
  if within.is_empty() { return found }

  // This isn't a recursion, as a patch that's found in a cell may call for yet another cut, and
  // that can go on for as long as there are patches.
  everyone = List.filled_by(boxes.size, index => index)
  everything = Cell {
    bounds: within,
    depth: 0,
    partial: everyone,
    patches: [],
    patches_seen: 0,
    turn: 0,
  }

  var stack: List<Cell> = [everything.part(within, boxes, 0)]
  while stack.pop() is some(popped) {
    var cell = popped
    corner = cell.bounds.corner()
    if shortlist.rules_out(corner) or not cell.may_have(wanted, boxes) { continue }

    cell.catch_up(found)
    if cell.partial.is_empty() {
      if not cell.patches.any(patch => found[patch].has(corner)) {
        found.push(growth.grow(corner, tree, within))
        shortlist.add(corner)
        cell.catch_up(found)
      }

      if cell.patches.any(patch => found[patch].covers(cell.bounds)) { continue }
    }

    cut = shortlist.cut_through(cell.bounds) else cell.choose_cut(boxes, found)
    (lower, upper) = cut.halves(cell.bounds)
    stack.push(cell.part(upper, boxes, cut.axis + 1))
    stack.push(cell.part(lower, boxes, cut.axis + 1))
  }

  found.sort_with((a, b) => a.corner() < b.corner())
  found
}

// Its patches are left for `catch_up` to sift.
fn Cell.part(self, take bounds: Region, boxes: [read Region], turn: Int) -> Cell {
  var depth = @depth, partial = List<Int>()
  for box in @partial {
    if not boxes[box].overlaps(bounds) { continue }

    if boxes[box].covers(bounds) { depth += 1 } else { partial.push(box) }
  }

  Cell { bounds, depth, partial, patches: @patches, patches_seen: @patches_seen, turn }
}

fn Cell.catch_up(edit self, found: [Region]) {
  @patches.retain(patch => found[patch].overlaps(@bounds))
  for patch in @patches_seen..found.size {
    if found[patch].overlaps(@bounds) { @patches.push(patch) }
  }

  @patches_seen = found.size
}

// Whether a spot of the cell might have a wanted depth. This is exact if every box that covers only
// a part of the cell is a slab, so a grid of slabs that has no such spot is never cut up.
fn Cell.may_have(self, wanted: Depths, boxes: [read Region]) -> Bool {
  (least, greatest) = (wanted.least - @depth, wanted.greatest - @depth)
  if greatest < 0 or least > @partial.size { return false }
  if least <= 0 and greatest >= @partial.size { return true }

  var slabs = Slabs(@bounds.dimensions()), others = 0
  for box in @partial {
    if slab_axis(boxes[box], @bounds) is some(axis) {
      slabs.add(box, axis, boxes[box].spans[axis].clipped_to(@bounds.spans[axis]))
    } else {
      others += 1
    }
  }

  // Depths from here on are all wanted, or else none of them is.
  depth_limit = if greatest >= @partial.size { least } else { greatest + 1 }
  slabs.measure(@bounds, depth_limit)
  slabs.volumes.size.any_below(depth => {
    slabs.volumes[depth] > 0 and least <= depth + others and depth <= greatest
  })
}

// Returns the axis on which the box falls short of spanning the cell, if there's just one.
fn slab_axis(box: Region, cell: Region) -> Int? {
  var short: Int? = none
  for axis, side in cell.spans {
    if box.spans[axis].covers(side) { continue }
    if short is not none { return none }

    short = axis
  }

  short
}

// A cell whose spots all have the same boxes can still be in several patches.
fn Cell.choose_cut(self, boxes: [read Region], found: [Region]) -> Cut {
  if @partial.is_empty() {
    return cuts.at_median(@patches, @bounds, @turn, (patch, axis) => found[patch].spans.get(axis))
  }

  cut_along = gaps.boxes_to_cut_along(@partial.map(box => boxes[box]), @bounds)
  cuts.at_median(cut_along, @bounds, @turn, (box, axis) => box.spans.get(axis))
}

// Lists patches by dividing space, until a cell has no wanted depth or lies in one patch.
//
// A lower half is always searched before its upper half, so the first spot of a patch that the
// search meets is its lowest corner. The patch is grown whole from there, whatever the cuts.

import ./box_tree { BoxTree }
import ./cuts { Cut }
import ./growth
import ./region { Region }
import ./shortlist { Shortlist }

// Both ends are included.
pub data Depths { least: Int, greatest: Int }

// A part of the region that's still to be searched.
type Cell {
  bounds: Region,
  // The number of boxes that span the cell.
  depth: Int,
  // The positions of the boxes that cover only a part of it.
  partial: List<Int>,
  // The positions of the patches that overlap it, among the first `patches_seen` that were found.
  patches: List<Int>,
  patches_seen: Int,
  // The axis whose turn it is to be cut.
  turn: Int,
}

// Returns the bounds of the patches, in order. Where there are more than `limit`, it returns the
// first `limit` of them and then at least one of the others. `tree` has to hold the boxes.
pub fn search(
  boxes: [read Region],
  tree: BoxTree,
  within: Region,
  wanted: Depths,
  limit: Int,
) -> List<Region> {
  var found = List<Region>(), shortlist = Shortlist(limit)
  if within.is_empty() { return found }

  // This isn't a recursion, as a patch that's found in a cell may call for yet another cut, and
  // that can go on for as long as there are patches.
  everyone = List.filled_by(boxes.size, index => index)
  everything = Cell {
    bounds: within,
    depth: 0,
    partial: everyone,
    patches: [],
    patches_seen: 0,
    turn: 0,
  }

  var stack: List<Cell> = [everything.part(within, boxes, 0)]
  while stack.pop() is some(popped) {
    var cell = popped
    corner = cell.bounds.corner()
    if shortlist.rules_out(corner) or not cell.may_have(wanted) { continue }

    cell.catch_up(found)
    if cell.partial.is_empty() {
      if not cell.patches.any(patch => found[patch].has(corner)) {
        found.push(growth.grow(corner, boxes, tree, within))
        shortlist.add(corner)
        cell.catch_up(found)
      }

      if cell.patches.any(patch => found[patch].covers(cell.bounds)) { continue }
    }

    cut = shortlist.cut_through(cell.bounds) else cell.choose_cut(boxes, found)
    (lower, upper) = cut.halves(cell.bounds)
    stack.push(cell.part(upper, boxes, cut.axis + 1))
    stack.push(cell.part(lower, boxes, cut.axis + 1))
  }

  found.sort_with((a, b) => a.corner() < b.corner())
  found
}

// Its patches are left for `catch_up` to sift.
fn Cell.part(self, take bounds: Region, boxes: [read Region], turn: Int) -> Cell {
  var depth = @depth, partial = List<Int>()
  for box in @partial {
    if not boxes[box].overlaps(bounds) { continue }

    if boxes[box].covers(bounds) { depth += 1 } else { partial.push(box) }
  }

  Cell { bounds, depth, partial, patches: @patches, patches_seen: @patches_seen, turn }
}

fn Cell.catch_up(edit self, found: [Region]) {
  @patches.retain(patch => found[patch].overlaps(@bounds))
  for patch in @patches_seen..found.size {
    if found[patch].overlaps(@bounds) { @patches.push(patch) }
  }

  @patches_seen = found.size
}

// This is exact if no box covers only a part of the cell.
fn Cell.may_have(self, wanted: Depths) -> Bool {
  @depth <= wanted.greatest and @depth + @partial.size >= wanted.least
}

// A cell whose spots all have the same boxes can still be in several patches.
fn Cell.choose_cut(self, boxes: [read Region], found: [Region]) -> Cut {
  if @partial.is_empty() {
    return cuts.at_median(@patches, @bounds, @turn, (patch, axis) => found[patch].spans.get(axis))
  }

  cuts.at_median(@partial, @bounds, @turn, (box, axis) => boxes[box].spans.get(axis))
}

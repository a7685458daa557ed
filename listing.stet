// Lists patches by dividing space, until a cell has no wanted depth or lies in one patch.
//
// A lower half is always searched before its upper half, so the first spot of a patch that the
// search meets is its lowest corner. The patch is grown whole from there, whatever the cuts.

part proofs/listing

import ./box_tree { BoxTree }
import ./choose_cut
import ./cuts { Cut, girth }
import ./exact { depth_at }
import ./gaps { is_covered }
import ./growth { starts_a_patch }
import ./joining {
  Kind, corner_of, from_any_spot, has_its_corner, is_patch, lowest_spot, made_of, one_more_axis,
  only_one_patch, only_one_piece, same_place,
}
import ./region { Region, Span, is_inside }
import ./shortlist { Shortlist, is_ruled_out }
import ./slabs {
  Slab, Slabs, are_volumes_of, counted_depth, depth_in, first_short_axis, is_slab_on, slab_layer,
}
import ./spots { is_part_of, lists_every_spot, meets, spots_of }

// Both ends are included.
pub data Depths { least: Int, greatest: Int } where 0 <= least <= greatest

// A part of the region that's still to be searched.
type Cell {
  bounds: Region,
  // The number of boxes that span the cell.
  depth: Int = 0,
  // The positions of the boxes that cover only a part of it.
  partial: List<Int>,
  // The positions of the patches that overlap it, among the first `patches_seen` that were found.
  patches: List<Int> = [],
  patches_seen: Int = 0,
  // The axis whose turn it is to be cut.
  turn: Int = 0,
}

type Search {
  tree: read BoxTree,
  within: Region,
  wanted: Depths,
  found: List<Region> = [],
  shortlist: Shortlist,
}

pub spec fn is_wanted(spot: [Int], boxes: [Region], within: [Span], wanted: Depths) -> Bool {
  is_inside(spot, within) and wanted.least <= depth_at(spot, boxes) <= wanted.greatest
}

pub spec fn corners_of(patches: [Region]) -> [List<Int>] { patches.map(patch => patch.corner()) }

pub spec fn is_rising(patches: [Region]) -> Bool {
  every later, patch in patches {
    every earlier in 0..later { corner_of(patches[earlier].spans) < corner_of(patch.spans) }
  }
}

// Returns the bounds of the patches, in order. Where there are more than `limit`, it returns the
// first `limit` of them and then at least one of the others.
pub fn search(tree: BoxTree, within: Region, wanted: Depths, limit: Int) -> List<Region> {
  proved require within.spans.size == tree.dimensions(), limit >= 0

  claim every patch in result {
    is_patch(patch.spans, tree.boxes, within.spans)
      and is_wanted(corner_of(patch.spans), tree.boxes, within.spans, wanted)
  }

  claim is_rising(result)
  claim every spot: List<Int> {
    if is_wanted(spot, tree.boxes, within.spans, wanted) {
      is_covered(spot, result) or is_ruled_out(spot, corners_of(result), limit)
    }
  }

  claim never panics except ["deep recursion"]
  claim terminates

  if within.is_empty() { return [] }

  var state = Search { tree, within, wanted, shortlist: Shortlist(limit) }
  state.divide()
  spec unsorted = state.found
  var found = take state.found
  proof are_ordered(found)
  found.sort_with((a, b) => a.corner() < b.corner())
  proof in_order(found, unsorted, tree.boxes, within.spans, limit)
  found
}

// This isn't a recursion, as a patch that's found in a cell may call for yet another cut, and that
// can go on for as long as there are patches.
fn Search.divide(edit self) {
  proved require @is_sound(), every side in @within.spans { side.from < side.to }

  claim @is_sound() and @follows(old self)
  claim every spot: List<Int> { @is_done(spot) }
  claim never panics except ["deep recursion"]
  claim terminates

  boxes = @tree.boxes
  everything = Cell { bounds: @within, partial: List.filled_by(boxes.size, index => index) }
  var stack: List<Cell> = [everything.part(@within, boxes, 0)]
  loop {
    // Every patch that's been found is a wanted one, and the stack has all that's left to search.
    invariant @is_sound() and @follows(old self)
    invariant @has_left(stack)
    decreases work_in(stack)

    spec before = self
    spec whole_stack = stack
    var cell = stack.pop() else break
    prove whole_stack == stack + [cell]
    spec popped = cell
    proof all_below_is_done(self, stack, cell)
    if @settle(edit cell) {
      proof after_settling(before, self, stack, popped)
      continue
    }

    partial: List<read Region> = cell.partial.map(box => boxes[box])
    cut = choose_cut.for_patches(partial, cell.patches, @found, cell.bounds, cell.turn, @shortlist)
    (lower, upper) = cut.halves(cell.bounds)
    turn = cut.next_turn(cell.bounds)
    (first, second) = (cell.part(lower, boxes, turn), cell.part(upper, boxes, turn))
    proof after_cutting(before, self, stack, popped, cut, first, second)
    stack.push(second)
    stack.push(first)
  }
}

// Finds the patch at the cell's corner, if it's time to. Returns false if the cell has to be cut.
fn Search.settle(edit self, edit cell: Cell) -> Bool {
  proved require @is_sound(), @is_valid(cell), @is_done_below(cell.bounds.spans)

  claim @is_sound() and @follows(old self)
  claim @is_valid(cell) and cell.bounds == old cell.bounds
  claim if result {
    every spot: List<Int> {
      if is_inside(spot, cell.bounds.spans) { @is_done(spot) }
    }
  } else {
    cell.can_be_cut(@found)
  }

  corner = cell.bounds.corner()
  prove corner == corner_of(cell.bounds.spans)
  if @shortlist.rules_out(corner) {
    proof rules_out_the_cell(cell.bounds.spans, @shortlist.added, @shortlist.limit)
    return true
  }

  if not cell.may_have(@wanted, @tree.boxes) {
    prove every spot: List<Int> {
      if is_inside(spot, cell.bounds.spans) {
        not is_wanted(spot, @tree.boxes, @within.spans, @wanted)
      }
    }

    return true
  }

  cell.catch_up(@found)
  if not cell.partial.is_empty() { return false }

  if not cell.patches.any(patch => @found[patch].has(corner)) {
    prove is_inside(corner, cell.bounds.spans)
    prove every patch in @found {
      meets(patch.spans, cell.bounds.spans) or not is_inside(corner, patch.spans)
    }

    prove not is_covered(corner, @found)
    prove depth_at(corner, @tree.boxes) == cell.depth
    prove is_wanted(corner, @tree.boxes, @within.spans, @wanted)
    proof is_a_corner(self, cell.bounds.spans)
    @add_patch(corner)
    cell.catch_up(@found)
    prove meets(@found[@found.size - 1].spans, cell.bounds.spans)
  }

  prove not cell.patches.is_empty()
  around = cell.patches.first_where(patch => @found[patch].covers(cell.bounds)) else return false
  prove every spot: List<Int> {
    if is_inside(spot, cell.bounds.spans) {
      is_inside(spot, @found[around].spans) and is_covered(spot, @found)
    }
  }

  true
}

fn Search.add_patch(edit self, corner: [Int]) {
  proved require @is_sound(), is_wanted(corner, @tree.boxes, @within.spans, @wanted)
  proved require not is_covered(corner, @found)
  proved require starts_a_patch(Kind { within: @within.spans, boxes: @tree.boxes, sample: corner })

  claim @is_sound() and @follows(old self)
  claim @found.size == old @found.size + 1 and is_inside(corner, @found[@found.size - 1].spans)

  patch = growth.grow(corner, @tree, @within)
  proof has_its_corner(patch.spans, @tree.boxes, @within.spans)
  @found.push(patch)
  @shortlist.add(corner)
}

// Its patches are left for `catch_up` to sift.
fn Cell.part(self, take bounds: Region, boxes: [read Region], turn: Int) -> Cell {
  proved require @has_depths(boxes), is_part_of(bounds.spans, @bounds.spans)

  claim result.bounds == old bounds and result.turn == turn
  claim result.patches == @patches and result.patches_seen == @patches_seen
  claim result.has_depths(boxes) and result.is_sifted(boxes)

  var depth = @depth, partial = List<Int>()
  for at, box in @partial {
    invariant 0 <= depth and depth + partial.size <= @depth + at
    invariant every spot: List<Int> {
      if is_inside(spot, bounds.spans) {
        depth + depth_among(partial, boxes, spot)
          == @depth + depth_among(@partial[..at], boxes, spot)
      }
    }

    if not boxes[box].overlaps(bounds) { continue }

    if boxes[box].covers(bounds) { depth += 1 } else { partial.push(box) }
  }

  Cell { bounds, depth, partial, patches: @patches, patches_seen: @patches_seen, turn }
}

fn Cell.catch_up(edit self, found: [Region]) {
  proved require @has_patches(found),
    every patch in found { patch.spans.size == @bounds.spans.size }

  claim self == Cell { ..old self, patches: @patches, patches_seen: found.size }
  claim @has_patches(found) and every patch in @patches { meets(found[patch].spans, @bounds.spans) }

  @patches.retain(patch => found[patch].overlaps(@bounds))
  for patch in @patches_seen..found.size {
    invariant every kept in @patches {
      0 <= kept < found.size and meets(found[kept].spans, @bounds.spans)
    }

    invariant every seen in 0..patch {
      @patches.has(seen) or not meets(found[seen].spans, @bounds.spans)
    }

    if found[patch].overlaps(@bounds) { @patches.push(patch) }
  }

  @patches_seen = found.size
}

// Whether a spot of the cell might have a wanted depth. This is exact if every box that covers only
// a part of the cell is a slab, so a grid of slabs that has no such spot is never cut up.
fn Cell.may_have(self, wanted: Depths, boxes: [read Region]) -> Bool {
  proved require @has_depths(boxes), @is_sifted(boxes)

  claim if result and @partial.is_empty() { wanted.least <= @depth <= wanted.greatest }
  claim if not result {
    every spot: List<Int> { not is_wanted(spot, boxes, @bounds.spans, wanted) }
  }

  (least, greatest) = (wanted.least - @depth, wanted.greatest - @depth)
  if greatest < 0 or least > @partial.size { return false }
  if least <= 0 and greatest >= @partial.size { return true }

  var slabs = Slabs(@bounds.dimensions()), others = 0
  for at, box in @partial {
    invariant every spot: List<Int> {
      if is_inside(spot, @bounds.spans) {
        0 <= depth_among(@partial[..at], boxes, spot) - depth_in(slabs.added, spot) <= others
      }
    }

    axis = first_short_axis(boxes[box].spans, @bounds.spans)
    if is_slab_on(boxes[box], @bounds, axis) {
      span = boxes[box].spans[axis].clipped_to(@bounds.spans[axis])
      slabs.add(box, axis, span)
    } else {
      others += 1
    }
  }

  // Depths from here on are all wanted, or else none of them is.
  depth_limit = if greatest >= @partial.size { least } else { greatest + 1 }
  spec added = slabs.added
  slabs.measure(@bounds, depth_limit)
  proof has_every_depth(slabs.volumes, added, @bounds.spans, depth_limit)
  slabs.volumes.size.any_below(depth => {
    slabs.volumes[depth] > 0 and least <= depth + others and min(depth, depth_limit) <= greatest
  })
}

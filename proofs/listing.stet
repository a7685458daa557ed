// Why the search finds each wanted patch once. Nothing here is compiled.

part of listing

// What a cell's fields stand for.

spec fn depth_among(indexes: [Int], boxes: [Region], spot: [Int]) -> Int {
  indexes.count(index => 0 <= index < boxes.size and is_inside(spot, boxes[index].spans))
}

spec fn Cell.has_depths(self, boxes: [Region]) -> Bool {
  0 <= @depth
    and @depth + @partial.size <= boxes.size
    and (every index in @partial {
      0 <= index < boxes.size and boxes[index].spans.size == @bounds.spans.size
    })
    and every spot: List<Int> {
      if is_inside(spot, @bounds.spans) {
        depth_at(spot, boxes) == @depth + depth_among(@partial, boxes, spot)
      }
    }
}

spec fn is_partial(index: Int, regions: [Region], cell: [Span]) -> Bool {
  0 <= index < regions.size
    and meets(regions[index].spans, cell)
    and not is_part_of(cell, regions[index].spans)
}

spec fn Cell.is_sifted(self, boxes: [Region]) -> Bool {
  every index in @partial { is_partial(index, boxes, @bounds.spans) }
}

spec fn Cell.has_patches(self, found: [Region]) -> Bool {
  0 <= @patches_seen <= found.size
    and (every patch in @patches { 0 <= patch < found.size })
    and every patch in 0..@patches_seen {
      @patches.has(patch) or not meets(found[patch].spans, @bounds.spans)
    }
}

spec fn Cell.can_be_cut(self, found: [Region]) -> Bool {
  @partial.size > 0 or (@patches.size > 0 and is_partial(@patches[0], found, @bounds.spans))
}

// What holds between one cell and the next.

spec fn are_distinct(patches: [Region]) -> Bool {
  every later, patch in patches {
    every earlier in 0..later { patches[earlier] != patch }
  }
}

spec fn Search.is_sound(self) -> Bool {
  @within.spans.size == @tree.dimensions()
    and (every patch in @found {
      is_patch(patch.spans, @tree.boxes, @within.spans)
        and is_wanted(corner_of(patch.spans), @tree.boxes, @within.spans, @wanted)
    })
    and are_distinct(@found)
    and @shortlist.added == corners_of(@found)
}

// Nothing has changed since `start`, except that more patches may have been found.
spec fn Search.follows(self, start: Search) -> Bool {
  @tree.boxes == start.tree.boxes
    and @within == start.within
    and @wanted == start.wanted
    and @shortlist.limit == start.shortlist.limit
    and start.found.is_prefix_of(@found)
}

spec fn Search.is_valid(self, cell: Cell) -> Bool {
  is_part_of(cell.bounds.spans, @within.spans)
    and (every side in cell.bounds.spans { side.from < side.to })
    and 0 <= cell.turn < cell.bounds.spans.size
    and cell.has_depths(@tree.boxes)
    and cell.is_sifted(@tree.boxes)
    and cell.has_patches(@found)
}

spec fn Search.is_done(self, spot: [Int]) -> Bool {
  not is_wanted(spot, @tree.boxes, @within.spans, @wanted)
    or is_covered(spot, @found)
    or is_ruled_out(spot, @shortlist.added, @shortlist.limit)
}

// The spots just below the cell's corner need no more searching.
spec fn Search.is_done_below(self, cell: [Span]) -> Bool {
  every axis, side in cell { @is_done(corner_of(cell).with_item_at(axis, side.from - 1)) }
}

// A cut parts them, with `lower` on its lower side.
spec fn is_below(lower: [Span], upper: [Span]) -> Bool {
  any axis in 0..min(lower.size, upper.size) { lower[axis].to <= upper[axis].from }
}

spec fn is_stacked(stack: [Cell]) -> Bool {
  every top, cell in stack {
    every under in 0..top { is_below(cell.bounds.spans, stack[under].bounds.spans) }
  }
}

spec fn is_pending(spot: [Int], stack: [Cell]) -> Bool {
  any cell in stack { is_inside(spot, cell.bounds.spans) }
}

// The stack has all that's left to search.
spec fn Search.has_left(self, stack: [Cell]) -> Bool {
  (every cell in stack { @is_valid(cell) })
    and is_stacked(stack)
    and every spot: List<Int> { @is_done(spot) or is_pending(spot, stack) }
}

// A cell weighs more than its two halves together, so the search ends.
spec fn weight(size: Int) -> Int {
  claim result > 0

  if size <= 0 { 1 } else { 3 * weight(size - 1) }
}

spec fn work_in(stack: [Cell]) -> Int {
  claim result >= 0

  stack.sum(cell => weight(girth(cell.bounds.spans)))
}

proof fn weighs_less(smaller: Int, size: Int) {
  require smaller < size, 0 < size
  decreases size

  claim 3 * weight(smaller) <= weight(size)

  if smaller < size - 1 and size > 1 { weighs_less(smaller, size - 1) }
}

// One cell.

proof fn has_every_depth(volumes: [u64], slabs: [Slab], cell: [Span], limit: Int) {
  require are_volumes_of(volumes, slabs, cell, limit)

  claim every spot: List<Int> {
    if is_inside(spot, cell) {
      any depth, volume in volumes {
        volume > 0 and min(depth, limit) == min(depth_in(slabs, spot), limit)
      }
    }
  } by {
    lists_every_spot(cell, spot)
    depth = counted_depth(slabs, spot, limit)
    prove slab_layer(slabs, cell, limit, depth) > 0
  }
}

proof fn rules_out_more(spot: [Int], later: [Int], corners: [List<Int>], limit: Int) {
  require spot.size == later.size, every axis, at in spot { at <= later[axis] }
  require is_ruled_out(spot, corners, limit)

  claim is_ruled_out(later, corners, limit)

  prove spot <= later
}

proof fn rules_out_the_cell(cell: [Span], corners: [List<Int>], limit: Int) {
  require is_ruled_out(corner_of(cell), corners, limit)

  claim every spot: List<Int> {
    if is_inside(spot, cell) { is_ruled_out(spot, corners, limit) }
  } by {
    rules_out_more(corner_of(cell), spot, corners, limit)
  }
}

// A wanted spot that's in no patch yet is the corner of one, if all that's below it is done.
proof fn is_a_corner(state: Search, cell: [Span]) {
  spec corner = corner_of(cell)
  spec kind = Kind { within: state.within.spans, boxes: state.tree.boxes, sample: corner }

  require state.is_sound(), state.is_done_below(cell), not state.is_done(corner)

  claim starts_a_patch(kind)

  prove every piece: List<Span> {
    axis = piece.size
    not (axis < corner.size
      and corner_of(piece) == corner[..axis]
      and kind.gives(piece, corner)
      and kind.gives(piece, corner.with_item_at(axis, corner[axis] - 1)))
  } by {
    if piece.size < corner.size and corner_of(piece) == corner[..piece.size] {
      not_from_below(state, corner, piece)
    }
  }
}

proof fn not_from_below(state: Search, corner: [Int], piece: [Span]) {
  spec axis = piece.size

  require axis < corner.size, corner_of(piece) == corner[..axis]

  spec below = corner.with_item_at(axis, corner[axis] - 1)
  spec kind = Kind { within: state.within.spans, boxes: state.tree.boxes, sample: corner }

  require state.is_sound(), state.is_done(below), not state.is_done(corner)

  claim not (kind.gives(piece, corner) and kind.gives(piece, below))

  if not (kind.gives(piece, corner) and kind.gives(piece, below)) { return }

  lowest_spot(kind, piece, axis, below, below)
  if is_ruled_out(below, state.shortlist.added, state.shortlist.limit) {
    rules_out_more(below, corner, state.shortlist.added, state.shortlist.limit)
  }

  if state.found.first_where(patch => is_inside(below, patch.spans)) is some(patch) {
    takes_in_the_corner(kind, patch.spans, piece)
  }
}

// A patch that has the piece just below the sample has the sample too, if that has the same piece.
proof fn takes_in_the_corner(kind: Kind, patch: [Span], piece: [Span]) {
  spec axis = piece.size

  require axis < kind.sample.size

  spec below = kind.sample.with_item_at(axis, kind.sample[axis] - 1)

  require is_patch(patch, kind.boxes, kind.within), is_inside(below, patch), kind.has(below)
  require kind.gives(piece, below), kind.gives(piece, kind.sample)
  require every other, span in piece { span.from <= below[other] < span.to }

  claim is_inside(kind.sample, patch)

  from_any_spot(patch, kind.boxes, kind.within, below)
  same_place(kind, Kind { ..kind, sample: below }, patch, patch.size, below, below)
  made_of(kind, patch, patch.size, below, axis + 1, below)
  made_of(kind, patch, patch.size, below, axis, below)
  only_one_piece(kind, patch, piece, axis, below)
  one_more_axis(kind, patch, axis, below)
}

// The stack.

proof fn all_below_is_done(state: Search, stack: [Cell], cell: Cell) {
  require state.has_left(stack + [cell])

  claim state.is_valid(cell) and state.is_done_below(cell.bounds.spans)
}

// Finding more patches undoes nothing.
proof fn keeps_its_gains(before: Search, after: Search, stack: [Cell]) {
  require before.is_sound(), after.is_sound(), after.follows(before), before.has_left(stack)

  claim after.has_left(stack)

  added = after.found[before.found.size..]
  prove after.found == before.found + added
  prove after.shortlist.added == before.shortlist.added + corners_of(added)
  prove every spot: List<Int> { after.is_done(spot) or not before.is_done(spot) }
  prove every cell in stack { after.is_valid(cell) } by { prove cell.has_patches(after.found) }
}

proof fn after_settling(before: Search, after: Search, stack: [Cell], cell: Cell) {
  require before.is_sound(),
    after.is_sound(),
    after.follows(before),
    before.has_left(stack + [cell])
  require every spot: List<Int> {
    if is_inside(spot, cell.bounds.spans) { after.is_done(spot) }
  }

  claim after.has_left(stack) and work_in(stack) < work_in(stack + [cell])

  keeps_its_gains(before, after, stack + [cell])
}

proof fn after_cutting(
  before: Search,
  after: Search,
  stack: [Cell],
  cell: Cell,
  cut: Cut,
  lower: Cell,
  upper: Cell,
) {
  spec spans = cell.bounds.spans

  require before.is_sound(),
    after.is_sound(),
    after.follows(before),
    before.has_left(stack + [cell])
  require cut.is_inside(spans), after.is_valid(lower), after.is_valid(upper)
  require lower.bounds.spans
    == spans.with_item_at(cut.axis, Span { from: spans[cut.axis].from, to: cut.at })
  require upper.bounds.spans
    == spans.with_item_at(cut.axis, Span { from: cut.at, to: spans[cut.axis].to })

  claim after.has_left(stack + [upper] + [lower])
  claim work_in(stack + [upper] + [lower]) < work_in(stack + [cell])

  keeps_its_gains(before, after, stack + [cell])
  prove every spot: List<Int> {
    if is_pending(spot, stack + [cell]) { is_pending(spot, stack + [upper] + [lower]) }
  }

  weighs_less(girth(lower.bounds.spans), girth(spans))
  weighs_less(girth(upper.bounds.spans), girth(spans))
}

// The order.

proof fn are_ordered(patches: [Region]) {
  claim is_strict_weak_order(patches, (a, b) => a.corner() < b.corner())
}

proof fn in_order(
  found: [Region],
  unsorted: [Region],
  boxes: [Region],
  within: [Span],
  limit: Int,
) {
  require is_permutation(found, unsorted), are_distinct(unsorted)
  require every patch in unsorted { is_patch(patch.spans, boxes, within) }
  require found.sorted((a, b) => a.corner() < b.corner())

  claim is_rising(found)
  claim every spot: List<Int> {
    is_covered(spot, found) == is_covered(spot, unsorted)
      and is_ruled_out(spot, corners_of(found), limit)
        == is_ruled_out(spot, corners_of(unsorted), limit)
  }

  prove every later, patch in found {
    every earlier in 0..later { corner_of(found[earlier].spans) < corner_of(patch.spans) }
  } by {
    other = found[earlier]
    prove other.corner() == corner_of(other.spans) and patch.corner() == corner_of(patch.spans)
    has_its_corner(patch.spans, boxes, within)
    if corner_of(other.spans) == corner_of(patch.spans) {
      only_one_patch(other.spans, patch.spans, boxes, within, corner_of(patch.spans))
    }
  }
}

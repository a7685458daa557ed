// Why dividing space is right. Nothing here is compiled.

part of division

// What a cell's partial boxes and cover stand for.

spec fn is_in_cell(near: NearBox, boxes: [Region], cell: [Span]) -> Bool {
  near.box < boxes.size
    and meets(boxes[near.box].spans, cell)
    and near.short_axes == short_axes_of(boxes[near.box].spans, cell)
}

spec fn are_in_cell(partial: [NearBox], cover: Cover, boxes: [Region], cell: [Span]) -> Bool {
  (every near in partial { near.short_axes > 0 and is_in_cell(near, boxes, cell) })
    and cover.depth >= 0
    and (cover.depth == 0
      or is_in_cell(NearBox { box: cover.last_box, short_axes: 0 }, boxes, cell))
}

// A spot's depth, going by just a cell's partial boxes and cover.
spec fn depth_by(partial: [NearBox], cover: Cover, boxes: [Region], spot: [Int]) -> Int {
  cover.depth
    + partial.count(near => near.box < boxes.size and is_inside(spot, boxes[near.box].spans))
}

// No layer is more than the union, and the deepest has some volume.
spec fn Totals.has_sound_layers(self) -> Bool {
  @union >= 0 and @by_depth.last() != 0 and every volume in @by_depth { 0 <= volume <= @union }
}

// What holds between one cell and the next.
spec fn Division.is_sound(self) -> Bool {
  @depth_limit > 0
    and @boxes.dimensions == @cell.spans.size
    and @slabs.dimensions() == @cell.spans.size
    and @slabs.added.is_empty()
    and @totals.has_sound_layers()
    and @totals.shares.size == @boxes.all.size
    and every share in @totals.shares { 0 <= share <= @totals.union }
}

// The partial boxes from `first` on and the cover account for every box that overlaps the cell.
spec fn Division.is_at_cell(self, first: Int, cover: Cover) -> Bool {
  @is_sound()
    and 0 <= first <= @partial.size
    and cover.depth + (@partial.size - first) <= @boxes.all.size <= 1 << 48
    and are_in_cell(@partial[first..], cover, @boxes.all, @cell.spans)
    and every spot in spots_of(@cell.spans) {
      depth_by(@partial[first..], cover, @boxes.all, spot) == depth_at(spot, @boxes.all)
    }
}

spec fn Division.overflows_with(self, cell: [Span]) -> Bool {
  @totals.union + exact_union(@boxes.all, cell) > Int.max_value()
}

// Since `start`, a cell has been added to the totals, and everything else has been put back.
spec fn Division.has_counted(self, cell: [Span], start: Division) -> Bool {
  identical(@boxes, start.boxes)
    and @depth_limit == start.depth_limit
    and @cell == start.cell
    and @partial == start.partial
    and @is_sound()
    and @totals.has_layers_added(start.totals, @boxes.all, cell, @depth_limit)
    and @totals.shares.size == start.totals.shares.size
    and (@depth_limit == 1 or every box, share in @totals.shares {
      share == start.totals.shares[box] + exact_share(@boxes.all, cell, box)
    })
}

spec fn Totals.has_layers_added(
  self,
  start: Totals,
  boxes: [Region],
  cell: [Span],
  limit: Int,
) -> Bool {
  @union == start.union + exact_union(boxes, cell) and every depth: Int {
    depth < 1 or @layer(depth) == start.layer(depth) + limited_layer(boxes, cell, limit, depth)
  }
}

proof fn factoring_out(box: [Span], cell: [Span]) {
  require meets(box, cell), short_axes_of(box, cell) == 0

  claim every axis in 0..cell.size { not is_short(box, cell, axis) }

  claim every spot in spots_of(cell) { is_inside(spot, box) }
}

proof fn keeping(partial: [NearBox], cover: Cover, boxes: [Region], cell: [Span], near: NearBox) {
  require are_in_cell(partial, cover, boxes, cell),
    is_in_cell(near, boxes, cell),
    cover.depth < 1 << 48

  spec after = if near.short_axes > 0 { partial + [near] } else { partial }
  spec deeper = if near.short_axes > 0 {
    cover
  } else {
    Cover { depth: cover.depth + 1, last_box: near.box }
  }

  claim are_in_cell(after, deeper, boxes, cell)
  claim every spot in spots_of(cell) {
    depth_by(after, deeper, boxes, spot)
      == depth_by(partial, cover, boxes, spot) + Int(is_inside(spot, boxes[near.box].spans))
  }

  if near.short_axes <= 0 { factoring_out(boxes[near.box].spans, cell) }
}

// Narrowing a cell on one axis only changes whether a box falls short on that axis.
proof fn narrowing(box: [Span], cell: [Span], axis: Int, half: Span) {
  require meets(box, cell), 0 <= axis < cell.size, cell[axis].covers(half), box[axis].overlaps(half)

  spec narrow = cell.with_item_at(axis, half)
  claim meets(box, narrow)
  claim short_axes_of(box, narrow)
    == short_axes_of(box, cell) - Int(box[axis].covers(half) and not box[axis].covers(cell[axis]))

  count_differs_at(
    range_list(0, cell.size),
    axis,
    other => is_short(box, narrow, other),
    other => is_short(box, cell, other),
  )
}

// A half has only spots of the whole, and whatever spans the whole spans it too.
proof fn narrowing_cover(
  partial: [NearBox],
  cover: Cover,
  boxes: [Region],
  cell: [Span],
  axis: Int,
  half: Span,
) {
  require are_in_cell(partial, cover, boxes, cell),
    0 <= axis < cell.size,
    cell[axis].covers(half),
    not half.is_empty()

  spec narrow = cell.with_item_at(axis, half)
  claim are_in_cell([], cover, boxes, narrow)
  claim every spot in spots_of(narrow) { spots_of(cell).has(spot) } by {
    lists_every_spot(cell, spot)
  }
}

proof fn has_a_face(box: [Span], cell: [Span]) {
  require meets(box, cell), short_axes_of(box, cell) > 0

  claim any axis, side in cell { cuts.has_face_inside(box[axis], side) }
}

// In this cell, a slab covers just the spots that its box does.
spec fn is_slab_in(slab: Slab, boxes: [Region], cell: [Span]) -> Bool {
  slab.box < boxes.size
    and 0 <= slab.axis < cell.size
    and cell[slab.axis].covers(slab.span)
    and every spot in spots_of(cell) { slab.has(spot) == is_inside(spot, boxes[slab.box].spans) }
}

proof fn clipping(slab: Slab, boxes: [Region], cell: [Span]) {
  require is_in_cell(NearBox { box: slab.box, short_axes: 1 }, boxes, cell)

  spec box = boxes[slab.box].spans

  require is_short(box, cell, slab.axis)
  require slab.span.from == max(box[slab.axis].from, cell[slab.axis].from)
  require slab.span.to == min(box[slab.axis].to, cell[slab.axis].to)

  claim is_slab_in(slab, boxes, cell)

  count_differs_at(
    range_list(0, cell.size),
    slab.axis,
    axis => is_short(box, cell, axis),
    axis => axis != slab.axis and is_short(box, cell, axis),
  )
}

// What each kind of cell adds to the totals.

// The volume that's counted under a depth, if all that's deeper than `limit` is counted under that.
spec fn limited_layer(boxes: [Region], cell: [Span], limit: Int, depth: Int) -> Int {
  spots_of(cell).count(spot => min(depth_at(spot, boxes), limit) == depth)
}

proof fn unreached_limit(boxes: [Region], cell: [Span], limit: Int) {
  claim if limit >= boxes.size {
    every depth: Int {
      limited_layer(boxes, cell, limit, depth) == exact_layer(boxes, cell, depth)
    }
  }
}

proof fn halves_add_up(
  boxes: [Region],
  cell: [Span],
  limit: Int,
  axis: Int,
  lower: Span,
  upper: Span,
) {
  require 0 <= axis < cell.size
  require lower.from == cell[axis].from, lower.to == upper.from, upper.to == cell[axis].to

  spec low = cell.with_item_at(axis, lower)
  spec high = cell.with_item_at(axis, upper)
  claim exact_union(boxes, cell) == exact_union(boxes, low) + exact_union(boxes, high) by {
    cut_adds_up(cell, axis, lower, upper, spot => depth_at(spot, boxes) > 0)
  }

  claim every depth: Int {
    limited_layer(boxes, cell, limit, depth)
      == limited_layer(boxes, low, limit, depth) + limited_layer(boxes, high, limit, depth)
  } by {
    cut_adds_up(cell, axis, lower, upper, spot => min(depth_at(spot, boxes), limit) == depth)
  }

  claim every box in 0..boxes.size {
    exact_share(boxes, cell, box) == exact_share(boxes, low, box) + exact_share(boxes, high, box)
  } by {
    cut_adds_up(cell, axis, lower, upper, spot => is_alone_at(spot, boxes, box))
  }
}

// Up to the limit, the whole cell is as deep as its cover.
spec fn is_even(cover: Cover, boxes: [Region], cell: [Span], limit: Int) -> Bool {
  every spot in spots_of(cell) { min(depth_at(spot, boxes), limit) == min(cover.depth, limit) }
}

proof fn even_cell(cover: Cover, boxes: [Region], cell: [Span], limit: Int) {
  require limit > 0, are_in_cell([], cover, boxes, cell), is_even(cover, boxes, cell, limit)

  spec volume = exact_volume(cell)
  claim cover.depth == 0 or volume > 0
  claim exact_union(boxes, cell) == if cover.depth > 0 { volume } else { 0 }
  claim every depth: Int {
    limited_layer(boxes, cell, limit, depth)
      == if depth == min(cover.depth, limit) { volume } else { 0 }
  }

  claim every box in 0..boxes.size {
    limit == 1
      or exact_share(boxes, cell, box)
        == if cover.depth == 1 and box == cover.last_box { volume } else { 0 }
  } by {
    alone_under_cover(cover, boxes, cell, box)
  }
}

// Wherever one box covers a spot under a cover, it's the cover's box.
proof fn alone_under_cover(cover: Cover, boxes: [Region], cell: [Span], box: Int) {
  require are_in_cell([], cover, boxes, cell)

  claim every spot in spots_of(cell) {
    cover.depth == 0
      or is_alone_at(spot, boxes, box) == (depth_at(spot, boxes) == 1 and box == cover.last_box)
  } by {
    if cover.depth > 0 { factoring_out(boxes[cover.last_box].spans, cell) }
  }
}

// A cell whose partial boxes are all slabs.
spec data SlabCell {
  boxes: List<Region>,
  spans: List<Span>,
  cover: Cover,
  slabs: List<Slab>,
  limit: Int,
}

spec fn SlabCell.is_valid(self) -> Bool {
  @cover.depth < @limit
    and @boxes.size <= 1 << 48
    and @cover.depth <= @boxes.size
    and are_in_cell([], @cover, @boxes, @spans)
    and (every slab in @slabs { is_slab_in(slab, @boxes, @spans) })
    and every spot in spots_of(@spans) {
      depth_at(spot, @boxes) == @cover.depth + depth_in(@slabs, spot)
    }
}

// How many slabs a spot is counted under.
spec fn SlabCell.extra_at(self, spot: [Int]) -> Int {
  counted_depth(@slabs, spot, @limit - @cover.depth)
}

spec fn SlabCell.union_below(self, extra: Int) -> Int {
  opaque

  spots_of(@spans).count(spot => @extra_at(spot) < extra and depth_at(spot, @boxes) > 0)
}

spec fn SlabCell.layer_below(self, extra: Int, depth: Int) -> Int {
  opaque

  spots_of(@spans)
    .count(spot => @extra_at(spot) < extra and min(depth_at(spot, @boxes), @limit) == depth)
}

proof fn one_more_layer(cell: SlabCell, extra: Int) {
  require cell.is_valid(), extra >= 0

  spec volume = slab_layer(cell.slabs, cell.spans, cell.limit - cell.cover.depth, extra)
  spec counted = min(cell.cover.depth + extra, cell.limit)
  claim cell.union_below(extra + 1)
    == cell.union_below(extra) + if counted > 0 { volume } else { 0 }
  claim cell.union_below(extra + 1) <= exact_union(cell.boxes, cell.spans)
  claim every depth: Int {
    cell.layer_below(extra + 1, depth)
      == cell.layer_below(extra, depth) + if depth == counted { volume } else { 0 }
  } by {
    unfold cell.layer_below(extra + 1, depth)
    unfold cell.layer_below(extra, depth)
    cases depth == counted
  }

  claim volume == 0 or counted <= cell.boxes.size

  unfold cell.union_below(extra + 1)
  unfold cell.union_below(extra)
  prove every spot in spots_of(cell.spans) {
    cell.extra_at(spot) != extra or min(depth_at(spot, cell.boxes), cell.limit) == counted
  }
}

proof fn all_layers(cell: SlabCell, count: Int) {
  require every spot in spots_of(cell.spans) { cell.extra_at(spot) < count }

  claim cell.union_below(count) == exact_union(cell.boxes, cell.spans)

  claim every depth: Int {
    cell.layer_below(count, depth) == limited_layer(cell.boxes, cell.spans, cell.limit, depth)
  }
}

proof fn shares_among_slabs(cell: SlabCell, box: Int) {
  require cell.is_valid()

  spec share = exact_share(cell.boxes, cell.spans, box)
  claim share <= exact_union(cell.boxes, cell.spans)
  claim share
    == if cell.cover.depth == 0 {
      slab_share(cell.slabs, cell.spans, box)
    } else if cell.cover.depth == 1 and box == cell.cover.last_box {
      slab_layer(cell.slabs, cell.spans, cell.limit - 1, 0)
    } else {
      0
    }

  if cell.cover.depth == 0 {
    prove every spot in spots_of(cell.spans) {
      is_alone_at(spot, cell.boxes, box)
        == (depth_in(cell.slabs, spot) == 1 and boxes_in(cell.slabs, spot) == box)
    } by {
      only_slab(cell.slabs, spot)
    }
  } else {
    alone_under_cover(cell.cover, cell.boxes, cell.spans, box)
  }
}

proof fn only_slab(slabs: [Slab], spot: [Int]) {
  claim if depth_in(slabs, spot) == 0 { boxes_in(slabs, spot) == 0 }
  claim if depth_in(slabs, spot) == 1 {
    every slab in slabs { not slab.has(spot) or boxes_in(slabs, spot) == slab.box }
  }
}

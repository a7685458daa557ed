// Why dividing space is right. Nothing here is compiled.

part of division

// What a cell's pieces and cover stand for.

spec fn is_short(box: [Span], cell: [Span], axis: Int) -> Bool {
  0 <= axis < min(box.size, cell.size)
    and (cell[axis].from < box[axis].from or box[axis].to < cell[axis].to)
}

spec fn short_axes_of(box: [Span], cell: [Span]) -> Int {
  range_list(0, cell.size).count(axis => is_short(box, cell, axis))
}

spec fn meets(box: [Span], cell: [Span]) -> Bool {
  box.size == cell.size
    and every axis, side in cell { max(box[axis].from, side.from) < min(box[axis].to, side.to) }
}

spec fn is_in_cell(piece: Piece, boxes: [Region], cell: [Span]) -> Bool {
  piece.box < boxes.size
    and meets(boxes[piece.box].spans, cell)
    and piece.short_axes == short_axes_of(boxes[piece.box].spans, cell)
}

spec fn are_in_cell(pieces: [Piece], cover: Cover, boxes: [Region], cell: [Span]) -> Bool {
  (every piece in pieces { piece.short_axes > 0 and is_in_cell(piece, boxes, cell) })
    and cover.depth >= 0
    and (cover.depth == 0 or is_in_cell(Piece { box: cover.last_box, short_axes: 0 }, boxes, cell))
}

// A spot's depth, going by just a cell's pieces and cover.
spec fn depth_by(pieces: [Piece], cover: Cover, boxes: [Region], spot: [Int]) -> Int {
  cover.depth
    + pieces.count(piece => piece.box < boxes.size and is_inside(spot, boxes[piece.box].spans))
}

// The pieces from `first` on and the cover account for every box that covers any of the cell.
spec fn Division.is_at_cell(self, first: Int, cover: Cover) -> Bool {
  @depth_limit > 0
    and @boxes.dimensions == @cell.spans.size
    and @slabs.dimensions() == @cell.spans.size
    and @slabs.added.is_empty()
    and 0 <= first <= @pieces.size
    and cover.depth + (@pieces.size - first) <= @boxes.all.size <= 1 << 48
    and are_in_cell(@pieces[first..], cover, @boxes.all, @cell.spans)
    and every spot in spots_of(@cell.spans) {
      depth_by(@pieces[first..], cover, @boxes.all, spot) == depth_at(spot, @boxes.all)
    }
}

// Only the totals and the slabs' spare lists have changed.
spec fn Division.is_back_at(self, start: Division) -> Bool {
  identical(@boxes, start.boxes)
    and @depth_limit == start.depth_limit
    and @cell == start.cell
    and @pieces == start.pieces
    and @slabs.dimensions() == start.slabs.dimensions()
    and @slabs.added.is_empty()
}

proof fn discarding(box: [Span], cell: [Span]) {
  require box.size == cell.size

  claim meets(box, cell) or every spot in spots_of(cell) { not is_inside(spot, box) }
}

proof fn factoring_out(box: [Span], cell: [Span]) {
  require meets(box, cell), short_axes_of(box, cell) == 0

  claim every axis in 0..cell.size { not is_short(box, cell, axis) } by {
    prove range_list(0, cell.size)[axis] == axis
  }

  claim every spot in spots_of(cell) { is_inside(spot, box) }
}

proof fn keeping(pieces: [Piece], cover: Cover, boxes: [Region], cell: [Span], piece: Piece) {
  require are_in_cell(pieces, cover, boxes, cell),
    is_in_cell(piece, boxes, cell),
    cover.depth < 1 << 48

  spec after = if piece.short_axes > 0 { pieces + [piece] } else { pieces }
  spec deeper = if piece.short_axes > 0 {
    cover
  } else {
    Cover { depth: cover.depth + 1, last_box: piece.box }
  }

  claim are_in_cell(after, deeper, boxes, cell)
  claim every spot in spots_of(cell) {
    depth_by(after, deeper, boxes, spot)
      == depth_by(pieces, cover, boxes, spot) + Int(is_inside(spot, boxes[piece.box].spans))
  }

  if piece.short_axes <= 0 { factoring_out(boxes[piece.box].spans, cell) }
}

// Narrowing a cell on one axis only changes whether a box falls short on that axis.
proof fn narrowing(box: [Span], cell: [Span], axis: Int, half: Span) {
  require meets(box, cell), 0 <= axis < cell.size, cell[axis].covers(half), box[axis].overlaps(half)

  spec narrow = cell.with_item_at(axis, half)
  claim meets(box, narrow)
  claim short_axes_of(box, narrow)
    == short_axes_of(box, cell) - Int(box[axis].covers(half) and not box[axis].covers(cell[axis]))

  count_differs_at(
    range_list(0, cell.size),
    axis,
    other => is_short(box, narrow, other),
    other => is_short(box, cell, other),
  )
}

// A half has only spots of the whole, and whatever spans the whole spans it too.
proof fn narrowing_cover(
  pieces: [Piece],
  cover: Cover,
  boxes: [Region],
  cell: [Span],
  axis: Int,
  half: Span,
) {
  require are_in_cell(pieces, cover, boxes, cell),
    0 <= axis < cell.size,
    cell[axis].covers(half),
    not half.is_empty()

  spec narrow = cell.with_item_at(axis, half)
  claim are_in_cell([], cover, boxes, narrow)
  claim every spot in spots_of(narrow) { spots_of(cell).has(spot) } by {
    lists_every_spot(cell, spot)
  }

  if cover.depth > 0 {
    factoring_out(boxes[cover.last_box].spans, cell)
    prove not is_short(boxes[cover.last_box].spans, cell, axis)
    narrowing(boxes[cover.last_box].spans, cell, axis, half)
  }
}

proof fn has_a_face(box: [Span], cell: [Span]) {
  require meets(box, cell), short_axes_of(box, cell) > 0

  claim any axis, side in cell { cuts.has_face_inside(box[axis], side) }
}

// In this cell, a slab covers just the spots that its box does.
spec fn is_slab_in(slab: Slab, boxes: [Region], cell: [Span]) -> Bool {
  slab.box < boxes.size
    and 0 <= slab.axis < cell.size
    and cell[slab.axis].covers(slab.span)
    and every spot in spots_of(cell) { slab.has(spot) == is_inside(spot, boxes[slab.box].spans) }
}

proof fn clipping(slab: Slab, boxes: [Region], cell: [Span]) {
  require is_in_cell(Piece { box: slab.box, short_axes: 1 }, boxes, cell)

  spec box = boxes[slab.box].spans

  require is_short(box, cell, slab.axis)
  require slab.span.from == max(box[slab.axis].from, cell[slab.axis].from)
  require slab.span.to == min(box[slab.axis].to, cell[slab.axis].to)

  claim is_slab_in(slab, boxes, cell)

  count_differs_at(
    range_list(0, cell.size),
    slab.axis,
    axis => is_short(box, cell, axis),
    axis => axis != slab.axis and is_short(box, cell, axis),
  )
  prove every axis in 0..cell.size { axis == slab.axis or not is_short(box, cell, axis) } by {
    prove range_list(0, cell.size)[axis] == axis
  }
}

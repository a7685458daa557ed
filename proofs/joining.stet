// What follows from the definition of a patch. Nothing here is compiled.

part of joining

pub proof fn no_axes(kind: Kind, piece: [Span], spot: [Int]) {
  require piece.is_empty()

  claim kind.gives(piece, spot) == kind.has(spot)
}

// The definition, for a piece with one more axis.
pub proof fn one_more_axis(kind: Kind, piece: [Span], axis: Int, spot: [Int]) {
  require 0 <= axis < piece.size, axis < spot.size

  spec run = piece[axis]
  claim kind.gives(piece[..axis + 1], spot)
    == (run.from < run.to
      and (every at in run.from..run.to { kind.gives(piece[..axis], spot.with_item_at(axis, at)) })
      and not kind.gives(piece[..axis], spot.with_item_at(axis, run.from - 1))
      and not kind.gives(piece[..axis], spot.with_item_at(axis, run.to)))
}

// Only the later axes of the spot matter, and any spot of the kind will do as its sample.
pub proof fn same_place(a: Kind, b: Kind, piece: [Span], axes: Int, spot: [Int], other: [Int]) {
  require a.within == b.within, a.boxes == b.boxes, a.sample == b.sample or a.has(b.sample)
  require 0 <= axes <= piece.size, axes <= spot.size, spot.size == other.size
  require every axis in axes..spot.size { spot[axis] == other[axis] }
  decreases axes

  claim a.gives(piece[..axes], spot) == b.gives(piece[..axes], other)

  if axes == 0 { return }

  axis = axes - 1
  run = piece[axis]
  prove every at in run.from - 1..run.to + 1 {
    a.gives(piece[..axis], spot.with_item_at(axis, at))
      == b.gives(piece[..axis], other.with_item_at(axis, at))
  } by {
    same_place(a, b, piece, axis, spot.with_item_at(axis, at), other.with_item_at(axis, at))
  }
}

// A piece is made of smaller pieces all the way through.
pub proof fn made_of(kind: Kind, piece: [Span], axes: Int, spot: [Int], fewer: Int, other: [Int]) {
  require 0 <= fewer <= axes <= piece.size, axes <= spot.size, spot.size == other.size
  require kind.gives(piece[..axes], spot)
  require every axis in fewer..axes { piece[axis].from <= other[axis] < piece[axis].to }
  require every axis in axes..spot.size { spot[axis] == other[axis] }
  decreases axes

  claim kind.gives(piece[..fewer], other)

  if fewer == axes {
    same_place(kind, kind, piece, axes, spot, other)
  } else {
    axis = axes - 1
    one_more_axis(kind, piece, axis, spot)
    made_of(kind, piece, axis, spot.with_item_at(axis, other[axis]), fewer, other)
  }
}

// A piece has some volume, and its lowest corner is of its kind.
pub proof fn lowest_spot(kind: Kind, piece: [Span], axes: Int, spot: [Int], lowest: [Int]) {
  require 0 <= axes <= piece.size, axes <= spot.size, kind.gives(piece[..axes], spot)
  require lowest.size == spot.size
  require every axis, at in lowest {
    at == if axis < axes { piece[axis].from } else { spot[axis] }
  }

  decreases axes

  claim kind.has(lowest) and every axis in 0..axes { piece[axis].from < piece[axis].to }

  if axes == 0 {} else {
    axis = axes - 1
    lowest_spot(kind, piece, axis, spot.with_item_at(axis, piece[axis].from), lowest)
  }
}

proof fn reaches_as_far(kind: Kind, a: [Span], b: [Span], axis: Int, spot: [Int]) {
  require 0 <= axis < a.size, axis < b.size, axis < spot.size, a[..axis] == b[..axis]
  require kind.gives(a[..axis + 1], spot), kind.gives(b[..axis + 1], spot)
  require a[axis].from < b[axis].to, b[axis].from < a[axis].to

  claim a[axis].from <= b[axis].from and b[axis].to <= a[axis].to

  if b[axis].from < a[axis].from {
    made_of(kind, b, axis + 1, spot, axis, spot.with_item_at(axis, a[axis].from - 1))
  }

  if a[axis].to < b[axis].to {
    made_of(kind, b, axis + 1, spot, axis, spot.with_item_at(axis, a[axis].to))
  }
}

// Two pieces that share a spot are the same.
pub proof fn only_one_piece(kind: Kind, a: [Span], b: [Span], axes: Int, spot: [Int]) {
  require 0 <= axes <= a.size, axes <= b.size, axes <= spot.size
  require kind.gives(a[..axes], spot), kind.gives(b[..axes], spot)
  require every axis in 0..axes {
    a[axis].from <= spot[axis] < a[axis].to and b[axis].from <= spot[axis] < b[axis].to
  }

  decreases axes

  claim a[..axes] == b[..axes]

  if axes > 0 {
    axis = axes - 1
    made_of(kind, a, axes, spot, axis, spot)
    made_of(kind, b, axes, spot, axis, spot)
    only_one_piece(kind, a, b, axis, spot)
    reaches_as_far(kind, a, b, axis, spot)
    reaches_as_far(kind, b, a, axis, spot)
  }
}

// A patch is the same seen from any of its spots, and they all have the same boxes.
pub proof fn from_any_spot(patch: [Span], boxes: [Region], within: [Span], spot: [Int]) {
  require is_patch(patch, boxes, within), is_inside(spot, patch)

  claim Kind { within, boxes, sample: corner_of(patch) }.has(spot)
  claim Kind { within, boxes, sample: spot }.gives(patch, spot)

  corner = corner_of(patch)
  kind = Kind { within, boxes, sample: corner }
  made_of(kind, patch, patch.size, corner, 0, spot)
  same_place(kind, Kind { within, boxes, sample: spot }, patch, patch.size, corner, spot)
}

pub proof fn has_its_corner(patch: [Span], boxes: [Region], within: [Span]) {
  require is_patch(patch, boxes, within)

  claim is_inside(corner_of(patch), patch)

  corner = corner_of(patch)
  lowest_spot(Kind { within, boxes, sample: corner }, patch, patch.size, corner, corner)
}

pub proof fn only_one_patch(a: [Span], b: [Span], boxes: [Region], within: [Span], spot: [Int]) {
  require is_patch(a, boxes, within), is_inside(spot, a)
  require is_patch(b, boxes, within), is_inside(spot, b)

  claim a == b

  from_any_spot(a, boxes, within, spot)
  from_any_spot(b, boxes, within, spot)
  only_one_piece(Kind { within, boxes, sample: spot }, a, b, a.size, spot)
}

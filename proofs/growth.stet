// Why a patch grows to the right bounds. Nothing here is compiled.

part of growth

// `home` is the part of the region that's in all of the sample's boxes.
spec fn is_home(home: [Span], kind: Kind) -> Bool {
  is_inside(kind.sample, home)
    and home.size <= 1 << 48
    and home.size == kind.within.size
    and every spot: List<Int> {
      is_inside(spot, home)
        == (is_inside(spot, kind.within) and every box in kind.boxes {
          is_inside(spot, box.spans) or not is_inside(kind.sample, box.spans)
        })
    }
}

// On the first axes, the frame has a margin at each end of the piece, unless home ends there.
spec fn is_framed(piece: [Span], axes: Int, frame: [Span], home: [Span]) -> Bool {
  0 <= axes <= piece.size == frame.size and is_part_of(frame, home) and every axis in 0..axes {
    home[axis].from <= piece[axis].from < piece[axis].to <= home[axis].to
      and frame[axis].from == max(piece[axis].from - 1, home[axis].from)
      and frame[axis].to == min(piece[axis].to + 1, home[axis].to)
  }
}

// On the later axes, they're both the same one spot.
spec fn is_thin(piece: [Span], axes: Int, frame: [Span]) -> Bool {
  piece.size == frame.size and every axis, span in piece {
    axis < axes or (span == frame[axis] and span.to == span.from + 1)
  }
}

// On the later axes, they have the same bounds.
spec fn is_flush(piece: [Span], axes: Int, frame: [Span]) -> Bool {
  piece.size == frame.size
    and every axis, span in piece { axis < axes or (span == frame[axis] and span.from < span.to) }
}

spec fn is_piece_throughout(kind: Kind, piece: [Span], axes: Int) -> Bool {
  0 <= axes <= piece.size and every spot: List<Int> {
    if is_inside(spot, piece) { kind.gives(piece[..axes], spot) }
  }
}

spec fn is_moved(spans: [Span], start: [Span], axis: Int) -> Bool {
  spans.size == start.size and every other, span in spans { other == axis or span == start[other] }
}

spec fn are_others(others: [Region], corner: [Int], frame: [Span], boxes: [Region]) -> Bool {
  (every other in others {
    other.spans.size == frame.size and boxes.has(other) and not is_inside(corner, other.spans)
  })
    and every box in boxes {
      others.has(box) or is_inside(corner, box.spans) or not meets(box.spans, frame)
    }
}

spec fn are_misfits(
  misfits: [Region],
  kind: Kind,
  piece: [Span],
  axes: Int,
  frame: [Span],
) -> Bool {
  0 <= axes <= piece.size
    and (every misfit in misfits { misfit.spans.size == frame.size })
    and every spot: List<Int> {
      if is_inside(spot, frame) { kind.gives(piece[..axes], spot) != is_covered(spot, misfits) }
    }
}

spec fn is_covered_along(spot: [Int], axis: Int, span: Span, regions: [Region]) -> Bool {
  0 <= axis < spot.size
    and any at in span.from..span.to { is_covered(spot.with_item_at(axis, at), regions) }
}

// Whether there's a margin, and no misfit in it beside this spot.
spec fn is_open(spot: [Int], axis: Int, margin: Span, misfits: [Region]) -> Bool {
  0 <= axis < spot.size
    and margin.from < margin.to
    and not is_covered(spot.with_item_at(axis, margin.from), misfits)
}

// One more axis gives the span if there's no misfit in it, and there's one in each margin.
spec fn is_next_misfit(spot: [Int], axis: Int, span: Span, side: Span, misfits: [Region]) -> Bool {
  side.from <= span.from
    and span.to <= side.to
    and (is_covered_along(spot, axis, span, misfits)
      or is_open(spot, axis, Span { from: side.from, to: span.from }, misfits)
      or is_open(spot, axis, Span { from: span.to, to: side.to }, misfits))
}

proof fn run_is_a_piece(kind: Kind, piece: Region, axis: Int) {
  spec spans = piece.spans

  require starts_a_patch(kind), 0 <= axis < spans.size == kind.sample.size
  require every other, span in spans { span.from == kind.sample[other] }
  require spans[axis].from < spans[axis].to
  require every at in spans[axis].from..spans[axis].to {
    kind.gives(spans[..axis], kind.sample.with_item_at(axis, at))
  }

  require not kind.gives(spans[..axis], kind.sample.with_item_at(axis, spans[axis].to))

  claim kind.gives(spans[..axis + 1], kind.sample)

  prove kind.sample.with_item_at(axis, spans[axis].from) == kind.sample
}

// There's no piece beyond home.
proof fn stays_home(kind: Kind, home: [Span], piece: [Span], axes: Int, spot: [Int]) {
  require is_home(home, kind), 0 <= axes < piece.size, piece.size == home.size == spot.size

  claim if kind.gives(piece[..axes], spot) { home[axes].from <= spot[axes] < home[axes].to }

  if kind.gives(piece[..axes], spot) {
    lowest =
      range_list(0, spot.size).map(axis => if axis < axes { piece[axis].from } else { spot[axis] })
    lowest_spot(kind, piece, axes, spot, lowest)
  }
}

// If no box has a face on `axis` inside the frame, a move along that axis changes no piece.
proof fn steady(
  kind: Kind,
  home: [Span],
  piece: [Span],
  axis: Int,
  frame: [Span],
  axes: Int,
  spot: [Int],
  moved: [Int],
) {
  require is_home(home, kind), is_framed(piece, axis, frame, home), 0 <= axes <= axis < piece.size
  require every box in kind.boxes { spans_or_misses(box.spans, frame, axis) }
  require is_inside(spot, frame), is_inside(moved, frame)
  require every other in 0..spot.size { other == axis or spot[other] == moved[other] }
  decreases axes

  claim kind.gives(piece[..axes], spot) == kind.gives(piece[..axes], moved)

  if axes == 0 {
    prove every box in kind.boxes { is_inside(spot, box.spans) == is_inside(moved, box.spans) }

    return
  }

  last = axes - 1
  prove every at in piece[last].from - 1..piece[last].to + 1 {
    kind.gives(piece[..last], spot.with_item_at(last, at))
      == kind.gives(piece[..last], moved.with_item_at(last, at))
  } by {
    if home[last].from <= at < home[last].to {
      steady(
        kind,
        home,
        piece,
        axis,
        frame,
        last,
        spot.with_item_at(last, at),
        moved.with_item_at(last, at),
      )
    } else {
      stays_home(kind, home, piece, last, spot.with_item_at(last, at))
    }
  }
}

proof fn steady_run(kind: Kind, home: [Span], piece: [Span], axis: Int, frame: [Span], from: Int) {
  require is_home(home, kind), is_framed(piece, axis, frame, home), axis < piece.size
  require every box in kind.boxes { spans_or_misses(box.spans, frame, axis) }
  require is_inside(kind.sample.with_item_at(axis, from), frame)
  require kind.gives(piece[..axis], kind.sample.with_item_at(axis, from))

  claim every at in from..frame[axis].to {
    kind.gives(piece[..axis], kind.sample.with_item_at(axis, at))
  } by {
    steady(
      kind,
      home,
      piece,
      axis,
      frame,
      axis,
      kind.sample.with_item_at(axis, from),
      kind.sample.with_item_at(axis, at),
    )
  }
}

proof fn alike_in_frame(kind: Kind, home: [Span], frame: [Span], others: [Region]) {
  require is_home(home, kind),
    is_part_of(frame, home),
    are_others(others, kind.sample, frame, kind.boxes)

  claim every spot: List<Int> {
    if is_inside(spot, frame) { kind.gives([], spot) != is_covered(spot, others) }
  }
}

// A piece that's only drawn out along `axis` has just one place for each spot of that step.
proof fn along_the_step(kind: Kind, piece: [Span], axis: Int) {
  require 0 <= axis < piece.size == kind.sample.size
  require every other, span in piece {
    other == axis
      or (kind.sample[other] == span.from < span.to and (other < axis or span.to == span.from + 1))
  }

  spec step = piece[axis]
  claim if is_piece_throughout(kind, piece, axis) {
    every at in step.from..step.to {
      kind.gives(piece[..axis], kind.sample.with_item_at(axis, at))
    }
  }

  claim if step.to == step.from + 1
      and kind.gives(piece[..axis], kind.sample.with_item_at(axis, step.from)) {
    is_piece_throughout(kind, piece, axis)
  }

  prove every at in step.from..step.to { is_inside(kind.sample.with_item_at(axis, at), piece) }
  prove every spot: List<Int> {
    if is_inside(spot, piece) and step.to == step.from + 1 {
      kind.gives(piece[..axis], spot)
        == kind.gives(piece[..axis], kind.sample.with_item_at(axis, step.from))
    }
  } by {
    same_place(kind, kind, piece, axis, spot, kind.sample.with_item_at(axis, step.from))
  }
}

proof fn no_misfit_inside(
  kind: Kind,
  home: [Span],
  piece: [Span],
  axes: Int,
  frame: [Span],
  misfits: [Region],
) {
  require is_framed(piece, axes, frame, home), is_flush(piece, axes, frame)
  require are_misfits(misfits, kind, piece, 0, frame)

  claim every spot: List<Int> {
    if is_inside(spot, piece) and is_piece_throughout(kind, piece, axes) {
      not is_covered(spot, misfits)
    }
  } by {
    made_of(kind, piece, axes, spot, 0, spot)
  }
}

proof fn no_misfit_left(
  kind: Kind,
  home: [Span],
  piece: [Span],
  axes: Int,
  frame: [Span],
  misfits: [Region],
) {
  require is_framed(piece, axes, frame, home), is_flush(piece, axes, frame)
  require are_misfits(misfits, kind, piece, axes, frame)

  claim every spot: List<Int> {
    if is_inside(spot, piece) { kind.gives(piece[..axes], spot) != is_covered(spot, misfits) }
  }
}

// It isn't a piece if a run goes on into a margin.
proof fn goes_on(
  kind: Kind,
  home: [Span],
  piece: [Span],
  axes: Int,
  frame: [Span],
  axis: Int,
  spot: [Int],
) {
  require is_framed(piece, axes, frame, home), is_flush(piece, axes, frame), 0 <= axis < axes
  require spot.size == piece.size
  require every other, span in piece { other == axis or span.from <= spot[other] < span.to }
  require spot[axis] == piece[axis].from - 1 or spot[axis] == piece[axis].to
  require kind.gives(piece[..axis], spot)

  claim not is_piece_throughout(kind, piece, axes)

  inside = spot.with_item_at(axis, piece[axis].from)
  if kind.gives(piece[..axes], inside) {
    made_of(kind, piece, axes, inside, axis + 1, spot)
    one_more_axis(kind, piece, axis, spot)
  }
}

proof fn next_misfits(
  kind: Kind,
  home: [Span],
  piece: [Span],
  axes: Int,
  frame: [Span],
  axis: Int,
  before: [Region],
  after: [Region],
) {
  require is_home(home, kind), is_framed(piece, axes, frame, home), 0 <= axis < axes
  require are_misfits(before, kind, piece, axis, frame)
  require every misfit in after { misfit.spans.size == frame.size }
  require every spot: List<Int> {
    if is_inside(spot, frame) {
      is_covered(spot, after) == is_next_misfit(spot, axis, piece[axis], frame[axis], before)
    }
  }

  claim are_misfits(after, kind, piece, axis + 1, frame)

  prove every spot: List<Int> {
    if is_inside(spot, frame) {
      kind.gives(piece[..axis + 1], spot) != is_covered(spot, after)
    }
  } by {
    next_misfit(kind, home, piece, axes, frame, axis, before, spot)
  }
}

proof fn next_misfit(
  kind: Kind,
  home: [Span],
  piece: [Span],
  axes: Int,
  frame: [Span],
  axis: Int,
  before: [Region],
  spot: [Int],
) {
  require is_home(home, kind), is_framed(piece, axes, frame, home), 0 <= axis < axes
  require are_misfits(before, kind, piece, axis, frame), is_inside(spot, frame)

  claim kind.gives(piece[..axis + 1], spot)
    != is_next_misfit(spot, axis, piece[axis], frame[axis], before)

  stays_home(kind, home, piece, axis, spot.with_item_at(axis, piece[axis].from - 1))
  prove every at in frame[axis].from..frame[axis].to {
    kind.gives(piece[..axis], spot.with_item_at(axis, at))
      != is_covered(spot.with_item_at(axis, at), before)
  }
}

proof fn stretching(regions: [Region], axis: Int, span: Span, side: Span, parts: [Region]) {
  require every region in regions { 0 <= axis < region.spans.size }
  require every part in parts {
    any region in regions {
      region.spans[axis].overlaps(span) and part.spans == region.spans.with_item_at(axis, side)
    }
  }

  require every region in regions {
    not region.spans[axis].overlaps(span)
      or any part in parts { part.spans == region.spans.with_item_at(axis, side) }
  }

  claim every spot: List<Int> {
    if 0 <= axis < spot.size and side.has(spot[axis]) {
      is_covered(spot, parts) == is_covered_along(spot, axis, span, regions)
    }
  } by {
    prove every region in regions {
      (region.spans[axis].overlaps(span) and is_inside(spot, region.spans.with_item_at(axis, side)))
        == any at in span.from..span.to { is_inside(spot.with_item_at(axis, at), region.spans) }
    } by {
      stretching_one(region.spans, axis, span, side, spot)
    }
  }
}

proof fn stretching_one(region: [Span], axis: Int, span: Span, side: Span, spot: [Int]) {
  require 0 <= axis < region.size, axis < spot.size, side.from <= spot[axis] < side.to

  spec is_in_part = region[axis].overlaps(span) and is_inside(spot, region.with_item_at(axis, side))
  claim is_in_part
    == any at in span.from..span.to { is_inside(spot.with_item_at(axis, at), region) }

  if is_in_part {
    is_somewhere(region, axis, span, spot, max(span.from, region[axis].from))
  }
}

proof fn is_somewhere(region: [Span], axis: Int, span: Span, spot: [Int], place: Int) {
  require 0 <= axis < spot.size, span.from <= place < span.to
  require is_inside(spot.with_item_at(axis, place), region)

  claim any at in span.from..span.to { is_inside(spot.with_item_at(axis, at), region) }
}

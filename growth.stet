// Grows one patch from its lowest corner, without working out any other patch.
//
// A piece is what joining along the first few axes gives, so it's one spot thick on the later ones.
// It grows along the next axis for as long as the very same piece is found there. That depends only
// on its frame: the piece, and the spots next to it on the axes that have been joined.

part proofs/growth

import ./box_tree { BoxTree, spans_or_misses }
import ./gaps { is_covered }
import ./joining {
  Kind, corner_of, is_patch, lowest_spot, made_of, no_axes, one_more_axis, same_place,
}
import ./region { Region, Span, is_inside }
import ./spots { is_part_of, meets }

// No piece that has the sample goes on below it.
pub spec fn starts_a_patch(kind: Kind) -> Bool {
  opaque

  every piece: List<Span> {
    axis = piece.size
    not (axis < kind.sample.size
      and corner_of(piece) == kind.sample[..axis]
      and kind.gives(piece, kind.sample)
      and kind.gives(piece, kind.sample.with_item_at(axis, kind.sample[axis] - 1)))
  }
}

pub fn grow(corner: [Int], tree: BoxTree, within: Region) -> Region {
  spec kind = Kind { within: within.spans, boxes: tree.boxes, sample: corner }
  proved require within.spans.size == tree.dimensions(), is_inside(corner, within.spans)
  proved require starts_a_patch(kind)

  claim corner_of(result.spans) == corner and is_patch(result.spans, tree.boxes, within.spans)
  claim never panics except ["deep recursion"]
  claim terminates

  var piece = Region { spans: corner.map(at => Span { from: at, to: at + 1 }) }
  var frame = copy piece
  home = home_of(piece, tree, within)
  for axis, side in home.spans {
    // After each pass, the piece is what joining along the axes so far gives.
    invariant kind.gives(piece.spans[..axis], corner)
      and is_framed(piece.spans, axis, frame.spans, home.spans)
      and is_thin(piece.spans, axis, frame.spans)

    run = Span {
      from: corner[axis],
      to: end_of_run(corner, copy piece, axis, copy frame, home, tree, proof_only(kind)),
    }

    piece.spans[axis] = run
    frame.spans[axis] = with_margins(run, side)
    proof run_is_a_piece(kind, piece, axis)
  }

  piece
}

// Returns the part of the region that's in all of a spot's boxes. Another spot has the same boxes
// if it's there, and in no other box.
fn home_of(spot: Region, tree: BoxTree, within: Region) -> Region {
  spec corner = corner_of(spot.spans)
  proved require within.spans.size == tree.dimensions(), is_inside(corner, within.spans)
  proved require every span in spot.spans { span.to == span.from + 1 }

  claim is_home(result.spans, Kind { within: within.spans, boxes: tree.boxes, sample: corner })

  covering = tree.overlapping(spot)
  prove every box in tree.boxes { meets(box.spans, spot.spans) == is_inside(corner, box.spans) }
  var home = copy within
  for at, index in covering {
    invariant is_inside(corner, home.spans)
    invariant every other: List<Int> {
      is_inside(other, home.spans)
        == (is_inside(other, within.spans)
          and every box in covering[..at] { is_inside(other, tree.boxes[box].spans) })
    }

    home = home.clipped_to(tree.boxes[index])
  }

  home
}

// Adds a spot at each end of the span, where the side has room for one.
fn with_margins(span: Span, side: Span) -> Span {
  Span { from: span.from - Int(side.from < span.from), to: span.to + Int(span.to < side.to) }
}

// In trials, doubling took up to twice as long beside a deep pile.
const stride_growth = 8

// Slides a piece along the next axis, and returns the first place where it isn't one.
//
// Each step looks at all the boxes in its frame, and there may be a deep pile of them. So the steps
// get longer until one goes too far, and then home in on the end by halves.
fn end_of_run(
  corner: [Int],
  take piece: Region,
  axis: Int,
  take frame: Region,
  home: Region,
  tree: BoxTree,
  kind: ProofOnly<Kind>,
) -> Int {
  spec start = (old piece).spans
  proved require kind.boxes == tree.boxes, kind.sample == corner, is_home(home.spans, kind)
  proved require 0 <= axis < home.spans.size == tree.dimensions()
  proved require is_framed(piece.spans, axis, frame.spans, home.spans)
  proved require is_thin(piece.spans, axis, frame.spans)
  proved require every other, span in piece.spans { span.from == corner[other] }
  proved require kind.gives(piece.spans[..axis], corner)

  claim corner[axis] < result <= home.spans[axis].to
  claim every at in corner[axis]..result {
    kind.gives(start[..axis], corner.with_item_at(axis, at))
  }

  claim not kind.gives(start[..axis], corner.with_item_at(axis, result))

  spec start_frame = frame.spans
  last = home.spans[axis].to
  var end = corner[axis] + 1, stride: i128 = 1, too_far: Int? = none
  loop {
    invariant corner[axis] < end <= last and 0 < stride <= stride_growth << 64
    invariant is_moved(piece.spans, start, axis) and is_moved(frame.spans, start_frame, axis)

    // The same piece is there all the way to `end`.
    invariant every at in corner[axis]..end {
      kind.gives(start[..axis], corner.with_item_at(axis, at))
    }

    invariant if too_far is some(to) { corner[axis] < to <= last }
    decreases (last - end, (too_far else last + 1) - corner[axis])

    // Nothing changes until the next face.
    frame.spans[axis] = Span { from: end - 1, to: last }
    tree.stop_at_first_face(edit frame, axis)
    proof steady_run(kind, home.spans, start, axis, frame.spans, end - 1)
    end = frame.spans[axis].to
    if end == last {
      proof stays_home(kind, home.spans, start, axis, corner.with_item_at(axis, end))
      return end
    }

    if too_far is some(to) { stride = max((i128(to) - end) / 2, 1) }
    piece.spans[axis] = Span { from: end, to: Int(min(end + stride, last)) }

    // A box in the piece's way ends the run, so the boxes beyond it needn't be looked at.
    if stride > 1 { tree.stop_at_first_face(edit piece, axis) }

    step = piece.spans[axis]
    frame.spans[axis] = step
    others = other_boxes(corner, frame, tree)
    proof alike_in_frame(kind, home.spans, frame.spans, others)
    proof along_the_step(kind, piece.spans, axis)
    if is_piece(piece, axis, frame, others, proof_only(home), kind) {
      end = step.to
      stride = stride_growth * (i128(step.to) - step.from)
    } else if step.to > end + 1 {
      too_far = step.to
    } else {
      return end
    }
  }
}

// Returns the boxes in the frame that the corner isn't in.
fn other_boxes(corner: [Int], frame: Region, tree: BoxTree) -> List<Region> {
  proved require corner.size == frame.spans.size == tree.dimensions()

  claim are_others(result, corner, frame.spans, tree.boxes)

  near = tree.overlapping(frame).filter(index => not tree.boxes[index].has(corner))
  others = near.map(index => copy tree.boxes[index])
  prove every index, box in tree.boxes {
    if meets(box.spans, frame.spans) and not is_inside(corner, box.spans) {
      near.has(index) and others.has(box)
    }
  }

  others
}

// Whether joining along the first `axes` axes gives this very piece, at each place that it has on
// the later ones.
fn is_piece(
  piece: Region,
  axes: Int,
  frame: Region,
  take others: List<Region>,
  home: ProofOnly<Region>,
  kind: ProofOnly<Kind>,
) -> Bool {
  proved require is_home(home.spans, kind), is_framed(piece.spans, axes, frame.spans, home.spans)
  proved require is_flush(piece.spans, axes, frame.spans)
  proved require are_misfits(others, kind, piece.spans, 0, frame.spans)

  claim result == is_piece_throughout(kind, piece.spans, axes)

  // These cover the places where the axes so far don't give the piece's bounds.
  var misfits = others
  proof no_misfit_inside(kind, home.spans, piece.spans, axes, frame.spans, misfits)
  if misfits.any(misfit => misfit.overlaps(piece)) { return false }

  for axis in 0..axes {
    invariant are_misfits(misfits, kind, piece.spans, axis, frame.spans)

    before: List<read Region> = misfits.map(misfit => misfit)
    (span, side) = (piece.spans[axis], frame.spans[axis])

    // One gap beside the piece itself settles it, and there may be far too many to list.
    for margin in margins(span, side) {
      if gaps.search(before, (copy piece).with_span(axis, margin)) is some(spot) {
        proof goes_on(kind, home.spans, piece.spans, axes, frame.spans, axis, spot)
        return false
      }
    }

    after = misfits_after(before, axis, span, frame)
    proof next_misfits(kind, home.spans, piece.spans, axes, frame.spans, axis, before, after)
    misfits = after
  }

  proof no_misfit_left(kind, home.spans, piece.spans, axes, frame.spans, misfits)
  not misfits.any(misfit => misfit.overlaps(piece))
}

// The parts of the side below and above the span, either of which may be empty.
fn margins(span: Span, side: Span) -> [Span; 2] {
  [Span { from: side.from, to: span.from }, Span { from: span.to, to: side.to }]
}

// Joining along one more axis gives `span` where there's no misfit in it, and one in each margin.
fn misfits_after(misfits: [read Region], axis: Int, span: Span, frame: Region) -> List<Region> {
  proved require 0 <= axis < frame.spans.size
  proved require 0 <= span.from - frame.spans[axis].from <= 1,
    0 <= frame.spans[axis].to - span.to <= 1
  proved require every misfit in misfits { misfit.spans.size == frame.spans.size }

  claim every part in result { part.spans.size == frame.spans.size }
  claim every spot: List<Int> {
    if is_inside(spot, frame.spans) {
      is_covered(spot, result) == is_next_misfit(spot, axis, span, frame.spans[axis], misfits)
    }
  }

  ends = margins(span, frame.spans[axis])
  inside = stretched(misfits, axis, span, frame.spans[axis])
  below = stretched_gaps(misfits, axis, ends[0], frame)
  above = stretched_gaps(misfits, axis, ends[1], frame)
  prove every spot: List<Int> {
    is_covered(spot, inside + below + above)
      == (is_covered(spot, inside) or is_covered(spot, below) or is_covered(spot, above))
  }

  inside + below + above
}

// Stretches each region that overlaps `span` on an axis along all of `side`, and drops the others.
fn stretched(regions: [read Region], axis: Int, span: Span, side: Span) -> List<Region> {
  proved require every region in regions { 0 <= axis < region.spans.size }

  claim every part in result {
    any region in regions { part.spans.size == region.spans.size }
  }

  claim every spot: List<Int> {
    if 0 <= axis < spot.size and side.has(spot[axis]) {
      is_covered(spot, result) == is_covered_along(spot, axis, span, regions)
    }
  }

  parts = regions
    .filter(region => region.spans[axis].overlaps(span))
    .map(region => region.with_span(axis, side))
  proof stretching(regions, axis, span, side, parts)
  parts
}

// Stretches the gaps in one margin of the frame across all of it.
fn stretched_gaps(misfits: [read Region], axis: Int, margin: Span, frame: Region) -> List<Region> {
  proved require 0 <= axis < frame.spans.size, margin.to <= margin.from + 1
  proved require every misfit in misfits { misfit.spans.size == frame.spans.size }

  claim every part in result { part.spans.size == frame.spans.size }
  claim every spot: List<Int> {
    if is_inside(spot, frame.spans) {
      is_covered(spot, result) == is_open(spot, axis, margin, misfits)
    }
  }

  open = gaps.list_all(misfits, frame.with_span(axis, margin))

  stretched(open.map(part => part), axis, margin, frame.spans[axis])
}

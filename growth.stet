// Grows one patch from its lowest corner, without working out any other patch.
//
// A piece is what joining along the first few axes gives, so it's one spot thick on the later ones.
// It grows along the next axis for as long as the very same piece is found there.

import ./box_tree { BoxTree }
import ./gaps
import ./region { Region, Span }

// `corner` has to be the lowest corner of a patch.
pub fn grow(corner: [Int], tree: BoxTree, within: Region) -> Region {
  var piece = Region { spans: corner.map(at => Span { from: at, to: at + 1 }) }

  // A spot has the same boxes as the corner if it's in `home` and in no other box.
  var home = copy within
  for index in tree.overlapping(piece) { home = home.clipped_to(tree.boxes[index]) }

  // What makes a piece is what's in it, and what's next to it on the axes that have been joined.
  var frame = copy piece
  for axis, side in home.spans {
    var end = corner[axis]
    loop {
      // Nothing changes until the next face.
      frame.spans[axis] = Span { from: end, to: side.to }
      tree.stop_at_first_face(edit frame, axis)
      end = frame.spans[axis].to
      if end == side.to { break }

      piece.spans[axis] = Span { from: end, to: end + 1 }
      frame.spans[axis] = piece.spans[axis]
      near: List<read Region> = tree.overlapping(frame).map(index => tree.boxes[index])
      if not is_piece(piece, axis, frame, near.filter(box => not box.has(corner))) { break }
    }

    piece.spans[axis] = Span { from: corner[axis], to: end }
    frame.spans[axis] = with_margin(piece.spans[axis], side)
  }

  piece
}

// Adds a spot at each end of the span, where the side has room for one.
fn with_margin(span: Span, side: Span) -> Span {
  Span { from: span.from - Int(side.from < span.from), to: span.to + Int(span.to < side.to) }
}

// Whether joining along the first `axes` axes gives this very piece. `others` are the boxes in its
// frame that it mustn't have.
fn is_piece(piece: Region, axes: Int, frame: Region, others: [read Region]) -> Bool {
  if others.any(box => box.overlaps(piece)) { return false }

  // These cover the places where the axes so far don't give the piece's bounds. Joining along one
  // more axis gives its span wherever there's no misfit in that span, and there's one just beyond
  // each of its ends. Beyond the frame, everything is a misfit.
  var misfits = others.map(box => copy box)
  for axis in 0..axes {
    (span, side) = (piece.spans[axis], frame.spans[axis])
    before: List<read Region> = misfits.map(misfit => misfit)
    var after = misfits.filter(misfit => misfit.spans[axis].overlaps(span))
    for margin in [Span { from: side.from, to: span.from }, Span { from: span.to, to: side.to }] {
      // One gap beside the piece itself settles it, and there may be far too many to list.
      if gaps.search(before, (copy piece).with_span(axis, margin)) is not none { return false }

      after.append(gaps.list_all(before, (copy frame).with_span(axis, margin)))
    }

    for edit misfit in after { misfit.spans[axis] = side }

    misfits = after
  }

  misfits.is_empty()
}

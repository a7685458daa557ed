// Measures boxes by dividing space. Each cell keeps only the boxes that cover a part of it. One
// that misses the cell is discarded, and one that spans it is factored out.

import sorted
import ./region { Overflow, Region, Span }

// A box that covers a part of the current cell, and the number of axes on which it falls short of
// spanning that cell.
type Piece { box: Int, short_axes: Int }

type Cut { axis: Int, at: Int }

type Division {
  // The spans of every box, one box after another.
  spans: List<Span>,
  cell: Region,
  // A stack, with the pieces of each cell above those of the cell that it was cut from.
  pieces: List<Piece> = [],
  // Scratch space for choosing a cut.
  faces: List<Int> = [],
  union: Int = 0,
}

// Returns the volume of the part of `within` that the boxes cover.
pub fn union_volume(boxes: [Region], within: Region) -> Int fails Overflow {
  var division = Division { spans: boxes.flat_map(box => box.spans), cell: within }
  var depth = 0
  for box, bounds in boxes {
    if not bounds.overlaps(within) { continue }

    var short_axes = 0
    for axis, span in bounds.spans { short_axes += Int(not span.covers(within.spans[axis])) }
    if short_axes == 0 { depth += 1 } else { division.pieces.push(Piece { box, short_axes }) }
  }

  division.visit(0, depth, 0)
  division.union
}

fn Division.span(self, piece: Piece, axis: Int) -> Span {
  @spans[piece.box * @cell.dimensions() + axis]
}

// Measures the current cell, whose pieces start at `first` and which `depth` other boxes span. If
// it has to be cut, it's the turn of `axis`.
fn Division.visit(edit self, first: Int, depth: Int, axis: Int) fails Overflow {
  if depth > 0 {
    @union = @union.checked_add(@cell.volume()) else fail Overflow {}
    return
  }

  if @pieces.size == first { return }

  cut = @choose_cut(first, axis)
  whole = @cell.spans[cut.axis]
  @visit_half(first, depth, cut.axis, Span { from: whole.from, to: cut.at })
  @visit_half(first, depth, cut.axis, Span { from: cut.at, to: whole.to })
}

// Narrows the current cell to `half` on one axis, measures that, and puts the cell back.
fn Division.visit_half(edit self, first: Int, depth: Int, axis: Int, half: Span) fails Overflow {
  whole = replace(edit @cell.spans[axis], half)
  end = @pieces.size
  var half_depth = depth
  for at in first..end {
    piece = @pieces[at]
    span = @span(piece, axis)
    if not span.overlaps(half) { continue }

    short_axes = piece.short_axes - Int(span.covers(half) and not span.covers(whole))
    if short_axes == 0 { half_depth += 1 } else { @pieces.push(Piece { ..piece, short_axes }) }
  }

  @visit(end, half_depth, (axis + 1) % @cell.dimensions())
  @pieces.truncate(end)
  @cell.spans[axis] = whole
}

// Cuts at the median face, on the first axis from `start` that has any inside the cell. Each cut
// halves the faces on its axis, so the recursion is only about log2(boxes) deep for each axis.
fn Division.choose_cut(edit self, first: Int, start: Int) -> Cut {
  for turn in 0..@cell.dimensions() {
    axis = (start + turn) % @cell.dimensions()
    side = @cell.spans[axis]
    @faces.clear()
    for at in first..@pieces.size {
      span = @span(@pieces[at], axis)
      if span.from > side.from { @faces.push(span.from) }
      if span.to < side.to { @faces.push(span.to) }
    }

    if not @faces.is_empty() { return Cut { axis, at: median(edit @faces) } }
  }

  panic("a piece that doesn't span its cell has a face inside it")
}

fn median(edit values: [Int]) -> Int {
  middle = values.size / 2
  sorted.select_nth(edit values, middle, (a, b) => a < b)
  values[middle]
}

// Measures boxes by dividing space. Each cell keeps only the boxes that cover a part of it. One
// that misses the cell is discarded, and one that spans it is factored out.

import ./cuts
import ./region { Overflow, Region, Span }
import ./slabs { Amount, Slabs }

// A box that covers a part of the current cell, and the number of axes on which it falls short of
// spanning that cell.
type Piece { box: Int, short_axes: Int }

fn Piece.is_slab(self) -> Bool { @short_axes == 1 }

// The boxes that span a cell: how many there are, and which one it is if there's only one.
type Cover { depth: Int = 0, last_box: Int = 0 }

pub data Totals {
  union: Int,
  // Item i is the volume that exactly i + 1 boxes cover. The item for the depth limit also has all
  // that's deeper.
  by_depth: List<Int>,
  // The volume that each box covers alone. It takes a depth limit of 2 or more to tell.
  sole: List<Int>,
}

type Division {
  // The spans of every box, one box after another.
  spans: List<Span>,
  depth_limit: Int,
  cell: Region,
  totals: Totals,
  // A stack, with the pieces of each cell above those of the cell that it was cut from.
  pieces: List<Piece> = [],
  slabs: Slabs,
}

// Measures what the boxes cover of `within`. A cell that `depth_limit` boxes span isn't divided any
// further, which saves most of the work if the boxes overlap a lot.
pub fn measure(boxes: [read Region], within: Region, depth_limit: Int) -> Totals fails Overflow {
  require depth_limit > 0

  var division = Division {
    spans: boxes.flat_map(box => box.spans),
    depth_limit,
    cell: within,
    slabs: Slabs(within.dimensions()),
    totals: Totals { union: 0, by_depth: [], sole: List.filled(boxes.size, 0) },
  }

  var cover = Cover {}
  for box, bounds in boxes {
    if not bounds.overlaps(within) { continue }

    var short_axes = 0
    for axis, span in bounds.spans { short_axes += Int(not span.covers(within.spans[axis])) }
    division.keep(Piece { box, short_axes }, edit cover)
  }

  division.visit(0, cover, 0)
  division.totals
}

// Adds a box that overlaps the current cell to its pieces, or to its cover if it spans the cell.
fn Division.keep(edit self, piece: Piece, edit cover: Cover) {
  if piece.short_axes > 0 {
    @pieces.push(piece)
  } else {
    cover = Cover { depth: cover.depth + 1, last_box: piece.box }
  }
}

// Counts some volume that `depth` boxes cover. No other total can be more than the union, so only
// that needs a check, as long as it's added to first.
fn Division.count(edit self, depth: Int, volume: Int) fails Overflow {
  @totals.union = @totals.union.checked_add(volume) else fail Overflow {}
  counted_depth = min(depth, @depth_limit)
  @totals.by_depth.grow_to(counted_depth, 0)
  @totals.by_depth[counted_depth - 1] += volume
}

fn Division.span(self, piece: Piece, axis: Int) -> Span {
  @spans[piece.box * @cell.dimensions() + axis]
}

// Measures the current cell, whose pieces start at `first`. If it has to be cut, it's the turn of
// axis `start`.
// allow(may-not-terminate): each cut is strictly inside the cell, and halves an axis's faces.
fn Division.visit(edit self, first: Int, cover: Cover, start: Int) fails Overflow {
  if @pieces.size == first or cover.depth >= @depth_limit { return @count_whole_cell(cover) }

  if @pieces[first..].all(piece => piece.is_slab()) { return @count_slabs(first, cover) }

  // A cut along a slab only pays if it may leave a cell at the depth limit.
  cuts_slabs = cover.depth + (@pieces.size - first) >= @depth_limit
  cut = cuts.at_median(@pieces[first..], @cell, start, (piece, axis) => {
    if cuts_slabs or not piece.is_slab() { @span(piece, axis) } else { none }
  })

  whole = @cell.spans[cut.axis]
  @visit_half(first, cover, cut.axis, Span { from: whole.from, to: cut.at })
  @visit_half(first, cover, cut.axis, Span { from: cut.at, to: whole.to })
}

fn Division.count_whole_cell(edit self, cover: Cover) fails Overflow {
  // An uncovered cell is in no total, so it may be of any size.
  if cover.depth == 0 { return }

  volume = @cell.volume()
  @count(cover.depth, volume)
  if cover.depth == 1 { @totals.sole[cover.last_box] += volume }
}

fn Division.count_slabs(edit self, first: Int, cover: Cover) fails Overflow {
  for piece in @pieces[first..] {
    for axis, side in @cell.spans {
      span = @span(piece, axis)
      if not span.covers(side) {
        @slabs.add(piece.box, axis, Span {
          from: max(span.from, side.from),
          to: min(span.to, side.to),
        })
      }
    }
  }

  @slabs.measure(@cell, @depth_limit - cover.depth)
  for extra in 0..@slabs.volumes.size {
    volume = @slabs.volumes[extra]
    if volume > 0 and cover.depth + extra > 0 { @count(cover.depth + extra, exact(volume)) }
  }

  if cover.depth == 1 { @totals.sole[cover.last_box] += exact(@slabs.volumes[0]) }
  if cover.depth == 0 {
    for patch in @slabs.patches { @totals.sole[patch.box] += exact(patch.volume) }
  }
}

fn exact(amount: Amount) -> Int fails Overflow { Int.of(amount) else fail Overflow {} }

// Narrows the current cell to `half` on one axis, measures that, and puts the cell back.
fn Division.visit_half(edit self, first: Int, cover: Cover, axis: Int, half: Span) fails Overflow {
  whole = replace(edit @cell.spans[axis], half)
  end = @pieces.size
  var half_cover = cover
  for at in first..end {
    piece = @pieces[at]
    span = @span(piece, axis)
    if not span.overlaps(half) { continue }

    short_axes = piece.short_axes - Int(span.covers(half) and not span.covers(whole))
    @keep(Piece { ..piece, short_axes }, edit half_cover)
  }

  @visit(end, half_cover, (axis + 1) % @cell.dimensions())
  @pieces.truncate(end)
  @cell.spans[axis] = whole
}

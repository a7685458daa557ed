// Measures boxes by dividing space. Each cell keeps only the boxes that cover a part of it. One
// that misses the cell is discarded, and one that spans it is factored out.

part proofs/division

import ./choose_cut
import ./cuts { girth }
import ./exact { depth_at, exact_layer, exact_share, exact_union, is_alone_at }
import ./packed_boxes { PackedBoxes }
import ./region { Overflow, Region, Span, exact_volume, is_inside }
import ./slabs {
  Amount, Slab, Slabs, SoleVolume, are_shares_of, are_volumes_of, boxes_in, count_short_axes,
  counted_depth, depth_in, first_short_axis, is_short, saturated, short_axes_of, slab_layer,
  slab_share, volume_of_box,
}
import ./spots { cut_adds_up, lists_every_spot, meets, spots_of }

// A box that overlaps the current cell, and the number of axes on which it's short there.
type NearBox { box: Size, short_axes: Int }

fn NearBox.is_slab(self) -> Bool { @short_axes <= 1 }

// The boxes that span a cell: how many there are, and which one it is if there's only one.
type Cover { depth: Int = 0, last_box: Size = 0 }

pub data Totals {
  union: Int,
  // Item i is the volume that exactly i + 1 boxes cover. The item for the depth limit also has all
  // that's deeper.
  by_depth: List<Int>,
  // The volume that each box covers alone. It takes a depth limit of 2 or more to tell.
  shares: List<Int>,
}

pub spec fn Totals.layer(self, depth: Int) -> Int { @by_depth.get(depth - 1) else 0 }

type Division {
  boxes: PackedBoxes,
  depth_limit: Int,
  cell: Region,
  totals: Totals,
  // A stack of the boxes that cover only a part of a cell. Each cell's are above those of the cell
  // that it was cut from.
  partial: List<NearBox> = [],
  slabs: Slabs,
}

// Measures what the boxes cover of `within`. A cell that `depth_limit` boxes span isn't divided any
// further, which saves most of the work if the boxes overlap a lot.
pub fn measure(boxes: [read Region], within: Region, depth_limit: Int) -> Totals fails Overflow {
  require depth_limit > 0
  proved require every box in boxes { box.spans.size == within.spans.size }

  claim fails == (exact_union(boxes, within.spans) > Int.max_value())
  claim if succeeds { result.union == exact_union(boxes, within.spans) }
  claim if succeeds { result.by_depth.last() != 0 }
  claim if succeeds and depth_limit >= boxes.size {
    every depth: Int {
      depth < 1 or result.layer(depth) == exact_layer(boxes, within.spans, depth)
    }
  }

  claim if succeeds { result.shares.size == boxes.size }
  claim if succeeds and depth_limit > 1 {
    every box, share in result.shares { share == exact_share(boxes, within.spans, box) }
  }

  claim terminates

  var division = Division {
    boxes: PackedBoxes(boxes, within.dimensions()),
    depth_limit,
    cell: within,
    slabs: Slabs(within.dimensions()),
    totals: Totals { union: 0, by_depth: [], shares: List.filled(boxes.size, 0) },
  }

  var cover = Cover {}
  for box, bounds in boxes {
    invariant are_in_cell(division.partial, cover, boxes, within.spans)
    invariant cover.depth + division.partial.size <= box
    invariant every spot in spots_of(within.spans) {
      depth_by(division.partial, cover, boxes, spot) == depth_at(spot, boxes[..box])
    }

    if not bounds.overlaps(within) { continue }

    near = NearBox { box, short_axes: count_short_axes(bounds.spans, within.spans) }
    proof keeping(division.partial, cover, boxes, within.spans, near)
    division.keep(near, edit cover)
  }

  division.visit(0, cover, 0)
  proof unreached_limit(boxes, within.spans, depth_limit)
  division.totals
}

// Adds a box to the current cell's partial ones, or to its cover if the box spans the cell.
fn Division.keep(edit self, near: NearBox, edit cover: Cover) {
  proved require cover.depth < 1 << 48

  claim never panics

  if near.short_axes > 0 {
    @partial.push(near)
  } else {
    cover = Cover { depth: cover.depth + 1, last_box: near.box }
  }
}

// Counts some volume that `depth` boxes cover. No other total can be more than the union, so only
// that needs a check, as long as it's added to first.
fn Totals.count(edit self, depth: Int, volume: Int) fails Overflow {
  proved require @has_sound_layers(), 0 < depth <= 1 << 48, volume > 0

  claim fails == (old @union + volume > Int.max_value())
  claim if succeeds {
    @has_sound_layers() and @union == old @union + volume and @shares == old @shares
  }

  claim if succeeds {
    every other: Int {
      @layer(other) == (old self).layer(other) + if other == depth { volume } else { 0 }
    }
  }

  @union = @union.checked_add(volume) else fail Overflow {}
  @by_depth.grow_to(depth, 0)
  @by_depth[depth - 1] += volume
}

// Measures the current cell, whose partial boxes start at `first`. `turn` is the axis whose turn
// it is to be cut.
// allow(deep-input): each cut halves the faces on its axis.
fn Division.visit(edit self, first: Int, cover: Cover, turn: Int) fails Overflow {
  proved require @is_at_cell(first, cover), 0 <= turn < @cell.spans.size

  claim fails == (old self).overflows_with(old @cell.spans)
  claim if succeeds { @has_counted(@cell.spans, old self) }
  claim never panics except ["deep recursion"]
  claim terminates
  decreases (girth(@cell.spans), 0)

  if @partial.size == first or cover.depth >= @depth_limit { return @count_whole_cell(cover) }

  if @partial[first..].all(near => near.is_slab()) { return @count_slabs(first, cover) }

  proof if @partial[first..].first_where(near => not near.is_slab()) is some(near) {
    has_a_face(@boxes.all[near.box].spans, @cell.spans)
  }

  cut = choose_cut.for_volumes(
    @partial[first..],
    @cell,
    turn,
    may_reach_depth_limit: cover.depth + (@partial.size - first) >= @depth_limit,
    is_slab: near => near.is_slab(),
    span_of: (near, axis) => @boxes.get(near.box, axis),
  )

  (lower, upper) = cut.split(@cell.spans[cut.axis])
  proof halves_add_up(@boxes.all, @cell.spans, @depth_limit, cut.axis, lower, upper)
  @visit_half(first, cover, cut.axis, lower)
  @visit_half(first, cover, cut.axis, upper)
}

fn Division.count_whole_cell(edit self, cover: Cover) fails Overflow {
  proved require @is_sound(),
    cover.depth <= 1 << 48,
    are_in_cell([], cover, @boxes.all, @cell.spans)
  proved require is_even(cover, @boxes.all, @cell.spans, @depth_limit)

  claim fails == (old self).overflows_with(old @cell.spans)
  claim if succeeds { @has_counted(@cell.spans, old self) }

  proof even_cell(cover, @boxes.all, @cell.spans, @depth_limit)

  // An uncovered cell is in no total, so it may be of any size.
  if cover.depth == 0 { return }

  volume = @cell.volume()
  @totals.count(min(cover.depth, @depth_limit), volume)
  if cover.depth == 1 { @totals.shares[cover.last_box] += volume }
}

fn Division.count_slabs(edit self, first: Int, cover: Cover) fails Overflow {
  proved require @is_at_cell(first, cover), cover.depth < @depth_limit
  proved require every near in @partial[first..] { near.is_slab() }

  claim fails == (old self).overflows_with(old @cell.spans)
  claim if succeeds { @has_counted(@cell.spans, old self) }

  spec all_slabs = @partial[first..]
  for at, near in @partial[first..] {
    // Within the cell, each slab stands for its box, so the slabs give the same depths.
    invariant every slab in @slabs.added { is_slab_in(slab, @boxes.all, @cell.spans) }
    invariant every spot in spots_of(@cell.spans) {
      depth_in(@slabs.added, spot) == depth_by(all_slabs[..at], Cover {}, @boxes.all, spot)
    }

    prove all_slabs[..at + 1] == all_slabs[..at] + [near]
    add_slab(edit @slabs, near.box, @boxes, @cell)
  }

  spec cell = SlabCell {
    boxes: @boxes.all,
    spans: @cell.spans,
    cover,
    slabs: @slabs.added,
    limit: @depth_limit,
  }

  @slabs.measure(@cell, @depth_limit - cover.depth)
  @totals.count_layers(@slabs.volumes, cover, @depth_limit, proof_only(cell))
  @totals.count_shares(@slabs.volumes[0], @slabs.sole_volumes, cover, proof_only(cell))
}

// Item i of `volumes` is what i slabs cover, on top of the cell's own cover.
fn Totals.count_layers(
  edit self,
  volumes: [Amount],
  cover: Cover,
  depth_limit: Int,
  cell: ProofOnly<SlabCell>,
) fails Overflow {
  proved require cell.is_valid(),
    cover == cell.cover,
    depth_limit == cell.limit,
    @has_sound_layers()
  proved require are_volumes_of(volumes, cell.slabs, cell.spans, depth_limit - cover.depth)

  claim fails == (old @union + exact_union(cell.boxes, cell.spans) > Int.max_value())
  claim if succeeds {
    @has_sound_layers()
      and @shares == old @shares
      and @has_layers_added(old self, cell.boxes, cell.spans, depth_limit)
  }

  for extra, volume in volumes {
    invariant @union == old @union + cell.union_below(extra)
    invariant every depth: Int {
      depth < 1 or @layer(depth) == (old self).layer(depth) + cell.layer_below(extra, depth)
    }

    proof one_more_layer(cell, extra)
    depth = cover.depth + extra
    if volume > 0 and depth > 0 { @count(min(depth, depth_limit), exact(volume)) }
  }

  proof all_layers(cell, volumes.size)
}

// `bare` is the volume that no slab covers. The cell has to be in the union already.
fn Totals.count_shares(
  edit self,
  bare: Amount,
  sole_volumes: [SoleVolume],
  cover: Cover,
  cell: ProofOnly<SlabCell>,
) {
  proved require cell.is_valid(), cover == cell.cover, @shares.size == cell.boxes.size
  proved require bare == saturated(slab_layer(cell.slabs, cell.spans, cell.limit - cover.depth, 0))
  proved require are_shares_of(sole_volumes, cell.slabs, cell.spans)
  proved require every share in @shares {
    0 <= share <= @union - exact_union(cell.boxes, cell.spans)
  }

  claim @union == old @union and @by_depth == old @by_depth and @shares.size == cell.boxes.size
  claim every box, share in @shares {
    share == (old @shares)[box] + exact_share(cell.boxes, cell.spans, box) and 0 <= share <= @union
  }

  prove every box in 0..@shares.size {
    exact_share(cell.boxes, cell.spans, box)
        == if cover.depth == 0 {
          volume_of_box(sole_volumes, box)
        } else if cover.depth == 1 and box == cover.last_box {
          Int(bare)
        } else {
          0
        }
      and exact_share(cell.boxes, cell.spans, box) <= exact_union(cell.boxes, cell.spans)
  } by {
    shares_among_slabs(cell, box)
  }

  if cover.depth == 1 { @shares[cover.last_box] += Int(bare) }
  if cover.depth == 0 {
    for at, sole in sole_volumes {
      invariant @shares.size == cell.boxes.size
      invariant every box, share in @shares {
        share == (old @shares)[box] + volume_of_box(sole_volumes[..at], box)
      }

      prove sole_volumes[..at + 1] == sole_volumes[..at] + [sole]
      prove sole_volumes == sole_volumes[..at + 1] + sole_volumes[at + 1..]
      prove volume_of_box(sole_volumes, sole.box)
        == volume_of_box(sole_volumes[..at + 1], sole.box)
          + volume_of_box(sole_volumes[at + 1..], sole.box)
      @shares[sole.box] += Int(sole.volume)
    }
  }
}

fn add_slab(edit slabs: Slabs, box: Size, boxes: PackedBoxes, cell: Region) {
  proved require slabs.dimensions() == boxes.dimensions == cell.spans.size
  proved require is_in_cell(NearBox { box, short_axes: 1 }, boxes.all, cell.spans)

  claim slabs.dimensions() == cell.spans.size
  claim slabs.added.last() is some(slab)
    and slabs.added == old slabs.added + [slab]
    and slab.box == box
    and is_slab_in(slab, boxes.all, cell.spans)
  claim never panics

  spans = boxes.spans_of(box)
  axis = first_short_axis(spans, cell.spans)
  span = spans[axis].clipped_to(cell.spans[axis])
  proof clipping(Slab { box, axis, span }, boxes.all, cell.spans)
  slabs.add(box, axis, span)
}

fn exact(amount: Amount) -> Int fails Overflow { Int.of(amount) else fail Overflow {} }

// Narrows the current cell to `half` on one axis, measures that, and puts the cell back.
fn Division.visit_half(edit self, first: Int, cover: Cover, axis: Int, half: Span) fails Overflow {
  proved require @is_at_cell(first, cover), 0 <= axis < @cell.spans.size
  proved require @cell.spans[axis].covers(half), not half.is_empty(), half != @cell.spans[axis]

  claim fails == (old self).overflows_with((old @cell.spans).with_item_at(axis, half))
  claim if succeeds { @has_counted(@cell.spans.with_item_at(axis, half), old self) }
  decreases (girth(@cell.spans.with_item_at(axis, half)), 1)

  spec cell = @cell.spans
  spec stack = @partial
  whole = replace(edit @cell.spans[axis], half)
  end = @partial.size
  var half_cover = cover
  proof narrowing_cover(stack[first..], cover, @boxes.all, cell, axis, half)
  for at in first..end {
    // The whole cell's partial boxes stay as they are, under those of the half.
    invariant stack.is_prefix_of(@partial)
    invariant are_in_cell(@partial[end..], half_cover, @boxes.all, @cell.spans)
    invariant half_cover.depth + (@partial.size - end) <= cover.depth + (at - first)
    invariant every spot in spots_of(@cell.spans) {
      depth_by(@partial[end..], half_cover, @boxes.all, spot)
        == depth_by(stack[first..at], cover, @boxes.all, spot)
    }

    near = @partial[at]
    span = @boxes.span(near.box, axis)
    prove stack[first..at + 1] == stack[first..at] + [near]
    prove is_in_cell(near, @boxes.all, cell)
    if not span.overlaps(half) { continue }

    short_axes = near.short_axes - Int(span.covers(half) and not span.covers(whole))
    proof narrowing(@boxes.all[near.box].spans, cell, axis, half)
    proof keeping(@partial[end..], half_cover, @boxes.all, @cell.spans, NearBox {
      ..near,
      short_axes,
    })

    @keep(NearBox { ..near, short_axes }, edit half_cover)
  }

  @visit(end, half_cover, (axis + 1) % @cell.dimensions())
  @partial.truncate(end)
  @cell.spans[axis] = whole
}

// Tells which boxes are slabs, and measures a cell that has nothing else.
//
// A box is short on an axis where it doesn't reach both ends of a cell. It's a slab of that cell if
// it's short on one axis at most. Among slabs, a spot's depth is the sum of one depth for each
// axis. So the axes can be swept one at a time, and their grid never has to be cut up.

part proofs/slabs

import ./region { Region, Span, is_inside }
import ./spots { axes_multiply, lists_every_spot, spots_of }

// Whether the box spans the cell on every axis but this one.
//
// A box that spans the whole cell is a slab on every axis. Only `gaps.trim_slabs` meets one, and
// rightly trims the whole cell away. The other callers have set such boxes aside before they ask.
pub fn is_slab_on(box: Region, cell: Region, axis: Int) -> Bool {
  cell.dimensions().all_below(other => other == axis or box.spans[other].covers(cell.spans[other]))
}

pub fn is_slab(box: Region, cell: Region) -> Bool {
  is_slab_on(box, cell, first_short_axis(box.spans, cell.spans))
}

// This is the one axis on which a box can be a slab. If it's short on none, any will do.
pub inline fn first_short_axis(box: [Span], cell: [Span]) -> Size {
  require 0 < box.size == cell.size

  claim result < cell.size
  claim never panics

  for axis, side in cell {
    if not box[axis].covers(side) { return axis }
  }

  0
}

// Measuring starts from this count and keeps it up to date as it cuts, so that it can tell a slab
// without looking at every axis again.
pub fn count_short_axes(box: [Span], cell: [Span]) -> Int {
  proved require box.size == cell.size

  claim result == short_axes_of(box, cell)

  var short_axes = 0
  for axis, span in box { short_axes += Int(not span.covers(cell[axis])) }

  short_axes
}

// Where a slab begins (a step of 1) or ends (a step of -1).
type Edge { at: Int, box: Size, step: Int } where step == 1 or step == -1

// A length or a volume. Every length fits, and a volume that doesn't stops at the largest u64. That
// lets a cell's uncovered part be of any size, and any covered part that large is still an overflow
// when it's converted to an Int. Sums and products keep that meaning, as no amount is negative.
pub type Amount = u64

// A volume that one box covers alone. A box may have several.
pub data SoleVolume { box: Size, volume: Amount }

fn scale(edit sole_volumes: [SoleVolume], factor: Amount) {
  claim is_scaled(sole_volumes, old sole_volumes, factor)

  for edit sole in sole_volumes { sole.volume = sole.volume.saturating_mul(factor) }
}

// One of these serves every cell in turn, so that its lists are only allocated once.
pub type Slabs {
  // For each axis, the edges of the slabs that are short on it.
  edges: List<List<Edge>>,
  // Item i is the length of the latest axis that exactly i of its slabs cover.
  lengths: List<Amount> = [],
  spare: List<Amount> = [],
  // Item i is the volume that exactly i slabs cover.
  pub readonly volumes: List<Amount> = [],
  pub readonly sole_volumes: List<SoleVolume> = [],
  pub readonly added: ProofOnly<List<Slab>> = proof_only([]),
}
  claim every axis, edges in @edges { are_edges_of(edges, @added, axis) }

pub spec fn Slabs.dimensions(self) -> Int { @edges.size }

pub fn Slabs.new(dimensions: Int) -> Slabs {
  proved require 0 <= dimensions <= 1 << 48

  claim result.dimensions() == dimensions and result.added.is_empty()

  Slabs { edges: List.filled(dimensions, List<Edge>()) }
}

// Adds a slab for the next call of `measure`. Its span has to be within the cell's.
pub fn Slabs.add(edit self, box: Size, axis: Int, span: Span) {
  proved require 0 <= axis < @dimensions()

  claim @added == old @added + [Slab { box, axis, span }]
  claim @dimensions() == (old self).dimensions()

  proof edges_of_one_more(@edges, @added, Slab { box, axis, span })
  @added = proof_only(@added + [Slab { box, axis, span }])
  @edges[axis].push(Edge { at: span.from, box, step: 1 })
  @edges[axis].push(Edge { at: span.to, box, step: -1 })
}

// Works out `volumes` and `sole_volumes`, and forgets the slabs. A depth of `depth_limit` or more
// may be counted under any other such depth.
pub fn Slabs.measure(edit self, cell: Region, depth_limit: Int) {
  proved require cell.spans.size == @dimensions(), depth_limit > 0
  proved require every slab in @added {
    every axis, side in cell.spans { slab.axis != axis or side.covers(slab.span) }
  }

  claim are_volumes_of(@volumes, old @added, cell.spans, depth_limit)
  claim are_shares_of(@sole_volumes, old @added, cell.spans)
  claim @added.is_empty() and @dimensions() == (old self).dimensions()

  @sole_volumes.clear()
  @volumes.clear()
  @volumes.push(1)

  proof no_axes_yet(@added, cell.spans[..0], depth_limit)

  for axis, side in cell.spans {
    // After each pass, the answers are right for the axes so far.
    invariant are_volumes_of(@volumes, @added, cell.spans[..axis], depth_limit)
      and are_shares_of(@sole_volumes, @added, cell.spans[..axis])

    spec before = @sole_volumes
    first_new = @sole_volumes.size
    @sweep(axis, side, depth_limit)

    spec swept = @sole_volumes[first_new..]

    // A slab is alone only where every other axis is uncovered.
    scale(edit @sole_volumes[..first_new], @lengths[0])
    scale(edit @sole_volumes[first_new..], @volumes[0])
    proof shares_with_one_more_axis(
      @added, cell.spans, axis, depth_limit, @volumes, @lengths, before, swept, @sole_volumes,
    )

    convolve(@volumes, @lengths, edit @spare)
    proof volumes_with_one_more_axis(
      @added, cell.spans, axis, depth_limit, @volumes, @lengths, @spare,
    )
    swap(edit @volumes, edit @spare)
  }

  for edit edges in @edges { edges.clear() }
  @added = proof_only([])
}

// Works out one axis's `lengths`, and adds a sole volume for each length that one slab covers
// alone.
fn Slabs.sweep(edit self, axis: Int, side: Span, depth_limit: Int) {
  proved require 0 <= axis < @dimensions(), depth_limit > 0
  proved require every slab in @added { slab.axis != axis or side.covers(slab.span) }

  claim @added == old @added and @dimensions() == (old self).dimensions()
  claim are_lengths_of(@lengths, @added, axis, side, depth_limit)
  claim (old @sole_volumes).is_prefix_of(@sole_volumes)
  claim belong_to_slabs(@sole_volumes[(old @sole_volumes).size..], @added)
  claim every box: Size {
    volume_of_box(@sole_volumes[(old @sole_volumes).size..], box)
      == length_alone(@added, axis, side.from, side.to, box)
  }

  spec unsorted = @edges[axis]
  @edges[axis].sort_by(edge => edge.at)
  proof order_is_free(unsorted, @edges[axis], @added, axis)
  spec edges = @edges[axis]
  spec earlier = @sole_volumes
  prove every edge in edges { side.from <= edge.at <= side.to }

  @lengths.clear()
  @lengths.grow_to(min(@edges[axis].size / 2, depth_limit) + 1, 0)

  // At a depth of 1, the sum of the open boxes' numbers is the number of the only one.
  var at = side.from, depth = 0, open_boxes: i128 = 0
  for passed, edge in @edges[axis] {
    invariant at == if passed == 0 { side.from } else { edges[passed - 1].at }
    invariant depth == steps(edges[..passed]) and open_boxes == box_steps(edges[..passed])
    invariant every i, length in @lengths {
      length == length_at_depth(@added, axis, side.from, at, depth_limit, i)
    }

    invariant every box: Size {
      volume_of_box(@sole_volumes[earlier.size..], box)
        == length_alone(@added, axis, side.from, at, box)
    }

    proof between_edges(edges, @added, axis, passed, at, edge.at)
    proof one_more_stretch(@added, axis, side.from, at, edge.at, depth_limit, depth, open_boxes)
    spec sole_volumes = @sole_volumes[earlier.size..]
    length = distance(at, edge.at)
    if length > 0 {
      @lengths[min(depth, depth_limit)] += length
      if depth == 1 {
        @sole_volumes.push(SoleVolume { box: Size(open_boxes), volume: length })
        prove @sole_volumes[earlier.size..]
          == sole_volumes + [SoleVolume { box: Size(open_boxes), volume: length }]
      }
    }

    at = edge.at
    depth += edge.step
    open_boxes += edge.step * edge.box
  }

  proof between_edges(edges, @added, axis, edges.size, at, side.to)
  proof one_more_stretch(@added, axis, side.from, at, side.to, depth_limit, 0, open_boxes)
  @lengths[0] += distance(at, side.to)
}

fn distance(from: Int, to: Int) -> Amount { u64(i128(to) - from) }

// Sets item k of `product` to the sum of a[i] * b[j] wherever i + j is k.
fn convolve(a: [Amount], b: [Amount], edit product: List<Amount>) {
  proved require a.size > 0, b.size > 0

  claim is_convolution(product, a, b)

  product.clear()
  product.grow_to(a.size + b.size - 1, 0)

  // In a deep pile, only a narrow band of depths occurs.
  proof convolution_of_zeros(a, b, a.size)
  first = b.find_where(length => length > 0) else return
  last = b.find_last_where(length => length > 0) else return
  for i, volume in a {
    invariant every k, item in product { item == saturated(convolution(a, b, k, i)) }

    if volume == 0 { continue }
    for j in first..last + 1 {
      invariant every k, item in product {
        item == saturated(convolution(a, b, k, if k < i + j { i + 1 } else { i }))
      }

      product[i + j] = product[i + j].saturating_add(volume.saturating_mul(b[j]))
    }
  }
}

// The claims that callers rely on are written in terms of these definitions.

pub spec fn is_short(box: [Span], cell: [Span], axis: Int) -> Bool {
  0 <= axis < min(box.size, cell.size)
    and (cell[axis].from < box[axis].from or box[axis].to < cell[axis].to)
}

pub spec fn short_axes_of(box: [Span], cell: [Span]) -> Int {
  range_list(0, cell.size).count(axis => is_short(box, cell, axis))
}

// A slab's span on the axis where it's short. Only proofs keep these.
pub data Slab { box: Size, axis: Int, span: Span }

// A spot may have only the first few axes, and is then in none of the slabs of the others.
pub spec fn Slab.has(self, spot: [Int]) -> Bool {
  0 <= @axis < spot.size and @span.from <= spot[@axis] < @span.to
}

pub spec fn depth_in(slabs: [Slab], spot: [Int]) -> Int { slabs.count(slab => slab.has(spot)) }

// The sum of the numbers of the boxes that are there.
pub spec fn boxes_in(slabs: [Slab], spot: [Int]) -> Int {
  slabs.sum(slab => if slab.has(spot) { Int(slab.box) } else { 0 })
}

// The depth that a spot is counted under, which is its own unless that has reached the limit.
pub spec fn counted_depth(slabs: [Slab], spot: [Int], limit: Int) -> Int {
  opaque

  claim if limit > 0 {
    result >= 0 and min(result, limit) == min(depth_in(slabs, spot), limit)
  }

  at = spot.last() else return 0
  earlier = spot[..spot.size - 1]
  proof one_more_axis(slabs, earlier, at)
  prove earlier + [at] == spot
  counted_depth(slabs, earlier, limit) + min(depth_on(slabs, earlier.size, at), limit)
}

pub spec fn slab_layer(slabs: [Slab], cell: [Span], limit: Int, depth: Int) -> Int {
  spots_of(cell).count(spot => counted_depth(slabs, spot, limit) == depth)
}

pub spec fn slab_share(slabs: [Slab], cell: [Span], box: Int) -> Int {
  spots_of(cell).count(spot => depth_in(slabs, spot) == 1 and boxes_in(slabs, spot) == box)
}

pub spec fn saturated(exact: Int) -> Int { min(exact, u64.max_value()) }

pub spec fn volume_of_box(sole_volumes: [SoleVolume], box: Int) -> Int {
  claim result >= 0

  sole_volumes.sum(sole => if sole.box == box { Int(sole.volume) } else { 0 })
}

pub spec fn belong_to_slabs(sole_volumes: [SoleVolume], slabs: [Slab]) -> Bool {
  every sole in sole_volumes {
    any slab in slabs { slab.box == sole.box }
  }
}

pub spec fn are_volumes_of(volumes: [Amount], slabs: [Slab], cell: [Span], limit: Int) -> Bool {
  limit > 0
    and volumes.size > 0
    and (every depth, volume in volumes {
      volume == saturated(slab_layer(slabs, cell, limit, depth))
    })
    and every spot in spots_of(cell) { counted_depth(slabs, spot, limit) < volumes.size }
}

pub spec fn are_shares_of(sole_volumes: [SoleVolume], slabs: [Slab], cell: [Span]) -> Bool {
  belong_to_slabs(sole_volumes, slabs) and every box: Size {
    saturated(volume_of_box(sole_volumes, box)) == saturated(slab_share(slabs, cell, box))
  }
}

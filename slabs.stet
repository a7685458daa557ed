// Measures a cell in which every box is a slab, which means that it spans the cell on all axes but
// one. A spot's depth is then the sum of one depth for each axis, so the axes can be swept one at a
// time, and the grid that the slabs form never has to be cut up.

import ./region { Region, Span }

// Where a slab begins (a step of 1) or ends (a step of -1).
type Edge { at: Int, box: Int, step: Int }

// A length or a volume. Every length fits, and a volume that doesn't stops at the largest u64. That
// lets a cell's uncovered part be of any size, and any covered part that large is still an overflow
// when it's converted to an Int. Sums and products keep that meaning, as no amount is negative.
pub type Amount = u64

// A volume that one box covers alone. A box may have several.
pub data Patch { box: Int, volume: Amount }

fn Patch.scale(edit self, factor: Amount) { @volume = @volume.saturating_mul(factor) }

// One of these serves every cell in turn, so that its lists are only allocated once.
pub type Slabs {
  // For each axis, the edges of the slabs that fall short on it.
  edges: List<List<Edge>>,
  // Item i is the length of the latest axis that exactly i of its slabs cover.
  lengths: List<Amount> = [],
  spare: List<Amount> = [],
  // Item i is the volume that exactly i slabs cover.
  pub readonly volumes: List<Amount> = [],
  pub readonly patches: List<Patch> = [],
}

pub fn Slabs.new(dimensions: Int) -> Slabs {
  Slabs { edges: List.filled(dimensions, List<Edge>()) }
}

// Adds a slab for the next call of `measure`. Its span has to be within the cell's.
pub fn Slabs.add(edit self, box: Int, axis: Int, span: Span) {
  @edges[axis].push(Edge { at: span.from, box, step: 1 })
  @edges[axis].push(Edge { at: span.to, box, step: -1 })
}

// Works out `volumes` and `patches`, and forgets the slabs. A depth of `depth_limit` or more may be
// counted under any other such depth.
pub fn Slabs.measure(edit self, cell: Region, depth_limit: Int) {
  @patches.clear()
  @volumes.clear()
  @volumes.push(1)

  // After each pass, the answers are right for the axes so far.
  for axis, side in cell.spans {
    earlier_patches = @patches.size
    @sweep(axis, side, depth_limit)

    // A slab is alone only where every other axis is uncovered.
    for edit patch in @patches[..earlier_patches] { patch.scale(@lengths[0]) }
    for edit patch in @patches[earlier_patches..] { patch.scale(@volumes[0]) }

    convolve(@volumes, @lengths, edit @spare)
    swap(edit @volumes, edit @spare)
  }
}

// Works out one axis's `lengths`, and adds a patch for each length that one slab covers alone.
fn Slabs.sweep(edit self, axis: Int, side: Span, depth_limit: Int) {
  @edges[axis].sort_by(edge => edge.at)
  @lengths.clear()
  @lengths.grow_to(min(@edges[axis].size / 2, depth_limit) + 1, 0)

  // At a depth of 1, the sum of the open boxes' numbers is the number of the only one.
  var at = side.from, depth = 0, open_boxes = 0
  for edge in @edges[axis] {
    length = distance(at, edge.at)
    if length > 0 {
      @lengths[min(depth, depth_limit)] += length
      if depth == 1 { @patches.push(Patch { box: open_boxes, volume: length }) }
    }

    at = edge.at
    depth += edge.step
    open_boxes += edge.step * edge.box
  }

  @lengths[0] += distance(at, side.to)
  @edges[axis].clear()
}

fn distance(from: Int, to: Int) -> Amount { u64(i128(to) - from) }

// Sets item k of `product` to the sum of a[i] * b[j] wherever i + j is k.
fn convolve(a: [Amount], b: [Amount], edit product: List<Amount>) {
  product.clear()
  product.grow_to(a.size + b.size - 1, 0)

  // In a deep pile, only a narrow band of depths occurs.
  first = b.find_where(length => length > 0) else return
  last = b.find_last_where(length => length > 0) else return
  for i, volume in a {
    if volume == 0 { continue }
    for j in first..=last {
      product[i + j] = product[i + j].saturating_add(volume.saturating_mul(b[j]))
    }
  }
}

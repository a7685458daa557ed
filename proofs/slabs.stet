// Why the sweeps are right. Nothing here is compiled.

part of slabs

// What the slabs cover of one axis.

spec fn Slab.is_at(self, axis: Int, at: Int) -> Bool {
  @axis == axis and @span.from <= at < @span.to
}

spec fn depth_on(slabs: [Slab], axis: Int, at: Int) -> Int {
  slabs.count(slab => slab.is_at(axis, at))
}

// The sum of the numbers of the boxes that are there.
spec fn boxes_on(slabs: [Slab], axis: Int, at: Int) -> Int {
  slabs.sum(slab => if slab.is_at(axis, at) { Int(slab.box) } else { 0 })
}

spec fn length_at_depth(
  slabs: [Slab],
  axis: Int,
  from: Int,
  to: Int,
  limit: Int,
  depth: Int,
) -> Int {
  opaque

  claim 0 <= result <= max(to - from, 0)

  range_list(from, to).count(at => min(depth_on(slabs, axis, at), limit) == depth)
}

spec fn length_alone(slabs: [Slab], axis: Int, from: Int, to: Int, box: Int) -> Int {
  opaque

  claim 0 <= result <= max(to - from, 0)

  range_list(from, to)
    .count(at => depth_on(slabs, axis, at) == 1 and boxes_on(slabs, axis, at) == box)
}

spec fn are_lengths_of(
  lengths: [Amount],
  slabs: [Slab],
  axis: Int,
  side: Span,
  limit: Int,
) -> Bool {
  lengths.size > min(slabs.count(slab => slab.axis == axis), limit)
    and every depth, length in lengths {
      length == length_at_depth(slabs, axis, side.from, side.to, limit, depth)
    }
}

// The edges, and what they add up to.

spec fn steps(edges: [Edge]) -> Int {
  claim -edges.size <= result <= edges.size

  edges.sum(edge => edge.step)
}

spec fn box_steps(edges: [Edge]) -> Int {
  claim -edges.size * (1 << 56) <= result <= edges.size * (1 << 56)

  proof sum_bounds(edges, edge => edge.step * edge.box, -(1 << 56), 1 << 56)

  edges.sum(edge => edge.step * edge.box)
}

spec fn steps_to(edges: [Edge], at: Int) -> Int {
  edges.sum(edge => if edge.at <= at { edge.step } else { 0 })
}

spec fn box_steps_to(edges: [Edge], at: Int) -> Int {
  edges.sum(edge => if edge.at <= at { edge.step * edge.box } else { 0 })
}

spec fn are_edges_of(edges: [Edge], slabs: [Slab], axis: Int) -> Bool {
  edges.size == 2 * slabs.count(slab => slab.axis == axis)
    and steps(edges) == 0
    and (every edge in edges {
      any slab in slabs {
        slab.axis == axis and slab.span.from <= edge.at <= slab.span.to
      }
    })
    and every at: Int {
      steps_to(edges, at) == depth_on(slabs, axis, at)
        and box_steps_to(edges, at) == boxes_on(slabs, axis, at)
    }
}

proof fn edges_of_one_more(edges: [List<Edge>], slabs: [Slab], slab: Slab) {
  require every axis, those in edges { are_edges_of(those, slabs, axis) }
  require 0 <= slab.axis < edges.size

  spec first = Edge { at: slab.span.from, box: slab.box, step: 1 }
  spec last = Edge { at: slab.span.to, box: slab.box, step: -1 }
  claim are_edges_of(edges[slab.axis] + [first] + [last], slabs + [slab], slab.axis)
  claim every axis, those in edges {
    axis == slab.axis or are_edges_of(those, slabs + [slab], axis)
  }
}

proof fn order_is_free(edges: [Edge], shuffled: [Edge], slabs: [Slab], axis: Int) {
  require are_edges_of(edges, slabs, axis), is_permutation(shuffled, edges)
  claim are_edges_of(shuffled, slabs, axis)
}

// Nothing changes between one edge and the next.
proof fn between_edges(edges: [Edge], slabs: [Slab], axis: Int, passed: Int, from: Int, to: Int) {
  require are_edges_of(edges, slabs, axis), 0 <= passed <= edges.size
  require Int.min_value() <= from, to <= Int.max_value()
  require every edge in edges[..passed] { edge.at <= from }
  require every edge in edges[passed..] { to <= edge.at }
  claim every at in from..to {
    depth_on(slabs, axis, at) == steps(edges[..passed])
      and boxes_on(slabs, axis, at) == box_steps(edges[..passed])
  } by {
    steps_to_prefix(edges, passed, at)
  }
}

proof fn steps_to_prefix(edges: [Edge], passed: Int, at: Int) {
  require 0 <= passed <= edges.size
  require every edge in edges[..passed] { edge.at <= at }
  require every edge in edges[passed..] { at < edge.at }
  claim steps_to(edges, at) == steps(edges[..passed])
  claim box_steps_to(edges, at) == box_steps(edges[..passed])
}

// What a stretch from `from` to `to`, with the same slabs all along it, adds to the lengths.
proof fn one_more_stretch(
  slabs: [Slab],
  axis: Int,
  start: Int,
  from: Int,
  to: Int,
  limit: Int,
  depth: Int,
  boxes: Int,
) {
  require start <= from <= to
  require every at in from..to {
    depth_on(slabs, axis, at) == depth and boxes_on(slabs, axis, at) == boxes
  }

  claim every i: Int {
    length_at_depth(slabs, axis, start, to, limit, i)
      == length_at_depth(slabs, axis, start, from, limit, i)
        + if i == min(depth, limit) { to - from } else { 0 }
  } by {
    range_list_join(start, from, to)
  }

  claim every box: Size {
    length_alone(slabs, axis, start, to, box)
      == length_alone(slabs, axis, start, from, box)
        + if depth == 1 and boxes == box { to - from } else { 0 }
  }

  claim if from < to { 0 <= depth <= slabs.count(slab => slab.axis == axis) }
  claim if from < to and depth == 1 {
    any slab in slabs { slab.box == boxes }
  }

  if from < to { few_slabs(slabs, axis, from) }
}

proof fn few_slabs(slabs: [Slab], axis: Int, at: Int) {
  claim depth_on(slabs, axis, at) <= slabs.count(slab => slab.axis == axis)
  claim if depth_on(slabs, axis, at) == 0 { boxes_on(slabs, axis, at) == 0 }
  claim if depth_on(slabs, axis, at) == 1 {
    any slab in slabs { slab.box == boxes_on(slabs, axis, at) }
  }
}

// Multiplying the axes together.

proof fn one_more_axis(slabs: [Slab], spot: [Int], at: Int) {
  claim depth_in(slabs, spot + [at]) == depth_in(slabs, spot) + depth_on(slabs, spot.size, at)
  claim boxes_in(slabs, spot + [at]) == boxes_in(slabs, spot) + boxes_on(slabs, spot.size, at)
  claim if depth_in(slabs, spot) == 0 { boxes_in(slabs, spot) == 0 }
  claim if depth_on(slabs, spot.size, at) == 0 { boxes_on(slabs, spot.size, at) == 0 }
}

proof fn no_axes_yet(slabs: [Slab], cell: [Span], limit: Int) {
  require cell.is_empty(), limit > 0

  claim are_volumes_of([1], slabs, cell, limit) and are_shares_of([], slabs, cell)
}

// It makes no difference to a saturated product whether a factor was saturated first.
proof fn saturated_product(a: Int, b: Int) {
  require a >= 0, b >= 0

  claim saturated(saturated(a) * b) == saturated(a * b)
  claim saturated(a) * b >= 0 and a * b >= 0
}

spec fn item_or_zero(items: [Amount], at: Int) -> Int {
  if 0 <= at < items.size { items[at] } else { 0 }
}

// The sum of a[i] * b[k - i], for each i below `count`.
spec fn convolution(a: [Amount], b: [Amount], k: Int, count: Int) -> Int {
  decreases count
  claim result >= 0

  if count <= 0 { return 0 }
  convolution(a, b, k, count - 1) + item_or_zero(a, count - 1) * item_or_zero(b, k - (count - 1))
}

spec fn is_convolution(product: [Amount], a: [Amount], b: [Amount]) -> Bool {
  product.size == a.size + b.size - 1
    and every k, item in product { item == saturated(convolution(a, b, k, a.size)) }
}

proof fn convolution_of_zeros(a: [Amount], b: [Amount], count: Int) {
  decreases count
  claim if every item in b { item == 0 } {
    every k: Int { convolution(a, b, k, count) == 0 }
  }

  if count > 0 { convolution_of_zeros(a, b, count - 1) }
}

proof fn volumes_with_one_more_axis(
  slabs: [Slab],
  cell: [Span],
  axis: Int,
  limit: Int,
  volumes: [Amount],
  lengths: [Amount],
  product: [Amount],
) {
  require 0 <= axis < cell.size, are_volumes_of(volumes, slabs, cell[..axis], limit)
  require are_lengths_of(lengths, slabs, axis, cell[axis], limit),
    is_convolution(product, volumes, lengths)

  claim are_volumes_of(product, slabs, cell[..axis + 1], limit)

  prove every spot in spots_of(cell[..axis + 1]) {
    counted_depth(slabs, spot[..axis], limit) < volumes.size
      and counted_depth(slabs, spot, limit) < product.size
  } by {
    prove is_inside(spot[..axis], cell[..axis])
    lists_every_spot(cell[..axis], spot[..axis])
    unfold counted_depth(slabs, spot, limit)
    few_slabs(slabs, axis, spot[axis])
  }

  prove every depth, volume in product {
    volume == saturated(slab_layer(slabs, cell[..axis + 1], limit, depth))
  } by {
    convolution_counts(slabs, cell, axis, limit, volumes, lengths, depth, volumes.size)
    prove shallow_layer(slabs, cell, axis, limit, depth, volumes.size)
      == slab_layer(slabs, cell[..axis + 1], limit, depth)
  }
}

// The part of a layer in which the axes before `axis` give a depth of less than `below`.
spec fn shallow_layer(
  slabs: [Slab],
  cell: [Span],
  axis: Int,
  limit: Int,
  depth: Int,
  below: Int,
) -> Int {
  require 0 <= axis < cell.size, limit > 0

  spots_of(cell[..axis + 1]).count(
    spot => earlier_depth(slabs, spot, limit) < below and counted_depth(slabs, spot, limit) == depth
  )
}

spec fn earlier_depth(slabs: [Slab], spot: [Int], limit: Int) -> Int {
  counted_depth(slabs, spot[..max(spot.size - 1, 0)], limit)
}

proof fn convolution_counts(
  slabs: [Slab],
  cell: [Span],
  axis: Int,
  limit: Int,
  volumes: [Amount],
  lengths: [Amount],
  depth: Int,
  below: Int,
) {
  require 0 <= axis < cell.size, are_volumes_of(volumes, slabs, cell[..axis], limit)
  require are_lengths_of(lengths, slabs, axis, cell[axis], limit), 0 <= below <= volumes.size
  decreases below

  claim saturated(convolution(volumes, lengths, depth, below))
    == saturated(shallow_layer(slabs, cell, axis, limit, depth, below))

  if below > 0 {
    i = below - 1
    convolution_counts(slabs, cell, axis, limit, volumes, lengths, depth, i)
    one_more_term(slabs, cell, axis, limit, depth, i)
    length_of_any_depth(lengths, slabs, axis, cell[axis], limit, depth - i)
  }
}

proof fn length_of_any_depth(
  lengths: [Amount],
  slabs: [Slab],
  axis: Int,
  side: Span,
  limit: Int,
  depth: Int,
) {
  require are_lengths_of(lengths, slabs, axis, side, limit), limit > 0

  claim item_or_zero(lengths, depth)
    == length_at_depth(slabs, axis, side.from, side.to, limit, depth)
}

proof fn one_more_term(slabs: [Slab], cell: [Span], axis: Int, limit: Int, depth: Int, i: Int) {
  require 0 <= axis < cell.size, limit > 0

  claim shallow_layer(slabs, cell, axis, limit, depth, i + 1)
    == shallow_layer(slabs, cell, axis, limit, depth, i)
      + slab_layer(slabs, cell[..axis], limit, i) * length_at_depth(
        slabs,
        axis,
        cell[axis].from,
        cell[axis].to,
        limit,
        depth - i,
      )

  axes_multiply(
    cell,
    axis,
    spot => earlier_depth(slabs, spot, limit) == i and counted_depth(slabs, spot, limit) == depth,
    spot => counted_depth(slabs, spot, limit) == i,
    at => min(depth_on(slabs, axis, at), limit) == depth - i,
  )
}

spec fn is_scaled(scaled: [SoleVolume], sole_volumes: [SoleVolume], factor: Int) -> Bool {
  scaled.size == sole_volumes.size and every at, sole in sole_volumes {
    scaled[at].box == sole.box and scaled[at].volume == saturated(sole.volume * factor)
  }
}

proof fn scaling_adds_up(scaled: [SoleVolume], sole_volumes: [SoleVolume], factor: Int, box: Int) {
  require is_scaled(scaled, sole_volumes, factor), factor >= 0
  decreases sole_volumes.size

  claim saturated(volume_of_box(scaled, box))
    == saturated(volume_of_box(sole_volumes, box) * factor)

  if sole_volumes.size > 0 {
    last = sole_volumes.size - 1
    scaling_adds_up(scaled[..last], sole_volumes[..last], factor, box)
  }
}

proof fn shares_with_one_more_axis(
  slabs: [Slab],
  cell: [Span],
  axis: Int,
  limit: Int,
  volumes: [Amount],
  lengths: [Amount],
  before: [SoleVolume],
  swept: [SoleVolume],
  sole_volumes: [SoleVolume],
) {
  require 0 <= axis < cell.size, are_volumes_of(volumes, slabs, cell[..axis], limit)
  require are_lengths_of(lengths, slabs, axis, cell[axis], limit)
  require are_shares_of(before, slabs, cell[..axis]), belong_to_slabs(swept, slabs)
  require every box: Size {
    volume_of_box(swept, box) == length_alone(slabs, axis, cell[axis].from, cell[axis].to, box)
  }

  require before.size <= sole_volumes.size
  require is_scaled(sole_volumes[..before.size], before, lengths[0]),
    is_scaled(sole_volumes[before.size..], swept, volumes[0])

  claim are_shares_of(sole_volumes, slabs, cell[..axis + 1])

  prove every box: Size {
    saturated(volume_of_box(sole_volumes, box))
      == saturated(slab_share(slabs, cell[..axis + 1], box))
  } by {
    scaling_adds_up(sole_volumes[..before.size], before, lengths[0], box)
    scaling_adds_up(sole_volumes[before.size..], swept, volumes[0], box)
    saturated_product(volume_of_box(before, box), lengths[0])
    alone_on_one_axis(slabs, cell, axis, limit, box)
  }
}

// A box is alone either on the earlier axes or on the latest, and the rest are uncovered.
proof fn alone_on_one_axis(slabs: [Slab], cell: [Span], axis: Int, limit: Int, box: Int) {
  require 0 <= axis < cell.size, limit > 0

  spec side = cell[axis]

  claim slab_share(slabs, cell[..axis + 1], box)
    == slab_share(slabs, cell[..axis], box) * length_at_depth(
      slabs,
      axis,
      side.from,
      side.to,
      limit,
      0,
    )
      + slab_layer(slabs, cell[..axis], limit, 0) * length_alone(
        slabs, axis, side.from, side.to, box,
      )

  unfold length_at_depth(slabs, axis, side.from, side.to, limit, 0)
  unfold length_alone(slabs, axis, side.from, side.to, box)
  prove every spot in spots_of(cell[..axis]) {
    every at in side.from..side.to {
      is_alone_with(slabs, spot + [at], box, false)
          == (depth_in(slabs, spot) == 1
            and boxes_in(slabs, spot) == box
            and min(depth_on(slabs, axis, at), limit) == 0)
        and is_alone_with(slabs, spot + [at], box, true)
          == (counted_depth(slabs, spot, limit) == 0
            and depth_on(slabs, axis, at) == 1
            and boxes_on(slabs, axis, at) == box)
    }
  } by {
    one_more_axis(slabs, spot, at)
  }

  axes_multiply(
    cell,
    axis,
    spot => is_alone_with(slabs, spot, box, false),
    spot => depth_in(slabs, spot) == 1 and boxes_in(slabs, spot) == box,
    at => min(depth_on(slabs, axis, at), limit) == 0,
  )
  axes_multiply(
    cell,
    axis,
    spot => is_alone_with(slabs, spot, box, true),
    spot => counted_depth(slabs, spot, limit) == 0,
    at => depth_on(slabs, axis, at) == 1 and boxes_on(slabs, axis, at) == box,
  )
  prove slab_share(slabs, cell[..axis + 1], box)
    == spots_of(cell[..axis + 1]).count(spot => is_alone_with(slabs, spot, box, false))
      + spots_of(cell[..axis + 1]).count(spot => is_alone_with(slabs, spot, box, true))
}

// Whether a box is alone at a spot, by a slab that is or isn't on the spot's last axis.
spec fn is_alone_with(slabs: [Slab], spot: [Int], box: Int, is_on_last: Bool) -> Bool {
  at = spot.last() else return false
  depth_in(slabs, spot) == 1
    and boxes_in(slabs, spot) == box
    and is_on_last == (depth_on(slabs, spot.size - 1, at) > 0)
}

// Why the sweeps are right. Nothing here is compiled.

part of slabs

// What the slabs cover of one axis.

spec fn Slab.is_at(self, axis: Int, at: Int) -> Bool {
  @axis == axis and @span.from <= at < @span.to
}

spec fn depth_on(slabs: [Slab], axis: Int, at: Int) -> Int {
  slabs.count(slab => slab.is_at(axis, at))
}

// The sum of the numbers of the boxes that are there.
spec fn boxes_on(slabs: [Slab], axis: Int, at: Int) -> Int {
  slabs.sum(slab => if slab.is_at(axis, at) { Int(slab.box) } else { 0 })
}

spec fn length_at_depth(
  slabs: [Slab],
  axis: Int,
  from: Int,
  to: Int,
  limit: Int,
  depth: Int,
) -> Int {
  opaque

  claim 0 <= result <= max(to - from, 0)

  range_list(from, to).count(at => min(depth_on(slabs, axis, at), limit) == depth)
}

spec fn length_alone(slabs: [Slab], axis: Int, from: Int, to: Int, box: Int) -> Int {
  opaque

  claim 0 <= result <= max(to - from, 0)

  range_list(from, to)
    .count(at => depth_on(slabs, axis, at) == 1 and boxes_on(slabs, axis, at) == box)
}

spec fn are_lengths_of(
  lengths: [Amount],
  slabs: [Slab],
  axis: Int,
  side: Span,
  limit: Int,
) -> Bool {
  lengths.size > min(slabs.count(slab => slab.axis == axis), limit)
    and every depth, length in lengths {
      length == length_at_depth(slabs, axis, side.from, side.to, limit, depth)
    }
}

// The edges, and what they add up to.

spec fn steps(edges: [Edge]) -> Int {
  claim -edges.size <= result <= edges.size

  edges.sum(edge => edge.step)
}

spec fn box_steps(edges: [Edge]) -> Int {
  claim -edges.size * (1 << 56) <= result <= edges.size * (1 << 56)

  proof sum_bounds(edges, edge => edge.step * edge.box, -(1 << 56), 1 << 56)

  edges.sum(edge => edge.step * edge.box)
}

spec fn steps_to(edges: [Edge], at: Int) -> Int {
  edges.sum(edge => if edge.at <= at { edge.step } else { 0 })
}

spec fn box_steps_to(edges: [Edge], at: Int) -> Int {
  edges.sum(edge => if edge.at <= at { edge.step * edge.box } else { 0 })
}

spec fn are_edges_of(edges: [Edge], slabs: [Slab], axis: Int) -> Bool {
  edges.size == 2 * slabs.count(slab => slab.axis == axis)
    and steps(edges) == 0
    and (every edge in edges {
      any slab in slabs {
        slab.axis == axis and slab.span.from <= edge.at <= slab.span.to
      }
    })
    and every at: Int {
      steps_to(edges, at) == depth_on(slabs, axis, at)
        and box_steps_to(edges, at) == boxes_on(slabs, axis, at)
    }
}

proof fn edges_of_one_more(edges: [List<Edge>], slabs: [Slab], slab: Slab) {
  require every axis, those in edges { are_edges_of(those, slabs, axis) }
  require 0 <= slab.axis < edges.size

  spec first = Edge { at: slab.span.from, box: slab.box, step: 1 }
  spec last = Edge { at: slab.span.to, box: slab.box, step: -1 }
  claim are_edges_of(edges[slab.axis] + [first] + [last], slabs + [slab], slab.axis)
  claim every axis, those in edges {
    axis == slab.axis or are_edges_of(those, slabs + [slab], axis)
  }
}

proof fn order_is_free(edges: [Edge], shuffled: [Edge], slabs: [Slab], axis: Int) {
  require are_edges_of(edges, slabs, axis), is_permutation(shuffled, edges)
  claim are_edges_of(shuffled, slabs, axis)
}

// Nothing changes between one edge and the next.
proof fn between_edges(edges: [Edge], slabs: [Slab], axis: Int, passed: Int, from: Int, to: Int) {
  require are_edges_of(edges, slabs, axis), 0 <= passed <= edges.size
  require Int.min_value() <= from, to <= Int.max_value()
  require every edge in edges[..passed] { edge.at <= from }
  require every edge in edges[passed..] { to <= edge.at }
  claim every at in from..to {
    depth_on(slabs, axis, at) == steps(edges[..passed])
      and boxes_on(slabs, axis, at) == box_steps(edges[..passed])
  } by {
    steps_to_prefix(edges, passed, at)
  }
}

proof fn steps_to_prefix(edges: [Edge], passed: Int, at: Int) {
  require 0 <= passed <= edges.size
  require every edge in edges[..passed] { edge.at <= at }
  require every edge in edges[passed..] { at < edge.at }
  claim steps_to(edges, at) == steps(edges[..passed])
  claim box_steps_to(edges, at) == box_steps(edges[..passed])

  prove edges == edges[..passed] + edges[passed..]
  prove steps_to(edges[passed..], at) == 0 and box_steps_to(edges[passed..], at) == 0
}

// What a stretch from `from` to `to`, with the same slabs all along it, adds to the lengths.
proof fn one_more_stretch(
  slabs: [Slab],
  axis: Int,
  start: Int,
  from: Int,
  to: Int,
  limit: Int,
  depth: Int,
  boxes: Int,
) {
  require start <= from <= to
  require every at in from..to {
    depth_on(slabs, axis, at) == depth and boxes_on(slabs, axis, at) == boxes
  }

  claim every i: Int {
    length_at_depth(slabs, axis, start, to, limit, i)
      == length_at_depth(slabs, axis, start, from, limit, i)
        + if i == min(depth, limit) { to - from } else { 0 }
  } by {
    unfold length_at_depth(slabs, axis, start, to, limit, i)
    unfold length_at_depth(slabs, axis, start, from, limit, i)
    range_list_join(start, from, to)
  }

  claim every box: Size {
    length_alone(slabs, axis, start, to, box)
      == length_alone(slabs, axis, start, from, box)
        + if depth == 1 and boxes == box { to - from } else { 0 }
  } by {
    unfold length_alone(slabs, axis, start, to, box)
    unfold length_alone(slabs, axis, start, from, box)
    range_list_join(start, from, to)
  }

  claim if from < to { 0 <= depth <= slabs.count(slab => slab.axis == axis) }
  claim if from < to and depth == 1 {
    any slab in slabs { slab.box == boxes }
  }

  if from < to { few_slabs(slabs, axis, from) }
}

proof fn few_slabs(slabs: [Slab], axis: Int, at: Int) {
  claim depth_on(slabs, axis, at) <= slabs.count(slab => slab.axis == axis)
  claim if depth_on(slabs, axis, at) == 0 { boxes_on(slabs, axis, at) == 0 }
  claim if depth_on(slabs, axis, at) == 1 {
    any slab in slabs { slab.box == boxes_on(slabs, axis, at) }
  }
}

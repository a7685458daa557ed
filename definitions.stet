// Defines the terms that the claims in boxunion.stet use. They build on exact.stet, which says what
// each volume is, and on joining.stet, which says what a patch is. Nothing here is compiled.

part of boxunion

pub spec fn regions_of(boxes: [LabeledBox]) -> [Region] { boxes.map(box => box.bounds) }

// With no region given, the volumes are those in all of space.
pub spec fn scope_of(boxes: [LabeledBox], within: Region?) -> [Span] {
  if within is some(given) { return given.spans }
  all_of_space(boxes.first()?.bounds.spans.size else 1)
}

pub spec fn are_mixed(boxes: [LabeledBox], within: Region?) -> Bool {
  any box in boxes { box.bounds.spans.size != scope_of(boxes, within).size }
}

pub spec fn union_of(boxes: [LabeledBox], within: Region?) -> Int {
  exact_union(regions_of(boxes), scope_of(boxes, within))
}

// The layers run from depth 1 to the deepest that has any volume.
pub spec fn are_layers_of(layers: [Layer], boxes: [LabeledBox], within: Region?) -> Bool {
  layers.last()?.volume != 0
    and (every at, layer in layers { layer.depth == at + 1 })
    and every depth: Int {
      depth < 1
        or exact_layer(regions_of(boxes), scope_of(boxes, within), depth)
          == (layers.get(depth - 1)?.volume else 0)
    }
}

pub spec fn are_shares_of(shares: [Share], boxes: [LabeledBox], within: Region?) -> Bool {
  shares.size == boxes.size and every index, share in shares {
    share.label == boxes[index].label
      and share.volume == exact_share(regions_of(boxes), scope_of(boxes, within), index)
  }
}

pub spec fn is_smallest_around(space: Region, boxes: [LabeledBox]) -> Bool {
  is_around(space.spans, regions_of(boxes)) and has_no_room_to_spare(space.spans, regions_of(boxes))
}

// A spot that's given is in the region and in no box. If none is given, there's no such spot.
pub spec fn is_right_about_gaps(gap: List<Int>?, boxes: [LabeledBox], within: Region) -> Bool {
  if gap is some(spot) {
    is_inside(spot, within.spans) and every box in boxes { not is_inside(spot, box.bounds.spans) }
  } else {
    every spot: List<Int> {
      if is_inside(spot, within.spans) {
        any box in boxes { is_inside(spot, box.bounds.spans) }
      }
    }
  }
}

// It's 100 just when the part is all there is. Otherwise the true figure is at most half a point
// below it, and less than half a point above it unless it's been held at 99.
pub spec fn is_percentage(percent: Int, part: Int, whole: Int) -> Bool {
  if part >= whole { return percent == 100 }

  0 <= percent <= 99
    and (2 * percent - 1) * whole <= 200 * part
    and (percent == 99 or 200 * part < (2 * percent + 1) * whole)
}

// What `list_patches` was asked for, once its region is known.
pub spec data Request {
  boxes: [LabeledBox],
  within: [Span],
  least_depth: Int,
  greatest_depth: Int?,
  limit: Int?,
}

pub spec fn Request.wants(self, spot: [Int]) -> Bool {
  depth = depth_at(spot, regions_of(@boxes))
  is_inside(spot, @within) and @least_depth <= depth <= (@greatest_depth else depth)
}

pub spec fn Request.is_answered_by(self, list: PatchList) -> Bool {
  (every patch in list.patches { @has_patch(patch) })
    and are_in_order(list.patches)
    and @skips_nothing(list.patches)
    and list.has_more
      == (any spot: List<Int> { @wants(spot) and not is_listed(spot, list.patches) })
    and (if list.has_more {
      @limit == list.patches.size
    } else {
      list.patches.size <= (@limit else list.patches.size)
    })
}

// It has the shape that joining gives, and each of its spots is wanted and has just those boxes.
pub spec fn Request.has_patch(self, patch: Patch) -> Bool {
  is_patch(patch.bounds.spans, regions_of(@boxes), @within) and every spot: List<Int> {
    if is_inside(spot, patch.bounds.spans) {
      @wants(spot) and are_names_of(patch.boxes, boxes_at(spot, @boxes), @boxes)
    }
  }
}

// A wanted spot that isn't listed comes after the corners of all the patches that are.
pub spec fn Request.skips_nothing(self, patches: [Patch]) -> Bool {
  every spot: List<Int> {
    if @wants(spot) and not is_listed(spot, patches) {
      every patch in patches { corner_of(patch.bounds.spans) < spot }
    }
  }
}

pub spec fn is_listed(spot: [Int], patches: [Patch]) -> Bool {
  any patch in patches { is_inside(spot, patch.bounds.spans) }
}

pub spec fn are_in_order(patches: [Patch]) -> Bool {
  every later, patch in patches {
    every earlier in 0..later {
      corner_of(patches[earlier].bounds.spans) < corner_of(patch.bounds.spans)
    }
  }
}

// The positions of the boxes that cover a spot, in order.
pub spec fn boxes_at(spot: [Int], boxes: [LabeledBox]) -> [Int] {
  range_list(0, boxes.size)
    .filter(index => 0 <= index < boxes.size and is_inside(spot, boxes[index].bounds.spans))
}

pub spec fn are_names_of(names: [NamedBox], indexes: [Int], boxes: [LabeledBox]) -> Bool {
  names.size == indexes.size and every at, name in names {
    name.index == indexes[at] and boxes.get(name.index)?.label == name.label
  }
}

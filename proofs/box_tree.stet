// Why a tree finds the right boxes. Nothing here is compiled.

part of box_tree

spec fn Node.indexes(self) -> [Int] {
  match @contents {
    :leaf(indexes) => indexes
    :fork(lower, upper) => lower.indexes() + upper.indexes()
  }
}

// Each hull is around its node's boxes.
spec fn Node.is_sound(self, boxes: [Region]) -> Bool {
  (every index in @indexes() {
    0 <= index < boxes.size and is_part_of(boxes[index].spans, @hull.spans)
  })
    and match @contents {
      :leaf(_) => true
      :fork(lower, upper) => lower.is_sound(boxes)
        and upper.is_sound(boxes)
        and lower.hull.spans.size == upper.hull.spans.size == @hull.spans.size
    }
}

proof fn has_every_position(indexes: [Int], size: Int) {
  require is_permutation(indexes, range_list(0, size))

  claim every index in 0..size { indexes.has(index) } by {
    prove range_list(0, size)[index] == index
  }
}

proof fn in_any_order(indexes: [Int], boxes: [Region], window: [Span]) {
  require is_permutation(indexes, range_list(0, boxes.size))

  spec found = those_meeting(indexes, boxes, window)
  claim is_permutation(found, those_meeting(range_list(0, boxes.size), boxes, window))
  claim every index, box in boxes { found.has(index) or not meets(box.spans, window) }

  has_every_position(indexes, boxes.size)
  permutation_filter(
    indexes,
    range_list(0, boxes.size),
    index => 0 <= index < boxes.size and meets(boxes[index].spans, window),
  )
}

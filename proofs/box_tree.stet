// Why a tree finds the right boxes. Nothing here is compiled.

part of box_tree

spec fn Node.indexes(self) -> [Int] {
  match @contents {
    :leaf(indexes) => indexes
    :fork(lower, upper) => lower.indexes() + upper.indexes()
  }
}

// Each hull is around its node's boxes.
spec fn Node.is_sound(self, boxes: [Region]) -> Bool {
  (every index in @indexes() {
    0 <= index < boxes.size and is_part_of(boxes[index].spans, @hull.spans)
  })
    and match @contents {
      :leaf(_) => true
      :fork(lower, upper) => lower.is_sound(boxes)
        and upper.is_sound(boxes)
        and lower.hull.spans.size == upper.hull.spans.size == @hull.spans.size
    }
}

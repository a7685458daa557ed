// Why a tree finds the right boxes. Nothing here is compiled.

part of box_tree

spec fn Node.indexes(self) -> [Int] {
  match @contents {
    :leaf(indexes) => indexes
    :fork(lower, upper) => lower.indexes() + upper.indexes()
  }
}

// Each hull is around its node's boxes.
spec fn Node.is_sound(self, boxes: [Region]) -> Bool {
  (every index in @indexes() {
    0 <= index < boxes.size and is_part_of(boxes[index].spans, @hull.spans)
  })
    and match @contents {
      :leaf(_) => true
      :fork(lower, upper) => lower.is_sound(boxes)
        and upper.is_sound(boxes)
        and lower.hull.spans.size == upper.hull.spans.size == @hull.spans.size
    }
}

spec fn is_solid(index: Int, boxes: [Region]) -> Bool {
  0 <= index < boxes.size and every span in boxes[index].spans { span.from < span.to }
}

spec fn solid_ones(boxes: [Region]) -> [Int] {
  range_list(0, boxes.size).filter(index => is_solid(index, boxes))
}

proof fn only_solid_ones_meet(boxes: [Region], window: [Span]) {
  claim those_meeting(solid_ones(boxes), boxes, window)
    == those_meeting(range_list(0, boxes.size), boxes, window)
  claim every index, box in boxes { solid_ones(boxes).has(index) or not meets(box.spans, window) }

  sifting_first(range_list(0, boxes.size), boxes, window)
}

proof fn sifting_first(indexes: [Int], boxes: [Region], window: [Span]) {
  claim those_meeting(indexes.filter(index => is_solid(index, boxes)), boxes, window)
    == those_meeting(indexes, boxes, window)

  if indexes.last() is some(last) {
    sifting_first(indexes[..indexes.size - 1], boxes, window)
    prove if 0 <= last < boxes.size and meets(boxes[last].spans, window) { is_solid(last, boxes) }
  }
}

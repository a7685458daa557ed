// Finds the boxes near a place without looking at all the others.

part proofs/box_tree

import ./choose_cut
import ./hull { hull_of }
import ./region { Region, Span }
import ./spots { is_part_of, meets }

pub type BoxTree { pub readonly boxes: [read Region], root: Node }
  claim every box in @boxes { box.spans.size == @root.hull.spans.size }
  claim @root.is_sound(@boxes)
  claim is_permutation(@root.indexes(), solid_ones(@boxes))

// The hull is a region around all the node's boxes. A search skips a node whose hull it misses.
type Node { hull: Region, contents: Contents }

// A leaf has the positions of its boxes.
type Contents = leaf(List<Int>) | fork(Node, Node)

const leaf_size = 8

pub spec fn BoxTree.dimensions(self) -> Int { @root.hull.spans.size }

pub fn BoxTree.new(boxes: [read Region], dimensions: Int) -> BoxTree {
  proved require 0 < dimensions <= 1 << 48, every box in boxes { box.spans.size == dimensions }

  claim result.boxes == boxes and result.dimensions() == dimensions

  // An empty box overlaps nothing, and would only stretch the hulls.
  solid = List.filled_by(boxes.size, index => index).filter(index => not boxes[index].is_empty())
  BoxTree { boxes, root: build(solid, boxes, dimensions, 0) }
}

// Halves the boxes on one axis after another.
// allow(deep-input): each level has half of the boxes.
fn build(take indexes: List<Int>, boxes: [read Region], dimensions: Int, turn: Size) -> Node {
  proved require turn < dimensions <= 1 << 48
  proved require every box in boxes { box.spans.size == dimensions }
  proved require every index in indexes { 0 <= index < boxes.size }

  claim result.is_sound(boxes) and result.hull.spans.size == dimensions
  claim is_permutation(result.indexes(), old indexes)
  claim never panics except ["deep recursion"]
  claim terminates
  decreases indexes.size

  if indexes.size <= leaf_size {
    hull = hull_of(indexes.map(index => boxes[index]), dimensions)
    return Node { hull, contents: :leaf(indexes) }
  }

  axis = choose_cut.axis_for_tree(indexes, boxes, dimensions, turn)

  // `select_nth` would be quicker, but the prover can't show that it keeps all the items here.
  indexes.sort_with((a, b) => is_lower(boxes[a], boxes[b], axis))

  higher = indexes.split_off(indexes.size / 2)
  lower = build(indexes, boxes, dimensions, (turn + 1) % dimensions)
  upper = build(higher, boxes, dimensions, (turn + 1) % dimensions)
  Node { hull: hull_of([lower.hull, upper.hull], dimensions), contents: :fork(lower, upper) }
}

// Ties go to the next axis, or the halves of a row of boxes would each reach along all of it.
fn is_lower(a: Region, b: Region, start: Size) -> Bool {
  proved require start < a.spans.size == b.spans.size

  claim never panics

  for step in 0..a.dimensions() {
    axis = (start + step) % a.dimensions()
    (mine, other) = (a.spans[axis], b.spans[axis])
    if mine != other { return (mine.from, mine.to) < (other.from, other.to) }
  }

  false
}

// Returns the positions of the boxes that overlap the window, in no particular order.
pub fn BoxTree.overlapping(self, window: Region) -> List<Int> {
  proved require window.spans.size == @dimensions()

  claim is_permutation(result, those_meeting(range_list(0, @boxes.size), @boxes, window.spans))
  claim every index in result {
    0 <= index < @boxes.size and meets(@boxes[index].spans, window.spans)
  }

  claim every index, box in @boxes { result.has(index) or not meets(box.spans, window.spans) }

  proof only_solid_ones_meet(@boxes, window.spans)
  var found = List<Int>()
  @root.collect(@boxes, window, edit found)
  found
}

pub spec fn those_meeting(indexes: [Int], boxes: [Region], window: [Span]) -> [Int] {
  indexes.filter(index => 0 <= index < boxes.size and meets(boxes[index].spans, window))
}

// allow(deep-input): each level has half of the boxes.
fn Node.collect(self, boxes: [read Region], window: Region, edit found: List<Int>) {
  proved require @is_sound(boxes), window.spans.size == @hull.spans.size

  claim found == old found + those_meeting(@indexes(), boxes, window.spans)
  claim never panics except ["deep recursion"]
  claim terminates

  if not @hull.overlaps(window) { return }

  match @contents {
    :leaf(indexes) => for index in indexes {
      if boxes[index].overlaps(window) { found.push(index) }
    }
    :fork(lower, upper) => {
      lower.collect(boxes, window, edit found)
      upper.collect(boxes, window, edit found)
    }
  }
}

// Lowers the window's end on one axis to the first face of a box inside it.
pub fn BoxTree.stop_at_first_face(self, edit window: Region, axis: Int) {
  proved require window.spans.size == @dimensions(), 0 <= axis < window.spans.size

  claim is_shortened(window.spans, old window.spans, axis)
  claim every box in @boxes { spans_or_misses(box.spans, window.spans, axis) }

  @root.stop_at_first_face(@boxes, edit window, axis)
}

// Only the end on that axis has moved, and not so far as to leave nothing.
pub spec fn is_shortened(window: [Span], whole: [Span], axis: Int) -> Bool {
  window.size == whole.size and every other, side in window {
    side == whole[other]
      or (other == axis and whole[axis].from == side.from < side.to < whole[axis].to)
  }
}

pub spec fn spans_or_misses(box: [Span], window: [Span], axis: Int) -> Bool {
  not meets(box, window) or (0 <= axis < window.size and box[axis].covers(window[axis]))
}

// allow(deep-input): each level has half of the boxes.
fn Node.stop_at_first_face(self, boxes: [read Region], edit window: Region, axis: Int) {
  proved require @is_sound(boxes),
    window.spans.size == @hull.spans.size,
    0 <= axis < window.spans.size

  claim is_shortened(window.spans, old window.spans, axis)
  claim every index in @indexes() { spans_or_misses(boxes[index].spans, window.spans, axis) }
  claim never panics except ["deep recursion"]
  claim terminates

  if not @hull.overlaps(window) { return }

  match @contents {
    :leaf(indexes) => for index in indexes {
      if not boxes[index].overlaps(window) { continue }

      (side, span) = (window.spans[axis], boxes[index].spans[axis])
      to = if span.from > side.from { span.from } else { min(span.to, side.to) }
      window.spans[axis] = Span { from: side.from, to }
    }
    // The nearer half goes first, since a face in it may spare searching the other.
    :fork(lower, upper) => if lower.hull.spans[axis].from <= upper.hull.spans[axis].from {
      lower.stop_at_first_face(boxes, edit window, axis)
      upper.stop_at_first_face(boxes, edit window, axis)
    } else {
      upper.stop_at_first_face(boxes, edit window, axis)
      lower.stop_at_first_face(boxes, edit window, axis)
    }
  }
}

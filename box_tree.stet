// Finds the boxes near a place without looking at all the others.

import sorted
import ./region { Region, Span }

// A box, and its position in the caller's list.
pub data Entry { index: Int, bounds: Region }

// The hull is a region around all the tree's boxes. A search skips a tree whose hull it misses.
pub type BoxTree { hull: Region, contents: Contents }

type Contents = leaf(List<Entry>) | fork(BoxTree, BoxTree)

const leaf_size = 8

// Every box needs `dimensions` axes.
pub fn BoxTree.new(boxes: [read Region], dimensions: Int) -> BoxTree {
  var entries = List.filled_by(boxes.size, index => Entry { index, bounds: boxes[index] })
  build(edit entries, dimensions, 0)
}

// Halves the boxes on one axis after another.
// allow(deep-input): each level has half of the boxes.
fn build(edit entries: [Entry], dimensions: Int, axis: Int) -> BoxTree {
  if entries.size <= leaf_size {
    var hull = entries.first()?.bounds
      else Region { spans: List.filled(dimensions, Span { from: 0, to: 0 }) }

    for entry in entries { hull = around(hull, entry.bounds) }
    return BoxTree { hull, contents: :leaf(copy entries) }
  }

  middle = entries.size / 2
  sorted.select_nth(edit entries, middle, (a, b) => is_lower(a.bounds, b.bounds, axis))
  lower = build(edit entries[..middle], dimensions, (axis + 1) % dimensions)
  upper = build(edit entries[middle..], dimensions, (axis + 1) % dimensions)
  BoxTree { hull: around(lower.hull, upper.hull), contents: :fork(lower, upper) }
}

// Ties go to the next axis, or the halves of a row of boxes would each reach along all of it.
fn is_lower(a: Region, b: Region, start: Int) -> Bool {
  for turn in 0..a.dimensions() {
    axis = (start + turn) % a.dimensions()
    (mine, other) = (a.spans[axis], b.spans[axis])
    if mine != other { return (mine.from, mine.to) < (other.from, other.to) }
  }

  false
}

fn around(a: Region, b: Region) -> Region {
  Region {
    spans: List.filled_by(a.dimensions(), axis => Span {
      from: min(a.spans[axis].from, b.spans[axis].from),
      to: max(a.spans[axis].to, b.spans[axis].to),
    }),
  }
}

// Returns the positions of the boxes that overlap the window, in no particular order.
pub fn BoxTree.overlapping(self, window: Region) -> List<Int> {
  var indexes = List<Int>()
  @collect(window, edit indexes)
  indexes
}

// allow(deep-input): each level has half of the boxes.
fn BoxTree.collect(self, window: Region, edit indexes: List<Int>) {
  if not @hull.overlaps(window) { return }

  match @contents {
    :leaf(entries) => for entry in entries {
      if entry.bounds.overlaps(window) { indexes.push(entry.index) }
    }
    :fork(lower, upper) => {
      lower.collect(window, edit indexes)
      upper.collect(window, edit indexes)
    }
  }
}

// Lowers the window's end on one axis to the first face of a box inside it. Every box that still
// overlaps the window then spans it on that axis.
// allow(deep-input): each level has half of the boxes.
pub fn BoxTree.stop_at_first_face(self, edit window: Region, axis: Int) {
  if not @hull.overlaps(window) { return }

  match @contents {
    :leaf(entries) => for entry in entries {
      if not entry.bounds.overlaps(window) { continue }

      (side, span) = (window.spans[axis], entry.bounds.spans[axis])
      to = if span.from > side.from { span.from } else { min(span.to, side.to) }
      window.spans[axis] = Span { from: side.from, to }
    }
    :fork(lower, upper) => {
      lower.stop_at_first_face(edit window, axis)
      upper.stop_at_first_face(edit window, axis)
    }
  }
}

// Chooses where to cut a cell in two.

import sorted
import ./region { Region, Span }

pub data Cut { axis: Int, at: Int }

// Cuts at the median face, on the first axis from `start` that has any inside the cell. Each cut
// halves the faces on its axis, so a recursion is only about log2(boxes) deep for each axis.
// `span_of` gives a box's span on an axis, or none to leave that box out.
pub fn at_median<T>(boxes: [T], cell: Region, start: Int, span_of: fn(T, Int) -> Span?) -> Cut {
  claim 0 <= result.axis < cell.spans.size
  claim cell.spans[result.axis].from < result.at < cell.spans[result.axis].to

  for turn in 0..cell.dimensions() {
    axis = (start + turn) % cell.dimensions()
    side = cell.spans[axis]
    var faces = List<Int>()
    faces.reserve(2 * boxes.size)
    for box in boxes {
      span = span_of(box, axis) else continue
      if side.from < span.from < side.to { faces.push(span.from) }
      if side.from < span.to < side.to { faces.push(span.to) }
    }

    if faces.is_empty() { continue }

    middle = faces.size / 2
    sorted.select_nth(edit faces, middle, (a, b) => a < b)
    return Cut { axis, at: faces[middle] }
  }

  panic("a box that overlaps a cell without spanning it has a face inside it")
}

// Keeps the lowest corners that a search has found, to tell it which places no longer matter.

import ./cuts { Cut }
import ./region { Region }

pub type Shortlist {
  limit: Int,
  // The last in order is on top.
  corners: Heap<List<Int>> = Heap(),
  has_dropped_any: Bool = false,
}

pub fn Shortlist.new(limit: Int) -> Shortlist { Shortlist { limit } }

pub fn Shortlist.add(edit self, take corner: List<Int>) {
  @corners.push(corner, is_later)
  if @corners.size > @limit {
    @corners.pop(is_later)
    @has_dropped_any = true
  }
}

fn is_later(a: [Int], b: [Int]) -> Bool { a > b }

// Whether a patch with this corner would change neither the list nor that some were left out.
pub fn Shortlist.rules_out(self, corner: [Int]) -> Bool {
  @has_dropped_any and (@corners.peek().map(last => not is_later(last, corner)) else true)
}

// Returns a cut toward parting the spots that are ruled out from the others, if the cell has both.
// Halving the cell on each axis in turn would search most of it before they were apart.
pub fn Shortlist.cut_through(self, cell: Region) -> Cut? {
  if not @has_dropped_any { return none }

  last = try @corners.peek()
  for axis, side in cell.spans {
    at = last[axis]
    if not side.has(at) { return none }
    if side.from < at { return Cut { axis, at } }
    if at + 1 < side.to { return Cut { axis, at: at + 1 } }
  }

  none
}

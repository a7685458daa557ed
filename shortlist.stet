// Keeps the lowest corners that a search has found, to tell it which places no longer matter.

pub type Shortlist {
  pub readonly limit: Int,
  // The last in order is on top.
  corners: Heap<List<Int>> = Heap(),
  has_dropped_any: Bool = false,
  pub readonly added: ProofOnly<List<List<Int>>> = proof_only([]),
}
  claim is_heap(@corners.items(), (a, b) => a > b)
  claim every corner in @corners.items() { @added.has(corner) }
  claim every spot: List<Int> {
    count_up_to(spot, @corners.items()) == min(count_up_to(spot, @added), @limit)
  }
  claim @corners.size == min(@added.size, @limit) and @has_dropped_any == (@added.size > @limit)

// Some corner is left out already, and a full list of them comes no later than this spot.
pub spec fn is_ruled_out(spot: [Int], corners: [List<Int>], limit: Int) -> Bool {
  corners.size > limit and count_up_to(spot, corners) >= limit
}

pub spec fn count_up_to(spot: [Int], corners: [List<Int>]) -> Int {
  corners.count(corner => corner <= spot)
}

pub fn Shortlist.new(limit: Int) -> Shortlist {
  proved require limit >= 0

  claim result.limit == limit and result.added.is_empty()

  Shortlist { limit }
}

pub fn Shortlist.add(edit self, take corner: List<Int>) {
  claim @added == old @added + [old corner] and @limit == old @limit

  @added = proof_only(@added + [corner])
  proof are_ordered(@corners.items() + [corner])
  @corners.push(corner, (a, b) => a > b)
  if @corners.size > @limit {
    proof are_ordered(@corners.items())
    spec before = @corners.items()
    last = @corners.pop((a, b) => a > b) else panic("a corner was just added")
    proof dropping_the_last(before, last, @corners.items())
    @has_dropped_any = true
  }
}

// Whether a patch with this corner would change neither the list nor that some were left out.
pub fn Shortlist.rules_out(self, corner: [Int]) -> Bool {
  claim result == is_ruled_out(corner, @added, @limit)

  if not @has_dropped_any { return false }

  last = @corners.peek() else return true
  proof heap_root_is_minimum(@corners.items(), (a, b) => a > b)
  prove if last <= corner {
    every kept in @corners.items() { kept <= corner }
  }

  last <= corner
}

// Returns the last corner that's kept, once some have been dropped. It's the first spot that's
// ruled out.
pub fn Shortlist.cutoff(self) -> [Int]? {
  claim if result is some(corner) { @added.has(corner) }
  claim never panics

  if @has_dropped_any { @corners.peek() } else { none }
}

proof fn are_ordered(corners: [List<Int>]) { claim is_strict_weak_order(corners, (a, b) => a > b) }

proof fn dropping_the_last(before: [List<Int>], last: List<Int>, after: [List<Int>]) {
  require is_permutation(after + [last], before), every corner in before { corner <= last }

  claim every spot: List<Int> {
    count_up_to(spot, after) == min(count_up_to(spot, before), after.size)
  } by {
    prove if last <= spot {
      every corner in after { corner <= spot }
    }
  }
}

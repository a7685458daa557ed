// The geometry of a single box: its bounds, its volume, and how it relates to another.

// The whole numbers from `from` up to, but not including, `to`. Leaving `to` out is what keeps two
// spans that touch from overlapping.
pub data Span { from: Int, to: Int } where from <= to

// A box with one span on each axis.
pub data Region { spans: List<Span> } where spans.size > 0

pub type InvalidBounds = no_axes | reversed(Int)

InvalidBounds is Shown {
  fn text(self) -> Text {
    match self {
      :no_axes => "a box needs at least one axis"
      :reversed(axis) => "the bounds on axis {axis} end before they begin"
    }
  }
}

pub data Overflow {}

Overflow is Shown {
  fn text(self) -> Text { "the volume is more than {Int.max_value()}" }
}

pub fn Span.has(self, at: Int) -> Bool { @from <= at < @to }

pub fn Span.is_empty(self) -> Bool { @from == @to }

pub fn Span.overlaps(self, other: Span) -> Bool { max(@from, other.from) < min(@to, other.to) }

internal fn Span.covers(self, other: Span) -> Bool { @from <= other.from and other.to <= @to }

// The part that two overlapping spans share.
internal fn Span.clipped_to(self, other: Span) -> Span {
  Span { from: max(@from, other.from), to: min(@to, other.to) }
}

// Makes a region from a (from, to) pair for each axis.
pub fn Region.new(bounds: [(Int, Int)]) -> Region fails InvalidBounds {
  claim fails == (bounds.is_empty() or bounds.any(((from, to)) => from > to))
  claim if succeeds {
    result.spans.size == bounds.size
      and every axis, span in result.spans { (span.from, span.to) == bounds[axis] }
  }

  if bounds.is_empty() { fail :no_axes }
  if bounds.find_where(((from, to)) => from > to) is some(axis) { fail :reversed(axis) }
  Region { spans: bounds.map(((from, to)) => Span { from, to }) }
}

pub fn Region.dimensions(self) -> Int { @spans.size }

// A region or a box is empty if it has no volume, however long its other sides are.
pub fn Region.is_empty(self) -> Bool { @spans.any(span => span.is_empty()) }

// Whether the region has a spot, which is a unit cube that's named by its lowest corner.
pub fn Region.has(self, spot: [Int]) -> Bool {
  require spot.size == @spans.size

  claim result == is_inside(spot, @spans)

  @spans.size.all_below(axis => @spans[axis].has(spot[axis]))
}

// Whether the regions share any volume. Two that merely touch don't.
pub fn Region.overlaps(self, other: Region) -> Bool {
  require other.spans.size == @spans.size

  claim result == any spot: List<Int> { is_inside(spot, @spans) and is_inside(spot, other.spans) }

  spec corner =
    range_list(0, @spans.size).map(axis => max(@spans[axis].from, other.spans[axis].from))
  prove if every axis, span in @spans { span.overlaps(other.spans[axis]) } {
    is_inside(corner, @spans) and is_inside(corner, other.spans)
  }

  @spans.size.all_below(axis => @spans[axis].overlaps(other.spans[axis]))
}

// Whether this region reaches at least as far as the other does, both ways on every axis.
internal fn Region.covers(self, other: Region) -> Bool {
  require other.spans.size == @spans.size

  @spans.size.all_below(axis => @spans[axis].covers(other.spans[axis]))
}

internal fn Region.with_span(take self, axis: Int, span: Span) -> Region {
  var spans = @spans
  spans[axis] = span
  Region { spans }
}

// The lowest corner.
internal fn Region.corner(self) -> List<Int> { @spans.map(span => span.from) }

// The part that two overlapping regions share.
internal fn Region.clipped_to(self, other: Region) -> Region {
  claim result.spans.size == @spans.size
  claim if other.spans.size == @spans.size {
    every spot: List<Int> {
      is_inside(spot, result.spans) == (is_inside(spot, @spans) and is_inside(spot, other.spans))
    }
  }

  Region { spans: List.filled_by(@spans.size, axis => @spans[axis].clipped_to(other.spans[axis])) }
}

pub fn Region.volume(self) -> Int fails Overflow {
  claim if exact_volume(@spans) > Int.max_value() {
    fails
  } else {
    succeeds and result == exact_volume(@spans)
  }

  Int.of(@wide_volume() else fail Overflow {}) else fail Overflow {}
}

// Returns none if even an i128 is too small.
internal fn Region.wide_volume(self) -> i128? {
  claim if result is some(volume) {
    volume == exact_volume(@spans)
  } else {
    exact_volume(@spans) > i128.max_value()
  }

  // The other sides of an empty region may be too large to multiply.
  if @is_empty() { return 0 }

  var volume: i128 = 1
  for axis, span in @spans {
    invariant volume == exact_volume(@spans[..axis])

    volume = try volume.checked_mul(i128(span.to) - span.from)
  }

  volume
}

// Claims are written in terms of these definitions, which are never compiled.

pub spec fn is_inside(spot: [Int], spans: [Span]) -> Bool {
  spot.size == spans.size and every axis, span in spans { span.from <= spot[axis] < span.to }
}

pub spec fn exact_volume(spans: [Span]) -> Int {
  claim result >= 0
  claim (result == 0) == any span in spans { span.from == span.to }

  last = spans.last() else return 1
  exact_volume(spans[..spans.size - 1]) * (last.to - last.from)
}

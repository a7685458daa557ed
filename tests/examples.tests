// Cases that were worked out by hand.
import boxunion {
  InvalidBounds, LabeledBox, Layer, MixedDimensions, Overflow, Region, Share, find_gap,
  list_patches, measure, sole_shares, union_volume,
}
import ./shapes { box, least, most }

test "what two boxes share is counted once" {
  expect union_volume([box([(0, 4), (0, 4)]), box([(2, 6), (2, 6)])]) == 28
  expect union_volume([box([(0, 2), (0, 2), (0, 2)]), box([(1, 3), (1, 3), (1, 3)])]) == 15
}

test "only what's inside the region is counted" {
  boxes = [box([(0, 4), (0, 4)]), box([(2, 6), (2, 6)])]
  expect union_volume(boxes, Region([(3, 9), (0, 5)])) == 11
  expect union_volume(boxes, Region([(6, 9), (0, 9)])) == 0
  expect union_volume(boxes, Region([(3, 3), (0, 9)])) == 0
}

test "no boxes, or empty ones, have no volume" {
  expect union_volume([]) == 0
  expect union_volume([], Region([(least, most), (least, most)])) == 0
  expect union_volume([box([(least, most), (least, most), (5, 5)])]) == 0
}

test "boxes need the same dimensions as each other and the region" {
  line = box([(0, 1)])
  square = box([(0, 1), (0, 1)])
  expect union_volume([line, square]) fails MixedDimensions { index: 1, found: 2, expected: 1 }
  expect union_volume([line], square.bounds) fails MixedDimensions {
    index: 0,
    found: 1,
    expected: 2,
  }
}

test "an empty box still has its axes counted" {
  boxes = [box([(3, 3), (0, 1), (0, 1)]), box([(0, 1), (0, 1)]), box([(0, 1)])]
  expect measure(boxes) fails MixedDimensions { index: 1, found: 2, expected: 3 }
  expect list_patches(boxes, none, 0) fails MixedDimensions { index: 1, found: 2, expected: 3 }
}

test "a union is exact up to the largest Int, and reported beyond it" {
  expect union_volume([box([(0, most)]), box([(0, most)]), box([(5, 9)])]) == most
  expect union_volume([box([(0, most)]), box([(-5, -4)])]) fails Overflow {}
  expect union_volume([box([(least, most)])]) fails Overflow {}
}

test "the shares fail if the union overflows, even where each would be 0" {
  twins = List.filled(2, box([(0, 4_294_967_296), (0, 2_147_483_648)]))
  expect sole_shares(twins) fails Overflow {}

  narrower = Region([(1, 4_294_967_296), (0, 2_147_483_648)])
  expect sole_shares(twins, narrower).map(share => share.volume) == [0, 0]
  expect union_volume(twins, narrower) == 9_223_372_034_707_292_160
}

test "a huge region or box is no overflow if the answer fits" {
  corners = [box([(least, least + 2), (least, least + 3)]), box([(most - 1, most), (0, 4)])]
  expect union_volume(corners) == 10
  expect union_volume([box([(least, most), (least, most)])], Region([(0, 2), (0, 3)])) == 6
}

test "a report has the volume at each depth, and each box's share" {
  report = measure([
    LabeledBox("low", [(0, 4), (0, 4)]),
    LabeledBox("high", [(2, 6), (2, 6)]),
    LabeledBox("inner", [(3, 5), (3, 4)]),
  ])

  expect report.within == Region([(0, 6), (0, 6)])
  expect report.union == 28
  expect report.layers == [
    Layer { depth: 1, volume: 23 },
    Layer { depth: 2, volume: 4 },
    Layer { depth: 3, volume: 1 },
  ]
  expect report.shares == [
    Share { label: "low", volume: 12 },
    Share { label: "high", volume: 11 },
    Share { label: "inner", volume: 0 },
  ]
}

test "boxes that merely touch are never two deep" {
  report = measure([box([(0, 2), (0, 2)]), box([(2, 4), (0, 2)]), box([(4, 5), (2, 3)])])
  expect report.layers == [Layer { depth: 1, volume: 9 }]
  expect report.shares.map(share => share.volume) == [4, 4, 1]
}

test "twins contribute nothing alone, even under one label" {
  twins = [box([(0, 3), (0, 2)]), box([(0, 3), (0, 2)])]
  expect measure(twins).layers == [Layer { depth: 1, volume: 0 }, Layer { depth: 2, volume: 6 }]
  expect sole_shares(twins).map(share => share.volume) == [0, 0]
}

test "an empty box has a share of nothing, and doesn't stretch the region" {
  report = measure([box([(9, 9), (0, 50)]), box([(0, 3), (0, 2)])])
  expect report.within == Region([(0, 3), (0, 2)])
  expect report.shares.map(share => share.volume) == [0, 6]
  expect measure([]).within.is_empty() and measure([]).layers.is_empty()
}

test "if every box is empty, so is the default region, and a given one is all uncovered" {
  boxes = [box([(5, 5), (0, 9)]), box([(1, 7), (3, 3)])]
  report = measure(boxes)
  expect report.within.dimensions() == 2 and report.within.volume() == 0
  expect report.union == 0 and report.layers.is_empty()
  expect report.shares.map(share => share.volume) == [0, 0]
  expect report.status_line() == "fully covered"

  given = measure(boxes, Region([(0, 9), (0, 9)]))
  expect given.status_line() == "0% covered" and given.uncovered_volume() == 81
}

test "thin plates that cross in a cell too large to measure are no overflow" {
  long = 1 << 61
  report = measure([box([(0, long), (7, 8)]), box([(7, 8), (0, long)])])
  expect report.layers.map(layer => layer.volume) == [2 * long - 2, 1]
}

test "a pinwheel leaves one spot, until that's filled" {
  square = Region([(0, 3), (0, 3)])
  pinwheel: List<LabeledBox> = [
    box([(0, 2), (0, 1)]),
    box([(2, 3), (0, 2)]),
    box([(1, 3), (2, 3)]),
    box([(0, 1), (1, 3)]),
  ]
  expect find_gap(pinwheel, square) == [1, 1]
  expect find_gap(pinwheel + [box([(1, 1), (0, 3)])], square) == [1, 1]
  expect find_gap(pinwheel + [box([(1, 2), (1, 2)])], square) is none
}

test "a region with no volume is covered, and any other needs boxes" {
  expect find_gap([], Region([(0, 9), (4, 4)])) is none
  expect find_gap([], Region([(7, 8)])) == [7]
  expect find_gap([box([(0, 1)])], Region([(0, 0), (0, 0)])) fails MixedDimensions {
    index: 0,
    found: 1,
    expected: 2,
  }
}

test "the last spot of the largest region is found" {
  everything = Region([(least, most), (least, most)])
  boxes = [box([(least, most - 1), (least, most)]), box([(least, most), (least, most - 1)])]
  expect find_gap(boxes, everything) == [most - 1, most - 1]
}

test "a report says what's left of its region" {
  boxes = [box([(0, 2), (0, 1)]), box([(0, 1), (1, 2)])]
  report = measure(boxes)
  expect report.gap == [1, 1] and not report.is_covered() and report.uncovered_volume() == 1

  strip = measure(boxes, Region([(0, 1), (0, 2)]))
  expect strip.gap is none and strip.is_covered() and strip.uncovered_volume() == 0
}

test "what's left overflows by itself, and only if it's too large" {
  line = Region([(-1, most)])
  expect measure([box([(0, 1)])], line).uncovered_volume() == most
  expect measure([], line).uncovered_volume() fails Overflow {}
}

test "each failure says what's wrong" {
  expect "{MixedDimensions { index: 3, found: 1, expected: 2 }}" == "box 3 has 1 axis, not 2"
  expect "{MixedDimensions { index: 1, found: 2, expected: 3 }}" == "box 1 has 2 axes, not 3"
  expect "{InvalidBounds.no_axes}" == "a box needs at least one axis"
  expect "{InvalidBounds.reversed(1)}" == "the bounds on axis 1 end before they begin"
  expect "{Overflow {}}" == "the volume is more than 9223372036854775807"
}

test "making a box names the first axis whose bounds are reversed" {
  expect LabeledBox("box", [(0, 1), (5, 2), (9, 3)]) fails InvalidBounds.reversed(1)
}

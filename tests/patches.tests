// Lists of patches that were worked out by hand.
import boxunion {
  InvalidRequest, LabeledBox, MixedDimensions, Overflow, PatchList, Region, list_patches, measure,
}
import ./shapes { box, hall, hall_bookings, least, most }

// A last line of dots says that some patches were left out.
fn lines(list: PatchList) -> List<Text> {
  var shown = list.patches.map(patch => {
    bounds = patch.bounds.spans.map(span => "{span.from}..{span.to}").join(" x ")
    names = patch.boxes.map(named => "{named.index} {named.label}").join(", ")
    if names.is_empty() { bounds } else { "{bounds}: {names}" }
  })

  if list.has_more { shown.push("...") }
  shown
}

const clashes: List<Text> = [
  "11..12 x 1..4: 0 choir, 2 yoga",
  "12..13 x 1..2: 1 chess, 2 yoga",
  "13..14 x 1..2: 1 chess, 2 yoga, 3 quiz",
  "13..14 x 2..3: 2 yoga, 3 quiz",
  "14..15 x 1..2: 1 chess, 2 yoga",
]

test "the hall's clashes name their bookings, and never two that merely touch" {
  expect lines(list_patches(hall_bookings(), hall(), least_depth: 2)) == clashes
}

test "the hall's free and singly booked stretches are joined in time first" {
  expect lines(list_patches(hall_bookings(), hall(), 0, 0)) == ["15..17 x 2..4"]
  expect lines(list_patches(hall_bookings(), hall(), 1, 1)) == [
    "9..12 x 0..1: 0 choir",
    "9..11 x 1..4: 0 choir",
    "12..17 x 0..1: 1 chess",
    "12..13 x 2..3: 2 yoga",
    "12..15 x 3..4: 2 yoga",
    "14..15 x 2..3: 2 yoga",
    "15..17 x 1..2: 1 chess",
  ]
}

test "a limit keeps the first patches, and says whether it left any out" {
  expect lines(list_patches(hall_bookings(), hall(), 2, limit: 2)) == clashes[..2] + ["..."]
  expect lines(list_patches(hall_bookings(), hall(), 2, limit: each(5, most))) == clashes
  expect lines(list_patches(hall_bookings(), hall(), 3, limit: 0)) == ["..."]
  expect lines(list_patches(hall_bookings(), hall(), 4, limit: 0)) == []
}

test "the space around a cube is six patches" {
  cube = LabeledBox("cube", [(1, 2), (1, 2), (1, 2)])
  expect lines(list_patches([cube], Region([(0, 3), (0, 3), (0, 3)]), 0, 0)) == [
    "0..3 x 0..3 x 0..1",
    "0..3 x 0..1 x 1..2",
    "0..3 x 0..3 x 2..3",
    "0..1 x 1..2 x 1..2",
    "0..3 x 2..3 x 1..2",
    "2..3 x 1..2 x 1..2",
  ]
}

test "twins are different boxes, and an empty box splits nothing" {
  boxes = [
    LabeledBox("a", [(0, 5)]),
    LabeledBox("a", [(5, 9)]),
    LabeledBox("a", [(5, 9)]),
    LabeledBox("empty", [(3, 3)]),
    LabeledBox("b", [(12, 14)]),
  ]

  expect lines(list_patches(boxes, least_depth: 0))
    == ["0..5: 0 a", "5..9: 1 a, 2 a", "9..12", "12..14: 4 b"]
  expect lines(list_patches(boxes, Region([(7, 13)]), 0))
    == ["7..9: 1 a, 2 a", "9..12", "12..13: 4 b"]
}

test "the order of the axes shapes the patches" {
  boxes = [box([(2, 3), (0, 1)]), box([(2, 4), (1, 2)])]
  expect lines(list_patches(boxes, Region([(0, 5), (0, 3)]), 0, 0))
    == ["0..2 x 0..2", "0..5 x 2..3", "3..5 x 0..1", "4..5 x 1..2"]

  swapped = [box([(0, 1), (2, 3)]), box([(1, 2), (2, 4)])]
  expect lines(list_patches(swapped, Region([(0, 3), (0, 5)]), 0, 0))
    == ["0..3 x 0..2", "0..1 x 3..4", "0..3 x 4..5", "2..3 x 2..4"]
}

test "a list can mix free and covered patches" {
  frame = [
    box([(0, 3), (0, 1)]),
    box([(0, 3), (2, 3)]),
    box([(0, 1), (0, 3)]),
    box([(2, 3), (0, 3)]),
  ]

  expect lines(list_patches(frame, none, 0, 1, limit: 3))
    == ["0..1 x 1..2: 2 box", "1..2 x 0..1: 0 box", "1..2 x 1..2", "..."]
}

test "a depth that's skipped has a layer of 0, and no patches" {
  boxes = [box([(0, 6)]), box([(2, 4)]), box([(2, 4)])]
  report = measure(boxes)
  expect report.layers.map(layer => layer.volume) == [4, 0, 2]
  expect report.shares.map(share => share.volume) == [4, 0, 0]
  expect lines(list_patches(boxes, none, 2, 2, limit: 0)) == []
  expect lines(list_patches(boxes, none, 1, 2)) == ["0..2: 0 box", "4..6: 0 box"]
}

test "patches are listed even where the union overflows" {
  addresses = (0, 1 << 32)
  packets = Region([addresses, addresses, (0, 65_536)])
  rules = [
    LabeledBox("web", [addresses, addresses, (443, 444)]),
    LabeledBox("office", [(0, 256), addresses, (0, 1_024)]),
  ]

  expect measure(rules, packets) fails Overflow {}
  expect lines(list_patches(rules, packets, 0, 0)) == [
    "0..4294967296 x 0..4294967296 x 1024..65536",
    "256..4294967296 x 0..4294967296 x 0..443",
    "256..4294967296 x 0..4294967296 x 444..1024",
  ]
}

test "a patch can reach the least and the largest Int" {
  space = Region([(least, most), (least, most)])
  corner = LabeledBox("corner", [(most - 1, most), (least, least + 1)])
  expect lines(list_patches([corner], space, 0, most)) == [
    "{least}..{most - 1} x {least}..{least + 1}",
    "{least}..{most} x {least + 1}..{most}",
    "{most - 1}..{most} x {least}..{least + 1}: 0 corner",
  ]

  expect lines(list_patches([corner], space, most)) == []
}

test "with no boxes, a region with some volume is the one patch" {
  expect lines(list_patches([], Region([(0, 4), (0, 4)]), 0)) == ["0..4 x 0..4"]
  expect lines(list_patches([], Region([(0, 4), (2, 2)]), 0)) == []
  expect lines(list_patches([], least_depth: 0)) == []
}

test "with only empty boxes, a region with some volume is the one patch" {
  boxes = [box([(5, 5), (0, 9)]), box([(1, 7), (3, 3)])]
  expect lines(list_patches(boxes, Region([(0, 9), (0, 9)]), 0)) == ["0..9 x 0..9"]
  expect lines(list_patches(boxes, least_depth: 0)) == []
}

test "a request that makes no sense fails, and says what's wrong" {
  expect list_patches(hall_bookings(), hall(), -1) fails InvalidRequest.negative_least_depth
  expect list_patches(hall_bookings(), hall(), 0, -1) fails InvalidRequest.negative_greatest_depth
  expect list_patches(hall_bookings(), hall(), 2, 1) fails InvalidRequest.reversed_depths
  expect list_patches(hall_bookings(), hall(), 0, limit: -1) fails InvalidRequest.negative_limit
  expect InvalidRequest.all.map(problem => "{problem}") == [
    "the least depth is negative",
    "the greatest depth is negative",
    "the greatest depth is below the least",
    "the limit is negative",
  ]
}

test "if several things are wrong, the depths come first, then the limit, and then the axes" {
  mixed = [box([(0, 1)]), box([(0, 1), (0, 1)])]
  expect list_patches(mixed, none, -1, -2, -1) fails InvalidRequest.negative_least_depth
  expect list_patches(mixed, none, 2, -1, -1) fails InvalidRequest.negative_greatest_depth
  expect list_patches(mixed, none, 2, 1, -1) fails InvalidRequest.reversed_depths
  expect list_patches(mixed, none, 1, 2, -1) fails InvalidRequest.negative_limit
  expect list_patches(mixed, none, 1, 2, 0) fails MixedDimensions {
    index: 1,
    found: 2,
    expected: 1,
  }
}

test "mixed axes fail as they do for the report" {
  boxes = hall_bookings() + [LabeledBox("cube", [(0, 1), (0, 1), (0, 1)])]
  expect measure(boxes, hall()) fails MixedDimensions { index: 4, found: 3, expected: 2 }
  expect list_patches(boxes, hall(), 0) fails MixedDimensions { index: 4, found: 3, expected: 2 }
  expect list_patches(boxes, least_depth: 0) fails MixedDimensions { index: 4, .. }
}

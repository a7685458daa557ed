// Grids of plates with a few other boxes among them. Cut up into cells, they would take minutes, so
// these tests also rely on the limit that `stet test` puts on a test's work.
import boxunion { LabeledBox, Region, find_gap, measure, sole_shares, union_volume }

const side = 1_000

// Every other position on each axis has a plate.
fn even_grid(dimensions: Int) -> List<LabeledBox> {
  var plates = List<LabeledBox>()
  for axis in 0..dimensions {
    for at in 0..side by 2 {
      var bounds = List.filled(dimensions, (0, side))
      bounds[axis] = (at, at + 1)
      plates.push(LabeledBox("plate", bounds))
    }
  }

  plates
}

test "a box in a grid doesn't make the union or the shares cut the grid up" {
  boxes = even_grid(6) + [LabeledBox("cube", List.filled(6, (110, 890)))]

  // The plates leave half of each side bare, both of the space and of the cube.
  expect union_volume(boxes) == side.pow(6) - 500.pow(6) + 390.pow(6)
  expect sole_shares(boxes).last()?.volume == 390.pow(6)
}

test "tiles over a grid don't make the search for a gap cut the grid up" {
  var boxes = even_grid(6)
  for x in [(0, 334), (334, side)] {
    for y in [(0, 334), (334, side)] {
      boxes.push(LabeledBox("tile", [x, y] + List.filled(4, (0, side))))
    }
  }

  expect find_gap(boxes, Region(List.filled(6, (0, side)))) is none
  expect measure(boxes).is_covered()
}

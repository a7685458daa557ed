import ./tests/shapes { least, most }

test "bounds need an axis, and can't be reversed" {
  expect Region([]) fails :no_axes
  expect Region([(0, 1), (5, 4)]) fails :reversed(1)
  expect Region([(3, 3)]).is_empty()
}

test "a region has its lower bounds, but not its upper ones" {
  room = Region([(0, 2), (-3, 5)])
  expect room.has([0, -3]) and room.has([1, 4])
  expect not room.has([2, 0]) and not room.has([0, 5]) and not room.has([-1, 0])
}

test "regions that touch at a face or a corner don't overlap" {
  square = Region([(0, 2), (0, 2)])
  expect square.overlaps(Region([(1, 3), (1, 3)]))
  expect not square.overlaps(Region([(2, 4), (0, 2)]))
  expect not square.overlaps(Region([(2, 4), (2, 4)]))
  expect not square.overlaps(Region([(1, 1), (0, 2)]))
}

test "a volume is exact up to the largest Int, and reported beyond it" {
  expect Region([(0, 2), (-3, 5), (7, 10)]).volume() == 48
  expect Region([(0, most)]).volume() == most
  expect Region([(-1, most)]).volume() fails Overflow {}
  expect Region([(0, 1 << 32), (0, 1 << 31)]).volume() fails Overflow {}
  expect Region([(least, most), (least, most), (least, most)]).volume() fails Overflow {}
}

test "an empty region has no volume, however long its other sides are" {
  expect Region([(least, most), (least, most), (least, most), (4, 4)]).volume() == 0
}

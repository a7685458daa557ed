// Percentages and status lines that were worked out by hand.
import boxunion { Overflow, Region, Report, measure }
import ./shapes { box, hall, hall_bookings, least, most }

// Measures the box 0..covered in the region 0..whole.
fn part_of_line(covered: Int, whole: Int) -> Report {
  measure([box([(0, covered)])], Region([(0, whole)]))
}

test "28 of the hall's 32 bay-hours are 88%" {
  report = measure(hall_bookings(), hall())
  expect report.percent_covered() == 88 and report.status_line() == "88% covered"
}

test "a percentage is rounded to the nearest, and a half upward" {
  expect part_of_line(1, 3).percent_covered() == 33
  expect part_of_line(2, 3).percent_covered() == 67
  expect part_of_line(1, 200).percent_covered() == 1
  expect part_of_line(1, 201).percent_covered() == 0
  expect part_of_line(1, 201).status_line() == "0% covered"
}

test "boxes that fill the region give 100" {
  report = measure([box([(0, 5)]), box([(5, 10)])], Region([(0, 10)]))
  expect report.percent_covered() == 100 and report.status_line() == "fully covered"
}

test "a region with anything left over is never rounded up to 100" {
  expect part_of_line(199, 200).percent_covered() == 99
  expect part_of_line(199, 200).status_line() == "99% covered"
  expect part_of_line(most - 1, most).percent_covered() == 99
  expect measure([box([(0, most)])], Region([(-1, most)])).percent_covered() == 99
}

test "a spot counts once, and only inside the region" {
  boxes = [box([(0, 4)]), box([(0, 4)]), box([(0, 4)]), box([(8, 30)])]
  expect measure(boxes, Region([(0, 10)])).percent_covered() == 60
}

test "with no region, it's a part of the default one" {
  expect measure([box([(0, 4), (0, 4)]), box([(2, 6), (2, 6)])]).percent_covered() == 78
}

test "no boxes cover none of a region" {
  report = measure([], Region([(0, 4), (0, 4)]))
  expect report.percent_covered() == 0 and report.status_line() == "0% covered"
}

test "a region with no volume gives 100" {
  empty = measure([], Region([(0, 4), (2, 2)]))
  long_and_empty = measure([], Region([(least, most), (least, most), (least, most), (2, 2)]))
  for report in [empty, long_and_empty, measure([])] { expect report.percent_covered() == 100 }
}

test "one spot in nine quintillion can decide the rounding" {
  whole = 9_000_000_000_000_000_000
  expect part_of_line(1_125_000_000_000_000_000, whole).percent_covered() == 13
  expect part_of_line(1_124_999_999_999_999_999, whole).percent_covered() == 12
}

test "a region whose volume overflows has a percentage" {
  report = measure([box([(0, 1 << 31), (0, 1 << 31)])], Region([(0, 1 << 32), (0, 1 << 32)]))
  expect report.percent_covered() == 25
  expect report.within.volume() fails Overflow {}
  expect report.uncovered_volume() fails Overflow {}
}

test "the largest union is half a percent of 200 times as much, and no more" {
  boxes = [box([(0, most), (0, 1)])]
  expect measure(boxes, Region([(0, most), (0, 200)])).percent_covered() == 1
  expect measure(boxes, Region([(-1, most), (0, 200)])).percent_covered() == 0

  // The first of these only just fits in an i128, and the second doesn't.
  expect measure(boxes, Region([(least, most), (-1, most)])).percent_covered() == 0
  expect measure(boxes, Region([(least, most), (-2, most)])).percent_covered() == 0
}

test "a box is 0% of all of space" {
  report = measure([box(List.filled(3, (0, 1_000)))], Region(List.filled(3, (least, most))))
  expect report.percent_covered() == 0 and report.status_line() == "0% covered"
}

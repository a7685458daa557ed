// Checks a day's bookings of a hall. The first axis is the hour, and the second is the hall's bays.
import boxunion { LabeledBox, Region, measure }

fn main() {
  opening_hours = Region([(9, 17), (0, 4)])
  bookings = [
    LabeledBox("choir", [(9, 12), (0, 4)]),
    LabeledBox("chess", [(12, 17), (0, 2)]),
    LabeledBox("yoga", [(11, 15), (1, 4)]),
    LabeledBox("quiz", [(13, 14), (1, 3)]),
  ]

  report = measure(bookings, opening_hours)
  Console.print("{report.union} bay-hours are booked, and {report.uncovered_volume()} are free")
  for layer in report.layers {
    Console.print("  {layer.volume} with {layer.depth.with_noun("booking")}")
  }

  for share in report.shares {
    Console.print("Canceling {share.label} would free {share.volume}")
  }

  if report.gap is some(spot) {
    Console.print("Bay {spot[1]} is free at {spot[0]}:00")
  } else {
    Console.print("The hall is full")
  }
}

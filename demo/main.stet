// Checks a day's bookings of a hall. The first axis is the hour, and the second is the hall's bays.
import boxunion { LabeledBox, Patch, Region, list_patches, measure }

fn main() {
  opening_hours = Region([(9, 17), (0, 4)])
  bookings = [
    LabeledBox("choir", [(9, 12), (0, 4)]),
    LabeledBox("chess", [(12, 17), (0, 2)]),
    LabeledBox("yoga", [(11, 15), (1, 4)]),
    LabeledBox("quiz", [(13, 14), (1, 3)]),
  ]

  report = measure(bookings, opening_hours)
  Console.print("{report.union} bay-hours are booked, and {report.uncovered_volume()} are free")
  Console.print(report.status_line())
  for layer in report.layers {
    Console.print("  {layer.volume} with {layer.depth.with_noun("booking")}")
  }

  for share in report.shares {
    Console.print("Canceling {share.label} would free {share.volume}")
  }

  if report.gap is some(spot) {
    Console.print("Bay {spot[1]} is free at {spot[0]}:00")
  } else {
    Console.print("The hall is full")
  }

  Console.print("Clashes:")
  for patch in list_patches(bookings, opening_hours, least_depth: 2).patches {
    Console.print("  {when_and_where(patch)}: {patch.boxes.map(box => box.label).join(", ")}")
  }

  Console.print("Free:")
  for patch in list_patches(bookings, opening_hours, least_depth: 0, greatest_depth: 0).patches {
    Console.print("  {when_and_where(patch)}")
  }
}

fn when_and_where(patch: Patch) -> Text {
  (hours, bays) = (patch.bounds.spans[0], patch.bounds.spans[1])
  last_bay = bays.to - 1
  place = if bays.from == last_bay { "bay {last_bay}" } else { "bays {bays.from} to {last_bay}" }
  "{hours.from}:00 to {hours.to}:00 in {place}"
}

// Times lists of patches on large inputs, and checks them against the report and the boxes.
import boxunion { LabeledBox, Patch, Region, list_patches, measure }
import random
import ../tests/shapes { box }
import ./timing { timed }

const bays = 200

// `ticks` is the number of units of time in an hour.
fn bookings(ticks: Int, is_time_first: Bool) -> List<LabeledBox> {
  var rng = random.new(1)
  List.filled_by(200_000, at => {
    start = rng.below((365 * 24 - 6) * ticks)
    time = (start, start + rng.between(ticks, 6 * ticks))
    bay = rng.below(bays)
    place = (bay, min(bay + if rng.chance(0.1) { 3 } else { 1 }, bays))
    LabeledBox("booking {at}", if is_time_first { [time, place] } else { [place, time] })
  })
}

fn check_order(patches: [Patch]) {
  corners = patches.map(patch => patch.bounds.spans.map(span => span.from))
  for at in 1..corners.size {
    if corners[at - 1] >= corners[at] { panic("patch {at} is out of order") }
  }
}

fn check_names(patch: Patch, boxes: [LabeledBox]) {
  near = List.filled_by(boxes.size, at => at).filter(at => boxes[at].bounds.overlaps(patch.bounds))
  if patch.boxes.map(named => named.index) != near { panic("a patch names the wrong boxes") }
}

fn list_all(name: Str, boxes: [LabeledBox]) {
  Console.print(name)
  report = measure(boxes)
  free = timed("all that's free", () => list_patches(boxes, none, 0, 0)).patches
  clashes = timed("all clashes", () => list_patches(boxes, none, 2)).patches
  first = timed("1,000 clashes", () => list_patches(boxes, none, 2, limit: 1_000))
  if first.patches != clashes[..1_000] or not first.has_more {
    panic("a limited list isn't the start of the full one")
  }

  if free.sum(patch => patch.bounds.volume()) != report.uncovered_volume() {
    panic("the free patches don't add up")
  }

  for layer in report.layers[1..] {
    listed = clashes.filter(patch => patch.boxes.size == layer.depth)
    if listed.sum(patch => patch.bounds.volume()) != layer.volume {
      panic("the clashes at depth {layer.depth} don't add up")
    }
  }

  for patches in [free, clashes] {
    check_order(patches)
    for at in 0..patches.size by patches.size.ceil_div(50) { check_names(patches[at], boxes) }
  }
}

// Each side is from `shortest` to all of the space's.
fn large_boxes(side: Int, shortest: Int) -> List<LabeledBox> {
  var rng = random.new(1)
  List.filled_by(200, _ => box(List.filled_by(6, _ => {
    length = rng.between(shortest, side)
    from = rng.below(side - length + 1)
    (from, from + length)
  })))
}

fn list_first(name: Str, boxes: [LabeledBox], within: Region?) {
  Console.print(name)
  free = timed("10 free patches", () => list_patches(boxes, within, 0, 0, limit: 10))
  clashes = timed("10 clashes", () => list_patches(boxes, within, 2, limit: 10))
  for list in [free, clashes] {
    if list.patches.size != 10 or not list.has_more { panic("there are more than ten") }
    check_order(list.patches)
    for patch in list.patches { check_names(patch, boxes) }
  }
}

fn main() {
  list_all("200,000 bookings by the hour", bookings(1, true))
  list_all("200,000 bookings by the second", bookings(3_600, true))
  list_all("200,000 bookings by the second, bays first", bookings(3_600, false))

  list_first("200 large boxes in 6D", large_boxes(1_000_000, 300_000), none)
  list_first("200 larger ones", large_boxes(1_000_000, 800_000), none)
  list_first("200 that share their faces", large_boxes(12, 4), Region(List.filled(6, (-1, 13))))
}

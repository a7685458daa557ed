// Lists all that's free among hundreds of thousands of boxes in two dimensions, where the patches
// are known. Each call has ten seconds.
import boxunion { LabeledBox, Patch, PatchList, Region, list_patches }
import random
import ../tests/shapes { staircase }
import ./timing { timed }

fn all_free(name: Str, boxes: [LabeledBox], within: Region?) -> PatchList {
  timed(name, () => list_patches(boxes, within, 0, 0), limit: 10s)
}

fn free_patch(time: (Int, Int), bay: Int) -> Patch {
  Patch { bounds: Region([time, (bay, bay + 1)]), boxes: [] }
}

fn beside_a_staircase() {
  steps = 200_000
  patches = List.filled_by(steps - 1, at => free_patch((at + 1, steps), steps - at - 1))
  if all_free("a staircase", staircase(steps), none) != PatchList { patches, has_more: false } {
    panic("the staircase has the wrong patches")
  }
}

fn a_bay_each() {
  bays = 300_000
  boxes = List.filled_by(bays, at => LabeledBox("booking", [(at, at + 1), (at, at + 1)]))
  patches = List.filled_by(bays - 1, at => free_patch((0, at + 1), at + 1))
    + List.filled_by(bays - 1, at => free_patch((at + 1, bays), at))
  if all_free("a bay each", boxes, none) != PatchList { patches, has_more: false } {
    panic("the bays have the wrong patches")
  }
}

fn empty_markers() {
  (minutes, bays) = (525_600, 200)
  var rng = random.new(1)
  bookings = List.filled_by(200_000, _ => {
    (start, bay) = (rng.below(minutes), rng.below(bays))
    LabeledBox("booking", [(start, start + rng.between(30, 240)), (bay, bay + rng.between(1, 3))])
  })

  markers = List.filled_by(minutes / 5, at => LabeledBox("marker", [(5 * at, 5 * at), (0, bays)]))
  year = Region([(0, minutes), (0, bays)])
  if all_free("bookings", bookings, year) != all_free("with markers", bookings + markers, year) {
    panic("the markers changed the patches")
  }
}

fn main() {
  empty_markers()
  beside_a_staircase()
  a_bay_each()
}

// Scenes in two dimensions with about as many free patches as boxes. If the work grew as the square
// of that number, these would run into the limit that `stet test` puts on a test's work.
import boxunion { Region, list_patches, union_volume }
import random
import ./shapes { Bounds, box, staircase_step }

const count = 60_000

// Bookings have a bay each, unless they're in shared bays.
type Shape = staircase | bookings_in_turn | short_bookings | long_bookings | shared_bays

fn Shape.bounds(self, edit rng: random.Rng, at: Int) -> Bounds {
  (start, bay) = (rng.below(count), rng.below(200))
  match self {
    :staircase => staircase_step(at, count)
    :bookings_in_turn => [(at, at + 1), (at, at + 1)]
    :short_bookings => [(start, start + rng.between(1, 30)), (at, at + 1)]
    :long_bookings => [(start, start + rng.between(1, count)), (at, at + 1)]
    :shared_bays => [(start, start + rng.between(1, 30)), (bay, bay + rng.between(1, 3))]
  }
}

test "all that's free in a plane is listed, however it's turned and whatever margins it has" {
  (shape, is_swapped) = (each(Shape.all), each(false, true))
  var rng = random.new(2 * Int(shape) + Int(is_swapped))
  var scene = List.filled_by(count, at => shape.bounds(edit rng, at))
  var within = List.filled_by(2, axis => {
    last = scene.map(bounds => bounds[axis].1).max() else panic("there are boxes")
    (-rng.below(3), last + rng.below(3))
  })

  // Empty markers, both across the bays and along them.
  for at in 0..count { scene.push([(at, at), within[1]]) }
  for at in 0..count { scene.push([within[0], (at, at)]) }

  is_mirrored = [rng.chance(0.3), rng.chance(0.3)]
  within = turned(within, is_swapped, is_mirrored)
  var boxes = scene.map(bounds => box(turned(bounds, is_swapped, is_mirrored)))
  rng.shuffle(edit boxes)

  space = Region(within)
  free = list_patches(boxes, space, 0, 0).patches
  expect free.sum(patch => patch.bounds.volume()) == space.volume() - union_volume(boxes, space)
  expect count / 2 < free.size < 4 * count
}

fn turned(bounds: Bounds, is_swapped: Bool, is_mirrored: [Bool]) -> Bounds {
  List.filled_by(2, axis => {
    (from, to) = bounds[if is_swapped { 1 - axis } else { axis }]
    if is_mirrored[axis] { (-to, -from) } else { (from, to) }
  })
}

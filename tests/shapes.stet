// Builds the inputs that several tests share. This isn't a .tests file, so that the scripts in
// test/ can import it too.
import boxunion { LabeledBox, Region }
import random

pub type Bounds = List<(Int, Int)>

pub const least = Int.min_value()
pub const most = Int.max_value()

// Makes a box whose label doesn't matter.
pub fn box(bounds: [(Int, Int)]) -> LabeledBox { LabeledBox("box", bounds) }

// The axes are the hour and the bay.
pub fn hall() -> Region { Region([(9, 17), (0, 4)]) }

pub fn hall_bookings() -> List<LabeledBox> {
  [
    LabeledBox("choir", [(9, 12), (0, 4)]),
    LabeledBox("chess", [(12, 17), (0, 2)]),
    LabeledBox("yoga", [(11, 15), (1, 4)]),
    LabeledBox("quiz", [(13, 14), (1, 3)]),
  ]
}

// A plate spans a block on every axis but its own.
pub fn plate(block: Bounds, axis: Int, span: (Int, Int)) -> Bounds {
  var bounds = copy block
  bounds[axis] = span
  bounds
}

// Makes a grid of plates that are one spot thick, and begin `spacing` apart on each axis.
pub fn plates_in(block: Bounds, spacing: Int = 2) -> List<LabeledBox> {
  var plates = List<LabeledBox>()
  for axis, (from, to) in block {
    for at in from..to by spacing { plates.push(box(plate(block, axis, (at, at + 1)))) }
  }

  plates
}

// Trade-offs in two dimensions: every box starts at the origin, and none is inside another.
pub fn staircase(steps: Int) -> List<LabeledBox> {
  List.filled_by(steps, at => box(staircase_step(at, steps)))
}

pub fn staircase_step(at: Int, steps: Int) -> Bounds { [(0, at + 1), (0, steps - at)] }

// Where a tile may be split. A split that's made anywhere can leave a sliver, or an empty tile.
pub type Split = anywhere | near_the_middle

// Starts with the whole space, and splits each tile in turn.
pub fn random_tiles(edit rng: random.Rng, space: Bounds, count: Int, split: Split) -> List<Bounds> {
  var queue = Deque<Bounds>()
  queue.push_back(space)
  for _ in 1..count {
    var tile = queue.pop_front() else panic("there's always a tile")
    axis = rng.below(space.size)
    (from, to) = tile[axis]
    margin = if split == :near_the_middle { (to - from) / 4 } else { 0 }
    at = rng.between(from + margin, to - margin)
    for half in [(from, at), (at, to)] {
      tile[axis] = half
      queue.push_back(tile)
    }
  }

  queue.map(tile => tile)
}

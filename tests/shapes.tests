// Builds the large inputs that several files of tests share.
import boxunion { LabeledBox }

pub type Bounds = List<(Int, Int)>

// Every other position on each axis has a plate, which spans the block on the other axes.
pub fn plates_in(block: Bounds) -> List<LabeledBox> {
  var plates = List<LabeledBox>()
  for axis, (from, to) in block {
    for at in from..to by 2 {
      var bounds = copy block
      bounds[axis] = (at, at + 1)
      plates.push(LabeledBox("plate", bounds))
    }
  }

  plates
}

// Trade-offs in two dimensions: every box starts at the origin, and none is inside another.
pub fn staircase(steps: Int) -> List<LabeledBox> {
  List.filled_by(steps, at => LabeledBox("step", [(0, at + 1), (0, steps - at)]))
}

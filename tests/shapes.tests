// Builds the large inputs that several files of tests share.
import boxunion { LabeledBox }

pub type Bounds = List<(Int, Int)>

// Every other position on each axis has a plate, which spans the block on the other axes.
pub fn plates_in(block: Bounds) -> List<LabeledBox> {
  var plates = List<LabeledBox>()
  for axis, (from, to) in block {
    for at in from..to by 2 {
      var bounds = copy block
      bounds[axis] = (at, at + 1)
      plates.push(LabeledBox("plate", bounds))
    }
  }

  plates
}

// A slow, plain model of the spec, which calls nothing of the package's but its constructors. It
// slices space at every bound, and asks of each little cell which boxes cover it.
import big { Integer }
import boxunion { LabeledBox, Region }
import random

pub data Scene { boxes: List<LabeledBox>, within: Region }

// A part of the region that no bound passes through, and the positions of the boxes that cover it.
pub data Cell { corner: List<Int>, volume: Integer, covering: List<Int> }

pub fn Scene.cells(self) -> List<Cell> {
  everyone = List.filled_by(@boxes.size, index => index)
  var cells: List<Cell> = [Cell { corner: [], volume: Integer.from_int(1), covering: everyone }]
  for axis, side in @within.spans {
    var marks: List<Int> = [side.from, side.to]
    for box in @boxes {
      marks.extend([box.bounds.spans[axis].from, box.bounds.spans[axis].to])
    }

    marks.retain(mark => side.from <= mark <= side.to)
    marks.sort()
    marks.dedup()

    cells = cells.flat_map(cell => List.filled_by(marks.size - 1, at => Cell {
      corner: cell.corner + [marks[at]],
      volume: cell.volume.mul(Integer.from_int(marks[at + 1]).sub_int(marks[at])),
      covering: cell.covering.filter(index => {
        span = @boxes[index].bounds.spans[axis]
        span.from <= marks[at] < span.to
      }),
    }))
  }

  cells
}

// Adds up the cells whose covering boxes pass a test. Returns none if that doesn't fit in an Int.
pub fn volume_where(cells: [Cell], wanted: fn([Int]) -> Bool) -> Int? {
  var total = Integer.from_int(0)
  for cell in cells {
    if wanted(cell.covering) { total = total.add(cell.volume) }
  }

  total.to_int()
}

// The numbers that a scene's bounds are drawn from. With only a few, boxes often touch or coincide.
pub type Scale = small | huge

fn Scale.marks(self) -> List<Int> {
  match self {
    :small => [-3, -2, 0, 1, 2, 5, 6, 9]
    :huge => [
      Int.min_value(),
      -(1 << 62),
      -1,
      0,
      1,
      3,
      1 << 31,
      Int.max_value() - 1,
      Int.max_value(),
    ]
  }
}

// Makes up to 12 boxes in up to four dimensions.
pub fn random_scene(seed: Int, scale: Scale) -> Scene {
  var rng = random.new(seed)
  dimensions = 1 + rng.below(4)
  marks = scale.marks()
  within = random_bounds(edit rng, dimensions, marks, 0.6)
  full_share = rng.float() * 0.7
  boxes = List.filled_by(rng.below(13), index => {
    LabeledBox("box {index}", random_bounds(edit rng, dimensions, marks, full_share))
  })

  Scene { boxes, within: Region(within) }
}

// `full_share` is the chance that a span reaches from the first mark to the last.
fn random_bounds(
  edit rng: random.Rng,
  dimensions: Int,
  marks: [Int],
  full_share: F64,
) -> List<(Int, Int)> {
  List.filled_by(dimensions, _ => {
    if rng.chance(full_share) { return (marks[0], marks[marks.size - 1]) }

    from = rng.below(marks.size)
    longest = if rng.chance(0.5) { 2 } else { marks.size }
    (marks[from], marks[min(from + 1 + rng.below(longest), marks.size - 1)])
  })
}

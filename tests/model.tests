// A slow, plain model of the spec, which calls nothing of the package's but its constructors. It
// slices space at every bound, and asks of each little cell which boxes cover it.
import big { Integer }
import boxunion { LabeledBox, Region, Span }
import random

pub data Scene { boxes: List<LabeledBox>, within: Region }

// A part of the region that no bound passes through, and the positions of the boxes that cover it.
pub data Cell { spans: List<Span>, volume: Integer, covering: List<Int> }

pub fn Scene.cells(self) -> List<Cell> {
  everyone = List.filled_by(@boxes.size, index => index)
  var cells: List<Cell> = [Cell { spans: [], volume: Integer.from_int(1), covering: everyone }]
  for axis, side in @within.spans {
    var marks: List<Int> = [side.from, side.to]
    for box in @boxes {
      marks.extend([box.bounds.spans[axis].from, box.bounds.spans[axis].to])
    }

    marks.retain(mark => side.from <= mark <= side.to)
    marks.sort()
    marks.dedup()

    cells = cells.flat_map(cell => List.filled_by(marks.size - 1, at => Cell {
      spans: cell.spans + [Span { from: marks[at], to: marks[at + 1] }],
      volume: cell.volume.mul(Integer.from_int(marks[at + 1]).sub_int(marks[at])),
      covering: cell.covering.filter(index => {
        span = @boxes[index].bounds.spans[axis]
        span.from <= marks[at] < span.to
      }),
    }))
  }

  cells
}

// A box-shaped part of the region, and the positions of the boxes that cover it.
pub data Piece { spans: List<Span>, covering: List<Int> }

pub fn Piece.corner(self) -> List<Int> { @spans.map(span => span.from) }

// Returns the patches of every depth, in order. Along each axis in turn, it joins the neighbors
// that have the same boxes, and the same bounds on every other axis.
pub fn Scene.patches(self) -> List<Piece> {
  var pieces = @cells().map(cell => Piece { spans: cell.spans, covering: cell.covering })
  for axis in 0..@within.dimensions() {
    rows = pieces.group_by(piece => {
      (piece.covering, piece.spans[..axis] + piece.spans[axis + 1..])
    })

    pieces = []
    for _, row in rows { pieces.append(joined(row, axis)) }
  }

  pieces.sorted_by(piece => piece.corner())
}

fn joined(row: [Piece], axis: Int) -> List<Piece> {
  var runs = List<Piece>()
  for piece in row.sorted_by(piece => piece.spans[axis].from) {
    span = piece.spans[axis]
    if edit runs.last() is some(run) and run.spans[axis].to == span.from {
      run.spans[axis] = Span { from: run.spans[axis].from, to: span.to }
    } else {
      runs.push(piece)
    }
  }

  runs
}

// Adds up the cells whose covering boxes pass a test. Returns none if that doesn't fit in an Int.
pub fn volume_where(cells: [Cell], wanted: fn([Int]) -> Bool) -> Int? {
  var total = Integer.from_int(0)
  for cell in cells {
    if wanted(cell.covering) { total = total.add(cell.volume) }
  }

  total.to_int()
}

// The covered cells as a percentage of them all. A half is rounded upward, but it's never 100 while
// some cell is uncovered.
pub fn percent_of(cells: [Cell]) -> Int {
  if cells.all(cell => cell.covering.size > 0) { return 100 }

  var covered = Integer.from_int(0), whole = Integer.from_int(0)
  for cell in cells {
    whole = whole.add(cell.volume)
    if cell.covering.size > 0 { covered = covered.add(cell.volume) }
  }

  // Each point is earned by reaching the half below it.
  var percent = 0
  while percent < 99 and covered.mul_int(200).compare(whole.mul_int(2 * percent + 1)) >= 0 {
    percent += 1
  }

  percent
}

// The numbers that a scene's bounds are drawn from. With only a few, boxes often touch or coincide.
// A crowded scene has more of them, and more boxes, so that it's divided many times over.
pub type Scale = small | crowded | huge

// A huge scene's axes differ, so that its volumes fall on both sides of the largest Int.
fn Scale.marks(self, edit rng: random.Rng) -> List<Int> {
  match self {
    :small => [-3, -2, 0, 1, 2, 5, 6, 9]
    :crowded => List.filled_by(20, at => at * at - 50)
    :huge => match rng.below(5) {
      0 => [Int.min_value(), -(1 << 62), -1, 0, 1, 2, Int.max_value() - 1, Int.max_value()]
      1 => [-(1 << 59), -1, 0, 1, 2, 1 << 59]
      2 => [-(1 << 31), -1, 0, 1, 2, 1 << 31]
      else => [0, 1, 2, 3]
    }
  }
}

pub fn random_scene(seed: Int, scale: Scale) -> Scene {
  var rng = random.new(seed)
  (most_dimensions, most_boxes) = if scale == :crowded { (3, 60) } else { (5, 12) }
  dimensions = 1 + rng.below(most_dimensions)
  axes = List.filled_by(dimensions, _ => scale.marks(edit rng))
  within = random_bounds(edit rng, axes, 0.6)
  full_share = rng.float() * 0.7
  boxes = List.filled_by(rng.below(most_boxes + 1), index => {
    LabeledBox("box {index}", random_bounds(edit rng, axes, full_share))
  })

  Scene { boxes, within: Region(within) }
}

// `full_share` is the chance that a span reaches from the first mark to the last.
fn random_bounds(edit rng: random.Rng, axes: [List<Int>], full_share: F64) -> List<(Int, Int)> {
  axes.map(marks => {
    if rng.chance(full_share) { return (marks[0], marks[marks.size - 1]) }

    from = rng.below(marks.size)
    longest = if rng.chance(0.5) { 2 } else { marks.size }
    (marks[from], marks[min(from + 1 + rng.below(longest), marks.size - 1)])
  })
}

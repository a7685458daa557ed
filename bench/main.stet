// Times each measurement on large inputs of several shapes, and checks that the answers agree.
import boxunion { LabeledBox, find_gap, measure, sole_shares, union_volume }
import random

// Scattered boxes seldom meet, and piled ones meet most of the others. A front is a set of
// trade-offs: every box starts at the origin, and none is inside another. In a lattice, each box is
// a thin plate that crosses all the plates of the other axes, apart from a few small boxes among
// the plates.
type Shape = scattered | piled | front | lattice

// The space is as large as it can be without its volume overflowing.
fn side_for(dimensions: Int) -> Int { 1 << min(62 / dimensions, 30) }

fn random_bounds(edit rng: random.Rng, shape: Shape, dimensions: Int) -> List<(Int, Int)> {
  side = side_for(dimensions)
  match shape {
    :scattered => small_box(edit rng, dimensions)
    :piled => List.filled_by(dimensions, _ => random_span(edit rng, side, side / 2))
    :front => {
      var marks = List.filled_by(dimensions - 1, _ => rng.below(side)) + [0, side]
      marks.sort()
      List.filled_by(dimensions, axis => (0, 1 + marks[axis + 1] - marks[axis]))
    }
    :lattice => {
      if rng.chance(0.01) { return small_box(edit rng, dimensions) }

      thin_axis = rng.below(dimensions)
      List.filled_by(dimensions, axis => if axis == thin_axis {
        random_span(edit rng, side, 9)
      } else {
        (0, side)
      })
    }
  }
}

fn small_box(edit rng: random.Rng, dimensions: Int) -> List<(Int, Int)> {
  side = side_for(dimensions)
  List.filled_by(dimensions, _ => random_span(edit rng, side, side / 100))
}

fn random_span(edit rng: random.Rng, side: Int, longest: Int) -> (Int, Int) {
  length = 1 + rng.below(longest)
  from = rng.below(side - length + 1)
  (from, from + length)
}

fn timed<T, E>(name: Str, edit line: Text, work: fn() -> T fails E) -> T fails E {
  start = Clock.monotonic()
  answer = work()
  line.add("  {name} {"{(Clock.monotonic() - start).ms()}".pad_start(5)} ms")
  answer
}

fn run(shape: Shape, dimensions: Int, count: Int) {
  var rng = random.new(1)
  boxes =
    List.filled_by(count, at => LabeledBox("{at}", random_bounds(edit rng, shape, dimensions)))
  var line = "{shape.name.pad_end(9)} {dimensions}D {count.with_commas().pad_start(9)}"
  union = timed("union", edit line, () => union_volume(boxes))
  shares = timed("shares", edit line, () => sole_shares(boxes))
  report = timed("measure", edit line, () => measure(boxes))
  _ = timed("gap", edit line, () => find_gap(boxes, report.within))
  Console.print(line)

  if union != report.union or shares != report.shares { panic("the measurements disagree") }

  var stacked: i128 = 0
  for box in boxes { stacked += box.bounds.volume() }
  for layer in report.layers { stacked -= i128(layer.depth) * layer.volume }
  if stacked != 0 { panic("the layers don't add up to the boxes' volumes") }
}

fn main() {
  for shape in Shape.all {
    run(shape, 2, 50_000)
    run(shape, 3, 3_000)
    run(shape, 4, 500)
    run(shape, 6, 60)
  }
}

// Times each measurement on large inputs of several shapes. It checks that the answers agree, and
// works out some of the shares in another way.
import boxunion { LabeledBox, Share, find_gap, measure, sole_shares, union_volume }
import random
import ../tests/shapes { Bounds, plate, random_tiles }
import ./timing { timed }

// Scattered boxes seldom meet, and piled ones meet most of the others. A front is a set of
// trade-offs: every box starts at the origin, and none is inside another. A lattice is thin plates
// that cross, with a few small boxes among them. Tiles fill the space and only touch, so the search
// for a gap has to look everywhere.
type Shape = scattered | piled | front | lattice | tiled

// The space is as large as it can be without its volume overflowing.
fn side_for(dimensions: Int) -> Int { 1 << min(62 / dimensions, 30) }

fn all_space(dimensions: Int) -> Bounds { List.filled(dimensions, (0, side_for(dimensions))) }

fn generate(shape: Shape, dimensions: Int, count: Int) -> List<Bounds> {
  var rng = random.new(1)
  match shape {
    :scattered => List.filled_by(count, _ => random_box(edit rng, dimensions, 100))
    :piled => List.filled_by(count, _ => random_box(edit rng, dimensions, 2))
    :front => List.filled_by(count, _ => trade_off(edit rng, dimensions))
    :lattice => List.filled_by(count, at => {
      if at % 100 == 0 {
        random_box(edit rng, dimensions, 100)
      } else {
        random_plate(edit rng, dimensions)
      }
    })
    :tiled => random_tiles(edit rng, all_space(dimensions), count, :near_the_middle)
  }
}

// No side is longer than the space's, divided by `smallness`.
fn random_box(edit rng: random.Rng, dimensions: Int, smallness: Int) -> Bounds {
  side = side_for(dimensions)
  List.filled_by(dimensions, _ => random_span(edit rng, side, side / smallness))
}

fn trade_off(edit rng: random.Rng, dimensions: Int) -> Bounds {
  side = side_for(dimensions)
  var marks = List.filled_by(dimensions - 1, _ => rng.below(side)) + [0, side]
  marks.sort()
  List.filled_by(dimensions, axis => (0, 1 + marks[axis + 1] - marks[axis]))
}

fn random_plate(edit rng: random.Rng, dimensions: Int) -> Bounds {
  axis = rng.below(dimensions)
  plate(all_space(dimensions), axis, random_span(edit rng, side_for(dimensions), 9))
}

fn random_span(edit rng: random.Rng, side: Int, longest: Int) -> (Int, Int) {
  length = 1 + rng.below(longest)
  from = rng.below(side - length + 1)
  (from, from + length)
}

// Returns what's left of a block once the others are carved out of it, one at a time. This calls
// nothing of the package's.
// allow(may-not-terminate): an offcut misses the knife, so each level has fewer boxes near it.
fn volume_left(block: Bounds, others: [read Bounds]) -> Int {
  near = others.filter(other => shared_volume(block, other) > 0)
  knife = near.max_by(other => shared_volume(block, other)) else return shared_volume(block, block)

  var rest = copy block, left = 0
  for axis, (knife_from, knife_to) in knife {
    (from, to) = rest[axis]
    for offcut in [(from, knife_from), (knife_to, to)] {
      if offcut.0 >= offcut.1 { continue }

      rest[axis] = offcut
      left += volume_left(rest, near)
    }

    rest[axis] = (max(from, knife_from), min(to, knife_to))
  }

  left
}

fn shared_volume(a: Bounds, b: Bounds) -> Int {
  var volume = 1
  for axis, (from, to) in a { volume *= max(0, min(to, b[axis].1) - max(from, b[axis].0)) }
  volume
}

// Most shares in a pile are 0, so this samples those that are and those that aren't separately.
fn check_shares(scene: [Bounds], shares: [Share], samples: Int) {
  everyone = List.filled_by(scene.size, index => index)
  for _, group in everyone.group_by(index => shares[index].volume == 0) {
    for at in 0..group.size by group.size.ceil_div(samples) {
      index = group[at]
      others: List<read Bounds> =
        everyone.filter(other => other != index).map(other => scene[other])
      if shares[index].volume != volume_left(scene[index], others) {
        panic("box {index}'s share isn't what's left when the others are carved out of it")
      }
    }
  }
}

fn run(shape: Shape, dimensions: Int, count: Int) {
  scene = generate(shape, dimensions, count)
  boxes = scene.map(bounds => LabeledBox(shape.name, bounds))
  Console.print("{shape.name}, {count.with_commas()} in {dimensions}D")
  union = timed("union", () => union_volume(boxes))
  shares = timed("shares", () => sole_shares(boxes))
  report = timed("measure", () => measure(boxes))
  gap = timed("gap", () => find_gap(boxes, report.within))

  if union != report.union or shares != report.shares or gap != report.gap {
    panic("the measurements disagree")
  }

  if shape == :tiled and (gap is not none or report.layers.size != 1) {
    panic("the tiles should cover the space once")
  }

  var stacked: i128 = 0
  for box in boxes { stacked += box.bounds.volume() }
  for layer in report.layers { stacked -= i128(layer.depth) * layer.volume }
  if stacked != 0 { panic("the layers don't add up to the boxes' volumes") }

  // A plate of a lattice is carved into about a million blocks.
  check_shares(scene, shares, samples: if shape == :lattice { 2 } else { 25 })
}

fn main() {
  for shape in Shape.all {
    run(shape, 2, 50_000)
    run(shape, 3, 3_000)
    run(shape, 4, 500)
    run(shape, 6, 60)
  }
}

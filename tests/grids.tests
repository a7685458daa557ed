// Grids of plates, alone or with a few other boxes among them. Cut up into cells, they would take
// minutes, so these tests also rely on the limit that `stet test` puts on a test's work.
import boxunion {
  LabeledBox, Overflow, Region, find_gap, list_patches, measure, sole_shares, union_volume,
}
import random
import ./shapes { Bounds, plates_in, random_tiles }

const side = 1_000

fn even_grid(dimensions: Int) -> List<LabeledBox> { plates_in(List.filled(dimensions, (0, side))) }

// Cut up into cells, this lattice would have 64 billion.
test "crossing plates are measured without cutting up their grid" {
  eighth = 2_000 * 2_000 * 2_000
  report = measure(plates_in(List.filled(3, (0, 4_000))))
  expect report.layers.map(layer => layer.volume) == [3 * eighth, 3 * eighth, eighth]
  expect report.shares.all(share => share.volume == 2_000 * 2_000)
}

// Cut up into cells, this mesh would have 400 million.
test "a fine mesh of long threads is measured without cutting it up" {
  long = 1 << 48
  count = 10_000
  alone = long - count
  report = measure(plates_in([(0, long), (0, long)], spacing: long.ceil_div(count)))
  expect report.layers.map(layer => layer.volume) == [2 * count * alone, count * count]
  expect report.shares.all(share => share.volume == alone)
  expect report.uncovered_volume() fails Overflow {}
}

// Unless the search passes over whole plates, it has to look at 8 billion cells.
test "a covered lattice is searched without cutting up its grid" {
  space = List.filled(3, (0, 2_000))
  expect find_gap(plates_in(space, spacing: 1), Region(space)) is none
}

test "a box in a grid doesn't make the union or the shares cut the grid up" {
  boxes = even_grid(6) + [LabeledBox("cube", List.filled(6, (110, 890)))]

  // The plates leave half of each side bare, both of the space and of the cube.
  expect union_volume(boxes) == side.pow(6) - 500.pow(6) + 390.pow(6)
  expect sole_shares(boxes).last()?.volume == 390.pow(6)
}

test "tiles over a grid don't make the search for a gap cut the grid up" {
  var boxes = even_grid(6)
  for x in [(0, 334), (334, side)] {
    for y in [(0, 334), (334, side)] {
      boxes.push(LabeledBox("tile", [x, y] + List.filled(4, (0, side))))
    }
  }

  expect find_gap(boxes, Region(List.filled(6, (0, side)))) is none
  expect measure(boxes).is_covered()
}

test "a grid isn't cut up to look for a depth that it doesn't have" {
  expect list_patches(even_grid(6), least_depth: 7).patches.is_empty()

  // Plates that come in pairs leave out the odd depths.
  expect list_patches(even_grid(6) + even_grid(6), none, 3, 3).patches.is_empty()
}

test "a grid that's seen end on isn't cut up to grow the patch in front of it" {
  wall = even_grid(5).map(plate => LabeledBox {
    ..plate,
    bounds: Region { spans: Region([(1, 2)]).spans + plate.bounds.spans },
  })

  free = list_patches(wall, Region(List.filled(6, (0, side))), 0, 0, limit: 1)
  expect free.patches.map(patch => patch.bounds)
    == [Region([(0, 1), (0, side), (0, side), (0, side), (0, side), (0, 1)])]
}

test "a margin beside a grid that's finer on one axis doesn't make the union cut it up" {
  block = [(0, 2_000)] + List.filled(5, (0, 100))
  plates = plates_in(block)
  shares = List.filled(1_000, 312_500_000) + List.filled(250, 6_250_000_000)

  within = Region([(-1, 2_000)] + block[1..])
  expect union_volume(plates, within) == 19_687_500_000_000
  expect sole_shares(plates, within).map(share => share.volume) == shares

  // A small box stretches the default region in the same way.
  boxes = plates + [LabeledBox("small", [(-1, 0)] + List.filled(5, (0, 1)))]
  expect union_volume(boxes) == 19_687_500_000_001
  expect sole_shares(boxes).map(share => share.volume) == shares + [1]
}

// A plate of the grid's block, by its bounds on its own axis.
type Plate { axis: Int, from: Int, to: Int }

type Grid { dimensions: Int, block: Bounds, plates: List<Plate>, others: List<Bounds> }

// Loose boxes lie anywhere. Tiles cover the space, so a search for a gap has to look everywhere.
type Others = loose | tiles

// An even grid fills the space. An inset one has a margin on some sides, and an axis that's finer
// than the rest.
type Layout = even | inset

fn random_grid(seed: Int, others: Others, layout: Layout) -> Grid {
  var rng = random.new(seed)
  dimensions = rng.between(3, 6)
  var block = List.filled(dimensions, (0, side)), axes = List.filled_by(dimensions, axis => axis)
  if layout == :inset {
    for _ in 0..rng.between(1, dimensions) {
      block[rng.below(dimensions)] = (rng.below(3), side - rng.below(3))
    }

    axes.grow_by(rng.below(4 * dimensions), rng.below(dimensions))
  }

  thickest = rng.between(1, 8)
  plates = List.filled_by(rng.between(600, 1_200), _ => {
    axis = axes[rng.below(axes.size)]
    (first, last) = block[axis]
    from = rng.between(first, last - 1)
    Plate { axis, from, to: min(last, from + rng.between(1, thickest)) }
  })

  count = rng.between(4, 6)
  Grid {
    dimensions,
    block,
    plates,
    others: match others {
      :loose => List.filled_by(count, _ => random_box(edit rng, dimensions))
      :tiles => random_tiles(edit rng, List.filled(dimensions, (0, side)), count, :anywhere)
    },
  }
}

fn random_box(edit rng: random.Rng, dimensions: Int) -> Bounds {
  List.filled_by(dimensions, _ => {
    from = rng.below(side)
    (from, rng.between(from + 1, side))
  })
}

fn Grid.space(self) -> Bounds { List.filled(@dimensions, (0, side)) }

// The other boxes come first, and then the plates.
fn Grid.boxes(self) -> List<LabeledBox> {
  @others.map(bounds => LabeledBox("other", bounds)) + @plates.map(plate => {
    LabeledBox("plate", shapes.plate(@block, plate.axis, (plate.from, plate.to)))
  })
}

fn Grid.without(self, index: Int) -> Grid {
  var rest = copy self
  if index < @others.size {
    _ = rest.others.remove(index)
  } else {
    _ = rest.plates.remove(index - @others.size)
  }

  rest
}

// Works out the uncovered volume without dividing space, and calls nothing of the package's.
fn Grid.volume_left(self) -> Int {
  var is_bare = List.filled(@dimensions, List.filled(side, true))
  margin = bare_volume(@space(), @others, is_bare) - bare_volume(@block, @others, is_bare)
  for plate in @plates {
    for at in plate.from..plate.to { is_bare[plate.axis][at] = false }
  }

  margin + bare_volume(@block, @others, is_bare)
}

// The volume of a block that has no plate and is in none of the boxes, by inclusion and exclusion.
fn bare_volume(block: Bounds, boxes: [Bounds], is_bare: [List<Bool>]) -> Int {
  if block.any(((from, to)) => from >= to) { return 0 }

  box = boxes.first() else {
    var volume = 1
    for axis, (from, to) in block { volume *= is_bare[axis][from..to].count(bare => bare) }
    return volume
  }

  common = List.filled_by(block.size, axis => {
    (max(block[axis].0, box[axis].0), min(block[axis].1, box[axis].1))
  })

  bare_volume(block, boxes[1..], is_bare) - bare_volume(common, boxes[1..], is_bare)
}

test "every call measures any grid with a few other boxes, without cutting it up" (
  seed: Int,
  others: Others,
  layout: Layout,
) {
  grid = random_grid(seed, others, layout)
  boxes = grid.boxes()
  space = Region(grid.space())
  left = grid.volume_left()

  report = measure(boxes, space)
  expect report.uncovered_volume() == left
  expect union_volume(boxes, space) == space.volume() - left
  expect (find_gap(boxes, space) is none) == (left == 0)
  expect list_patches(boxes, space, 0, 0, limit: 0).has_more == (left > 0)

  // This takes in the other boxes, and the first few plates.
  shares = sole_shares(boxes, space)
  expect shares == report.shares
  for index in 0..10 {
    expect shares[index].volume == grid.without(index).volume_left() - left
  }
}

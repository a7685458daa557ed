// The rules in NOTES.md, tried on random scenes.
import boxunion {
  NamedBox, Overflow, Patch, PatchList, Region, find_gap, list_patches, measure, sole_shares,
  union_volume,
}
import ./model { Scale, percent_of, random_scene, volume_where }

test "every volume is the model's, and overflows just when the union does" (
  seed: Int,
  scale: Scale,
) {
  scene = random_scene(seed, scale)
  cells = scene.cells()
  union = volume_where(cells, covering => covering.size > 0) else {
    expect measure(scene.boxes, scene.within) fails Overflow {}
    expect union_volume(scene.boxes, scene.within) fails Overflow {}
    expect sole_shares(scene.boxes, scene.within) fails Overflow {}
    return
  }

  report = measure(scene.boxes, scene.within)
  expect report.union == union and union_volume(scene.boxes, scene.within) == union

  expect report.is_covered() == cells.all(cell => cell.covering.size > 0)
  expect report.is_covered() == (report.status_line() == "fully covered")
  if volume_where(cells, covering => covering.is_empty()) is some(left) {
    expect report.uncovered_volume() == left
  } else {
    expect report.uncovered_volume() fails Overflow {}
  }

  expect report.layers.size == (cells.map(cell => cell.covering.size).max() else 0)
  for at, layer in report.layers {
    expect layer.depth == at + 1
    expect layer.volume == volume_where(cells, covering => covering.size == at + 1)
  }

  expect report.shares.map(share => share.label) == scene.boxes.map(box => box.label)
  expect sole_shares(scene.boxes, scene.within) == report.shares
  for index, share in report.shares {
    expect share.volume == volume_where(cells, covering => covering == [index])
  }
}

test "the layers add up to the union, and weighted by depth to the boxes' volumes" (seed: Int) {
  boxes = random_scene(seed, :small).boxes
  report = measure(boxes)
  expect report.layers.sum(layer => layer.volume) == report.union
  expect report.layers.sum(layer => layer.depth * layer.volume)
    == boxes.sum(box => box.bounds.volume())
}

test "removing a box lowers the union by exactly its sole contribution" (seed: Int) {
  boxes = random_scene(seed, :small).boxes
  report = measure(boxes)
  for index, share in report.shares {
    var others = copy boxes
    _ = others.remove(index)
    expect union_volume(others) == report.union - share.volume
  }
}

test "two boxes are two deep just when they overlap" (seed: Int) {
  boxes = random_scene(seed, :small).boxes
  for at in 1..boxes.size {
    is_two_deep = measure(boxes[at - 1..at + 1]).layers.size == 2
    expect is_two_deep == boxes[at - 1].bounds.overlaps(boxes[at].bounds)
  }
}

test "a gap is found just when the model has an uncovered cell" (seed: Int, scale: Scale) {
  scene = random_scene(seed, scale)
  gap = find_gap(scene.boxes, scene.within)
  expect (gap is none) == scene.cells().all(cell => cell.covering.size > 0)
  if gap is some(spot) {
    expect scene.within.has(spot) and not scene.boxes.any(box => box.bounds.has(spot))
  }
}

test "the default region has all of every box, and no room to spare" (seed: Int) {
  boxes = random_scene(seed, :small).boxes
  within = measure(boxes).within
  solid = boxes.filter(box => box.bounds.volume() > 0)
  if solid.is_empty() {
    expect within.is_empty()
    return
  }

  for axis, side in within.spans {
    expect side.from == solid.map(box => box.bounds.spans[axis].from).min()
    expect side.to == solid.map(box => box.bounds.spans[axis].to).max()
  }
}

test "the percentage is the model's, and no box that's added lowers it" (seed: Int, scale: Scale) {
  scene = random_scene(seed, scale)
  cells = scene.cells()
  if volume_where(cells, covering => covering.size > 0) is none { return }

  percents = List.filled_by(scene.boxes.size + 1, count => {
    measure(scene.boxes[..count], scene.within).percent_covered()
  })

  expect percents.last() == percent_of(cells)
  expect percents.is_sorted()
}

type Depth = Int where 0 <= it <= 4

test "the patches are the model's, and a limit keeps the first of them" (
  seed: Int,
  scale: Scale,
  least: Depth,
  more: Depth?,
) {
  scene = random_scene(seed, scale)
  greatest = more.map(extra => least + extra)
  expected = scene.patches()
    .filter(piece => least <= piece.covering.size <= (greatest else scene.boxes.size))
    .map(piece => Patch {
      bounds: Region { spans: piece.spans },
      boxes: piece.covering.map(index => NamedBox { index, label: scene.boxes[index].label }),
    })

  expect list_patches(scene.boxes, scene.within, least, greatest)
    == PatchList { patches: expected, has_more: false }
  for limit in [0, 1, 2, 5, expected.size / 2, max(expected.size - 1, 0), expected.size] {
    expect list_patches(scene.boxes, scene.within, least, greatest, limit)
      == PatchList { patches: expected.first_items(limit), has_more: expected.size > limit }
  }
}

fn total_volume(patches: [Patch]) -> Int { patches.sum(patch => patch.bounds.volume()) }

test "the patches add up to the report's layers, shares and uncovered volume" (seed: Int) {
  boxes = random_scene(seed, :crowded).boxes
  report = measure(boxes)
  expect total_volume(list_patches(boxes, none, 0, 0).patches) == report.uncovered_volume()
  for layer in report.layers {
    expect total_volume(list_patches(boxes, none, layer.depth, layer.depth).patches) == layer.volume
  }

  alone = list_patches(boxes, none, 1, 1).patches
  for index, share in report.shares {
    expect total_volume(alone.filter(patch => patch.boxes[0].index == index)) == share.volume
  }
}

// Without this, the tests above could pass on scenes that all end the same way.
test "the random scenes are a mix of covered, uncovered and too large" {
  for scale in Scale.all {
    var covered = 0, uncovered = 0, too_large = 0
    for seed in 0..100 {
      scene = random_scene(seed, scale)
      report = measure(scene.boxes, scene.within) catch Overflow(_) {
        too_large += 1
        continue
      }

      if report.union == 0 { continue }
      if report.is_covered() { covered += 1 } else { uncovered += 1 }
    }

    expect covered >= 5 and uncovered >= 5 and (too_large >= 5) == (scale == :huge)
  }
}

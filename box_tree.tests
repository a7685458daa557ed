import random

fn random_region(edit rng: random.Rng, dimensions: Int, longest: Int) -> Region {
  Region(List.filled_by(dimensions, _ => {
    from = rng.below(40)
    (from, from + rng.between(1, longest))
  }))
}

test "a tree finds the boxes that a look at each one finds" (seed: Int) {
  var rng = random.new(seed)
  dimensions = rng.between(1, 3)
  boxes = List.filled_by(rng.below(100), _ => random_region(edit rng, dimensions, 12))
  window = random_region(edit rng, dimensions, 20)

  borrowed: List<read Region> = boxes.map(box => box)
  tree = BoxTree(borrowed, dimensions)
  everyone = List.filled_by(boxes.size, index => index)
  expect tree.overlapping(window).sorted()
    == everyone.filter(index => boxes[index].overlaps(window))
}

test "a window stops at the first face inside it" {
  boxes = [Region([(2, 6), (0, 1)]), Region([(4, 9), (1, 2)]), Region([(1, 1), (0, 2)])]
  borrowed: List<read Region> = boxes.map(box => box)
  tree = BoxTree(borrowed, 2)
  for (bounds, end) in [
    ([(0, 20), (0, 2)], 2),
    ([(2, 20), (0, 2)], 4),
    ([(2, 20), (0, 1)], 6),
    ([(2, 5), (0, 1)], 5),
    ([(9, 20), (0, 2)], 20),
  ] {
    var window = Region(bounds)
    tree.stop_at_first_face(edit window, 0)
    expect window == Region([(bounds[0].0, end), bounds[1]])
  }
}

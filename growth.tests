import ./tests/model { Scale, random_scene }

test "each of the model's patches grows from its corner" (seed: Int, scale: Scale) {
  scene = random_scene(seed, scale)
  boxes: List<read Region> = scene.boxes.map(box => box.bounds)
  tree = BoxTree(boxes, scene.within.dimensions())
  for patch in scene.patches() {
    expect grow(patch.corner(), tree, scene.within).spans == patch.spans
  }
}

// The rules in NOTES.md, tried on random scenes.
import boxunion { Overflow, union_volume }
import ./model { Scale, random_scene, volume_where }

test "the union is the model's, and overflows just when that does" (seed: Int, scale: Scale) {
  scene = random_scene(seed, scale)
  if volume_where(scene.cells(), covering => covering.size > 0) is some(volume) {
    expect union_volume(scene.boxes, scene.within) == volume
  } else {
    expect union_volume(scene.boxes, scene.within) fails Overflow {}
  }
}

// The proofs leave out running out of stack, so these try the shapes that recurse the deepest.
import boxunion { list_patches, measure }
import ./shapes { box }

test "a long chain of overlapping squares doesn't run out of stack" {
  chain = List.filled_by(20_000, at => box([(at, at + 2), (at, at + 2)]))
  expect measure(chain).layers.map(layer => layer.volume) == [2 * 20_000 + 2, 19_999]
  expect list_patches(chain, least_depth: 2).patches.size == 19_999
}

test "two cubes with many axes don't run out of stack" {
  cubes = [box(List.filled(300, (0, 1))), box(List.filled(300, (1, 2)))]
  report = measure(cubes)
  expect report.shares.map(share => share.volume) == [1, 1] and not report.is_covered()
  expect list_patches(cubes, least_depth: 1).patches.map(patch => patch.bounds)
    == cubes.map(cube => cube.bounds)
}

// Patches that lie beside a crowd of boxes. Grown past one face at a time, they would take minutes,
// so these tests also rely on the limit that `stet test` puts on a test's work.
import boxunion { LabeledBox, Patch, PatchList, Region, list_patches }
import random
import ./model { Scene }
import ./shapes { Bounds, box, plate, plates_in, staircase }

fn first_free(boxes: [LabeledBox], within: Bounds, limit: Int?) -> PatchList {
  list_patches(boxes, Region(within), 0, 0, limit)
}

fn free_list(patches: [Bounds], has_more: Bool) -> PatchList {
  PatchList {
    patches: patches.map(bounds => Patch { bounds: Region(bounds), boxes: [] }),
    has_more,
  }
}

test "the first free patch beside a deep pile" {
  pile = List.filled_by(40_000, at => LabeledBox("lease", [(0, 1), (at, at + 40_000)]))
  expect first_free(pile, [(0, 2), (0, 80_000)], 1)
    == free_list([[(0, 2), (79_999, 80_000)]], has_more: true)
  expect first_free(pile, [(0, 2), (0, 79_999)], 0) == free_list([], has_more: true)
}

test "the first free patch beside a staircase" {
  expect first_free(staircase(40_000), List.filled(2, (-1, 40_001)), 1)
    == free_list([[(-1, 40_001), (-1, 0)]], has_more: true)
}

// Spells patches around a block that's from 0 to `side`, with a letter for each axis: W for the
// whole region, B for the block, and L and H for the low and the high margin.
fn spelled(words: Str, side: Int) -> List<Bounds> {
  words.words().map(word => word.bytes.map(letter => match letter {
    'W' => (-1, side + 1)
    'B' => (0, side)
    'L' => (-1, 0)
    else => (side, side + 1)
  }))
}

const first_ten = "WWWWWL WWWWLB WWWWWH WWWLBB WWWWHB WWLBBB WWWHBB WLBBBB WWHBBB LBBBBB"

test "the first free patches around a grid in six dimensions" {
  expect first_free(plates_in(List.filled(6, (0, 2_000))), List.filled(6, (-1, 2_001)), 10)
    == free_list(spelled(first_ten, 2_000), has_more: true)
}

test "the first free patches around a grid in three dimensions, and inside it" {
  around = spelled("WWL WLB WWH LBB WHB", 40_000)
  inside: List<Bounds> = List.filled_by(5, at => [(1, 2), (1, 2), (2 * at + 1, 2 * at + 2)])
  expect first_free(plates_in(List.filled(3, (0, 40_000))), List.filled(3, (-1, 40_001)), 10)
    == free_list(around + inside, has_more: true)
}

test "the free patches around a box that holds many others" {
  var boxes = List.filled_by(999, at => {
    LabeledBox("inner", [(0, 5_000)] + List.filled(5, (at + 1, at + 4_001)))
  })

  boxes.push(LabeledBox("outer", List.filled(6, (0, 5_000))))
  within = List.filled(6, (-1, 5_001))
  expect first_free(boxes, within, 10) == free_list(spelled(first_ten, 5_000), has_more: true)
  expect first_free(boxes, within, none)
    == free_list(spelled("{first_ten} WHBBBB HBBBBB", 5_000), has_more: false)
}

// A crowd's boxes are in a block that's from 0 to this on every axis.
const width = 100_000

// Plates span the block on all axes but one. A pile's boxes are long, and each is shifted a little
// further than the last on the same few axes. Loose boxes lie anywhere.
type Crowd = plates | pile | loose

fn random_crowd(edit rng: random.Rng, crowd: Crowd, dimensions: Int) -> List<Bounds> {
  count = 40_000 / dimensions.pow(2)
  is_shifted = List.filled_by(dimensions, _ => rng.chance(0.7))
  List.filled_by(count, at => {
    own_axis = rng.below(dimensions)
    List.filled_by(dimensions, axis => match crowd {
      :plates if axis == own_axis => (at, at + 1)
      :pile if is_shifted[axis] => (at, at + width - count)
      :loose =>
        (max(rng.between(-width / 2, width / 2), 0), min(rng.between(width / 2, 2 * width), width))
      else => (0, width)
    })
  })
}

// What hides a crowd from the space around it: one box that holds it, or a wall on each face.
type Seal = holder | walls

fn Seal.boxes(self, block: Bounds) -> List<Bounds> {
  if self == :holder { return [block] }

  var walls = List<Bounds>()
  for axis, (from, to) in block {
    for span in [(from, from + 1), (to - 1, to)] { walls.push(plate(block, axis, span)) }
  }

  walls
}

test "the free patches around any sealed crowd are those around a solid block" (
  seed: Int,
  crowd: Crowd,
  seal: Seal,
) {
  var rng = random.new(seed)
  dimensions = rng.between(2, 6)
  block = List.filled(dimensions, (0, width))
  margins = [0, 1, 1, 1_000, 1 << 62]
  within = block.map(_ => (-margins[rng.below(5)], width + margins[rng.below(5)]))
  var boxes = random_crowd(edit rng, crowd, dimensions) + seal.boxes(block)
  rng.shuffle(edit boxes)

  // Any gaps inside the walls come after the patches that start no later than the block.
  around = Scene { boxes: [LabeledBox("block", block)], within: Region(within) }.patches()
    .filter(piece => piece.covering.is_empty() and (seal == :holder or piece.spans[0].from <= 0))
  listed = first_free(boxes.map(bounds => box(bounds)), within, around.size)
  expect listed.patches.map(patch => patch.bounds.spans) == around.map(piece => piece.spans)
  expect seal == :walls or not listed.has_more
}

// Patches that lie beside a crowd of boxes. Grown past one face at a time, they would take minutes,
// so these tests also rely on the limit that `stet test` puts on a test's work.
import boxunion { LabeledBox, Patch, PatchList, Region, list_patches }
import ./shapes { Bounds, plates_in, staircase }

fn first_free(boxes: [LabeledBox], within: Bounds, limit: Int?) -> PatchList {
  list_patches(boxes, Region(within), 0, 0, limit)
}

fn free_list(patches: [Bounds], has_more: Bool) -> PatchList {
  PatchList {
    patches: patches.map(bounds => Patch { bounds: Region(bounds), boxes: [] }),
    has_more,
  }
}

test "the first free patch beside a deep pile" {
  pile = List.filled_by(40_000, at => LabeledBox("lease", [(0, 1), (at, at + 40_000)]))
  expect first_free(pile, [(0, 2), (0, 80_000)], 1)
    == free_list([[(0, 2), (79_999, 80_000)]], has_more: true)
  expect first_free(pile, [(0, 2), (0, 79_999)], 0) == free_list([], has_more: true)
}

test "the first free patch beside a staircase" {
  expect first_free(staircase(40_000), List.filled(2, (-1, 40_001)), 1)
    == free_list([[(-1, 40_001), (-1, 0)]], has_more: true)
}

// Spells patches around a block that's from 0 to `side`, with a letter for each axis: W for the
// whole region, B for the block, and L and H for the low and the high margin.
fn spelled(words: Str, side: Int) -> List<Bounds> {
  words.words().map(word => word.bytes.map(letter => match letter {
    'W' => (-1, side + 1)
    'B' => (0, side)
    'L' => (-1, 0)
    else => (side, side + 1)
  }))
}

const first_ten = "WWWWWL WWWWLB WWWWWH WWWLBB WWWWHB WWLBBB WWWHBB WLBBBB WWHBBB LBBBBB"

test "the first free patches around a grid in six dimensions" {
  expect first_free(plates_in(List.filled(6, (0, 2_000))), List.filled(6, (-1, 2_001)), 10)
    == free_list(spelled(first_ten, 2_000), has_more: true)
}

test "the first free patches around a grid in three dimensions, and inside it" {
  around = spelled("WWL WLB WWH LBB WHB", 40_000)
  inside: List<Bounds> = List.filled_by(5, at => [(1, 2), (1, 2), (2 * at + 1, 2 * at + 2)])
  expect first_free(plates_in(List.filled(3, (0, 40_000))), List.filled(3, (-1, 40_001)), 10)
    == free_list(around + inside, has_more: true)
}

test "the free patches around a box that holds many others" {
  var boxes = List.filled_by(999, at => {
    LabeledBox("inner", [(0, 5_000)] + List.filled(5, (at + 1, at + 4_001)))
  })

  boxes.push(LabeledBox("outer", List.filled(6, (0, 5_000))))
  within = List.filled(6, (-1, 5_001))
  expect first_free(boxes, within, 10) == free_list(spelled(first_ten, 5_000), has_more: true)
  expect first_free(boxes, within, none)
    == free_list(spelled("{first_ten} WHBBBB HBBBBB", 5_000), has_more: false)
}

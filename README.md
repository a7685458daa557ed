# boxunion
A Stet package that measures overlapping boxes with integer bounds, in a few dimensions. It
gives the exact volume of their union, the volume at each depth, what each box covers alone, and an
uncovered spot if there is one. It also lists where space is free, and where boxes clash.

Add it to a program with `stet add PATH/TO/boxunion local/boxunion`, and then:

```stet
import local/boxunion { LabeledBox, Region, measure }

fn main() {
  // A box has a (from, to) pair for each axis.
  boxes = [LabeledBox("low", [(0, 4), (0, 4)]), LabeledBox("high", [(2, 6), (2, 6)])]
  report = measure(boxes, within: Region([(0, 6), (0, 6)]))

  Console.print("{report.union}")  // 28
  Console.print("{report.percent_covered()}")  // 78
  Console.print(report.status_line())  // 78% covered
  for layer in report.layers { Console.print("{layer.depth}: {layer.volume}") }  // 1: 24, 2: 4
  for share in report.shares { Console.print("{share.label}: {share.volume}") }  // 12 each
  if report.gap is some(spot) { Console.print("{spot}") }  // [0, 4]
}
```

demo/main.stet checks a hall's bookings, and lists its clashes and free stretches. Build it with
`stet build demo/main.stet -o tmp/demo`.

| Call | What it returns |
|-|-|
| `measure(boxes, within)` | A report with `union`, `layers`, `shares`, `gap`, `is_covered()`, `uncovered_volume()`, `percent_covered()` and `status_line()` |
| `union_volume(boxes, within)` | Just the union's volume |
| `sole_shares(boxes, within)` | Just what each box covers alone, in the order of the boxes |
| `find_gap(boxes, within)` | Just an uncovered spot, or none if the region is covered |
| `list_patches(boxes, within, least_depth, greatest_depth, limit)` | The places at those depths as `patches`, and `has_more` if the limit left any out |
| `box.bounds.volume()`, `.has(spot)`, `.overlaps(other)` | Facts about one box or region. The spot or other region must have as many axes |

- A box includes `from` but not `to`, so boxes that merely touch don't overlap. A spot is a unit
  cube, named by its lowest corner.
- Whatever is outside `within` is ignored. Every call but `find_gap` can do without it, and then
  uses the smallest box around all the boxes.
- Bounds can be any Ints. A call fails with `Overflow` just when the union is more than 2^63 - 1,
  however large the region is. `find_gap` and `list_patches` never overflow, and
  `uncovered_volume()` does when its own answer is too large.
- `percent_covered()` is the union as a part of the region, from 0 to 100. It's rounded to the
  nearest, and a half upward, but it's only 100 when nothing is left over, so 199 of 200 gives 99.
  `status_line()` reads like "88% covered", or "fully covered" at 100. Neither ever overflows.
- Making a box or region fails with `InvalidBounds` if it has no axes, or a `from` beyond its `to`.
  A call fails with `MixedDimensions` if the boxes and region differ in their number of axes.

## Listing what's free, and what clashes
A patch is a box-shaped part of the region whose spots are all covered by the very same boxes. Its
depth is the number of those boxes.

```stet
import local/boxunion { LabeledBox, Region, list_patches }

fn main() {
  // The axes are the hour and the bay.
  hall = Region([(9, 17), (0, 4)])
  bookings = [LabeledBox("choir", [(9, 12), (0, 4)]), LabeledBox("yoga", [(11, 15), (1, 4)])]

  for clash in list_patches(bookings, hall, least_depth: 2).patches {
    hours = clash.bounds.spans[0]
    names = clash.boxes.map(box => "{box.index} {box.label}").join(", ")
    Console.print("{hours.from} to {hours.to}: {names}")  // 11 to 12: 0 choir, 1 yoga
  }

  free = list_patches(bookings, hall, least_depth: 0, greatest_depth: 0, limit: 1)
  for patch in free.patches { Console.print("{patch.bounds.volume()} free") }  // 5 free
  if free.has_more { Console.print("and more") }
}
```

- Both depths are included. Only `boxes` and `least_depth` have to be given.
- Spots are joined along the first axis as far as they go, so with time first, a bay's free stretch
  is never split. Then, along each later axis in turn, neighboring pieces are joined if they have
  the same boxes and the same bounds on every other axis.
- Patches are sorted by lowest corner: by the first axis, then the second, and so on.
- A full list can be enormous. A limit keeps the first patches and spares the work of finding the
  rest, and a limit of 0 just asks whether there are any.
- A negative depth or limit, or a greatest depth below the least, fails with an `InvalidRequest`
  that says which was wrong.

## How it works
It cuts space in two at the median face, one axis after another. Each cell discards the boxes that
miss it, and factors out those that span it. Once every box that's left spans the cell on all axes
but one, the axes are swept separately and their totals multiplied. Where such slabs form a grid
around other boxes, the cuts follow just those others.

The time grows steeply with the dimensions and with how deep the boxes pile up. Most of it goes to
the layers, so a narrower call is usually much faster if you don't need them. On one core:

| Boxes | `union_volume` | `measure` |
|-|-:|-:|
| 1,000,000 small ones in 3D | 4 s | 4 s |
| 50,000 large ones in 2D | 0.06 s | 3 s |
| 10,000 large ones in 3D | 0.2 s | 12 s |
| 2,000 trade-offs in 4D, all from the origin | 0.2 s | 18 s |

`list_patches` cuts space in the same way, and skips the cells that have no wanted depth or come
after the limit. Where it meets a new patch, it grows it whole from its lowest corner, in strides
that get longer as they go. In two dimensions it prefers the cuts that cross few patches.

| Boxes | What's listed | Time |
|-|-|-:|
| 200,000 bookings in 200 bays | All that's free, or all the clashes | 1 to 2 s |
| 300,000 bookings with a bay each, or a staircase of 200,000 | All that's free | 1 to 4 s |
| 200 large ones in 6D | The first ten free patches, or clashes | 0.01 s |
| A grid of 6,000 plates in 6D, with a margin around it | The first ten free patches | 0.5 s |
| 100,000 small ones in 3D | All that's free, which is a million patches | 40 s |

### Where it's known to be slow
Nothing limits a call's work, and a short answer isn't always a quick one. The times above are for
just those shapes. `list_patches` takes most of a minute or longer on these, and there may be
others:

- **A wall of plates with a block or two beside it.** In 6D, 500 plates that cross in a wall one
  spot thick, and two blocks, can make even a limit of 0 take several minutes. Growing one patch
  then lists every hole in the wall.
- **Large boxes that overlap along a diagonal, in many dimensions.** 200 cubes in 6D, each shifted
  by 1 from the last, have 5,970 free patches, which take over four minutes.
- **A grid of thresholds, with a few tiles over it.** A threshold is a box that reaches from one end
  of an axis to some point on it, and spans the others. With 2,400 of them in 6D and four tiles,
  finding that no spot has some depth can take three minutes.
- **Many patches beside the same deep pile.** Each of them looks at the whole pile. In 2D, 80,000
  free patches beside a pile of 40,000 boxes take a minute.
- **All that's free among scattered specks, in three dimensions or more.** 10,000 tiny boxes in 3D
  leave 50,000 long, thin patches, which take 40 s.

## What's proved
These hold for any boxes, in any number of dimensions. The claims define a volume as a plain count
of spots (exact.stet and spots.stet), and use none of the measuring code to do so.

- The union, each layer and each share are exact. The layers run from depth 1 to the deepest that
  occurs. The shares are in the order of the boxes, and each has its box's label.
- `measure`, `union_volume` and `sole_shares` fail with `MixedDimensions` just when the numbers of
  axes differ, and otherwise with `Overflow` just when the union is too large. `find_gap` fails just
  when the numbers of axes differ. All four end, and never panic unless the stack runs out.
- With no region given, nothing that a box covers is left out. The report's region is the smallest
  around the boxes that have any volume, and has no volume if none of them does. It has as many axes
  as the boxes, or just one if there are no boxes.
- Removing a box lowers the union by exactly its share, with or without a region. The layers add up
  to the union, and `measure` has the same union and shares as the narrower calls.
- A spot that `find_gap` or `measure` reports is inside the region and in no box. If they report
  none, every spot of the region is in some box.
- In a report from `measure`, `uncovered_volume()` is the number of the region's spots that are in
  no box, and fails just when that's too large. `is_covered()` is true just when that number is 0.
- A report from `measure` gives 100 percent and "fully covered" just when nothing is left uncovered.
  Any other percentage is rounded to the nearest, a half upward, but is at most 99. Its status line
  is that number and "% covered". Both calls end, and never panic.
- The percentage is less than one point from the true figure, for a region of any size. Within a
  given region, adding a box never lowers it.
- `overlaps` is true just when two regions share a spot, so never when they merely touch. If no two
  boxes do more than touch, the report has no layer deeper than 1.
- A box or region is refused just when it has no axes or a `from` beyond its `to`, and otherwise has
  the bounds that it was given. Its `volume()` is exact, and fails just when it's too large.

For `list_patches`, the claims define a patch by the joining steps above (joining.stet).

- Each patch has just the shape that those steps give. It's inside the region, has some volume and a
  wanted depth, and names exactly the boxes that cover it, in order and with their labels.
- With no limit, each spot of the region whose depth is wanted lies in exactly one patch, and no
  other spot lies in any. The patches of one depth add up to the report's layer, or at depth 0 to
  what the union leaves of the region. Those of depth 1 that name a box add up to its share.
- The patches are sorted by lowest corner. A limited list is the start of the full one, as long as
  the limit allows, and `has_more` is true just when some were left out.
- It fails with `InvalidRequest` just when a depth or the limit is negative or the depths are
  reversed, and otherwise with `MixedDimensions` just when the numbers of axes differ. It has the
  same default region as `measure`. It ends, and never panics unless the stack runs out.

The public calls' claims are in boxunion.stet and region.stet, and those that relate one answer to
another are in proved.stet.

### Where the proofs stop
- They say nothing about time, memory or the depth of the stack. A call that's proved to end can
  still take minutes, even with a small limit.
- They take Stet's own libraries on trust, such as its sorting and its choice of a median.
- A `Report`'s fields are public. If you build or change one yourself, its methods trust those
  fields, so it can say "fully covered" when it isn't.

## What's checked at run time
`has` and `overlaps` panic if their argument has another number of axes. So does building a `Span`
or `Region` field by field with invalid bounds, or asking for `uncovered_volume()`,
`percent_covered()` or `status_line()` with a negative `union`.

## What's only tested
- That the measuring calls and `find_gap` don't cut up a grid of thin plates, which would take far
  too long, even if it has a margin or a few other boxes in it. Nor does asking whether any of it is
  free, on the grids that the tests draw.
- That the first free patches come quickly beside a pile, a staircase or a grid, or around a box
  that holds many others.
- That all that's free is listed in seconds for a staircase or for bookings in two dimensions, with
  or without empty boxes among them. The tables' times are measured by hand.
- That 20,000 boxes in a chain, or two in 300 dimensions, fit in the stack.
- That a limit spares the work of the patches that it leaves out. Even so, the first patch alone can
  take minutes (see "Where it's known to be slow").
- Which box, axis or part of a request a failure names, and its message.

Tests also check the proved answers by other means, in case a claim says the wrong thing. They
compare the volumes with a slow model that uses big integers, on random scenes in up to five
dimensions. On up to 50,000 boxes, test/large.stet checks that the answers agree with each other,
and works out a sample of the shares by carving the other boxes away. The same model joins its cells
into patches, and test/large_lists.stet checks the patches of 200,000 bookings against the report.
test/free_in_2d.stet checks lists of up to 600,000 free patches, and gives each call ten seconds.

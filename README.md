# boxunion
boxunion is a Stet package that measures overlapping boxes, such as bookings of rooms and times. The
boxes have integer bounds in a few dimensions. It gives the exact volume of their union, the volume
that each number of boxes covers, what each box covers alone, and an uncovered spot if there is one.
It also lists where space is free, and where boxes clash.

## Using it
Add it to your program with `stet add PATH/TO/boxunion local/boxunion`. This example checks a hall
with two bookings:

```stet
import local/boxunion { LabeledBox, Region, list_patches, measure }

fn main() {
  // A box has a (from, to) pair for each axis. Here the axes are the hour and the bay.
  hall = Region([(9, 17), (0, 4)])
  bookings = [LabeledBox("choir", [(9, 12), (0, 4)]), LabeledBox("yoga", [(11, 15), (1, 4)])]

  report = measure(bookings, within: hall)
  Console.print("{report.union} bay-hours, {report.status_line()}")
  for layer in report.layers { Console.print("{layer.volume} at depth {layer.depth}") }
  for share in report.shares { Console.print("{share.volume} for {share.label} alone") }
  if report.gap is some(spot) { Console.print("{spot} is free") }

  for clash in list_patches(bookings, within: hall, least_depth: 2).patches {
    hours = clash.bounds.spans[0]
    names = clash.boxes.map(box => box.label).join(" and ")
    Console.print("{names} clash from {hours.from} to {hours.to}")
  }
}
```

It prints:

```text
21 bay-hours, 66% covered
18 at depth 1
3 at depth 2
9 for choir alone
9 for yoga alone
[12, 0] is free
choir and yoga clash from 11 to 12
```

There's a longer example in this folder, which `stet run demo/main.stet` runs.

| Call | What it returns |
|-|-|
| `measure(boxes, within)` | A report with `union`, `layers`, `shares` and `gap`, and the methods `is_covered()`, `uncovered_volume()`, `percent_covered()` and `status_line()` |
| `union_volume(boxes, within)` | Just the union's volume |
| `sole_shares(boxes, within)` | Just what each box covers alone, in the order of the boxes |
| `find_gap(boxes, within)` | Just an uncovered spot, or none if the region is covered |
| `list_patches(boxes, within, least_depth, greatest_depth, limit)` | The places at those depths as `patches`, and `has_more` if the limit left any out |

A box includes `from` but not `to`, so boxes that merely touch don't overlap. A *spot* is a unit
cube, named by its lowest corner, and its *depth* is the number of boxes that cover it. A *layer* is
the volume at one depth, and there's one for each depth from 1 to the deepest.

Whatever is outside `within` is ignored. Every call but `find_gap` can do without it, and then uses
the smallest region around the boxes that have any volume. A box's `bounds` are a `Region` too, and
a region has the methods `volume()`, `has(spot)` and `overlaps(other)`.

The percentage is the union as a part of the region. It's rounded to the nearest, and a half upward,
but is at most 99 while anything is left over. The status line is that number and "% covered", or
"fully covered" at 100.

### Patches
A *patch* is a box-shaped part of the region whose spots are all covered by the very same boxes. It
names them by position and label, in the order of your list. Spots are joined along the first axis
as far as they go, so with time first, a bay's free stretch is never split. Then, along each later
axis in turn, neighboring pieces are joined if they have the same boxes and the same other bounds.

Both depths are included, so 0 to 0 lists what's free. You can leave out the greatest depth and the
limit. Patches are sorted by lowest corner, the first axis first. A full list can be enormous, so a
limit keeps just the first patches, and a limit of 0 only asks whether there are any.

### Failures
- Making a box or region fails with `InvalidBounds` if it has no axes, or a `from` beyond its `to`.
- A call fails with `MixedDimensions` if the boxes and region differ in their number of axes.
- `measure`, `union_volume` and `sole_shares` fail with `Overflow` if the union is more than
  2^63 - 1, however large the region is. `uncovered_volume()` and a region's `volume()` do so if
  their own answer is. Nothing else overflows.
- `list_patches` fails with `InvalidRequest` if a depth or the limit is negative, or the greatest
  depth is below the least.

## Some inputs are slow
Nothing limits the dimensions or a call's work, and the time grows steeply with the dimensions and
with how deep the boxes pile up. `measure` takes about 4 s for a million small boxes in 3D, but 18 s
for 2,000 in 4D that all start at the origin. If you don't need the layers, the narrower calls are
usually much faster.

A short list of patches isn't always a quick one. `list_patches` is known to take from most of a
minute to several minutes on these inputs, and there may be others:

- In 6D, 500 thin plates cross in a wall, with two blocks beside it. Even a limit of 0 is slow.
- In 6D, you list all that's free around 200 large cubes, each shifted by 1 from the last.
- In 6D, 2,400 boxes each reach from one end of an axis to some point on it, with four tiles over
  them, and you ask for a depth that no spot has.
- In 2D, 80,000 free patches lie beside one pile of 40,000 boxes.
- In 3D, you list all that's free among 10,000 tiny, scattered boxes.

## What's proved
These hold for any boxes, in any number of dimensions. The proofs define a volume as a plain count
of spots, and use none of the measuring code to do so.

- The union, each layer, each share and the uncovered volume are exact, and so is a region's own
  volume. The layers add up to the union, and the narrower calls give the same union and shares.
- Removing a box lowers the union by exactly its share.
- A spot that's reported as uncovered is inside the region and in no box. A report says that it's
  covered, gives 100 percent and reads "fully covered" just when there's no such spot.
- The percentage and the status line are as described above, and never fail for a report from
  `measure`. The percentage is less than one point from the true figure, and within a given region,
  adding a box never lowers it.
- A region `overlaps` another just when they share a spot. If no two boxes do more than touch,
  there's no layer deeper than 1.
- The default region is as described above, so it leaves out nothing that a box covers.
- Each patch has the shape and the place in the order that are described above, and names exactly
  the boxes that cover it. With no limit, each spot at a wanted depth lies in exactly one patch, and
  no other spot lies in any. So the patches add up to the report's layers and shares.
- A limited list is the start of the full one, as long as the limit allows, and `has_more` is true
  just when some patches were left out.
- The calls fail in just the cases that are listed under Failures. The five calls in the table
  always end, and never panic unless the stack runs out.

### Where the proofs stop
- They say nothing about time, memory or the depth of the stack. Two boxes with a million axes run
  out of stack, which ends the program.
- They take Stet's own libraries on trust, such as its sorting and its choice of a median.
- A `Report`'s fields are public. If you build or change one yourself, its methods trust those
  fields, so it can say "fully covered" when it isn't, or panic on a negative `union`.
- Some misuse is only caught as the program runs. A region's `has` and `overlaps` panic if their
  argument has another number of axes, and so does building a `Span` or `Region` field by field with
  invalid bounds.

## What's only tested
- Grids of thin plates are measured and searched quickly, even with a margin or a few other boxes.
- A limit spares the work of the patches that it leaves out, and the first free patches come quickly
  beside a pile, a staircase or a grid, or around a box that holds many others.
- In two dimensions, all that's free among hundreds of thousands of bookings is listed in seconds.
- A chain of 20,000 boxes fits in the stack, and so do two boxes with 300 axes.
- A failure names the right box, axis or part of the request, and has the right message.

In case a proof says the wrong thing, tests also compare the answers with a slow, plain model on
random scenes. The times above were measured by hand.

## Working on it
`stet prove --thorough` checks the proofs, and `stet test --thorough --scripts` runs every test. The
ordinary tests are in tests/, while test/ has the scripts, which are whole programs that try the
largest inputs. AGENTS.md has a map of the files, and NOTES.md has the rules that must be kept.

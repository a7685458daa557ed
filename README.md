# boxunion
A Stet package that measures overlapping boxes with integer bounds, in a few dimensions. It
gives the exact volume of their union, the volume at each depth, what each box covers alone, and an
uncovered spot if there is one.

Add it to a program with `stet add PATH/TO/boxunion local/boxunion`, and then:

```stet
import local/boxunion { LabeledBox, Region, measure }

fn main() {
  // A box has a (from, to) pair for each axis.
  boxes = [LabeledBox("low", [(0, 4), (0, 4)]), LabeledBox("high", [(2, 6), (2, 6)])]
  report = measure(boxes, within: Region([(0, 6), (0, 6)]))

  Console.print("{report.union}")  // 28
  for layer in report.layers { Console.print("{layer.depth}: {layer.volume}") }  // 1: 24, 2: 4
  for share in report.shares { Console.print("{share.label}: {share.volume}") }  // 12 each
  if report.gap is some(spot) { Console.print("{spot}") }  // [0, 4]
}
```

demo/main.stet checks a hall's bookings. Build it with `stet build demo/main.stet -o tmp/demo`.

| Call | What it returns |
|-|-|
| `measure(boxes, within)` | A report with `union`, `layers`, `shares`, `gap`, `is_covered()` and `uncovered_volume()` |
| `union_volume(boxes, within)` | Just the union's volume |
| `sole_shares(boxes, within)` | Just what each box covers alone, in the order of the boxes |
| `find_gap(boxes, within)` | Just an uncovered spot, or none if the region is covered |
| `box.bounds.volume()`, `.has(spot)`, `.overlaps(other)` | Facts about one box or region. The spot or other region must have as many axes |

- A box includes `from` but not `to`, so boxes that merely touch don't overlap. A spot is a unit
  cube, named by its lowest corner.
- Whatever is outside `within` is ignored. The first three calls can do without it, and then use
  the smallest box around all the boxes.
- Bounds can be any Ints. A call fails with `Overflow` just when the union is more than 2^63 - 1,
  however large the region is. `find_gap` never overflows, and `uncovered_volume()` does when its
  own answer is too large.
- Making a box or region fails with `InvalidBounds` if it has no axes, or a `from` beyond its `to`.
  A call fails with `MixedDimensions` if the boxes and region differ in their number of axes.

## How it works
It cuts space in two at the median face, one axis after another. Each cell discards the boxes that
miss it, and factors out those that span it. Once every box that's left spans the cell on all axes
but one, the axes are swept separately and their totals multiplied.

The time grows steeply with the dimensions and with how deep the boxes pile up. Most of it goes to
the layers, so use a narrower call if you don't need them. On one core:

| Boxes | `union_volume` | `measure` |
|-|-:|-:|
| 1,000,000 small ones in 3D | 4 s | 4 s |
| 50,000 large ones in 2D | 0.06 s | 3 s |
| 10,000 large ones in 3D | 0.2 s | 12 s |
| 2,000 trade-offs in 4D, all from the origin | 0.2 s | 18 s |

## What's proved
- A spot that `find_gap` or `measure` reports is inside the region and in no box. If they report
  none, every spot of the region is in some box. The search for one always ends.
- `overlaps` is true just when two regions share a spot, so never when they merely touch.
- A single region's `volume()` is exact, and fails just when it's too large for an Int.
- `uncovered_volume()` is exactly the region's volume less the report's `union`, and fails just
  when that's too large.

## What's only tested
The union, the layers, the shares, when they overflow, and the default region. The volumes are
compared with a slow model that uses big integers, on random scenes in up to five dimensions. Other
tests remove each box in turn, and expect the union to fall by its share. test/large.stet checks
that the answers agree with each other on up to 50,000 boxes.

`measure` also checks on every call that it has no gap just when the union fills the region, and
panics if the two disagree.

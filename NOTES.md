# Notes

## Open questions
- SPEC.md doesn't say where to look for an uncovered spot. The caller may name a region, and
  otherwise it's the smallest box around all the boxes.
- SPEC.md doesn't say how large a volume may be. It's an Int, so the most is 2^63 - 1.
- Should `measure` refuse to run with no boxes and no region? It can't know the number of axes, so
  it reports an empty region with one, and calls that covered. `report.within.has([0, 0])` then
  panics, though it would work for any list of 2D boxes that isn't empty.
- Should a `Report` be read-only? A caller can now build one or sort its shares in place, but can
  also make it lie. With a `union` larger than the region, `uncovered_volume()` is negative, and
  with `gap` set to none, `is_covered()` is true.
- How many dimensions are "a few", and should a call have a limit on its work? There's none, and
  nothing is refused. `measure` takes 25 s for 300 large boxes in 6D, and a minute for 100,000
  crossing rods in 3D. `union_volume` takes 40 s for 1,000 tiles in 20D.

## Rules that must always hold
1. Every volume is exact. One that's too large is reported, and never wraps or gets rounded.
2. Each covered spot is counted once, under the number of boxes that cover it, so the totals by
   depth add up to the union.
3. Removing a box lowers the union by exactly its sole contribution.
4. A region is declared covered only when no volume is left over.
5. A spot that's reported as uncovered is inside the region, and in no box.
6. Boxes that merely touch never count as overlapping.

## Other rules
- A box with `from == to` on some axis is allowed. It covers nothing, has a share of 0, and doesn't
  stretch the default region.
- A region with no volume counts as covered. That includes the default region when no box has any
  volume.
- Labels needn't be unique. Two boxes with one label are still two boxes, each with its own share.
- The layers run from depth 1 to the deepest that occurs, and include those with no volume.
- Which uncovered spot is reported isn't specified, but the same input always gives the same one.

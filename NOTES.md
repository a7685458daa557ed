# Notes

## Open questions
None.

## Rules that must always hold
1. Every volume is exact. One that's too large is reported, and never wraps or gets rounded.
2. Each covered spot is counted once, under the number of boxes that cover it, so the totals by
   depth add up to the union.
3. Removing a box lowers the union by exactly its sole contribution.
4. A region is declared covered only when no volume is left over. Until then, its percentage is at
   most 99, and its status line isn't "fully covered".
5. A spot that's reported as uncovered is inside the region, and in no box.
6. Boxes that merely touch never count as overlapping.
7. With no limit, each spot of the region whose depth is wanted lies in exactly one patch, and no
   other spot lies in any. So the patches add up to the report's layers, shares and uncovered
   volume.
8. A patch names exactly the boxes that cover it.
9. A limited list of patches is the start of the full one, and says that patches were left out just
   when some were.
10. The percentage is less than one point from the true figure, for a region of any size.
11. Within a given region, adding a box never lowers the percentage.

## Other rules
- An empty box, with `from == to` on some axis, is allowed. It covers nothing and has a share of 0,
  and no patch names it or is split by it. It still needs as many axes as the others.
- An empty region counts as covered, gives 100 percent, and has no patches.
- The default region is empty if no box has any volume. It has as many axes as the boxes, or one if
  there are no boxes.
- Labels needn't be unique. Two boxes with one label are still two boxes, each with its own share.
- Which uncovered spot is reported isn't specified, but the same input always gives the same one.
- A failure names the first box or axis that's wrong. If several things are wrong with a call of
  `list_patches`, it names the first of these: the least depth, the greatest depth, the limit, the
  numbers of axes.

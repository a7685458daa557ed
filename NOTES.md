# Notes

## Open questions
None.

## Rules that must always hold
1. Every volume is exact. One that's too large is reported, and never wraps or gets rounded.
2. Each covered spot is counted once, under the number of boxes that cover it, so the totals by
   depth add up to the union.
3. Removing a box lowers the union by exactly its sole contribution.
4. A region is declared covered only when no volume is left over. That goes for a percentage of 100
   and the line "fully covered" too.
5. A spot that's reported as uncovered is inside the region, and in no box.
6. Boxes that merely touch never count as overlapping.
7. With no limit, each spot of the region whose depth is wanted lies in exactly one patch, and no
   other spot lies in any. So the patches add up to the report's layers, shares and uncovered volume.
8. A patch names exactly the boxes that cover it.
9. A limited list of patches is the start of the full one, and says that patches were left out just
   when some were.
10. The percentage is less than one point from the true figure, for a region of any size.
11. Within a given region, adding a box never lowers the percentage.

## Other rules
The owner has decided these six:
- With no region given, the region is the smallest box around all the boxes.
- A volume is an Int, so the largest is 2^63 - 1.
- Measuring no boxes with no region succeeds. It reports an empty region with one axis, and calls
  that covered.
- A `Report`'s fields are public, though a caller who changes them can make it lie.
- There's no limit on the number of dimensions, or on a call's work.
- A region with any volume left over gives a percentage of at most 99, so 199 of 200 reads
  "99% covered".

Measuring:
- A box with `from == to` on some axis is allowed. It covers nothing, has a share of 0, and doesn't
  stretch the default region.
- A region with no volume counts as covered. That includes the default region when no box has any
  volume.
- Labels needn't be unique. Two boxes with one label are still two boxes, each with its own share.
- The layers run from depth 1 to the deepest that occurs, and include those with no volume.
- Which uncovered spot is reported isn't specified, but the same input always gives the same one.

The percentage and the status line:
- The percentage is the union as a part of the report's region, from 0 to 100. It's rounded to the
  nearest whole number, and a half upward, but is at most 99 while any volume is left over.
- A region with no volume gives 100. One that's less than 0.5% covered gives 0.
- The status line is just that number and "% covered", or "fully covered" at 100.
- Neither fails for any report that measuring returns. One that a caller has built or changed gets
  no particular answer.

Listing patches:
- A patch is a box-shaped part of the region, with some volume, whose spots are all covered by the
  very same boxes. It names them by position and label, in the order of the caller's list.
- Spots with the same boxes are joined along the first axis, as far as they go within the region.
  Then, along each later axis in turn, neighboring pieces are joined if they have the same boxes and
  the same bounds on every other axis. The pieces that result are the patches.
- Patches are sorted by lowest corner, the first axis first. A limit keeps the first ones, each of
  them whole, and a limit of 0 just asks whether there are any.
- Both the least and the greatest depth are included.
- A box with no volume is never named, and splits no patch. A region with no volume has no patches.
- Listing never overflows, even where the union does.
- A negative depth or limit, or a greatest depth below the least, is a failure that says which was
  wrong. If several things are wrong, it names the first of these: the least depth, the greatest
  depth, the limit, the numbers of axes.

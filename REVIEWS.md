# Reviews

## 2027-01-09, at 2be5105
I found no wrong answer. I found three kinds of input on which `list_patches` takes minutes where
seconds would do.

### What I tried
Every call was made from a separate program, built with `stet build`.
- 4,000 random scenes in one to four dimensions, with shared faces, flat boxes and bounds at the ends
  of Int. The volumes, overflows, default region, percentage, status line and patches all matched a
  big-integer model written apart from the package's own.
- Times on over 30 shapes of up to 300,000 boxes: copies of one box, nests, staircases, trade-offs,
  checkerboards, bookings and grids. Where a call was slow, I changed one thing and compared.

### Bugs, worst first
Bounds are written from..to for each axis, without the "to".

**1. One patch beside a grid takes two minutes, among 502 boxes.**
- Input, in 6D: a wall of 500 plates. Each is 1..2 on the first axis, 2i..2i+1 on one of the other
  five (for each i in 0..100), and 0..200 on the rest. Add two blocks, 1..2 × 0..101 and
  0..1 × 101..200, both 0..200 on the last four axes. Call `list_patches(boxes, none, 0, 0, limit: 0)`.
- Right: no patches and `has_more`, at once. The region's lowest corner is free, and README.md says
  that no call cuts up a grid "even with a few other boxes in it". With 100 in place of each 101, the
  call takes 0.02 s, and `measure` takes under 0.01 s either way.
- Seen: the right answer after 116 s, and much the same with a limit of 1. At half the size (250
  plates, sides of 100, and 51 for 101) it takes 6 s.

**2. The first few free patches take minutes if the region is a little larger than a grid.**
- Input, in 6D: 6,000 plates. Each is 2i..2i+1 on one axis (for each i in 0..1000), and 0..2000 on
  the rest. Call `list_patches(boxes, region, 0, 0, limit: 10)`, with -1..2001 on every axis.
- Right: ten patches, in about a second at most, since a limit "spares the work of finding the rest".
  With the region 0..2000 on every axis, the call takes 0.01 s.
- Seen: 73 s, and 20 s at half the size. In 3D, with 20,000 plates on each axis and the same margin
  of 1, the first patch takes 82 s and the first ten 265 s, against 0.02 s with no margin. Two small
  boxes that stretch the default region slow it in the same way.

**3. Listing all that's free in 2D can take time that grows as the square of the boxes.**
- Input: a staircase of trade-offs, 0..i × 0..200001-i for each i from 1 to 200,000. Call
  `list_patches(boxes, none, 0, 0)`.
- Right: 199,999 patches in a few seconds. README.md gives 1 to 2 s for as many bookings, and this
  input's 200,000 patches of depth 1 take 0.9 s.
- Seen: 95 s, and 7 s for 50,000 boxes. 300,000 bookings with a bay each, i..i+1 × i..i+1, take 87 s.
- Boxes with no volume slow it too, though they change no patch. 200,000 random bookings in 200 bays
  take 1 s. With an empty marker t..t × 0..200 for every five minutes of the year, they take 19 s.

### For the owner to decide
README.md or NOTES.md names each of these gaps.
- 199 of 200 gives "99% covered", where the ticket's rounding gives "fully covered". It's the open
  question in NOTES.md. I'd keep 99, since SPEC.md only lets a region be called covered when nothing
  is left.
- `measure([])` with no region says "fully covered", as the ticket asks. So a caller whose list is
  empty by mistake shows that line with no warning.
- A changed report now misleads in its status line too. With 4 of 10 covered and `union` set to 99,
  it says "fully covered", while `is_covered()` is false and `uncovered_volume()` is -89. With a
  negative `union`, `status_line()` panics.
- Nothing limits the work or the stack. `measure` takes 23 s on the staircase of bug 3, and
  `union_volume` of two boxes with 1,000,000 axes runs out of stack and ends the program.

# Reviews

## 2027-01-09, at 2be5105
I found no wrong answer. I found three kinds of input on which `list_patches` takes minutes where
seconds would do.

### What I tried
Every call was made from a separate program, built with `stet build`.
- 4,000 random scenes in one to four dimensions, with shared faces, flat boxes and bounds at the ends
  of Int. The volumes, overflows, default region, percentage, status line and patches all matched a
  big-integer model written apart from the package's own.
- Times on over 30 shapes of up to 300,000 boxes: copies of one box, nests, staircases, trade-offs,
  checkerboards, bookings and grids. Where a call was slow, I changed one thing and compared.

### Bugs, worst first
Bounds are written from..to for each axis, without the "to".

**1. One patch beside a grid takes two minutes, among 502 boxes.**
- Input, in 6D: a wall of 500 plates. Each is 1..2 on the first axis, 2i..2i+1 on one of the other
  five (for each i in 0..100), and 0..200 on the rest. Add two blocks, 1..2 × 0..101 and
  0..1 × 101..200, both 0..200 on the last four axes. Call `list_patches(boxes, none, 0, 0, limit: 0)`.
- Right: no patches and `has_more`, at once. The region's lowest corner is free, and README.md says
  that no call cuts up a grid "even with a few other boxes in it". With 100 in place of each 101, the
  call takes 0.02 s, and `measure` takes under 0.01 s either way.
- Seen: the right answer after 116 s, and much the same with a limit of 1. At half the size (250
  plates, sides of 100, and 51 for 101) it takes 6 s.

**2. The first few free patches take minutes if the region is a little larger than a grid.**
- Input, in 6D: 6,000 plates. Each is 2i..2i+1 on one axis (for each i in 0..1000), and 0..2000 on
  the rest. Call `list_patches(boxes, region, 0, 0, limit: 10)`, with -1..2001 on every axis.
- Right: ten patches, in about a second at most, since a limit "spares the work of finding the rest".
  With the region 0..2000 on every axis, the call takes 0.01 s.
- Seen: 73 s, and 20 s at half the size. In 3D, with 20,000 plates on each axis and the same margin
  of 1, the first patch takes 82 s and the first ten 265 s, against 0.02 s with no margin. Two small
  boxes that stretch the default region slow it in the same way.

**3. Listing all that's free in 2D can take time that grows as the square of the boxes.**
- Input: a staircase of trade-offs, 0..i × 0..200001-i for each i from 1 to 200,000. Call
  `list_patches(boxes, none, 0, 0)`.
- Right: 199,999 patches in a few seconds. README.md gives 1 to 2 s for as many bookings, and this
  input's 200,000 patches of depth 1 take 0.9 s.
- Seen: 95 s, and 7 s for 50,000 boxes. 300,000 bookings with a bay each, i..i+1 × i..i+1, take 87 s.
- Boxes with no volume slow it too, though they change no patch. 200,000 random bookings in 200 bays
  take 1 s. With an empty marker t..t × 0..200 for every five minutes of the year, they take 19 s.

### For the owner to decide
README.md or NOTES.md names each of these gaps.
- 199 of 200 gives "99% covered", where the ticket's rounding gives "fully covered". It's the open
  question in NOTES.md. I'd keep 99, since SPEC.md only lets a region be called covered when nothing
  is left.
- `measure([])` with no region says "fully covered", as the ticket asks. So a caller whose list is
  empty by mistake shows that line with no warning.
- A changed report now misleads in its status line too. With 4 of 10 covered and `union` set to 99,
  it says "fully covered", while `is_covered()` is false and `uncovered_volume()` is -89. With a
  negative `union`, `status_line()` panics.
- Nothing limits the work or the stack. `measure` takes 23 s on the staircase of bug 3, and
  `union_volume` of two boxes with 1,000,000 axes runs out of stack and ends the program.

## 2027-01-09, second review, at 53e7a29
I found no wrong answer. I found five more kinds of input that take minutes where seconds would do.
The first is in `union_volume` and `sole_shares`, and the others are in `list_patches`.

### What I tried
Every call was made from a separate program that adds the package. The first review checked the
answers against a model, so I searched for slow inputs, and then made the slowest ones plain.
- Times on 11,000 random grids of plates, bins and thresholds, some with one grid inside another,
  and on 1,700 scenes of up to 20,000 boxes, with several depths and limits.
- The sizes that the ticket for `list_patches` names. The first ten free patches or clashes took at
  most 9 s on over 20,000 scenes of 200 boxes in 6D. Listing 200,000 bookings took at most 25 s in
  eleven layouts, such as with leases, with nightly closures, in one bay, and with each booking twice.
- README.md's two examples, the demo, each failure's message, and the largest Int as a depth and a
  limit. All were right.

### Bugs, worst first
Bounds, and the ranges of i, are written from..to, without the "to".

**1. `union_volume` and `sole_shares` take over nine minutes on a grid that `measure` does at once.**
- Input, in 6D: 1,250 plates in the block 0..2000 × 0..100 × … × 0..100. Each is 2i..2i+1 on one axis
  and spans the block on the rest, with i in 0..1000 for the first axis, and in 0..50 for each other.
  Call `union_volume(boxes, region)`, where the region is the block with -1..2000 on the first axis.
- Right: 19,687,500,000,000, at once. README.md says that no call cuts up a grid of slabs, and that a
  narrower call is usually much faster. `measure` gives that union in under 0.01 s, and so does
  `union_volume` if the region is just the block.
- Seen: no answer when I stopped it after 560 s, and none from `sole_shares`. It's the same with no
  region and one more box, -1..0 × 0..1 × … × 0..1. With 500 plates (400 on the first axis and 20 on
  each other, in a block of 800 × 40 × … × 40), each call gives the right answer after 30 s.

**2. One patch beside a deep pile takes two minutes in 2D.**
- Input: 40,000 overlapping boxes in one of two bays, 0..1 × i..i+40000 for each i in 0..40000. Call
  `list_patches(boxes, region, 0, 0, limit: 1)`, with the region 0..2 × 0..80000.
- Right: the patch 0..2 × 79999..80000 and `has_more`, at once, since there are just two free
  patches. With the two axes swapped, the call takes 0.01 s, and so does `measure` as they are.
- Seen: the right answer after 110 s. In the region 0..2 × 0..79999, which has one free patch, even a
  limit of 0 takes 113 s. The time grows about as the square of the boxes.
- A staircase does it too: 0..i × 0..n+1-i for each i in 1..n+1, in the region -1..n+1 on both axes.
  The first free patch takes 13 s for n = 20,000, and over 60 s for 40,000. With 0..n+1 it's 0.02 s.

**3. Listing the 5,970 free patches of 200 large boxes in 6D takes four minutes.**
- Input: 200 cubes, each i..i+800 on all six axes, for i in 0..200. Call
  `list_patches(boxes, none, 0, 0)`.
- Right: seconds, as the list is short. This input's 5,952 patches of depth 1 take 4 s.
- Seen: 246 s. It's 37 s for the first 100 cubes and 6 s for 50, so the time grows almost as the cube
  of the list's length. With all 200, a limit of 1,000 takes 11 s.

**4. Boxes that lie inside another make the first ten free patches take minutes.**
- Input, in 6D: 999 boxes, each 0..5000 on the first axis and i..i+4000 on the other five, for i in
  1..1000. Add one that's 0..5000 on every axis, and so holds them all. Call
  `list_patches(boxes, region, 0, 0, limit: 10)`, with -1..5001 on every axis.
- Right: the same ten patches as for the last box alone, in seconds at most. That box alone takes
  under 0.01 s, and so do the other 999 without it.
- Seen: those ten patches after 157 s. The same shape with 200 boxes takes 6 s.

**5. Asking for a depth that a grid of thresholds doesn't have takes three minutes.**
- Input, in 6D: for each axis and each c in 1..200, two boxes that are 0..c and c..200 on that axis,
  and 0..200 on the rest. Add four tiles, which are 0..200 on the first four axes, and either 0..10 or
  10..200 on each of the last two. Call `list_patches(boxes, none, 1196, limit: 0)`.
- Right: no patches and no `has_more`, at once. Every spot has depth 1,195, and README.md says that
  no call cuts up a grid of slabs. With 100 in place of each 10, the call takes 0.01 s, and `measure`
  takes less than that either way.
- Seen: the right answer after 179 s.

### For the owner to decide
I have nothing to add to the first review's list.

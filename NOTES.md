# Notes

## Open questions
- **May the strides from a guess of 0 be kept off round numbers too?** They're as the rule below gives them, since the ticket keeps a guess of 0 as it was. In a range that's less than 1 wide, one can land within rounding of a 0/0 that isn't at 0. An annuity that grows at 15%, from 0 in -0.1..0.3, gets a false rate of 0.15 for about one target in six. Making them a 300th longer, like all other strides, would cure that, and move the detour from 0 by as much.

## Rules that must always hold
1. My function is never called outside the range that I allowed for that row, nor with a NaN or an infinity.
2. A success is real: my function met the target exactly, or it crosses the target inside a bracket that's as narrow as I asked.
3. A row gets the same status, step count and answer whether I solve it alone or in any batch.
4. A bad row fails alone, with its reason. It doesn't stop the others, and no row's outcome goes to another.
5. If my function is a number throughout the range and its ends are on opposite sides of the target, I get a root, unless my own limit on steps stops it.
6. Every problem ends, and its step count is the number of times that my function was evaluated for it.
7. A row is `not_a_number` only if my function gave it NaN at least twice, or there was no other point to try.
8. In a scan, every grid point at the target, and every cell that crosses it, gives exactly one finding there, in order. Nothing else gives one.
9. No root that a scan offers has a residual over my limit.
10. Asking for slopes changes no status, root, bracket, kind, direction or nearest point.
11. Only a root has a slope. It's always finite, comes from my function's own values for that row, and costs at most two more evaluations.
12. If I don't ask for slopes, they cost me no evaluations, and no time that shows on one core. In parallel, the room for them in each outcome may cost up to 3%.

Rules 1 to 4, 6 and 7 hold for a scan too.

## Other rules
- A step is one evaluation of the function for that row.
- A pole or a jump across the target is a success. In a scan it's a root too, unless its residual is over my limit.
- A guess outside its range is refused, and isn't moved into it.
- An infinite value of the function counts by its sign.
- A value that the function leaves unwritten counts as NaN.
- There's no other point to try only if the NaN is the one float inside the row's bracket, or its range has at most two floats and it has tried them, or in a scan, no float lies between a grid point and its neighbors. The two zeros count as one. In a range of a few floats, a detour may be to one that was tried already.
- A detour from the guess or inside a bracket is toward the farther end, or upward on a tie. While widening, it's just past the NaN, or just short of it if the range ends there.
- While widening, a NaN that isn't let off is taken as the end of the range on that side. The search creeps up on it, and never looks past it.
- A 0/0 at an end of the range is met twice by a search from a guess, which creeps up on it, and may take the noise beside it for a root.
- From a guess, an endless range is searched as far as the largest finite float.
- -0 is outside a range that starts at 0, and 0 is outside one that ends at -0. Such a guess isn't refused, but is taken as the range's own zero.
- Where a range has both zeros at an end, a guess of either one stands for that end, so a change of sign only between the two needn't be seen.
- A first stride is an eighth of the guess, or of the range if that's less, times 1 + 0.01/pi. A halving inside a bracket goes half of the way up it, times the same.
- A guess of 0 has no scale, so its first stride is 1/8, or an eighth of the range if that's less.
- A search hurries in every other round of closing after the 16th, and when it creeps up on a NaN after its 33rd step. It then goes at most 10,000 times nearer to 0 than the larger end of what's left, which counts as 1e50 if it's more. Once that end is under 1e-50, there's no limit.
- When closing hurries in a bracket that has 0 inside, it tries 0 itself first, unless the row has met a NaN.
- A row that succeeds, or runs out of places to look, on its last allowed step isn't `out_of_steps`.
- A tolerance or a reach that's negative or not finite, or a `max_steps` under 1, is the caller's bug, and panics. So is a number of cells outside 1 to 1,000,000, or a residual limit that's negative or NaN. An infinite limit is the same as none.
- A scan refuses a bad target before a bad range.
- A grid point is within rounding of a whole number if it's within 4 epsilons of the range's larger end, or by ratios, a few epsilons of its own size and 2 more for each doubling from the low end. It has to be within about half a cell too, so a range of a few floats keeps its points. Where several whole numbers are that near, 0 comes first, and then the nearest. The two zeros are one grid point.
- A grid point's detour is upward, or downward if there's no float before the next point or no next point. In a very narrow cell, it goes to the next float. One that gives a number stands for the point in every way: it can be a root, a cell's end or the nearest point.
- A cell's ends don't count toward its `max_steps`, and a cell that's narrow already takes no step.
- A root at a grid point is neither rising nor falling if a neighbor is missing, a gap or a root.
- A root whose slope would need a point outside its range has no slope.
- From a guess, slopes never take a row past `max_steps`, so a root with fewer than two steps left has none. In a scan, `max_steps` never costs a root its slope.
- The statuses keep their order, so `Int(status)` and `Status.all` don't change, even where another order would be faster.
- A slope costs two steps if both of its points are finite, in the range and apart, and otherwise none. A NaN at either gets no detour, and doesn't count toward `not_a_number`.
- A slope's point is made whole before it's checked against the range, so one that's just outside can be brought in to a whole end.
- A slope's change in x is between the two points that were evaluated, so it's measured if just one of them rounds to the root. A point at 0 is taken as -0 if the range ends there.
- A slope that's too large for a float is none. One whose change in value or in x is too large is still measured.
- A pole or a jump that counts as a root gets a slope like any other.

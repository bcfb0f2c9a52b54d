# Notes

## Rules that must always hold
1. My function is never called outside the range that I allowed for that row, nor with a NaN or an infinity.
2. A success is real: my function met the target exactly, or it crosses the target inside a bracket that's as narrow as I asked.
3. A row gets the same status, step count and answer whether I solve it alone or in any batch.
4. A bad row fails alone, with its reason. It doesn't stop the others, and no row's outcome goes to another.
5. If my function is a number throughout the range and its ends are on opposite sides of the target, I get a root, unless my own limit on steps stops it.
6. Every problem ends, and its step count is the number of times that my function was evaluated for it.
7. A row is `not_a_number` only if my function gave it NaN at least twice, or there was no other point to try.
8. In a scan, every grid point at the target, and every cell that crosses it, gives exactly one finding there, in order. Nothing else gives one.
9. No root that a scan offers has a residual over my limit.
10. Asking for slopes changes no status, root, bracket, kind, direction or nearest point.
11. Only a root has a slope. It's always finite, comes from my function's own values for that row, and costs at most two more evaluations.
12. If I don't ask for slopes, they cost me no evaluations, and no time that shows on one core. In parallel, the room for them in each outcome may cost up to 3%.

Rules 1 to 4, 6 and 7 hold for a scan too.

## Other rules
README.md gives the rest.

### Values and steps
- An infinite value of the function counts by its sign, and one that it leaves unwritten counts as NaN.
- -0 is outside a range that starts at 0, and 0 is outside one that ends at -0, so a guess or a slope's point there is taken as the range's own zero. In every other way the two zeros are one point. Where a range has both at an end, a guess of either stands for that end, and a change of sign only between the two needn't be seen.
- A bracket that a caller builds with its ends reversed, or with a NaN for an end, isn't narrow.
- `Int(status)` and `Status.all` follow README.md's table of statuses, even where another order would be faster.
- A row that succeeds, or runs out of places to look, on its last allowed step isn't `out_of_steps`.

### Where a search goes
- A first stride is an eighth of the guess, or of the range if that's less, times 1 + 0.01/pi. From a guess of 0, it's exactly an eighth of 1, or of the range if that's less. A halving inside a bracket goes half of the way up it, times 1 + 0.01/pi.
- A search hurries in every other round of closing after the 16th, and when it creeps up on a NaN after its 33rd step. It then goes at most 10,000 times nearer to 0 than the larger end of what's left, which counts as 1e50 if it's more. Once that end is under 1e-50, there's no limit. But in a bracket that has 0 inside, it tries 0 itself first, unless the row has met a NaN.

### Detours
- A detour from the guess or inside a bracket is toward the farther end, or upward on a tie. While widening, it's just past the NaN, or just short of it if the range ends there. From a grid point it's upward, or downward if there's no float before the next point or no next point, and in a very narrow cell it goes to the next float. In a range of a few floats, it may be to one that was tried already.
- There's no other point to try only if the NaN is the one float inside the row's bracket, or its range has at most two floats and it has tried them, or in a scan, no float lies between a grid point and its neighbors.

### Scans
- A scan refuses a bad target before a bad range.
- With either spacing, a grid point inside the range is made a whole number if it misses that by at most 4 epsilons of the range's larger end, or by ratios, a few epsilons of its own size and 2 more for each doubling from the low end. It has to be within about half a cell too, so a range of a few floats keeps its points. Where several whole numbers are that near, 0 comes first, and then the nearest.
- A cell that's narrow already takes no step.

### Slopes
- A slope's point is made whole before it's checked against the range, so one that's just outside can be brought in to a whole end.
- A slope's change in x is between the two points that were evaluated, so it's measured if just one of them rounds to the root. It's also measured if that change, or the change in value, is too large for a float.
- A NaN at a slope's point gets no detour, and doesn't count toward `not_a_number`.
- A pole or a jump that counts as a root gets a slope like any other.

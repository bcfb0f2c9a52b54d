# Notes

## Open questions
- **Should a search creep up on a 0/0 that's at an end of its range?** It has to try that end, so it meets the same NaN twice, and the rule for a second NaN applies. If there's no root, the noise beside the NaN can then pass for one: `(1 - (1 + x)^-10) / x = 10.00006` in 0..0.5, from 0.5, succeeds near 1e-11, and `(x - 45) / ln(x / 45)` in 45..100 nearly always succeeds if its target is up to a tenth short of 45. The alternative is to stop at the detour, which would miss a true root between that and the end.

## Rules that must always hold
1. My function is never called outside the range that I allowed for that row, nor with a NaN or an infinity.
2. A success is real: my function met the target exactly, or it crosses the target inside a bracket that's as narrow as I asked.
3. A row gets the same status, step count and answer whether I solve it alone or in any batch.
4. A bad row fails alone, with its reason. It doesn't stop the others, and no row's outcome goes to another.
5. If my function is a number throughout the range and its ends are on opposite sides of the target, I get a root, unless my own limit on steps stops it.
6. Every problem ends, and its step count is the number of times that my function was evaluated for it.
7. A row is `not_a_number` only if my function gave it NaN at least twice, or there was no other point to try.

## Other rules
- A step is one evaluation of the function for that row.
- By default, a pole or a jump across the target is a success.
- A guess outside its range is refused, and isn't moved into it.
- An infinite value of the function counts by its sign.
- A value that the function leaves unwritten counts as NaN.
- There's no other point to try only if the NaN is the one float inside the row's bracket, or its range has at most two floats and it has tried them. The two zeros count as one. In a range of a few floats, a detour may be to one that was tried already.
- A detour from the guess or inside a bracket is toward the farther end, or upward on a tie. While widening, it's just past the NaN, or just short of it if the range ends there.
- While widening, a NaN that isn't let off is taken as the end of the range on that side. The search creeps up on it, and never looks past it.
- An endless range is searched as far as the largest finite float.
- -0 is outside a range that starts at 0, and 0 is outside one that ends at -0. Such a guess isn't refused, but is taken as the range's own zero.
- Where a range has both zeros at an end, a guess of either one stands for that end, so a change of sign only between the two needn't be seen.
- A guess of 0 has no scale, so its first stride is 1/8, or an eighth of the range if that's less.
- A row that succeeds, or runs out of places to look, on its last allowed step isn't `out_of_steps`.
- A tolerance that's negative or not finite, or a `max_steps` under 1, is the caller's bug, and panics.

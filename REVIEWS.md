# Reviews

## 2027-01-07, at 63ebbd6
Tried through a program that imports the package. Settings are the defaults unless given.

- 2.4 million rows built from known roots, at every scale, with lone NaNs and walls of NaN. Outcomes were the same in a batch, in parallel and, for one row in 20, alone. AVX2 and AVX-512 gave the same roots and steps. No point was out of range, every step count was true, and no row took over 244 steps. Only bug 3 showed there.
- Slopes of those rows against a hand calculation, the ticket's cases 1 and 3 to 6, and `max_steps` on each side of what a slope needs. No fault.
- 240,000 scans of quartics with known roots and slopes, and a million cells that all cross, are all NaN or are all at the target. Also empty tables, a solve inside a solve, and times at ten times the rows. No fault.
- Formulas that are 0/0 inside the range, from many guesses, which found bugs 1 and 2.

### Bugs
All three are on smooth formulas that are 0/0 at 0, well inside the range. In 1 and 2, the computed values do change sign, so no claim is broken. README.md warns of landing within rounding of a 0/0, but its remedy is to have the range "go past it", as these do.

**1. Ordinary annuities get a rate of about 0, as a success.**
- Input: the owner's annuity, `(1 - (1 + x)^-10) / x` = 9, from a guess of 0.4 in -0.5..0.5.
- Right answer: 0.0196299798, the only root, which a guess of 0.5 gives. At 0 the formula tends to 10. The owner called this same kind of answer wrong in the ticket "Get past a lone NaN" (395f5f8).
- What it did: `converged` at -1.67e-16, with residuals of 4.3 and -2.3. It never met a NaN.
- It's common. That ticket's case 5 uses guesses of 0, 0.25 and 0.5. With the guesses 0.01, 0.02, … 0.5, there are false roots from 9 of them for 10 years, 21 for 20 years and 28 for 30 years, in 20 to 61 of the 300 rows each time.
- A 30-year mortgage, `(1 - (1 + x)^-360) / x` = 166.79, from 0.1 in -0.5..0.5 or an endless range, should give 0.0050000752. It's `converged` at -5.55e-17. From that guess in -0.5..0.5, 124 of the 200 rates from 0.0001 to 0.02 are false.

**2. A root that's much nearer to 0 than its bracket is wide is lost to the noise at 0, from a guess or in a scan.** Here the search did meet the NaN, and was let off.
- Input: a day's decay, `(1 - exp(-x * 86400)) / x` = 50000, from a guess of 1 in -1..1.
- Right answer: 1.40692695e-5, the only root, which a guess of 1e-5 gives.
- What it did: `converged` at -1.28e-21, with residuals of 122,800 and -50,000. Its 22nd point was 1.52e-5, close to the root, and its 23rd was 1.4e-307.
- A scan of a year's decay, `(1 - exp(-x * 3.15e7)) / x` = 5e6 in -1..1, should give one root, 1.99628415e-7. It's `complete`, and its one root is -3.5e-24. With a limit of 1e-3, it's `complete` with one break there and no root. README.md's warning for scans is only about grid points and detours.

**3. One lone NaN is met twice, and fails the row.** This is minor, since it says that it failed, and I only saw it with a root some 1e17 times smaller than its bracket, or more.
- Input: `x * x / x` = 1e-20, from a guess of 0 in -1..1.
- Right answer: 1e-20, which a guess of 1 gives. README.md said that a detour "doesn't lead back to the same NaN, so the root beside a lone NaN is found".
- What it did: `not_a_number` after 5 steps. The first and the fifth were both at 0.

### Named gaps that could hurt, for the owner to decide
Each is in README.md or NOTES.md, and each gives a wrong or short answer whose status doesn't show it.
- **The cells beside a grid point that's a root aren't searched.** A scan of x^3 - x in -100..100 is `complete` with only 0. The roots -1 and 1 each have a cell with no other root inside.
- **A root between an end's NaN and its detour is missed.** A scan of the 10-year annuity = 9.999 in 0..1 is `complete` with no findings. The root is 1.818e-5.
- **A 0/0 at an end of the range gives false roots,** which the owner has accepted before. `(1 - cos x) / x^2` = 0.6, from 1 in 0..10, is `converged` at 1.36e-8, though the formula never passes 0.5. Its residuals are under 1e-15, so looking at them doesn't help.
- **A grid point by ratios can just miss a 0/0.** A scan of `(x - 1 - ln x) / (x - 1)^2` = 0.4 in 0.1..10, with a limit of 1e-6, has two false breaks at 1, besides its root. With no limit they'd count as roots.
- **A value that underflows to the target is a root, whatever the limit.** A scan of `(x - 1.5) exp(-x^2)` = 0 in -50..50 lists 47 roots, of which only 1.5 is real.
- **An overflow counts as a jump, and so as a success.** `sqrt(1 + x^2) - x` = 5, from 1 in 0..infinity, has no root, and is `converged` at 1.34e154.
- **The suggested reach of 1e-6, relative, measures noise at a root near 0.** exp(x) = 1, from 1, is `exact` at -3.7e-17, and its slope is given as 0 and not 1. README.md does say to add an absolute part.

## 2027-01-07, at 1047ed6
A second review of the same code, looking where the first didn't. Tried through a program that adds the package as README.md says. Settings are the defaults unless given.

- About 50 textbook formulas with known roots, such as a diode, pH, implied volatility, a catenary and Prandtl-Meyer, from good and bad guesses, with poles, walls of NaN and overflow in range. Each miss was one of README.md's named limits.
- 330,000 rows at 11 tolerances, 600,000 with a root beside a noiseless lone NaN, 12,700 scans of sines with a known count of roots at both spacings, and every `max_steps` against the unlimited run. No fault.
- A million rows whose function picks its values to drag the search out. None took over 243 steps, and every count was true.
- 16 parallel solves at once, one in a task that's past its deadline, one inside a parallel loop, and ten math functions alone against in a batch. No difference. A parallel scan with a million cells takes 134 MB on 4 cores, for 8 rows or 800.
- README.md's three examples in plain, development and AVX2 builds, the demo, the benchmark, and `stet prove deps` from the caller. No fault. Only native x86-64 builds were run.
- The same problem in other units, and slopes of the owner's annuities, which found bugs 4 and 5.

### Bugs
They're numbered on from the first review's. Both are again the noise beside a 0/0, and break no claim, but neither comes from where closing lands.

**4. From a guess of 0, the detour itself lands in the noise if x is in small units, and gives a false root.**
- Input: a fall with drag, `(u - 1 + exp(-u)) / (u * u)` = 0.4, where u = x / 86400, from a guess of 0, in an endless range or in -1e6..1e6.
- Right answer: 61350.0793, the only root, which a guess of 1 gives, and so does a scan of -1e6..1e6. With x in days, hours or minutes, a guess of 0 gives it too. README.md says that a detour goes far enough "to clear the rounding noise beside the NaN".
- What it did: `converged` at 0.000518, where the formula is really 0.5. Its second point was the detour, 0.000398, where the function computes 0.
- Of the 400 targets for u from -1 to 3 in steps of 0.01, leaving out 0, 300 get a false root. `(1 - cos u) / (u * u)` = 0.49, where u = x / 6.371e6, from 0 in -1e7..1e7, is `converged` at 0.067, and should be 3,133,747 or its negative.

**5. A root that's one reach from a 0/0 gets noise for a slope, sometimes with the wrong sign.** Round roots and a round reach meet in just this way. The slope follows the ticket's definition, but README.md only warns of noise for too small a reach, and nothing in the outcome shows it.
- Input: the owner's annuity, `(1 - (1 + x)^-10) / x` = 9.471304530701675, which is a rate of 1%, from 0.5 in -0.5..0.5. The reach is README.md's, an absolute part of 0.01.
- Right answer: -50.87, which is the formula's slope from 0 to 0.02, or else no slope, as when the point is exactly 0 and gives NaN.
- What it did: the root is right, at 0.009999999999999799, and its slope is -102.59. A scan gives -29.28.
- In the table of "Get past a lone NaN", case 5, each reach of 0.01 or 0.001 has 8 such rows. From a guess of 0.5 and in a scan, 30 of those 32 slopes are wrong, and the other two are none. For 30 years at -1%, from that guess, it's +547 and should be -583. Every other row's slope is right.

### More gaps that could hurt, for the owner to decide
README.md names each, except where this says otherwise. The first four don't show in the status.
- **A root and a pole in one cell hide each other, on the owner's own formula.** A scan of x tan x = 100 in 0..10, with a limit of 1e-6, is `complete` without its first root, 1.5552451. So is one of `1 / (1 - x) + 1 / (2 - x)` = -200 in 1..2, from pole to pole, without its only root, 1.004975.
- **One residual limit serves rows of every size.** A scan of x^3 = 2e11 in 0..1e4, with a limit of 1e-6, is `complete` with no roots. Its root, 5848.035, is a break, since one rounding of the target is 3e-5.
- **A reach that spans a pole gives the wrong sign.** A scan of x tan x = 200 in 0..2, with 1,000 cells, a limit of 1e-6 and an absolute part of 0.01, has a `rising` root with a slope of -40,349. The true slope is 25,722. The scan itself lists the break inside that reach. README.md only says that a large reach "takes in the function's curve".
- **More cells can add false roots.** A scan of `(1 - cos x) / x^2` = 0.49 in -1..1 has its two roots with up to 100,000 cells. With a million, it has two more, at -6.2e-8 and 4.6e-8.
- **The two roots that a search steps over needn't be "close together".** `x / (1e-6 + x) / (1 + x / 0.01)` = 0.5, from 1 in 0..infinity, is `no_sign_change`, with roots near 1e-6 and 0.01.
- **A function's failure doesn't stop a parallel call.** With a costly function that fails on row 0 of 40,000, `scan` failed in 1 ms, and `scan_in_parallel` in 1.7 s, after scanning the other parts. README.md only says that `solve` stops.

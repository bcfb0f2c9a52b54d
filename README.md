# roots
Runs a formula backward for every row of a table. You give a target, a guess and an allowed range for each row, and one function that evaluates a block of rows. The package widens each guess until a root is trapped, closes in on it with one problem in each SIMD lane, and reports each row's outcome separately. If a formula has several roots, you can [scan](#finding-every-root-in-a-range) each range for all of them instead. Either way, you can ask for [the slope](#the-slope-at-each-root) at each root.

Add it to a program with `stet add PATH/TO/THIS/FOLDER numeric/roots`.

```stet
import numeric/roots

fn main() {
  // How far does each spring stretch, if its force is stiffness * x + x^3?
  stiffness = [2.0, 5.0, 9.0]
  loads = [12.0, 10.0, 5000.0]
  problems = loads.map(load => roots.Problem { target: load, guess: 1.0, low: 0.0, high: 10.0 })

  outcomes = roots.solve(problems, (rows, xs, edit values) => {
    for i, x in xs { values[i] = stiffness[rows[i]] * x + x * x * x }
  })

  for outcome in outcomes {
    match outcome.root() {
      some(x) => Console.print("{x.to_fixed(6)}")
      none => Console.print("no root: {outcome.status.reason}")
    }
  }
}
```
```text
2.000000
1.423318
no root: the function was on one side of the target at every point tried
```

demo/main.stet is a longer example. Build it with `stet build demo/main.stet -o tmp/demo`.

## What you pass
`solve(problems, function, options)` returns an `Outcome` for each problem, in order.

- **A `Problem`** has a `guess`, a `target` (0 by default) and a range from `low` to `high`, which includes both ends and is endless by default. -0 comes before 0, so for a function such as 1/x, end a range of negative numbers at `-0.0`.
- **The function** gets up to 256 points at a time, in no particular order. It sets `values[i]` to its value at `xs[i]`, with the parameters of row `rows[i]`. That value mustn't depend on the rest of the block. If the function fails, `solve` stops and fails in the same way, so where a point has no value, write NaN, which fails that row at most.
- **`Options`** may be left out. It has a `tolerance`, `max_steps` and a [`slope_reach`](#the-slope-at-each-root), as in `roots.Options { tolerance: roots.Tolerance { absolute: 1e-9 }, max_steps: 50 }`. No problem takes more than 400 steps anyway.

`solve_in_parallel` takes the same arguments and gives the same outcomes, but shares a table of more than 4,096 rows among all cores. Its function has to be pure: it can read what it captures, but can't change it, print or wait. If that fails on several blocks, any of those failures may be the one that you get.

A bracket is *narrow* if its width is at most `absolute + relative * |x|` at both ends, or if no float lies inside it. One that you build with its ends reversed, or with a NaN for an end, isn't. By default `absolute` is 0 and `relative` is 4 epsilons, or about 9e-16. Set `absolute` if a root may be at 0 and you don't need its every bit.

## What you get
An `Outcome` has a `status`, `root()`, which is none unless it's a success, `steps`, which counts that row's evaluations, the final `bracket`, if one was found, and the root's `slope`, if you asked for it. The bracket's `low` and `high` each have an `x` and a `residual`, which is the function's value less the target.

| Status | Meaning |
|-|-|
| `exact` | Success. The function equals the target at the root, which is both ends of the bracket. |
| `converged` | Success. The bracket is narrow and its residuals differ in sign. The root is the end with the smaller one. |
| `bad_target`, `bad_range`, `bad_guess` | The row was refused, and never evaluated. The target and the guess have to be finite, with `low <= guess <= high`. |
| `no_sign_change` | The search reached both ends of the range without crossing the target. |
| `not_a_number` | The function gave a NaN that wasn't let off: at the start, inside the bracket, or while widening with no crossing short of it. |
| `out_of_steps` | The row reached `max_steps`. It keeps its bracket, if it had one. |

The method only sees signs. It can step over two roots that are close together, or one that just touches the target, and where there are several it may not find the nearest. A narrower range settles which, and a scan looks for them all. A pole or a jump across the target is `converged` too, so if your function may have one, look at the bracket's residuals. A function that only approaches the target is `exact` where it rounds to it, as `exp(x)` does to 0.

### A row is let off its first NaN
Many formulas are 0/0 at one round number, as `(x^10 - 1) / (x - 1)` is at 1. So after its first NaN, a row takes a *detour*: it tries one other point nearby, in its range, and inside its bracket if it has one. That's about a 300th of a stride away, or of the way to the bracket's farther end, which usually clears [the rounding noise](#the-noise-beside-a-00) beside the NaN. Both evaluations count as steps, and a row with no step left for its detour is `out_of_steps`.

If the detour gives a number, the row goes on as though it had met no NaN. It can find a root on either side, or end as `no_sign_change`. Any other NaN isn't let off, and nor is one that leaves no other point to try. At the start or inside a bracket, that fails the row. While widening, it's taken as the end of the range on that side, and the search creeps up on it, so a root short of a wide stretch of NaNs is found.

The rule has its limits:
- A second NaN may still fail the row, and so may a root at the NaN itself, or one that's some 1e17 times nearer to it than the guess is.
- A NaN at an end of the range may be met twice.
- A stretch of NaNs that's no wider than about a stride can be stepped over, along with a root beside it.

### The noise beside a 0/0
Right beside a 0/0, a formula gives only rounding noise, which can cross any target. No sample of values can always tell that from a root, so a search that lands there may report a false success. These rules keep it away:
- **Strides and halvings aren't round.** Each is about a 300th longer than a round fraction, so a round guess, range or cell doesn't lead to a round point, wherever your 0/0 is.
- **A small root is approached from its larger side.** A search that hurries toward 0 may try 0 itself, but otherwise goes at most 10,000 times nearer to it than the root is. That holds for roots from 1e-50 to 1e50 in size. Others are still found if there's no noise.
- **A grid point or a slope's point that's nearly a whole number is exactly that,** as described below, so a 0/0 there gives NaN.

So a range can have a 0/0 inside it, within these limits:
- **A guess of 0 has no scale.** If x is in small units, its detour may not clear the noise: (u - 1 + exp(-u)) / u^2 = 0.4, where u = x / 86400, is `converged` near 0.001 and not at 61350. Its strides are round too, so in a range that's less than 1 wide, one can land beside a 0/0 at 0.15, say. Guess at about the root's size instead.
- **A guess or an end of the range can be in the noise itself,** and isn't moved. Nor is a grid point beside a 0/0 that isn't at a whole number, so choose cells that don't meet there, or shift x to put the 0/0 at 0.
- **A step can still land in the noise by chance.** That's rare unless the root is close to the 0/0: at a u under about 1e-5 for (1 - exp(-u)) / u, or under about 0.01 for a formula that divides by u^2, whose noise is far wider.
- **A search creeps up on a 0/0 at an end of the range,** and if it finds no root on the way, can take the noise for one. End the range short of the noise, or go well past it.

## Finding every root in a range
A *scan* needs no guess. It cuts each row's range into cells, evaluates every grid point, and closes in on each cell that crosses the target.

```stet
import numeric/roots

fn main() {
  // At which volumes does a van der Waals gas have this pressure, at each temperature?
  temperatures = [0.9, 1.1]
  problems = temperatures.map(_ => roots.ScanProblem { target: 0.647, low: 0.1, high: 100.0 })
  settings = roots.ScanOptions { cells: 200, spacing: :ratios, residual_limit: 1e-6 }

  outcomes = roots.scan(problems, (rows, xs, edit values) => {
    for i, x in xs { values[i] = 8.0 * temperatures[rows[i]] / (3.0 * x - 1.0) - 3.0 / (x * x) }
  }, settings)

  for outcome in outcomes {
    volumes = outcome.roots().map(x => x.to_fixed(4)).join(", ")
    poles = outcome.findings.count(finding => finding.kind is :break)
    Console.print("{outcome.status.name}: {volumes}, and {poles} pole")
  }
}
```
```text
complete: 0.6034, 1.0905, 2.3488, and 1 pole
complete: 3.7370, and 1 pole
```

`scan(problems, function, settings, options)` returns a `ScanOutcome` for each problem, in order. `scan_in_parallel` gives the same outcomes, and shares the rows of a table with more than about 40,000 grid points among all cores. Its function has to be pure.

- **A `ScanProblem`** has a `target` (0 by default), a `low` and a `high`.
- **The function** is as above, except that a block can have the same row many times.
- **`ScanOptions`** may be left out. `cells` is from 1 to 1,000,000, and 100 by default. `spacing` is `:even`, the default, or `:ratios`, for cells whose ends have equal ratios. `residual_limit` is 0 or more, and by default there's none. Any other number panics.
- **`Options`** may be left out too. `max_steps`, and the bound of 400, apply to each cell's closing, and not to the grid or to slopes.

An outcome has a `status`, its `findings` from low x to high, and `roots()`, which lists just the roots' x. `steps` counts all of the row's evaluations. `nearest` is the grid point with the smallest residual in size, or the lowest of those that tie, and is none if no point gave a number.

A `Finding` has a `kind`, a `bracket`, a `direction`, a `slope` if you asked for it, and `root()`, which is none unless it's a root. For a break's place, use `bracket.best().x`.

| Kind | Meaning |
|-|-|
| `root` | A grid point equals the target, or closing succeeded and the better end's residual is within your limit. |
| `break` | Closing succeeded, but that residual is over your limit, as at a pole or a jump. |
| `unfinished(reason)` | Closing failed, as `not_a_number` or `out_of_steps`. The bracket still crosses the target. |

Its direction is `rising` if its cell's low end is below the target, and otherwise `falling`. A root at a grid point goes by its two neighbors, and is `neither` unless they're on opposite sides.

| Status | Meaning |
|-|-|
| `complete` | Nothing was left unsearched or unfinished. There may be no findings. |
| `bad_target`, `bad_range` | The row was refused, and never evaluated. The target and both ends have to be finite, with `low <= high`, and for `:ratios`, `low > 0`. |
| `not_a_number` | The row has a gap, or a finding that failed this way. It keeps what it found. |
| `out_of_steps` | It has neither, but a cell reached `max_steps`. It keeps what it found. |

A grid point that gives NaN gets one detour, about a 300th of a cell away, or to the next float if that's farther. If the detour gives a number, it takes the point's place. If not, or if no float lies between the point and its neighbors, the point is a *gap*. Each cell's closing is let off its own first NaN.

### What a scan can miss
It only sees the signs at its grid points, so `complete` doesn't mean that there are no other roots.
- Two roots in one cell give no finding, and three give one. A root and a pole in one cell hide each other too. Use more cells, or `:ratios` for a range of several decades.
- A root that only touches the target is found only if it's exactly at a grid point. `nearest` can show a near miss.
- The cells beside a gap aren't searched, and nor are those beside a grid point that's a root. A root between an end of the range and that end's detour is missed too.
- With no `residual_limit`, a pole or a jump is a root. With one that's too tight for your tolerance, or for your formula's slope and rounding, a true root is a break.
- A grid point that's within rounding of a 0/0, and not on it, gets noise and no detour, which can give false findings. So one inside the range that's within rounding of a whole number is exactly that number, with either spacing. That doesn't help with a 0/0 at 0.3, say. With very small cells, a detour may not clear the noise either.
- A stretch of NaNs inside a cell that doesn't cross is never seen.

## The slope at each root
If your target is off by a little, the root moves by about that much divided by the slope. To ask for slopes, set `slope_reach` in the `Options` of `solve`, `scan` or their parallel forms.

```stet
import numeric/roots

fn main() {
  // How much more force does each spring take, for each unit of stretch?
  stiffness = [2.0, 5.0, 9.0]
  loads = [12.0, 10.0, 5000.0]
  problems = loads.map(load => roots.Problem { target: load, guess: 1.0, low: 0.0, high: 10.0 })
  options = roots.Options { slope_reach: roots.Reach { absolute: 0.01 } }

  outcomes = roots.solve(problems, (rows, xs, edit values) => {
    for i, x in xs { values[i] = stiffness[rows[i]] * x + x * x * x }
  }, options)

  for outcome in outcomes {
    match outcome.slope {
      some(slope) => Console.print("{slope.to_fixed(4)}")
      none => Console.print("no slope")
    }
  }
}
```
```text
14.0001
11.0776
no slope
```

A root's *reach* is `absolute + relative * |root|`. Both parts are 0 by default, which asks for no slopes, and one that's negative or not finite panics. The slope is the change in your function's value from one reach below the root to one reach above, divided by the change in x. If either point is within a millionth of the reach of a whole number that's in the range, it's exactly that number, so a 0/0 there gives no slope, and not a noisy one. Those two evaluations count in `steps`. They're made after the roots have been found, so nothing else in an outcome changes.

**Too small a reach measures only rounding noise,** and so does one that ends beside a 0/0 that isn't at a whole number. Too large a one takes in the function's curve. For a smooth formula, start with a `relative` of 1e-6, and add an `absolute` part if a root may be at or near 0.

Only a root has a slope, and it's always finite. A root has none, and is still a root, if:
- either point is outside the row's range or isn't finite, since your function is never called there. So leave a reach of room around the roots that you expect.
- both points round to the root, as they do at 0 with only a relative part.
- from a guess, the row has fewer than two steps left of its `max_steps`.
- either value isn't finite, as at a 0/0, or the slope is too large for a float. Only this case still costs the two steps.

## Method and speed
Widening starts with a stride of a little over an eighth of the guess (or of the range, if that's less) and doubles it, favoring the side that's nearer the target. Closing uses Chandrupatla's method, which chooses between inverse quadratic interpolation and halving, here a little off center. Both hurry when a problem has taken many steps, so that a root of any size is reached.

A problem passes through up to three stages, each with its own lanes: one for simple widening, one for searches that are long or have met a NaN, and one for closing. A lane is refilled as soon as its problem stops, so your function gets full blocks until the table runs out.

These are the times per row for 100,000 rows on a Xeon server, including the function and reading the outcomes. One guess in ten is off by about a thousand times, and three rows in a hundred fail. To repeat them, build with `stet build bench/main.stet -o tmp/bench`, and add `--no-avx512` for AVX2.

| Equation | Steps | AVX-512 | AVX2 | In parallel, on 4 cores |
|-|-:|-:|-:|-:|
| A cubic | 10.9 | 70 ns | 95 ns | 27 ns |
| Kepler's | 10.5 | 110 ns | 135 ns | 40 ns |
| Colebrook's | 11.0 | 120 ns | 150 ns | 44 ns |
| Manning's, with `pow` | 10.4 | 200 ns | 220 ns | 66 ns |

The solver's own share is about 50 ns with AVX-512, and the rest is the function. A call takes about 2 µs even for one row. Each outcome is 64 bytes, and the only other memory is about 45 KB of stack on each core. Slopes add about a quarter to the cubic's time, and 24 bytes a row while they're measured.

A scan evaluates one row's grid at a time, so with few cells, your function gets small blocks. The cells of many rows are then closed in on together, in the same lanes as above. With 100 cells, two roots and a cheap function, a row takes about 1 µs, or 1.5 µs by ratios. Each core holds one row's grid, at about 32 bytes a point, and the crossings of about 40,000 points. Nothing else grows but the outcomes and their findings.

## What's proved, and what isn't
The proofs are about the code that runs, with its lanes, stages and vector loops.

They're about the values that your function computes, and not about the formula behind it. A change of sign that comes from a pole, an overflow or the rounding noise beside a 0/0 meets every rule below, so **a success isn't proved to be a root of your formula.** [The limits above](#the-noise-beside-a-00) and the gaps in REVIEWS.md have cases where it isn't.

Some rules are only proved for a *pointwise* function: one that has no effects, such as counting its calls, and whose value at a point doesn't depend on the rest of the block.

**Proved of `solve`, whatever values your function gives:**
- Each point that it's asked for is finite, and in the range of the row that comes with it.
- Every row's outcome is written, once, at that row's place.
- A success has a residual of exactly 0, or a narrow bracket whose residuals differ in sign. *Narrow* means just what it does above, worked out in floats. A failure's bracket differs in sign too, and isn't narrow.
- The root is the end of its bracket with the smaller residual.
- Only a success has a slope, and it's finite.

**Proved of `solve`, for a pointwise function:**
- A problem gets the same status, step count, bracket and slope alone and at any row of any table.
- Asking for slopes changes no status or bracket, and adds two steps at most, to a success. A row that doesn't ask has no slope.
- A slope is worked out from your function's own values for that row, one reach to each side of the root, or at a whole number in the range that's within a millionth of the reach of there. A root has one, except in [the cases listed for slopes](#the-slope-at-each-root).
- A bracket's residuals are your function's own, for that row. So at a root, your function meets the target, or crosses it in that bracket.
- A failure's reason is true. A refused row has the fault that's named, `no_sign_change` means that both ends of the range are on one side of the target, and `not_a_number` that there's a NaN in the range. `out_of_steps` comes at exactly `max_steps`, and no row reports more.
- A valid row gets a root if its range has no NaN and its ends differ in sign, unless it reaches `max_steps`.
- A row is `not_a_number` only if two of its steps got NaN, or it had no other point to try. That means a bracket with just one float inside, or a range of one float, or of two after a second step.

In the last three, an endless range runs to the largest finite float, and many formulas overflow to NaN before that. If a range has both 0 and -0 at an end, either may stand for that end, and the two count as one float.

**Proved of `scan`, whatever values your function gives:**
- Each point that it's asked for is finite, and in the range of the row that comes with it.
- A row is refused just if its target or its range is bad, and then has no steps or findings.
- Any other row's findings are in its range and in order, and don't overlap.
- A root has a residual of exactly 0, or a narrow bracket whose residuals differ in sign, and its residual is within your limit. A break has such a bracket, with both residuals over the limit. An unfinished finding's bracket differs in sign, and isn't narrow. `roots()` lists nothing but roots.
- Only a root has a slope, and it's finite.

**Proved of `scan`, for a pointwise function:**
- The grid runs from one end of the range to the other, and has your function's own residuals, for that row. Only a point that gave NaN is moved.
- Each grid point at the target, and each cell that crosses it, gives exactly one finding, which lies there and has that direction. There's no other.
- The row's status and its nearest point follow from that grid and those findings.
- A slope is worked out from your function's own values for that row, and a root has one, except in the cases listed for slopes.

So a scan is proved to report every cell that crosses, but **finding the root inside that cell is only tested.** The proofs would allow the cell to be left unfinished, for any reason, or its final bracket to have residuals that aren't your function's own.

**For `solve_in_parallel` and `scan_in_parallel`,** all of that is proved of each part that a core solves. That the parts make up the right list of outcomes is proved for a function that can't fail, and is only tested for one that can.

**Checked at run time.** The proofs about outcomes cover the calls that return, and don't rule out a panic. Some indexes and counts are checked as it runs, and so is that each stage makes room within `max_steps` rounds. That a scanned cell still has a bracket when its closing stops is checked on every call too. The proofs that `solve` and `scan` end rest on the check of rounds, so with the default `max_steps`, the largest Int, they set no useful limit.

**Only tested:**
- A row, or a scan's cell, takes at most 400 steps. Nothing is proved of how quickly the method closes in, or of which root it finds.
- A root between the guess and a wide stretch of NaNs is found. The laws allow `not_a_number` for any row that meets NaN twice.
- The root beside a 0/0 is found, and not its noise, for annuities, decays, drag and a few other formulas, from round guesses and in scans, in units from 1e-45 to 1e44.
- `steps` is the number of times that your function saw the row, and a block has from 1 to 256 points.
- The rules for a pointwise function also hold for one that has effects.
- Your function's failure is passed on.
- A scan's cells are as many and as even as you asked, a grid point that's nearly whole is whole, and a grid point's NaN gets its detour.
- `roots()` leaves out no finding that's a root.
- A scanned row is the same alone and in any table, and one NaN doesn't make it `not_a_number` if there's another point to try.
- Asking a scan for slopes changes no status, finding or nearest point, and adds at most two steps for each root.
- A slope is right, and isn't lost, where its change in value or in x is too large for a float.
- The package calls your function only through `call` and `ask` in blocks.stet. The claims on the range are about those helpers, since a claim can't name a callback's own calls.

The tests check the rules from the outside too, on generated batches with poles, jumps, NaNs and noise. They compare every point that's evaluated there and in the benchmark's tables with a plain solver's, which shares no code with the package, and run a million rows against a closed form. Scans are compared with a plain version in the same way, and are run on 100,000 rows and on a million cells. The comparisons on generated batches, and the large runs, are repeated with slopes.

### Reading the proofs
The promises are the claims in roots.stet, proved.stet, laws.stet, scan_claims.stet and slope_claims.stet. They rest on a model of one problem (model.stet and alone.stet), which uses the package's own rules for choosing a point. A ledger (ledger.stet) has each row's run of that model, and the one lane that it's in. Each stage is proved to keep its lanes in step with the ledger, in terms that proofs/ defines. A scan's cells enter the same model and ledger, each as a problem that starts from its bracket. Slopes are measured afterward, outside the model. None of that bookkeeping is left in a built program.

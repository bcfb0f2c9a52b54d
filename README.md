# roots
This package runs a formula backward for every row of a table. You have a formula that gives a spring's force from its stretch, say, and thousands of springs whose loads you know. It finds each one's stretch, in about a tenth of a microsecond, and a row that has no answer fails alone, with its reason.

`solve` finds one root for each row, from a guess. `scan` needs no guess, and looks for every root in each row's range. Either can also measure the slope at each root.

## Solving a table
Make a program, and add the package to it:

```sh
stet new springs tool empty
cd springs
stet add PATH/TO/THIS/FOLDER numeric/roots
```

Each row has a target, a guess and an allowed range, and one function evaluates your formula for a block of rows. Put this in src/main.stet, and run it with `stet run src/main.stet`:

```stet
import numeric/roots

fn main() {
  // How far does each spring stretch, if its force is stiffness * x + x^3?
  stiffness = [2.0, 5.0, 9.0]
  loads = [12.0, 10.0, 5000.0]
  problems = loads.map(load => roots.Problem { target: load, guess: 1.0, low: 0.0, high: 10.0 })

  outcomes = roots.solve(problems, (rows, xs, edit values) => {
    for i, x in xs { values[i] = stiffness[rows[i]] * x + x * x * x }
  })

  for outcome in outcomes {
    match outcome.root() {
      some(x) => Console.print("{x.to_fixed(6)}")
      none => Console.print("no root: {outcome.status.reason}")
    }
  }
}
```
```text
2.000000
1.423318
no root: the function was on one side of the target at every point tried
```

The package widens each guess until the root is trapped between two points, which are called a *bracket*, and then closes in on it. demo/main.stet is a longer example, which `stet run demo/main.stet` runs from this folder.

## Finding every root in a range
A scan cuts each row's range into *cells*, evaluates the *grid points* at their ends, and closes in on each cell that crosses the target. What it finds there is called a *finding*.

```stet
import numeric/roots

fn main() {
  // At which volumes does a van der Waals gas have this pressure, at each temperature?
  temperatures = [0.9, 1.1]
  problems = temperatures.map(_ => roots.ScanProblem { target: 0.647, low: 0.1, high: 100.0 })
  settings = roots.ScanOptions { cells: 200, spacing: :ratios, residual_limit: 1e-6 }

  outcomes = roots.scan(problems, (rows, xs, edit values) => {
    for i, x in xs { values[i] = 8.0 * temperatures[rows[i]] / (3.0 * x - 1.0) - 3.0 / (x * x) }
  }, settings)

  for outcome in outcomes {
    volumes = outcome.roots().map(x => x.to_fixed(4)).join(", ")
    poles = outcome.findings.count(finding => finding.kind is :break)
    Console.print("{outcome.status.name}: {volumes}, and {poles} pole")
  }
}
```
```text
complete: 0.6034, 1.0905, 2.3488, and 1 pole
complete: 3.7370, and 1 pole
```

## What's proved, and what's only tested
The proofs are about the code that runs, and about the values that your function computes. They don't know the formula behind it, so **a success isn't proved to be a root of your formula.** A pole, an overflow or rounding noise can cross the target too, as [the limits](#limits) say.

**These are proved, whatever values your function gives:**
- It's only asked for finite points, each in the range of the row that comes with it.
- Every row gets an outcome, at that row's place in the list.
- A root either meets the target exactly, or is the better end of a bracket that crosses the target and is as narrow as you asked.
- A scan's findings are in the row's range and in order, and don't overlap. None that it offers as a root misses the target by more than your limit.
- Only a root has a slope, and it's finite.

**These are proved if your function is *pointwise*,** which means that it has no effects, such as counting its calls, and that its value at a point doesn't depend on the rest of the block:
- `solve` gives a problem the same status, step count, bracket and slope alone and at any row of any table.
- Its brackets have your function's own values for that row, and the reason that it gives for a failure is true.
- It finds a root for a valid row whose range has no NaN and whose ends are on opposite sides of the target, unless the row reaches your limit on steps.
- A scan gives exactly one finding for each grid point at the target and for each cell that crosses it, and no other.
- A slope is worked out from your function's own values for that row.

**These are only tested:**
- A row, or a scan's cell, takes at most 400 steps. Nothing is proved of how quickly the method closes in, or of which root it finds.
- A scan finds the root inside a cell that crosses. The proofs would allow the cell to be left unfinished, or its final bracket to have values that aren't your function's own.
- A scanned row is the same alone and in any table.
- The root beside a 0/0 is found, and not its noise, and so is a root between the guess and a wide stretch of NaNs.
- `steps` is the number of times that your function saw the row.
- The rules for a pointwise function also hold for one that has effects.

[A later section](#the-proofs-and-the-tests-in-detail) has the smaller rules of each kind, and the checks that are made at run time.

## `solve` in detail
`solve(problems, function, options)` returns an `Outcome` for each problem, in order.

- **A `Problem`** has a `guess`, a `target` (0 by default) and a range from `low` to `high`, which includes both ends. By default it's endless, and is searched as far as the largest finite float. -0 comes before 0, so for a function such as 1/x, end a range of negative numbers at `-0.0`.
- **The function** gets up to 256 points at a time, in no particular order. It sets `values[i]` to its value at `xs[i]`, with the parameters of row `rows[i]`. That value mustn't depend on the rest of the block. If the function fails, `solve` stops and fails in the same way, so where a point has no value, write NaN, which fails that row at most.
- **`Options`** may be left out. It has a `tolerance`, `max_steps` and a [`slope_reach`](#slopes), as in `roots.Options { tolerance: roots.Tolerance { absolute: 1e-9 }, max_steps: 50 }`. A tolerance that's negative or not finite panics, and so does a `max_steps` under 1.

A bracket is *narrow* if its width is at most `absolute + relative * |x|` at both ends, or if no float lies inside it. By default `absolute` is 0 and `relative` is 4 epsilons, or about 9e-16. Set `absolute` if a root may be at 0 and you don't need its every bit.

An `Outcome` has a `status`, `root()`, which is none unless it's a success, `steps`, which counts that row's evaluations, the final `bracket`, if one was found, and the root's `slope`, if you asked for it. The bracket's `low` and `high` each have an `x` and a `residual`, which is the function's value less the target.

| Status | Meaning |
|-|-|
| `exact` | Success. The function equals the target at the root, which is both ends of the bracket. |
| `converged` | Success. The bracket is narrow and its residuals differ in sign. The root is the end with the smaller one. |
| `bad_target`, `bad_range`, `bad_guess` | The row was refused, and never evaluated. The target and the guess have to be finite, with `low <= guess <= high`. |
| `no_sign_change` | The search reached both ends of the range without crossing the target. |
| `not_a_number` | The function gave a NaN that wasn't let off: at the start, inside the bracket, or while widening with no crossing short of it. |
| `out_of_steps` | The row reached `max_steps`. It keeps its bracket, if it had one. |

### A row is let off its first NaN
Many formulas are 0/0 at one round number, as `(x^10 - 1) / (x - 1)` is at 1. So after its first NaN, a row takes a *detour*: it tries one other point nearby, in its range, and inside its bracket if it has one. That's about a 300th of a stride away, or of the way to the bracket's farther end. Both evaluations count as steps, and a row with no step left for its detour is `out_of_steps`. If the detour gives a number, the row goes on as though it had met no NaN.

Any other NaN isn't let off, and nor is one that leaves no other point to try. At the start or inside a bracket, that fails the row. While widening, it's taken as the end of the range on that side. The search creeps up on it and never looks past it, so a root short of a wide stretch of NaNs is found.

## `scan` in detail
`scan(problems, function, settings, options)` returns a `ScanOutcome` for each problem, in order.

- **A `ScanProblem`** has a `target` (0 by default), a `low` and a `high`.
- **The function** is as for `solve`, except that a block can have the same row many times.
- **`ScanOptions`** may be left out. `cells` is from 1 to 1,000,000, and 100 by default. `spacing` is `:even`, the default, or `:ratios`, for cells whose ends have equal ratios. `residual_limit` is 0 or more, and by default it's infinite, which is the same as none. Any other number panics.
- **`Options`** may be left out too. `max_steps` applies to each cell's closing, and not to the grid or to slopes.

An outcome has a `status`, its `findings` from low x to high, and `roots()`, which lists just the roots' x. `steps` counts all of the row's evaluations. `nearest` is the grid point with the smallest residual in size, or the lowest of those that tie, and is none if no point gave a number.

A `Finding` has a `kind`, a `bracket`, a `direction`, a `slope` if you asked for it, and `root()`, which is none unless it's a root. For a break's place, use `bracket.best().x`.

| Kind | Meaning |
|-|-|
| `root` | A grid point equals the target, or closing succeeded and the better end's residual is within your limit. |
| `break` | Closing succeeded, but that residual is over your limit, as at a pole or a jump. |
| `unfinished(reason)` | Closing failed, as `not_a_number` or `out_of_steps`. The bracket still crosses the target. |

Its direction is `rising` if its cell's low end is below the target, and otherwise `falling`. A root at a grid point goes by its two neighbors, and is `neither` unless they're on opposite sides.

| Status | Meaning |
|-|-|
| `complete` | Nothing was left unsearched or unfinished. There may be no findings. |
| `bad_target`, `bad_range` | The row was refused, and never evaluated. The target and both ends have to be finite, with `low <= high`, and for `:ratios`, `low > 0`. |
| `not_a_number` | The row has a gap, or a finding that failed this way. It keeps what it found. |
| `out_of_steps` | It has neither, but a cell reached `max_steps`. It keeps what it found. |

A grid point that gives NaN gets one detour, about a 300th of a cell away. If the detour gives a number, it takes the point's place in every way. If not, or if no float lies between the point and its neighbors, the point is a *gap*. Each cell's closing is let off its own first NaN.

## Slopes
If your target is off by a little, the root moves by about that much divided by the slope. To ask for slopes, set `slope_reach` in the `Options`. If the springs above are solved with `roots.Options { slope_reach: roots.Reach { absolute: 0.01 } }`, their outcomes have a `slope` of 14.0001, 11.0776 and none.

A root's *reach* is `absolute + relative * |root|`. Both parts are 0 by default, which asks for no slopes, and one that's negative or not finite panics. For a smooth formula, start with a `relative` of 1e-6, and add an `absolute` part if a root may be at or near 0.

The slope is the change in your function's value from one reach below the root to one reach above, divided by the change in x. If either point is within a millionth of the reach of a whole number that's in the range, it's exactly that number, so a 0/0 there gives no slope, and not a noisy one. Those two evaluations count in `steps`. They're made after the roots have been found, so nothing else in an outcome changes.

A root has no slope, and is still a root, if:
- either point is outside the row's range or isn't finite, since your function is never called there. So leave a reach of room around the roots that you expect.
- both points round to the root, as they do at 0 with only a relative part.
- from a guess, the row has fewer than two steps left of its `max_steps`.
- either value isn't finite, as at a 0/0, or the slope is too large for a float. Only this case still costs the two steps.

## Using all cores
`solve_in_parallel` and `scan_in_parallel` take the same arguments and give the same outcomes. They share a table of more than 4,096 rows, or for a scan more than about 40,000 grid points, among all cores. The function has to be pure: it can read what it captures, but can't change it, print or wait.

A function's failure doesn't stop the other parts of a parallel call, so you only get it once they've finished. If it fails on several blocks, any of those failures may be the one that you get.

## Limits
The method only sees signs, so `no_sign_change` and `complete` don't mean that there are no other roots.

### What counts as a root
- A pole, a jump or an overflow that crosses the target is `converged`, so if your function may have one, look at the bracket's residuals. In a scan it's a root too, unless you set a `residual_limit`. With a limit that's too tight for your tolerance, or for your formula's slope and rounding, a true root is a break.
- A function that only approaches the target has an exact root where it rounds to it, as `exp(x)` does to 0.

### What a search from a guess can miss
- It can step over two roots, and they needn't be close together. x / (1e-6 + x) / (1 + x / 0.01) = 0.5, from 1 in 0..infinity, is `no_sign_change`, though it has roots near 1e-6 and 0.01. It can also step over a root that just touches the target, and where there are several it may not find the nearest. A narrower range settles which, and a scan looks for them all.
- A stretch of NaNs that's no wider than about a stride can be stepped over, along with a root beside it.
- A lone NaN can be met twice, and fail the row, if the root is at the NaN itself, or is some 1e17 times nearer to it than the guess or its first strides are.

### What a scan can miss
- Two roots in one cell give no finding, and three give one. A root and a pole in one cell hide each other too. Use more cells, or `:ratios` for a range of several decades.
- A root that only touches the target is found only if it's exactly at a grid point. `nearest` can show a near miss.
- The cells beside a gap aren't searched, and nor are those beside a grid point that's a root. A root between an end of the range and that end's detour is missed too.
- A stretch of NaNs inside a cell that doesn't cross is never seen.

### The noise beside a 0/0
Right beside a 0/0, a formula gives only rounding noise, which can cross any target. No sample of values can always tell that from a root, so a search that lands there may report a false success.

The package usually keeps clear of it. Its strides and halvings avoid round numbers, a small root is approached from its larger side, and a grid point that's within rounding of a whole number is exactly that number, so a 0/0 there gives NaN. NOTES.md has those rules. So a range can have a 0/0 inside it, within these limits:
- **A guess of 0 has no scale.** If x is in small units, its detour may not clear the noise: (u - 1 + exp(-u)) / u^2 = 0.4, where u = x / 86400, is `converged` near 0.001 and not at 61350. Its strides are round too, so in a range that's less than 1 wide, one can land beside a 0/0 at 0.15, say. Guess at about the root's size instead.
- **A guess or an end of the range can be in the noise itself,** and isn't moved. Nor is a grid point beside a 0/0 that isn't at a whole number, such as 0.3, so choose cells that don't meet there, or shift x to put the 0/0 at 0. With very small cells, a grid point's detour may not clear the noise either.
- **A root under 1e-50 or over 1e50 in size** needn't be approached from its larger side, though it's still found if there's no noise.
- **A step can still land in the noise by chance.** That's rare unless the root is close to the 0/0: at a u under about 1e-5 for (1 - exp(-u)) / u, or under about 0.01 for a formula that divides by u^2, whose noise is far wider.
- **A search may meet a 0/0 at an end of the range twice, and creep up on it.** If it finds no root on the way, it can take the noise for one. End the range short of the noise, or go well past it.

### What can spoil a slope
- Too small a reach measures only rounding noise, and so does one that ends beside a 0/0 that isn't at a whole number. Too large a one takes in the function's curve.
- A reach that spans a pole can give a slope of the wrong sign. x tan x = 200 has a root at 1.563 whose slope is 25,722, but a reach of 0.01 spans the pole at 1.571, and gives -40,349.

## Method and speed
Widening moves away from the guess in strides that double, favoring the side that's nearer the target. Closing uses Chandrupatla's method, which chooses between inverse quadratic interpolation and halving. Both hurry when a problem has taken many steps, so that a root of any size is reached.

A problem passes through up to three stages, which are for simple widening, for searches that are long or have met a NaN, and for closing. Each stage has one problem in each SIMD lane. A lane is refilled as soon as its problem stops, so your function gets full blocks until the table runs out.

These are the times per row for 100,000 rows on a Xeon server, including the function and reading the outcomes. One guess in ten is off by about a thousand times, and three rows in a hundred fail. To repeat them, build with `stet build bench/main.stet -o tmp/bench`, and add `--no-avx512` for AVX2.

| Equation | Steps | AVX-512 | AVX2 | In parallel, on 4 cores |
|-|-:|-:|-:|-:|
| A cubic | 10.9 | 70 ns | 95 ns | 27 ns |
| Kepler's | 10.5 | 110 ns | 135 ns | 40 ns |
| Colebrook's | 11.0 | 120 ns | 150 ns | 44 ns |
| Manning's, with `pow` | 10.4 | 200 ns | 220 ns | 66 ns |

The solver's own share is about 50 ns with AVX-512, and the rest is the function. A call takes about 2 µs even for one row. Each outcome is 64 bytes, and the only other memory is about 45 KB of stack on each core. Slopes add about a quarter to the cubic's time, and 24 bytes a row while they're measured.

A scan evaluates one row's grid at a time, so with few cells, your function gets small blocks. The cells of many rows are then closed in on together, in the same lanes as above. With 100 cells, two roots and a cheap function, a row takes about 1 µs, or 1.5 µs by ratios. Each core holds one row's grid, at about 32 bytes a point, and the crossings of about 40,000 points. Nothing else grows but the outcomes and their findings.

## The proofs and the tests in detail
**Also proved, whatever values your function gives:**
- The bracket of a failure, or of an unfinished finding, differs in sign and isn't narrow. A break's is narrow, with both residuals over the limit. *Narrow* means just what it does above, worked out in floats.
- A scan refuses a row just if its target or its range is bad, and the row then has no steps or findings. `roots()` lists nothing but roots.

**Also proved, for a pointwise function:**
- In `solve`, a true reason means this. A refused row has the fault that's named, `no_sign_change` has both ends of the range on one side of the target, and `not_a_number` has a NaN in the range. `out_of_steps` comes at exactly `max_steps`, and no row reports more.
- A row of `solve` is `not_a_number` only if two of its steps got NaN, or it had no other point to try. That means a bracket with just one float inside, or a range of one float, or of two after a second step.
- Asking `solve` for slopes changes no status or bracket, and adds two steps at most, to a success. A row that doesn't ask has no slope.
- A slope is measured at the points that [its section](#slopes) gives, and a root has one except in the cases listed there.
- A scan's grid runs from one end of the range to the other, and has your function's own residuals, for that row. Only a point that gave NaN is moved. Each finding lies at its grid point or in its cell, and has that direction. The row's status and its nearest point follow from that grid and those findings.

Where these rules speak of a range's ends or its NaNs, an endless range runs to the largest finite float, and many formulas overflow to NaN before that. If a range has both 0 and -0 at an end, either may stand for that end, and the two count as one float.

**For `solve_in_parallel` and `scan_in_parallel`,** each rule that's proved of `solve` or `scan` is proved of each part that a core solves. That the parts make up the right list of outcomes is proved for a function that can't fail, and is only tested for one that can.

**Checked at run time.** The proofs about outcomes cover the calls that return, and don't rule out a panic. Some indexes and counts are checked as it runs, and so is that each stage makes room within `max_steps` rounds. That a scanned cell still has a bracket when its closing stops is checked on every call too. The proofs that `solve` and `scan` end rest on the check of rounds, so with the default `max_steps`, the largest Int, they set no useful limit.

**Also only tested:**
- A block has from 1 to 256 points, and your function's failure is passed on.
- A scan's cells are as many and as even as you asked, a grid point that's nearly whole is whole, and a grid point's NaN gets its detour. One NaN doesn't make a scanned row `not_a_number` if there's another point to try.
- `roots()` leaves out no finding that's a root.
- Asking a scan for slopes changes no status, finding or nearest point, and adds at most two steps for each root.
- A slope is right, and isn't lost, where its change in value or in x is too large for a float.
- The package calls your function only through `call_for_lanes` and `call_for_rows` in blocks.stet. The claims on the range are about those helpers, since a claim can't name a callback's own calls.

The tests check the rules from the outside too, on generated batches with poles, jumps, NaNs and noise, with and without slopes. They compare every point that a solve or a scan evaluates with a plain version's, which shares no code with the package. The 0/0s that they try are those of annuities, decays, drag and a few other formulas, in units from 1e-45 to 1e44. The largest runs solve a million rows, and scan 100,000 rows and a million cells.

## The source files
These files run, and each has the claims on its own functions.

| Job | Files |
|-|-|
| What a caller sees | roots.stet, problem.stet, outcome.stet, findings.stet |
| The rules for choosing a point | search.stet, bracket.stet, middles.stet, noise.stet, floats.stet |
| The three stages | stages.stet, striding.stet, widening.stet, closing.stet |
| Their lanes, and calling your function | lanes.stet, lane_list.stet, sides.stet, blocks.stet |
| Scans | scanning.stet, grid.stet, samples.stet, sites.stet, cells.stet |
| Slopes | slopes.stet, span.stet |

These are only for proofs, and leave nothing in a built program.

| Job | Files |
|-|-|
| The promises, beside those in roots.stet | proved.stet, laws.stet, scan_claims.stet, slope_claims.stet |
| A model of one problem, which uses the package's own rules for choosing a point | model.stet, alone.stet |
| How each stage's lanes keep in step with that model, and other lemmas | seats.stet, proofs/ |

ledger.stet is some of each. It writes the outcomes as the program runs. For the proofs, it also has each row's run of the model, and the one lane that the row is in. A scan's cells enter the same model and ledger, each as a problem that starts from its bracket. Slopes are measured afterward, outside the model.

A module's own tests are beside it, those from the outside are in tests/, and the largest runs are in test/. To check a change, run `stet test --scripts`, and then `stet prove`. NOTES.md has the rules that must always hold, and the small ones that this page leaves out.

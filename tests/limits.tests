// Cases of the limits that README.md names. Each answer is short or misleading, and the owner has
// chosen to keep it, so a change that mends one has to change README.md too.
import roots { Options, Problem, Reach, ScanOptions, ScanProblem }
import ./accuracy { expect_findings }
import ./every_way { scan_every_way, solve_every_way }
import ./watching { watch }

fn hump(x: F64) -> F64 { x / (1e-6 + x) / (1.0 + x / 0.01) }

test "a search can step over two roots that are decades apart, which a scan finds" {
  asked = Problem { target: 0.5, guess: 1.0, low: 0.0 }
  expect solve_every_way([asked], hump)[0].status == :no_sign_change

  range = ScanProblem { target: 0.5, low: 1e-9, high: 1.0 }
  found = scan_every_way([range], hump, ScanOptions { spacing: :ratios })[0]
  expect_findings(found, [(:root, :rising, 1.00020006e-6), (:root, :falling, 0.0099979998)])
  expect found.roots()[0].is_near(1.00020006e-6, 5e-15)
}

test "the cells beside a grid point that's a root aren't searched" {
  asked = ScanProblem { low: -100.0, high: 100.0 }
  coarse = scan_every_way([asked], x => x * x * x - x)[0]
  expect_findings(coarse, [(:root, :rising, 0.0)])
  expect coarse.steps == 101

  fine = scan_every_way([asked], x => x * x * x - x, ScanOptions { cells: 400 })[0]
  expect_findings(fine, [(:root, :rising, -1.0), (:root, :falling, 0.0), (:root, :rising, 1.0)])
  expect fine.steps == 401
}

test "a reach that spans a pole gives a slope of the wrong sign" {
  (absolute, slope) = each((0.01, "-40349.04"), (1e-6, "25721.64"))
  found = scan_every_way(
    [ScanProblem { target: 200.0, low: 0.0, high: 2.0 }],
    x => x * x.tan(),
    ScanOptions { cells: 1000, residual_limit: 1e-6 },
    Options { slope_reach: Reach { absolute } },
  )[0]

  expect_findings(found, [(:root, :rising, 1.5629815780), (:break, :falling, 1.5707963268)])
  expect found.findings[0].slope?.to_fixed(2) == slope and found.findings[1].slope is none
}

test "a root that's far nearer to a NaN than the guess's strides leads back to that NaN" {
  asked = Problem { target: 1e-20, guess: 0.0, low: -1.0, high: 1.0 }
  found = watch([asked], (_, x) => x * x / x)[0]
  expect found.outcome.status == :not_a_number and found.probes.count(x => x == 0.0) == 2
}

test "the strides from a guess of 0 are round" {
  asked = Problem { guess: 0.0, low: -0.25, high: 0.25 }
  expect watch([asked], (_, _) => 1.0)[0].probes
    == [0.0, 0.0625, -0.0625, 0.1875, -0.1875, 0.25, -0.25]
  found = solve_every_way([asked], _ => 1.0)[0]
  expect found.status == :no_sign_change and found.steps == 7
}

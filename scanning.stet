// Scans a few rows at a time: first each one's grid, and then all of their sites together, so that
// the closing stage's lanes are full.
import ./blocks { are_for_row, are_in_scan, call_for_rows, is_pointwise }
import ./bracket { Point }
import ./cells { close_in }
import ./findings { ScanOutcome }
import ./problem { Options, ScanOptions, ScanProblem }
import ./samples { Samples }
import ./scan_claims { Grid, follows_grid, is_scanned, is_surveyed, is_true_grid, is_truly_scanned }
import ./sites { Site, add_sites, are_closable, are_sites_of }
import ./slope_claims { have_true_slopes }
import ./slopes { add_site_slopes }

// How many rows to scan together. They have about as many grid points as there are steps in a part
// of a parallel solve.
internal fn rows_per_part(settings: ScanOptions) -> Size { 40_000.ceil_div(settings.cells + 1) }

// Scans a row for each outcome, from `first` on.
internal fn scan_part<E>(
  problems: [ScanProblem],
  first: Size,
  function: fn([Size], [F64], edit [F64]) fails E,
  settings: ScanOptions,
  options: Options,
  edit outcomes: [ScanOutcome],
) fails E {
  require first + outcomes.size <= problems.size
  claim before call_for_rows(_, rows, xs, _) { are_in_scan(rows, xs, problems) }
  claim if succeeds {
    every at, found in outcomes { is_scanned(found, problems[first + at], settings, options) }
  }

  claim if succeeds and is_pointwise(function) {
    every at, found in outcomes {
      is_truly_scanned(found, problems[first + at], first + at, function, settings, options)
    }
  }

  // Each row's sites run from its start to the next row's.
  var sites = List<Site>(), starts: List<Size> = [0]
  spec var grids: List<Grid> = []
  for at in 0..outcomes.size {
    invariant starts.size == at + 1, grids.size == at, starts[at] == sites.size, are_closable(sites)
    invariant every site in sites { site.row < problems.size and site.is_in(problems[site.row]) }
    invariant every done in 0..at {
      starts[done] <= starts[done + 1] <= sites.size
        and is_surveyed(outcomes[done], grids[done].points, problems[first + done], settings)
        and are_sites_of(sites[starts[done]..starts[done + 1]], grids[done].points)
    }

    invariant every done in 0..at {
      every place in starts[done]..starts[done + 1] { sites[place].row == first + done }
    }

    invariant if is_pointwise(function) {
      every done in 0..at {
        is_true_grid(grids[done].points, problems[first + done], first + done, function, settings)
      }
    }

    (surveyed, grid) = survey(problems[first + at], first + at, function, settings, edit sites)
    outcomes[at] = surveyed
    starts.push(sites.size)
    spec grids = grids + [Grid { points: grid }]
  }

  var closed = close_in(sites, function, options)
  add_site_slopes(sites, problems, function, settings, options, edit closed)
  for at in 0..outcomes.size {
    invariant every done in 0..at {
      follows_grid(outcomes[done], grids[done].points, problems[first + done], settings, options)
    }

    invariant if is_pointwise(function) {
      every done in 0..at {
        have_true_slopes(
          outcomes[done].findings,
          problems[first + done],
          first + done,
          function,
          options.slope_reach,
        )
      }
    }

    (start, end) = (starts[at], starts[at + 1])
    outcomes[at].settle(
      sites[start..end],
      closed[start..end],
      proof_only(grids[at].points),
      proof_only(problems[first + at]),
      settings,
      proof_only(options),
    )
  }
}

// Evaluates a row's grid, unless it's refused, and adds its sites. The grid is only kept for
// proofs.
fn survey<E>(
  problem: ScanProblem,
  row: Size,
  function: fn([Size], [F64], edit [F64]) fails E,
  settings: ScanOptions,
  edit sites: List<Site>,
) -> (ScanOutcome, ProofOnly<List<Point>>) fails E {
  spec first = old sites.size

  claim before call_for_rows(_, rows, xs, _) { are_for_row(rows, xs, row, problem) }
  claim if succeeds { first <= sites.size and identical(sites[..first], old sites) }
  claim if succeeds {
    is_surveyed(result.0, result.1, problem, settings) and are_sites_of(sites[first..], result.1)
  }

  claim if succeeds {
    every i in first..sites.size { sites[i].row == row and sites[i].is_in(problem) }
  }

  claim if succeeds and are_closable(old sites) { are_closable(sites) }
  claim if succeeds and is_pointwise(function) {
    is_true_grid(result.1, problem, row, function, settings)
  }

  if not problem.target.is_finite() { return (ScanOutcome.refused(:bad_target), proof_only([])) }
  if not problem.has_grid(settings.spacing) {
    return (ScanOutcome.refused(:bad_range), proof_only([]))
  }

  samples = Samples.of(problem, row, function, settings)
  add_sites(row, problem.target, samples.points, edit sites)
  (ScanOutcome.sampled(samples), proof_only(samples.points))
}

// Measures slopes once the roots have been found, so it can't change what was found.
//
// A solve has an outcome for each row, and a scan has one for each site. They differ only in which
// outcomes get a span, as `row_span` and `site_span` say, and both then go to `measure`.
import ./blocks { are_in_range, are_in_scan, call_for_rows, block_size, is_pointwise, value_at }
import ./cells { are_closed }
import ./findings { Finding }
import ./outcome { Outcome }
import ./problem { Options, Problem, ScanOptions, ScanProblem }
import ./sites { Site }
import ./slope_claims {
  are_measurable, has_slope_over, is_measured, is_truly_measured, no_reach_no_span,
  promised_row_span, promised_site_span, root_within, slope_over,
}
import ./span { Span }

// Gives a slope to each root that can have one. The outcomes are for the rows from `first` on.
internal fn add_row_slopes<E>(
  problems: [Problem],
  first: Size,
  function: fn([Size], [F64], edit [F64]) fails E,
  options: Options,
  edit outcomes: [Outcome],
) fails E {
  require first + outcomes.size <= problems.size
  claim before call_for_rows(_, rows, xs, _) { are_in_range(rows, xs, problems) }
  claim if succeeds {
    every at, bare in old outcomes {
      is_measured(
        outcomes[at],
        bare,
        promised_row_span(bare, problems[first + at], first + at, options),
      )
    }
  }

  claim if succeeds and is_pointwise(function) {
    every at, bare in old outcomes {
      is_truly_measured(
        outcomes[at],
        bare,
        promised_row_span(bare, problems[first + at], first + at, options),
        function,
      )
    }
  }

  if options.slope_reach.is_zero() {
    proof no_reach_no_span(options.slope_reach)
    return
  }

  spans = List.filled_by(
    outcomes.size,
    at => row_span(outcomes[at], problems[first + at], first + at, options),
  )
  measure(spans, proof_only(problems), function, edit outcomes)
}

// A slope's two steps count toward the row's limit, like any others.
fn row_span(found: Outcome, problem: Problem, row: Size, options: Options) -> Span? {
  if found.steps > options.max_steps - 2 { return none }
  Span.across(try found.root(), options.slope_reach, row, problem.low, problem.high)
}

// The same for each of a scan's sites that has closed on a root.
internal fn add_site_slopes<E>(
  sites: [Site],
  problems: [ScanProblem],
  function: fn([Size], [F64], edit [F64]) fails E,
  settings: ScanOptions,
  options: Options,
  edit closed: [Outcome],
) fails E {
  spec limit = settings.residual_limit
  spec reach = options.slope_reach

  proved require are_closed(closed, sites, options),
    every site in sites { site.row < problems.size }
  proved require every found in closed { found.slope is none }
  claim before call_for_rows(_, rows, xs, _) { are_in_scan(rows, xs, problems) }
  claim if succeeds { are_closed(closed, sites, options) }
  claim if succeeds {
    every found in closed { found.slope is none or root_within(found, limit) is not none }
  }

  claim if succeeds and is_pointwise(function) {
    every place, site in sites {
      identical(
        closed[place].slope,
        slope_over(
          promised_site_span(closed[place], site.row, problems[site.row], limit, reach),
          function,
        ),
      )
    }
  }

  if options.slope_reach.is_zero() {
    proof no_reach_no_span(reach)
    return
  }

  spans = List.filled_by(
    sites.size,
    place => site_span(closed[place], sites[place], problems, settings, options),
  )
  measure(spans, proof_only(problems.map(problem => problem.as_problem())), function, edit closed)
}

// A break has no span. A root's may leave its cell, but not its row's range, and `max_steps`
// doesn't limit it.
fn site_span(
  closed: Outcome,
  site: Site,
  problems: [ScanProblem],
  settings: ScanOptions,
  options: Options,
) -> Span? {
  root = try Finding.of(closed, site.direction, settings.residual_limit).root()
  Span.across(root, options.slope_reach, site.row, problems[site.row].low, problems[site.row].high)
}

// Measures each outcome that has a span, at the same place in its list.
internal fn measure<E>(
  spans: [Span?],
  problems: ProofOnly<List<Problem>>,
  function: fn([Size], [F64], edit [F64]) fails E,
  edit outcomes: [Outcome],
) fails E {
  spec before = old outcomes

  proved require are_measurable(outcomes, spans, problems)
  claim before call_for_rows(_, rows, xs, _) { are_in_range(rows, xs, problems) }
  claim if succeeds {
    every at, bare in before { is_measured(outcomes[at], bare, spans[at]) }
  }

  claim if succeeds and is_pointwise(function) {
    every at, span in spans { has_slope_over(outcomes[at], span, function) }
  }

  for block in 0..outcomes.size.ceil_div(block_size) {
    spec done = min(block * block_size, outcomes.size)

    invariant every at in done..outcomes.size { identical(outcomes[at], before[at]) }

    first = block * block_size
    end = min(first + block_size, outcomes.size)
    measure_block(spans[first..end], problems, function, edit outcomes[first..end])
  }
}

fn measure_block<E>(
  spans: [Span?],
  problems: ProofOnly<List<Problem>>,
  function: fn([Size], [F64], edit [F64]) fails E,
  edit outcomes: [Outcome],
) fails E {
  spec before = old outcomes

  proved require are_measurable(outcomes, spans, problems)
  claim before call_for_rows(_, rows, xs, _) { are_in_range(rows, xs, problems) }
  claim if succeeds {
    every at, bare in before { is_measured(outcomes[at], bare, spans[at]) }
  }

  claim if succeeds and is_pointwise(function) {
    every at, span in spans { has_slope_over(outcomes[at], span, function) }
  }

  // Each side is a block of its own, since `solve` never has a row twice in one.
  (places, wanted) = gather(spans)
  rows = wanted.map(span => span.row)
  at_lows = evaluate_block(function, problems, rows, wanted.map(span => span.low))
  at_highs = evaluate_block(function, problems, rows, wanted.map(span => span.high))
  for i, at in places {
    invariant every done in 0..i {
      is_measured(outcomes[places[done]], before[places[done]], wanted[done])
        and identical(
          outcomes[places[done]].slope,
          wanted[done].slope(at_lows[done], at_highs[done]),
        )
    }

    invariant every other, span in spans {
      if span is none or (i < places.size and other >= places[i]) {
        identical(outcomes[other], before[other])
      }
    }

    outcomes[at] = outcomes[at].with_slope(wanted[i].slope(at_lows[i], at_highs[i]))
  }
}

// The places that have a span, and those spans.
fn gather(spans: [Span?]) -> (List<Size>, List<Span>) {
  claim result.0.size == result.1.size
  claim every i, at in result.0 { at < spans.size and identical(spans[at], some(result.1[i])) }
  claim every i in 0..result.0.size {
    every j in 0..i { result.0[j] < result.0[i] }
  }

  claim every at, span in spans { span is none or result.0.has(at) }

  var places = List<Size>(), found = List<Span>()
  for at, span in spans {
    found.push(span else continue)
    places.push(at)
  }

  (places, found)
}

// The function's values for one block of any rows, which may be empty. Any that it leaves unwritten
// are NaN.
fn evaluate_block<E>(
  function: fn([Size], [F64], edit [F64]) fails E,
  problems: ProofOnly<List<Problem>>,
  rows: [Size],
  xs: [F64],
) -> List<F64> fails E {
  proved require are_in_range(rows, xs, problems)
  claim before call_for_rows(_, told, asked, _) { are_in_range(told, asked, problems) }
  claim if succeeds { result.size == xs.size }
  claim if succeeds and is_pointwise(function) {
    every i, x in xs { identical(result[i], value_at(function, rows[i], x)) }
  }

  var values = List.filled(xs.size, F64.nan())
  if not xs.is_empty() { call_for_rows(function, rows, xs, edit values) }
  values
}

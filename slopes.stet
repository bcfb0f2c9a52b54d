// Measures slopes once the roots have been found, so it can't change what was found.
import ./blocks { are_in_range, ask, block_size, is_pointwise, value_at }
import ./outcome { Outcome }
import ./problem { Options, Problem }
import ./slope_claims {
  are_measurable, has_slope_over, is_measured, is_truly_measured, no_reach_no_span, span_for,
}
import ./span { Span }

// Gives a slope to each root that can have one. The outcomes are for the rows from `first` on.
internal fn add_slopes<E>(
  problems: [Problem],
  first: Size,
  function: fn([Size], [F64], edit [F64]) fails E,
  options: Options,
  edit outcomes: [Outcome],
) fails E {
  require first + outcomes.size <= problems.size
  claim before ask(_, rows, xs, _) { are_in_range(rows, xs, problems) }
  claim if succeeds {
    every at, bare in old outcomes {
      is_measured(outcomes[at], bare, span_for(bare, problems[first + at], first + at, options))
    }
  }

  claim if succeeds and is_pointwise(function) {
    every at, bare in old outcomes {
      is_truly_measured(
        outcomes[at],
        bare,
        span_for(bare, problems[first + at], first + at, options),
        function,
      )
    }
  }

  if options.slope_reach.is_zero() {
    proof no_reach_no_span(options.slope_reach)
    return
  }

  spans = List.filled_by(
    outcomes.size,
    at => span_of(outcomes[at], problems[first + at], first + at, options),
  )
  measure(spans, proof_only(problems), function, edit outcomes)
}

// A slope's two steps count toward the row's limit, like any others.
fn span_of(found: Outcome, problem: Problem, row: Size, options: Options) -> Span? {
  if found.steps > options.max_steps - 2 { return none }
  Span.across(try found.root(), options.slope_reach, row, problem.low, problem.high)
}

// Measures each outcome that has a span, at the same place in its list.
internal fn measure<E>(
  spans: [Span?],
  problems: ProofOnly<List<Problem>>,
  function: fn([Size], [F64], edit [F64]) fails E,
  edit outcomes: [Outcome],
) fails E {
  spec before = old outcomes

  proved require are_measurable(outcomes, spans, problems)
  claim before ask(_, rows, xs, _) { are_in_range(rows, xs, problems) }
  claim if succeeds {
    every at, bare in before { is_measured(outcomes[at], bare, spans[at]) }
  }

  claim if succeeds and is_pointwise(function) {
    every at, span in spans { has_slope_over(outcomes[at], span, function) }
  }

  for block in 0..outcomes.size.ceil_div(block_size) {
    spec done = min(block * block_size, outcomes.size)

    invariant every at in done..outcomes.size { identical(outcomes[at], before[at]) }

    first = block * block_size
    end = min(first + block_size, outcomes.size)
    measure_block(spans[first..end], problems, function, edit outcomes[first..end])
  }
}

fn measure_block<E>(
  spans: [Span?],
  problems: ProofOnly<List<Problem>>,
  function: fn([Size], [F64], edit [F64]) fails E,
  edit outcomes: [Outcome],
) fails E {
  spec before = old outcomes

  proved require are_measurable(outcomes, spans, problems)
  claim before ask(_, rows, xs, _) { are_in_range(rows, xs, problems) }
  claim if succeeds {
    every at, bare in before { is_measured(outcomes[at], bare, spans[at]) }
  }

  claim if succeeds and is_pointwise(function) {
    every at, span in spans { has_slope_over(outcomes[at], span, function) }
  }

  // Each side is a block of its own, since `solve` never has a row twice in one.
  (places, wanted) = gather(spans)
  rows = wanted.map(span => span.row)
  at_lows = evaluate(function, problems, rows, wanted.map(span => span.low))
  at_highs = evaluate(function, problems, rows, wanted.map(span => span.high))
  for i, at in places {
    invariant every done in 0..i {
      is_measured(outcomes[places[done]], before[places[done]], wanted[done])
        and identical(
          outcomes[places[done]].slope,
          wanted[done].slope(at_lows[done], at_highs[done]),
        )
    }

    invariant every other, span in spans {
      if span is none or (i < places.size and other >= places[i]) {
        identical(outcomes[other], before[other])
      }
    }

    outcomes[at] = outcomes[at].with_slope(wanted[i].slope(at_lows[i], at_highs[i]))
  }
}

// The places that have a span, and those spans.
fn gather(spans: [Span?]) -> (List<Size>, List<Span>) {
  claim result.0.size == result.1.size
  claim every i, at in result.0 { at < spans.size and identical(spans[at], some(result.1[i])) }
  claim every i in 0..result.0.size {
    every j in 0..i { result.0[j] < result.0[i] }
  }

  claim every at, span in spans { span is none or result.0.has(at) }

  var places = List<Size>(), found = List<Span>()
  for at, span in spans {
    found.push(span else continue)
    places.push(at)
  }

  (places, found)
}

// The function's values for one block, which may be empty. Any that it leaves unwritten are NaN.
fn evaluate<E>(
  function: fn([Size], [F64], edit [F64]) fails E,
  problems: ProofOnly<List<Problem>>,
  rows: [Size],
  xs: [F64],
) -> List<F64> fails E {
  proved require are_in_range(rows, xs, problems)
  claim before ask(_, told, asked, _) { are_in_range(told, asked, problems) }
  claim if succeeds { result.size == xs.size }
  claim if succeeds and is_pointwise(function) {
    every i, x in xs { identical(result[i], value_at(function, rows[i], x)) }
  }

  var values = List.filled(xs.size, F64.nan())
  if not xs.is_empty() { ask(function, rows, xs, edit values) }
  values
}

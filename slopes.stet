// Measures slopes once the roots have been found, so it can't change what was found.
import ./blocks { ask, block_size }
import ./outcome { Outcome }
import ./problem { Options, Problem }
import ./span { Span }

// Gives a slope to each root that can have one. The outcomes are for the rows from `first` on.
internal fn add_slopes<E>(
  problems: [Problem],
  first: Size,
  function: fn([Size], [F64], edit [F64]) fails E,
  options: Options,
  edit outcomes: [Outcome],
) fails E {
  require first + outcomes.size <= problems.size

  if options.slope_reach.is_zero() { return }
  measure(
    (at, found) => span_of(found, problems[first + at], first + at, options),
    function,
    edit outcomes,
  )
}

// A slope's two steps count toward the row's limit, like any others.
fn span_of(found: Outcome, problem: Problem, row: Size, options: Options) -> Span? {
  if found.steps > options.max_steps - 2 { return none }
  Span.across(try found.root(), options.slope_reach, row, problem.low, problem.high)
}

// Measures each outcome that has a span. `span_at` is told the outcome's place in the list.
internal fn measure<E>(
  span_at: pure fn(Size, Outcome) -> Span?,
  function: fn([Size], [F64], edit [F64]) fails E,
  edit outcomes: [Outcome],
) fails E {
  for block in 0..outcomes.size.ceil_div(block_size) {
    first = block * block_size
    var places = List<Size>(), spans = List<Span>()
    for at in first..min(first + block_size, outcomes.size) {
      if span_at(at, outcomes[at]) is some(span) {
        places.push(at)
        spans.push(span)
      }
    }

    // Each side is a block of its own, since `solve` never has a row twice in one.
    rows = spans.map(span => span.row)
    at_lows = evaluate(function, rows, spans.map(span => span.low))
    at_highs = evaluate(function, rows, spans.map(span => span.high))
    for i, at in places {
      outcomes[at] = outcomes[at].with_slope(spans[i].slope(at_lows[i], at_highs[i]))
    }
  }
}

// The function's values for one block, which may be empty. Any that it leaves unwritten are NaN.
fn evaluate<E>(
  function: fn([Size], [F64], edit [F64]) fails E,
  rows: [Size],
  xs: [F64],
) -> List<F64> fails E {
  var values = List.filled(xs.size, F64.nan())
  if not xs.is_empty() { ask(function, rows, xs, edit values) }
  values
}

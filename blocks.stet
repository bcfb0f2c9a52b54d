// The only places where the caller's function is called, so that claims can speak of its calls.
//
// There are two, since a claim can only tell calls apart by the name of what's called. In a scan,
// the lanes hold sites, so their blocks go through `call_for_lanes` to a function that looks up
// each site's row, and from there through `call_for_rows`. The first is told places in a list of
// sites and the second rows of the table, so one claim on the range couldn't be true of both.
import ./problem { Problem, ScanProblem }
import ./search { allows }

// The most points that README.md says the function gets at a time.
internal const block_size = 256

// Evaluates a stage's lanes. Their `rows` are the table's in a solve, and are sites in a scan.
internal inline fn call_for_lanes<E>(
  function: fn([Size], [F64], edit [F64]) fails E,
  rows: [Size],
  xs: [F64],
  edit values: [F64],
) fails E {
  proved require is_blank_block(rows, xs, values)
  claim if succeeds and is_pointwise(function) {
    every i in 0..xs.size { identical(values[i], value_at(function, rows[i], xs[i])) }
  }

  function(rows, xs, edit values)
  prove identical(values_of(function, rows, xs, old values), some(values))
}

// Evaluates points whose `rows` are always the table's: those of a scan, and those of a slope.
internal inline fn call_for_rows<E>(
  function: fn([Size], [F64], edit [F64]) fails E,
  rows: [Size],
  xs: [F64],
  edit values: [F64],
) fails E {
  claim if succeeds and is_pointwise(function) and is_blank_block(rows, xs, old values) {
    every i in 0..xs.size { identical(values[i], value_at(function, rows[i], xs[i])) }
  }

  function(rows, xs, edit values)
  prove identical(values_of(function, rows, xs, old values), some(values))
}

// Each point is finite, and is in the range of a row that the table has.
pub spec fn are_in_range(rows: [Size], xs: [F64], problems: [Problem]) -> Bool {
  opaque

  rows.size == xs.size
    and every i, row in rows { row < problems.size and allows(problems[row], xs[i]) }
}

// The same, for a scan's table.
pub spec fn are_in_scan(rows: [Size], xs: [F64], problems: [ScanProblem]) -> Bool {
  rows.size == xs.size and every i, row in rows {
    row < problems.size and allows(problems[row].as_problem(), xs[i])
  }
}

// Each point is finite, and is in the range of this row, which comes with it.
pub spec fn are_for_row(rows: [Size], xs: [F64], row: Int, problem: ScanProblem) -> Bool {
  rows.size == xs.size and every i, x in xs { rows[i] == row and allows(problem.as_problem(), x) }
}

spec fn is_blank_block(rows: [Size], xs: [F64], values: [F64]) -> Bool {
  rows.size == xs.size and values.size == xs.size and every value in values { value.is_nan() }
}

// What README.md asks of the function: a value doesn't depend on the rest of its block. A block
// that makes it fail or panic doesn't count against it.
pub spec fn is_pointwise<E>(function: fn([Size], [F64], edit [F64]) fails E) -> Bool {
  opaque

  every rows: List<Size> {
    every xs: List<F64> {
      every blanks: List<F64> {
        if is_blank_block(rows, xs, blanks)
            and values_of(function, rows, xs, blanks) returns some(values)
            and values.size == xs.size {
          every i in 0..xs.size { identical(values[i], value_at(function, rows[i], xs[i])) }
        }
      }
    }
  }
}

// What the function gives for a block of just this point.
pub spec fn value_at<E>(function: fn([Size], [F64], edit [F64]) fails E, row: Int, x: F64) -> F64 {
  opaque

  if 0 <= row <= 1 << 56
      and values_of(function, [Size(row)], [x], [F64.nan()]) returns some([value]) {
    return value
  }

  F64.nan()
}

// A claim can't make a call that edits, so it calls this instead.
fn values_of<E>(
  function: fn([Size], [F64], edit [F64]) fails E,
  rows: [Size],
  xs: [F64],
  blanks: [F64],
) -> List<F64>? {
  var values = copy blanks
  function(rows, xs, edit values) catch _ { return none }
  values
}

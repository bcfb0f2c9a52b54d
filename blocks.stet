// The one place where the caller's function is called, so that claims can speak of its calls.
import ./problem { Problem }

pub inline fn call<E>(
  function: fn([Size], [F64], edit [F64]) fails E,
  rows: [Size],
  xs: [F64],
  edit values: [F64],
) fails E {
  function(rows, xs, edit values)
}

// Each point is finite, and is in the range of a row that the table has.
pub spec fn are_in_range(rows: [Size], xs: [F64], problems: [Problem]) -> Bool {
  opaque

  rows.size == xs.size and every i, row in rows {
    row < problems.size and xs[i].is_finite() and problems[row].low <= xs[i] <= problems[row].high
  }
}

// What a caller asks for.
import ./bracket { Tolerance }
import ./outcome { Status }
import ./span { Reach }

// Asks for an x from `low` to `high`, inclusive, at which the function equals `target`.
pub data Problem {
  target: F64 = 0.0,
  guess: F64,
  low: F64 = -F64.infinity(),
  high: F64 = F64.infinity(),
}

pub type StepLimit = Int where it >= 1

pub data Options {
  tolerance: Tolerance = Tolerance {},

  // The most evaluations that one problem may have. Every problem ends without a limit too.
  max_steps: StepLimit = Int.max_value(),

  // Set either part to ask for the slope at each root.
  slope_reach: Reach = Reach {},
}

// Says why a problem can't be started, if it can't.
internal fn Problem.refusal(self) -> Status? {
  claim (result is none) == (@target.is_finite() and @guess.is_finite() and @low <= @guess <= @high)

  if not @target.is_finite() { return :bad_target }
  if not (@low <= @high) { return :bad_range }
  if not (@guess.is_finite() and @low <= @guess <= @high) { return :bad_guess }
  none
}

// Where the function is first evaluated. That's the guess, unless it's a zero that the range only
// has with the other sign. `min` and `max` put -0 before 0, which comparisons don't.
internal inline fn Problem.first_x(self) -> F64 {
  claim if @low <= @guess <= @high { result == @guess }

  if @guess == 0.0 { min(max(@guess, @low), @high) } else { @guess }
}

// Asks for every x from `low` to `high`, inclusive, at which the function equals `target`.
pub data ScanProblem { target: F64 = 0.0, low: F64, high: F64 }

pub type CellCount = Int where 1 <= it <= 1_000_000

// Whether a range's cells have equal widths, or equal ratios between their ends.
pub type Spacing = even | ratios

pub type ResidualLimit = F64 where it >= 0.0

pub data ScanOptions {
  cells: CellCount = 100,
  spacing: Spacing = :even,

  // A crossing is only a root if the size of its residual is at most this.
  residual_limit: ResidualLimit = F64.infinity(),
}

// The same target and range, for claims that are shared with `solve`.
pub spec fn ScanProblem.as_problem(self) -> Problem {
  Problem { target: @target, guess: @low, low: @low, high: @high }
}

// Whether the range can be cut into cells.
internal fn ScanProblem.has_grid(self, spacing: Spacing) -> Bool {
  @low.is_finite() and @high.is_finite() and @low <= @high and (spacing is :even or @low > 0.0)
}

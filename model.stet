// What happens to one problem, with no lanes, stages or other rows. It's only for proofs.
//
// The stages are proved to follow this for every row, so whatever is proved of it holds for them.
import ./bracket { Bracket, Point, are_close }
import ./closing { patient_closing_rounds }
import ./outcome { Outcome, Status }
import ./problem { Options, Problem }
import ./search { Search, allows, first_stride, growth, patient_widening_rounds }

pub spec type Move =
  | guess

  // Probes this x, on the search's active side.
  | widen(Search, F64)

  // Probes inside a bracket, given the end that it last dropped or else a detour, the rounds until
  // it hurries, and whether it has been let off a NaN.
  | close(Bracket, Point, Int, Bool)
  | stop(Status, Bracket?)

pub spec fn stop_at(root: Point) -> Move { :stop(:exact, Bracket { low: root, high: root }) }

// A problem after some steps. If there were any, the latest made the move `latest`, and found
// `probe`.
pub spec data Run {
  problem: Problem,
  options: Options,

  // A scan's problem starts from this bracket, and not from its guess.
  site: Bracket? = none,
  steps: Int = 0,
  latest: Move = :guess,
  probe: Point = Point { x: 0.0, residual: 0.0 },
}

pub spec fn Run.is_new(self) -> Bool {
  identical(self, Run { problem: @problem, options: @options })
}

pub spec fn Run.next(self) -> Move {
  opaque

  if @steps == 0 {
    if @site is some(ends) {
      if ends.is_exact() { return stop_at(ends.low) }
      return @trapped(ends, ends.low, patient_closing_rounds, false)
    }

    return if @problem.refusal() is some(status) { :stop(status, none) } else { :guess }
  }

  if @probe.residual == 0.0 { return stop_at(@probe) }
  match @latest {
    :guess => @widened(Search.new(@problem, @probe.residual, first_stride(@problem)))
    :widen(sought, _) => @widened(sought)
    :close(ends, _, wait, was_let_off) => {
      next_wait = if wait == 0 { 1 } else { wait - 1 }
      if @probe.residual.is_nan() and not was_let_off and ends.detour(@probe.x) is some(x) {
        return @trapped(ends, Point { x, residual: F64.nan() }, next_wait + 1, true)
      }

      dropped = if @probe.can_replace(ends.low) { ends.low } else { ends.high }
      @trapped(ends.cut_at(@probe), dropped, next_wait, was_let_off)
    }
    :stop(_, _) => @latest
  }
}

// Whether the latest probe was made for this search.
pub spec fn Run.is_searching(self, sought: Search) -> Bool {
  opaque

  match @latest {
    :guess => identical(sought, Search.new(@problem, @probe.residual, first_stride(@problem)))
    :widen(moved, _) => identical(sought, moved)
    else => false
  }
}

// What follows a probe that was made for this search, and wasn't a root.
pub spec fn Run.widened(self, sought: Search) -> Move {
  opaque

  if sought.is_crossed_by(@probe) {
    ends = Bracket.between(sought.active.edge, @probe)
    return @trapped(ends, sought.resting.edge, patient_closing_rounds, sought.was_let_off)
  }

  if sought.lets_off(@probe) {
    x = sought.detour(@probe.x) else return :stop(:not_a_number, none)
    if @steps >= @options.max_steps { return :stop(:out_of_steps, none) }
    return :widen(Search { ..sought, was_let_off: true }, x)
  }

  var moved = sought.after(@probe)
  if not moved.can_continue() or not (0 < @steps < @options.max_steps) {
    return :stop(moved.failure(@probe), none)
  }

  is_hurried = moved.active.is_blocked and @steps > patient_widening_rounds
  x = if is_hurried { moved.active.hurried_x() } else { moved.active.next_x() }
  moved.active.stride *= growth(@steps - 1)
  :widen(moved, x)
}

// What follows a probe that has left the root in this bracket.
pub spec fn Run.trapped(self, ends: Bracket, dropped: Point, wait: Int, was_let_off: Bool) -> Move {
  if are_close(ends.low.x, ends.high.x, @options.tolerance) { return :stop(:converged, ends) }
  if @probe.residual.is_nan() and not closing.is_detour(dropped) {
    return :stop(:not_a_number, ends)
  }

  if @steps >= @options.max_steps { return :stop(:out_of_steps, ends) }
  :close(ends, dropped, wait, was_let_off)
}

// The latest probe has crossed the target, just beyond `near`.
pub spec fn Run.has_crossed(self, behind: Point, near: Point, was_let_off: Bool) -> Bool {
  ends = Bracket.between(near, @probe)
  ends.straddles()
    and identical(@next(), @trapped(ends, behind, patient_closing_rounds, was_let_off))
}

// Where a move evaluates the function.
pub spec fn Move.x(self, asked: Problem, options: Options) -> F64 {
  opaque

  match self {
    :guess | :stop(_, _) => asked.first_x()
    :widen(_, x) => x
    :close(ends, _, 0, was_let_off) => closing.hurried_x(ends, was_let_off)
    :close(ends, dropped, _, _) => closing.next_x(ends, dropped, options.tolerance)
  }
}

pub spec fn Run.next_x(self) -> F64 { @next().x(@problem, @options) }

pub spec fn Run.has_stopped(self) -> Bool { @next() is :stop(_, _) }

// The run once the function has given this value at `next_x`.
pub spec fn Run.given_value(self, value: F64) -> Run {
  probe = Point { x: @next_x(), residual: value - @problem.target }
  Run { ..self, steps: @steps + 1, latest: @next(), probe }
}

pub spec fn Run.ends_with(self, found: Outcome) -> Bool {
  identical(@next(), Move.stop(found.status, found.bracket))
    and found.steps == @steps
    and found.slope is none
}

// What's true of every run, whatever values the function gives.
pub spec fn Run.is_sound(self) -> Bool {
  opaque

  (@steps == 0 and if @site is some(ends) { is_site_of(ends, @problem) })
    or (0 < @steps <= @options.max_steps
      and @latest is not :stop(_, _)
      and @latest.is_sound(@problem, @options)
      and identical(@probe.x, @latest.x(@problem, @options)))
}

// The bracket is inside a valid problem's range, and has a root at or between its ends.
pub spec fn is_site_of(ends: Bracket, asked: Problem) -> Bool {
  opaque

  asked.refusal() is none
    and allows(asked, ends.low.x)
    and allows(asked, ends.high.x)
    and (ends.straddles() or (ends.low.residual == 0.0 and identical(ends.high, ends.low)))
}

pub spec fn Move.is_sound(self, asked: Problem, options: Options) -> Bool {
  opaque

  match self {
    :guess => asked.refusal() is none
    :widen(sought, x) => asked.refusal() is none
      and sought.is_within(asked)
      and allows(asked, x)
      and sought.may_probe(x)
    :close(ends, _, wait, _) => asked.refusal() is none
      and ends.straddles()
      and allows(asked, ends.low.x)
      and allows(asked, ends.high.x)
      and not are_close(ends.low.x, ends.high.x, options.tolerance)
      and wait >= 0
    :stop(status, found) => is_earned(status, found, asked, options)
  }
}

// A success has an exact zero, or a narrow bracket whose ends differ in sign. A failure has no
// bracket, or one that differs in sign and isn't narrow. Any bracket is inside the range.
pub spec fn is_earned(status: Status, found: Bracket?, asked: Problem, options: Options) -> Bool {
  opaque

  ends = found else return status is not :exact | :converged
  if not (allows(asked, ends.low.x) and allows(asked, ends.high.x)) { return false }
  if status is :exact {
    return ends.low.residual == 0.0 and identical(ends.high, ends.low)
  }

  ends.low.x < ends.high.x
    and (ends.low.residual < 0.0 < ends.high.residual
      or ends.high.residual < 0.0 < ends.low.residual)
    and (status is :converged) == are_close(ends.low.x, ends.high.x, options.tolerance)
}

pub proof fn Move.stays_in_range(self, asked: Problem, options: Options) {
  require @is_sound(asked, options), self is not :stop(_, _)
  claim allows(asked, @x(asked, options)), asked.refusal() is none
  claim if self is :close(ends, _, _, _) { ends.low.x < @x(asked, options) < ends.high.x }
}

pub proof fn Run.stays_sound(self) {
  require @is_sound()
  claim @next().is_sound(@problem, @options), 0 <= @steps <= @options.max_steps
  claim if not @has_stopped() { allows(@problem, @next_x()) and @steps < @options.max_steps }
  claim if not @has_stopped() {
    every value: F64 { @given_value(value).is_sound() }
  }

  if @steps > 0 {
    @latest.stays_in_range(@problem, @options)
    if @probe.residual != 0.0 {
      if @latest is :widen(sought, _) { @widens_soundly(sought) }
      if @latest is :guess {
        @widens_soundly(Search.new(@problem, @probe.residual, first_stride(@problem)))
      }
    }
  }
}

proof fn Run.widens_soundly(self, sought: Search) {
  require @problem.refusal() is none, sought.is_within(@problem), allows(@problem, @probe.x)
  require @probe.residual != 0.0, sought.expects(@probe)
  claim @widened(sought).is_sound(@problem, @options)
  claim @widened(sought) is :stop(_, _) or @steps < @options.max_steps
}

pub proof fn Run.goes_on_from(self, sought: Search) {
  about @is_searching(sought)

  require @is_sound(), @steps > 0, @is_searching(sought)

  claim sought.expects(@probe), @probe.x.is_finite(), @steps <= @options.max_steps
  claim identical(@next(), if @probe.residual == 0.0 { stop_at(@probe) } else { @widened(sought) })
}

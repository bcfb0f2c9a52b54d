// The same method for one problem at a time, with ordinary branches. It shares no code with the
// package, but rounds in the same order, so the two have to agree on every bit of every probe.
import roots { Bracket, Options, Point, Problem, Status }

pub data Run { status: Status, bracket: Bracket?, probes: List<F64> }

pub fn solve_plainly(problem: Problem, curve: fn(F64) -> F64, options: Options) -> Run {
  var run = Run { status: :out_of_steps, bracket: none, probes: [] }
  if not problem.target.is_finite() {
    run.status = :bad_target
  } else if problem.low.is_nan() or problem.high.is_nan() or problem.low > problem.high {
    run.status = :bad_range
  } else if not problem.guess.is_finite()
      or problem.guess < problem.low
      or problem.guess > problem.high {
    run.status = :bad_guess
  } else {
    run.widen(problem, x => curve(x) - problem.target, options)
  }

  run
}

fn Run.probe(edit self, x: F64, residual: fn(F64) -> F64) -> Point {
  @probes.push(x)
  Point { x, residual: residual(x) }
}

fn Run.end_at_root(edit self, root: Point) {
  @status = :exact
  @bracket = Bracket { low: root, high: root }
}

data Way { edge: Point, limit: F64, stride: F64, met_nan: Bool = false }

fn Way.is_spent(self) -> Bool {
  if @met_nan { @edge.x.nextafter(@limit) == @limit } else { @edge.x == @limit }
}

fn Run.widen(edit self, problem: Problem, residual: fn(F64) -> F64, options: Options) {
  var start = problem.guess
  if start.ordered_bits() < problem.low.ordered_bits() { start = problem.low }
  if start.ordered_bits() > problem.high.ordered_bits() { start = problem.high }
  guess = @probe(start, residual)
  if guess.residual == 0.0 { return @end_at_root(guess) }
  if guess.residual.is_nan() {
    @status = :not_a_number
    return
  }

  var stride =
    min(if guess.x == 0.0 { 1.0 } else { guess.x.abs() }, problem.high - problem.low) / 8.0
  stride = max(stride, max(guess.x.abs() * F64.epsilon(), F64.smallest_normal()))
  var way = Way { edge: guess, limit: max(problem.low, F64.min_value()), stride: -stride }
  var other = Way { edge: guess, limit: min(problem.high, F64.max_value()), stride }
  loop {
    if way.is_spent() and other.is_spent() {
      @status = if way.met_nan or other.met_nan { :not_a_number } else { :no_sign_change }
      return
    }

    if @probes.size == options.max_steps { return }
    lead = if way.edge.residual.abs() < other.edge.residual.abs() { 16.0 } else { 0.0625 }
    if way.is_spent() or (way.stride.abs() >= other.stride.abs() * lead and not other.is_spent()) {
      swap(edit way, edit other)
    }

    round = @probes.size - 1
    var x = way.edge.x + way.stride
    if way.met_nan {
      x = if round < 32 { halfway(way.edge.x, way.limit) } else { median(way.edge.x, way.limit) }
    } else if (way.stride > 0.0 and x >= way.limit) or (way.stride < 0.0 and x <= way.limit) {
      x = way.limit
    }

    way.stride *= 1.0.ldexp(max(1, round - 30))
    point = @probe(x, residual)
    if point.residual == 0.0 { return @end_at_root(point) }
    if point.residual.is_nan() {
      way.limit = x
      way.met_nan = true
    } else if (point.residual < 0.0) == (guess.residual < 0.0) {
      way.edge = point
    } else {
      return @close(way.edge, point, other.edge, residual, options)
    }
  }
}

// As in Chandrupatla's paper, a is the newest point, b has the other sign, and c was last dropped.
fn Run.close(
  edit self,
  first_a: Point,
  first_b: Point,
  first_c: Point,
  residual: fn(F64) -> F64,
  options: Options,
) {
  var a = first_a, b = first_b, c = first_c, round = 0
  loop {
    (low, high) = if a.x < b.x { (a, b) } else { (b, a) }
    @bracket = Bracket { low, high }
    if is_tight(low.x, high.x, options) {
      @status = :converged
      return
    }

    if @probes.size == options.max_steps { return }
    var x = halfway(a.x, b.x)
    if round >= 16 and round % 2 == 0 {
      x = median(a.x, b.x)
    } else if inverse_quadratic(a, b, c) is some(estimate) {
      cleared = min(max(estimate, low.x + gap(low.x, options)), high.x - gap(high.x, options))
      if low.x < cleared < high.x { x = cleared }
    }

    point = @probe(x, residual)
    if point.residual == 0.0 { return @end_at_root(point) }
    if point.residual.is_nan() {
      @status = :not_a_number
      return
    }

    if (point.residual < 0.0) == (a.residual < 0.0) { c = a } else { (c, b) = (b, a) }
    a = point
    round += 1
  }
}

fn inverse_quadratic(a: Point, b: Point, c: Point) -> F64? {
  unit = 1.0 / (c.residual - b.residual)
  phi = (a.residual - b.residual) * unit
  span = (c.x - b.x).abs()
  if not (phi * phi * span < (b.x - a.x).abs()) { return none }
  if not ((1.0 - phi) * (1.0 - phi) * span < (c.x - a.x).abs()) { return none }
  from_b = (b.x - a.x) * (c.residual * unit * (1.0 - phi))
  from_c = (c.x - a.x) * (b.residual * unit * phi)
  a.x + (from_b + from_c) * (a.residual * unit / (phi * (1.0 - phi)))
}

// Whether two points are as close as README.md says that a converged bracket's ends are.
pub fn is_tight(low: F64, high: F64, options: Options) -> Bool {
  allowed = options.tolerance.absolute + options.tolerance.relative * min(low.abs(), high.abs())
  low.nextafter(high) == high or ((high - low).is_finite() and high - low <= allowed)
}

fn gap(x: F64, options: Options) -> F64 {
  allowed = options.tolerance.absolute + options.tolerance.relative * x.abs()
  max(allowed / 2.0, x.abs() * F64.epsilon())
}

fn halfway(a: F64, b: F64) -> F64 { a / 2.0 + b / 2.0 }

// The float that has as many others between it and a as between it and b.
fn median(a: F64, b: F64) -> F64 {
  x = F64.from_ordered_bits(u64((i128(a.ordered_bits()) + i128(b.ordered_bits())) / 2))
  if x == a or x == b { halfway(a, b) } else { x }
}

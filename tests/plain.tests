// The same method for one problem at a time, with ordinary branches. It shares no code with the
// package, but rounds in the same order, so the two have to agree on every bit of every probe.
import math { pi }
import roots { Bracket, Options, Point, Problem, Reach, Status }

const a_bit_more = 1.0 + 0.01 / pi

pub data Run {
  status: Status,
  bracket: Bracket?,
  probes: List<F64>,
  nans: Int = 0,
  slope: F64? = none,
}

pub fn solve_plainly(problem: Problem, curve: fn(F64) -> F64, options: Options) -> Run {
  var run = Run { status: :out_of_steps, bracket: none, probes: [] }
  if not problem.target.is_finite() {
    run.status = :bad_target
  } else if problem.low.is_nan() or problem.high.is_nan() or problem.low > problem.high {
    run.status = :bad_range
  } else if not problem.guess.is_finite()
      or problem.guess < problem.low
      or problem.guess > problem.high {
    run.status = :bad_guess
  } else {
    run.widen(problem, x => curve(x) - problem.target, options)
  }

  if run.status is :exact | :converged
      and run.bracket is some(ends)
      and run.probes.size + 2 <= options.max_steps {
    run.slope =
      slope_plainly(ends, problem.low, problem.high, curve, options.slope_reach, edit run.probes)
  }

  run
}

// The slope across a bracket's root, in a range from `low` to `high`.
pub fn slope_plainly(
  ends: Bracket,
  low: F64,
  high: F64,
  curve: fn(F64) -> F64,
  reach: Reach,
  edit probes: List<F64>,
) -> F64? {
  root = if ends.low.residual.abs() <= ends.high.residual.abs() { ends.low.x } else { ends.high.x }
  distance = reach.absolute + reach.relative * root.abs()
  xs = [root - distance, root + distance].map(x => {
    near = whole_within(x, distance / 1e6)
    point = if near < low or near > high { x } else { near }
    if point == high { high } else { point }
  })

  if xs.all(x => x == root) or xs.any(x => x.abs() > F64.max_value() or x < low or x > high) {
    return none
  }

  probes.extend(xs)
  (a, b) = (curve(xs[0]), curve(xs[1]))
  if not (a.is_finite() and b.is_finite()) { return none }
  shift = if (b - a).is_finite() and (xs[1] - xs[0]).is_finite() { 0 } else { -1 }
  slope = (b.ldexp(shift) - a.ldexp(shift)) / (xs[1].ldexp(shift) - xs[0].ldexp(shift))
  if slope.abs() <= F64.max_value() { slope } else { none }
}

// The nearest whole number if it's within the margin, and otherwise x. A tie goes to the even one.
pub fn whole_within(x: F64, margin: F64) -> F64 {
  (down, up) = (x.floor(), x.ceil())
  is_up = up - x < x - down or (up - x == x - down and up.floor_mod(2.0) == 0.0)
  whole = if is_up { up } else { down }
  if not ((whole - x).abs() <= margin) { x } else if whole == 0.0 { 0.0 } else { whole }
}

// Closes in on a scan's cell, whose ends have been evaluated already.
pub fn close_plainly(low: Point, high: Point, residual: fn(F64) -> F64, options: Options) -> Run {
  var run = Run { status: :out_of_steps, bracket: none, probes: [] }
  run.close(low, high, low, residual, options)
  run
}

fn Run.probe(edit self, x: F64, residual: fn(F64) -> F64) -> Point {
  @probes.push(x)
  point = Point { x, residual: residual(x) }
  if point.residual.is_nan() { @nans += 1 }
  point
}

// Probes x. If that's the row's first NaN, and there's another point, it probes that instead.
// Returns none if there's no step left to do so.
fn Run.probe_or(
  edit self,
  x: F64,
  instead: F64?,
  residual: fn(F64) -> F64,
  options: Options,
) -> Point? {
  point = @probe(x, residual)
  if point.residual.is_nan() and @nans == 1 and instead is some(other) {
    if @probes.size == options.max_steps { return none }
    return @probe(other, residual)
  }

  point
}

// A little way from x toward `far`, but short of it.
pub fn nudge(x: F64, far: F64) -> F64? {
  var near = x + (far * (0.01 / pi) - x * (0.01 / pi))
  if near == x { near = x.nextafter(far) }
  if near == far { none } else { near }
}

fn Run.end_at_root(edit self, root: Point) {
  @status = :exact
  @bracket = Bracket { low: root, high: root }
}

data Way { edge: Point, limit: F64, stride: F64, met_nan: Bool = false }

fn Way.is_spent(self) -> Bool {
  if @met_nan { @edge.x.nextafter(@limit) == @limit } else { @edge.x == @limit }
}

fn stride_to(from: F64, stride: F64, limit: F64) -> F64 {
  x = from + stride
  if from < x < limit or limit < x < from { x } else { limit }
}

// The point to try if x gives NaN, on the way from `edge` to the end of the range that's `ahead`.
fn instead_of(x: F64, edge: F64, stride: F64, ahead: F64, behind: F64) -> F64? {
  if x != edge and nudge(x, edge) is some(short) {
    past = x + (x - short)
    return if min(x, ahead) < past < max(x, ahead) { past } else { short }
  }

  (from, far) = if (ahead - x).abs() > (behind - edge).abs() {
    (x, stride_to(x, stride, ahead))
  } else {
    (edge, stride_to(edge, -stride, behind))
  }

  if far == from { none } else { nudge(from, far) else far }
}

fn Run.widen(edit self, problem: Problem, residual: fn(F64) -> F64, options: Options) {
  var start = problem.guess
  if start.ordered_bits() < problem.low.ordered_bits() { start = problem.low }
  if start.ordered_bits() > problem.high.ordered_bits() { start = problem.high }
  (low, high) = (max(problem.low, F64.min_value()), min(problem.high, F64.max_value()))
  width = problem.high - problem.low
  var stride = if start == 0.0 {
    min(1.0, width) / 8.0
  } else {
    min(start.abs(), width) * (a_bit_more / 8.0)
  }

  stride = max(stride, max(start.abs() * F64.epsilon(), F64.smallest_normal()))
  guess =
    @probe_or(start, instead_of(start, start, -stride, low, high), residual, options) else return
  if guess.residual == 0.0 { return @end_at_root(guess) }
  if guess.residual.is_nan() {
    @status = :not_a_number
    return
  }

  var way = Way { edge: guess, limit: low, stride: -stride }
  var other = Way { edge: guess, limit: high, stride }
  loop {
    if way.is_spent() and other.is_spent() {
      @status = if way.met_nan or other.met_nan { :not_a_number } else { :no_sign_change }
      return
    }

    if @probes.size == options.max_steps { return }
    lead = if way.edge.residual.abs() < other.edge.residual.abs() { 16.0 } else { 0.0625 }
    if way.is_spent() or (way.stride.abs() >= other.stride.abs() * lead and not other.is_spent()) {
      swap(edit way, edit other)
    }

    round = @probes.size - 1
    var x = stride_to(way.edge.x, way.stride, way.limit)
    if way.met_nan {
      x = if round < 32 { halfway(way.edge.x, way.limit) } else { hurried(way.edge.x, way.limit) }
    }

    way.stride *= 1.0.ldexp(max(1, round - 30))
    instead = instead_of(x, way.edge.x, way.stride, way.limit, other.limit)
    point = @probe_or(x, instead, residual, options) else return
    if point.residual == 0.0 { return @end_at_root(point) }
    if point.residual.is_nan() {
      way.limit = point.x
      way.met_nan = true
    } else if (point.residual < 0.0) == (guess.residual < 0.0) {
      way.edge = point
    } else {
      return @close(way.edge, point, other.edge, residual, options)
    }
  }
}

// As in Chandrupatla's paper, a is the newest point, b has the other sign, and c was last dropped.
fn Run.close(
  edit self,
  first_a: Point,
  first_b: Point,
  first_c: Point,
  residual: fn(F64) -> F64,
  options: Options,
) {
  var a = first_a, b = first_b, c = first_c, round = 0

  // a is the end beside c. That's `first_a`, unless a detour took one way back past the other.
  if (c.x <= min(a.x, b.x)) != (a.x < b.x) { swap(edit a, edit b) }
  loop {
    (low, high) = if a.x < b.x { (a, b) } else { (b, a) }
    @bracket = Bracket { low, high }
    if is_tight(low.x, high.x, options) {
      @status = :converged
      return
    }

    if @probes.size == options.max_steps { return }
    var x = low.x * (1.0 - a_bit_more / 2.0) + high.x * (a_bit_more / 2.0)
    if not (low.x < x < high.x) { x = low.x.nextafter(high.x) }
    if round >= 16 and round % 2 == 0 {
      x = if low.x < 0.0 < high.x and @nans == 0 { 0.0 } else { hurried(a.x, b.x) }
    } else if inverse_quadratic(a, b, c) is some(estimate) {
      cleared = min(max(estimate, low.x + gap(low.x, options)), high.x - gap(high.x, options))
      if low.x < cleared < high.x { x = cleared }
    }

    (nearer, farther) = if x - low.x > high.x - x { (high.x, low.x) } else { (low.x, high.x) }
    point = @probe_or(x, nudge(x, farther) else nudge(x, nearer), residual, options) else return
    if point.residual == 0.0 { return @end_at_root(point) }
    if point.residual.is_nan() {
      @status = :not_a_number
      return
    }

    if (point.residual < 0.0) == (a.residual < 0.0) { c = a } else { (c, b) = (b, a) }
    a = point
    round += 1
  }
}

fn inverse_quadratic(a: Point, b: Point, c: Point) -> F64? {
  unit = 1.0 / (c.residual - b.residual)
  phi = (a.residual - b.residual) * unit
  span = (c.x - b.x).abs()
  if not (phi * phi * span < (b.x - a.x).abs()) { return none }
  if not ((1.0 - phi) * (1.0 - phi) * span < (c.x - a.x).abs()) { return none }
  from_b = (b.x - a.x) * (c.residual * unit * (1.0 - phi))
  from_c = (c.x - a.x) * (b.residual * unit * phi)
  a.x + (from_b + from_c) * (a.residual * unit / (phi * (1.0 - phi)))
}

// Whether two points are as close as README.md says that a converged bracket's ends are.
pub fn is_tight(low: F64, high: F64, options: Options) -> Bool {
  allowed = options.tolerance.absolute + options.tolerance.relative * min(low.abs(), high.abs())
  low.nextafter(high) == high or ((high - low).is_finite() and high - low <= allowed)
}

fn gap(x: F64, options: Options) -> F64 {
  allowed = options.tolerance.absolute + options.tolerance.relative * x.abs()
  max(allowed / 2.0, x.abs() * F64.epsilon())
}

fn halfway(a: F64, b: F64) -> F64 { a / 2.0 + b / 2.0 }

// The median, unless that's over 10,000 times nearer to 0 than the larger of a and b.
fn hurried(a: F64, b: F64) -> F64 {
  larger = if a.abs() == b.abs() { a.abs() } else if a.abs() > b.abs() { a } else { b }
  nearest = larger.clamp(-1e50, 1e50) * 1e-4
  if larger.abs() >= 1e-50 and median(a, b).abs() < nearest.abs() { nearest } else { median(a, b) }
}

// The float that has as many others between it and a as between it and b.
fn median(a: F64, b: F64) -> F64 {
  x = F64.from_ordered_bits(u64((i128(a.ordered_bits()) + i128(b.ordered_bits())) / 2))
  if x == a or x == b { halfway(a, b) } else { x }
}

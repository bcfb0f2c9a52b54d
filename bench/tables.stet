// Four tables of the kind that an engineer would solve, with poor guesses and a few bad rows.
import math { pi }
import random { Rng }
import roots { Problem }

pub data Table<Row> { rows: List<Row>, problems: List<Problem> }

pub data Cubic { a: F64, b: F64, c: F64 }

pub fn Cubic.at(self, x: F64) -> F64 { ((@a * x + @b) * x + @c) * x }

pub fn cubics(size: Size) -> Table<Cubic> {
  draw_table(size, 0.0, Cubic.at, (edit rng, spoiler) => {
    a = spread(edit rng, 0.5, 2.0) * spoiler
    cubic = Cubic { a, b: spread(edit rng, 0.1, 3.0), c: spread(edit rng, 0.1, 10.0) }
    (cubic, spread(edit rng, 0.2, 20.0))
  })
}

pub data Orbit { eccentricity: F64 }

// Kepler's equation, which gives the mean anomaly from the eccentric one.
pub fn Orbit.at(self, anomaly: F64) -> F64 { anomaly - @eccentricity * anomaly.sin() }

pub fn orbits(size: Size) -> Table<Orbit> {
  draw_table(size, 0.0, Orbit.at, (edit rng, spoiler) => {
    (Orbit { eccentricity: 0.95 * rng.float() * spoiler }, 0.01 + 2.0 * pi * rng.float())
  })
}

pub data Pipe { reynolds: F64, roughness: F64 }

// Colebrook's equation, with both sides on the left.
pub fn Pipe.at(self, friction: F64) -> F64 {
  root = friction.sqrt()
  1.0 / root + 2.0 * (@roughness / 3.7 + 2.51 / (@reynolds * root)).log10()
}

pub fn pipes(size: Size) -> Table<Pipe> {
  draw_table(size, 1e-6, Pipe.at, (edit rng, spoiler) => {
    (reynolds, roughness) = (spread(edit rng, 4e3, 1e8), spread(edit rng, 1e-6, 0.05))

    // Haaland's estimate is close to the root, so each row gets a target of its own that's near 0.
    estimate = -1.8 * ((roughness / 3.7).pow(1.11) + 6.9 / reynolds).log10()
    (Pipe { reynolds: reynolds * spoiler, roughness }, 1.0 / (estimate * estimate))
  })
}

pub data Channel { width: F64, slope: F64, roughness: F64 }

// Manning's formula for the flow in a rectangular channel.
pub fn Channel.at(self, depth: F64) -> F64 {
  area = @width * depth
  radius = area / (@width + 2.0 * depth)
  area * radius.pow(2.0 / 3.0) * @slope.sqrt() / @roughness
}

pub fn channels(size: Size) -> Table<Channel> {
  draw_table(size, 0.0, Channel.at, (edit rng, spoiler) => {
    channel = Channel {
      width: spread(edit rng, 0.5, 30.0),
      slope: spread(edit rng, 1e-4, 0.02) * spoiler,
      roughness: spread(edit rng, 0.011, 0.05),
    }

    (channel, spread(edit rng, 0.1, 5.0))
  })
}

// `draw` gives a row's parameters and its root. It multiplies one parameter by its second argument,
// which is NaN for one row in a hundred. As many have a target that's out of reach, and as many
// again a guess that's outside their range.
fn draw_table<Row: Plain>(
  size: Size,
  low: F64,
  curve: fn(Row, F64) -> F64,
  draw: fn(edit Rng, F64) -> (Row, F64),
) -> Table<Row> {
  var rng = random.new(1), rows = List<Row>(), problems = List<Problem>()
  rows.reserve_exact(size)
  problems.reserve_exact(size)
  for _ in 0..size {
    fault = rng.below(100)
    (row, root) = draw(edit rng, if fault == 0 { F64.nan() } else { 1.0 })
    guess = root * miss(edit rng)
    high = if rng.chance(0.5) {
      F64.infinity()
    } else {
      max(root, guess) * spread(edit rng, 1.5, 10.0)
    }

    rows.push(row)
    problems.push(match fault {
      0 => Problem { target: 1.0, guess, low, high }
      1 => Problem { target: -100.0, guess, low, high }
      2 => Problem { target: curve(row, root), guess: -guess, low, high }
      else => Problem { target: curve(row, root), guess, low, high }
    })
  }

  Table { rows, problems }
}

// Most guesses are within a factor of three, and one in ten is off by about a thousand.
fn miss(edit rng: Rng) -> F64 {
  if not rng.chance(0.1) { return spread(edit rng, 1.0 / 3.0, 3.0) }
  factor = spread(edit rng, 500.0, 2000.0)
  if rng.chance(0.5) { factor } else { 1.0 / factor }
}

// A number whose logarithm is uniform.
fn spread(edit rng: Rng, low: F64, high: F64) -> F64 { low * (high / low).pow(rng.float()) }

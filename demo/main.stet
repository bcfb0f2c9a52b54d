// How deep will the water run? Manning's formula gives a channel's flow from its depth, and this
// runs it backward for every row of a table.
import roots { Problem }

// A rectangular channel, in meters and seconds.
data Channel { name: Str, width: F64, wall: F64, slope: F64, roughness: F64, flow: F64 }

fn Channel.flow_at(self, depth: F64) -> F64 {
  area = @width * depth
  radius = area / (@width + 2.0 * depth)
  area * (radius * radius).cbrt() * @slope.sqrt() / @roughness
}

fn main() {
  channels = [
    Channel { name: "culvert", width: 1.2, wall: 1.0, slope: 0.004, roughness: 0.013, flow: 0.9 },
    Channel { name: "canal", width: 8.0, wall: 3.0, slope: 0.0002, roughness: 0.022, flow: 12.0 },
    Channel { name: "ditch", width: 0.5, wall: 0.4, slope: 0.001, roughness: 0.03, flow: 2.0 },
    Channel { name: "typo", width: 2.0, wall: 1.5, slope: -0.001, roughness: 0.015, flow: 1.0 },
  ]

  // The water has to stay inside the walls, so that's the allowed range.
  problems = channels.map(channel => {
    Problem { target: channel.flow, guess: channel.wall / 2.0, low: 0.0, high: channel.wall }
  })

  outcomes = roots.solve(problems, (rows, depths, edit flows) => {
    for i, depth in depths { flows[i] = channels[rows[i]].flow_at(depth) }
  })

  for row, outcome in outcomes {
    answer = match outcome.root() {
      some(depth) => "{depth.to_fixed(4)} m deep"
      none => "no answer, as {outcome.status.reason}"
    }

    Console.print("{channels[row].name}: {answer} ({outcome.steps.with_noun("step", "steps")})")
  }
}

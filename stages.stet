// Runs a table through the three stages. Each one takes a step only when its lanes are full, or
// when nothing more can arrive.
import ./closing { Closing }
import ./lanes { capacity }
import ./outcome { Outcome }
import ./problem { Options, Problem }
import ./striding { Striding }
import ./widening { Widening }

pub type Stages {
  striding: Striding = Striding.new(),
  widening: Widening = Widening.new(),
  closing: Closing = Closing.new(),

  // The first row that hasn't been started.
  next_row: Size = 0,
}

pub inline fn Stages.new() -> Stages { Stages {} }

// Starts each of the problems that an earlier call didn't. Some will still be running afterward.
pub fn Stages.feed<E>(
  edit self,
  problems: [Problem],
  function: fn([Size], [F64], edit [F64]) fails E,
  options: Options,
  edit outcomes: [Outcome],
) fails E {
  require outcomes.size == problems.size

  while @next_row < problems.size {
    decreases problems.size - @next_row

    @striding.run_until(
      capacity - 1,
      function,
      options,
      edit @widening,
      edit @closing,
      edit outcomes,
    )
    @next_row = @striding.admit(problems, @next_row, edit outcomes)
  }
}

// Runs until every problem that was started has its outcome.
pub fn Stages.finish<E>(
  edit self,
  function: fn([Size], [F64], edit [F64]) fails E,
  options: Options,
  edit outcomes: [Outcome],
) fails E {
  @striding.run_until(0, function, options, edit @widening, edit @closing, edit outcomes)
  @widening.run_until(0, function, options, edit @closing, edit outcomes)
  @closing.run_until(0, function, options, edit outcomes)
}

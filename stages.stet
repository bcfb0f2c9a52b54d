// Runs a table through the three stages. Each one takes a step only when its lanes are full, or
// when nothing more can arrive.
import ./closing { Closing }
import ./alone { go_as_alone, is_as_alone_before_slope }
import ./blocks { are_in_range, call_for_lanes }
import ./lanes { capacity }
import ./ledger { Ledger }
import ./model { is_earned }
import ./outcome { Outcome }
import ./problem { Options, Problem }
import ./striding { Striding }
import ./widening { Widening }

pub type Stages {
  striding: Striding = Striding.new(),
  widening: Widening = Widening.new(),
  closing: Closing = Closing.new(),
  pub readonly ledger: Ledger,

  // The first row that hasn't been started.
  pub readonly next_row: Size,
}

// Gets ready to solve the rows from `first_row` on. That row's outcome will be the first.
pub inline fn Stages.new(problems: [Problem], first_row: Size, options: Options) -> Stages {
  require first_row <= problems.size
  claim result.is_solving(problems, first_row), result.next_row == first_row
  claim every run in result.ledger.book.runs { run.is_new() }
  claim every outcomes: List<Outcome> { result.is_in_order(options, outcomes) }

  Stages { ledger: Ledger.new(proof_only(problems), first_row, options), next_row: first_row }
}

// Starts each of the problems that an earlier call didn't. Some will still be running afterward.
internal fn Stages.feed<E>(
  edit self,
  problems: [Problem],
  function: fn([Size], [F64], edit [F64]) fails E,
  options: Options,
  edit outcomes: [Outcome],
) fails E {
  spec before = old @ledger.book

  require @ledger.first_row + outcomes.size == problems.size
  proved require @is_in_order(options, outcomes),
    before.begins_with(problems),
    @next_row <= problems.size
  claim before call_for_lanes(_, rows, xs, _) { are_in_range(rows, xs, before.problems) }
  claim if succeeds { @ledger.book.goes_as_alone(before, function) }
  claim if succeeds {
    @is_in_order(options, outcomes) and @ledger.book.continues(before)
  }

  claim if succeeds { @next_row == problems.size }

  while @next_row < problems.size {
    invariant @is_in_order(options, outcomes), @ledger.book.continues(before)
    invariant @ledger.book.goes_as_alone(before, function)
    decreases problems.size - @next_row

    @striding.run_until(
      capacity - 1,
      function,
      options,
      edit @widening,
      edit @closing,
      edit @ledger,
      edit outcomes,
    )
    @next_row = @striding.admit(problems, @next_row, edit @ledger, edit outcomes)
  }
}

// Runs until every problem that was started has its outcome.
internal fn Stages.finish<E>(
  edit self,
  function: fn([Size], [F64], edit [F64]) fails E,
  options: Options,
  edit outcomes: [Outcome],
) fails E {
  spec before = old @ledger.book
  spec first = before.first_row

  proved require @is_in_order(options, outcomes), @next_row == first + outcomes.size
  claim before call_for_lanes(_, rows, xs, _) { are_in_range(rows, xs, before.problems) }
  claim if succeeds and go_as_alone(before.runs, function) {
    every at, found in outcomes {
      is_as_alone_before_slope(found, before.problems[first + at], first + at, function, options)
    }
  }

  claim if succeeds {
    every at, found in outcomes {
      is_earned(found.status, found.bracket, before.problems[first + at], options)
    }
  }

  @striding.run_until(
    0,
    function,
    options,
    edit @widening,
    edit @closing,
    edit @ledger,
    edit outcomes,
  )
  @widening.run_until(0, function, options, edit @closing, edit @ledger, edit outcomes)
  @closing.run_until(0, function, options, edit @ledger, edit outcomes)
  proof @ledger.outcomes_are_earned(outcomes)
  proof if go_as_alone(before.runs, function) { @ledger.outcomes_are_as_alone(outcomes, function) }
}

pub spec fn Stages.is_solving(self, problems: [Problem], first_row: Int) -> Bool {
  identical(@ledger.book.problems, problems) and @ledger.book.first_row == first_row
}

// Each row that was started is where the ledger says, and is as the model says.
pub spec fn Stages.is_in_order(self, options: Options, outcomes: [Outcome]) -> Bool {
  @striding.holds(@ledger.book.striding)
    and @widening.holds(@ledger.book.widening)
    and @closing.holds(@ledger.book.closing)
    and @ledger.book.is_for(options, outcomes)
    and @ledger.book.next_row == @next_row
}

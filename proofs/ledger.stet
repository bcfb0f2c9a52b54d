// What follows from a ledger that balances.
part of ledger

// What a stage may assume of its seats.
pub proof fn Ledger.has_sound_seats(self, stage: Stage) {
  claim @book.seats(stage).are_sound(@book.options), @book.seats(stage).are_from(@book.problems)
}

pub proof fn Ledger.has_one_run(self, stage: Stage) {
  claim every lane in 0..capacity {
    if @book.seats(stage).get(lane) is some(seat) {
      0 <= seat.row < @book.runs.size and identical(seat.run, @book.runs[seat.row])
    }
  }
}

pub proof fn Ledger.next_row_is_new(self) {
  spec row = @book.next_row

  require row < @book.problems.size

  claim identical(@book.runs[row], Run { problem: @book.problems[row], options: @book.options })
}

spec fn Book.is_closed(self, outcomes: [Outcome]) -> Bool {
  @striding.are_empty()
    and @widening.are_empty()
    and @closing.are_empty()
    and @is_written_in(outcomes)
    and @next_row == @first_row + outcomes.size
}

// Once no lane has a problem, every row that was started has its outcome.
proof fn Ledger.is_complete(self, outcomes: [Outcome], row: Int) {
  spec run = @book.runs[row]

  require @book.is_closed(outcomes), @book.first_row <= row < @book.next_row

  claim row - @book.first_row < outcomes.size and run.ends_with(outcomes[row - @book.first_row])
  claim run.is_sound(),
    identical(run.problem, @book.problems[row]),
    identical(run.options, @book.options)
}

pub proof fn Ledger.outcomes_are_earned(self, outcomes: [Outcome]) {
  require @book.is_closed(outcomes)
  claim every at, found in outcomes {
    is_earned(found.status, found.bracket, @book.problems[@first_row + at], @book.options)
      and found.slope is none
  } by {
    @is_complete(outcomes, @first_row + at)
    @book.runs[@first_row + at].stays_sound()
  }
}

pub proof fn Ledger.outcomes_are_as_alone<E>(
  self,
  outcomes: [Outcome],
  function: fn([Size], [F64], edit [F64]) fails E,
) {
  require @book.is_closed(outcomes), go_as_alone(@book.runs, function)
  claim every at, found in outcomes {
    is_as_alone_before_slope(
      found,
      @book.problems[@first_row + at],
      @first_row + at,
      function,
      @book.options,
    )
  } by {
    @is_complete(outcomes, @first_row + at)
  }
}

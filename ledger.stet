// Accounts for every row: what the function has given for it, and whether it's waiting, in a lane
// or reported. Only `first_row` and the writing of outcomes are left when the program is built.
part proofs/ledger

import ./alone { go_as_alone, is_as_alone_before_slope }
import ./bracket { Bracket }
import ./lanes { Lane, capacity }
import ./model { Run, is_earned, is_site_of }
import ./outcome { Outcome }
import ./problem { Options, Problem }
import ./seats { Seat, Seats }

pub type Stage = striding | widening | closing

spec type Place = waiting | seated(Stage, Lane) | reported

// Each row has one place, so it can't be lost, run twice or reported twice.
pub spec type Book {
  pub readonly problems: List<Problem>,
  pub readonly options: Options,
  pub readonly first_row: Int,

  // The rows from `first_row` up to this have been started.
  pub readonly next_row: Int,
  pub readonly runs: List<Run>,
  places: List<Place>,
  pub readonly striding: Seats,
  pub readonly widening: Seats,
  pub readonly closing: Seats,
}

pub spec fn Book.seats(self, stage: Stage) -> Seats {
  match stage {
    :striding => @striding
    :widening => @widening
    :closing => @closing
  }
}

spec fn Book.with_seats(self, stage: Stage, seats: Seats) -> Book {
  Book {
    ..self,
    striding: if stage is :striding { seats } else { @striding },
    widening: if stage is :widening { seats } else { @widening },
    closing: if stage is :closing { seats } else { @closing },
  }
}

spec fn Book.balances(self) -> Bool {
  @runs.size == @problems.size
    and @places.size == @problems.size
    and 0 <= @first_row <= @next_row <= @problems.size
    and are_runs_of(@runs, @problems, @options)
    and @waits_in_order()
    and @agrees(:striding)
    and @agrees(:widening)
    and @agrees(:closing)
}

spec fn are_runs_of(runs: [Run], problems: [Problem], options: Options) -> Bool {
  opaque

  runs.size == problems.size and every row, run in runs {
    run.is_sound() and identical(run.problem, problems[row]) and identical(run.options, options)
  }
}

spec fn Book.waits_in_order(self) -> Bool {
  opaque

  every row, place in @places {
    if @first_row <= row < @next_row {
      place is not :waiting
    } else {
      place is :waiting and row < @runs.size and @runs[row].is_new()
    }
  }
}

// A stage's seats and the rows' places say the same.
spec fn Book.agrees(self, stage: Stage) -> Bool {
  opaque

  (every lane in 0..capacity {
    if @seats(stage).get(lane) is some(seat) {
      0 <= seat.row < min(@places.size, @runs.size)
        and @places[seat.row] == :seated(stage, lane)
        and identical(seat.run, @runs[seat.row])
    }
  })
    and every row, place in @places {
      if place is :seated(at, lane) and at == stage {
        @seats(stage).get(lane) is some(seat) and seat.row == row
      }
    }
}

// Each row that was reported still has the outcome that its run ended with.
pub spec fn Book.is_written_in(self, outcomes: [Outcome]) -> Bool {
  opaque

  every row, place in @places {
    if place is :reported {
      row < @runs.size
        and 0 <= row - @first_row < outcomes.size
        and @runs[row].ends_with(outcomes[row - @first_row])
    }
  }
}

// It's about the same table.
pub spec fn Book.continues(self, before: Book) -> Bool {
  identical(@problems, before.problems)
    and identical(@options, before.options)
    and @first_row == before.first_row
}

// No row was started, and only the seats of the stages from `first` to `last` may have changed.
pub spec fn Book.differs_only_in(self, before: Book, first: Stage, last: Stage) -> Bool {
  @continues(before)
    and @next_row == before.next_row
    and (first is :striding or identical(@striding, before.striding))
    and ((first is not :closing and last is not :striding) or identical(@widening, before.widening))
    and (last is :closing or identical(@closing, before.closing))
}

// Whatever outcomes were right before still are.
pub spec fn Book.keeps_reports(self, before: Book) -> Bool {
  every outcomes: List<Outcome> {
    if before.is_written_in(outcomes) { @is_written_in(outcomes) }
  }
}

// All that has happened is that some of one stage's problems changed lanes.
pub spec fn Book.only_reseats(self, before: Book, stage: Stage) -> Bool {
  @differs_only_in(before, stage, stage)
    and identical(@runs, before.runs)
    and @keeps_reports(before)
}

// All that has happened is that some of one stage's problems were reported.
pub spec fn Book.has_reported(self, before: Book, stage: Stage, outcomes: [Outcome]) -> Bool {
  @differs_only_in(before, stage, stage)
    and identical(@runs, before.runs)
    and @is_written_in(outcomes)
}

// All that has happened is that one lane's problem was handed to a later stage.
pub spec fn Book.has_passed_on(self, before: Book, from: Stage, lane: Lane, to: Stage) -> Bool {
  @differs_only_in(before, from, to)
    and identical(@runs, before.runs)
    and identical(@seats(from), before.seats(from).with_seat(lane, none))
    and (from is :widening or to is :widening or identical(@widening, before.widening))
}

// All that has happened is that some rows were started or refused.
pub spec fn Book.only_starts_rows(self, before: Book) -> Bool {
  @continues(before)
    and identical(@runs, before.runs)
    and identical(@widening, before.widening)
    and identical(@closing, before.closing)
}

pub spec fn Book.begins_with(self, problems: [Problem]) -> Bool {
  problems.size <= @problems.size and identical(problems, @problems[..problems.size])
}

// Each of a stage's problems has taken a step and been given its lane's value, and no other has.
pub spec fn Book.has_recorded(self, before: Book, stage: Stage, values: [F64]) -> Bool {
  @seats(stage).follow(before.seats(stage), values) and @steps_only_in(before, stage)
}

spec fn Book.steps_only_in(self, before: Book, stage: Stage) -> Bool {
  opaque

  @runs.size == before.runs.size and every row, run in @runs {
    identical(run, before.runs[row])
      or any lane in 0..capacity { identical(@seats(stage).get(lane), some(Seat { row, run })) }
  }
}

// Each step since `before` was the one that its row would have taken alone.
pub spec fn Book.goes_as_alone<E>(
  self,
  before: Book,
  function: fn([Size], [F64], edit [F64]) fails E,
) -> Bool {
  if go_as_alone(before.runs, function) { go_as_alone(@runs, function) }
}

// These are its options and its outcomes.
pub spec fn Book.is_for(self, options: Options, outcomes: [Outcome]) -> Bool {
  identical(@options, options) and @is_written_in(outcomes)
}

pub type Ledger { pub readonly first_row: Size, pub readonly book: ProofOnly<Book> }
  claim @book.balances() and @book.first_row == @first_row

// Starts a ledger for the rows from `first_row` on, whose outcome is the first.
pub inline fn Ledger.new(
  problems: ProofOnly<List<Problem>>,
  first_row: Size,
  options: Options,
) -> Ledger {
  proved require first_row <= problems.size

  claim identical(result.book.problems, problems) and identical(result.book.options, options)
  claim result.book.first_row == first_row and result.book.next_row == first_row
  claim every run in result.book.runs { run.is_new() }
  claim result.book.striding.are_empty(),
    result.book.widening.are_empty(),
    result.book.closing.are_empty()
  claim every outcomes: List<Outcome> { result.book.is_written_in(outcomes) }

  spec empty = Seats { all: range_list(0, capacity).map(_ => none) }
  spec book = Book {
    problems,
    options,
    first_row,
    next_row: first_row,
    runs: problems.map(problem => Run { problem, options }),
    places: problems.map(_ => Place.waiting),
    striding: empty,
    widening: empty,
    closing: empty,
  }

  Ledger { first_row, book: proof_only(book) }
}

// Gives the next row a lane in the first stage.
internal inline fn Ledger.start(edit self, lane: Lane) {
  spec before = old @book
  spec row = before.next_row

  proved require row < before.problems.size, not before.striding.has(lane)
  claim @book.continues(before), @book.next_row == row + 1, identical(@book.runs, before.runs)
  claim identical(@book.striding, before.striding.with_seat(lane, Seat {
    row,
    run: before.runs[row],
  }))

  claim identical(@book.widening, before.widening), identical(@book.closing, before.closing)
  claim @book.keeps_reports(before)

  @book = proof_only(
    Book {
      ..before,
      next_row: row + 1,
      places: before.places.with_item_at(row, :seated(:striding, lane)),
      striding: before.striding.with_seat(lane, Seat { row, run: before.runs[row] }),
    }
  )
}

// The next row's run, if that's one of a scan's sites.
pub spec fn Book.run_from(self, site: Bracket) -> Run {
  require 0 <= @next_row < @problems.size

  Run { problem: @problems[@next_row], options: @options, site }
}

// All that has happened is that the next row was started from a site. A scan only runs the closing
// stage.
pub spec fn Book.has_started_site(self, before: Book) -> Bool {
  @continues(before)
    and @next_row == before.next_row + 1
    and identical(@striding, before.striding)
    and identical(@widening, before.widening)
}

// Starts the next row from a scan's site, and gives it a lane in the closing stage.
internal inline fn Ledger.start_site(edit self, site: Bracket, lane: Lane) {
  spec before = old @book
  spec row = before.next_row
  spec run = before.run_from(site)

  proved require row < before.problems.size, not before.closing.has(lane)
  proved require is_site_of(site, before.problems[row])
  claim @book.has_started_site(before), @book.keeps_reports(before)
  claim identical(@book.closing, before.closing.with_seat(lane, Seat { row, run }))

  @book = proof_only(
    Book {
      ..before,
      next_row: row + 1,
      runs: before.runs.with_item_at(row, run),
      places: before.places.with_item_at(row, :seated(:closing, lane)),
      closing: before.closing.with_seat(lane, Seat { row, run }),
    }
  )
}

// Starts the next row from a scan's site that needs no step, and writes its outcome.
internal inline fn Ledger.report_site(
  edit self,
  row: Size,
  site: Bracket,
  outcome: Outcome,
  edit outcomes: [Outcome],
) {
  spec before = old @book
  spec run = before.run_from(site)

  proved require row == before.next_row, row < before.problems.size
  proved require is_site_of(site, before.problems[row]), run.ends_with(outcome)
  proved require before.is_written_in(outcomes)
  claim @book.has_started_site(before), identical(@book.closing, before.closing)
  claim @book.is_written_in(outcomes)

  outcomes[row - @first_row] = outcome
  @book = proof_only(
    Book {
      ..before,
      next_row: row + 1,
      runs: before.runs.with_item_at(row, run),
      places: before.places.with_item_at(row, :reported),
    }
  )
}

// Writes the outcome of the next row, which needs no lane.
internal inline fn Ledger.refuse(edit self, row: Size, outcome: Outcome, edit outcomes: [Outcome]) {
  spec before = old @book

  proved require row == before.next_row, row < before.runs.size, before.runs[row].ends_with(outcome)
  proved require before.is_written_in(outcomes)
  claim @book.continues(before), @book.next_row == row + 1, identical(@book.runs, before.runs)
  claim identical(@book.striding, before.striding)
  claim identical(@book.widening, before.widening), identical(@book.closing, before.closing)
  claim @book.is_written_in(outcomes)

  outcomes[row - @first_row] = outcome
  @book = proof_only(
    Book { ..before, next_row: row + 1, places: before.places.with_item_at(row, :reported) }
  )
}

// Moves a problem to a lane that has none, in the same stage or another.
internal inline fn Ledger.move(edit self, from: Stage, lane: Lane, to: Stage, vacancy: Lane) {
  spec before = old @book
  spec seat = before.seats(from).get(lane)
  spec left = before.with_seats(from, before.seats(from).with_seat(lane, none))
  spec moved = left.with_seats(to, left.seats(to).with_seat(vacancy, seat))

  proved require seat is not none, not before.seats(to).has(vacancy)
  claim identical(@book, Book { ..moved, places: @book.places })
  claim @book.keeps_reports(before)

  spec places = before.places.with_item_at((seat else never).row, :seated(to, vacancy))
  @book = proof_only(Book { ..moved, places })
}

// Notes the values that the function has given for a stage's problems.
internal inline fn Ledger.record(edit self, stage: Stage, values: [F64]) {
  spec before = old @book

  proved require every lane in 0..capacity {
    if before.seats(stage).get(lane) is some(seat) {
      lane < values.size and not seat.run.has_stopped()
    }
  }

  claim @book.differs_only_in(before, stage, stage), @book.keeps_reports(before)
  claim @book.has_recorded(before, stage, values)

  spec runs = range_list(0, before.runs.size).map(row => before.run_after(row, stage, values))
  spec all = before.seats(stage).all.map(held => reseated(held, runs))
  prove every row in 0..runs.size { runs[row].is_sound() } by { before.runs[row].stays_sound() }
  @book = proof_only(Book { ..before.with_seats(stage, Seats { all }), runs })
}

spec fn Book.run_after(self, row: Int, stage: Stage, values: [F64]) -> Run {
  require 0 <= row < @runs.size, row < @places.size

  if @places[row] is :seated(at, lane) and at == stage and lane < values.size {
    @runs[row].given_value(values[lane])
  } else {
    @runs[row]
  }
}

spec fn reseated(held: Seat?, runs: [Run]) -> Seat? {
  row = (try held).row
  if 0 <= row < runs.size { Seat { row, run: runs[row] } } else { none }
}

// Writes the outcome of a lane's problem, which then has no lane.
internal inline fn Ledger.report(
  edit self,
  stage: Stage,
  lane: Lane,
  row: Size,
  outcome: Outcome,
  edit outcomes: [Outcome],
) {
  spec before = old @book

  // It's that row's own outcome, and the row hasn't been reported already.
  proved require before.seats(stage).get(lane) is some(seat)
    and seat.row == row
    and seat.run.ends_with(outcome)
  proved require before.is_written_in(outcomes)
  claim @book.differs_only_in(before, stage, stage), identical(@book.runs, before.runs)
  claim identical(@book.seats(stage), before.seats(stage).with_seat(lane, none))
  claim @book.is_written_in(outcomes)

  outcomes[row - @first_row] = outcome
  spec left = before.with_seats(stage, before.seats(stage).with_seat(lane, none))
  @book = proof_only(Book { ..left, places: before.places.with_item_at(row, :reported) })
}

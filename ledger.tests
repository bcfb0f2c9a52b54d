import ./outcome { placeholder }

test "a row's outcome is placed by its distance from the first row" {
  refused = Outcome.unbracketed(:bad_guess, 0)
  var ledger = Ledger.new(proof_only(List.filled(5, Problem { guess: F64.nan() })), 2, Options {})
  var outcomes = [placeholder; 3]
  for row in 2..4 { ledger.refuse(row, refused, edit outcomes) }
  expect outcomes == [refused, refused, placeholder]
}

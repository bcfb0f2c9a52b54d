// How near a test asks an answer to be.
import roots { Direction, Kind, ScanOutcome, ScanStatus }

pub table Accuracy | absolute: F64 | relative: F64 {
  // For a closed form, where only the default tolerance and the formula's rounding are allowed for.
  rounding         | 0.0           | 5e-15

  // For a root that's written to ten places, or that the noise of a 0/0 may move a little.
  nine_places      | 1e-9          | 0.0

  // The same for roots of very different sizes, and for slopes beside a 0/0.
  six_digits       | 0.0           | 1e-6

  // For a slope of everyday size, which loses about half of its digits to a small reach.
  six_places       | 1e-6          | 0.0
}

// Whether there's a root or a slope, and it's that near to the one that's expected.
pub fn is_about(found: F64?, expected: F64, accuracy: Accuracy) -> Bool {
  found is some(x) and x.is_near(expected, accuracy.absolute + accuracy.relative * expected.abs())
}

// The row has just these findings, in order, each at its x to nine places.
pub fn expect_findings(
  found: ScanOutcome,
  expected: [(Kind, Direction, F64)],
  status: ScanStatus = :complete,
) {
  expect found.status == status and found.findings.size == expected.size
  for i, (kind, direction, x) in expected {
    finding = found.findings[i]
    expect finding.kind == kind and finding.direction == direction
    expect [finding.bracket.low, finding.bracket.high].all(end => is_about(end.x, x, :nine_places))
  }

  places = expected.filter(((kind, _, _)) => kind is :root).map(((_, _, x)) => x)
  expect found.roots().size == places.size
  for i, root in found.roots() { expect is_about(root, places[i], :nine_places) }
}

import system { FakeLog, FakeStdout }

test "two channels get a depth, and two get a reason" {
  var stdout = FakeStdout.new()
  with Console = edit stdout, Log = FakeLog.new() { main() }
  expect stdout.out.utf8_lossy() == """
    culvert: 0.3994 m deep (9 steps)
    canal: 1.9487 m deep (8 steps)
    ditch: no answer, as the function was on one side of the target at every point tried (9 steps)
    typo: no answer, as the function gave NaN, and no root was found short of that (2 steps)

    """
}

import system { FakeLog, FakeStdout }

test "the example finds the fault that only a full cache has" {
  var stdout = FakeStdout.new()
  code = with Console = edit stdout, Log = FakeLog.new() { main() }
  expect code == 0
  expect stdout.out.utf8_lossy() == """
    attempt  during put(3)
    size     UNSAFE

    Tried 4 injections. Left over: 0 past the budget, 0 past the depth and 2 past the number of calls.
    Made 6 set-ups. Left over: 0 past the budget.

    size during put(3): no permitted ordering of ordinary calls gives these results
    Set up by: put(1), put(2)
      put(3)
        yields evicted 1, state [2]
          size  <- this call
            returns 1, state [2]
        returns 2, state [2, 3]

    """
}

import system { FakeLog, FakeStdout }

test "the example finds the withdrawal that overdraws the account" {
  var stdout = FakeStdout.new()
  code = with Console = edit stdout, Log = FakeLog.new() { main() }
  expect code == 0
  expect stdout.out.utf8_lossy() == """
    attempt      during withdraw(7)
    balance      safe
    withdraw(7)  UNSAFE

    Tried 8 injections. Left over: 0 past the budget, 2 past the depth and 18 past the number of calls.

    withdraw(7) during withdraw(7): no permitted ordering of ordinary calls gives these results
      withdraw(7)
        yields pay 7, state 10
          withdraw(7)  <- this call
            yields pay 7, state 10
            returns 7, state 3
        returns 7, state -4

    """
}
